type Small = Int where 0 <= it <= 12

fn set_of(pairs: [(Small, Small)]) -> Spans {
  union_of(pairs.map(((low, high)) => Span { low, high }))
}

fn is_listed(pairs: [(Small, Small)], value: Int) -> Bool {
  pairs.any(((low, high)) => low <= value <= high)
}

test "sets agree with plain lists of ranges" (a: List<(Small, Small)>, b: List<(Small, Small)>) {
  left = set_of(a)
  right = set_of(b)
  values = List.filled_by(15, i => i - 1)
  for value in values {
    in_a = is_listed(a, value)
    in_b = is_listed(b, value)
    expect left.has(value) == in_a
    expect left.least_from(value) == values.first_where(n => n >= value and is_listed(a, n))
    expect left.complement().has(value) == not in_a
    expect left.intersection(right).has(value) == (in_a and in_b)
    expect left.without(right).has(value) == (in_a and not in_b)
  }

  expect left.least() == values.first_where(value => is_listed(a, value))
  expect left.overlaps(right) == values.any(value => is_listed(a, value) and is_listed(b, value))
  expect left.is_within(right)
    == values.all(value => is_listed(b, value) or not is_listed(a, value))
}

test "ranges that touch are joined" {
  expect set_of([(4, 6), (9, 9), (1, 3)]).spans.value
    == [Span { low: 1, high: 6 }, Span { low: 9, high: 9 }]
}

test "the least and greatest Ints are members like any other" {
  least = Int.min_value()
  greatest = Int.max_value()
  ends = union_of([Span { low: greatest, high: greatest }, Span { low: least, high: least }])
  expect ends.complement() == between(least + 1, greatest - 1)
  expect ends.complement().complement() == ends
  expect everything().complement().least() is none
}
