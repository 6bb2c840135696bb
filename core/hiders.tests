import ./samples { SmallPattern, between, inputs_left, pattern_of, small_region }

fn hides(hiders: Hiders, pattern: Pattern, exceptions: [Pattern]) -> Bool {
  var indexed = IndexedRegion(small_region(exceptions))
  hiders.is_hidden(pattern, edit indexed)
}

fn noting_twice(pattern: Pattern, exceptions: [Pattern]) -> Hiders {
  var hiders = Hiders()
  for _ in 0..2 { hiders.note(pattern, small_region(exceptions)) }
  hiders
}

fn square(low: Int, high: Int) -> Pattern {
  Pattern([between(0, low, high), between(1, low, high)])
}

test "a row is known to be hidden wherever an exception that hid it turns up again" {
  expect not hides(Hiders(), square(1, 1), [square(0, 1)])
  var hiders = noting_twice(square(1, 1), [square(3, 3), square(0, 1)])
  hiders.note(square(1, 1), small_region([square(1, 2)]))
  expect hides(hiders, square(1, 1), [each(square(0, 1), square(1, 2)), square(3, 3)])
  expect not hides(hiders, square(1, 1), [square(3, 3)])
}

test "exceptions that hid a row between them are all needed again" {
  halves = [0, 2].map(low => Pattern([between(0, low, low + 1), between(1, 0, 0)]))
  row = Pattern([between(1, 0, 0)])
  hiders = noting_twice(row, halves + [square(3, 3)])
  expect hides(hiders, row, halves.reversed())
  expect not hides(hiders, row, [halves[0], square(3, 3)])
}

test "nothing that's remembered hides a row that an input reaches" (
  row: SmallPattern,
  before: List<SmallPattern>,
  now: List<SmallPattern>,
) {
  if inputs_left(row, now).is_empty() { return }

  // A region is never empty, so this leaves out each earlier exception that would empty it.
  var noted = copy now
  for other in before {
    if not inputs_left([], noted + [other]).is_empty() { noted.push(other) }
  }

  hiders = noting_twice(pattern_of(row), noted.map(other => pattern_of(other)))
  expect not hides(hiders, pattern_of(row), now.map(other => pattern_of(other)))
}
