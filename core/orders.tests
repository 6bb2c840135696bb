import ./samples { SmallPattern, bounds_of, pattern_of, plainly_matches, small_inputs }

test "the highest scores come first, and ties keep their order" {
  expect Order.highest_first([1, 5, 1, 9]).fields == [3, 1, 0, 2]
}

test "arranged bounds and patterns have the same inputs, once those are restored" (
  scores: [Int; 3],
  within: SmallPattern,
  pattern: SmallPattern,
) {
  order = Order.highest_first(scores)
  bounds = bounds_of(within)
  for input in small_inputs() {
    restored = order.restore(input)
    expect order.arrange_bounds(bounds).has(input) == plainly_matches(within, restored)
    expect order.arrange_pattern(pattern_of(pattern)).matches(input)
      == plainly_matches(pattern, restored)
  }
}
