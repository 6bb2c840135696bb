import ./samples { SmallPattern, SmallRewrites, pattern_of, rewrites_of, small_inputs }

test "a constant replaces its own field and no other" {
  expect Rewrites([none, 7]).apply([1, 2, 3]) == [1, 7, 3]
}

test "a field that's left out keeps its original value" {
  expect Rewrites([6, 7]).apart_from(Set.of([0, 2])).apply([1, 2, 3]) == [1, 7, 3]
}

test "each operation agrees with rewriting every input" (
  a: SmallRewrites,
  b: SmallRewrites,
  tests: SmallPattern,
) {
  first = rewrites_of(a)
  second = rewrites_of(b)
  pattern = pattern_of(tests)
  for input in small_inputs() {
    rewritten = first.apply(input)
    expect first.followed_by(second).apply(input) == second.apply(rewritten)
    expect pattern.matches(rewritten)
      == (first.originals_matching(pattern) is some(originals) and originals.matches(input))
    expect (rewritten == second.apply(input))
      == (first.originals_agreeing(second, 3) is some(originals) and originals.matches(input))
  }
}
