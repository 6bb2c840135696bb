import ./samples { SmallPattern, between, pattern_of, plainly_matches, small_bounds, small_inputs }

type Step = within(SmallPattern) | without(SmallPattern)

test "a region agrees with a list of its inputs" (steps: List<Step>) {
  var region = try Region.of(small_bounds(), []), model = small_inputs()
  for step in steps {
    (next, kept) = match step {
      :within(pattern) =>
        (region.within(pattern_of(pattern)), model.filter(input => plainly_matches(pattern, input)))
      :without(pattern) => (
        region.without(pattern_of(pattern)),
        model.filter(input => not plainly_matches(pattern, input)),
      )
    }

    expect next?.example == kept.first()
    region = next else continue
    model = kept
    expect small_inputs().filter(input => region.has(input)) == model
  }
}

test "exceptions move into the bounds as soon as they can" {
  corner = Pattern([between(0, 0, 1), between(1, 0, 1)])
  edge = Pattern([between(1, 2, 3), between(2, 3, 3)])
  region = try Region.of(small_bounds(), [edge, corner])
  expect region.exceptions == [edge, corner]

  // Moving the corner into the bounds leaves only one doubt about the edge.
  narrowed = try region.within(Pattern([between(0, 0, 0)]))
  expect narrowed.exceptions.is_empty()
  expect narrowed.bounds.sides == [spans.between(0, 0), spans.between(2, 3), spans.between(0, 2)]
}

test "exceptions that only cover everything together leave no region" {
  quarters = [(0, 0), (0, 2), (2, 0), (2, 2)].map(((a, b)) => {
    Pattern([between(0, a, a + 1), between(1, b, b + 1)])
  })

  expect Region.of(small_bounds(), quarters) is none
  expect Region.of(small_bounds(), quarters[..3])?.example == [2, 2, 0]
}
