import random
import ./samples {
  SmallField, SmallPattern, SmallValue, TestedValue, bounds_of, inputs_left, pattern_of,
}

fn expect_least(within: SmallPattern, excluded: [SmallPattern], take blame: List<Int>) {
  patterns = excluded.map(other => pattern_of(other))
  expect least_by_blame(bounds_of(within), patterns, 10_000, edit blame)
    == if inputs_left(within, excluded).first() is some(input) { :found(input) } else { :no_input }
}

test "whichever fields are blamed, the input is the least in their declared order" (
  within: SmallPattern,
  excluded: List<SmallPattern>,
  scores: [SmallValue; 3],
) {
  expect_least(within, excluded, scores.map(score => Int(score)))
}

test "it's the least among so many patterns that several fields have to be lowered" {
  var rng = random.new(each(0..300))
  excluded: List<SmallPattern> = List.filled_by(rng.between(10, 40), _ => {
    rng.sample([0, 1, 2], 2).map(field => {
      low = rng.below(4)
      (SmallField(field), List.filled_by(1 + rng.below(2), i => TestedValue(low + i)))
    })
  })

  expect_least([], excluded, List.filled_by(3, _ => rng.below(100)))
}
