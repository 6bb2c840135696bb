import random
import ./lowering { least_by_blame }
import ./samples {
  SmallPattern, SmallValue, between, pattern_of, plainly_matches, small_bounds, small_inputs,
}
import ./turns { least_input }

test "it finds what trying every input finds" (within: SmallPattern, excluded: List<SmallPattern>) {
  var bounds = small_bounds()
  bounds.narrow(pattern_of(within))
  expected = small_inputs().first_where(input => {
    plainly_matches(within, input) and not excluded.any(other => plainly_matches(other, input))
  })

  expect least_input(bounds, excluded.map(other => pattern_of(other))) == expected
}

test "whichever fields are blamed, the input is the least in their declared order" (
  within: SmallPattern,
  excluded: List<SmallPattern>,
  scores: [SmallValue; 3],
) {
  var bounds = small_bounds(), blame = scores.map(score => Int(score))
  bounds.narrow(pattern_of(within))
  expected = small_inputs().first_where(input => {
    plainly_matches(within, input) and not excluded.any(other => plainly_matches(other, input))
  })

  patterns = excluded.map(other => pattern_of(other))
  expect least_by_blame(bounds, patterns, 10_000, edit blame)
    == if expected is some(input) { :found(input) } else { :no_input }
}

test "it's the least among so many patterns that several fields have to be lowered" {
  var rng = random.new(each(0..300))
  excluded = List.filled_by(rng.between(10, 40), _ => {
    Pattern(rng.sample([0, 1, 2], 2).map(field => {
      low = rng.below(4)
      between(Size(field), low, low + rng.below(2))
    }))
  })

  var blame = List.filled_by(3, _ => rng.below(100))
  expected = small_inputs().first_where(input => not excluded.any(other => other.matches(input)))
  expect least_by_blame(small_bounds(), excluded, 10_000, edit blame)
    == if expected is some(input) { :found(input) } else { :no_input }
}

test "no hint hides an input" (excluded: List<SmallPattern>, hint: List<SmallValue>) {
  allowed = small_inputs().filter(input => not excluded.any(other => plainly_matches(other, input)))
  found =
    least_input(small_bounds(), excluded.map(other => pattern_of(other)), hint.map(n => Int(n)))
  expect if found is some(input) { allowed.has(input) } else { allowed.is_empty() }
}

test "it finds one input among 2^128 without counting" {
  bounds = Bounds { sides: [spans.everything(), spans.everything()] }
  greatest = Int.max_value()
  excluded = [
    Pattern([between(0, Int.min_value(), greatest - 1)]),
    Pattern([between(0, 0, greatest), between(1, Int.min_value(), greatest - 1)]),
  ]

  expect least_input(bounds, excluded) == [greatest, greatest]
}

test "nested patterns are passed in one dead end, in whatever order they come" {
  bounds = Bounds { sides: List.filled(2, spans.between(0, 1000)) }
  nested = List.filled_by(1000, i => Pattern([between(0, 0, i), between(1, 0, i)]))
  excluded = each(nested, nested.reversed())
  var search = Search(bounds, excluded, []), steps = 5
  expect search.run(edit steps) == :found([0, 1000])
}

test "it doesn't try the 3^40 ways to fill in fields that aren't to blame" {
  bounds = Bounds { sides: List.filled(82, spans.between(0, 1)) }
  var excluded = List.filled_by(40, i => Pattern([between(2 * i, 0, 0), between(2 * i + 1, 0, 0)]))
  for a in 0..2 {
    for b in 0..2 {
      excluded.push(Pattern([between(80, a, a), between(81, b, b)]))
    }
  }

  expect least_input(bounds, excluded) is none
}
