import ./samples { SmallPattern, SmallValue, between, bounds_of, inputs_left, pattern_of }
import ./spans

test "it finds what trying every input finds" (within: SmallPattern, excluded: List<SmallPattern>) {
  expect least_input(bounds_of(within), excluded.map(other => pattern_of(other)))
    == inputs_left(within, excluded).first()
}

test "no hint hides an input" (excluded: List<SmallPattern>, hint: List<SmallValue>) {
  allowed = inputs_left([], excluded)
  found =
    least_input(bounds_of([]), excluded.map(other => pattern_of(other)), hint.map(n => Int(n)))
  expect if found is some(input) { allowed.has(input) } else { allowed.is_empty() }
}

test "it finds one input among 2^128 without counting" {
  bounds = Bounds { sides: [spans.everything(), spans.everything()] }
  greatest = Int.max_value()
  excluded = [
    Pattern([between(0, Int.min_value(), greatest - 1)]),
    Pattern([between(0, 0, greatest), between(1, Int.min_value(), greatest - 1)]),
  ]

  expect least_input(bounds, excluded) == [greatest, greatest]
}

test "it doesn't try the 3^40 ways to fill in fields that aren't to blame" {
  bounds = Bounds { sides: List.filled(82, spans.between(0, 1)) }
  var excluded = List.filled_by(40, i => Pattern([between(2 * i, 0, 0), between(2 * i + 1, 0, 0)]))
  for a in 0..2 {
    for b in 0..2 {
      excluded.push(Pattern([between(80, a, a), between(81, b, b)]))
    }
  }

  expect least_input(bounds, excluded) is none
}
