// A world that's small enough for a test to try every input: three fields, each from 0 to 3.
import ./patterns { Bounds, Condition, Pattern }
import ./regions { Region }
import ./rewrites { Rewrites }
import ./routes { Action, Hop, Rule }
import ./spans { Span }

pub type SmallField = Int where 0 <= it <= 2
pub type SmallValue = Int where 0 <= it <= 3

// A pattern may also name a value that no input has.
pub type TestedValue = Int where 0 <= it <= 4

// Each pair is a field and the values that it may have.
pub type SmallPattern = List<(SmallField, List<TestedValue>)> where it.size <= 3

pub fn small_bounds() -> Bounds { Bounds { sides: List.filled(3, spans.between(0, 3)) } }

// These are in order, with the least first.
pub fn small_inputs() -> List<List<Int>> {
  List.filled_by(64, n => List.filled_by(3, field => n / 4.pow(2 - field) % 4))
}

pub fn pattern_of(pairs: [(SmallField, List<TestedValue>)]) -> Pattern {
  Pattern(pairs.map(((field, values)) => {
    Condition { field, values: spans.union_of(values.map(n => Span { low: n, high: n })) }
  }))
}

pub fn plainly_matches(pattern: SmallPattern, input: [Int]) -> Bool {
  pattern.all(((field, values)) => values.any(value => value == input[field]))
}

pub fn bounds_of(within: SmallPattern) -> Bounds {
  var bounds = small_bounds()
  bounds.narrow(pattern_of(within))
  bounds
}

pub fn small_region(exceptions: [Pattern]) -> Region {
  Region.of(small_bounds(), exceptions) else panic("the exceptions leave an input")
}

// Tries every input, and keeps those that match `within` and none of the excluded patterns.
pub fn inputs_left(within: SmallPattern, excluded: [SmallPattern]) -> List<List<Int>> {
  small_inputs().filter(input => {
    plainly_matches(within, input) and not excluded.any(other => plainly_matches(other, input))
  })
}

pub fn between(field: Size, low: Int, high: Int) -> Condition {
  Condition { field, values: spans.between(low, high) }
}

pub type SmallRewrites = List<SmallValue?> where it.size <= 3

pub fn rewrites_of(constants: SmallRewrites) -> Rewrites {
  Rewrites(constants.map(constant => constant.map(n => Int(n))))
}

pub fn rule(take when: List<Condition>, take constants: List<Int?>, then: Action) -> Rule {
  Rule { when: Pattern(when), rewrites: Rewrites(constants), then }
}

pub fn hop(table: Size, row: Size?) -> Hop { Hop { table, row } }
