// The constants that have been written over an input's fields. Rows only assign constants, so these
// and the original input are all that's needed to know its fields at any point of its journey.
import ./patterns { Condition, Pattern }
import ./spans

// A field that has none, or is past the end of the list, keeps its original value.
pub data Rewrites { constants: Frozen<List<Int?>> }

pub fn Rewrites.new(take constants: List<Int?>) -> Rewrites {
  Rewrites { constants: Frozen.of(constants) }
}

pub fn Rewrites.get(self, field: Int) -> Int? {
  if 0 <= field < @constants.size { @constants[field] } else { none }
}

pub fn Rewrites.apply(self, input: [Int]) -> List<Int> {
  List.filled_by(input.size, field => @get(field) else input[field])
}

pub fn Rewrites.followed_by(self, later: Rewrites) -> Rewrites {
  size = max(@constants.size, later.constants.size)
  Rewrites(List.filled_by(size, field => later.get(field) else @get(field)))
}

// The original inputs that match the pattern once they're rewritten, or none if a constant fails
// it.
pub fn Rewrites.originals_matching(self, pattern: Pattern) -> Pattern? {
  var tests_a_constant = false
  for condition in pattern.conditions.value {
    constant = @get(condition.field) else continue
    if not condition.values.has(constant) { return none }
    tests_a_constant = true
  }

  if not tests_a_constant { return pattern }
  Pattern(pattern.conditions.filter(condition => @get(condition.field) is none))
}

// The original inputs that come out the same under both rewrites, or none if there aren't any.
// Writing 5 over a field changes nothing for the inputs that had 5 there all along.
pub fn Rewrites.originals_agreeing(self, other: Rewrites, field_count: Size) -> Pattern? {
  var conditions = List<Condition>()
  for field in 0..field_count {
    match (@get(field), other.get(field)) {
      (none, none) => {}
      (some(mine), some(theirs)) => if mine != theirs { return none }
      (some(constant), none) | (none, some(constant)) =>
        conditions.push(Condition { field, values: spans.between(constant, constant) })
    }
  }

  Pattern(conditions)
}
