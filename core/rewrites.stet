// The constants that have been written over an input's fields. Rows only assign constants, so these
// and the original input are all that's needed to know its fields at any point of its journey.
import ./patterns { Condition, Pattern, is_match }
import ./spans

// A field that has none, or is past the end of the list, keeps its original value.
pub data Rewrites { constants: Frozen<List<Int?>> }

pub fn Rewrites.new(take constants: List<Int?>) -> Rewrites {
  Rewrites { constants: Frozen.of(constants) }
}

pub fn Rewrites.get(self, field: Int) -> Int? {
  if 0 <= field < @constants.size { @constants[field] } else { none }
}

pub spec fn Rewrites.applied(self, input: [Int]) -> [Int] {
  opaque

  claim result.size == input.size
  claim every field in 0..input.size {
    result[field]
      == if field < @constants.size and @constants[field] is some(constant) {
        constant
      } else {
        input[field]
      }
  }

  range_list(0, input.size).map(field => (@constants.get(field) else none) else input[field])
}

pub fn Rewrites.apply(self, input: [Int]) -> List<Int> {
  claim result == @applied(input)

  List.filled_by(input.size, field => @get(field) else input[field])
}

pub fn Rewrites.followed_by(self, later: Rewrites) -> Rewrites {
  claim every input: List<Int> { result.applied(input) == later.applied(@applied(input)) }

  size = max(@constants.size, later.constants.size)
  Rewrites(List.filled_by(size, field => later.get(field) else @get(field)))
}

// Leaves these fields as they began.
pub fn Rewrites.apart_from(self, fields: Set<Int>) -> Rewrites {
  claim every input: List<Int> {
    every field in 0..input.size {
      result.applied(input)[field]
        == if fields.has(field) { input[field] } else { @applied(input)[field] }
    }
  }

  Rewrites(List.filled_by(@constants.size, field => if fields.has(field) {
    none
  } else {
    @get(field)
  }))
}

// The original inputs that match the pattern once they're rewritten, or none if a constant fails
// it.
pub fn Rewrites.originals_matching(self, pattern: Pattern) -> Pattern? {
  claim every field_count: Size {
    if result is some(originals) and pattern.fits(field_count) { originals.fits(field_count) }
  }

  claim every input: List<Int> {
    if pattern.fits(input.size) { is_match(result, input) == pattern.includes(@applied(input)) }
  }

  var tests_a_constant = false
  for at, condition in pattern.conditions.value {
    invariant every done in pattern.conditions[..at] {
      if @get(done.field) is some(constant) { tests_a_constant and done.values.includes(constant) }
    }

    constant = @get(condition.field) else continue
    if not condition.values.has(constant) { return none }
    tests_a_constant = true
  }

  if not tests_a_constant { return pattern }
  Pattern(pattern.conditions.filter(condition => @get(condition.field) is none))
}

// The original inputs that come out the same under both rewrites, or none if there aren't any.
// Writing 5 over a field changes nothing for the inputs that had 5 there all along.
pub fn Rewrites.originals_agreeing(self, other: Rewrites, field_count: Size) -> Pattern? {
  claim if result is some(originals) { originals.fits(field_count) }
  claim every input: List<Int> {
    if input.size == field_count {
      is_match(result, input) == (@applied(input) == other.applied(input))
    }
  }

  var conditions = List<Condition>()
  for field in 0..field_count {
    invariant every input: List<Int> {
      if input.size == field_count {
        (every condition in conditions { condition.includes(input) })
          == every done in 0..field { @applied(input)[done] == other.applied(input)[done] }
      }
    }

    match (@get(field), other.get(field)) {
      (none, none) => {}
      (some(mine), some(theirs)) => if mine != theirs { return none }
      (some(constant), none) | (none, some(constant)) =>
        conditions.push(Condition { field, values: spans.between(constant, constant) })
    }
  }

  Pattern(conditions)
}
