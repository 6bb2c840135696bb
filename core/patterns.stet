// The two simple shapes that a set of inputs can have. Here an input is a list of numbers, one for
// each field.
import ./spans { Spans }

pub data Condition { field: Size, values: Spans }

// The inputs that meet all of some conditions. It only lists the fields that it tests, and its
// copies share that list.
pub data Pattern { conditions: Frozen<List<Condition>> }

// The inputs whose every field is in the set for that field.
pub data Bounds { sides: List<Spans> }

pub fn Condition.holds(self, input: [Int]) -> Bool {
  @field < input.size and @values.has(input[@field])
}

pub fn Pattern.new(take conditions: List<Condition>) -> Pattern {
  Pattern { conditions: Frozen.of(conditions) }
}

pub fn Pattern.matches(self, input: [Int]) -> Bool {
  @conditions.all(condition => condition.holds(input))
}

pub fn Bounds.has(self, input: [Int]) -> Bool {
  if input.size != @sides.size { return false }
  for field, side in @sides {
    if not side.has(input[field]) { return false }
  }

  true
}

// Keeps only the inputs that match the pattern.
pub fn Bounds.narrow(edit self, pattern: Pattern) {
  for condition in pattern.conditions.value {
    @sides[condition.field] = @sides[condition.field].intersection(condition.values)
  }
}

// Drops the inputs that meet the condition.
pub fn Bounds.cut(edit self, condition: Condition) {
  @sides[condition.field] = @sides[condition.field].without(condition.values)
}

// Whether the pattern has a condition that no input within the bounds meets.
pub fn Bounds.misses(self, pattern: Pattern) -> Bool {
  pattern.conditions.any(condition => not @sides[condition.field].overlaps(condition.values))
}

// Whether every input within the bounds meets the condition.
pub fn Bounds.implies(self, condition: Condition) -> Bool {
  @sides[condition.field].is_within(condition.values)
}

// If the bounds imply all but one of the pattern's conditions, returns that one's position.
pub fn Bounds.only_doubt(self, pattern: Pattern) -> Int? {
  first = try pattern.conditions.find_where(condition => not @implies(condition))
  if pattern.conditions[first + 1..].all(condition => @implies(condition)) { first } else { none }
}
