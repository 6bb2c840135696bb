// The two simple shapes that a set of inputs can have. Here an input is a list of numbers, one for
// each field.
import ./spans { Span, Spans }

pub data Condition { field: Size, values: Spans }

// The inputs that meet all of some conditions. It only lists the fields that it tests, and its
// copies share that list.
pub data Pattern { conditions: Frozen<List<Condition>> }

// The inputs whose every field is in the set for that field.
pub data Bounds { sides: List<Spans> }

pub spec fn Condition.includes(self, input: [Int]) -> Bool {
  @field < input.size and @values.includes(input[@field])
}

pub spec fn Pattern.includes(self, input: [Int]) -> Bool {
  opaque
  every condition in @conditions.value { condition.includes(input) }
}

pub spec fn Bounds.includes(self, input: [Int]) -> Bool {
  opaque
  input.size == @sides.size and every field, side in @sides { side.includes(input[field]) }
}

pub spec fn any_matches(patterns: [Pattern], input: [Int]) -> Bool {
  any pattern in patterns { pattern.includes(input) }
}

pub spec fn any_holds(conditions: [Condition], input: [Int]) -> Bool {
  any condition in conditions { condition.includes(input) }
}

pub spec fn is_match(candidate: Pattern?, input: [Int]) -> Bool {
  candidate is some(pattern) and pattern.includes(input)
}

pub spec fn all_fit(patterns: [Pattern], field_count: Size) -> Bool {
  every pattern in patterns { pattern.fits(field_count) }
}

// Whether an input that has this value in this field could meet the conditions.
pub spec fn all_admit(conditions: [Condition], field: Int, value: Int) -> Bool {
  every condition in conditions { condition.field != field or condition.values.includes(value) }
}

pub fn Condition.holds(self, input: [Int]) -> Bool {
  claim result == @includes(input)

  @field < input.size and @values.has(input[@field])
}

pub fn Pattern.new(take conditions: List<Condition>) -> Pattern {
  Pattern { conditions: Frozen.of(conditions) }
}

pub fn Pattern.matches(self, input: [Int]) -> Bool {
  claim result == @includes(input)

  @conditions.all(condition => condition.holds(input))
}

// Whether the pattern only tests fields that exist.
pub fn Pattern.fits(self, field_count: Int) -> Bool {
  @conditions.all(condition => condition.field < field_count)
}

pub fn Bounds.has(self, input: [Int]) -> Bool {
  claim result == @includes(input)

  if input.size != @sides.size { return false }
  for field, side in @sides {
    if not side.has(input[field]) { return false }
  }

  true
}

// Keeps only the inputs that match the pattern.
pub fn Bounds.narrow(edit self, pattern: Pattern) {
  proved require pattern.fits(@sides.size)
  claim @sides.size == old @sides.size
  claim every field in 0..@sides.size {
    every n: Int {
      @sides[field].includes(n)
        == ((old @sides)[field].includes(n) and all_admit(pattern.conditions.value, field, n))
    }
  }

  claim every input: List<Int> {
    @includes(input) == ((old self).includes(input) and pattern.includes(input))
  }

  for condition in pattern.conditions.value {
    @sides[condition.field] = @sides[condition.field].intersection(condition.values)
  }
}

// Drops the inputs that meet any of the conditions. Each side is only rebuilt once, since it may be
// as long as the list of conditions.
pub fn Bounds.cut(edit self, conditions: [Condition]) {
  proved require every condition in conditions { condition.field < @sides.size }
  claim @sides.size == old @sides.size
  claim every input: List<Int> {
    @includes(input) == ((old self).includes(input) and not any_holds(conditions, input))
  }

  var dropped = Map<Size, List<Span>>()
  for at, condition in conditions {
    invariant every field, _ in dropped { field < @sides.size }
    invariant every input: List<Int> {
      any_holds(conditions[..at], input) == any field, ranges in dropped {
        field < input.size and spans.any_includes(ranges, input[field])
      }
    }

    dropped.get_or_insert(condition.field, []).extend(condition.values.spans.value)
  }

  for field, ranges in dropped {
    invariant @sides.size == old @sides.size
    invariant every at, side in @sides {
      every n: Int {
        side.includes(n)
          == ((old @sides)[at].includes(n)
            and not (dropped.get(at) is some(cut)
              and not _rest.has(at)
              and spans.any_includes(cut, n)))
      }
    }

    @sides[field] = @sides[field].without(spans.union_of(ranges))
  }
}

// Whether the pattern has a condition that no input within the bounds meets.
pub fn Bounds.misses(self, pattern: Pattern) -> Bool {
  proved require pattern.fits(@sides.size)
  claim every input: List<Int> {
    if result and @includes(input) { not pattern.includes(input) }
  }

  pattern.conditions.any(condition => not @sides[condition.field].overlaps(condition.values))
}

// Whether every input within the bounds meets the condition.
pub fn Bounds.implies(self, condition: Condition) -> Bool {
  proved require condition.field < @sides.size
  claim every input: List<Int> {
    if result and @includes(input) { condition.includes(input) }
  }

  @sides[condition.field].is_within(condition.values)
}

// If the bounds imply all but one of the pattern's conditions, returns that one's position.
pub fn Bounds.only_doubt(self, pattern: Pattern) -> Int? {
  proved require pattern.fits(@sides.size)
  claim if result is some(at) {
    0 <= at < pattern.conditions.size and every input: List<Int> {
      if @includes(input) {
        pattern.includes(input) == pattern.conditions[at].includes(input)
      }
    }
  }

  first = try pattern.conditions.find_where(condition => not @implies(condition))
  if pattern.conditions[first + 1..].all(condition => @implies(condition)) { first } else { none }
}
