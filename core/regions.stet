// A region is a set of inputs: those within some bounds, apart from some exceptions.
//
// That's the shape of what reaches a row of a first-match table, so a region has at most one
// exception for each row that it has passed. Cutting it into plain boxes could double its size at
// every row.
import ./patterns { Bounds, Condition, Pattern, all_fit, any_holds, any_matches }
import ./spans { Spans }
import ./turns

// A region is never empty. Its example is its least input, unless `keep` has narrowed it.
pub type Region {
  pub readonly bounds: Bounds,
  pub readonly exceptions: List<Pattern>,
  pub readonly example: List<Int>,
}
  claim is_in(@bounds, @exceptions, @example)
  claim all_fit(@exceptions, @bounds.sides.size)

spec fn is_in(bounds: Bounds, exceptions: [Pattern], input: [Int]) -> Bool {
  bounds.includes(input) and not any_matches(exceptions, input)
}

pub spec fn Region.includes(self, input: [Int]) -> Bool {
  opaque
  is_in(@bounds, @exceptions, input)
}

// Returns none if there would be nothing in the region, as do `within` and `without`.
pub fn Region.of(take bounds: Bounds, exceptions: [Pattern]) -> Region? {
  proved require all_fit(exceptions, bounds.sides.size)
  claim every input: List<Int> {
    (result is some(region) and region.includes(input)) == is_in(old bounds, exceptions, input)
  }

  kept = simplify(edit bounds, exceptions)
  example = try turns.least_input(bounds, kept)
  Region { bounds, exceptions: kept, example }
}

pub fn Region.has(self, input: [Int]) -> Bool {
  claim result == @includes(input)

  @bounds.has(input) and not @exceptions.any(exception => exception.matches(input))
}

// The part of the region that matches the pattern.
pub fn Region.within(self, pattern: Pattern) -> Region? {
  proved require pattern.fits(@bounds.sides.size)
  claim every input: List<Int> {
    (result is some(part) and part.includes(input))
      == (@includes(input) and pattern.includes(input))
  }

  if @bounds.misses(pattern) { none } else { @search_within(pattern) }
}

// The slow way to that part, for a caller that has tried shortcuts of its own.
pub fn Region.search_within(self, pattern: Pattern) -> Region? {
  proved require pattern.fits(@bounds.sides.size)

  var bounds = copy @bounds
  bounds.narrow(pattern)
  exceptions = simplify(edit bounds, @exceptions)
  example = if pattern.matches(@example) {
    @example
  } else {
    try turns.least_input(bounds, exceptions, hint: @example)
  }

  Region { bounds, exceptions, example }
}

// The part of the region that doesn't match the pattern.
pub fn Region.without(take self, pattern: Pattern) -> Region? {
  proved require pattern.fits(@bounds.sides.size)
  claim every input: List<Int> {
    (result is some(part) and part.includes(input))
      == ((old self).includes(input) and not pattern.includes(input))
  }

  var bounds = take @bounds, exceptions = take @exceptions
  if exclude(edit bounds, edit exceptions, [pattern]) {
    exceptions = simplify(edit bounds, exceptions)
  }

  example = if not pattern.matches(@example) {
    take @example
  } else {
    try turns.least_input(bounds, exceptions, hint: @example)
  }

  Region { bounds, exceptions, example }
}

// Keeps the inputs whose field has one of the values. If there are none, it keeps them all and
// returns false. The example may no longer be the least, so use `least` to find that.
pub fn Region.keep(edit self, field: Size, values: Spans) -> Bool {
  proved require field < @example.size
  claim @example.size == old @example.size and @includes(@example)
  claim if result { values.includes(@example[field]) } else { @example == old @example }
  claim every input: List<Int> {
    if result {
      @includes(input) == ((old self).includes(input) and values.includes(input[field]))
    }
  }

  claim every input: List<Int> {
    if not result {
      @includes(input) == (old self).includes(input)
        and not (@includes(input) and values.includes(input[field]))
    }
  }

  side = @bounds.sides[field].intersection(values)
  value = side.least() else return false
  old_side = replace(edit @bounds.sides[field], side)
  old_value = replace(edit @example[field], value)

  // Changing the one field often gives another input. That saves a search, which takes time for
  // every field.
  if not @exceptions.any(exception => exception.matches(@example)) { return true }
  if Region.of(@bounds, @exceptions) is some(region) {
    self = region
    return true
  }

  @bounds.sides[field] = old_side
  @example[field] = old_value
  false
}

// Searches for the least input, without trusting the example to be it.
pub fn Region.least(self) -> List<Int> {
  claim @includes(result)

  region = Region.of(@bounds, @exceptions) else never
  region.example
}

// Moves what it can of the exceptions into the bounds, and returns those that are still needed.
// That keeps regions readable, and saves later work.
fn simplify(edit bounds: Bounds, exceptions: [Pattern]) -> List<Pattern> {
  proved require all_fit(exceptions, bounds.sides.size)
  claim bounds.sides.size == old bounds.sides.size and all_fit(result, bounds.sides.size)
  claim every input: List<Int> {
    is_in(bounds, result, input) == is_in(old bounds, exceptions, input)
  }

  var kept = List<Pattern>(), has_shrunk = exclude(edit bounds, edit kept, exceptions)
  while has_shrunk {
    decreases kept.size + Int(has_shrunk)

    again = replace(edit kept, [])
    has_shrunk = exclude(edit bounds, edit kept, again)
  }

  kept
}

// Takes the patterns' inputs out, and returns whether the bounds shrank. They can stand for a
// pattern when only one of its conditions is in doubt.
fn exclude(edit bounds: Bounds, edit exceptions: List<Pattern>, patterns: [Pattern]) -> Bool {
  proved require all_fit(exceptions, bounds.sides.size) and all_fit(patterns, bounds.sides.size)
  claim bounds.sides.size == old bounds.sides.size and all_fit(exceptions, bounds.sides.size)
  claim exceptions.size + Int(result) <= old exceptions.size + patterns.size
  claim every input: List<Int> {
    is_in(bounds, exceptions, input)
      == (is_in(old bounds, old exceptions, input) and not any_matches(patterns, input))
  }

  var cuts = List<Condition>()
  for at, pattern in patterns {
    invariant every input: List<Int> {
      (is_in(bounds, exceptions, input) and not any_holds(cuts, input))
        == (is_in(bounds, old exceptions, input) and not any_matches(patterns[..at], input))
    }

    if bounds.misses(pattern) { continue }
    if bounds.only_doubt(pattern) is some(doubt) {
      cuts.push(pattern.conditions[doubt])
    } else {
      exceptions.push(pattern)
    }
  }

  bounds.cut(cuts)
  not cuts.is_empty()
}
