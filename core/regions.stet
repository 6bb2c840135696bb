// A region is a set of inputs: those within some bounds, apart from some exceptions.
//
// That's the shape of what reaches a row of a first-match table, so a region has at most one
// exception for each row that it has passed. Cutting it into plain boxes could double its size at
// every row.
import ./hiders { Hiders, Index }
import ./patterns { Bounds, Condition, Pattern, all_fit, any_holds, any_matches, is_match }
import ./turns

// A region is never empty. Its example is its least input.
pub type Region {
  pub readonly bounds: Bounds,
  pub readonly exceptions: List<Pattern>,
  pub readonly example: List<Int>,
}
  claim is_in(@bounds, @exceptions, @example)
  claim all_fit(@exceptions, @bounds.sides.size)

// The inputs of a region that first match the pattern at this position, or that match none.
pub data Part { inputs: Region, position: Size? }

pub spec fn is_in(bounds: Bounds, exceptions: [Pattern], input: [Int]) -> Bool {
  bounds.includes(input) and not any_matches(exceptions, input)
}

pub spec fn Region.includes(self, input: [Int]) -> Bool {
  opaque
  is_in(@bounds, @exceptions, input)
}

// Whether this is the position of the first pattern that the input matches, or none if it has none.
pub spec fn is_first_match(patterns: [Pattern?], input: [Int], position: Int?) -> Bool {
  (if position is some(at) { 0 <= at < patterns.size and is_match(patterns[at], input) })
    and every at in 0..(position else patterns.size) { not is_match(patterns[at], input) }
}

// Returns none if there would be nothing in the region, as do `within` and `without`.
pub fn Region.of(take bounds: Bounds, exceptions: [Pattern]) -> Region? {
  proved require all_fit(exceptions, bounds.sides.size)
  claim every input: List<Int> {
    (result is some(region) and region.includes(input)) == is_in(old bounds, exceptions, input)
  }

  kept = simplify(edit bounds, exceptions)
  example = try turns.least_input(bounds, kept)
  Region { bounds, exceptions: kept, example }
}

pub fn Region.has(self, input: [Int]) -> Bool {
  claim result == @includes(input)

  @bounds.has(input) and not @exceptions.any(exception => exception.matches(input))
}

// The part of the region that matches the pattern.
pub fn Region.within(self, pattern: Pattern) -> Region? {
  proved require pattern.fits(@bounds.sides.size)
  claim every input: List<Int> {
    (result is some(part) and part.includes(input))
      == (@includes(input) and pattern.includes(input))
  }

  if @bounds.misses(pattern) { return none }
  var bounds = copy @bounds
  bounds.narrow(pattern)
  exceptions = simplify(edit bounds, @exceptions)
  example = if pattern.matches(@example) {
    @example
  } else {
    try turns.least_input(bounds, exceptions, hint: @example)
  }

  Region { bounds, exceptions, example }
}

// Divides the region by the first pattern that each input matches. A none matches nothing.
pub fn Region.split(take self, patterns: [Pattern?], edit hiders: Hiders) -> List<Part> {
  proved require every candidate in patterns {
    if candidate is some(pattern) { pattern.fits(@bounds.sides.size) }
  }

  claim every input: List<Int> {
    result.count(part => part.inputs.includes(input)) == Int((old self).includes(input))
  }

  claim every part in result {
    every input: List<Int> {
      if part.inputs.includes(input) {
        (old self).includes(input) and is_first_match(patterns, input, part.position)
      }
    }
  }

  var parts = List<Part>(), rest = self, index = Index()
  for position, candidate in patterns {
    invariant rest.bounds.sides.size == old @bounds.sides.size
    invariant every input: List<Int> {
      parts.count(part => part.inputs.includes(input)) + Int(rest.includes(input))
        == Int((old self).includes(input))
    }

    invariant every input: List<Int> {
      if rest.includes(input) {
        (old self).includes(input) and every at in 0..position { not is_match(patterns[at], input) }
      }
    }

    pattern = candidate else continue
    inputs = rest.within_unless_hidden(pattern, edit hiders, edit index) else continue
    parts.push(Part { inputs, position })
    rest = rest.without(pattern) else return parts
    index = Index()  // The exceptions may have moved.
  }

  parts.push(Part { inputs: rest, position: none })
  parts
}

// Gives what `within` does, but is quick if the pattern is hidden in a way that it has been before.
fn Region.within_unless_hidden(
  self,
  pattern: Pattern,
  edit hiders: Hiders,
  edit index: Index,
) -> Region? {
  proved require pattern.fits(@bounds.sides.size)
  claim every input: List<Int> {
    (result is some(part) and part.includes(input))
      == (@includes(input) and pattern.includes(input))
  }

  if @bounds.misses(pattern) or hiders.hide(pattern, @bounds, @exceptions, edit index) {
    return none
  }

  part = @within(pattern)
  if part is none { hiders.note(pattern, @bounds, @exceptions) }
  part
}

// The part of the region that doesn't match the pattern.
pub fn Region.without(take self, pattern: Pattern) -> Region? {
  proved require pattern.fits(@bounds.sides.size)
  claim every input: List<Int> {
    (result is some(part) and part.includes(input))
      == ((old self).includes(input) and not pattern.includes(input))
  }

  var bounds = take @bounds, exceptions = take @exceptions
  if exclude(edit bounds, edit exceptions, [pattern]) {
    exceptions = simplify(edit bounds, exceptions)
  }

  example = if not pattern.matches(@example) {
    take @example
  } else {
    try turns.least_input(bounds, exceptions, hint: @example)
  }

  Region { bounds, exceptions, example }
}

// Moves what it can of the exceptions into the bounds, and returns those that are still needed.
// That keeps regions readable, and saves later work.
fn simplify(edit bounds: Bounds, exceptions: [Pattern]) -> List<Pattern> {
  proved require all_fit(exceptions, bounds.sides.size)
  claim bounds.sides.size == old bounds.sides.size and all_fit(result, bounds.sides.size)
  claim every input: List<Int> {
    is_in(bounds, result, input) == is_in(old bounds, exceptions, input)
  }

  var kept = List<Pattern>(), has_shrunk = exclude(edit bounds, edit kept, exceptions)
  while has_shrunk {
    decreases kept.size + Int(has_shrunk)

    again = replace(edit kept, [])
    has_shrunk = exclude(edit bounds, edit kept, again)
  }

  kept
}

// Takes the patterns' inputs out, and returns whether the bounds shrank. They can stand for a
// pattern when only one of its conditions is in doubt.
fn exclude(edit bounds: Bounds, edit exceptions: List<Pattern>, patterns: [Pattern]) -> Bool {
  proved require all_fit(exceptions, bounds.sides.size) and all_fit(patterns, bounds.sides.size)
  claim bounds.sides.size == old bounds.sides.size and all_fit(exceptions, bounds.sides.size)
  claim exceptions.size + Int(result) <= old exceptions.size + patterns.size
  claim every input: List<Int> {
    is_in(bounds, exceptions, input)
      == (is_in(old bounds, old exceptions, input) and not any_matches(patterns, input))
  }

  var cuts = List<Condition>()
  for at, pattern in patterns {
    invariant every input: List<Int> {
      (is_in(bounds, exceptions, input) and not any_holds(cuts, input))
        == (is_in(bounds, old exceptions, input) and not any_matches(patterns[..at], input))
    }

    if bounds.misses(pattern) { continue }
    if bounds.only_doubt(pattern) is some(doubt) {
      cuts.push(pattern.conditions[doubt])
    } else {
      exceptions.push(pattern)
    }
  }

  bounds.cut(cuts)
  not cuts.is_empty()
}
