// A region is a set of inputs: those within some bounds, apart from some exceptions.
//
// That's the shape of what reaches a row of a first-match table, so a region has at most one
// exception for each row that it has passed. Cutting it into plain boxes could double its size at
// every row.
import ./patterns { Bounds, Pattern }
import ./search

// A region is never empty. Its example is its least input.
pub type Region {
  pub readonly bounds: Bounds,
  pub readonly exceptions: List<Pattern>,
  pub readonly example: List<Int>,
}

// The inputs of a region that first match the pattern at this position, or that match none.
pub data Part { inputs: Region, position: Size? }

// Returns none if there would be nothing in the region, as do `within` and `without`.
pub fn Region.of(take bounds: Bounds, exceptions: [Pattern]) -> Region? {
  kept = simplify(edit bounds, exceptions)
  example = try search.least_input(bounds, kept)
  Region { bounds, exceptions: kept, example }
}

pub fn Region.has(self, input: [Int]) -> Bool {
  @bounds.has(input) and not @exceptions.any(exception => exception.matches(input))
}

// The part of the region that matches the pattern.
pub fn Region.within(self, pattern: Pattern) -> Region? {
  if @bounds.misses(pattern) { return none }
  var bounds = copy @bounds
  bounds.narrow(pattern)
  exceptions = simplify(edit bounds, @exceptions)
  example = if pattern.matches(@example) {
    @example
  } else {
    try search.least_input(bounds, exceptions, hint: @example)
  }

  Region { bounds, exceptions, example }
}

// Divides the region by the first pattern that each input matches. A none matches nothing.
pub fn Region.split(take self, patterns: [Pattern?]) -> List<Part> {
  var parts = List<Part>(), rest = self
  for position, candidate in patterns {
    pattern = candidate else continue
    inputs = rest.within(pattern) else continue
    parts.push(Part { inputs, position })
    rest = rest.without(pattern) else return parts
  }

  parts.push(Part { inputs: rest, position: none })
  parts
}

// The part of the region that doesn't match the pattern.
pub fn Region.without(take self, pattern: Pattern) -> Region? {
  var bounds = take @bounds, exceptions = take @exceptions
  if exclude(edit bounds, edit exceptions, pattern) {
    exceptions = simplify(edit bounds, exceptions)
  }

  example = if not pattern.matches(@example) {
    take @example
  } else {
    try search.least_input(bounds, exceptions, hint: @example)
  }

  Region { bounds, exceptions, example }
}

// Moves what it can of the exceptions into the bounds, and returns those that are still needed.
// That keeps regions readable, and saves later work.
fn simplify(edit bounds: Bounds, exceptions: [Pattern]) -> List<Pattern> {
  var kept = List<Pattern>(), has_shrunk = false
  for exception in exceptions {
    if exclude(edit bounds, edit kept, exception) { has_shrunk = true }
  }

  if has_shrunk { simplify(edit bounds, kept) } else { kept }
}

// Takes the pattern's inputs out, and returns whether the bounds shrank. They can stand for a
// pattern when only one of its conditions is in doubt.
fn exclude(edit bounds: Bounds, edit exceptions: List<Pattern>, pattern: Pattern) -> Bool {
  if bounds.misses(pattern) { return false }
  if bounds.only_doubt(pattern) is some(at) {
    bounds.cut(pattern.conditions[at])
    return true
  }

  exceptions.push(pattern)
  false
}
