// Divides a region among the rows of a first-match table.
import ./hiders { Hiders, IndexedRegion }
import ./patterns { Pattern, is_match }
import ./regions { Region }

// The inputs of a region that first match the pattern at this position, or that match none.
pub data Part { inputs: Region, position: Size? }

// Whether this is the position of the first pattern that the input matches, or none if it has none.
pub spec fn is_first_match(patterns: [Pattern?], input: [Int], position: Int?) -> Bool {
  (if position is some(at) { 0 <= at < patterns.size and is_match(patterns[at], input) })
    and every at in 0..(position else patterns.size) { not is_match(patterns[at], input) }
}

// Divides the region by the first pattern that each input matches. A none matches nothing.
pub fn split(take region: Region, patterns: [Pattern?], edit hiders: Hiders) -> List<Part> {
  proved require every candidate in patterns {
    if candidate is some(pattern) { pattern.fits(region.bounds.sides.size) }
  }

  claim every input: List<Int> {
    result.count(part => part.inputs.includes(input)) == Int((old region).includes(input))
  }

  claim every part in result {
    every input: List<Int> {
      if part.inputs.includes(input) {
        (old region).includes(input) and is_first_match(patterns, input, part.position)
      }
    }
  }

  var parts = List<Part>(), rest = IndexedRegion(region)
  for position, candidate in patterns {
    invariant rest.region.bounds.sides.size == old region.bounds.sides.size
    invariant every input: List<Int> {
      parts.count(part => part.inputs.includes(input)) + Int(rest.region.includes(input))
        == Int((old region).includes(input))
    }

    invariant every input: List<Int> {
      if rest.region.includes(input) {
        (old region).includes(input)
          and every at in 0..position { not is_match(patterns[at], input) }
      }
    }

    invariant every part in parts {
      every input: List<Int> {
        if part.inputs.includes(input) {
          (old region).includes(input) and is_first_match(patterns, input, part.position)
        }
      }
    }

    pattern = candidate else continue

    // Most rows miss the bounds, which is quicker to see than to look up or remember.
    if rest.region.bounds.misses(pattern) or hiders.is_hidden(pattern, edit rest) { continue }
    inputs = rest.region.search_within(pattern) else {
      hiders.note(pattern, rest.region)
      continue
    }

    parts.push(Part { inputs, position })
    rest = IndexedRegion(rest.region.without(pattern) else return parts)
  }

  parts.push(Part { inputs: rest.region, position: none })
  parts
}
