// Chooses the input of a region that's most like some usual values.
//
// It settles one field at a time, by dropping the inputs that suit that field less well.
import ./patterns { Bounds, Pattern, all_fit }
import ./regions { Region, is_in }
import ./spans { Spans }

// A field's usual value. Only a number has other values that are near it.
pub type Usual = unset | choice(Int) | number(Int)

// The inputs that could still be the example. `known` is one of them, and needn't be the least.
type Candidates { bounds: Bounds, exceptions: List<Pattern>, known: List<Int> }
  claim is_in(@bounds, @exceptions, @known)
  claim all_fit(@exceptions, @bounds.sides.size)

// Keeps each usual value that it can, and then brings each number as near as it can, both in the
// order of the fields. Returns the least input that's left.
pub fn example_near(region: Region, usual: [Usual]) -> List<Int> {
  proved require usual.size == region.bounds.sides.size

  if usual.all(wanted => wanted is :unset) { return region.example }
  var candidates = Candidates(region)
  for field, wanted in usual {
    if wanted is :choice(value) | :number(value) {
      _ = candidates.keep(field, spans.between(value, value))
    }
  }

  for field, wanted in usual {
    if wanted is :number(value) { candidates.keep_nearest(field, value) }
  }

  candidates.least()
}

fn Candidates.new(region: Region) -> Candidates {
  Candidates { bounds: region.bounds, exceptions: region.exceptions, known: region.example }
}

fn Candidates.least(self) -> List<Int> {
  region = Region.of(@bounds, @exceptions) else panic("the known input is a candidate")
  region.example
}

// Keeps the candidates whose field has one of the values. If there are none, it keeps them all and
// returns false.
fn Candidates.keep(edit self, field: Size, values: Spans) -> Bool {
  proved require field < @known.size

  side = @bounds.sides[field].intersection(values)
  value = side.least() else return false
  old_side = replace(edit @bounds.sides[field], side)
  old_value = replace(edit @known[field], value)

  // Changing the one field often gives another candidate. That saves a search, which takes time for
  // every field.
  if not @exceptions.any(exception => exception.matches(@known)) { return true }
  if Region.of(@bounds, @exceptions) is some(region) {
    self = Candidates(region)
    return true
  }

  @bounds.sides[field] = old_side
  @known[field] = old_value
  false
}

// Keeps the candidates whose field is nearest to the usual number. It halves the range of ranks
// that the nearest could have, so it never counts through a gap.
fn Candidates.keep_nearest(edit self, field: Size, usual: Int) {
  proved require field < @known.size

  // No candidate has a rank below `lowest`. Leaving those numbers out saves searching them again.
  var lowest: i128 = 0, untried = spans.everything()
  while lowest < rank(@known[field], usual) {
    middle = (lowest + rank(@known[field], usual)) / 2
    nearer = ranked_up_to(middle, usual)
    if not @keep(field, nearer.intersection(untried)) {
      lowest = middle + 1
      untried = nearer.complement()
    }
  }

  _ = @keep(field, spans.between(@known[field], @known[field]))
}

// A number's position in the order usual, usual - 1, usual + 1, usual - 2 and so on.
fn rank(number: Int, usual: Int) -> i128 {
  offset = i128(number) - usual
  if offset < 0 { -2 * offset - 1 } else { 2 * offset }
}

// The order can go past either end of Int, where there are no numbers to include.
fn ranked_up_to(highest: i128, usual: Int) -> Spans {
  proved require 0 <= highest <= 1 << 65

  low = max(usual - (highest + 1) / 2, Int.min_value())
  high = min(usual + highest / 2, Int.max_value())
  spans.between(Int(low), Int(high))
}
