// Chooses the input of a region that's most like some usual values.
//
// It settles one field at a time, by dropping the inputs that suit that field less well.
import ./patterns { Bounds, Pattern, all_fit }
import ./regions { Region, is_in }
import ./spans { Spans }

// A field's usual value. Only a number has other values that are near it.
pub type Usual = unset | choice(Int) | number(Int)

// The inputs that could still be the example. `known` is one of them, and needn't be the least.
type Candidates { bounds: Bounds, exceptions: List<Pattern>, known: List<Int> }
  claim is_in(@bounds, @exceptions, @known)
  claim all_fit(@exceptions, @bounds.sides.size)

// Keeps each usual value that it can, and then brings each number as near as it can, both in the
// order of the fields. Returns the least input that's left.
pub fn example_near(region: Region, usual: [Usual]) -> List<Int> {
  proved require usual.size == region.bounds.sides.size
  claim region.includes(result)
  claim if usual.all(wanted => wanted is :unset) { result == region.example }
  claim every rival: List<Int> {
    if region.includes(rival) and meets_all(rival, usual) { meets_all(result, usual) }
  }

  claim every rival: List<Int>, field: Int {
    if region.includes(rival) { not meets_more(rival, result, usual, field) }
  }

  claim every rival: List<Int>, field: Int {
    if region.includes(rival) and meets_as_many(rival, result, usual, usual.size) {
      not comes_nearer(rival, result, usual, field)
    }
  }

  if usual.all(wanted => wanted is :unset) { return region.example }
  var candidates = Candidates(region)
  candidates.keep_usual_values(usual)
  candidates.keep_nearest_numbers(usual)
  candidates.least()
}

fn Candidates.new(region: Region) -> Candidates {
  claim result.known.size == region.bounds.sides.size
  claim every input: List<Int> { result.includes(input) == region.includes(input) }

  Candidates { bounds: region.bounds, exceptions: region.exceptions, known: region.example }
}

fn Candidates.keep_usual_values(edit self, usual: [Usual]) {
  proved require usual.size == @known.size
  claim usual.size == @known.size
  claim every input: List<Int> {
    if @includes(input) { (old self).includes(input) }
  }

  claim every input: List<Int>, rival: List<Int> {
    if @includes(input) and (old self).includes(rival) {
      (if meets_as_many(rival, input, usual, usual.size) { @includes(rival) })
        and every field in 0..usual.size { not meets_more(rival, input, usual, field) }
    }
  }

  for field, wanted in usual {
    invariant every input: List<Int>, rival: List<Int> {
      if @includes(input) and (old self).includes(rival) {
        (if meets_as_many(rival, input, usual, field) { @includes(rival) })
          and every done in 0..field { not meets_more(rival, input, usual, done) }
      }
    }

    if wanted is :choice(value) | :number(value) { _ = @keep(field, spans.between(value, value)) }
  }
}

fn Candidates.keep_nearest_numbers(edit self, usual: [Usual]) {
  proved require usual.size == @known.size
  claim every input: List<Int> {
    if @includes(input) { (old self).includes(input) }
  }

  claim every input: List<Int>, rival: List<Int>, field: Int {
    if @includes(input) and (old self).includes(rival) {
      not comes_nearer(rival, input, usual, field)
    }
  }

  for field, wanted in usual {
    invariant every input: List<Int>, rival: List<Int> {
      if @includes(input) and (old self).includes(rival) {
        (if has_same_numbers(rival, input, usual, field) { @includes(rival) })
          and every done in 0..field { not comes_nearer(rival, input, usual, done) }
      }
    }

    if wanted is :number(value) { @keep_nearest(field, value) }
  }
}

fn Candidates.least(self) -> List<Int> {
  claim @includes(result)

  region = Region.of(@bounds, @exceptions) else panic("the known input is a candidate")
  region.example
}

// Keeps the candidates whose field has one of the values. If there are none, it keeps them all and
// returns false.
fn Candidates.keep(edit self, field: Size, values: Spans) -> Bool {
  proved require field < @known.size
  claim @known.size == old @known.size and @includes(@known)
  claim if result { values.includes(@known[field]) } else { @known == old @known }
  claim every input: List<Int> {
    if result {
      @includes(input) == ((old self).includes(input) and values.includes(input[field]))
    }
  }

  claim every input: List<Int> {
    if not result {
      @includes(input) == (old self).includes(input)
        and not (@includes(input) and values.includes(input[field]))
    }
  }

  side = @bounds.sides[field].intersection(values)
  value = side.least() else return false
  old_side = replace(edit @bounds.sides[field], side)
  old_value = replace(edit @known[field], value)

  // Changing the one field often gives another candidate. That saves a search, which takes time for
  // every field.
  if not @exceptions.any(exception => exception.matches(@known)) { return true }
  if Region.of(@bounds, @exceptions) is some(region) {
    self = Candidates(region)
    return true
  }

  @bounds.sides[field] = old_side
  @known[field] = old_value
  false
}

// Keeps the candidates whose field is nearest to the usual number. It halves the range of ranks
// that the nearest could have, so it never counts through a gap.
fn Candidates.keep_nearest(edit self, field: Size, usual: Int) {
  proved require field < @known.size
  claim @known.size == old @known.size
  claim every input: List<Int> {
    @includes(input) == ((old self).includes(input) and input[field] == @known[field])
  }

  claim every rival: List<Int> {
    if (old self).includes(rival) { not is_nearer(rival[field], @known[field], usual) }
  }

  // No candidate has a rank below `lowest`. Leaving those numbers out saves searching them again.
  var lowest: i128 = 0, untried = spans.everything()
  while lowest < rank(@known[field], usual) {
    invariant @known.size == old @known.size and @includes(@known) and lowest >= 0
    invariant every n: Int {
      if rank(n, usual) >= lowest { untried.includes(n) }
    }

    invariant every input: List<Int> {
      if @includes(input) { (old self).includes(input) }
    }

    invariant every rival: List<Int> {
      if (old self).includes(rival) {
        rank(rival[field], usual) >= lowest
          and if rank(rival[field], usual) <= rank(@known[field], usual) { @includes(rival) }
      }
    }

    decreases rank(@known[field], usual) - lowest

    middle = (lowest + rank(@known[field], usual)) / 2
    nearer = ranked_up_to(middle, usual)
    if not @keep(field, nearer.intersection(untried)) {
      lowest = middle + 1
      untried = nearer.complement()
    }
  }

  _ = @keep(field, spans.between(@known[field], @known[field]))
}

// A number's position in the order usual, usual - 1, usual + 1, usual - 2 and so on.
fn rank(number: Int, usual: Int) -> i128 {
  offset = i128(number) - usual
  if offset < 0 { -2 * offset - 1 } else { 2 * offset }
}

// The order can go past either end of Int, where there are no numbers to include.
fn ranked_up_to(highest: i128, usual: Int) -> Spans {
  proved require 0 <= highest <= 1 << 65
  claim every n: Int { result.includes(n) == (rank(n, usual) <= highest) }

  low = max(usual - highest / 2 - highest % 2, Int.min_value())
  high = min(usual + highest / 2, Int.max_value())
  spans.between(Int(low), Int(high))
}

// The rest of this file defines the words that its claims use.

spec fn Candidates.includes(self, input: [Int]) -> Bool {
  opaque
  is_in(@bounds, @exceptions, input)
}

pub spec fn Usual.is_met_by(self, value: Int) -> Bool {
  self is :choice(wanted) | :number(wanted) and wanted == value
}

pub spec fn meets_all(input: [Int], usual: [Usual]) -> Bool {
  input.size == usual.size
    and every field, wanted in usual { wanted is :unset or wanted.is_met_by(input[field]) }
}

// In the first few fields, the rival has each usual value that the input has.
pub spec fn meets_as_many(rival: [Int], input: [Int], usual: [Usual], count: Int) -> Bool {
  opaque
  count <= usual.size
    and rival.size == usual.size
    and input.size == usual.size
    and every field in 0..count {
      if usual[field].is_met_by(input[field]) { usual[field].is_met_by(rival[field]) }
    }
}

// In the first few fields, the two agree wherever there's a usual number.
pub spec fn has_same_numbers(rival: [Int], input: [Int], usual: [Usual], count: Int) -> Bool {
  opaque
  count <= usual.size
    and rival.size == usual.size
    and input.size == usual.size
    and every field in 0..count {
      if usual[field] is :number(_) { rival[field] == input[field] }
    }
}

// Only the rival has this field's usual value, and it gives up no earlier field's for that.
pub spec fn meets_more(rival: [Int], input: [Int], usual: [Usual], field: Int) -> Bool {
  0 <= field < usual.size
    and rival.size == usual.size
    and input.size == usual.size
    and meets_as_many(rival, input, usual, field)
    and usual[field].is_met_by(rival[field])
    and not usual[field].is_met_by(input[field])
}

// The rival is nearer to this field's usual number, and just as near to the earlier ones.
pub spec fn comes_nearer(rival: [Int], input: [Int], usual: [Usual], field: Int) -> Bool {
  0 <= field < usual.size
    and rival.size == usual.size
    and input.size == usual.size
    and has_same_numbers(rival, input, usual, field)
    and usual[field] is :number(wanted)
    and is_nearer(rival[field], input[field], wanted)
}

// The lower number wins a tie.
pub spec fn is_nearer(a: Int, b: Int, usual: Int) -> Bool {
  (a - usual).abs() < (b - usual).abs() or ((a - usual).abs() == (b - usual).abs() and a < b)
}
