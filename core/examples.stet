// Chooses the input of a region that's most like some usual values.
//
// It settles one field at a time, by dropping the inputs that suit that field less well.
import ./regions { Region }
import ./spans { Spans }

// A field's usual value. Only a number has other values that are near it.
pub type Usual = unset | choice(Int) | number(Int)

// Keeps each usual value that it can, and then brings each number as near as it can, both in the
// order of the fields. Returns the least input that's left.
pub fn example_near(region: Region, usual: [Usual]) -> List<Int> {
  proved require usual.size == region.bounds.sides.size
  claim region.includes(result)
  claim if usual.all(wanted => wanted is :unset) { result == region.example }
  claim every rival: List<Int> {
    if region.includes(rival) and meets_all(rival, usual) { meets_all(result, usual) }
  }

  claim every rival: List<Int>, field: Int {
    if region.includes(rival) { not meets_more(rival, result, usual, field) }
  }

  claim every rival: List<Int>, field: Int {
    if region.includes(rival) and meets_as_many(rival, result, usual, usual.size) {
      not comes_nearer(rival, result, usual, field)
    }
  }

  if usual.all(wanted => wanted is :unset) { return region.example }
  var candidates = copy region
  keep_usual_values(edit candidates, usual)
  keep_nearest_numbers(edit candidates, usual)
  candidates.least()
}

fn keep_usual_values(edit candidates: Region, usual: [Usual]) {
  proved require usual.size == candidates.example.size
  claim usual.size == candidates.example.size
  claim every input: List<Int> {
    if candidates.includes(input) { (old candidates).includes(input) }
  }

  claim every input: List<Int>, rival: List<Int> {
    if candidates.includes(input) and (old candidates).includes(rival) {
      (if meets_as_many(rival, input, usual, usual.size) { candidates.includes(rival) })
        and every field in 0..usual.size { not meets_more(rival, input, usual, field) }
    }
  }

  for field, wanted in usual {
    invariant every input: List<Int>, rival: List<Int> {
      if candidates.includes(input) and (old candidates).includes(rival) {
        (if meets_as_many(rival, input, usual, field) { candidates.includes(rival) })
          and every done in 0..field { not meets_more(rival, input, usual, done) }
      }
    }

    if wanted is :choice(value) | :number(value) {
      _ = candidates.keep(field, spans.between(value, value))
    }
  }
}

fn keep_nearest_numbers(edit candidates: Region, usual: [Usual]) {
  proved require usual.size == candidates.example.size
  claim every input: List<Int> {
    if candidates.includes(input) { (old candidates).includes(input) }
  }

  claim every input: List<Int>, rival: List<Int>, field: Int {
    if candidates.includes(input) and (old candidates).includes(rival) {
      not comes_nearer(rival, input, usual, field)
    }
  }

  for field, wanted in usual {
    invariant every input: List<Int>, rival: List<Int> {
      if candidates.includes(input) and (old candidates).includes(rival) {
        (if has_same_numbers(rival, input, usual, field) { candidates.includes(rival) })
          and every done in 0..field { not comes_nearer(rival, input, usual, done) }
      }
    }

    if wanted is :number(value) { keep_nearest(edit candidates, field, value) }
  }
}

// Keeps the candidates whose field is nearest to the usual number. It halves the range of ranks
// that the nearest could have, so it never counts through a gap.
fn keep_nearest(edit candidates: Region, field: Size, usual: Int) {
  proved require field < candidates.example.size
  claim candidates.example.size == old candidates.example.size
  claim every input: List<Int> {
    candidates.includes(input)
      == ((old candidates).includes(input) and input[field] == candidates.example[field])
  }

  claim every rival: List<Int> {
    if (old candidates).includes(rival) {
      not is_nearer(rival[field], candidates.example[field], usual)
    }
  }

  // No candidate has a rank below `lowest`. Leaving those numbers out saves searching them again.
  var lowest: i128 = 0, untried = spans.everything()
  while lowest < rank(candidates.example[field], usual) {
    invariant candidates.example.size == old candidates.example.size
      and candidates.includes(candidates.example)
      and lowest >= 0
    invariant every n: Int {
      if rank(n, usual) >= lowest { untried.includes(n) }
    }

    invariant every input: List<Int> {
      if candidates.includes(input) { (old candidates).includes(input) }
    }

    invariant every rival: List<Int> {
      if (old candidates).includes(rival) {
        rank(rival[field], usual) >= lowest
          and if rank(rival[field], usual) <= rank(candidates.example[field], usual) {
            candidates.includes(rival)
          }
      }
    }

    decreases rank(candidates.example[field], usual) - lowest

    middle = (lowest + rank(candidates.example[field], usual)) / 2
    nearer = ranked_up_to(middle, usual)
    if not candidates.keep(field, nearer.intersection(untried)) {
      lowest = middle + 1
      untried = nearer.complement()
    }
  }

  _ = candidates.keep(field, spans.between(candidates.example[field], candidates.example[field]))
}

// A number's position in the order usual, usual - 1, usual + 1, usual - 2 and so on.
fn rank(number: Int, usual: Int) -> i128 {
  offset = i128(number) - usual
  if offset < 0 { -2 * offset - 1 } else { 2 * offset }
}

// The order can go past either end of Int, where there are no numbers to include.
fn ranked_up_to(highest: i128, usual: Int) -> Spans {
  proved require 0 <= highest <= 1 << 65
  claim every n: Int { result.includes(n) == (rank(n, usual) <= highest) }

  low = max(usual - highest / 2 - highest % 2, Int.min_value())
  high = min(usual + highest / 2, Int.max_value())
  spans.between(Int(low), Int(high))
}

// The rest of this file defines the words that its claims use.

pub spec fn Usual.is_met_by(self, value: Int) -> Bool {
  self is :choice(wanted) | :number(wanted) and wanted == value
}

pub spec fn meets_all(input: [Int], usual: [Usual]) -> Bool {
  input.size == usual.size
    and every field, wanted in usual { wanted is :unset or wanted.is_met_by(input[field]) }
}

// In the first few fields, the rival has each usual value that the input has.
pub spec fn meets_as_many(rival: [Int], input: [Int], usual: [Usual], count: Int) -> Bool {
  opaque
  count <= usual.size
    and rival.size == usual.size
    and input.size == usual.size
    and every field in 0..count {
      if usual[field].is_met_by(input[field]) { usual[field].is_met_by(rival[field]) }
    }
}

// In the first few fields, the two agree wherever there's a usual number.
pub spec fn has_same_numbers(rival: [Int], input: [Int], usual: [Usual], count: Int) -> Bool {
  opaque
  count <= usual.size
    and rival.size == usual.size
    and input.size == usual.size
    and every field in 0..count {
      if usual[field] is :number(_) { rival[field] == input[field] }
    }
}

// Only the rival has this field's usual value, and it gives up no earlier field's for that.
pub spec fn meets_more(rival: [Int], input: [Int], usual: [Usual], field: Int) -> Bool {
  0 <= field < usual.size
    and rival.size == usual.size
    and input.size == usual.size
    and meets_as_many(rival, input, usual, field)
    and usual[field].is_met_by(rival[field])
    and not usual[field].is_met_by(input[field])
}

// The rival is nearer to this field's usual number, and just as near to the earlier ones.
pub spec fn comes_nearer(rival: [Int], input: [Int], usual: [Usual], field: Int) -> Bool {
  0 <= field < usual.size
    and rival.size == usual.size
    and input.size == usual.size
    and has_same_numbers(rival, input, usual, field)
    and usual[field] is :number(wanted)
    and is_nearer(rival[field], input[field], wanted)
}

// The lower number wins a tie.
pub spec fn is_nearer(a: Int, b: Int, usual: Int) -> Bool {
  (a - usual).abs() < (b - usual).abs() or ((a - usual).abs() == (b - usual).abs() and a < b)
}
