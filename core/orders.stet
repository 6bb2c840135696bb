// Puts the fields in another order, so that a search can choose their values in that one.
import ./patterns { Bounds, Condition, Pattern }

// `fields` has the field that's at each place, and `places` has the place of each field.
pub type Order { fields: List<Size>, pub readonly places: List<Size> }
  claim @fields.size == @places.size and every field in @fields { field < @places.size }
  claim every field, place in @places { place < @fields.size and @fields[place] == field }

// The fields that have the highest scores come first. Those that tie keep their order.
pub fn Order.highest_first(scores: [Int]) -> Order {
  claim result.places.size == scores.size

  var scored = List.filled_by(scores.size, field => (Size(field), scores[field]))
  scored.sort_by_int(((_, score)) => -1 - score)  // The least Int has no negative.
  fields = scored.map(((field, _)) => field)
  var places = List.filled(scores.size, Size(0))
  for place, field in fields { places[field] = place }

  Order { fields, places }
}

pub spec fn Order.arranged(self, input: [Int]) -> [Int] {
  opaque

  claim result.size == @places.size

  @fields.map(field => input.get(field) else 0)
}

pub fn Order.arrange_bounds(self, bounds: Bounds) -> Bounds {
  proved require bounds.sides.size == @places.size
  claim result.sides.size == bounds.sides.size
  claim every input: List<Int> {
    if bounds.includes(input) { result.includes(@arranged(input)) }
  }

  claim every input: List<Int> {
    if result.includes(input) {
      input.size == @places.size and bounds.includes(@restored(input))
    }
  }

  Bounds { sides: @fields.map(field => bounds.sides[field]) }
}

pub fn Order.arrange_pattern(self, pattern: Pattern) -> Pattern {
  proved require pattern.fits(@places.size)
  claim every input: List<Int> {
    if input.size == @places.size { result.includes(input) == pattern.includes(@restored(input)) }
  }

  Pattern(pattern.conditions.map(condition => Condition {
    ..condition,
    field: @places[condition.field],
  }))
}

pub spec fn Order.restored(self, input: [Int]) -> [Int] {
  opaque

  claim result.size == @places.size

  @places.map(place => input.get(place) else 0)
}

// Puts the fields of an arranged input back in their declared order.
pub fn Order.restore(self, input: [Int]) -> List<Int> {
  proved require input.size == @places.size
  claim result == @restored(input)

  @places.map(place => input[place])
}

pub proof fn order_is_undone(order: Order, input: [Int]) {
  require input.size == order.places.size
  claim order.restored(order.arranged(input)) == input
}
