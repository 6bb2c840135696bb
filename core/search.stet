// Finds an input that's within some bounds and matches none of some patterns, or shows that there's
// no such input.
//
// It chooses a value for one field after another. When a choice leads nowhere, it learns which
// other choices would fail for the same reason, and skips them all. So it never counts through a
// range, and doesn't try the combinations of fields that have nothing to do with a dead end.
import ./patterns { Bounds, Pattern }
import ./spans { Spans }

// A dead end has a set for each field that's been chosen so far, which includes the chosen value.
// However those fields are chosen from their sets, the rest can't be filled in.
type Answer = found(List<Int>) | dead_end(List<Spans>)

// Returns the least such input, comparing the first field first. If the caller knows that none is
// less than some input, passing that as the hint saves going over the same dead ends again. A wrong
// hint only changes which input is found.
pub fn least_input(bounds: Bounds, excluded: [Pattern], hint: [Int] = []) -> List<Int>? {
  :found(input) = complete([], bounds, excluded, hint) else return none
  input
}

// The threats are the excluded patterns that the chosen values haven't yet escaped. The hint is
// empty once a choice has departed from it.
fn complete(chosen: [Int], bounds: Bounds, threats: [Pattern], hint: [Int]) -> Answer {
  field = chosen.size
  if threats.first_where(threat => threat.matches(chosen)) is some(threat) {
    return :dead_end(sides_of(threat, field))
  }

  if field == bounds.sides.size { return :found(chosen) }

  floor = hint.get(field) else Int.min_value()
  var untried = bounds.sides[field], reason = List.filled(field, spans.everything())
  while (untried.least_from(floor) else untried.least()) is some(value) {
    remaining = threats.filter(threat => admits(threat, field, value))
    match complete(chosen + [value], bounds, remaining, if value == floor { hint } else { [] }) {
      :found(input) => return :found(input)
      :dead_end(sides) => {
        // If this field's value made no difference, an earlier field is to blame.
        if bounds.sides[field].is_within(sides[field]) { return :dead_end(sides[..field]) }
        untried = untried.without(sides[field])
        reason = List.filled_by(field, earlier => reason[earlier].intersection(sides[earlier]))
      }
    }
  }

  :dead_end(reason)
}

// Whether an input that has this value in this field could match the pattern.
fn admits(pattern: Pattern, field: Int, value: Int) -> Bool {
  pattern.conditions.all(condition => condition.field != field or condition.values.has(value))
}

// The values that the pattern admits in each of the first few fields.
fn sides_of(pattern: Pattern, field_count: Size) -> List<Spans> {
  var bounds = Bounds { sides: List.filled(field_count, spans.everything()) }
  bounds.narrow(pattern)
  bounds.sides
}
