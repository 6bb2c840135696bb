// Finds an input that's within some bounds and matches none of some patterns, or shows that there's
// no such input.
//
// It chooses a value for one field after another. When a choice leads nowhere, it learns which
// other choices would fail for the same reason, and skips them all. So it never counts through a
// range, and doesn't try the combinations of fields that have nothing to do with a dead end.
import ./patterns { Bounds, Pattern, all_admit, any_matches }
import ./spans { Spans }

// A dead end has a set for each field that's been chosen so far, which includes the chosen value.
// However those fields are chosen from their sets, the rest can't be filled in.
type Answer = found(List<Int>) | dead_end(List<Spans>)

// Returns the least such input, comparing the first field first. If the caller knows that none is
// less than some input, passing that as the hint saves going over the same dead ends again. A wrong
// hint only changes which input is found.
pub fn least_input(bounds: Bounds, excluded: [Pattern], hint: [Int] = []) -> List<Int>? {
  claim if result is some(input) { bounds.includes(input) and not any_matches(excluded, input) }
  claim every input: List<Int> {
    if result is none and bounds.includes(input) { any_matches(excluded, input) }
  }

  claim terminates

  :found(input) = complete([], bounds, excluded, hint) else return none
  input
}

// The threats are the excluded patterns that the chosen values haven't yet escaped. The hint is
// empty once a choice has departed from it.
fn complete(chosen: [Int], bounds: Bounds, threats: [Pattern], hint: [Int]) -> Answer {
  proved require chosen.size <= bounds.sides.size
    and starts_within(chosen, bounds.sides[..chosen.size])
  proved require every threat in threats { admits_all(threat, chosen) }
  claim if result is :found(input) {
    bounds.includes(input) and chosen.is_prefix_of(input) and not any_matches(threats, input)
  }

  claim if result is :dead_end(sides) {
    sides.size == chosen.size and starts_within(chosen, sides) and every input: List<Int> {
      if bounds.includes(input) and starts_within(input, sides) { any_matches(threats, input) }
    }
  }

  decreases bounds.sides.size - chosen.size

  field = chosen.size
  if threats.first_where(threat => threat.matches(chosen)) is some(threat) {
    return :dead_end(sides_of(threat, field))
  }

  if field == bounds.sides.size { return :found(chosen) }

  floor = hint.get(field) else Int.min_value()
  var untried = bounds.sides[field], reason = List.filled(field, spans.everything())
  while (untried.least_from(floor) else untried.least()) is some(value) {
    invariant reason.size == field and starts_within(chosen, reason)
    invariant every n: Int {
      if untried.includes(n) { bounds.sides[field].includes(n) }
    }

    invariant every input: List<Int> {
      if bounds.includes(input)
          and starts_within(input, reason)
          and not untried.includes(input[field]) {
        any_matches(threats, input)
      }
    }

    decreases untried.member_count()

    remaining = threats.filter(threat => admits(threat, field, value))

    // allow(deep-input): there's one level for each field.
    match complete(chosen + [value], bounds, remaining, if value == floor { hint } else { [] }) {
      :found(input) => return :found(input)
      :dead_end(sides) => {
        // If this field's value made no difference, an earlier field is to blame.
        if bounds.sides[field].is_within(sides[field]) { return :dead_end(sides[..field]) }
        untried = untried.without(sides[field])
        reason = List.filled_by(field, earlier => reason[earlier].intersection(sides[earlier]))
      }
    }
  }

  :dead_end(reason)
}

// Whether an input that has this value in this field could match the pattern.
fn admits(pattern: Pattern, field: Int, value: Int) -> Bool {
  claim result == all_admit(pattern.conditions.value, field, value)

  pattern.conditions.all(condition => condition.field != field or condition.values.has(value))
}

// The values that the pattern admits in each of the first few fields.
fn sides_of(pattern: Pattern, field_count: Size) -> List<Spans> {
  proved require pattern.fits(field_count)
  claim result.size == field_count
  claim every field, side in result {
    every n: Int {
      side.includes(n) == all_admit(pattern.conditions.value, field, n)
    }
  }

  var bounds = Bounds { sides: List.filled(field_count, spans.everything()) }
  bounds.narrow(pattern)
  bounds.sides
}

spec fn starts_within(input: [Int], sides: [Spans]) -> Bool {
  sides.size <= input.size and every field, side in sides { side.includes(input[field]) }
}

spec fn admits_all(pattern: Pattern, chosen: [Int]) -> Bool {
  every field, value in chosen { all_admit(pattern.conditions.value, field, value) }
}
