// Finds an input that's within some bounds and matches none of some patterns, or shows that there's
// no such input.
//
// It chooses a value for one field after another. When a choice leads nowhere, it learns which
// other choices would fail for the same reason, and skips them all. So it never counts through a
// range, and doesn't try the combinations of fields that have nothing to do with a dead end. Its
// choices are kept in a list, since there may be more fields than the stack has room for.
//
// It can be paused, so that turns.stet can share the time between two searches.

part proofs/search

import ./patterns { Bounds, Pattern, all_admit, any_matches }
import ./spans { Spans }

// The choice of one field's value, once the fields before it have theirs.
data Choice {
  field: Size,

  // The excluded patterns that the earlier values haven't escaped.
  threats: List<Pattern>,

  // The hint's value, as long as the earlier values have all followed the hint.
  hinted: Int?,
  untried: Spans,

  // While the earlier fields are in these sets, the values that have been tried lead nowhere. It's
  // empty until the first dead end, so that a choice's size doesn't depend on how many came before.
  reason: List<Spans>,
}

// A dead end has a set for each field that's been chosen so far, which includes the chosen value.
// However those fields are chosen from their sets, the rest can't be filled in.
type Stage = choosing(Choice) | dead_end(List<Spans>) | found

pub type Search {
  pub readonly bounds: read Bounds,
  pub readonly excluded: ProofOnly<List<Pattern>>,
  hint: [Int],

  // There's a choice for each value that's been chosen.
  chosen: List<Int>,
  choices: List<Choice>,
  stage: Stage,

  // For each field, this counts the dead ends at patterns that test it.
  pub blame: List<Int>,
}

pub type Answer = found(List<Int>) | no_input | unfinished

// With no hint, the search finds the least input, comparing the first field first. With one, it
// tries the hint's values and those above them first.
pub fn Search.new(bounds: Bounds, excluded: [Pattern], hint: [Int]) -> Search {
  claim result.is_sound() and identical(result.bounds, bounds) and result.excluded == excluded

  var blame = List.filled(bounds.sides.size, 0)
  stage = stage_after(proof_only(excluded), bounds, [], copy excluded, hint.get(0), edit blame)
  Search { bounds, excluded: proof_only(excluded), hint, chosen: [], choices: [], stage, blame }
}

// Goes on until it has an answer, or has used up the steps. Only an unfinished search can be run
// again.
pub fn Search.run(edit self, edit steps: Int) -> Answer {
  proved require @is_sound()
  claim identical(@bounds, old @bounds) and @excluded == old @excluded
  claim result.is_true(@bounds, @excluded) and @blame.size == @bounds.sides.size
  claim if result is :unfinished {
    @is_sound() and @steps_left() + old steps <= (old self).steps_left()
  }

  while steps > 0 {
    invariant @is_sound()
    invariant @steps_left() + old steps - steps <= (old self).steps_left()

    steps -= 1

    // The stage is moved out, so that its lists aren't copied. `:found` fills in for it because
    // it's the one case that holds nothing. It's only left there when the search has its answer.
    @stage = match replace(edit @stage, :found) {
      :found => return :found(replace(edit @chosen, []))
      :choosing(choice) => if choice.next_value() is some(value) {
        proof trying_takes_a_step(choice, @bounds, value)
        threats = choice.threats.filter(threat => admits(threat, choice.field, value))
        hinted = if choice.hinted == value { @hint.get(choice.field + 1) } else { none }
        @chosen.push(value)
        @choices.push(choice)
        stage_after(@excluded, @bounds, @chosen, threats, hinted, edit @blame)
      } else {
        :dead_end(choice.exhausted())
      }
      :dead_end(sides) => {
        // With no choice left to change, there's no such input.
        choice = @choices.pop() else return :no_input
        _ = @chosen.pop()
        choice.after_dead_end(@bounds, sides)
      }
    }
  }

  :unfinished
}

// Where the search stands once these values have been chosen.
fn stage_after(
  excluded: ProofOnly<List<Pattern>>,
  bounds: Bounds,
  chosen: [Int],
  take threats: List<Pattern>,
  hinted: Int?,
  edit blame: List<Int>,
) -> Stage {
  proved require blame.size == bounds.sides.size
  proved require chosen.size <= bounds.sides.size and are_threats(threats, excluded, chosen)
  claim result.is_sound(bounds, excluded, chosen) and blame.size == old blame.size
  claim result.steps_left(bounds) <= steps_to_fill(bounds.sides.size - chosen.size)

  field = chosen.size
  if widest_match(threats, chosen) is some(threat) {
    for condition in threat.conditions.value {
      blame[condition.field] = blame[condition.field].saturating_add(1)
    }

    return :dead_end(sides_of(threat, field))
  }

  if field == bounds.sides.size { return :found }
  :choosing(Choice { field, threats, hinted, untried: bounds.sides[field], reason: [] })
}

// Of the threats that these values match, the one that goes highest in the last of their fields, or
// the later of two. Among nested rows that's the outermost, whose dead end covers all the others'.
fn widest_match(threats: [Pattern], chosen: [Int]) -> Pattern? {
  claim if result is some(threat) { threats.has(threat) and threat.includes(chosen) }
  claim (result is none) == not any_matches(threats, chosen)

  // Most threats test a later field, which is the quicker thing to check.
  matched = threats.filter(threat => threat.fits(chosen.size) and threat.matches(chosen))
  matched.reversed().max_by(threat => {
    last = threat.conditions.first_where(condition => condition.field == chosen.size - 1)

    // A threat that doesn't test the field takes all of its values, so none goes higher.
    last?.values.spans.last()?.high else Int.max_value()
  })
}

fn Choice.next_value(self) -> Int? {
  @untried.least_from(@hinted else Int.min_value()) else @untried.least()
}

// The dead end that the earlier fields are in, once no value is left to try.
fn Choice.exhausted(take self) -> List<Spans> {
  var sides = take @reason
  sides.grow_to(@field, spans.everything())
  sides
}

// Gives up the values that the dead end rules out.
fn Choice.after_dead_end(take self, bounds: Bounds, take sides: List<Spans>) -> Stage {
  proved require sides.size == @field + 1 and @field < bounds.sides.size
  claim every excluded: List<Pattern>, chosen: List<Int>, value: Int {
    if (old self).is_sound(bounds, excluded, chosen)
        and (old @untried).includes(value)
        and is_dead_end(old sides, bounds, excluded, chosen + [value]) {
      result.is_sound(bounds, excluded, chosen)
    }
  }

  claim every value: Int {
    if (old @untried).includes(value) and (old sides)[old @field].includes(value) {
      result.steps_left(bounds) < (old self).steps_left(bounds)
    }
  }

  ruled_out = sides.remove(@field)

  // If this field's value made no difference, an earlier field is to blame.
  if bounds.sides[@field].is_within(ruled_out) { return :dead_end(sides) }
  reason = List.filled_by(@field, earlier => {
    side = @reason.get(earlier) else return sides[earlier]

    // Most fields have nothing to do with a dead end, and sharing their sets saves building them
    // again.
    if side.is_within(sides[earlier]) { side } else { side.intersection(sides[earlier]) }
  })

  :choosing(Choice { ..self, untried: @untried.without(ruled_out), reason })
}

// Whether an input that has this value in this field could match the pattern.
fn admits(pattern: Pattern, field: Int, value: Int) -> Bool {
  claim result == all_admit(pattern.conditions.value, field, value)

  pattern.conditions.all(condition => condition.field != field or condition.values.has(value))
}

// The values that the pattern admits in each of the first few fields.
fn sides_of(pattern: Pattern, field_count: Size) -> List<Spans> {
  proved require pattern.fits(field_count)
  claim result.size == field_count
  claim every field, side in result {
    every n: Int {
      side.includes(n) == all_admit(pattern.conditions.value, field, n)
    }
  }

  var bounds = Bounds { sides: List.filled(field_count, spans.everything()) }
  bounds.narrow(pattern)
  bounds.sides
}

pub spec fn Answer.is_true(self, bounds: Bounds, excluded: [Pattern]) -> Bool {
  match self {
    :found(input) => bounds.includes(input) and not any_matches(excluded, input)
    :no_input => every input: List<Int> {
      if bounds.includes(input) { any_matches(excluded, input) }
    }
    :unfinished => true
  }
}
