// Finds an input that's within some bounds and matches none of some patterns, or shows that there's
// no such input.
//
// It chooses a value for one field after another. When a choice leads nowhere, it learns which
// other choices would fail for the same reason, and skips them all. So it never counts through a
// range, and doesn't try the combinations of fields that have nothing to do with a dead end. Its
// choices are kept in a list, since there may be more fields than the stack has room for.
//
// Taking the fields in their declared order finds the least input first. But if many fields only
// matter through a later one, as measures do through an item's kind, it tries every mix of them. So
// a long search takes turns with another, which starts with the fields that are most often to
// blame.
import ./orders { Order }
import ./patterns { Bounds, Pattern, all_admit, all_fit, any_matches }
import ./spans { Spans }

// The choice of one field's value, once the fields before it have theirs.
data Choice {
  field: Size,

  // The excluded patterns that the earlier values haven't escaped.
  threats: List<Pattern>,

  // The hint's value, as long as the earlier values have all followed the hint.
  hinted: Int?,
  untried: Spans,

  // While the earlier fields are in these sets, the values that have been tried lead nowhere. It's
  // empty until the first dead end, so that a choice's size doesn't depend on how many came before.
  reason: List<Spans>,
}

// A dead end has a set for each field that's been chosen so far, which includes the chosen value.
// However those fields are chosen from their sets, the rest can't be filled in.
type Stage = choosing(Choice) | dead_end(List<Spans>) | found

type Search {
  bounds: read Bounds,
  excluded: ProofOnly<List<Pattern>>,
  hint: [Int],

  // There's a choice for each value that's been chosen.
  chosen: List<Int>,
  choices: List<Choice>,
  stage: Stage,

  // For each field, this counts the dead ends at patterns that test it.
  blame: List<Int>,
}

type Answer = found(List<Int>) | no_input | unfinished

// Returns the least such input, comparing the first field first. If the caller knows that none is
// less than some input, passing that as the hint saves going over the same dead ends again. A wrong
// hint only changes which input is found.
pub fn least_input(bounds: Bounds, excluded: [Pattern], hint: [Int] = []) -> List<Int>? {
  proved require all_fit(excluded, bounds.sides.size)
  claim if result is some(input) { bounds.includes(input) and not any_matches(excluded, input) }
  claim every input: List<Int> {
    if result is none and bounds.includes(input) { any_matches(excluded, input) }
  }

  claim terminates

  // The first turn is enough for most searches, and each is twice as long as the last.
  var search = Search(bounds, excluded, hint), turn = 8 * (excluded.size + bounds.sides.size + 1)
  loop {
    invariant search.is_sound() and turn > 0

    decreases search.steps_left()

    var steps = turn, answer = search.run(edit steps)
    if answer is :unfinished {
      answer = least_by_blame(bounds, excluded, turn, edit search.blame)
    }

    match take answer {
      :found(input) => return input
      :no_input => return none
      :unfinished => turn = turn.saturating_mul(2)
    }
  }
}

// Finds any input, and then lowers each of its fields in their declared order. Another order is
// often no better, so it only gets a part of the turn until it has found something.
fn least_by_blame(bounds: Bounds, excluded: [Pattern], turn: Int, edit blame: List<Int>) -> Answer {
  proved require all_fit(excluded, bounds.sides.size) and blame.size == bounds.sides.size
  claim result.is_true(bounds, excluded) and blame.size == old blame.size

  var steps = turn / 4
  first = any_by_blame(bounds, excluded, edit steps, edit blame)
  :found(known) = first else return first
  var least = known, left = copy bounds
  steps = turn
  for field, side in bounds.sides {
    invariant bounds.includes(least) and not any_matches(excluded, least)
    invariant every at, kept in left.sides {
      every n: Int {
        if kept.includes(n) { bounds.sides[at].includes(n) }
      }
    }

    while side.least() != least[field] {
      invariant bounds.includes(least) and not any_matches(excluded, least)
      invariant every at, kept in left.sides {
        every n: Int {
          if kept.includes(n) { bounds.sides[at].includes(n) }
        }
      }

      decreases least[field] - Int.min_value()

      left.sides[field] = side.without(spans.between(least[field], Int.max_value()))
      match any_by_blame(left, excluded, edit steps, edit blame) {
        :found(lower) => least = lower
        :no_input => break
        :unfinished => return :unfinished
      }
    }

    left.sides[field] = spans.between(least[field], least[field])
  }

  :found(least)
}

// Searches with the most blamed fields first, so the input that it finds needn't be the least.
fn any_by_blame(
  bounds: Bounds,
  excluded: [Pattern],
  edit steps: Int,
  edit blame: List<Int>,
) -> Answer {
  proved require all_fit(excluded, bounds.sides.size) and blame.size == bounds.sides.size
  claim result.is_true(bounds, excluded) and blame.size == old blame.size

  order = Order.highest_first(blame)
  arranged = order.arrange_bounds(bounds)
  patterns = excluded.map(pattern => order.arrange_pattern(pattern))
  var search = Search(arranged, patterns, [])
  answer = search.run(edit steps)
  for field, place in order.places {
    blame[field] = blame[field].saturating_add(search.blame[place])
  }

  prove every input: List<Int> {
    if answer is :no_input and bounds.includes(input) { any_matches(excluded, input) }
  } by {
    orders.order_is_undone(order, input)
  }

  if answer is :found(input) { :found(order.restore(input)) } else { answer }
}

fn Search.new(bounds: Bounds, excluded: [Pattern], hint: [Int]) -> Search {
  claim result.is_sound() and identical(result.bounds, bounds) and result.excluded == excluded

  var blame = List.filled(bounds.sides.size, 0)
  stage = stage_after(proof_only(excluded), bounds, [], copy excluded, hint.get(0), edit blame)
  Search { bounds, excluded: proof_only(excluded), hint, chosen: [], choices: [], stage, blame }
}

// Goes on until it has an answer, or has used up the steps. Only an unfinished search can be run
// again.
fn Search.run(edit self, edit steps: Int) -> Answer {
  proved require @is_sound()
  claim identical(@bounds, old @bounds) and @excluded == old @excluded
  claim result.is_true(@bounds, @excluded) and @blame.size == @bounds.sides.size
  claim if result is :unfinished {
    @is_sound() and @steps_left() + old steps <= (old self).steps_left()
  }

  while steps > 0 {
    invariant @is_sound()
    invariant @steps_left() + old steps - steps <= (old self).steps_left()

    steps -= 1

    // The stage is moved out, so that its lists aren't copied. `:found` fills in for it because
    // it's the one case that holds nothing. It's only left there when the search has its answer.
    @stage = match replace(edit @stage, :found) {
      :found => return :found(replace(edit @chosen, []))
      :choosing(choice) => if choice.next_value() is some(value) {
        proof trying_takes_a_step(choice, @bounds, value)
        threats = choice.threats.filter(threat => admits(threat, choice.field, value))
        hinted = if choice.hinted == value { @hint.get(choice.field + 1) } else { none }
        @chosen.push(value)
        @choices.push(choice)
        stage_after(@excluded, @bounds, @chosen, threats, hinted, edit @blame)
      } else {
        :dead_end(choice.exhausted())
      }
      :dead_end(sides) => {
        // With no choice left to change, there's no such input.
        choice = @choices.pop() else return :no_input
        _ = @chosen.pop()
        choice.after_dead_end(@bounds, sides)
      }
    }
  }

  :unfinished
}

// Where the search stands once these values have been chosen.
fn stage_after(
  excluded: ProofOnly<List<Pattern>>,
  bounds: Bounds,
  chosen: [Int],
  take threats: List<Pattern>,
  hinted: Int?,
  edit blame: List<Int>,
) -> Stage {
  proved require blame.size == bounds.sides.size
  proved require chosen.size <= bounds.sides.size and are_threats(threats, excluded, chosen)
  claim result.is_sound(bounds, excluded, chosen) and blame.size == old blame.size
  claim result.steps_left(bounds) <= steps_to_fill(bounds.sides.size - chosen.size)

  field = chosen.size
  if widest_match(threats, chosen) is some(threat) {
    for condition in threat.conditions.value {
      blame[condition.field] = blame[condition.field].saturating_add(1)
    }

    return :dead_end(sides_of(threat, field))
  }

  if field == bounds.sides.size { return :found }
  :choosing(Choice { field, threats, hinted, untried: bounds.sides[field], reason: [] })
}

// Of the threats that these values match, the one that goes highest in the last of their fields, or
// the later of two. Among nested rows that's the outermost, whose dead end covers all the others'.
fn widest_match(threats: [Pattern], chosen: [Int]) -> Pattern? {
  claim if result is some(threat) { threats.has(threat) and threat.includes(chosen) }
  claim (result is none) == not any_matches(threats, chosen)

  // Most threats test a later field, which is the quicker thing to check.
  matched = threats.filter(threat => threat.fits(chosen.size) and threat.matches(chosen))
  matched.reversed().max_by(threat => {
    last = threat.conditions.first_where(condition => condition.field == chosen.size - 1)

    // A threat that doesn't test the field takes all of its values, so none goes higher.
    last?.values.spans.last()?.high else Int.max_value()
  })
}

fn Choice.next_value(self) -> Int? {
  @untried.least_from(@hinted else Int.min_value()) else @untried.least()
}

// The dead end that the earlier fields are in, once no value is left to try.
fn Choice.exhausted(take self) -> List<Spans> {
  var sides = take @reason
  sides.grow_to(@field, spans.everything())
  sides
}

// Gives up the values that the dead end rules out.
fn Choice.after_dead_end(take self, bounds: Bounds, take sides: List<Spans>) -> Stage {
  proved require sides.size == @field + 1 and @field < bounds.sides.size
  claim every excluded: List<Pattern>, chosen: List<Int>, value: Int {
    if (old self).is_sound(bounds, excluded, chosen)
        and (old @untried).includes(value)
        and is_dead_end(old sides, bounds, excluded, chosen + [value]) {
      result.is_sound(bounds, excluded, chosen)
    }
  }

  claim every value: Int {
    if (old @untried).includes(value) and (old sides)[old @field].includes(value) {
      result.steps_left(bounds) < (old self).steps_left(bounds)
    }
  }

  ruled_out = sides.remove(@field)

  // If this field's value made no difference, an earlier field is to blame.
  if bounds.sides[@field].is_within(ruled_out) { return :dead_end(sides) }
  reason = List.filled_by(@field, earlier => {
    side = @reason.get(earlier) else return sides[earlier]

    // Most fields have nothing to do with a dead end, and sharing their sets saves building them
    // again.
    if side.is_within(sides[earlier]) { side } else { side.intersection(sides[earlier]) }
  })

  :choosing(Choice { ..self, untried: @untried.without(ruled_out), reason })
}

// Whether an input that has this value in this field could match the pattern.
fn admits(pattern: Pattern, field: Int, value: Int) -> Bool {
  claim result == all_admit(pattern.conditions.value, field, value)

  pattern.conditions.all(condition => condition.field != field or condition.values.has(value))
}

// The values that the pattern admits in each of the first few fields.
fn sides_of(pattern: Pattern, field_count: Size) -> List<Spans> {
  proved require pattern.fits(field_count)
  claim result.size == field_count
  claim every field, side in result {
    every n: Int {
      side.includes(n) == all_admit(pattern.conditions.value, field, n)
    }
  }

  var bounds = Bounds { sides: List.filled(field_count, spans.everything()) }
  bounds.narrow(pattern)
  bounds.sides
}

spec fn Answer.is_true(self, bounds: Bounds, excluded: [Pattern]) -> Bool {
  match self {
    :found(input) => bounds.includes(input) and not any_matches(excluded, input)
    :no_input => every input: List<Int> {
      if bounds.includes(input) { any_matches(excluded, input) }
    }
    :unfinished => true
  }
}

spec fn Search.is_sound(self) -> Bool {
  @choices.size == @chosen.size
    and @blame.size == @bounds.sides.size
    and @chosen.size <= @bounds.sides.size
    and (every field, value in @chosen { @bounds.sides[field].includes(value) })
    and (every field, choice in @choices {
      choice.is_sound(@bounds, @excluded, @chosen[..field])
        and choice.untried.includes(@chosen[field])
    })
    and @stage.is_sound(@bounds, @excluded, @chosen)
}

spec fn starts_within(input: [Int], sides: [Spans]) -> Bool {
  sides.size <= input.size and every field, side in sides { side.includes(input[field]) }
}

// The threats are among the excluded patterns, and an input that starts with the chosen values has
// escaped the others.
spec fn are_threats(threats: [Pattern], excluded: [Pattern], chosen: [Int]) -> Bool {
  every input: List<Int> {
    (if any_matches(threats, input) { any_matches(excluded, input) })
      and if chosen.is_prefix_of(input) and any_matches(excluded, input) {
        any_matches(threats, input)
      }
  }
}

spec fn Choice.is_sound(self, bounds: Bounds, excluded: [Pattern], chosen: [Int]) -> Bool {
  opaque
  @field == chosen.size
    and @field < bounds.sides.size
    and are_threats(@threats, excluded, chosen)
    and starts_within(chosen, @reason)
    and (every n: Int {
      if @untried.includes(n) { bounds.sides[@field].includes(n) }
    })
    and every input: List<Int> {
      if bounds.includes(input)
          and starts_within(input, @reason)
          and not @untried.includes(input[@field]) {
        any_matches(excluded, input)
      }
    }
}

spec fn Stage.is_sound(self, bounds: Bounds, excluded: [Pattern], chosen: [Int]) -> Bool {
  match self {
    :found => chosen.size == bounds.sides.size and not any_matches(excluded, chosen)
    :choosing(choice) => choice.is_sound(bounds, excluded, chosen)
    :dead_end(sides) => is_dead_end(sides, bounds, excluded, chosen)
  }
}

spec fn is_dead_end(sides: [Spans], bounds: Bounds, excluded: [Pattern], chosen: [Int]) -> Bool {
  sides.size == chosen.size and starts_within(chosen, sides) and every input: List<Int> {
    if bounds.includes(input) and starts_within(input, sides) { any_matches(excluded, input) }
  }
}

// The rest of this file shows that the search ends, even if it tries every value of every field.

spec fn steps_to_fill(field_count: Int) -> Int {
  opaque

  claim result >= 0

  if field_count <= 0 { 0 } else { (1 << 64) * (steps_to_fill(field_count - 1) + 2) + 1 }
}

spec fn Choice.steps_for_a_value(self, bounds: Bounds) -> Int {
  steps_to_fill(bounds.sides.size - @field - 1) + 2
}

// The steps that are left once the value that's being tried has led to a dead end.
spec fn Choice.steps_left(self, bounds: Bounds) -> Int {
  claim result >= 0

  max(@untried.member_count() - 1, 0) * @steps_for_a_value(bounds) + 2
}

spec fn Stage.steps_left(self, bounds: Bounds) -> Int {
  claim result >= 0

  :choosing(choice) = self else return 0
  choice.untried.member_count() * choice.steps_for_a_value(bounds) + 1
}

spec fn Search.steps_left(self) -> Int {
  claim result >= 0

  @choices.sum(choice => choice.steps_left(@bounds)) + @stage.steps_left(@bounds)
}

proof fn trying_takes_a_step(choice: Choice, bounds: Bounds, value: Int) {
  require choice.untried.includes(value)
  claim choice.steps_left(bounds) + steps_to_fill(bounds.sides.size - choice.field - 1)
    < Stage.choosing(choice).steps_left(bounds)

  spans.has_a_member(choice.untried, value)
}
