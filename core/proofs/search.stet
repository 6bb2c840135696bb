// Says what's true of a search at every step, and shows that it ends. Nothing here is run.

part of search

pub spec fn Search.is_sound(self) -> Bool {
  @choices.size == @chosen.size
    and @blame.size == @bounds.sides.size
    and @chosen.size <= @bounds.sides.size
    and (every field, value in @chosen { @bounds.sides[field].includes(value) })
    and (every field, choice in @choices {
      choice.is_sound(@bounds, @excluded, @chosen[..field])
        and choice.untried.includes(@chosen[field])
    })
    and @stage.is_sound(@bounds, @excluded, @chosen)
}

spec fn starts_within(input: [Int], sides: [Spans]) -> Bool {
  sides.size <= input.size and every field, side in sides { side.includes(input[field]) }
}

// The threats are among the excluded patterns, and an input that starts with the chosen values has
// escaped the others.
spec fn are_threats(threats: [Pattern], excluded: [Pattern], chosen: [Int]) -> Bool {
  every input: List<Int> {
    (if any_matches(threats, input) { any_matches(excluded, input) })
      and if chosen.is_prefix_of(input) and any_matches(excluded, input) {
        any_matches(threats, input)
      }
  }
}

spec fn Choice.is_sound(self, bounds: Bounds, excluded: [Pattern], chosen: [Int]) -> Bool {
  opaque
  @field == chosen.size
    and @field < bounds.sides.size
    and are_threats(@threats, excluded, chosen)
    and starts_within(chosen, @reason)
    and (every n: Int {
      if @untried.includes(n) { bounds.sides[@field].includes(n) }
    })
    and every input: List<Int> {
      if bounds.includes(input)
          and starts_within(input, @reason)
          and not @untried.includes(input[@field]) {
        any_matches(excluded, input)
      }
    }
}

spec fn Stage.is_sound(self, bounds: Bounds, excluded: [Pattern], chosen: [Int]) -> Bool {
  match self {
    :found => chosen.size == bounds.sides.size and not any_matches(excluded, chosen)
    :choosing(choice) => choice.is_sound(bounds, excluded, chosen)
    :dead_end(sides) => is_dead_end(sides, bounds, excluded, chosen)
  }
}

spec fn is_dead_end(sides: [Spans], bounds: Bounds, excluded: [Pattern], chosen: [Int]) -> Bool {
  sides.size == chosen.size and starts_within(chosen, sides) and every input: List<Int> {
    if bounds.includes(input) and starts_within(input, sides) { any_matches(excluded, input) }
  }
}

// The rest of this file shows that the search ends, even if it tries every value of every field.

spec fn steps_to_fill(field_count: Int) -> Int {
  opaque

  claim result >= 0

  if field_count <= 0 { 0 } else { (1 << 64) * (steps_to_fill(field_count - 1) + 2) + 1 }
}

spec fn Choice.steps_for_a_value(self, bounds: Bounds) -> Int {
  steps_to_fill(bounds.sides.size - @field - 1) + 2
}

// The steps that are left once the value that's being tried has led to a dead end.
spec fn Choice.steps_left(self, bounds: Bounds) -> Int {
  claim result >= 0

  max(@untried.member_count() - 1, 0) * @steps_for_a_value(bounds) + 2
}

spec fn Stage.steps_left(self, bounds: Bounds) -> Int {
  claim result >= 0

  :choosing(choice) = self else return 0
  choice.untried.member_count() * choice.steps_for_a_value(bounds) + 1
}

pub spec fn Search.steps_left(self) -> Int {
  claim result >= 0

  @choices.sum(choice => choice.steps_left(@bounds)) + @stage.steps_left(@bounds)
}

proof fn trying_takes_a_step(choice: Choice, bounds: Bounds, value: Int) {
  require choice.untried.includes(value)
  claim choice.steps_left(bounds) + steps_to_fill(bounds.sides.size - choice.field - 1)
    < Stage.choosing(choice).steps_left(bounds)

  spans.has_a_member(choice.untried, value)
}
