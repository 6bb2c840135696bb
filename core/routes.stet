// Rule tables with their names replaced by numbers, and the route that one input takes through
// them.
import ./patterns { Pattern }
import ./rewrites { Rewrites }
import ./states

pub type Action = forward(Size) | finish(Size)
pub data Rule { when: Pattern, rewrites: Rewrites, then: Action }

// Each table is a list of rules, of which the first that matches applies.
pub data Rulebook { field_count: Size, tables: List<List<Rule>> }
  where tables.all(rules => rules.all(rule => fits(rule, field_count, tables.size)))

// A visit to a table. It has no row if none matched.
pub data Hop { table: Size, row: Size? }

// A loop holds the position in the path of the visit that the input is about to repeat.
pub type Outcome = finished(Size) | unmatched | looped(Size)

pub data Route { path: List<Hop>, outcome: Outcome }

// The definitions from here to `is_route` say what the tables mean. Both running and tracing are
// proved against them.

// Where an input is, and what its fields are now.
pub spec data State { table: Int, fields: List<Int> }

pub spec fn Rulebook.row_for(self, state: State) -> Int? {
  rules = try @tables.get(state.table)
  rules.find_where(rule => rule.when.includes(state.fields))
}

pub spec fn Rulebook.rule_for(self, state: State) -> Rule? {
  rules = try @tables.get(state.table)
  rules.get(try @row_for(state))
}

pub spec fn Rulebook.action_for(self, state: State) -> Action? { @rule_for(state)?.then }

pub spec fn Rulebook.step(self, state: State) -> State {
  rule = @rule_for(state) else return state
  State {
    table: if rule.then is :forward(next) { next } else { state.table },
    fields: rule.rewrites.applied(state.fields),
  }
}

pub spec fn Rulebook.after(self, first: State, hops: Int) -> State {
  if hops <= 0 { first } else { @step(@after(first, hops - 1)) }
}

// Each hop takes the first row that matches, was forwarded by the hop before, and repeats no state.
pub spec fn Rulebook.is_path(self, first: State, path: [Hop]) -> Bool {
  every at, hop in path {
    hop.table == @after(first, at).table
      and hop.row == @row_for(@after(first, at))
      and (at == 0 or @action_for(@after(first, at - 1)) is some(:forward(_)))
      and every earlier in 0..at { @after(first, earlier) != @after(first, at) }
  }
}

// The input has taken this path so far, and is now sent to this table.
pub spec fn Rulebook.is_on_the_way(self, first: State, path: [Hop], table: Int) -> Bool {
  @is_path(first, path)
    and @after(first, path.size).table == table
    and (path.size == 0 or @action_for(@after(first, path.size - 1)) is some(:forward(_)))
}

pub spec fn Rulebook.is_route(self, first: State, route: Route) -> Bool {
  size = route.path.size
  last_action = @action_for(@after(first, size - 1))
  size > 0 and @is_path(first, route.path) and match route.outcome {
    :finished(ending) => last_action is some(:finish(reached)) and reached == ending
    :unmatched => last_action is none
    :looped(at) =>
      last_action is some(:forward(_)) and at < size and @after(first, at) == @after(first, size)
  }
}

// An input that comes back to a state never reaches a new one.
pub proof fn loop_repeats(book: Rulebook, first: State, at: Int, size: Int, hops: Int) {
  require 0 <= at < size, 0 <= hops, book.after(first, at) == book.after(first, size)
  claim any earlier in 0..size { book.after(first, earlier) == book.after(first, hops) }

  if hops > 0 { loop_repeats(book, first, at, size, hops - 1) }
  prove every earlier in 0..size {
    book.after(first, earlier + 1) == book.step(book.after(first, earlier))
  }
}

// Returns the input's route, and its fields at the end of it.
pub fn Rulebook.run(self, start: Size, input: [Int]) -> (Route, List<Int>) {
  require start < @tables.size
  claim @is_route(State { table: start, fields: input }, result.0)
  claim result.1 == @after(State { table: start, fields: input }, result.0.path.size).fields
  claim terminates

  spec first = State { table: start, fields: input }
  var path = List<Hop>(), table = start, fields = copy input
  var seen = Map<(Size, List<Int>), Size>()
  loop {
    invariant table < @tables.size
    invariant @is_on_the_way(first, path, table) and fields == @after(first, path.size).fields
    invariant every key, at in seen {
      at < path.size and @after(first, at) == State { table: key.0, fields: key.1 }
    }

    invariant every key: (Size, List<Int>) {
      every at in 0..path.size {
        if @after(first, at) == State { table: key.0, fields: key.1 } { seen.has(key) }
      }
    }

    decreases states.most_states(self, input.size) - path.size

    proof states.path_is_bounded(self, first, path)
    first_seen = seen.get_or_insert((table, copy fields), path.size)
    if first_seen < path.size {
      return (Route { path, outcome: :looped(first_seen) }, fields)
    }

    row = @tables[table].find_where(rule => rule.when.matches(fields))
    path.push(Hop { table, row })
    rule = @tables[table][row else return (Route { path, outcome: :unmatched }, fields)]
    fields = rule.rewrites.apply(fields)
    match rule.then {
      :forward(next) => table = next
      :finish(ending) => return (Route { path, outcome: :finished(ending) }, fields)
    }
  }
}

// Whether the rule only names fields and tables that exist.
pub fn fits(rule: Rule, field_count: Size, table_count: Size) -> Bool {
  if rule.then is :forward(table) and table >= table_count { return false }
  rule.when.fits(field_count)
}
