// Proves that following the numbered rules of core/ is the same as following the caller's tables,
// and that an example is as near in numbers as it is in the caller's values.

part of tabletrace

// The numbers that stand for a visit.
spec fn Network.state_of(self, visit: Visit) -> State {
  State {
    table: @table_names.positions.get(visit.table) else 0,
    fields: @schema.codes_of(visit.fields),
  }
}

// The rulebook picks the same row as the tables do, and takes the same action.
spec fn Network.acts_alike(self, visit: Visit) -> Bool {
  state = @state_of(visit)
  action = visit.action(@declared_tables)
  @table_names.list.get(state.table) == visit.table
    and @book.row_for(state) == visit.first_match(@declared_tables)
    and match @book.action_for(state) {
      none => action is none
      some(:forward(_)) => action is some(:forward(_))
      some(:finish(ending)) =>
        action is some(:finish(name)) and @ending_names.list.get(ending) == name
    }
}

proof fn codes_are_unique(schema: Schema, a: SpecInput, b: SpecInput) {
  require is_input(schema.declared, a), is_input(schema.declared, b)
  claim (schema.codes_of(a) == schema.codes_of(b)) == (a == b)
}

proof fn hop_agrees(network: Network, visit: Visit) {
  spec tables = network.declared_tables

  require network.is_valid(visit)

  claim network.acts_alike(visit)
  claim network.is_valid(visit.next(tables))
  claim network.state_of(visit.next(tables)) == network.book.step(network.state_of(visit))

  state = network.state_of(visit)
  rows = tables[state.table].rows
  rules = network.book.tables[state.table]
  prove rows_of(tables, visit.table) == rows
  prove are_rules_for(rows, rules, network.schema.value, network.table_names, network.ending_names)
  prove rules.size == rows.size
  prove every at, row in rows {
    rules[at].when.includes(state.fields) == passes_all(row.when, visit.fields)
  }

  prove network.book.row_for(state) == visit.first_match(tables)
}

proof fn visits_agree(network: Network, first: Visit, hops: Int) {
  spec visit = first.after(network.declared_tables, hops)

  require network.is_valid(first)

  claim network.is_valid(visit) and network.acts_alike(visit)
  claim network.state_of(visit) == network.book.after(network.state_of(first), hops)

  if hops > 0 {
    visits_agree(network, first, hops - 1)
    hop_agrees(network, first.after(network.declared_tables, hops - 1))
  }

  hop_agrees(network, visit)
}

proof fn repeats_agree(network: Network, first: Visit, earlier: Int, later: Int) {
  spec tables = network.declared_tables
  spec state = network.state_of(first)

  require network.is_valid(first)

  claim (first.after(tables, earlier) == first.after(tables, later))
    == (network.book.after(state, earlier) == network.book.after(state, later))

  visits_agree(network, first, earlier)
  visits_agree(network, first, later)
  codes_are_unique(
    network.schema.value,
    first.after(tables, earlier).fields,
    first.after(tables, later).fields,
  )
}

proof fn routes_agree(
  network: Network,
  first: Visit,
  route: routes.Route,
  path: [Hop],
  outcome: Outcome,
) {
  spec tables = network.declared_tables

  require network.is_valid(first), network.book.is_route(network.state_of(first), route)
  require network.is_named(route, path, outcome)

  claim first.leads_to(tables, path, outcome)

  prove every at, hop in path {
    hop.table == first.after(tables, at).table
      and hop.row == first.after(tables, at).first_match(tables)
      and (at == 0 or first.after(tables, at - 1).action(tables) is some(:forward(_)))
  } by {
    visits_agree(network, first, at)
    visits_agree(network, first, at - 1)
  }

  prove every at in 0..path.size, earlier in 0..at {
    first.after(tables, earlier) != first.after(tables, at)
  } by {
    repeats_agree(network, first, earlier, at)
  }

  visits_agree(network, first, path.size - 1)
  if outcome is :looped(at) { repeats_agree(network, first, at, path.size) }
}

// An input has only one journey, so whatever finds it agrees with a single run.
proof fn journey_is_unique(tables: [Table], first: Visit, course: Course, journey: Journey) {
  about course.describes(tables, first), first.leads_to(tables, journey.path, journey.outcome)

  require course.describes(tables, first), first.leads_to(tables, journey.path, journey.outcome)

  claim journey.path == course.path and journey.outcome == course.outcome
}

// Every number that an input meets on its way stands for a name, so it can be turned back into one.
proof fn state_has_names(network: Network, first: State, hops: Int) {
  spec state = network.book.after(first, hops)

  require network.has_names(first)

  claim network.has_names(state)

  if hops > 0 {
    state_has_names(network, first, hops - 1)
    step_has_names(network, network.book.after(first, hops - 1))
  }
}

spec fn Network.has_names(self, state: State) -> Bool {
  0 <= state.table < @table_names.list.size and @schema.can_decode(state.fields)
}

proof fn step_has_names(network: Network, state: State) {
  require network.has_names(state)
  claim network.has_names(network.book.step(state))
  claim if network.book.action_for(state) is some(:finish(ending)) {
    ending < network.ending_names.list.size
  }
}

proof fn route_has_names(network: Network, first: State, route: routes.Route) {
  require network.has_names(first), network.book.is_route(first, route)
  claim every hop in route.path { hop.table < network.table_names.list.size }
  claim if route.outcome is :finished(ending) { ending < network.ending_names.list.size }
  claim network.has_names(network.book.after(first, route.path.size))

  prove every at, hop in route.path { hop.table < network.table_names.list.size } by {
    state_has_names(network, first, at)
  }
}

// A rival that wins by names and values also wins by the numbers that stand for them.
proof fn contests_agree(schema: Schema, contest: Contest, at: Int) {
  require contest.fields == schema.declared
    and are_valid_usual_values(schema.declared, contest.usual)
  require is_input(schema.declared, contest.example) and is_input(schema.declared, contest.rival)

  spec usual = schema.columns.map(column => column.usual_code(contest.usual))
  spec example = schema.codes_of(contest.example)
  spec rival = schema.codes_of(contest.rival)
  claim if contest.rival_gains(at) { examples.meets_more(rival, example, usual, at) }
  claim if contest.rival_is_nearer(at) {
    examples.meets_as_many(rival, example, usual, usual.size)
      and examples.comes_nearer(rival, example, usual, at)
  }

  prove every field, column in schema.columns {
    usual[field].is_met_by(example[field])
      == has_usual(contest.example, contest.usual, column.field)
  }

  prove every field, column in schema.columns {
    usual[field].is_met_by(rival[field]) == has_usual(contest.rival, contest.usual, column.field)
  }
}
