// Tables as the caller writes them, and the journey of a single input.

part of tabletrace

// Forwarding names a table. Finishing names an ending, which needn't be declared anywhere else.
pub type Action = forward(Text) | finish(Text)

// If an input passes all of a row's tests, the row sets some of its fields and then acts.
pub data Row { when: List<Test> = [], set: List<(Text, Value)> = [], then: Action }

// The first row that matches applies.
pub data Table { name: Text, rows: List<Row> }

// A visit to a table, with the position of the row that matched, counting from 0.
pub data Hop { table: Text, row: Size? }

// An input is unmatched if no row of the last table on its path matched. It has looped if the last
// row forwarded it to a table that it had already entered with the same fields, and that case holds
// the position of the earlier visit in the path.
pub type Outcome = finished(Text) | unmatched | looped(Size)

// `fields` are the input's values at the end of its path.
pub data Journey { path: List<Hop>, outcome: Outcome, fields: Input }

// Tables that have been checked against their fields and each other.
pub type Network {
  pub readonly declared_tables: ProofOnly<List<Table>>,
  schema: Frozen<Schema>,
  tables: Names,
  endings: Names,
  book: Rulebook,
}
  claim @tables.are_tables_of(@declared_tables) and @endings.are_endings_of(@declared_tables)
  claim @book.field_count == @schema.columns.size and @book.tables.size == @declared_tables.size
  claim every at, table in @declared_tables {
    are_rules_for(table.rows, @book.tables[at], @schema.value, @tables, @endings)
  }

pub spec fn Network.declared_fields(self) -> [Field] { @schema.declared }

pub spec fn Network.is_valid(self, visit: Visit) -> Bool {
  has_table(@declared_tables, visit.table) and is_input(@declared_fields(), visit.fields)
}

spec fn Names.are_tables_of(self, tables: [Table]) -> Bool {
  @list.size == tables.size and every at, table in tables { @list[at] == table.name }
}

spec fn Names.are_endings_of(self, tables: [Table]) -> Bool {
  opaque
  every name: Text { @positions.has(name) == has_ending(tables, name) }
}

spec fn are_rules_for(
  rows: [Row],
  rules: [Rule],
  schema: Schema,
  tables: Names,
  endings: Names,
) -> Bool {
  opaque
  rules.size == rows.size
    and every at, row in rows { is_rule_for(row, rules[at], schema, tables, endings) }
}

// The rule tests, writes and does just what the row says.
spec fn is_rule_for(row: Row, rule: Rule, schema: Schema, tables: Names, endings: Names) -> Bool {
  schema.is_pattern_for(row.when, rule.when)
    and schema.are_rewrites_for(row.set, rule.rewrites)
    and schema.can_decode_constants(rule.rewrites)
    and match rule.then {
      :forward(table) => row.then is :forward(name) and tables.list.get(table) == name
      :finish(ending) => row.then is :finish(name) and endings.list.get(ending) == name
    }
}

spec fn Schema.are_rewrites_for(self, assignments: [(Text, Value)], rewrites: Rewrites) -> Bool {
  opaque
  every input: SpecInput {
    if is_input(@declared, input) {
      is_input(@declared, rewritten(input, assignments))
        and @codes_of(rewritten(input, assignments)) == rewrites.applied(@codes_of(input))
    }
  }
}

pub fn Network.new(fields: [Field], tables: [Table]) -> Network fails Problem {
  claim never panics except ["deep recursion"]
  claim succeeds == (are_valid_fields(fields) and are_valid_tables(fields, tables))
  claim if succeeds {
    result.declared_fields() == fields and result.declared_tables == tables
  }

  schema = Schema(fields)
  names = table_names(tables)
  endings = ending_names(tables)
  rules = tables.map(table => rules_of(table, schema, names, endings))

  // allow(slow-guard): it's one more pass over the rules, for each network.
  book = Rulebook { field_count: fields.size, tables: rules }
  Network {
    declared_tables: proof_only(tables),
    schema: Frozen.of(schema),
    tables: names,
    endings,
    book,
  }
}

// Follows one input from the table named `start`.
pub fn Network.run(self, start: Str, input: Input) -> Journey fails Problem {
  spec first = Visit { table: start, fields: SpecMap.of(input) }
  claim succeeds == @is_valid(first)
  claim terminates
  claim never panics
  claim if succeeds {
    first.leads_to(@declared_tables, result.path, result.outcome)
      and SpecMap.of(result.fields) == first.after(@declared_tables, result.path.size).fields
  }

  (route, fields) = @book.run(table_position(@tables, start), @schema.encode(input))
  proof route_has_names(self, @state_of(first), route)
  proof visits_agree(self, first, route.path.size)
  journey = Journey {
    path: @named_path(route.path),
    outcome: @named_outcome(route.outcome),
    fields: @schema.decode(fields),
  }

  proof {
    routes_agree(self, first, route, journey.path, journey.outcome)
    codes_are_unique(
      @schema.value,
      SpecMap.of(journey.fields),
      first.after(@declared_tables, route.path.size).fields,
    )
  }

  journey
}

// No input is said to loop that would have finished, or matched nothing, if it were followed
// further.
pub proof fn loop_is_endless(network: Network, first: Visit, path: [Hop], at: Size, hops: Int) {
  spec tables = network.declared_tables

  require network.is_valid(first), first.leads_to(tables, path, :looped(at)), hops >= 0

  claim first.after(tables, hops).action(tables) is some(:forward(_))

  state = network.state_of(first)
  prove every earlier in 0..path.size {
    network.book.action_for(network.book.after(state, earlier)) is some(:forward(_))
  } by {
    visits_agree(network, first, earlier)
  }

  repeats_agree(network, first, at, path.size)
  routes.loop_repeats(network.book, state, at, path.size, hops)
  visits_agree(network, first, hops)
}

fn table_names(tables: [Table]) -> Names {
  claim succeeds == tables.all_distinct(table => table.name)
  claim if succeeds { result.are_tables_of(tables) }

  var names = Names {}
  for at, table in tables {
    invariant names.are_tables_of(tables[..at])

    if not names.add(table.name) { fail Problem.duplicate_table(table.name) }
  }

  names
}

fn ending_names(tables: [Table]) -> Names {
  claim result.are_endings_of(tables)

  var names = Names {}
  for done, table in tables {
    for at, row in table.rows {
      invariant every name: Text {
        names.list.has(name)
          == (has_ending(tables[..done], name) or any earlier in table.rows[..at] {
            earlier.then is :finish(ending) and ending == name
          })
      }

      if row.then is :finish(ending) { _ = names.add(ending) }
    }
  }

  names
}

spec fn is_known(row: Row, schema: Schema, tables: Names, endings: Names) -> Bool {
  are_valid_tests(schema.declared, row.when)
    and are_valid_assignments(schema.declared, row.set)
    and match row.then {
      :forward(table) => tables.positions.has(table)
      :finish(ending) => endings.positions.has(ending)
    }
}

fn rules_of(table: Table, schema: Schema, tables: Names, endings: Names) -> List<Rule> {
  claim succeeds == every row in table.rows { is_known(row, schema, tables, endings) }
  claim if succeeds {
    are_rules_for(table.rows, result, schema, tables, endings)
      and result.all(rule => routes.fits(rule, schema.columns.size, tables.list.size))
  }

  List.filled_by(table.rows.size, at => {
    rule_of(table.rows[at], schema, tables, endings) catch problem {
      fail Problem.in_row(table.name, at, problem)
    }
  })
}

fn rule_of(row: Row, schema: Schema, tables: Names, endings: Names) -> Rule {
  claim succeeds == is_known(row, schema, tables, endings)
  claim if succeeds {
    is_rule_for(row, result, schema, tables, endings)
      and routes.fits(result, schema.columns.size, tables.list.size)
  }

  Rule {
    when: schema.pattern(row.when),
    rewrites: rewrites_of(row.set, schema),
    then: match row.then {
      :forward(table) => :forward(table_position(tables, table))
      :finish(ending) => :finish(ending_position(endings, ending))
    },
  }
}

fn rewrites_of(assignments: [(Text, Value)], schema: Schema) -> Rewrites {
  claim succeeds == are_valid_assignments(schema.declared, assignments)
  claim if succeeds { schema.are_rewrites_for(assignments, result) }
  claim if succeeds { schema.can_decode_constants(result) }

  var constants = List<Int?>()
  for at, (name, value) in assignments {
    invariant are_valid_assignments(schema.declared, assignments[..at])
    invariant every position, column in schema.columns {
      if (constants.get(position) else none) is some(constant) {
        any done in assignments[..at] {
          done.0 == column.field and column.code_of(done.1) == constant
        }
      } else {
        every done in assignments[..at] { done.0 != column.field }
      }
    }

    field = schema.position(name)
    code = schema.columns[field].encode(value)
    constants.grow_to(field + 1, none)
    if constants[field] is some(earlier) and earlier != code { fail Problem.set_twice(name) }
    constants[field] = code
  }

  rewrites = Rewrites(constants)
  prove every input: SpecInput {
    if is_input(schema.declared, input) {
      is_input(schema.declared, rewritten(input, assignments))
        and schema.codes_of(rewritten(input, assignments))
          == rewrites.applied(schema.codes_of(input))
    }
  } by {
    assigns_each(schema.declared, input, assignments)
    prove is_input(schema.declared, rewritten(input, assignments))
    prove every at in 0..schema.columns.size {
      schema.codes_of(rewritten(input, assignments))[at]
        == rewrites.applied(schema.codes_of(input))[at]
    }
  }

  rewrites
}

proof fn assigns_each(fields: [Field], input: SpecInput, assignments: [(Text, Value)]) {
  require are_valid_assignments(fields, assignments)
  claim every (name, value) in assignments { rewritten(input, assignments).get(name) == value }
  claim every name: Text {
    (any assignment in assignments { assignment.0 == name })
      or rewritten(input, assignments).get(name) == input.get(name)
  }

  if assignments.size > 0 {
    assigns_each(fields, input, assignments[..assignments.size - 1])
  }
}

fn table_position(tables: Names, name: Str) -> Size {
  tables.positions.get(name) else fail Problem.unknown_table(name)
}

fn ending_position(endings: Names, name: Str) -> Size {
  endings.positions.get(name) else fail Problem.unknown_ending(name)
}

spec fn Network.is_named(self, route: routes.Route, path: [Hop], outcome: Outcome) -> Bool {
  path.size == route.path.size
    and (every at, hop in route.path {
      @tables.list.get(hop.table) == path[at].table and hop.row == path[at].row
    })
    and match route.outcome {
      :finished(ending) => outcome is :finished(name) and @endings.list.get(ending) == name
      :unmatched => outcome is :unmatched
      :looped(at) => outcome == :looped(at)
    }
}

fn Network.named_path(self, path: [routes.Hop]) -> List<Hop> {
  proved require every hop in path { hop.table < @tables.list.size }

  path.map(hop => Hop { table: @tables.list[hop.table], row: hop.row })
}

fn Network.named_outcome(self, outcome: routes.Outcome) -> Outcome {
  proved require if outcome is :finished(ending) { ending < @endings.list.size }

  match outcome {
    :finished(ending) => :finished(@endings.list[ending])
    :unmatched => :unmatched
    :looped(at) => :looped(at)
  }
}

Hop is Shown {
  fn text(self) -> Text {
    if @row is some(row) { "{@table}[{row}]" } else { @table }
  }
}
