// Tables as the caller writes them, and the journey of a single input.

part of tabletrace

// Forwarding names a table. Finishing names an ending, which needn't be declared anywhere else.
pub type Action = forward(Text) | finish(Text)

// If an input passes all of a row's tests, the row sets some of its fields and then acts.
pub data Row { when: List<Test> = [], set: List<(Text, Value)> = [], then: Action }

// The first row that matches applies.
pub data Table { name: Text, rows: List<Row> }

// A visit to a table, with the position of the row that matched, counting from 0.
pub data Hop { table: Text, row: Size? }

// An input is unmatched if no row of the last table on its path matched. It has looped if the last
// row forwarded it to a table that it had already entered with the same fields, and that case holds
// the position of the earlier visit in the path.
pub type Outcome = finished(Text) | unmatched | looped(Size)

// `fields` are the input's values at the end of its path.
pub data Journey { path: List<Hop>, outcome: Outcome, fields: Input }

// Tables that have been checked against their fields and each other. Its claims say that the
// rulebook stands for the tables as they were declared, which are kept for comparing versions.
pub type Network {
  pub readonly declared_tables: List<Table>,
  schema: Frozen<Schema>,
  table_names: Names,
  ending_names: Names,
  book: Rulebook,
}
  claim @table_names.are_tables_of(@declared_tables)
    and @ending_names.are_endings_of(@declared_tables)
  claim are_valid_tables(@schema.declared, @declared_tables)
  claim @book.field_count == @schema.columns.size and @book.tables.size == @declared_tables.size
  claim every at, table in @declared_tables {
    are_rules_for(table.rows, @book.tables[at], @schema.value, @table_names, @ending_names)
  }

pub spec fn Network.declared_fields(self) -> [Field] { @schema.declared }

pub spec fn Network.is_valid(self, visit: Visit) -> Bool {
  has_table(@declared_tables, visit.table) and is_input(@declared_fields(), visit.fields)
}

pub fn Network.new(fields: [Field], tables: [Table]) -> Network fails Problem {
  claim never panics
  claim succeeds == (are_valid_fields(fields) and are_valid_tables(fields, tables))
  claim if succeeds {
    result.declared_fields() == fields and result.declared_tables == tables
  }

  Network.of(Frozen.of(Schema(fields)), tables)
}

fn Network.of(schema: Frozen<Schema>, tables: [Table]) -> Network {
  claim succeeds == are_valid_tables(schema.declared, tables)
  claim if succeeds {
    identical(result.schema, schema) and result.declared_tables == tables
  }

  table_names = Names.of_tables(tables)
  ending_names = Names.of_endings(tables)
  rules = tables.map(table => rules_of(table, schema.value, table_names, ending_names))

  // allow(slow-guard): it's one more pass over the rules, for each network.
  book = Rulebook { field_count: schema.columns.size, tables: rules }
  Network { declared_tables: tables, schema, table_names, ending_names, book }
}

// Follows one input from the table named `start`.
pub fn Network.run(self, start: Str, input: Input) -> Journey fails Problem {
  spec first = Visit { table: start, fields: SpecMap.of(input) }
  claim succeeds == @is_valid(first)
  claim terminates
  claim never panics
  claim if succeeds {
    first.leads_to(@declared_tables, result.path, result.outcome)
      and SpecMap.of(result.fields) == first.after(@declared_tables, result.path.size).fields
  }

  (route, fields) = @book.run(table_position(@table_names, start), @schema.encode(input))
  proof route_has_names(self, @state_of(first), route)
  proof visits_agree(self, first, route.path.size)
  journey = Journey {
    path: @named_path(route.path),
    outcome: @named_outcome(route.outcome),
    fields: @schema.decode(fields),
  }

  proof {
    routes_agree(self, first, route, journey.path, journey.outcome)
    codes_are_unique(
      @schema.value,
      SpecMap.of(journey.fields),
      first.after(@declared_tables, route.path.size).fields,
    )
  }

  journey
}

// No input is said to loop that would have finished, or matched nothing, if it were followed
// further.
pub proof fn loop_is_endless(network: Network, first: Visit, path: [Hop], at: Size, hops: Int) {
  spec tables = network.declared_tables

  require network.is_valid(first), first.leads_to(tables, path, :looped(at)), hops >= 0

  claim first.after(tables, hops).action(tables) is some(:forward(_))

  state = network.state_of(first)
  prove every earlier in 0..path.size {
    network.book.action_for(network.book.after(state, earlier)) is some(:forward(_))
  } by {
    visits_agree(network, first, earlier)
  }

  repeats_agree(network, first, at, path.size)
  routes.loop_repeats(network.book, state, at, path.size, hops)
  visits_agree(network, first, hops)
}
