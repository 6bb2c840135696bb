// Tables as the caller writes them, and the journey of a single input.

part of tabletrace

// Forwarding names a table. Finishing names an ending, which needn't be declared anywhere else.
pub type Action = forward(Text) | finish(Text)

// If an input passes all of a row's tests, the row sets some of its fields and then acts.
pub data Row { when: List<Test> = [], set: List<(Text, Value)> = [], then: Action }

// The first row that matches applies.
pub data Table { name: Text, rows: List<Row> }

// A visit to a table, with the position of the row that matched, counting from 0.
pub data Hop { table: Text, row: Size? }

// An input is unmatched if no row of the last table on its path matched. It has looped if the last
// row forwarded it to a table that it had already entered with the same fields, and that case holds
// the position of the earlier visit in the path.
pub type Outcome = finished(Text) | unmatched | looped(Size)

// `fields` are the input's values at the end of its path.
pub data Journey { path: List<Hop>, outcome: Outcome, fields: Input }

// Tables that have been checked against their fields and each other.
pub type Network { schema: Frozen<Schema>, tables: Names, endings: Names, book: Rulebook }

pub fn Network.new(fields: [Field], tables: [Table]) -> Network fails Problem {
  schema = Schema(fields)
  var names = Names {}, endings = Names {}
  for table in tables {
    if not names.add(table.name) { fail Problem.duplicate_table(table.name) }
    for row in table.rows {
      if row.then is :finish(ending) { _ = endings.add(ending) }
    }
  }

  rules = tables.map(table => List.filled_by(table.rows.size, at => {
    rule_of(table.rows[at], schema, names, endings) catch problem {
      fail Problem.in_row(table.name, at, problem)
    }
  }))

  book = Rulebook { field_count: fields.size, tables: rules }
  Network { schema: Frozen.of(schema), tables: names, endings, book }
}

// Follows one input from the table named `start`.
pub fn Network.run(self, start: Str, input: Input) -> Journey fails Problem {
  (route, fields) = @book.run(table_position(@tables, start), @schema.encode(input))
  Journey {
    path: @named_path(route.path),
    outcome: @named_outcome(route.outcome),
    fields: @schema.decode(fields),
  }
}

fn rule_of(row: Row, schema: Schema, tables: Names, endings: Names) -> Rule {
  Rule {
    when: schema.pattern(row.when),
    rewrites: rewrites_of(row.set, schema),
    then: match row.then {
      :forward(table) => :forward(table_position(tables, table))
      :finish(ending) => :finish(ending_position(endings, ending))
    },
  }
}

fn rewrites_of(assignments: [(Text, Value)], schema: Schema) -> Rewrites {
  var constants = List<Int?>()
  for (name, value) in assignments {
    field = schema.position(name)
    code = schema.columns[field].encode(value)
    constants.grow_to(field + 1, none)
    if constants[field] is some(earlier) and earlier != code { fail Problem.set_twice(name) }
    constants[field] = code
  }

  Rewrites(constants)
}

fn table_position(tables: Names, name: Str) -> Size {
  tables.positions.get(name) else fail Problem.unknown_table(name)
}

fn ending_position(endings: Names, name: Str) -> Size {
  endings.positions.get(name) else fail Problem.unknown_ending(name)
}

spec fn Network.is_named(self, route: routes.Route, path: [Hop], outcome: Outcome) -> Bool {
  path.size == route.path.size
    and (every at, hop in route.path {
      @tables.list.get(hop.table) == path[at].table and hop.row == path[at].row
    })
    and match route.outcome {
      :finished(ending) => outcome is :finished(name) and @endings.list.get(ending) == name
      :unmatched => outcome is :unmatched
      :looped(at) => outcome == :looped(at)
    }
}

fn Network.named_path(self, path: [routes.Hop]) -> List<Hop> {
  path.map(hop => Hop { table: @tables.list[hop.table], row: hop.row })
}

fn Network.named_outcome(self, outcome: routes.Outcome) -> Outcome {
  match outcome {
    :finished(ending) => :finished(@endings.list[ending])
    :unmatched => :unmatched
    :looped(at) => :looped(at)
  }
}

Hop is Shown {
  fn text(self) -> Text {
    if @row is some(row) { "{@table}[{row}]" } else { @table }
  }
}
