// Checks the caller's tables, and turns their rows into the numbered rules that core/ follows.

part of tabletrace

spec fn are_rules_for(
  rows: [Row],
  rules: [Rule],
  schema: Schema,
  table_names: Names,
  ending_names: Names,
) -> Bool {
  opaque
  rules.size == rows.size and every at, row in rows {
    is_rule_for(row, rules[at], schema, table_names, ending_names)
  }
}

// The rule tests, writes and does just what the row says.
spec fn is_rule_for(
  row: Row,
  rule: Rule,
  schema: Schema,
  table_names: Names,
  ending_names: Names,
) -> Bool {
  schema.is_pattern_for(row.when, rule.when)
    and schema.are_rewrites_for(row, rule.rewrites)
    and schema.can_decode_constants(rule.rewrites)
    and match rule.then {
      :forward(table) => row.then is :forward(name) and table_names.list.get(table) == name
      :finish(ending) => row.then is :finish(name) and ending_names.list.get(ending) == name
    }
}

spec fn Schema.are_rewrites_for(self, row: Row, rewrites: Rewrites) -> Bool {
  opaque
  every input: SpecInput {
    if is_input(@declared, input) {
      is_input(@declared, rewritten(input, row))
        and @codes_of(rewritten(input, row)) == rewrites.applied(@codes_of(input))
    }
  }
}

// The row is valid, and its action has been given a number.
spec fn is_known(row: Row, schema: Schema, table_names: Names, ending_names: Names) -> Bool {
  are_valid_tests(schema.declared, row.when)
    and are_valid_assignments(schema.declared, row.set)
    and match row.then {
      :forward(table) => table_names.positions.has(table)
      :finish(ending) => ending_names.positions.has(ending)
    }
}

fn rules_of(table: Table, schema: Schema, table_names: Names, ending_names: Names) -> List<Rule> {
  claim succeeds == every row in table.rows { is_known(row, schema, table_names, ending_names) }
  claim if succeeds {
    are_rules_for(table.rows, result, schema, table_names, ending_names)
      and result.all(rule => routes.fits(rule, schema.columns.size, table_names.list.size))
  }

  List.filled_by(table.rows.size, at => {
    rule_of(table.rows[at], schema, table_names, ending_names) catch problem {
      fail Problem.in_row(table.name, at, problem)
    }
  })
}

fn rule_of(row: Row, schema: Schema, table_names: Names, ending_names: Names) -> Rule {
  claim succeeds == is_known(row, schema, table_names, ending_names)
  claim if succeeds {
    is_rule_for(row, result, schema, table_names, ending_names)
      and routes.fits(result, schema.columns.size, table_names.list.size)
  }

  Rule {
    when: schema.pattern(row.when),
    rewrites: rewrites_of(row, schema),
    then: match row.then {
      :forward(table) => :forward(table_position(table_names, table))
      :finish(ending) => :finish(ending_position(ending_names, ending))
    },
  }
}

fn rewrites_of(row: Row, schema: Schema) -> Rewrites {
  claim succeeds == are_valid_assignments(schema.declared, row.set)
  claim if succeeds { schema.are_rewrites_for(row, result) }
  claim if succeeds { schema.can_decode_constants(result) }

  var constants = List<Int?>()
  for at, (name, value) in row.set {
    invariant are_valid_assignments(schema.declared, row.set[..at])
    invariant every position, column in schema.columns {
      if (constants.get(position) else none) is some(constant) {
        any done in row.set[..at] {
          done.0 == column.field and column.code_of(done.1) == constant
        }
      } else {
        every done in row.set[..at] { done.0 != column.field }
      }
    }

    field = schema.position(name)
    code = schema.columns[field].encode(value)
    constants.grow_to(field + 1, none)
    if constants[field] is some(earlier) and earlier != code { fail Problem.set_twice(name) }
    constants[field] = code
  }

  rewrites = Rewrites(constants)
  prove every input: SpecInput {
    if is_input(schema.declared, input) {
      is_input(schema.declared, rewritten(input, row))
        and schema.codes_of(rewritten(input, row)) == rewrites.applied(schema.codes_of(input))
    }
  } by {
    assigns_each(schema.declared, input, row, row.set.size)
    prove is_input(schema.declared, rewritten(input, row))
    prove every at in 0..schema.columns.size {
      schema.codes_of(rewritten(input, row))[at] == rewrites.applied(schema.codes_of(input))[at]
    }
  }

  rewrites
}

// Valid assignments never disagree, so their order doesn't matter.
proof fn assigns_each(fields: [Field], input: SpecInput, row: Row, count: Int) {
  require are_valid_assignments(fields, row.set), 0 <= count <= row.set.size
  claim every at in 0..count {
    assigned(input, row, count).get(row.set[at].0) == row.set[at].1
  }

  claim every name: Text {
    (any at in 0..count { row.set[at].0 == name })
      or assigned(input, row, count).get(name) == input.get(name)
  }

  if count > 0 { assigns_each(fields, input, row, count - 1) }
}
