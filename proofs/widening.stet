// Proves that a version means the same on merged fields as it does on its own.

part of tabletrace

spec fn Values.covers(self, narrower: Values) -> Bool {
  opaque
  @is_same_kind(narrower) and every value: Value {
    if narrower.includes(value) { @includes(value) }
  }
}

// The fields have the same names, and each wide one has all the values of the narrow one.
spec fn widens(wide: [Field], narrow: [Field]) -> Bool {
  opaque
  (every field in narrow { has_field(wide, field.name) })
    and (every field in wide { has_field(narrow, field.name) })
    and every field in wide {
      every other in narrow {
        if other.name == field.name { field.values.covers(other.values) }
      }
    }
}

proof fn merging_widens(merged: Schema, older: Schema, newer: Schema) {
  require are_comparable(older.declared, newer.declared)
  require are_merged(merged.declared, older.declared, newer.declared)
  claim widens(merged.declared, older.declared)
  claim widens(merged.declared, newer.declared)
}

proof fn still_suits(values: Values, wide: Values, narrow: Values) {
  about values.suit(narrow), wide.covers(narrow)

  require wide.covers(narrow), values.suit(narrow)

  claim values.suit(wide)

  if values is :names(names) {
    prove every name in names { narrow.includes(:name(name)) and wide.includes(:name(name)) }
  }
}

proof fn tests_stay_valid(wide: [Field], narrow: [Field], tests: [Test]) {
  require widens(wide, narrow), are_valid_tests(narrow, tests)
  claim are_valid_tests(wide, tests)
}

proof fn assignments_stay_valid(wide: [Field], narrow: [Field], assignments: [(Text, Value)]) {
  require widens(wide, narrow), are_valid_assignments(narrow, assignments)
  claim are_valid_assignments(wide, assignments)
}

proof fn tables_stay_valid(wide: [Field], narrow: [Field], tables: [Table]) {
  require widens(wide, narrow), are_valid_tables(narrow, tables)
  claim are_valid_tables(wide, tables)

  prove every table in tables {
    every row in table.rows { row.is_valid(wide, tables) }
  } by {
    tests_stay_valid(wide, narrow, row.when)
    assignments_stay_valid(wide, narrow, row.set)
  }
}

proof fn input_stays_valid(wide: [Field], narrow: [Field], input: SpecInput) {
  require widens(wide, narrow), is_input(narrow, input)
  claim is_input(wide, input)
}

// A version's pattern and its bounds have just the inputs that its own fields allow.
proof fn allowed_are_inputs(version: Version, input: SpecInput) {
  spec schema = version.network.schema.value

  claim is_input(version.own_fields, input)
    == (is_input(schema.declared, input) and version.values.includes(schema.codes_of(input)))
  claim is_input(version.own_fields, input)
    == (is_input(schema.declared, input) and version.allowed.includes(schema.codes_of(input)))

  if is_input(version.own_fields, input) {
    input_stays_valid(schema.declared, version.own_fields, input)
  }
}
