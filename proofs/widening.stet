// Proves that a version means the same on merged fields as it does on its own.

part of tabletrace

spec fn Values.covers(self, narrower: Values) -> Bool {
  opaque
  @is_same_kind(narrower) and every value: Value {
    if narrower.includes(value) { @includes(value) }
  }
}

// The fields have the same names, and each wide one has all the values of the narrow one.
spec fn widens(wide: [Field], narrow: [Field]) -> Bool {
  opaque
  (every field in narrow { has_field(wide, field.name) })
    and (every field in wide { has_field(narrow, field.name) })
    and every field in wide {
      every other in narrow {
        if other.name == field.name { field.values.covers(other.values) }
      }
    }
}

proof fn merging_widens(merged: Schema, older: Schema, newer: Schema) {
  require are_comparable(older.declared, newer.declared)
  require are_merged(merged.declared, older.declared, newer.declared)
  claim widens(merged.declared, older.declared)
  claim widens(merged.declared, newer.declared)
}

proof fn still_suits(values: Values, wide: Values, narrow: Values) {
  about values.suit(narrow), wide.covers(narrow)

  require wide.covers(narrow), values.suit(narrow)

  claim values.suit(wide)

  if values is :names(names) {
    prove every name in names { narrow.includes(:name(name)) and wide.includes(:name(name)) }
  }
}

proof fn tables_stay_valid(wide: [Field], narrow: [Field], tables: [Table]) {
  require widens(wide, narrow), are_valid_tables(narrow, tables)
  claim are_valid_tables(wide, tables)
}

proof fn input_stays_valid(wide: [Field], narrow: [Field], input: SpecInput) {
  require widens(wide, narrow), is_input(narrow, input)
  claim is_input(wide, input)
}

// A version's pattern and its bounds have just the inputs that its own fields allow.
proof fn allowed_are_inputs(version: Version, input: SpecInput) {
  spec schema = version.network.schema.value

  claim is_input(version.own_fields, input)
    == (is_input(schema.declared, input) and version.values.includes(schema.codes_of(input)))
  claim is_input(version.own_fields, input)
    == (is_input(schema.declared, input) and version.allowed.includes(schema.codes_of(input)))

  if is_input(version.own_fields, input) {
    input_stays_valid(schema.declared, version.own_fields, input)
  }
}

// Each value whose code is in the set is one of these.
spec fn Column.has_all(self, values: Values, codes: Spans) -> Bool {
  opaque
  every value: Value {
    if @declared.includes(value) and codes.includes(@code_of(value)) { values.includes(value) }
  }
}

// Each of these values has its code in the set.
spec fn Column.lists_only(self, values: Values, codes: Spans) -> Bool {
  opaque
  values.suit(@declared) and every value: Value {
    if @declared.includes(value) and values.includes(value) { codes.includes(@code_of(value)) }
  }
}

spec fn Region.can_name(self, test: Test) -> Bool {
  opaque
  any at, column in @schema.columns {
    column.field == test.field and column.lists_only(test.values, @nameable.sides[at])
  }
}

spec fn Region.can_name_all(self, tests: [Test]) -> Bool {
  every test in tests { @can_name(test) }
}

proof fn listed_values_suit(column: Column, values: Values, narrow: Values, codes: Spans) {
  about column.lists_only(values, codes), column.has_all(narrow, codes)

  require column.lists_only(values, codes),
    column.has_all(narrow, codes),
    column.declared.covers(narrow)

  claim values.suit(narrow)

  if values is :names(names) {
    prove every name in names {
      values.includes(:name(name))
        and column.declared.includes(:name(name))
        and narrow.includes(:name(name))
    }
  }
}

proof fn nameable_tests_are_valid(region: Region, fields: [Field], tests: [Test]) {
  about region.suits(fields), are_valid_tests(fields, tests)

  require region.suits(fields), region.can_name_all(tests)

  claim are_valid_tests(fields, tests)
}

proof fn union_suits(values: Values, merged: Values, older: Values, newer: Values) {
  about merged.is_union_of(older, newer), values.suit(merged)

  require merged.is_union_of(older, newer)

  claim values.suit(merged) == values.suit_either(older, newer)
}

proof fn merged_tests_agree(merged: [Field], older: [Field], newer: [Field], tests: [Test]) {
  require are_comparable(older, newer), are_merged(merged, older, newer)
  claim are_valid_tests(merged, tests) == are_valid_in_either(older, newer, tests)
}
