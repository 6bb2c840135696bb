// What the caller's fields, tests and tables mean, in the caller's own names. The public calls are
// proved against these definitions, which use none of the package's code. Nothing here is run.

part of tabletrace

// An Input, in a form that a proof can rewrite. `SpecMap.of(input)` makes one.
pub type SpecInput = SpecMap<Text, Value>

pub spec fn Values.includes(self, value: Value) -> Bool {
  match self {
    :numbers(ranges) => value is :number(n) and any range in ranges { range.low <= n <= range.high }
    :names(names) => value is :name(name) and names.has(name)
  }
}

// It has one of the declared values for each field, and has no other fields.
pub spec fn is_input(fields: [Field], input: SpecInput) -> Bool {
  opaque
  (every field in fields {
    input.get(field.name) is some(value) and field.values.includes(value)
  })
    and every name, _ in input {
      any field in fields { field.name == name }
    }
}

pub spec fn Test.accepts(self, value: Value) -> Bool { @values.includes(value) != @is_negated }

pub spec fn passes(test: Test, input: SpecInput) -> Bool {
  opaque
  input.get(test.field) is some(value) and test.accepts(value)
}

pub spec fn passes_all(tests: [Test], input: SpecInput) -> Bool {
  every test in tests { passes(test, input) }
}

// Whether the input passes all of `within`, and doesn't pass all the tests of any exception.
pub spec fn is_selected(within: [Test], exceptions: [List<Test>], input: SpecInput) -> Bool {
  passes_all(within, input) and every tests in exceptions { not passes_all(tests, input) }
}

pub spec fn rewritten(input: SpecInput, row: Row) -> SpecInput {
  assigned(input, row, row.set.size)
}

// The input after the first few of the row's assignments.
pub spec fn assigned(input: SpecInput, row: Row, count: Int) -> SpecInput {
  decreases count

  (field, value) = row.set.get(count - 1) else return input
  assigned(input, row, count - 1).with_entry(field, value)
}

// The table that an input has been sent to, and what its fields are now.
pub spec data Visit { table: Text, fields: SpecInput }

pub spec fn rows_of(tables: [Table], name: Str) -> [Row] {
  opaque
  if tables.find_where(table => table.name == name) is some(at) { tables[at].rows } else { [] }
}

pub spec fn Visit.first_match(self, tables: [Table]) -> Int? {
  rows_of(tables, @table).find_where(row => passes_all(row.when, @fields))
}

pub spec fn Visit.row(self, tables: [Table]) -> Row? {
  rows_of(tables, @table).get(try @first_match(tables))
}

pub spec fn Visit.action(self, tables: [Table]) -> Action? { @row(tables)?.then }

pub spec fn Visit.next(self, tables: [Table]) -> Visit {
  row = @row(tables) else return self
  Visit {
    table: if row.then is :forward(next) { next } else { @table },
    fields: rewritten(@fields, row),
  }
}

pub spec fn Visit.after(self, tables: [Table], hops: Int) -> Visit {
  if hops <= 0 { self } else { @after(tables, hops - 1).next(tables) }
}

// Each hop takes the first row that matches, was forwarded by the hop before, and repeats no visit.
pub spec fn Visit.takes_path(self, tables: [Table], path: [Hop]) -> Bool {
  every at, hop in path {
    hop.table == @after(tables, at).table
      and hop.row == @after(tables, at).first_match(tables)
      and (at == 0 or @after(tables, at - 1).action(tables) is some(:forward(_)))
      and every earlier in 0..at { @after(tables, earlier) != @after(tables, at) }
  }
}

// Whether an input that starts with this visit takes the path, and then has the outcome.
pub spec fn Visit.leads_to(self, tables: [Table], path: [Hop], outcome: Outcome) -> Bool {
  opaque
  last_action = @after(tables, path.size - 1).action(tables)
  path.size > 0 and @takes_path(tables, path) and match outcome {
    :finished(ending) => last_action is some(:finish(reached)) and reached == ending
    :unmatched => last_action is none
    :looped(at) => last_action is some(:forward(_))
      and at < path.size
      and @after(tables, at) == @after(tables, path.size)
  }
}

// What a single run gives, or none if the fields don't allow the input.
pub spec fn Visit.has_journey(self, fields: [Field], tables: [Table], journey: Journey?) -> Bool {
  (journey is not none) == is_input(fields, @fields)
    and if journey is some(taken) {
      @leads_to(tables, taken.path, taken.outcome)
        and SpecMap.of(taken.fields) == @after(tables, taken.path.size).fields
    }
}

// One input, with its journeys in an old version and a new one.
pub spec data Trial { input: SpecInput, before: Journey?, after: Journey? }

pub spec fn Trial.differs_in(self, kind: Difference, ignored: [Text]) -> Bool {
  opaque
  before = @before else return kind is :added and @after is not none
  after = @after else return kind is :removed
  match kind {
    :outcome => are_different_outcomes(before.outcome, after.outcome)
    :route => not are_same_tables(before.path, after.path)
    :fields => before.outcome is :finished(_) and after.outcome is :finished(_) and any name: Text {
      not ignored.has(name) and before.fields.get(name) != after.fields.get(name)
    }
    :added | :removed => false
  }
}

pub spec fn are_different_outcomes(a: Outcome, b: Outcome) -> Bool {
  match a {
    :finished(ending) => not (b is :finished(other) and other == ending)
    :unmatched => b is not :unmatched
    :looped(_) => b is not :looped(_)
  }
}

pub spec fn are_same_tables(a: [Hop], b: [Hop]) -> Bool {
  opaque
  a.size == b.size and every at, hop in a { hop.table == b[at].table }
}

pub spec fn Trial.has_kinds(self, kinds: [Difference], ignored: [Text]) -> Bool {
  opaque
  every kind: Difference { kinds.has(kind) == @differs_in(kind, ignored) }
}

pub spec fn Trial.differs(self, ignored: [Text]) -> Bool {
  any kind: Difference { @differs_in(kind, ignored) }
}

// The journey never enters the table, and doesn't finish with an excused ending.
pub spec fn is_bypass(path: [Hop], outcome: Outcome, table: Str, excused: [Text]) -> Bool {
  (every hop in path { hop.table != table })
    and every ending in excused { outcome != :finished(ending) }
}

pub spec fn Trial.newly_bypasses(self, table: Str, excused: [Text]) -> Bool {
  (@after is some(now) and is_bypass(now.path, now.outcome, table, excused))
    and not (@before is some(was) and is_bypass(was.path, was.outcome, table, excused))
}

pub spec fn has_usual(input: SpecInput, usual: Map<Text, Value>, field: Str) -> Bool {
  usual.get(field) is some(value) and input.get(field) == value
}

pub spec fn has_all_usual(input: SpecInput, usual: Map<Text, Value>) -> Bool {
  every field, value in usual { input.get(field) == value }
}

// An example, and another input that could have been given for the same usual values.
pub spec data Contest {
  fields: List<Field>,
  usual: Map<Text, Value>,
  example: SpecInput,
  rival: SpecInput,
}

// In the first few fields, the rival has each usual value that the example has.
pub spec fn Contest.rival_loses_none(self, count: Int) -> Bool {
  opaque
  every at, field in @fields {
    if at < count and has_usual(@example, @usual, field.name) {
      has_usual(@rival, @usual, field.name)
    }
  }
}

// Only the rival has this field's usual value, and it gives up no earlier field's for that.
pub spec fn Contest.rival_gains(self, at: Int) -> Bool {
  field = @fields.get(at) else return false
  has_usual(@rival, @usual, field.name)
    and not has_usual(@example, @usual, field.name)
    and @rival_loses_none(at)
}

// In the first few fields, the two agree wherever there's a usual number.
pub spec fn Contest.has_same_numbers(self, count: Int) -> Bool {
  opaque
  every at, field in @fields {
    if at < count and @usual.get(field.name) is some(:number(_)) {
      @rival.get(field.name) == @example.get(field.name)
    }
  }
}

// The rival is nearer to this field's usual number, or as near and lower. For that, it gives up no
// usual value, and no earlier field's nearest.
pub spec fn Contest.rival_is_nearer(self, at: Int) -> Bool {
  field = @fields.get(at) else return false
  @usual.get(field.name) is some(:number(wanted))
    and @example.get(field.name) is some(:number(given))
    and @rival.get(field.name) is some(:number(other))
    and ((other - wanted).abs() < (given - wanted).abs()
      or ((other - wanted).abs() == (given - wanted).abs() and other < given))
    and @rival_loses_none(@fields.size)
    and @has_same_numbers(at)
}

// The rest of this file says what the package has to accept. It refuses everything else.

pub spec fn Field.is_valid(self) -> Bool {
  opaque
  match @values {
    :numbers(ranges) => ranges.size > 0 and every range in ranges { range.low <= range.high }
    :names(names) => names.size > 0 and names.all_distinct(name => name)
  }
}

pub spec fn are_valid_fields(fields: [Field]) -> Bool {
  fields.all_distinct(field => field.name) and every field in fields { field.is_valid() }
}

// Whether a test may list these for a field. Only numbers may be outside the field's values.
pub spec fn Values.suit(self, declared: Values) -> Bool {
  opaque
  match self {
    :numbers(ranges) => declared is :numbers(_)
      and every range in ranges { range.low <= range.high }
    :names(names) => declared is :names(choices) and every name in names { choices.has(name) }
  }
}

pub spec fn are_valid_tests(fields: [Field], tests: [Test]) -> Bool {
  opaque
  every test in tests {
    any field in fields { field.name == test.field and test.values.suit(field.values) }
  }
}

pub spec fn is_valid_selection(fields: [Field], within: [Test], exceptions: [List<Test>]) -> Bool {
  are_valid_tests(fields, within) and every tests in exceptions { are_valid_tests(fields, tests) }
}

pub spec fn are_valid_assignments(fields: [Field], assignments: [(Text, Value)]) -> Bool {
  opaque
  every (name, value) in assignments {
    (any field in fields { field.name == name and field.values.includes(value) })
      and every (other_name, other_value) in assignments {
        other_name != name or other_value == value
      }
  }
}

pub spec fn are_valid_usual_values(fields: [Field], usual: Map<Text, Value>) -> Bool {
  every name, value in usual {
    any field in fields { field.name == name and field.values.includes(value) }
  }
}

pub spec fn has_table(tables: [Table], name: Str) -> Bool {
  any table in tables { table.name == name }
}

pub spec fn has_ending(tables: [Table], name: Str) -> Bool {
  any table in tables {
    any row in table.rows { row.then is :finish(ending) and ending == name }
  }
}

pub spec fn Row.is_valid(self, fields: [Field], tables: [Table]) -> Bool {
  are_valid_tests(fields, @when)
    and are_valid_assignments(fields, @set)
    and if @then is :forward(next) { has_table(tables, next) }
}

pub spec fn are_valid_tables(fields: [Field], tables: [Table]) -> Bool {
  tables.all_distinct(table => table.name) and every table in tables {
    every row in table.rows { row.is_valid(fields, tables) }
  }
}

pub spec fn has_field(fields: [Field], name: Str) -> Bool {
  any field in fields { field.name == name }
}

pub spec fn Values.is_same_kind(self, other: Values) -> Bool {
  (self is :numbers(_)) == (other is :numbers(_))
}

// Two versions have to have the same names for their fields, and each is a number in both or a
// choice in both.
pub spec fn are_comparable(older: [Field], newer: [Field]) -> Bool {
  opaque
  (every field in newer { has_field(older, field.name) }) and every field in older {
    any other in newer {
      other.name == field.name and other.values.is_same_kind(field.values)
    }
  }
}

pub spec fn Values.is_union_of(self, a: Values, b: Values) -> Bool {
  opaque
  @is_same_kind(a)
    and @is_same_kind(b)
    and every value: Value { @includes(value) == (a.includes(value) or b.includes(value)) }
}

// The merged fields are in the old version's order, and each has the values of both versions.
pub spec fn are_merged(merged: [Field], older: [Field], newer: [Field]) -> Bool {
  opaque
  merged.size == older.size and every at, field in older {
    merged[at].name == field.name and every other in newer {
      if other.name == field.name { merged[at].values.is_union_of(field.values, other.values) }
    }
  }
}

// Whether a comparison's test may list these for a field. A choice only has to be in one version.
pub spec fn Values.suit_either(self, older: Values, newer: Values) -> Bool {
  opaque
  match self {
    :numbers(_) => @suit(older)
    :names(names) => older is :names(_)
      and every name in names { older.includes(:name(name)) or newer.includes(:name(name)) }
  }
}

pub spec fn are_valid_in_either(older: [Field], newer: [Field], tests: [Test]) -> Bool {
  opaque
  every test in tests {
    any field in older {
      any other in newer {
        field.name == test.field
          and other.name == test.field
          and test.values.suit_either(field.values, other.values)
      }
    }
  }
}
