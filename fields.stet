// Fields, their values, and tests on them.

part of tabletrace

pub type Value = number(Int) | name(Text)

// A value for each field, by the field's name.
pub type Input = Map<Text, Value>

// The numbers from low to high, including both.
pub type Range = Span

pub type Values = numbers(List<Range>) | names(List<Text>)

// A field, with all the values that it can ever have.
pub data Field { name: Text, values: Values }

// Passes if the field has one of the values, or if it's negated, when it has any other.
pub data Test { field: Text, values: Values, is_negated: Bool = false }

pub fn Field.number(name: Str, low: Int, high: Int) -> Field {
  Field { name, values: :numbers([Range { low, high }]) }
}

pub fn Field.choice(name: Str, take names: List<Text>) -> Field {
  Field { name, values: :names(names) }
}

// Both ends are included.
pub fn between(field: Str, low: Int, high: Int) -> Test {
  Test { field, values: :numbers([Range { low, high }]) }
}

pub fn at_least(field: Str, low: Int) -> Test { between(field, low, Int.max_value()) }
pub fn at_most(field: Str, high: Int) -> Test { between(field, Int.min_value(), high) }

pub fn among(field: Str, numbers: [Int]) -> Test {
  Test { field, values: :numbers(numbers.map(n => Range { low: n, high: n })) }
}

pub fn one_of(field: Str, take names: List<Text>) -> Test { Test { field, values: :names(names) } }

pub fn Test.negated(self) -> Test { Test { ..self, is_negated: not @is_negated } }

// A field as core/ sees it, where a choice's names stand for 0, 1, 2 and so on. A field of numbers
// has no names.
type Column { field: Text, domain: Spans, names: Names }

type Schema { fields: Names, columns: List<Column> }

// Names, numbered in the order that they were added.
type Names { list: List<Text> = [], positions: Map<Text, Size> = Map() }

// Returns false if the name was there already.
fn Names.add(edit self, name: Str) -> Bool {
  if @positions.has(name) { return false }
  @positions[name] = @list.size
  @list.push(name)
  true
}

fn Column.new(field: Field) -> Column {
  var names = Names {}
  domain = match field.values {
    :numbers(ranges) => spans_of(field.name, ranges)
    :names(choices) => {
      for name in choices {
        if not names.add(name) { fail Problem.duplicate_choice(field.name, name) }
      }

      spans.between(0, choices.size - 1)
    }
  }

  if domain.least() is none { fail Problem.no_values(field.name) }
  Column { field: field.name, domain, names }
}

// A range that runs backward is refused, since its row would silently never match.
fn spans_of(field: Str, ranges: [Range]) -> Spans {
  for range in ranges {
    if range.low > range.high { fail Problem.backward_range(field, range) }
  }

  spans.union_of(ranges)
}

fn Column.is_choice(self) -> Bool { not @names.list.is_empty() }

fn Column.encode(self, value: Value) -> Int {
  if @is_choice() != (value is :name(_)) { fail Problem.wrong_kind(@field) }
  match value {
    :number(n) => if @domain.has(n) { n } else { fail Problem.unknown_value(@field, value) }
    :name(name) => @names.positions.get(name) else fail Problem.unknown_value(@field, value)
  }
}

fn Column.decode(self, code: Int) -> Value {
  if @is_choice() { :name(@names.list[code]) } else { :number(code) }
}

// The values that pass the test. A range may go past the field's ends, as `at_least` does.
fn Column.passing(self, test: Test) -> Spans {
  if @is_choice() != (test.values is :names(_)) { fail Problem.wrong_kind(@field) }
  listed = match test.values {
    :numbers(ranges) => spans_of(@field, ranges)
    :names(names) => spans.union_of(names.map(name => {
      code = @encode(:name(name))
      Span { low: code, high: code }
    }))
  }

  if test.is_negated { @domain.without(listed) } else { @domain.intersection(listed) }
}

fn Schema.new(fields: [Field]) -> Schema {
  var names = Names {}
  for field in fields {
    if not names.add(field.name) { fail Problem.duplicate_field(field.name) }
  }

  Schema { fields: names, columns: fields.map(field => Column(field)) }
}

fn Schema.position(self, field: Str) -> Size {
  @fields.positions.get(field) else fail Problem.unknown_field(field)
}

fn Schema.encode(self, input: Input) -> List<Int> {
  for field, _ in input { _ = @position(field) }
  @columns.map(column => {
    column.encode(input.get(column.field) else fail Problem.missing_field(column.field))
  })
}

fn Schema.decode(self, codes: [Int]) -> Input {
  var input = Input()
  for at, column in @columns { input[column.field] = column.decode(codes[at]) }
  input
}

// Tests of the same field become one condition.
fn Schema.pattern(self, tests: [Test]) -> Pattern {
  var passing = Map<Size, Spans>()
  for test in tests {
    field = @position(test.field)
    values = @columns[field].passing(test)
    passing[field] = if passing.get(field) is some(so_far) {
      so_far.intersection(values)
    } else {
      values
    }
  }

  Pattern(passing.map((field, values) => Condition { field, values }))
}

fn Schema.everything(self) -> Bounds { Bounds { sides: @columns.map(column => column.domain) } }

Value is Shown {
  fn text(self) -> Text {
    match self {
      :number(n) => "{n}"
      :name(name) => name
    }
  }
}
