// Fields, their values, and tests on them.

part of tabletrace

pub type Value = number(Int) | name(Text)

// A value for each field, by the field's name.
pub type Input = Map<Text, Value>

// The numbers from low to high, including both.
pub type Range = Span

pub type Values = numbers(List<Range>) | names(List<Text>)

// A field, with all the values that it can ever have.
pub data Field { name: Text, values: Values }

// Passes if the field has one of the values, or if it's negated, when it has any other.
pub data Test { field: Text, values: Values, is_negated: Bool = false }

pub fn Field.number(name: Str, low: Int, high: Int) -> Field {
  claim result.name == name and result.is_valid() == (low <= high)
  claim every value: Value {
    result.values.includes(value) == (value is :number(n) and low <= n <= high)
  }

  Field { name, values: :numbers([Range { low, high }]) }
}

pub fn Field.choice(name: Str, take names: List<Text>) -> Field {
  claim result.name == name and result.values == :names(old names)

  Field { name, values: :names(names) }
}

// Both ends are included.
pub fn between(field: Str, low: Int, high: Int) -> Test {
  claim result.field == field
  claim every n: Int { result.accepts(:number(n)) == (low <= n <= high) }
  claim every declared: Values {
    result.values.suit(declared) == (declared is :numbers(_) and low <= high)
  }

  Test { field, values: :numbers([Range { low, high }]) }
}

pub fn at_least(field: Str, low: Int) -> Test {
  claim result.field == field
  claim every n: Int { result.accepts(:number(n)) == (n >= low) }
  claim every declared: Values { result.values.suit(declared) == (declared is :numbers(_)) }

  between(field, low, Int.max_value())
}

pub fn at_most(field: Str, high: Int) -> Test {
  claim result.field == field
  claim every n: Int { result.accepts(:number(n)) == (n <= high) }
  claim every declared: Values { result.values.suit(declared) == (declared is :numbers(_)) }

  between(field, Int.min_value(), high)
}

pub fn among(field: Str, numbers: [Int]) -> Test {
  claim result.field == field
  claim every n: Int { result.accepts(:number(n)) == numbers.has(n) }
  claim every declared: Values { result.values.suit(declared) == (declared is :numbers(_)) }

  Test { field, values: :numbers(numbers.map(n => Range { low: n, high: n })) }
}

pub fn one_of(field: Str, take names: List<Text>) -> Test {
  claim result.field == field
  claim every name: Text { result.accepts(:name(name)) == names.has(name) }
  claim every declared: Values {
    result.values.suit(declared)
      == (declared is :names(choices) and every name in names { choices.has(name) })
  }

  Test { field, values: :names(names) }
}

pub fn Test.negated(self) -> Test {
  claim result.field == @field and result.values == @values
  claim every value: Value { result.accepts(value) != @accepts(value) }

  Test { ..self, is_negated: not @is_negated }
}

// A field as core/ sees it, where a choice's names stand for 0, 1, 2 and so on. A field of numbers
// has no names.
type Column { field: Text, declared: ProofOnly<Values>, domain: Spans, names: Names }
  claim match @declared {
    :numbers(ranges) => @names.list.is_empty()
      and every n: Int { @domain.includes(n) == spans.any_includes(ranges, n) }
    :names(choices) => @names.list == choices
      and choices.size > 0
      and every n: Int { @domain.includes(n) == (0 <= n < choices.size) }
  }

type Schema { declared: List<Field>, field_names: Names, columns: List<Column> }
  claim are_valid_fields(@declared)
  claim @field_names.list.size == @columns.size and @declared.size == @columns.size
  claim every at, column in @columns {
    column.field == @field_names.list[at]
      and column.field == @declared[at].name
      and column.declared == @declared[at].values
  }

spec fn Column.code_of(self, value: Value) -> Int {
  match value {
    :number(n) => n
    :name(name) => @names.positions.get(name) else 0
  }
}

// The numbers that stand for an input.
spec fn Schema.codes_of(self, input: SpecInput) -> List<Int> {
  opaque

  claim result.size == @columns.size
  claim every at, column in @columns {
    if input.get(column.field) is some(value) { result[at] == column.code_of(value) }
  }

  claim every code in result { Int.min_value() <= code <= Int.max_value() }
  claim if is_input(@declared, input) { @can_decode(result) }

  @columns.map(column => if input.get(column.field) is some(value) {
    column.code_of(value)
  } else {
    0
  })
}

spec fn Schema.can_decode(self, codes: [Int]) -> Bool {
  opaque
  codes.size == @columns.size and every at, column in @columns { column.domain.includes(codes[at]) }
}

spec fn Schema.can_decode_constants(self, rewrites: Rewrites) -> Bool {
  opaque
  every at, column in @columns {
    if rewrites.get(at) is some(code) { column.domain.includes(code) }
  }
}

// The bounds have a side for each field, with only values that it can have.
spec fn Schema.encloses(self, bounds: Bounds) -> Bool {
  opaque
  bounds.sides.size == @columns.size and every at, column in @columns {
    every code: Int {
      if bounds.sides[at].includes(code) { column.domain.includes(code) }
    }
  }
}

// The pattern matches just the inputs that pass the tests.
spec fn Schema.is_pattern_for(self, tests: [Test], pattern: Pattern) -> Bool {
  opaque
  every input: SpecInput {
    if is_input(@declared, input) {
      pattern.includes(@codes_of(input)) == passes_all(tests, input)
    }
  }
}

fn Column.new(field: Field) -> Column {
  claim succeeds == field.is_valid()
  claim if succeeds {
    result.field == field.name and result.declared == field.values
  }

  var names = Names {}
  domain = match field.values {
    :numbers(ranges) => spans_of(field.name, ranges)
    :names(choices) => {
      for at, name in choices {
        invariant names.list == choices[..at]

        if not names.add(name) { fail Problem.duplicate_choice(field.name, name) }
      }

      spans.between(0, choices.size - 1)
    }
  }

  prove if field.values is :numbers(ranges) and ranges.size > 0 { domain.includes(ranges[0].low) }
  if domain.least() is none { fail Problem.no_values(field.name) }
  Column { field: field.name, declared: proof_only(field.values), domain, names }
}

// A range that runs backward is refused, since its row would silently never match.
fn spans_of(field: Str, ranges: [Range]) -> Spans {
  for range in ranges {
    if range.low > range.high { fail Problem.backward_range(field, range) }
  }

  spans.union_of(ranges)
}

fn Column.is_choice(self) -> Bool { not @names.list.is_empty() }

fn Column.encode(self, value: Value) -> Int {
  claim succeeds == @declared.includes(value)
  claim if succeeds { result == @code_of(value) and @domain.includes(result) }

  if @is_choice() != (value is :name(_)) { fail Problem.wrong_kind(@field) }
  match value {
    :number(n) => if @domain.has(n) { n } else { fail Problem.unknown_value(@field, value) }
    :name(name) => @names.positions.get(name) else fail Problem.unknown_value(@field, value)
  }
}

fn Column.decode(self, code: Int) -> Value {
  proved require @domain.includes(code)
  claim @declared.includes(result) and @code_of(result) == code

  if @is_choice() { :name(@names.list[code]) } else { :number(code) }
}

// The values that pass the test. A range may go past the field's ends, as `at_least` does.
fn Column.passing(self, test: Test) -> Spans {
  claim succeeds == test.values.suit(@declared)
  claim every value: Value {
    if succeeds and @declared.includes(value) {
      result.includes(@code_of(value)) == test.accepts(value)
    }
  }

  if @is_choice() != (test.values is :names(_)) { fail Problem.wrong_kind(@field) }
  listed = match test.values {
    :numbers(ranges) => spans_of(@field, ranges)
    :names(names) => spans.union_of(names.map(name => {
      code = @encode(:name(name))
      Span { low: code, high: code }
    }))
  }

  if test.is_negated { @domain.without(listed) } else { @domain.intersection(listed) }
}

fn Schema.new(fields: [Field]) -> Schema {
  claim succeeds == are_valid_fields(fields)
  claim if succeeds { result.declared == fields }

  var names = Names {}
  for at, field in fields {
    invariant names.list.size == at
      and every done in 0..at { names.list[done] == fields[done].name }

    if not names.add(field.name) { fail Problem.duplicate_field(field.name) }
  }

  Schema { declared: fields, field_names: names, columns: fields.map(field => Column(field)) }
}

fn Schema.position(self, field: Str) -> Size {
  claim succeeds == any declared in @declared { declared.name == field }
  claim if succeeds {
    result < @columns.size
      and every at, declared in @declared { (declared.name == field) == (at == result) }
  }

  @field_names.positions.get(field) else fail Problem.unknown_field(field)
}

fn Schema.encode(self, input: Input) -> List<Int> {
  claim succeeds == is_input(@declared, SpecMap.of(input))
  claim if succeeds { result == @codes_of(SpecMap.of(input)) }

  for field, _ in input { _ = @position(field) }
  @columns.map(column => {
    column.encode(input.get(column.field) else fail Problem.missing_field(column.field))
  })
}

fn Schema.decode(self, codes: [Int]) -> Input {
  proved require @can_decode(codes)
  claim is_input(@declared, SpecMap.of(result)) and @codes_of(SpecMap.of(result)) == codes

  var input = Input()
  for at, column in @columns {
    invariant every name, _ in input { @field_names.positions.has(name) }
    invariant every done in 0..at {
      input.get(@columns[done].field) is some(value)
        and @columns[done].declared.includes(value)
        and @columns[done].code_of(value) == codes[done]
    }

    input[column.field] = column.decode(codes[at])
  }

  input
}

// Tests of the same field become one condition.
fn Schema.pattern(self, tests: [Test]) -> Pattern {
  claim succeeds == are_valid_tests(@declared, tests)
  claim if succeeds {
    @is_pattern_for(tests, result) and result.fits(@columns.size)
  }

  var passing = Map<Size, Spans>()
  for at, test in tests {
    invariant are_valid_tests(@declared, tests[..at])
    invariant every field, _ in passing { field < @columns.size }
    invariant every input: SpecInput {
      if is_input(@declared, input) {
        (every field, values in passing { values.includes(@codes_of(input)[field]) })
          == passes_all(tests[..at], input)
      }
    }

    field = @position(test.field)
    values = @columns[field].passing(test)
    prove every input: SpecInput {
      if is_input(@declared, input) {
        values.includes(@codes_of(input)[field]) == passes(test, input)
      }
    }

    passing[field] = if passing.get(field) is some(so_far) {
      so_far.intersection(values)
    } else {
      values
    }
  }

  Pattern(passing.map((field, values) => Condition { field, values }))
}

fn Schema.everything(self) -> Bounds {
  claim every codes: List<Int> { result.includes(codes) == @can_decode(codes) }
  claim @encloses(result)

  Bounds { sides: @columns.map(column => column.domain) }
}
