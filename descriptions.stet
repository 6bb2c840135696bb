// Describes regions in the caller's own terms: as tests for a program, and as text for a person.

part of tabletrace

// These fields have the region's names and no other values, and have every value that it may name.
pub spec fn Region.suits(self, fields: [Field]) -> Bool {
  opaque
  widens(@schema.declared, fields) and every at, column in @schema.columns {
    every field in fields {
      if field.name == column.field { column.has_all(field.values, @nameable.sides[at]) }
    }
  }
}

spec fn Region.is_in_bounds(self, codes: [Int]) -> Bool {
  @members.bounds.includes(codes) and @nameable.includes(codes)
}

// The tests that all of the region's inputs pass. A field that has no test may have any value.
// Tracing with these and the region's exceptions follows just this region.
pub fn Region.within(self) -> List<Test> {
  claim terminates
  claim never panics
  claim are_valid_tests(@declared_fields(), result) and @can_name_all(result)
  claim every input: SpecInput {
    if is_input(@declared_fields(), input) {
      passes_all(result, input) == @is_in_bounds(@schema.codes_of(input))
    }
  }

  var tests = List<Test>()
  for field, column in @schema.columns {
    invariant every input: SpecInput {
      if is_input(@declared_fields(), input) {
        passes_all(tests, input) == every done in 0..field {
          @members.bounds.sides[done].includes(@schema.codes_of(input)[done])
            and @nameable.sides[done].includes(@schema.codes_of(input)[done])
        }
      }
    }

    side = @members.bounds.sides[field]
    nameable = @nameable.sides[field]
    if not column.domain.is_within(nameable) {
      // A negated test would pass the values that it can't name.
      tests.push(Test {
        field: column.field,
        values: column.values_of(nameable.intersection(side)),
      })
    } else if not column.domain.is_within(side) {
      tests.push(@test_for(field, side))
    }
  }

  tests
}

// An input that passes all the tests of one of these lists isn't in the region.
pub fn Region.exceptions(self) -> List<List<Test>> {
  // Together with `within`, these select exactly the region, and a trace accepts them.
  claim is_valid_selection(@declared_fields(), @within(), result)
  claim every input: SpecInput {
    if is_input(@declared_fields(), input) {
      is_selected(@within(), result, input) == @includes(input)
    }
  }

  // So does a trace on any fields that the region suits, as a change's does those of each version
  // that allows its inputs.
  claim every fields: List<Field> {
    if @suits(fields) { is_valid_selection(fields, @within(), result) }
  }

  claim every fields: List<Field>, input: SpecInput {
    if @suits(fields) and is_input(fields, input) {
      is_selected(@within(), result, input) == @includes(input)
    }
  } by {
    input_stays_valid(@declared_fields(), fields, input)
  }

  @members.exceptions.map(exception => @tests_for(exception))
}

// Leaves out the tests that every input within the region's bounds passes.
fn Region.tests_for(self, exception: Pattern) -> List<Test> {
  proved require exception.fits(@schema.columns.size)
  claim are_valid_tests(@declared_fields(), result) and @can_name_all(result)
  claim every input: SpecInput {
    if is_input(@declared_fields(), input) and @is_in_bounds(@schema.codes_of(input)) {
      passes_all(result, input) == exception.includes(@schema.codes_of(input))
    }
  }

  var tests = List<Test>()
  for condition in exception.conditions.value {
    if @members.bounds.implies(condition) { continue }
    tests.push(@test_for(condition.field, condition.values))
  }

  tests
}

fn Region.test_for(self, field: Size, passing: Spans) -> Test {
  proved require field < @schema.columns.size
  claim result.field == @schema.declared[field].name
  claim result.values.suit(@schema.declared[field].values) and @can_name(result)
  claim every input: SpecInput {
    if is_input(@schema.declared, input)
        and @nameable.sides[field].includes(@schema.codes_of(input)[field]) {
      passes(result, input) == passing.includes(@schema.codes_of(input)[field])
    }
  }

  @schema.columns[field].test_for(passing, @nameable.sides[field])
}

// Lists the nameable values that pass or those that don't, whichever is shorter.
fn Column.test_for(self, passing: Spans, nameable: Spans) -> Test {
  proved require every code: Int {
    if nameable.includes(code) { @domain.includes(code) }
  }

  claim result.field == @field and result.values.suit(@declared)
  claim @lists_only(result.values, nameable)
  claim every value: Value {
    if @declared.includes(value) and nameable.includes(@code_of(value)) {
      result.accepts(value) == passing.includes(@code_of(value))
    }
  }

  listed = nameable.intersection(passing)
  others = nameable.without(passing)
  is_negated = @item_count(others) < @item_count(listed)
  Test { field: @field, values: @values_of(if is_negated { others } else { listed }), is_negated }
}

fn Column.values_of(self, codes: Spans) -> Values {
  proved require every code: Int {
    if codes.includes(code) { @domain.includes(code) }
  }

  claim result.suit(@declared)
  claim every value: Value {
    if @declared.includes(value) { result.includes(value) == codes.includes(@code_of(value)) }
  }

  if not @is_choice() { return :numbers(codes.spans.value) }
  var names = List<Text>()
  for at, span in codes.spans.value {
    invariant every name: Text {
      names.has(name)
        == (@names.positions.get(name) is some(code)
          and spans.any_includes(codes.spans[..at], code))
    }

    prove codes.includes(span.low) and codes.includes(span.high)
    names.extend(@names.list[span.low..span.high + 1])
  }

  :names(names)
}

// How many ranges or names it would take to list these codes.
fn Column.item_count(self, codes: Spans) -> i128 {
  if not @is_choice() { return codes.spans.size }
  codes.spans.sum(span => i128(span.high) - span.low + 1)
}

fn range_text(range: Range) -> Text {
  if range.low == range.high { "{range.low}" } else { "{range.low}..={range.high}" }
}

fn tests_text(tests: [Test]) -> Text {
  if tests.is_empty() { "any input" } else { tests.map(test => "{test}").join(" and ") }
}

Test is Shown {
  fn text(self) -> Text {
    items = match @values {
      :numbers(ranges) => ranges.map(range_text)
      :names(names) => names
    }

    verb = if @is_negated { "is not" } else { "is" }
    if items is [item] {
      "{@field} {verb} {item}"
    } else {
      "{@field} {verb} in \{{items.join(", ")}}"
    }
  }
}

Region is Shown {
  fn text(self) -> Text {
    within = tests_text(@within())
    exceptions = @exceptions().map(tests => "({tests_text(tests)})")
    if exceptions.is_empty() { within } else { "{within}, except {exceptions.join(" or ")}" }
  }
}

fn journey_text(path: [Hop], outcome: Outcome) -> Text {
  ending = match outcome {
    :finished(name) => " -> {name}"
    :unmatched => ", where no row matches"
    :looped(at) if at < path.size => " -> back to {path[at]}"
    // A path is public, so a caller may have shortened it.
    :looped(at) => " -> back to hop {at}"
  }

  "{path.map(hop => "{hop}").join(" -> ")}{ending}"
}

fn rewrites_text(rewrites: Map<Text, Value>) -> Text {
  if rewrites.is_empty() { return "nothing" }
  rewrites.map((field, value) => "{field} to {value}").join(" and ")
}

Flow is Shown {
  fn text(self) -> Text { "{@inputs}: {journey_text(@path, @outcome)}" }
}

fn Change.course_text(self, course: Course) -> Text {
  journey = journey_text(course.path, course.outcome)
  if @kinds.has(:fields) { "{journey}, setting {rewrites_text(course.rewrites)}" } else { journey }
}

Change is Shown {
  fn text(self) -> Text {
    var line = "{@inputs}: {@kinds.map(kind => kind.name).join(" and ")}"
    if @before is some(course) { line.add("; was {@course_text(course)}") }
    if @after is some(course) { line.add("; now {@course_text(course)}") }
    line
  }
}
