// Describes regions in the caller's own terms: as tests for a program, and as text for a person.

part of tabletrace

// The tests that all of the region's inputs pass. A field that has no test may have any value.
// Tracing with these and the region's exceptions follows just this region.
pub fn Region.within(self) -> List<Test> {
  var tests = List<Test>()
  for field, column in @schema.columns {
    side = @members.bounds.sides[field]
    if not column.domain.is_within(side) { tests.push(column.test_for(side)) }
  }

  tests
}

// An input that passes all the tests of one of these lists isn't in the region.
pub fn Region.exceptions(self) -> List<List<Test>> {
  @members.exceptions.map(exception => {
    exception.conditions
      .filter(condition => not @members.bounds.implies(condition))
      .map(condition => @schema.columns[condition.field].test_for(condition.values))
  })
}

// Lists the values that pass or those that don't, whichever is shorter.
fn Column.test_for(self, passing: Spans) -> Test {
  listed = @values_of(passing)
  others = @values_of(@domain.without(passing))
  is_negated = others.item_count() < listed.item_count()
  Test { field: @field, values: if is_negated { others } else { listed }, is_negated }
}

fn Column.values_of(self, codes: Spans) -> Values {
  if not @is_choice() { return :numbers(codes.spans.value) }
  var names = List<Text>()
  for span in codes.spans.value { names.extend(@names.list[span.low..span.high + 1]) }
  :names(names)
}

fn Values.item_count(self) -> Size {
  match self {
    :numbers(ranges) => ranges.size
    :names(names) => names.size
  }
}

fn range_text(range: Range) -> Text {
  if range.low == range.high { "{range.low}" } else { "{range.low}..={range.high}" }
}

fn tests_text(tests: [Test]) -> Text {
  if tests.is_empty() { "any input" } else { tests.map(test => "{test}").join(" and ") }
}

Test is Shown {
  fn text(self) -> Text {
    items = match @values {
      :numbers(ranges) => ranges.map(range_text)
      :names(names) => names
    }

    verb = if @is_negated { "is not" } else { "is" }
    if items is [item] {
      "{@field} {verb} {item}"
    } else {
      "{@field} {verb} in \{{items.join(", ")}}"
    }
  }
}

Region is Shown {
  fn text(self) -> Text {
    within = tests_text(@within())
    exceptions = @exceptions().map(tests => "({tests_text(tests)})")
    if exceptions.is_empty() { within } else { "{within}, except {exceptions.join(" or ")}" }
  }
}

Flow is Shown {
  fn text(self) -> Text {
    outcome = match @outcome {
      :finished(ending) => " -> {ending}"
      :unmatched => ", where no row matches"
      :looped(at) => " -> back to {@path[at]}"
    }

    "{@inputs}: {@path.map(hop => "{hop}").join(" -> ")}{outcome}"
  }
}
