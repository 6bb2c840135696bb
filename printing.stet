// Prints values, tests, regions, flows and changes as text for a person.

part of tabletrace

Value is Shown {
  fn text(self) -> Text {
    match self {
      :number(n) => "{n}"
      :name(name) => name
    }
  }
}

fn range_text(range: Range) -> Text {
  if range.low == range.high { "{range.low}" } else { "{range.low}..={range.high}" }
}

fn tests_text(tests: [Test]) -> Text {
  if tests.is_empty() { "any input" } else { tests.map(test => "{test}").join(" and ") }
}

Test is Shown {
  fn text(self) -> Text {
    items = match @values {
      :numbers(ranges) => ranges.map(range_text)
      :names(names) => names
    }

    verb = if @is_negated { "is not" } else { "is" }
    if items is [item] {
      "{@field} {verb} {item}"
    } else {
      "{@field} {verb} in \{{items.join(", ")}}"
    }
  }
}

Region is Shown {
  fn text(self) -> Text {
    within = tests_text(@within())
    exceptions = @exceptions().map(tests => "({tests_text(tests)})")
    if exceptions.is_empty() { within } else { "{within}, except {exceptions.join(" or ")}" }
  }
}

Hop is Shown {
  fn text(self) -> Text {
    if @row is some(row) { "{@table}[{row}]" } else { @table }
  }
}

fn journey_text(path: [Hop], outcome: Outcome) -> Text {
  ending = match outcome {
    :finished(name) => " -> {name}"
    :unmatched => ", where no row matches"
    :looped(at) if at < path.size => " -> back to {path[at]}"
    // A path is public, so a caller may have shortened it.
    :looped(at) => " -> back to hop {at}"
  }

  "{path.map(hop => "{hop}").join(" -> ")}{ending}"
}

fn rewrites_text(rewrites: Map<Text, Value>) -> Text {
  if rewrites.is_empty() { return "nothing" }
  rewrites.map((field, value) => "{field} to {value}").join(" and ")
}

Flow is Shown {
  fn text(self) -> Text { "{@inputs}: {journey_text(@path, @outcome)}" }
}

fn Change.course_text(self, course: Course) -> Text {
  journey = journey_text(course.path, course.outcome)
  if @kinds.has(:fields) { "{journey}, setting {rewrites_text(course.rewrites)}" } else { journey }
}

Change is Shown {
  fn text(self) -> Text {
    var line = "{@inputs}: {@kinds.map(kind => kind.name).join(" and ")}"
    if @before is some(course) { line.add("; was {@course_text(course)}") }
    if @after is some(course) { line.add("; now {@course_text(course)}") }
    line
  }
}
