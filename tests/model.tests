// What the package should answer, worked out by following each input by itself. The model is
// written from SPEC.md, README.md and NOTES.md, works on names, and calls nothing of the package's.
import tabletrace { Difference, Field, Hop, Input, Journey, Table, Test, Value, Values }

// A network as it's declared, and the table where its inputs start.
pub data Sample { fields: List<Field>, tables: List<Table>, start: Text }

fn passes(test: Test, input: Input) -> Bool {
  is_listed = match (test.values, input.get(test.field)) {
    (:numbers(ranges), some(:number(n))) => ranges.any(range => range.low <= n <= range.high)
    (:names(names), some(:name(name))) => names.has(name)
    else => panic("a test suits its field")
  }

  is_listed != test.is_negated
}

pub fn passes_all(tests: [Test], input: Input) -> Bool { tests.all(test => passes(test, input)) }

pub fn is_in(within: [Test], exceptions: [List<Test>], input: Input) -> Bool {
  passes_all(within, input) and not exceptions.any(tests => passes_all(tests, input))
}

pub fn model_journey(tables: [Table], start: Str, input: Input) -> Journey {
  var path = List<Hop>(), visits = List<(Text, Input)>(), name = Text(start), fields = copy input
  loop {
    if visits.find((name, fields)) is some(at) {
      return Journey { path, outcome: :looped(at), fields }
    }

    visits.push((name, fields))
    table = tables.first_where(table => table.name == name) else panic("the table exists")
    row = table.rows.find_where(row => passes_all(row.when, fields))
    path.push(Hop { table: name, row })
    at = row else return Journey { path, outcome: :unmatched, fields }
    for (field, value) in table.rows[at].set { fields[field] = value }
    match table.rows[at].then {
      :forward(next) => name = next
      :finish(ending) => return Journey { path, outcome: :finished(ending), fields }
    }
  }
}

// These are in order, with the least first.
pub fn values_of(field: Field) -> List<Value> {
  match field.values {
    :names(names) => names.map(name => Value.name(name))
    :numbers(ranges) => {
      var numbers = Set<Int>()
      for range in ranges {
        for n in range.low..=range.high { numbers.add(n) }
      }

      numbers.keys().sorted().map(n => Value.number(n))
    }
  }
}

// So are these.
pub fn all_inputs(fields: [Field]) -> List<Input> {
  var inputs: List<Input> = [Input()]
  for field in fields {
    inputs = inputs.flat_map(input => values_of(field).map(value => {
      var longer = copy input
      longer[field.name] = value
      longer
    }))
  }

  inputs
}

// Flows come in the order of their rows, and matching nothing comes after every row. A loop's path
// stops short of the table, so it comes before the paths that go in.
pub fn place_in_order(path: [Hop]) -> List<Int> {
  path.map(hop => if hop.row is some(row) { Int(row) } else { Int.max_value() })
}

fn allows(fields: [Field], input: Input) -> Bool {
  fields.all(field => values_of(field).has(input[field.name]))
}

// A version has no journey for an input that it doesn't allow.
pub fn journey_in(version: Sample, input: Input) -> Journey? {
  if allows(version.fields, input) {
    model_journey(version.tables, version.start, input)
  } else {
    none
  }
}

fn ending_of(journey: Journey) -> Text {
  match journey.outcome {
    :finished(ending) => "finished {ending}"
    :looped(_) => "looped"
    :unmatched => "unmatched"
  }
}

pub fn model_kinds(was: Journey?, now: Journey?, ignored: [Text]) -> List<Difference> {
  before = was else return if now is none { [] } else { [:added] }
  after = now else return [:removed]
  var kinds = List<Difference>()
  if ending_of(before) != ending_of(after) { kinds.push(:outcome) }
  if before.path.map(hop => hop.table) != after.path.map(hop => hop.table) { kinds.push(:route) }
  if before.outcome is :finished(_)
      and after.outcome is :finished(_)
      and before.fields.any(
        (name, value) => after.fields[name] != value and not ignored.has(name)
      ) {
    kinds.push(:fields)
  }

  kinds
}

pub fn model_bypasses(taken: Journey?, table: Str, excused: [Text]) -> Bool {
  journey = taken else return false
  journey.path.all(hop => hop.table != table)
    and excused.all(ending => journey.outcome != :finished(ending))
}

// The values of both versions, in the order that README.md gives for the least example.
pub fn fields_of_both(older: Sample, newer: Sample) -> List<Field> {
  older.fields.map(field => {
    other = newer.fields.first_where(other => other.name == field.name) else panic("both have it")
    values: Values = match (field.values, other.values) {
      (:names(names), :names(more)) => :names(names + more.filter(name => not names.has(name)))
      (:numbers(ranges), :numbers(more)) => :numbers(ranges + more)
      else => panic("a field keeps its kind")
    }

    Field { name: field.name, values }
  })
}

// Sifts a list of a region's inputs, which are in order, with the least first.
pub fn model_example(fields: [Field], members: [Input], usual: Input) -> Input {
  var left = copy members
  for field in fields {
    value = usual.get(field.name) else continue
    matching = left.filter(input => input[field.name] == value)
    if not matching.is_empty() { left = matching }
  }

  for field in fields {
    some(:number(wanted)) = usual.get(field.name) else continue
    nearest =
      left.map(input => number_of(input[field.name])).sorted_by(n => ((n - wanted).abs(), n))[0]
    left.retain(input => input[field.name] == :number(nearest))
  }

  left[0]
}

fn number_of(value: Value) -> Int {
  :number(n) = value else panic("a field has one kind of value")
  n
}
