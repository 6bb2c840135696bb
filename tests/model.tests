// Compares the package, as its users see it, with a model that follows each input by itself. The
// model is written from SPEC.md, works on names, and calls nothing of the package's.
import random { Rng }
import tabletrace {
  Field, Flow, Hop, Input, Journey, Network, Range, Row, Table, Test, Value, Values,
}

const field_names: List<Text> = ["w", "x", "y", "z", "X"]
pub const choice_names: List<Text> = ["red", "green", "blue", "Red", ""]
pub const table_names: List<Text> = ["a", "b", "c", "d"]
pub const ending_names: List<Text> = ["kept", "dropped", "a"]  // An ending may have a table's name.
const most_inputs = 96

fn passes(test: Test, input: Input) -> Bool {
  is_listed = match (test.values, input.get(test.field)) {
    (:numbers(ranges), some(:number(n))) => ranges.any(range => range.low <= n <= range.high)
    (:names(names), some(:name(name))) => names.has(name)
    else => panic("a test suits its field")
  }

  is_listed != test.is_negated
}

pub fn passes_all(tests: [Test], input: Input) -> Bool { tests.all(test => passes(test, input)) }

pub fn is_in(within: [Test], exceptions: [List<Test>], input: Input) -> Bool {
  passes_all(within, input) and not exceptions.any(tests => passes_all(tests, input))
}

pub fn model_journey(tables: [Table], start: Str, input: Input) -> Journey {
  var path = List<Hop>(), visits = List<(Text, Input)>(), name = Text(start), fields = copy input
  loop {
    if visits.find((name, fields)) is some(at) {
      return Journey { path, outcome: :looped(at), fields }
    }

    visits.push((name, fields))
    table = tables.first_where(table => table.name == name) else panic("the table exists")
    row = table.rows.find_where(row => passes_all(row.when, fields))
    path.push(Hop { table: name, row })
    at = row else return Journey { path, outcome: :unmatched, fields }
    for (field, value) in table.rows[at].set { fields[field] = value }
    match table.rows[at].then {
      :forward(next) => name = next
      :finish(ending) => return Journey { path, outcome: :finished(ending), fields }
    }
  }
}

// These are in order, with the least first.
pub fn values_of(field: Field) -> List<Value> {
  match field.values {
    :names(names) => names.map(name => Value.name(name))
    :numbers(ranges) => {
      var numbers = Set<Int>()
      for range in ranges {
        for n in range.low..=range.high { numbers.add(n) }
      }

      numbers.keys().sorted().map(n => Value.number(n))
    }
  }
}

// So are these.
pub fn all_inputs(fields: [Field]) -> List<Input> {
  var inputs: List<Input> = [Input()]
  for field in fields {
    inputs = inputs.flat_map(input => values_of(field).map(value => {
      var longer = copy input
      longer[field.name] = value
      longer
    }))
  }

  inputs
}

pub fn pick<T: Copy>(edit rng: Rng, items: [T]) -> T { items[rng.below(items.size)] }

// Short ranges near a number, which may overlap, leave gaps or be out of order.
pub fn some_ranges(edit rng: Rng, near: Int) -> Values {
  :numbers(List.filled_by(1 + rng.below(2), _ => {
    low = near.saturating_add(rng.between(-2, 2))
    Range { low, high: low.saturating_add(rng.below(3)) }
  }))
}

// There are from none to five, and some have the least or the greatest Int.
fn some_fields(edit rng: Rng) -> List<Field> {
  var fields = rng.sample(field_names, pick(edit rng, [0, 1, 2, 2, 3, 3, 4, 4, 5, 5])).map(name => {
    values: Values = if rng.chance(0.4) {
      :names(rng.sample(choice_names, 1 + rng.below(4)))
    } else {
      near = pick(edit rng, [0, 0, 1000, Int.min_value(), Int.max_value()])
      some_ranges(edit rng, near)
    }

    Field { name, values }
  })

  while all_inputs(fields).size > most_inputs { _ = fields.pop() }
  fields
}

pub fn some_tests(edit rng: Rng, fields: [Field]) -> List<Test> {
  if fields.is_empty() { return [] }
  List.filled_by(rng.below(4), _ => {
    field = pick(edit rng, fields)
    values: Values = match (field.values, pick(edit rng, values_of(field))) {
      (:names(names), _) => :names(List.filled_by(rng.below(4), _ => pick(edit rng, names)))
      (_, :number(near)) => some_ranges(edit rng, near)
      else => panic("a field has one kind of value")
    }

    Test { field: field.name, values, is_negated: rng.chance(0.4) }
  })
}

// Most rows forward, so that many inputs come back to a table.
pub fn some_row(edit rng: Rng, fields: [Field], names: [Text]) -> Row {
  Row {
    when: some_tests(edit rng, fields),
    set: rng.sample(fields, min(rng.below(3), fields.size))
      .map(field => (field.name, pick(edit rng, values_of(field)))),
    then: if rng.chance(0.8) {
      :forward(pick(edit rng, names))
    } else {
      :finish(pick(edit rng, ending_names))
    },
  }
}

fn some_tables(edit rng: Rng, fields: [Field]) -> List<Table> {
  names = rng.sample(table_names, 1 + rng.below(table_names.size))
  names.map(name => Table {
    name,
    rows: List.filled_by(rng.below(7), _ => some_row(edit rng, fields, names)),
  })
}

pub data Sample { fields: List<Field>, tables: List<Table>, start: Text }

pub fn some_sample(edit rng: Rng) -> Sample {
  fields = some_fields(edit rng)
  tables = some_tables(edit rng, fields)
  Sample { fields, tables, start: pick(edit rng, tables).name }
}

// Flows come in the order of their rows, and matching nothing comes after every row. A loop's path
// stops short of the table, so it comes before the paths that go in.
pub fn place_in_order(path: [Hop]) -> List<Int> {
  path.map(hop => if hop.row is some(row) { Int(row) } else { Int.max_value() })
}

// Expects the flows to have each wanted input once, with its journey, and to have no other input.
fn expect_flows(
  flows: [Flow],
  journeys: [(Input, Journey)],
  is_wanted: fn(Input, Journey) -> Bool,
) {
  var members = flows.map(_ => List<Input>())
  descriptions = flows.map(flow => (flow.inputs.within(), flow.inputs.exceptions()))
  for (input, journey) in journeys {
    expect flows.count(flow => flow.inputs.has(input)) == Int(is_wanted(input, journey))
    for at, flow in flows {
      expect flow.inputs.has(input) == is_in(descriptions[at].0, descriptions[at].1, input)
      if not flow.inputs.has(input) { continue }
      members[at].push(input)
      var last_fields = copy input
      for field, value in flow.rewrites { last_fields[field] = value }
      expect Journey { path: flow.path, outcome: flow.outcome, fields: last_fields } == journey
    }
  }

  for at, flow in flows {
    expect members[at].first() == flow.inputs.example()
    expect flows.count(other => other.path == flow.path) == 1
  }

  expect flows.map(flow => place_in_order(flow.path)).is_sorted()
}

fn expect_agreement(seed: Int) {
  var rng = random.new(seed)
  Sample { fields, tables, start } = some_sample(edit rng)
  within = if rng.chance(0.3) { some_tests(edit rng, fields) } else { [] }
  exceptions =
    List.filled_by(rng.below(3), _ => some_tests(edit rng, fields)).filter(tests => tests.size > 1)
  network = Network(fields, tables)
  journeys = all_inputs(fields).map(input => (input, model_journey(tables, start, input)))
  for (input, journey) in journeys { expect network.run(start, input) == journey }

  report = network.trace(start, within, exceptions)
  started = journeys.filter(((input, _)) => is_in(within, exceptions, input))
  expect_flows(report.flows, journeys, (input, _) => is_in(within, exceptions, input))
  expect_flows(report.loops(), started, (_, journey) => journey.outcome is :looped(_))
  expect_flows(report.unmatched(), started, (_, journey) => journey.outcome is :unmatched)
  for ending in report.endings() {
    expect_flows(
      report.reaching(ending),
      started,
      (_, journey) => journey.outcome == :finished(ending),
    )
  }

  table = pick(edit rng, tables).name
  required = some_tests(edit rng, fields)
  excused = report.endings().filter(_ => rng.chance(0.5))
  expect_flows(report.bypassing(table, required, excused), started, (input, journey) => {
    passes_all(required, input)
      and journey.path.all(hop => hop.table != table)
      and excused.all(ending => journey.outcome != :finished(ending))
  })

  for flow in report.flows {
    again = network.trace(start, flow.inputs.within(), flow.inputs.exceptions())
    expect again.flows.map(same => same.path) == [flow.path]
  }
}

test "reports agree with the model" (seed: Int) { expect_agreement(seed) }

test "reports agree with the model on 2,000 fixed networks" {
  set_time_limit(120s)
  for seed in 0..2000 { expect_agreement(seed) }
}

fn comes_back(flow: Flow) -> Bool {
  Set.of(flow.path.map(hop => hop.table)).size < flow.path.size
}

fn fixed_samples() -> List<Sample> {
  List.filled_by(2000, seed => {
    var rng = random.new(seed)
    some_sample(edit rng)
  })
}

test "those networks vary in their fields, and in where they start" {
  samples = fixed_samples()
  for size in 0..=5 {
    expect samples.count(sample => sample.fields.size == size) > 20
  }

  for at in 0..4 {
    expect samples.count(sample => sample.tables.get(at)?.name == sample.start) > 20
  }

  fields = samples.flat_map(sample => sample.fields)
  expect fields.count(field => values_of(field).size == 1) > 100
  for end in [Int.min_value(), Int.max_value()] {
    expect fields.count(field => values_of(field).has(:number(end))) > 100
  }
}

test "those networks have every outcome, and inputs that come back to a table and still finish" {
  flows = fixed_samples()
    .flat_map(sample => Network(sample.fields, sample.tables).trace(sample.start).flows)

  expect flows.count(flow => flow.outcome is :looped(_)) > 100
  expect flows.count(flow => flow.outcome is :unmatched) > 100
  expect flows.count(flow => flow.outcome is :finished(_) and comes_back(flow)) > 20
  expect flows.count(flow => not flow.inputs.exceptions().is_empty()) > 100
}
