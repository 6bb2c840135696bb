// Compares the package, as its users see it, with a model that follows each input by itself. The
// model is written from SPEC.md, works on names, and calls nothing of the package's.
import random { Rng }
import tabletrace {
  Field, Flow, Hop, Input, Journey, Network, Range, Row, Table, Test, Value, Values,
}

const colors: List<Text> = ["red", "green", "blue"]
const table_names: List<Text> = ["a", "b", "c", "d"]
const ending_names: List<Text> = ["kept", "dropped"]

fn passes(test: Test, input: Input) -> Bool {
  is_listed = match (test.values, input.get(test.field)) {
    (:numbers(ranges), some(:number(n))) => ranges.any(range => range.low <= n <= range.high)
    (:names(names), some(:name(name))) => names.has(name)
    else => panic("a test suits its field")
  }

  is_listed != test.is_negated
}

fn passes_all(tests: [Test], input: Input) -> Bool { tests.all(test => passes(test, input)) }

fn is_in(within: [Test], exceptions: [List<Test>], input: Input) -> Bool {
  passes_all(within, input) and not exceptions.any(tests => passes_all(tests, input))
}

fn model_journey(tables: [Table], start: Str, input: Input) -> Journey {
  var path = List<Hop>(), visits = List<(Text, Input)>(), name = Text(start), fields = copy input
  loop {
    if visits.find((name, fields)) is some(at) {
      return Journey { path, outcome: :looped(at), fields }
    }

    visits.push((name, fields))
    table = tables.first_where(table => table.name == name) else panic("the table exists")
    row = table.rows.find_where(row => passes_all(row.when, fields))
    path.push(Hop { table: name, row })
    at = row else return Journey { path, outcome: :unmatched, fields }
    for (field, value) in table.rows[at].set { fields[field] = value }
    match table.rows[at].then {
      :forward(next) => name = next
      :finish(ending) => return Journey { path, outcome: :finished(ending), fields }
    }
  }
}

// One field has negative values, and another has a gap.
fn fields() -> List<Field> {
  [
    Field.number("x", -2, 1),
    Field.choice("color", colors),
    Field { name: "y", values: :numbers([Range { low: 0, high: 1 }, Range { low: 3, high: 4 }]) },
  ]
}

fn values_of(field: Str) -> List<Value> {
  match field {
    "x" => [-2, -1, 0, 1].map(n => Value.number(n))
    "y" => [0, 1, 3, 4].map(n => Value.number(n))
    else => colors.map(color => Value.name(color))
  }
}

// These are in order, with the least first.
fn all_inputs() -> List<Input> {
  values_of("x").flat_map(x => values_of("color").flat_map(color => values_of("y")
    .map(y => { Input.of_pairs([("x", x), ("color", color), ("y", y)]) })))
}

fn pick<T: Copy>(edit rng: Rng, items: [T]) -> T { items[rng.below(items.size)] }

fn some_tests(edit rng: Rng) -> List<Test> {
  List.filled_by(rng.below(4), _ => {
    field = pick(edit rng, fields()).name
    values: Values = if field == "color" {
      :names(rng.sample(colors, 1 + rng.below(2)))
    } else {
      :numbers(List.filled_by(1 + rng.below(2), _ => {
        low = rng.below(6) - if field == "x" { 3 } else { 1 }
        Range { low, high: low + rng.below(3) }
      }))
    }

    Test { field, values, is_negated: rng.chance(0.4) }
  })
}

// Most rows forward, so that many inputs come back to a table.
fn some_tables(edit rng: Rng) -> List<Table> {
  table_names.map(name => Table {
    name,
    rows: List.filled_by(rng.below(7), _ => Row {
      when: some_tests(edit rng),
      set: rng.sample(fields(), rng.below(3))
        .map(field => (field.name, pick(edit rng, values_of(field.name)))),
      then: if rng.chance(0.8) {
        :forward(pick(edit rng, table_names))
      } else {
        :finish(pick(edit rng, ending_names))
      },
    }),
  })
}

// Expects the flows to have each wanted input once, with its journey, and to have no other input.
fn expect_flows(
  flows: [Flow],
  journeys: [(Input, Journey)],
  is_wanted: fn(Input, Journey) -> Bool,
) {
  var members = flows.map(_ => List<Input>())
  descriptions = flows.map(flow => (flow.inputs.within(), flow.inputs.exceptions()))
  for (input, journey) in journeys {
    expect flows.count(flow => flow.inputs.has(input)) == Int(is_wanted(input, journey))
    for at, flow in flows {
      expect flow.inputs.has(input) == is_in(descriptions[at].0, descriptions[at].1, input)
      if not flow.inputs.has(input) { continue }
      members[at].push(input)
      var last_fields = copy input
      for field, value in flow.rewrites { last_fields[field] = value }
      expect Journey { path: flow.path, outcome: flow.outcome, fields: last_fields } == journey
    }
  }

  for at, flow in flows {
    expect members[at].first() == flow.inputs.example()
    expect flows.count(other => other.path == flow.path) == 1
  }
}

fn expect_agreement(seed: Int) {
  var rng = random.new(seed)
  tables = some_tables(edit rng)
  within = if rng.chance(0.3) { some_tests(edit rng) } else { [] }
  exceptions =
    List.filled_by(rng.below(3), _ => some_tests(edit rng)).filter(tests => tests.size > 1)
  network = Network(fields(), tables)
  journeys = all_inputs().map(input => (input, model_journey(tables, "a", input)))
  for (input, journey) in journeys { expect network.run("a", input) == journey }

  report = network.trace("a", within, exceptions)
  started = journeys.filter(((input, _)) => is_in(within, exceptions, input))
  expect_flows(report.flows, journeys, (input, _) => is_in(within, exceptions, input))
  expect_flows(report.loops(), started, (_, journey) => journey.outcome is :looped(_))
  expect_flows(report.unmatched(), started, (_, journey) => journey.outcome is :unmatched)
  for ending in report.endings() {
    expect_flows(
      report.reaching(ending),
      started,
      (_, journey) => journey.outcome == :finished(ending),
    )
  }

  table = pick(edit rng, table_names[1..])
  required = some_tests(edit rng)
  excused = report.endings().filter(_ => rng.chance(0.5))
  expect_flows(report.bypassing(table, required, excused), started, (input, journey) => {
    passes_all(required, input)
      and journey.path.all(hop => hop.table != table)
      and excused.all(ending => journey.outcome != :finished(ending))
  })

  for flow in report.flows {
    again = network.trace("a", flow.inputs.within(), flow.inputs.exceptions())
    expect again.flows.map(same => same.path) == [flow.path]
  }
}

test "reports agree with the model" (seed: Int) { expect_agreement(seed) }

test "reports agree with the model on 2,000 fixed networks" {
  set_time_limit(120s)
  for seed in 0..2000 { expect_agreement(seed) }
}

fn comes_back(flow: Flow) -> Bool {
  Set.of(flow.path.map(hop => hop.table)).size < flow.path.size
}

test "those networks have every outcome, and inputs that come back to a table and still finish" {
  flows = List
    .filled_by(2000, seed => {
      var rng = random.new(seed)
      Network(fields(), some_tables(edit rng)).trace("a").flows
    })
    .flat_map(found => found)

  expect flows.count(flow => flow.outcome is :looped(_)) > 100
  expect flows.count(flow => flow.outcome is :unmatched) > 100
  expect flows.count(flow => flow.outcome is :finished(_) and comes_back(flow)) > 20
  expect flows.count(flow => not flow.inputs.exceptions().is_empty()) > 100
}
