// Networks that are large in one way, traced or compared under limits on time and memory. A test
// counts time in steps, so a slow machine makes no difference. Each limit is a few times what the
// work needs, and well below what it would need if it grew a power faster.
import random { Rng }
import tabletrace { Field, Network, Row, Table, Test, Value, among, at_most, between, one_of }
import tasks { Limits }
import /test/shapes { numbered_fields, one_table }

test "a row that takes every input is traced on 100,000 fields" {
  network = one_table(numbered_fields(100_000, 1), [Row { then: :finish("done") }])
  found = tasks.isolated(limits: Limits { memory: 64 << 20 }, () => {
    network.trace("only").flows.map(flow => "{flow}")
  })

  expect found == ["any input: only[0] -> done"]
}

test "a few rows on many fields take memory in step with the fields" {
  var rng = random.new(each(0..12))
  fields = numbered_fields(rng.between(4000, 8000), 1)
  tested = rng.sample(fields, each(2, 4))
  network = one_table(fields, List.filled_by(rng.between(1, 8), _ => Row {
    when: rng.sample(tested, 2).map(field => among(field.name, [rng.below(2)])),
    set: rng.sample(fields, 1).map(field => (field.name, Value.number(rng.below(2)))),
    then: if rng.chance(0.2) { :forward("only") } else { :finish("done") },
  }))

  agrees = tasks.isolated(limits: Limits { memory: 4096 * fields.size }, () => {
    network.trace("only").flows
      .all(flow => { network.run("only", flow.inputs.example()).path == flow.path })
  })

  expect agrees
}

test "addresses that are blocked on a range of ports don't slow down each port's row" {
  blocked = List.filled_by(1000, i => Row {
    when: [among("f0", [2 * i]), between("f1", 0, 9999)],
    then: :finish("blocked"),
  })

  ports = List.filled_by(1000, port => Row { when: [among("f1", [port])], then: :finish("open") })
  network = one_table(numbered_fields(2, 65_535), blocked + ports)
  count = tasks.isolated(limits: Limits { cpu: :total(2s) }, () => network.trace("only").flows.size)
  expect count == 2001
}

type Width = single | narrow | nearly_all | whole

fn some_test(edit rng: Rng, field: Str, width: Width) -> Test {
  value = rng.between(1, 1_000_000)
  match width {
    :single => among(field, [value])
    :narrow => between(field, value, value + 9)
    :nearly_all => among(field, [2_000_000 - value]).negated()
    :whole => at_most(field, 2_000_000 + value)
  }
}

test "a set with many gaps costs no more for each of many exceptions than a plain range does" {
  var rng = random.new(1)
  widths: List<Width> = [each(Width.all), each(Width.all), each(Width.all)]

  // A single or narrow test never passes 0, so with one of those the least input is easy to find.
  if widths.all(width => width is :nearly_all | :whole) { return }
  gaps = List.filled_by(4000, _ => rng.between(1, 1_000_000))
  exceptions = List.filled_by(4000, _ => {
    List.filled_by(3, field => some_test(edit rng, "f{field}", widths[field]))
  })

  network = one_table(numbered_fields(3, 2_000_000), [Row { then: :finish("done") }])
  sizes = tasks.isolated(limits: Limits { cpu: :total(100ms) }, () => {
    network.trace("only", [among("f0", gaps).negated()], exceptions).flows
      .map(flow => "{flow}".size)
  })

  expect sizes.size == 1
}

fn numbered_names(count: Size) -> List<Text> { List.filled_by(count, i => "n{i}") }

test "a table with a row for each of 5,000 names is quick to print" {
  names = numbered_names(5000)
  rows = names.map(name => Row { when: [one_of("town", [name])], then: :finish("done") })
  report = one_table([Field.choice("town", names)], rows).trace("only")
  printed = tasks.isolated(limits: Limits { cpu: :total(50ms) }, () => {
    report.flows.map(flow => "{flow.inputs}")
  })

  expect printed == names.map(name => "town is {name}")
}

// Passes a few of the names, or all but a few.
fn some_names(edit rng: Rng, field: Str, names: [Text]) -> Test {
  few = one_of(field, List.filled_by(rng.between(1, 3), _ => names[rng.below(names.size)]))
  if rng.chance(0.5) { few.negated() } else { few }
}

test "describing a region takes no memory for the names that it doesn't list" {
  var rng = random.new(each(0..8))
  names = numbered_names(20_000)
  rows = List.filled_by(4, _ => Row {
    when: [some_names(edit rng, "from", names), some_names(edit rng, "to", names)],
    then: :finish("done"),
  })

  report = one_table([Field.choice("from", names), Field.choice("to", names)], rows).trace("only")
  sizes = tasks.isolated(limits: Limits { memory: 128 << 10 }, () => {
    report.flows.map(flow => "{flow.inputs}".size)
  })

  expect sizes.all(size => size < 1000)
}

test "versions that give one of 20,000 fields more values are compared in step with the fields" {
  rows: List<Row> = [Row { then: :finish("done") }]
  var fields = numbered_fields(20_000, 1)
  older = one_table(fields, rows)
  fields[7] = Field.number("f7", 0, 2)
  newer = one_table(fields, rows)
  found = tasks.isolated(limits: Limits { cpu: :total(100ms), memory: 64 << 20 }, () => {
    older.compare(newer, "only").changes.map(change => "{change}")
  })

  expect found == ["f7 is 2: added; now only[0] -> done"]
}

// Each table has a row for each value of its own field, and forwards all of them to the next.
fn stages(count: Size, width: Size, last_ending: Str) -> Network {
  tables = List.filled_by(count, stage => {
    rows = List.filled_by(width, value => Row {
      when: [among("f{stage}", [value])],
      then: if stage + 1 < count { :forward("t{stage + 1}") } else { :finish(last_ending) },
    })

    Table { name: "t{stage}", rows }
  })

  Network(numbered_fields(count, width - 1), tables)
}

test "versions with 4,096 flows each are compared without trying every pair of flows" {
  older = stages(6, 4, "kept")
  newer = stages(6, 4, "lost")
  count = tasks.isolated(limits: Limits { cpu: :total(300ms) }, () => {
    older.compare(newer, "t0").changes.size
  })

  expect count == 4096
}

test "usual values for 20,000 fields take time in step with the fields" {
  fields = numbered_fields(20_000, 9)
  within = fields.map(field => at_most(field.name, 5))
  report = one_table(fields, []).trace("only", within, [[among("f7", [5]), among("f9", [5])]])
  value = Value.number(each(5, 9))
  usual = Map.of(fields, field => (field.name, value))
  example = tasks.isolated(limits: Limits { cpu: :total(100ms) }, () => {
    report.flows[0].inputs.example_near(usual)
  })

  expect example.all((name, found) => found == :number(if name == "f9" { 4 } else { 5 }))
}

test "the nearest number is found beyond a wide gap that only 2,000 exceptions make between them" {
  width = 1 << 40
  exceptions = List.filled_by(2000, i => {
    tests: List<Test> = [among("f0", [i % 2]), between("f1", i / 2 * width, (i / 2 + 1) * width)]
    tests
  })

  fields = [Field.number("f0", 0, 1), Field.number("f1", Int.min_value(), Int.max_value())]
  report = one_table(fields, []).trace("only", [], exceptions)
  (usual, nearest) = each((500 * width, -1), (500 * width + 1, 1000 * width + 1))
  example = tasks.isolated(limits: Limits { cpu: :total(300ms) }, () => {
    report.flows[0].inputs.example_near(Map.of_pairs([("f1", Value.number(usual))]))
  })

  expect example["f1"] == :number(nearest)
}
