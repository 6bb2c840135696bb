// Times traces of large networks of several shapes, a comparison of two, and examples with usual
// values. It checks every example by running it.
import random { Rng }
import tabletrace { Action, Change, Field, Hop, Network, Row, Table, Test, Value, among, between }
import ./shapes { numbered_fields, one_table }
import ./timing { Stopwatch }

// Each table forwards to the next, and the last one finishes.
fn onward(table: Int, table_count: Int) -> Action {
  if table + 1 < table_count { :forward("t{table + 1}") } else { :finish("done") }
}

fn some_prefix(edit rng: Rng, field: Str, fewest_bits: Int, most_bits: Int) -> Test {
  size = 1 << (32 - rng.between(fewest_bits, most_bits))
  low = rng.below((1 << 32) / size) * size
  between(field, low, low + size - 1)
}

// One table of address prefixes.
fn router(row_count: Size) -> Network {
  var rng = random.new(1)
  rows = List.filled_by(row_count, i => {
    Row { when: [some_prefix(edit rng, "f0", 16, 28)], then: :finish("port {i % 48}") }
  })

  one_table(numbered_fields(1, (1 << 32) - 1), rows)
}

// Tables that test a source, a destination and a port. Half of the rows drop what they match.
fn firewalls(table_count: Size, row_count: Size) -> Network {
  var rng = random.new(2)
  tables = List.filled_by(table_count, table => {
    rows = List.filled_by(row_count, i => {
      var when = List<Test>()
      if rng.chance(0.9) { when.push(some_prefix(edit rng, "f0", 6, 20)) }
      if when.is_empty() or rng.chance(0.9) { when.push(some_prefix(edit rng, "f1", 6, 20)) }
      if rng.chance(0.8) { when.push(among("f2", [rng.below(40), rng.below(40)])) }
      Row { when, then: if i % 2 == 0 { :finish("dropped") } else { onward(table, table_count) } }
    })

    Table { name: "t{table}", rows: rows + [Row { then: onward(table, table_count) }] }
  })

  Network(numbered_fields(3, (1 << 32) - 1), tables)
}

// Rows that test any three of twelve small fields, set another, and may forward to any table.
fn teams(table_count: Size, row_count: Size) -> Network {
  var rng = random.new(3)
  fields = numbered_fields(12, 7)
  tables = List.filled_by(table_count, table => {
    rows = List.filled_by(row_count, _ => Row {
      when: rng.sample(fields, 3).map(field => among(field.name, [rng.below(8), rng.below(8)])),
      set: [("f{rng.below(12)}", :number(rng.below(8)))],
      then: if rng.chance(0.2) { :forward("t{rng.below(table_count)}") } else { :finish("done") },
    })

    Table { name: "t{table}", rows }
  })

  Network(fields, tables)
}

// A row for each pair of values, in order, so that every row takes the least input that's left.
fn grid(side: Size) -> Network {
  rows = List.filled_by(side * side, i => {
    Row { when: [among("f0", [i / side]), among("f1", [i % side])], then: :finish("done") }
  })

  one_table(numbered_fields(2, side - 1), rows)
}

fn chain(table_count: Size) -> Network {
  Network(
    numbered_fields(1, 9),
    List.filled_by(table_count, table => {
      Table { name: "t{table}", rows: [Row { then: onward(table, table_count) }] }
    }),
  )
}

// One table that counts up in binary, and loops only after it has been through every value.
fn counter(bits: Size) -> Network {
  rows = List.filled_by(bits + 1, bit => {
    var row = Row { set: List.filled_by(bit, i => ("f{i}", :number(0))), then: :forward("only") }
    if bit < bits {
      row.when.push(among("f{bit}", [0]))
      row.set.push(("f{bit}", :number(1)))
    }

    row
  })

  one_table(numbered_fields(bits, 1), rows)
}

// Traces from the network's first table.
fn measure(shape: Str, network: Network, within: [Test] = []) {
  start = network.declared_tables[0].name
  watch = Stopwatch.start(shape)
  report = network.trace(start, within)
  watch.stop("{report.flows.size} flows")
  for flow in report.flows {
    journey = network.run(start, flow.inputs.example())
    if journey.path != flow.path or journey.outcome != flow.outcome { fail watch.wrong("{flow}") }
  }
}

// Gives the second firewall a new first row, which drops one port.
fn measure_dropped_port() {
  older = firewalls(3, 2000)
  var tables = copy older.declared_tables
  tables[1].rows.insert(0, Row { when: [among("f2", [7])], then: :finish("dropped") })
  newer = Network(numbered_fields(3, (1 << 32) - 1), tables)

  watch = Stopwatch.start("a new row in 3 firewalls of 2,000 rows", 60s)
  changes = older.compare(newer, "t0").changes
  watch.stop("{changes.size} changes")
  if changes.is_empty() { fail watch.wrong("no changes") }
  for change in changes {
    if not is_dropped_port(change, older, newer) { fail watch.wrong("{change}") }
  }
}

fn is_dropped_port(change: Change, older: Network, newer: Network) -> Bool {
  before = change.before else return false
  after = change.after else return false
  example = change.inputs.example()
  change.inputs.within().has(among("f2", [7]))
    and after.path.last() == Hop { table: "t1", row: 0 }
    and after.outcome == :finished("dropped")
    and older.run("t0", example).path == before.path
    and newer.run("t0", example).path == after.path
}

fn measure_usual_port(port_number: Int) {
  network = firewalls(3, 2000)
  flows = network.trace("t0").flows
  usual: Map<Text, Value> = Map.of_pairs([("f2", Value.number(port_number))])

  watch = Stopwatch.start("a usual port of {port_number} in 3 firewalls of 2,000 rows", 60s)
  examples = flows.map(flow => flow.inputs.example_near(usual))
  watch.stop("{examples.size} examples")
  if examples.size != 44_563 { fail watch.wrong("{examples.size} examples") }
  for at, flow in flows {
    if network.run("t0", examples[at]).path != flow.path { fail watch.wrong("{flow}") }
  }
}

fn main() {
  measure("a router of 10,000 prefixes", router(10_000))
  measure("a firewall of 5,000 rows", firewalls(1, 5000))
  measure("3 firewalls of 2,000 rows", firewalls(3, 2000))
  measure("5 tables of 200 rows on 12 fields", teams(5, 200))
  measure("a grid of 100 by 100 rows", grid(100))
  measure("a chain of 5,000 tables", chain(5000))
  measure("a loop of 4,096 hops", counter(12), List.filled_by(12, i => among("f{i}", [0])))
  measure_dropped_port()
  measure_usual_port(443)
}
