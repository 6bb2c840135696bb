// Times traces and comparisons in which thousands of flows each meet thousands of rows that none of
// their inputs can match. Each has to give the right answer in 10 seconds.
import tabletrace {
  Action, Field, Network, Problem, Row, Table, Test, Value, among, at_most, between,
}
import ./shapes { one_table }
import ./timing { Stopwatch }

fn measure(shape: Str, is_right: fn() -> Bool fails Problem) {
  watch = Stopwatch.start(shape, 10s)
  if not is_right() {
    fail watch.wrong("the flows or changes aren't the expected ones")
  }

  watch.stop("right")
}

fn with_last_ending(rows: [Row], ending: Str) -> List<Row> {
  rows[..rows.size - 1] + [Row { ..rows[rows.size - 1], then: :finish(ending) }]
}

// Whether the only change is one of outcome, with this example, for the inputs that these tests
// select.
fn changes_only(
  fields: [Field],
  before: [Row],
  after: [Row],
  within: [Test],
  exceptions: [List<Test>],
  example: [Int],
) -> Bool {
  [change] =
    one_table(fields, before).compare(one_table(fields, after), "only").changes else return false
  (found, left_out) = (change.inputs.within(), change.inputs.exceptions())
  least = change.inputs.example()
  change.kinds == [:outcome]
    and fields.map(field => least[field.name]) == example.map(n => Value.number(n))
    and is_subset(fields, found, left_out, within, exceptions)
    and is_subset(fields, within, exceptions, found, left_out)
}

// Whether every input that the first tests select is selected by the second too.
fn is_subset(
  fields: [Field],
  within: [Test],
  exceptions: [List<Test>],
  other_within: [Test],
  other_exceptions: [List<Test>],
) -> Bool {
  rows = other_exceptions.map(when => Row { when, then: :finish("outside") })
    + [Row { when: other_within, then: :finish("inside") }]

  one_table(fields, rows)
    .trace("only", within, exceptions).flows
    .all(flow => flow.outcome == :finished("inside"))
}

fn size_class(most: Int) -> List<Test> { [at_most("length", most), at_most("width", most)] }

fn finds_held_class() -> Bool {
  fields = ["length", "width"].map(name => Field.number(name, 0, 100_000))
  rows = List.filled_by(1000, i => Row { when: size_class(10 * (i + 1)), then: :finish("sent") })
  changes_only(
    fields,
    rows,
    with_last_ending(rows, "held"),
    size_class(10_000),
    [size_class(9990)],
    [0, 9991],
  )
}

fn packet_fields() -> List<Field> {
  ["source", "dest", "port"].map(name => Field.number(name, 0, 65_535))
}

fn blocks() -> List<Row> {
  List.filled_by(2000, i => Row {
    when: [among("source", [i]), among("port", [22])],
    then: :finish("dropped"),
  })
}

fn firewall(then: Action) -> List<Row> {
  blocks() + List.filled_by(2000, i => Row { when: [among("dest", [i])], then })
}

fn finds_dropped_route() -> Bool {
  rows = firewall(:finish("sent"))
  blocked: List<Test> = [between("source", 0, 1999), among("port", [22])]
  changes_only(
    packet_fields(),
    rows,
    with_last_ending(rows, "dropped"),
    [among("dest", [1999])],
    [blocked],
    [0, 1999, 0],
  )
}

fn finds_new_first_row() -> Bool {
  rows = firewall(:finish("sent"))
  when: List<Test> = [among("source", [60_000]), among("dest", [7])]
  changes_only(
    packet_fields(),
    rows,
    [Row { when, then: :finish("dropped") }] + rows,
    when,
    [],
    [60_000, 7, 0],
  )
}

fn passes_repeated_blocks(take repeated: List<Row>) -> Bool {
  tables: List<Table> = [
    Table { name: "t", rows: firewall(:forward("u")) },
    Table { name: "u", rows: repeated + [Row { then: :finish("sent") }] },
  ]

  dropped = List.filled_by(2000, i => "[t[{i}]] dropped")
  sent = List.filled_by(2000, i => "[t[{2000 + i}], u[2000]] sent")
  found = Network(packet_fields(), tables).trace("t").flows.map(flow => {
    if flow.outcome is :finished(ending) {
      "{flow.path} {ending}"
    } else {
      "{flow.path} {flow.outcome}"
    }
  })

  found == dropped + sent + ["[t] unmatched"]
}

fn main() {
  measure("an edit of the last of 1,000 size classes", finds_held_class)
  measure("an edit of the last of 2,000 routes, after 2,000 blocks", finds_dropped_route)
  measure("a new row before 2,000 blocks and 2,000 routes", finds_new_first_row)
  measure("a second table with the same 2,000 blocks", () => passes_repeated_blocks(blocks()))
  measure("a second table with them in reverse", () => passes_repeated_blocks(blocks().reversed()))
}
