// Networks in which many flows each meet many rows that their exceptions hide. That should cost the
// flows times the rows, and the limits are well below what it would if the exceptions counted too.
import random { Rng }
import tabletrace { Field, Hop, Network, Row, Table, Test, among, at_least, at_most, between }
import tasks { Limits }

const row_count = 400

fn fields() -> List<Field> { ["a", "b", "c"].map(name => Field.number(name, 0, 100_000)) }

// A nested row covers all that came before it.
type Shape = listed | grid | nested_up | nested_down

// None of these tests c, or hides a later one.
fn block(shape: Shape, i: Int) -> List<Test> {
  match shape {
    :listed => [between("a", 10 * i, 10 * i + 9), between("b", 20, 29)]
    :grid => [
      between("a", i / 20 * 10, i / 20 * 10 + 9),
      between("b", i % 20 * 10, i % 20 * 10 + 9),
    ]
    :nested_up => [at_most("a", 10 * i + 9), at_most("b", 10 * i + 9)]
    :nested_down => [at_least("a", 90_000 - 10 * i), at_least("b", 90_000 - 10 * i)]
  }
}

fn dropping(take when: List<Test>) -> Row { Row { when, then: :finish("dropped") } }

// The blocks, and then a route for each value of c.
fn firewall(shape: Shape, route_count: Size) -> List<Row> {
  List.filled_by(row_count, i => dropping(block(shape, i)))
    + List.filled_by(route_count, i => Row { when: [among("c", [i])], then: :forward("second") })
}

fn network(take first: List<Row>, second: [Row]) -> Network {
  last: List<Row> = [Row { then: :finish("sent") }]
  Network(fields(), [
    Table { name: "first", rows: first },
    Table { name: "second", rows: second + last },
  ])
}

// How another team might write the same blocks.
type Copying = same | tests_reversed | narrower | joined

fn copied(edit rng: Rng, shape: Shape, copying: Copying, i: Int) -> List<Test> {
  match copying {
    :same => block(shape, i)
    :tests_reversed => block(shape, i).reversed()
    :narrower =>
      [among("a", [rng.below(4000)]).negated()] + block(shape, i) + [at_most("c", 5000 + i)]
    :joined => match shape {
      :listed => [between("a", i / 2 * 20, i / 2 * 20 + 19), between("b", 20, 29)]
      :grid => [block(shape, i)[0], between("b", i % 10 * 20, i % 10 * 20 + 19)]
      :nested_up | :nested_down => block(shape, min(i + 1, row_count - 1))
    }
  }
}

test "a second table's blocks are quickly passed over, however it writes and orders them" {
  var rng = random.new(1)
  (shape, copying) = (each(Shape.all), each(Copying.all))
  var repeated = List.filled_by(row_count, i => dropping(copied(edit rng, shape, copying, i)))
  rng.shuffle(edit repeated)
  both = network(firewall(shape, row_count), repeated)
  paths = tasks.isolated(limits: Limits { cpu: :total(2s) }, () => {
    both.trace("first").reaching("sent").map(flow => flow.path)
  })

  expect paths == List.filled_by(row_count, i => {
    path: List<Hop> = [
      Hop { table: "first", row: row_count + i },
      Hop { table: "second", row: row_count },
    ]
    path
  })
}

test "an edit of any one row is quickly compared, whatever the rows before it" {
  var rng = random.new(each(0..2))
  rows = firewall(each(Shape.all), each(0, row_count))
  at = rng.below(rows.size)
  var edited = copy rows
  edited[at].then = :finish("held")
  (older, newer) = (network(rows, []), network(edited, []))
  changes =
    tasks.isolated(limits: Limits { cpu: :total(2s) }, () => older.compare(newer, "first").changes)
  expect changes.map(change => change.after?.path else []) == [[Hop { table: "first", row: at }]]
  expect changes[0].inputs.example() == older.trace("first").flows[at].inputs.example()
}

test "usual values are quickly found for each of many nested rows" {
  flows = network(firewall(each(:nested_up, :nested_down), 0), []).trace("first").flows
  examples = tasks.isolated(limits: Limits { cpu: :total(500ms) }, () => {
    flows.map(flow => flow.inputs.example_near(Map.of_pairs([("c", :number(5))])))
  })

  for at, flow in flows {
    var expected = flow.inputs.example()
    expected["c"] = :number(5)
    expect examples[at] == expected
  }
}

test "a row that a hundred blocks hide between them costs each flow one pass over those" {
  wide =
    List.filled_by(20, i => dropping([between("a", 100 * i, 100 * i + 999), between("b", 20, 29)]))
  both = network(firewall(:listed, 100), wide)
  count = tasks.isolated(
    limits: Limits { cpu: :total(500ms) },
    () => both.trace("first").reaching("sent").size,
  )
  expect count == 100
}
