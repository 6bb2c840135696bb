// Price lists, where each kind of item is priced by measures of its own. They're easy once the kind
// is known, so they have to be quick wherever it's declared. A test counts time in steps, so a slow
// machine makes no difference.
import random { Rng }
import tabletrace { Field, Hop, Input, Network, Row, Table, Value, between, one_of }
import tasks { Limits }

fn kind_names(count: Size) -> List<Text> { List.filled_by(count, i => "k{i}") }

// Each kind has 20 bands of one measure. Nothing forwards to the audit table.
fn price_list(count: Size, kind_position: Int, unpriced: [Text] = []) -> Network {
  var fields = List.filled_by(count, i => Field.number("x{i}", 0, 1999))
  fields.insert(kind_position, Field.choice("kind", kind_names(count) + unpriced))
  rows = List.filled_by(20 * count, row => {
    (i, j) = (row / 20, row % 20)
    Row {
      when: [one_of("kind", ["k{i}"]), between("x{i}", 100 * j, 100 * j + 99)],
      then: :finish("priced"),
    }
  })

  Network(fields, [Table { name: "prices", rows }, Table { name: "audit", rows: [] }])
}

test "a price list is traced quickly, wherever its kind is declared" {
  count: Size = each(7, 30)
  network = price_list(count, each(count, 0, 3))
  flows = tasks.isolated(limits: Limits { cpu: :total(500ms) }, () => network.trace("prices").flows)
  expect flows.size == 20 * count
  for row, flow in flows {
    expect flow.path == [Hop { table: "prices", row }] and flow.outcome == :finished("priced")
  }

  var example = Input()
  for i in 0..count { example["x{i}"] = :number(0) }
  example["kind"] = :name("k{count - 1}")
  example["x{count - 1}"] = :number(1900)
  expect flows[flows.size - 1].inputs.example() == example
}

test "a price list's bypasses are found quickly, for every kind that has a price" {
  report = price_list(7, each(7, 0, 3), unpriced: ["other"]).trace("prices")
  expect report.flows.size == 141
  expect "{report.flows[140]}".ends_with("prices, where no row matches")
  expect report.flows[140].inputs.example()["kind"] == :name("other")

  bypasses = tasks.isolated(limits: Limits { cpu: :total(100ms) }, () => {
    report.bypassing("audit", within: [one_of("kind", ["other"]).negated()])
  })

  expect bypasses.map(flow => flow.path) == report.flows[..140].map(flow => flow.path)
}

// The inputs whose listed fields are each in a range, from a low value to a high one.
type Cell = List<(Text, Int, Int)>

// Cells that cover every input once. A kind, and perhaps a zone, says which one or two measures
// count, and each of those has four bands.
fn some_cells(edit rng: Rng) -> (List<Field>, List<Cell>) {
  (kinds, zones, widest) = (rng.between(8, 12), rng.between(1, 2), rng.between(1, 2))
  var fields: List<Field> = [Field.number("kind", 0, kinds - 1), Field.number("zone", 0, zones - 1)]
  var cells = List<Cell>()
  for kind in 0..kinds {
    for zone in 0..zones {
      var bands: List<Cell> = [[("kind", kind, kind), ("zone", zone, zone)]]
      for _ in 0..rng.between(1, widest) {
        measure = "x{fields.size}"
        fields.push(Field.number(measure, 0, 399))
        bands =
          bands.flat_map(cell => List.filled_by(4, j => cell + [(measure, 100 * j, 100 * j + 99)]))
      }

      cells.append(bands)
    }
  }

  (fields, cells)
}

fn least_of(cell: Cell, fields: [Field]) -> List<Int> {
  fields.map(field => cell.first_where(((name, _, _)) => name == field.name)?.1 else 0)
}

fn input_of(numbers: [Int], fields: [Field]) -> Input {
  Map.of_pairs(List.filled_by(fields.size, at => (fields[at].name, Value.number(numbers[at]))))
}

fn has_early_kind(cell: Cell) -> Bool { cell[0].1 <= 6 }

test "any price list is quick in any order of its fields and rows, and has the least examples" {
  var rng = random.new(each(0..24))
  var (fields, cells) = some_cells(edit rng)
  if rng.chance(0.5) { fields.reverse() } else { rng.shuffle(edit fields) }
  if rng.chance(0.5) { rng.shuffle(edit cells) }
  gaps = List.filled_by(rng.below(4), _ => cells.remove(rng.below(cells.size)))
  rows = cells.map(cell => Row {
    when: cell.map(((name, low, high)) => between(name, low, high)),
    then: :finish("priced"),
  })

  network = Network(fields, [Table { name: "prices", rows }, Table { name: "audit", rows: [] }])
  var least = cells.map(cell => least_of(cell, fields))
  if gaps.map(cell => least_of(cell, fields)).min() is some(gap) { least.push(gap) }
  examples = least.map(numbers => input_of(numbers, fields))
  tasks.isolated(limits: Limits { cpu: :total(300ms) }, () => {
    report = network.trace("prices")
    expect report.flows.map(flow => flow.inputs.example()) == examples
    expect network.compare(network, "prices").changes.is_empty()
    for at, flow in report.flows {
      usual: Input = Map.of_pairs([("kind", examples[at]["kind"])])
      expect flow.inputs.example_near(usual) == examples[at]
    }

    bypasses = report.bypassing("audit", within: [between("kind", 0, 6)])
    expect bypasses.size == cells.count(has_early_kind) + Int(gaps.any(has_early_kind))
  })
}
