// Price lists, where each kind of item is priced by measures of its own. They're easy once the kind
// is known, so they have to be quick wherever it's declared. A test counts time in steps, so a slow
// machine makes no difference.
import tabletrace { Field, Hop, Input, Network, Row, Table, between, one_of }
import tasks { Limits }

fn kind_names(count: Size) -> List<Text> { List.filled_by(count, i => "k{i}") }

// Each kind has 20 bands of one measure. Nothing forwards to the audit table.
fn price_list(count: Size, kind_position: Int, unpriced: [Text] = []) -> Network {
  var fields = List.filled_by(count, i => Field.number("x{i}", 0, 1999))
  fields.insert(kind_position, Field.choice("kind", kind_names(count) + unpriced))
  rows = List.filled_by(20 * count, row => {
    (i, j) = (row / 20, row % 20)
    Row {
      when: [one_of("kind", ["k{i}"]), between("x{i}", 100 * j, 100 * j + 99)],
      then: :finish("priced"),
    }
  })

  Network(fields, [Table { name: "prices", rows }, Table { name: "audit", rows: [] }])
}

test "a price list is traced quickly, wherever its kind is declared" {
  count: Size = each(7, 30)
  network = price_list(count, each(count, 0, 3))
  flows = tasks.isolated(limits: Limits { cpu: :total(100ms) }, () => network.trace("prices").flows)
  expect flows.size == 20 * count
  for row, flow in flows {
    expect flow.path == [Hop { table: "prices", row }] and flow.outcome == :finished("priced")
  }

  var example = Input()
  for i in 0..count { example["x{i}"] = :number(0) }
  example["kind"] = :name("k{count - 1}")
  example["x{count - 1}"] = :number(1900)
  expect flows[flows.size - 1].inputs.example() == example
}

test "a price list's bypasses are found quickly, for every kind that has a price" {
  report = price_list(7, each(7, 0, 3), unpriced: ["other"]).trace("prices")
  expect report.flows.size == 141
  expect "{report.flows[140]}".ends_with("prices, where no row matches")
  expect report.flows[140].inputs.example()["kind"] == :name("other")

  bypasses = tasks.isolated(limits: Limits { cpu: :total(100ms) }, () => {
    report.bypassing("audit", within: [one_of("kind", ["other"]).negated()])
  })

  expect bypasses.map(flow => flow.path) == report.flows[..140].map(flow => flow.path)
}
