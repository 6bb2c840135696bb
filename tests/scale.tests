// Networks that are large in one way, traced under limits on time and memory. Each limit is many
// times what the work needs, and far below what it would need if it grew a power faster.
import tabletrace { Field, Network, Row, Table }
import tasks { Limits }

fn numbered_fields(count: Size, high: Int) -> List<Field> {
  List.filled_by(count, i => Field.number("f{i}", 0, high))
}

fn one_table(fields: [Field], take rows: List<Row>) -> Network {
  Network(fields, [Table { name: "only", rows }])
}

test "a row that takes every input is traced on 100,000 fields" {
  network = one_table(numbered_fields(100_000, 1), [Row { then: :finish("done") }])
  found = tasks.isolated(limits: Limits { memory: 64 << 20 }, () => {
    network.trace("only").flows.map(flow => "{flow}")
  })

  expect found == ["any input: only[0] -> done"]
}
