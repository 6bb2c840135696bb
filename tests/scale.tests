// Networks that are large in one way, traced under limits on time and memory. A test counts time in
// steps, so a slow machine makes no difference. Each limit is a few times what the work needs, and
// well below what it would need if it grew a power faster.
import random
import tabletrace { Field, Network, Row, Table, Value, among, between }
import tasks { Limits }

fn numbered_fields(count: Size, high: Int) -> List<Field> {
  List.filled_by(count, i => Field.number("f{i}", 0, high))
}

fn one_table(fields: [Field], take rows: List<Row>) -> Network {
  Network(fields, [Table { name: "only", rows }])
}

test "a row that takes every input is traced on 100,000 fields" {
  network = one_table(numbered_fields(100_000, 1), [Row { then: :finish("done") }])
  found = tasks.isolated(limits: Limits { memory: 64 << 20 }, () => {
    network.trace("only").flows.map(flow => "{flow}")
  })

  expect found == ["any input: only[0] -> done"]
}

test "a few rows on many fields take memory in step with the fields" {
  var rng = random.new(each(0..12))
  fields = numbered_fields(rng.between(4000, 8000), 1)
  tested = rng.sample(fields, each(2, 4))
  network = one_table(fields, List.filled_by(rng.between(1, 8), _ => Row {
    when: rng.sample(tested, 2).map(field => among(field.name, [rng.below(2)])),
    set: rng.sample(fields, 1).map(field => (field.name, Value.number(rng.below(2)))),
    then: if rng.chance(0.2) { :forward("only") } else { :finish("done") },
  }))

  agrees = tasks.isolated(limits: Limits { memory: 4096 * fields.size }, () => {
    network.trace("only").flows
      .all(flow => { network.run("only", flow.inputs.example()).path == flow.path })
  })

  expect agrees
}

test "addresses that are blocked on a range of ports don't slow down each port's row" {
  blocked = List.filled_by(1000, i => Row {
    when: [among("f0", [2 * i]), between("f1", 0, 9999)],
    then: :finish("blocked"),
  })

  ports = List.filled_by(1000, port => Row { when: [among("f1", [port])], then: :finish("open") })
  network = one_table(numbered_fields(2, 65_535), blocked + ports)
  count = tasks.isolated(limits: Limits { cpu: :total(2s) }, () => network.trace("only").flows.size)
  expect count == 2001
}
