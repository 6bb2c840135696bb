// Networks that are large in one way, traced under limits on time and memory. Each limit is many
// times what the work needs, and far below what it would need if it grew a power faster.
import random
import tabletrace { Field, Network, Row, Table, Value, among }
import tasks { Limits }

fn numbered_fields(count: Size, high: Int) -> List<Field> {
  List.filled_by(count, i => Field.number("f{i}", 0, high))
}

fn one_table(fields: [Field], take rows: List<Row>) -> Network {
  Network(fields, [Table { name: "only", rows }])
}

test "a row that takes every input is traced on 100,000 fields" {
  network = one_table(numbered_fields(100_000, 1), [Row { then: :finish("done") }])
  found = tasks.isolated(limits: Limits { memory: 64 << 20 }, () => {
    network.trace("only").flows.map(flow => "{flow}")
  })

  expect found == ["any input: only[0] -> done"]
}

test "a few rows on many fields take memory in step with the fields" {
  var rng = random.new(each(0..12))
  fields = numbered_fields(rng.between(4000, 8000), 1)
  tested = rng.sample(fields, each(2, 4))
  network = one_table(fields, List.filled_by(rng.between(1, 8), _ => Row {
    when: rng.sample(tested, 2).map(field => among(field.name, [rng.below(2)])),
    set: rng.sample(fields, 1).map(field => (field.name, Value.number(rng.below(2)))),
    then: if rng.chance(0.2) { :forward("only") } else { :finish("done") },
  }))

  agrees = tasks.isolated(limits: Limits { memory: 4096 * fields.size }, () => {
    network.trace("only").flows
      .all(flow => { network.run("only", flow.inputs.example()).path == flow.path })
  })

  expect agrees
}
