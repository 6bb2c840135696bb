// Compares examples that have usual values with the model.
import random { Rng }
import tabletrace { Field, Input, Network, Region, Table, Test, between, one_of }
import ./generators { pick, some_tests, some_usual, some_versions }
import ./model { all_inputs, fields_of_both, model_example, values_of }

fn has_all(input: Input, usual: Input) -> Bool { usual.all((name, value) => input[name] == value) }

fn expect_examples(edit rng: Rng, fields: [Field], regions: [Region]) {
  inputs = all_inputs(fields)
  for region in regions {
    members = inputs.filter(input => region.has(input))
    for _ in 0..6 {
      usual = some_usual(edit rng, fields)
      expect region.example_near(usual) == model_example(fields, members, usual)
    }
  }
}

test "the examples of flows, bypasses and changes agree with the model on 1,000 fixed edits" {
  set_time_limit(120s)
  for seed in 0..1000 {
    var rng = random.new(seed)
    (older, newer) = some_versions(edit rng)
    network = Network(older.fields, older.tables)
    table = pick(edit rng, older.tables).name
    required = some_tests(edit rng, older.fields)

    report = network.trace(older.start)
    flows = report.flows + report.bypassing(table, required)
    expect_examples(edit rng, older.fields, flows.map(flow => flow.inputs))

    comparison = network.compare(Network(newer.fields, newer.tables), older.start)
    changes = comparison.changes + comparison.newly_bypassing(table, required)
    expect_examples(edit rng, fields_of_both(older, newer), changes.map(change => change.inputs))
  }
}

fn some_side(edit rng: Rng, field: Field) -> Test {
  match pick(edit rng, values_of(field)) {
    :number(middle) => between(field.name, middle - rng.below(3), middle + rng.below(3))
    :name(name) => one_of(field.name, [name])
  }
}

// A few fields, and the region that many exceptions leave of them, if any. Usual values clash there
// far more often than in the networks above.
fn some_tangle(edit rng: Rng) -> (List<Field>, List<Region>) {
  var fields: List<Field> = [
    Field.number("x", -3, 3),
    Field.number("y", 0, 5),
    Field.choice("z", ["red", "green", "blue"]),
  ]

  rng.shuffle(edit fields)
  exceptions = List.filled_by(rng.between(4, 14), _ => {
    rng.sample(fields, rng.between(2, 3)).map(field => some_side(edit rng, field))
  })

  report = Network(fields, [Table { name: "empty", rows: [] }]).trace("empty", [], exceptions)
  (fields, report.flows.map(flow => flow.inputs))
}

fn expect_tangle_agrees(seed: Int) {
  var rng = random.new(seed)
  (fields, regions) = some_tangle(edit rng)
  expect_examples(edit rng, fields, regions)
}

test "the examples of tangled regions agree with the model" (seed: Int) {
  expect_tangle_agrees(seed)
}

test "the examples of 2,000 fixed tangled regions agree with the model" {
  set_time_limit(120s)
  for seed in 0..2000 { expect_tangle_agrees(seed) }
}

test "those regions often have each usual value, but no input with them all" {
  var clashes = 0
  for seed in 0..2000 {
    var rng = random.new(seed)
    (fields, regions) = some_tangle(edit rng)
    region = regions.first() else continue
    usual = some_usual(edit rng, fields)
    members = all_inputs(fields).filter(input => region.has(input))
    has_each = usual.all((name, value) => members.any(input => input[name] == value))
    if has_each and not members.any(input => has_all(input, usual)) { clashes += 1 }
  }

  expect clashes > 100
}
