// Compares the runs and reports of random networks with the model.
import random
import tabletrace { Course, Flow, Input, Journey, Network }
import ./answers { journey_of, owners_of }
import ./generators { pick, some_sample, some_tests }
import ./model {
  Sample, all_inputs, is_in, model_bypasses, model_journey, passes_all, place_in_order, values_of,
}

// Expects the flows to have each wanted input once, with its journey, and to have no other input.
fn expect_flows(
  flows: [Flow],
  journeys: [(Input, Journey)],
  is_wanted: fn(Input, Journey) -> Bool,
) {
  owners = owners_of(journeys.map(((input, _)) => input), flows.map(flow => flow.inputs))
  for at, (input, journey) in journeys {
    expect (owners[at] is not none) == is_wanted(input, journey)
    Flow { path, outcome, rewrites, .. } = flows[owners[at] else continue]
    expect journey_of(Course { path, outcome, rewrites }, input) == journey
  }

  expect Set.of(flows.map(flow => flow.path)).size == flows.size
  expect flows.map(flow => place_in_order(flow.path)).is_sorted()
}

fn expect_agreement(seed: Int) {
  var rng = random.new(seed)
  Sample { fields, tables, start } = some_sample(edit rng)
  within = if rng.chance(0.3) { some_tests(edit rng, fields) } else { [] }
  exceptions =
    List.filled_by(rng.below(3), _ => some_tests(edit rng, fields)).filter(tests => tests.size > 1)
  network = Network(fields, tables)
  journeys = all_inputs(fields).map(input => (input, model_journey(tables, start, input)))
  for (input, journey) in journeys { expect network.run(start, input) == journey }

  report = network.trace(start, within, exceptions)
  started = journeys.filter(((input, _)) => is_in(within, exceptions, input))
  expect_flows(report.flows, journeys, (input, _) => is_in(within, exceptions, input))
  expect_flows(report.loops(), started, (_, journey) => journey.outcome is :looped(_))
  expect_flows(report.unmatched(), started, (_, journey) => journey.outcome is :unmatched)
  for ending in report.endings() {
    expect_flows(
      report.reaching(ending),
      started,
      (_, journey) => journey.outcome == :finished(ending),
    )
  }

  table = pick(edit rng, tables).name
  required = some_tests(edit rng, fields)
  excused = report.endings().filter(_ => rng.chance(0.5))
  expect_flows(report.bypassing(table, required, excused), started, (input, journey) => {
    passes_all(required, input) and model_bypasses(journey, table, excused)
  })

  for flow in report.flows {
    again = network.trace(start, flow.inputs.within(), flow.inputs.exceptions())
    expect again.flows.map(same => same.path) == [flow.path]
  }
}

test "reports agree with the model" (seed: Int) { expect_agreement(seed) }

test "reports agree with the model on 2,000 fixed networks" {
  set_time_limit(120s)
  for seed in 0..2000 { expect_agreement(seed) }
}

fn comes_back(flow: Flow) -> Bool {
  Set.of(flow.path.map(hop => hop.table)).size < flow.path.size
}

fn fixed_samples() -> List<Sample> {
  List.filled_by(2000, seed => {
    var rng = random.new(seed)
    some_sample(edit rng)
  })
}

test "those networks vary in their fields, and in where they start" {
  samples = fixed_samples()
  for size in 0..=5 {
    expect samples.count(sample => sample.fields.size == size) > 20
  }

  for at in 0..4 {
    expect samples.count(sample => sample.tables.get(at)?.name == sample.start) > 20
  }

  fields = samples.flat_map(sample => sample.fields)
  expect fields.count(field => values_of(field).size == 1) > 100
  for end in [Int.min_value(), Int.max_value()] {
    expect fields.count(field => values_of(field).has(:number(end))) > 100
  }
}

test "those networks have every outcome, and inputs that come back to a table and still finish" {
  flows = fixed_samples()
    .flat_map(sample => Network(sample.fields, sample.tables).trace(sample.start).flows)

  expect flows.count(flow => flow.outcome is :looped(_)) > 100
  expect flows.count(flow => flow.outcome is :unmatched) > 100
  expect flows.count(flow => flow.outcome is :finished(_) and comes_back(flow)) > 20
  expect flows.count(flow => not flow.inputs.exceptions().is_empty()) > 100
}
