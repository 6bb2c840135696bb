import ./parcels { depot, parcel }

fn examples(found: [Flow]) -> List<Input> { found.map(flow => flow.inputs.example()) }

test "a report says which inputs finish, loop and match nothing" {
  report = depot().trace("intake")
  expect report.endings() == ["van"]
  expect examples(report.reaching("van")) == [parcel(51, "home"), parcel(1, "home")]
  expect examples(report.loops()) == [parcel(51, "eu"), parcel(50, "eu"), parcel(1, "eu")]
  expect examples(report.unmatched()) == [parcel(51, "world"), parcel(1, "world")]
}

test "a region has the inputs as they came in, and not as they were rewritten" {
  repacked = depot().trace("intake").reaching("van")[0]
  expect repacked.rewrites == Map.of_pairs([("grams", Value.number(50))])
  expect repacked.inputs.has(parcel(100, "home")) and not repacked.inputs.has(parcel(50, "home"))
}

test "only the starting set is traced" {
  report = depot().trace("intake", within: [at_least("grams", 50)], exceptions: [
    [at_least("grams", 51), one_of("zone", ["home"]).negated()],
  ])

  expect examples(report.flows)
    == [parcel(51, "home"), parcel(50, "home"), parcel(50, "eu"), parcel(50, "world")]
}

test "an empty starting set has no flows" {
  expect depot().trace("intake", within: [at_least("grams", 101)]).reaching("van").is_empty()
  expect depot().trace("intake", exceptions: [[]]).flows.is_empty()
}

test "with no fields, there's still one input" {
  network = Network([], [Table { name: "again", rows: [Row { then: :forward("again") }] }])
  expect network.trace("again").flows.map(flow => flow.outcome) == [:looped(0)]
}

test "a misspelled name is refused, and doesn't give an empty answer" {
  expect depot().trace("Intake") fails :unknown_table("Intake")
  expect depot().trace("intake", within: [at_most("gram", 1)]) fails :unknown_field("gram")
  report = depot().trace("intake")
  expect report.reaching("Van") fails :unknown_ending("Van")
  expect report.flows[0].inputs.has(parcel(1, "EU")) fails :unknown_value("zone", _)
}
