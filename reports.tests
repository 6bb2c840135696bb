import ./parcels { depot, parcel, parcel_fields }
import ./post { post, with_first_row }

fn examples(found: [Flow]) -> List<Input> { found.map(flow => flow.inputs.example()) }

fn sized(size: Int) -> Input { Map.of_pairs([("size", Value.number(size))]) }

test "a report says which inputs finish, loop and match nothing" {
  report = depot().trace("intake")
  expect report.endings() == ["van"]
  expect examples(report.reaching("van")) == [parcel(51, "home"), parcel(1, "home")]
  expect examples(report.loops()) == [parcel(51, "eu"), parcel(50, "eu"), parcel(1, "eu")]
  expect examples(report.unmatched()) == [parcel(51, "world"), parcel(1, "world")]
}

test "a region has the inputs as they came in, and not as they were rewritten" {
  repacked = depot().trace("intake").reaching("van")[0]
  expect repacked.rewrites == Map.of_pairs([("grams", Value.number(50))])
  expect repacked.inputs.has(parcel(100, "home")) and not repacked.inputs.has(parcel(50, "home"))
}

test "only the starting set is traced" {
  report = depot().trace("intake", within: [at_least("grams", 50)], exceptions: [
    [at_least("grams", 51), one_of("zone", ["home"]).negated()],
  ])

  expect examples(report.flows)
    == [parcel(51, "home"), parcel(50, "home"), parcel(50, "eu"), parcel(50, "world")]
}

test "an empty starting set has no flows" {
  expect depot().trace("intake", within: [at_least("grams", 101)]).reaching("van").is_empty()
  expect depot().trace("intake", exceptions: [[]]).flows.is_empty()
}

test "with no fields, there's still one input" {
  network = Network([], [Table { name: "again", rows: [Row { then: :forward("again") }] }])
  expect network.trace("again").flows.map(flow => flow.outcome) == [:looped(0)]
}

test "a bypass is reported however it ends, unless that ending is excused" {
  report = depot().trace("intake")
  expect examples(report.bypassing("repack")) == [parcel(1, "home"), parcel(1, "world")]
  expect examples(report.bypassing("repack", excused: ["van"])) == [parcel(1, "world")]
  expect report.bypassing("intake").is_empty()
}

test "a bypass only has the inputs that were required to visit" {
  found = depot().trace("intake").bypassing("repack", within: [at_least("grams", 40)])
  expect examples(found) == [parcel(40, "home"), parcel(40, "world")]
  expect not found[0].inputs.has(parcel(39, "home"))
}

test "a requirement is about the original values" {
  // Every parcel weighs 50 grams once it has been repacked.
  network = Network(parcel_fields(), [
    Table { name: "repack", rows: [Row { set: [("grams", :number(50))], then: :finish("van") }] },
    Table { name: "scales", rows: [] },
  ])

  found = network.trace("repack").bypassing("scales", within: [at_least("grams", 51)])
  expect examples(found) == [parcel(51, "home")]
}

test "entering a table counts as a visit, even if no row matches there" {
  expect depot().trace("repack").bypassing("intake").is_empty()
}

test "a misspelled name is refused, and doesn't give an empty answer" {
  expect depot().trace("Intake") fails :unknown_table("Intake")
  expect depot().trace("intake", within: [at_most("gram", 1)]) fails :unknown_field("gram")
  report = depot().trace("intake")
  expect report.reaching("Van") fails :unknown_ending("Van")
  expect report.bypassing("Repack") fails :unknown_table("Repack")
  expect report.bypassing("repack", excused: ["Van"]) fails :unknown_ending("Van")
  expect report.flows[0].inputs.has(parcel(1, "EU")) fails :unknown_value("zone", _)
}

test "a field may have every Int, and its ends are traced like any other value" {
  least = Int.min_value()
  greatest = Int.max_value()
  rows: List<Row> = [
    Row { when: [at_most("n", least)], then: :finish("least") },
    Row { set: [("n", :number(greatest))], then: :forward("again") },
  ]

  network = Network([Field.number("n", least, greatest)], [Table { name: "again", rows }])
  expect network.trace("again").flows.map(flow => (flow.inputs.within(), flow.outcome)) == [
    ([among("n", [least])], :finished("least")),
    ([among("n", [greatest])], :looped(0)),
    ([between("n", least + 1, greatest - 1)], :looped(1)),
  ]
}

test "a number in a field's gap is in no flow, and is refused as an input or a usual value" {
  size = Field {
    name: "size",
    values: :numbers([Range { low: 1, high: 5 }, Range { low: 10, high: 15 }]),
  }

  rows: List<Row> = [Row { when: [between("size", 4, 11)], then: :finish("fits") }]
  network = Network([size], [Table { name: "t", rows }])
  found = network.trace("t").flows
  expect found.map(flow => "{flow}") == [
    "size is in \{4..=5, 10..=11}: t[0] -> fits",
    "size is in \{1..=3, 12..=15}: t, where no row matches",
  ]

  expect found.map(flow => flow.inputs.example_near(sized(3))) == [sized(4), sized(3)]
  expect network.run("t", sized(7)) fails :unknown_value("size", :number(7))
  expect found[each(0..2)].inputs.example_near(sized(7)) fails :unknown_value("size", :number(7))
  expect "{Problem.unknown_value("size", :number(7))}" == "the field size can't be 7"
}

test "a starting set or a requirement that no input meets gives an empty answer, and no refusal" {
  network = post().network()
  expect network.trace("intake", [one_of("zone", ["home"]), one_of("zone", ["world"])]).flows
    .is_empty()
  expect network.trace("intake").bypassing("customs", [at_least("grams", 200_000)]).is_empty()
}

test "a requirement doesn't cover the inputs that are only rewritten to meet it" {
  report = with_first_row(Row {
    when: [one_of("zone", ["home"])],
    set: [("zone", :name("world"))],
    then: :finish("posted"),
  }).trace("intake")

  expect report.bypassing("customs", within: [one_of("zone", ["world"])]).is_empty()
  expect report.bypassing("customs").map(flow => "{flow}") == ["zone is home: intake[0] -> posted"]
}
