import ./parcels { parcel, parcel_fields }
import ./post { post, with_eu }

fn grams(count: Int) -> Input { Map.of_pairs([("grams", Value.number(count))]) }

fn zone(name: Str) -> Input { Map.of_pairs([("zone", Value.name(name))]) }

fn examples_near(found: [Flow], usual: Input) -> List<Input> {
  found.map(flow => flow.inputs.example_near(usual))
}

test "a flow's example has the usual values, or the nearest that came in" {
  expect examples_near(post().network().trace("intake").flows, parcel(500, "world")) == [
    parcel(100, "world"),
    parcel(500, "world"),
    parcel(2001, "world"),
    parcel(2002, "world"),
    parcel(500, "home"),
  ]
}

test "a bypass has an example with usual values" {
  found = post().network().trace("intake").bypassing("customs", [one_of("zone", ["world"])])
  expect examples_near(found, parcel(500, "world")) == [parcel(100, "world")]
}

test "a field with no usual value is as low as it can be" {
  found = post().network().trace("intake").flows
  others: List<Input> = [
    parcel(101, "world"),
    parcel(2001, "world"),
    parcel(2002, "world"),
    parcel(101, "home"),
  ]
  expect examples_near(found, zone("world")) == [parcel(1, "world")] + others
  expect examples_near(found, Map()) == [parcel(1, "home")] + others
}

test "of two numbers that are equally near, the example has the lower" {
  found = post()
    .network()
    .trace("intake", [between("grams", 10, 40), between("grams", 21, 29).negated()]).flows
  expect examples_near(found, grams(25)) == [parcel(20, "home")]
  expect examples_near(found, grams(26)) == [parcel(30, "home")]
}

fn flows_with_holes() -> List<Flow> {
  post()
    .network()
    .trace("intake", within: [at_most("grams", 100)], exceptions: [
      [between("grams", 41, 60), one_of("zone", ["home"])],
      [between("grams", 45, 70), one_of("zone", ["world"])],
    ]).flows
}

test "the nearest number is found among all of the region's inputs" {
  expect examples_near(flows_with_holes(), grams(50)) == [parcel(44, "world")]
  expect examples_near(flows_with_holes(), grams(55)) == [parcel(61, "home")]
}

test "when usual values clash, the field that was declared first keeps its own" {
  var zone_first = zone("home")
  zone_first["grams"] = :number(42)
  expect examples_near(flows_with_holes(), each(parcel(42, "home"), zone_first))
    == [parcel(42, "world")]
}

test "a usual value isn't given up to bring another field nearer" {
  expect examples_near(flows_with_holes(), parcel(50, "home")) == [parcel(40, "home")]
}

test "a change takes usual values that either version has, and no others" {
  changes = post().network().compare(with_eu(), "intake").changes
  expect changes.map(change => change.inputs.example_near(parcel(25_000, "eu")))
    == [parcel(25_000, "world"), parcel(25_000, "home"), parcel(100, "eu"), parcel(20_000, "eu")]
  expect changes[0].inputs.example_near(grams(30_001)) fails :unknown_value("grams", _)
  expect changes[0].inputs.example_near(zone("moon")) fails :unknown_value("zone", _)
}

test "a usual value is checked as an input's value is" {
  region = post().network().trace("intake").flows[each(0..5)].inputs
  expect region.example_near(Map.of_pairs([("weight", Value.number(5))])) fails :unknown_field(
    "weight"
  )
  expect region.example_near(grams(0)) fails :unknown_value("grams", :number(0))
  expect region.example_near(grams(30_001)) fails :unknown_value("grams", :number(30_001))
  expect region.example_near(Map.of_pairs([("grams", Value.name("home"))])) fails :wrong_kind(
    "grams"
  )
  expect region.example_near(zone("eu")) fails :unknown_value("zone", :name("eu"))
}

test "the nearer of the least and greatest Ints is found without counting" {
  least = Int.min_value()
  greatest = Int.max_value()
  network = Network([Field.number("grams", least, greatest)], [Table { name: "empty", rows: [] }])
  found = network.trace("empty", [among("grams", [least, greatest])]).flows
  expect examples_near(found, grams(0)) == [grams(greatest)]
  expect examples_near(found, grams(-1)) == [grams(least)]
}

fn only_region(within: [Test], exceptions: [List<Test>]) -> Region {
  network = Network(parcel_fields(), [Table { name: "empty", rows: [] }])
  network.trace("empty", within, exceptions).flows[0].inputs
}

test "a region is described by the shorter list" {
  (test, text) = each(
    (at_least("grams", 0), "any input"),
    (among("grams", [3, 4, 9]), "grams is in \{3..=4, 9}"),
    (among("grams", [3, 9]).negated(), "grams is not in \{3, 9}"),
    (one_of("zone", ["world", "home"]), "zone is not eu"),
  )

  expect "{only_region([test], [])}" == text
}

test "exceptions are given as tests, and as text" {
  light_home: List<Test> = [between("grams", 1, 9), one_of("zone", ["home"])]
  heavy_eu: List<Test> = [between("grams", 70, 80), one_of("zone", ["eu"])]
  region = only_region([at_most("grams", 90)], [light_home, heavy_eu])
  expect region.within() == [between("grams", 1, 90)]
  expect region.exceptions() == [light_home, heavy_eu]
  expect "{region}"
    == "grams is 1..=90, except (grams is 1..=9 and zone is home) or (grams is 70..=80 and zone is eu)"
}

test "a region's tests keep to the values that it may name, and still shut out the others" {
  known: List<Test> = [at_most("grams", 90), one_of("zone", ["home", "world"])]
  region = only_region(known, [[between("grams", 1, 9), one_of("zone", ["world"]).negated()]])
  expect "{region}"
    == "grams is 1..=90 and zone is not eu, except (grams is 1..=9 and zone is not world)"

  var nameable = region.schema.everything()
  nameable.narrow(region.schema.pattern(known))
  expect "{Region { ..region, nameable: Frozen.of(nameable) }}"
    == "grams is 1..=90 and zone is in \{home, world}, except (grams is 1..=9 and zone is home)"
}
