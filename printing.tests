import ./parcels { depot }
import ./post { post, with_eu, with_held, with_stamp }

test "a flow reads as its inputs, its path and its outcome" {
  expect depot().trace("intake", within: [at_most("grams", 50)]).flows.map(flow => "{flow}") == [
    "grams is 1..=50 and zone is home: intake[1] -> van",
    "grams is 50 and zone is eu: intake[2] -> repack[0] -> back to intake[2]",
    "grams is 1..=49 and zone is eu: intake[2] -> repack[0] -> intake[2] -> repack[0] -> back to intake[2]",
    "grams is 1..=50 and zone is world: intake, where no row matches",
  ]
}

test "a loop can still be printed after its caller has shortened the path" {
  flow = depot().trace("intake", within: [at_most("grams", 49)]).loops()[0]
  expect "{Flow { ..flow, path: flow.path[..1] }}"
    == "grams is 1..=49 and zone is eu: intake[2] -> back to hop 2"
}

fn lines_for(newer: Network) -> List<Text> {
  post().network().compare(newer, "intake").changes.map(change => "{change}")
}

test "a change reads as its inputs, kinds and journeys, with rewrites if its fields differ" {
  expect lines_for(with_stamp()) == [
    "grams is 1..=100 and zone is world: route and fields; was intake[0] -> posted, setting nothing; now intake[0] -> stamp[0] -> posted, setting zone to home",
    "grams is 1..=100 and zone is home: route; was intake[0] -> posted; now intake[0] -> stamp[0] -> posted",
  ]
}

test "a removed or added change has only one journey" {
  expect lines_for(with_eu()) == [
    "grams is 20001..=30000 and zone is world: removed; was intake[1] -> customs[1] -> intake[1] -> customs[1] -> back to intake[1]",
    "grams is 20001..=30000 and zone is home: removed; was intake, where no row matches",
    "grams is 1..=100 and zone is eu: added; now intake[0] -> posted",
    "grams is 101..=20000 and zone is eu: added; now intake, where no row matches",
  ]
}

test "a change lists every rewrite, even of a field that's ignored" {
  ignored: List<Text> = each([], ["zone"])
  (differing, alike) = if ignored.is_empty() {
    ("grams is 1..=100, except (grams is 100 and zone is home)", "grams is 100 and zone is home")
  } else {
    ("grams is 1..=99", "grams is 100")
  }

  changes = post().network().compare(with_held(), "intake", ignored: ignored).changes
  expect changes.map(change => "{change}") == [
    "{differing}: outcome and route and fields; was intake[0] -> posted, setting nothing; now intake[0] -> held[0] -> held, setting grams to 100 and zone to home",
    "{alike}: outcome and route; was intake[0] -> posted; now intake[0] -> held[0] -> held",
  ]
}
