import ./parcels { parcel }
import ./post {
  Post, customs, post, posting, with_eu, with_fields, with_first_row, with_held, with_screening,
  with_stamp, without_customs,
}

fn compared_with(newer: Network) -> Comparison { post().network().compare(newer, "intake") }

fn changes_in(newer: Network) -> List<Change> { compared_with(newer).changes }

fn summaries(changes: [Change]) -> List<Text> {
  changes.map(change => "{change.inputs}: {change.kinds.map(kind => Text(kind.name)).join(", ")}")
}

fn paths(change: Change) -> Text {
  "{change.before?.path else []} to {change.after?.path else []}"
}

test "declaring things in another order, and renumbering rows, changes nothing" {
  fields = [Field.choice("zone", ["world", "home"]), Field.number("grams", 1, 30_000)]
  reordered = Post { ..post(), fields, intake: [posting(50)] + post().intake }
  expect changes_in(each(reordered, post()).network()).is_empty()
}

test "a wider row changes the route of some inputs, and the outcome of others" {
  changes = changes_in(with_first_row(posting(150)))
  expect summaries(changes) == [
    "grams is 101..=150 and zone is world: route",
    "grams is 101..=150 and zone is home: outcome",
  ]

  expect changes.map(paths) == ["[intake[1], customs[0]] to [intake[0]]", "[intake] to [intake[0]]"]
  expect changes.map(change => change.before?.outcome) == [:finished("posted"), :unmatched]
  expect changes.all(change => change.after?.outcome == :finished("posted"))
}

test "a starting exception leaves a gap in a change, its new bypass and that one's example" {
  left_out: List<Test> = [between("grams", 120, 130), one_of("zone", ["world"])]
  comparison =
    post().network().compare(with_first_row(posting(150)), "intake", exceptions: [left_out])
  expect summaries(comparison.changes) == [
    "grams is in \{101..=119, 131..=150} and zone is world: route",
    "grams is 101..=150 and zone is home: outcome",
  ]

  bypasses = comparison.newly_bypassing("customs")
  expect summaries(bypasses) == summaries(comparison.changes[..1])
  expect bypasses[0].inputs.example_near(Map.of_pairs([("grams", Value.number(125))]))
    == parcel(119, "world")
}

test "an exception with no tests leaves nothing to compare" {
  expect post().network().compare(with_held(), "intake", exceptions: [[]]).changes.is_empty()
}

test "an assignment only changes the inputs that had another value, unless it's ignored" {
  newer = with_first_row(Row { ..posting(100), set: [("zone", :name("home"))] })
  expect summaries(changes_in(newer)) == ["grams is 1..=100 and zone is world: fields"]
  expect post().network().compare(newer, "intake", ignored: ["zone"]).changes.is_empty()
}

test "one pair of paths gives two changes, if only some of its inputs' fields differ" {
  changes = changes_in(with_stamp())
  expect summaries(changes) == [
    "grams is 1..=100 and zone is world: route, fields",
    "grams is 1..=100 and zone is home: route",
  ]

  expect changes.all(change => paths(change) == "[intake[0]] to [intake[0], stamp[0]]")
}

test "any two loops are the same outcome, and an ignored field still counts for them" {
  newer = Post { ..post(), others: [customs(2002)] }.network()
  ignored: List<Text> = each([], ["grams"])
  changes = post().network().compare(newer, "intake", ignored: ignored).changes
  expect summaries(changes)
    == ["grams is 2001 and zone is world: route", "grams is 2002 and zone is world: route"]
  expect changes.map(change => change.before?.path.size) == [2, 4]
  expect changes.map(change => change.after?.path.size) == [4, 2]
}

test "inputs that only one version allows are removed or added" {
  changes = changes_in(with_eu())
  expect summaries(changes) == [
    "grams is 20001..=30000 and zone is world: removed",
    "grams is 20001..=30000 and zone is home: removed",
    "grams is 1..=100 and zone is eu: added",
    "grams is 101..=20000 and zone is eu: added",
  ]

  expect changes.map(change => change.before?.outcome) == [:looped(2), :unmatched, none, none]
  expect changes.map(change => change.after?.outcome)
    == [none, none, :finished("posted"), :unmatched]

  from_eu = post().network().compare(with_eu(), "intake", [one_of("zone", ["eu"])])
  expect summaries(from_eu.changes) == summaries(changes[2..])
}

test "a change's region can be asked about an input of either version" {
  changes = changes_in(with_eu())
  expect changes.find_where(change => change.inputs.has(parcel(30_000, "home"))) == 1
  expect changes.find_where(change => change.inputs.has(parcel(1, "eu"))) == 2
  expect not changes.any(change => change.inputs.has(parcel(30_000, "eu")))
  expect changes[0].inputs.has(parcel(1, "mars")) fails :unknown_value("zone", _)
}

test "a table that's taken out changes every route through it" {
  expect summaries(changes_in(without_customs())) == [
    "grams is 101..=2000 and zone is world: route",
    "grams is 2001 and zone is world: outcome, route",
    "grams is 2002..=30000 and zone is world: outcome, route",
  ]
}

test "a comparison that makes no sense is refused" {
  older = post().network()
  mars = one_of("zone", ["mars"])
  expect older.compare(with_eu(), "intake", [mars]) fails :unknown_value("zone", :name("mars"))
  expect older.compare(with_eu(), "intake", exceptions: [[mars]]) fails :unknown_value("zone", _)
  expect older.compare(older, "intake", ignored: ["Zone"]) fails :unknown_field("Zone")
  expect older.compare(with_stamp(), "stamp") fails :unknown_table("stamp")
  expect older.compare(without_customs(), "customs") fails :unknown_table("customs")

  longer = with_fields(post().fields + [Field.number("stamps", 0, 9)])
  expect older.compare(longer, "intake") fails :unshared_field("stamps")

  numbered = Network(
    [Field.number("grams", 1, 30_000), Field.number("zone", 0, 1)],
    [Table { name: "intake", rows: [] }],
  )

  expect older.compare(numbered, "intake") fails :changed_kind("zone")
}

test "the changes of one kind may have other kinds too" {
  comparison = compared_with(without_customs())
  expect summaries(comparison.of_kind(:route)) == summaries(comparison.changes)
  expect summaries(comparison.of_kind(:outcome)) == summaries(comparison.changes[1..])
  expect comparison.of_kind(each(:fields, :added, :removed)).is_empty()
}

test "a bypass is only new if the input didn't bypass the table already" {
  comparison = compared_with(with_first_row(posting(150)))
  world = one_of("zone", ["world"])
  expect summaries(comparison.newly_bypassing("customs", within: [world]))
    == ["grams is 101..=150 and zone is world: route"]
  expect summaries(comparison.newly_bypassing("customs", within: [at_least("grams", 140)]))
    == ["grams is 140..=150 and zone is world: route"]
}

test "an added input may be a new bypass, and a removed one never is" {
  comparison = compared_with(with_eu())
  expect summaries(comparison.newly_bypassing("customs", excused: ["posted"]))
    == ["grams is 101..=20000 and zone is eu: added"]
  expect summaries(comparison.newly_bypassing("customs", within: [one_of("zone", ["eu"])]))
    == summaries(comparison.of_kind(:added))
}

test "an excused ending need only be in one version" {
  losing = compared_with(with_first_row(Row { ..posting(100), then: :finish("lost") }))
  expect losing.newly_bypassing("customs", excused: ["lost"]).is_empty()
  expect summaries(losing.newly_bypassing("customs", excused: ["posted"]))
    == ["grams is 1..=100: outcome"]
}

test "a required table or an excused ending that neither version has is refused" {
  comparison = compared_with(each(without_customs(), with_screening()))
  within: List<Test> = each([], [one_of("zone", ["world"])])
  expect comparison.newly_bypassing("stamp", within) fails :unknown_table("stamp")
  expect comparison.newly_bypassing("Screening", within) fails :unknown_table("Screening")
  expect comparison.newly_bypassing("customs", within, ["lost"]) fails :unknown_ending("lost")
}

test "a required table that's taken out is newly bypassed by all that went through it" {
  comparison = compared_with(without_customs())
  within: List<Test> = each([], [one_of("zone", ["world"])])
  bypasses = comparison.newly_bypassing("customs", within)
  expect summaries(bypasses) == summaries(comparison.changes)
  expect bypasses.map(change => "{change.inputs}") == [
    "grams is 101..=2000 and zone is world",
    "grams is 2001 and zone is world",
    "grams is 2002..=30000 and zone is world",
  ]
}

fn refusal(comparison: Comparison, table: Str, within: [Test], excused: [Text]) -> Problem? {
  _ = comparison.newly_bypassing(table, within, excused) catch problem { return problem }
  none
}

test "a new table is refused whatever else is asked, and even if nothing has changed" {
  unused = Post { ..post(), others: post().others + [Table { name: "unused", rows: [] }] }
  (newer, table) =
    each((with_screening(), "screening"), (with_stamp(), "stamp"), (unused.network(), "unused"))
  within: List<Test> =
    each([], [one_of("zone", ["world"])], [at_least("grams", 200_000)], [one_of("zone", ["mars"])])
  excused: List<Text> = each([], ["posted"], ["lost"])
  expect refusal(compared_with(newer), table, within, excused) == :new_table(table)
  expect "{Problem.new_table(table)}"
    == "the old version lacks the table {table}, so trace the new version for its bypasses"
}

test "a trace finds what misses a new table, whose detour bypasses no old one" {
  world = one_of("zone", ["world"])
  bypasses = with_screening().trace("intake").bypassing("screening", within: [world])
  expect bypasses.map(flow => "{flow.inputs}") == ["grams is 1..=100 and zone is world"]
  expect compared_with(with_screening()).newly_bypassing("customs", within: [world]).is_empty()
}
