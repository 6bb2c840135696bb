import ./parcels { depot, parcel, parcel_fields }
import ./post { post }

fn one_row(take row: Row) -> Network {
  Network(parcel_fields(), [Table { name: "intake", rows: [Row { then: :finish("van") }, row] }])
}

test "a journey has its path, its outcome and its last fields" {
  journey = depot().run("intake", parcel(80, "home"))
  expect "{journey.path}" == "[intake[0], repack[0], intake[1]]"
  expect journey.outcome == :finished("van") and journey.fields == parcel(50, "home")
}

test "a path ends at the table where nothing matched" {
  journey = depot().run("repack", parcel(1, "world"))
  expect "{journey.path}" == "[repack[0], intake]" and journey.outcome == :unmatched
}

test "a loop needs the same table and the same fields" {
  journey = depot().run("intake", parcel(49, "eu"))
  expect "{journey.path}" == "[intake[2], repack[0], intake[2], repack[0]]"
  expect journey.outcome == :looped(2)
  expect depot().run("intake", parcel(50, "eu")).outcome == :looped(0)
}

test "a row may set its fields in any order" {
  row = Row { set: [("zone", :name("eu")), ("grams", :number(7))], then: :finish("van") }
  network = Network(parcel_fields(), [Table { name: "intake", rows: [row] }])
  expect network.run("intake", parcel(1, "home")).fields == parcel(7, "eu")
}

fn setting_grams(first: Int, second: Int) -> Network {
  row = Row {
    set: [("grams", :number(first)), ("grams", :number(second))],
    then: :finish("posted"),
  }

  Network(post().fields, [Table { name: "intake", rows: [row] }])
}

test "a row may set a field twice, but only to the same value" {
  expect setting_grams(5, 5).run("intake", parcel(9, "home")).fields == parcel(5, "home")
  expect setting_grams(5, 6) fails :in_row("intake", 0, :set_twice("grams"))
  expect "{Problem.in_row("intake", 0, :set_twice("grams"))}"
    == "in intake[0], the field grams is set to two different values"
}

test "a bad row is refused, even if nothing could reach it" {
  expect one_row(Row { then: :forward("nowhere") }) fails :in_row(
    "intake",
    1,
    :unknown_table("nowhere"),
  )
  expect one_row(Row { when: [at_most("size", 1)], then: :finish("van") }) fails :in_row(
    "intake",
    1,
    :unknown_field("size"),
  )
  expect one_row(Row { set: [("grams", :number(0))], then: :finish("van") }) fails :in_row(
    "intake",
    1,
    :unknown_value("grams", :number(0)),
  )
  expect one_row(Row {
    set: [("grams", :number(1)), ("grams", :number(2))],
    then: :finish("van"),
  }) fails :in_row("intake", 1, :set_twice("grams"))
}

test "a table's name has to mean one table" {
  empty = Table { name: "intake", rows: [] }
  expect Network([], [empty, empty]) fails :duplicate_table("intake")
  expect depot().run("Intake", parcel(1, "eu")) fails :unknown_table("Intake")
}

test "a problem says where it is" {
  expect "{Problem.in_row("intake", 1, :unknown_value("zone", :name("moon")))}"
    == "in intake[1], the field zone can't be moon"
}
