import ./parcels { parcel, parcel_fields }

test "an input's names become numbers, and come back" {
  schema = Schema(parcel_fields())
  expect schema.encode(parcel(100, "eu")) == [100, 1]
  expect schema.decode([100, 1]) == parcel(100, "eu")
}

test "a test passes the values that it names" {
  schema = Schema(parcel_fields())
  (tests, expected): (List<Test>, List<Int>) = each(
    ([between("grams", 2, 4)], [2, 3, 4]),
    ([at_least("grams", 99)], [99, 100]),
    ([at_most("grams", 2)], [1, 2]),
    ([among("grams", [9, 500, 3, 9])], [3, 9]),
    ([among("grams", [])], []),
    ([between("grams", 2, 99).negated()], [1, 100]),
    ([at_most("grams", 3), among("grams", [2]).negated()], [1, 3]),
  )

  pattern = schema.pattern(tests)
  expect List.filled_by(102, n => n).filter(grams => pattern.matches([grams, 0])) == expected
}

test "fields that make no sense are refused" {
  expect Schema(parcel_fields() + [Field.number("zone", 0, 1)]) fails :duplicate_field("zone")
  expect Schema([Field.choice("zone", ["eu", "eu"])]) fails :duplicate_choice("zone", "eu")
  expect Schema([Field.choice("zone", [])]) fails :no_values("zone")
  expect Schema([Field.number("grams", 2, 1)]) fails :backward_range("grams", _)
}

test "tests that make no sense are refused" {
  schema = Schema(parcel_fields())
  expect schema.pattern([at_least("gram", 1)]) fails :unknown_field("gram")
  expect schema.pattern([at_least("zone", 1)]) fails :wrong_kind("zone")
  expect schema.pattern([one_of("grams", [])]) fails :wrong_kind("grams")
  expect schema.pattern([one_of("zone", ["EU"])]) fails :unknown_value("zone", :name("EU"))
  expect schema.pattern([between("grams", 5, 4)]) fails :backward_range("grams", _)
}

test "an input has to have a declared value for each field, and nothing else" {
  schema = Schema(parcel_fields())
  expect schema.encode(parcel(101, "eu")) fails :unknown_value("grams", :number(101))
  expect schema.encode(parcel(1, "moon")) fails :unknown_value("zone", :name("moon"))

  var input = parcel(1, "eu")
  input["zone"] = :number(1)
  expect schema.encode(input) fails :wrong_kind("zone")
  _ = input.swap_remove("zone")
  expect schema.encode(input) fails :missing_field("zone")
  input["area"] = :name("eu")
  expect schema.encode(input) fails :unknown_field("area")
}
