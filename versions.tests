import ./parcels { depot, parcel, parcel_fields }

fn newer_schema() -> Schema {
  Schema([Field.choice("zone", ["moon", "world", "home"]), Field.number("grams", 51, 200)])
}

test "merged fields have the values of both versions, in the old version's order" {
  merged = Schema(parcel_fields()).merged_with(newer_schema())
  expect merged.encode(parcel(1, "home")) == [1, 0]
  expect merged.encode(parcel(200, "moon")) == [200, 3]
  expect merged.encode(parcel(201, "eu")) fails :unknown_value("grams", _)
}

test "a field that only one version has, or that changes its kind, is refused" {
  usual = Schema(parcel_fields())
  longer = Schema(parcel_fields() + [Field.number("stamps", 0, 9)])
  expect usual.merged_with(longer) fails :unshared_field("stamps")
  expect longer.merged_with(usual) fails :unshared_field("stamps")

  numbered = Schema([Field.number("grams", 1, 100), Field.number("zone", 0, 2)])
  expect usual.merged_with(numbered) fails :changed_kind("zone")
  expect numbered.merged_with(usual) fails :changed_kind("zone")
}

test "on merged fields, a version runs as it did, and knows which inputs are its own" {
  merged = Frozen.of(newer_schema().merged_with(Schema(parcel_fields())))
  version = Version(depot(), merged, "intake")
  input = parcel(each(1, 50, 100), each("home", "eu", "world"))
  expect version.network.run("intake", input) == depot().run("intake", input)
  expect version.allowed.matches(merged.encode(input))
  expect not version.allowed.matches(merged.encode(each(parcel(101, "eu"), parcel(1, "moon"))))
}
