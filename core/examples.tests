import ./patterns { Bounds, Pattern }
import ./samples {
  SmallField, SmallPattern, SmallValue, between, pattern_of, small_bounds, small_inputs,
  small_region,
}

test "one usual number gives the least of the nearest inputs" (
  excluded: List<SmallPattern>,
  field: SmallField,
  value: SmallValue,
) {
  region = Region.of(small_bounds(), excluded.map(other => pattern_of(other))) else return
  var usual = List.filled(3, Usual.unset)
  usual[field] = :number(value)
  members = small_inputs().filter(input => region.has(input))
  expect example_near(region, usual)
    == members.sorted_by(input => ((input[field] - value).abs(), input[field]))[0]
}

test "of two usual values that no input has together, the earlier field's is kept" {
  region = small_region([Pattern([between(0, 2, 2), between(1, 2, 2)])])
  expect example_near(region, [:number(2), :number(2), :unset]) == [2, 1, 0]
  expect example_near(region, [:choice(2), :choice(2), :unset]) == [2, 0, 0]
}

test "a later field's usual value comes before an earlier field's nearest" {
  region =
    small_region([Pattern([between(0, 3, 3)]), Pattern([between(0, 2, 2), between(1, 2, 2)])])
  expect example_near(region, [:number(3), :choice(2), :unset]) == [1, 2, 0]
}

test "a choice that can't be kept waits for its turn among the remaining fields" {
  region =
    small_region([Pattern([between(1, 3, 3)]), Pattern([between(0, 0, 0), between(1, 0, 0)])])
  expect example_near(region, [:unset, :choice(3), :unset]) == [0, 1, 0]
}

test "the nearest number may be at the other end of Int" {
  (only, usual) = each((Int.min_value(), Int.max_value()), (Int.max_value(), Int.min_value()))
  region = Region.of(Bounds { sides: [spans.between(only, only)] }, []) else panic("it has one")
  expect example_near(region, [:number(usual)]) == [only]
}
