// What a caller can get wrong.

part of tabletrace

// Where a case is about a field, it holds that field's name first.
pub type Problem =
  | duplicate_field(Text)
  | duplicate_choice(Text, Text)
  | no_values(Text)
  | backward_range(Text, Range)
  | unknown_field(Text)
  | missing_field(Text)
  | wrong_kind(Text)
  | unknown_value(Text, Value)
  | set_twice(Text)
  | duplicate_table(Text)
  | unknown_table(Text)
  | unknown_ending(Text)
  | in_row(Text, Size, Problem)  // This has a table's name and the position of its row.
  | unshared_field(Text)
  | changed_kind(Text)
  | new_table(Text)

Problem is Shown {
  fn text(self) -> Text {
    // This loops, since a recursion could run out of stack on a problem that a caller has nested.
    var places = "", problem = copy self
    loop {
      reason = match problem {
        :duplicate_field(field) => "there are two fields named {field}"
        :duplicate_choice(field, name) => "the field {field} lists {name} twice"
        :no_values(field) => "the field {field} has no values"
        :backward_range(field, range) =>
          "the range {range.low}..={range.high} of {field} is backward"
        :unknown_field(field) => "there's no field named {field}"
        :missing_field(field) => "the input has no value for {field}"
        :wrong_kind(field) => "the field {field} doesn't have that kind of value"
        :unknown_value(field, value) => "the field {field} can't be {value}"
        :set_twice(field) => "the field {field} is set to two different values"
        :duplicate_table(table) => "there are two tables named {table}"
        :unknown_table(table) => "there's no table named {table}"
        :unknown_ending(ending) => "no row finishes with {ending}"
        :unshared_field(field) => "only one version has a field named {field}"
        :changed_kind(field) =>
          "the field {field} is a number in one version and a choice in the other"
        :new_table(table) =>
          "the old version lacks the table {table}, so trace the new version for its bypasses"
        :in_row(table, row, inner) => {
          places.add("in {Hop { table, row }}, ")
          problem = inner
          continue
        }
      }

      return places + reason
    }
  }
}
