// Builds the plain networks that the scripts here and tests/scale.tests start from.
import tabletrace { Field, Network, Row, Table }

pub fn numbered_fields(count: Size, high: Int) -> List<Field> {
  List.filled_by(count, i => Field.number("f{i}", 0, high))
}

pub fn one_table(fields: [Field], take rows: List<Row>) -> Network {
  Network(fields, [Table { name: "only", rows }])
}
