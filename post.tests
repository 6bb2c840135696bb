// README.md's postal network, and the versions of it that several files of tests compare it with.
import ./tabletrace { Field, Network, Row, Table, at_most, one_of }

pub data Post { fields: List<Field>, intake: List<Row>, others: List<Table> }

pub fn Post.network(self) -> Network {
  Network(@fields, [Table { name: "intake", rows: @intake }] + @others)
}

pub fn posting(most_grams: Int) -> Row {
  Row { when: [at_most("grams", most_grams)], then: :finish("posted") }
}

pub fn customs(repacked_grams: Int) -> Table {
  repacking = Row { set: [("grams", :number(repacked_grams))], then: :forward("intake") }
  Table { name: "customs", rows: [posting(2000), repacking] }
}

pub fn post() -> Post {
  Post {
    fields: [Field.number("grams", 1, 30_000), Field.choice("zone", ["home", "world"])],
    intake: [posting(100), Row { when: [one_of("zone", ["world"])], then: :forward("customs") }],
    others: [customs(2001)],
  }
}

pub fn with_first_row(take row: Row) -> Network {
  var edited = post()
  edited.intake[0] = row
  edited.network()
}

pub fn with_fields(take fields: List<Field>) -> Network { Post { ..post(), fields }.network() }

pub fn with_eu() -> Network {
  with_fields([Field.number("grams", 1, 20_000), Field.choice("zone", ["home", "eu", "world"])])
}

pub fn with_stamp() -> Network {
  var edited = post()
  edited.intake[0].then = :forward("stamp")
  stamping = Row { set: [("zone", :name("home"))], then: :finish("posted") }
  edited.others.push(Table { name: "stamp", rows: [stamping] })
  edited.network()
}

pub fn with_held() -> Network {
  var edited = post()
  edited.intake[0].then = :forward("held")
  holding = Row { set: [("grams", :number(100)), ("zone", :name("home"))], then: :finish("held") }
  edited.others.push(Table { name: "held", rows: [holding] })
  edited.network()
}

pub fn with_screening() -> Network {
  var edited = post()
  edited.intake[1].then = :forward("screening")
  edited.others.push(Table { name: "screening", rows: [Row { then: :forward("customs") }] })
  edited.network()
}

pub fn without_customs() -> Network {
  var edited = Post { ..post(), others: [] }
  edited.intake[1].then = :finish("posted")
  edited.network()
}
