// A small network that several files of tests use.
import ./tabletrace { Field, Input, Network, Row, Table, Value, at_least, one_of }

pub fn parcel_fields() -> List<Field> {
  [Field.number("grams", 1, 100), Field.choice("zone", ["home", "eu", "world"])]
}

pub fn parcel(grams: Int, zone: Str) -> Input {
  Map.of_pairs([("grams", Value.number(grams)), ("zone", Value.name(zone))])
}

// Heavy parcels are repacked to 50 grams and sent back. Those for the EU go round in circles, and
// nothing takes the ones for the rest of the world.
pub fn depot() -> Network {
  Network(parcel_fields(), [
    Table {
      name: "intake",
      rows: [
        Row { when: [at_least("grams", 51)], then: :forward("repack") },
        Row { when: [one_of("zone", ["home"])], then: :finish("van") },
        Row { when: [one_of("zone", ["eu"])], then: :forward("repack") },
      ],
    },
    Table {
      name: "repack",
      rows: [Row { set: [("grams", :number(50))], then: :forward("intake") }],
    },
  ])
}
