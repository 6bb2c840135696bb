// Four teams each keep a table that routes parcels, and each table looks right by itself. Tracing
// every parcel through all of them finds three faults.
import tabletrace { Field, Flow, Network, Row, Table, at_least, at_most, between, one_of }

fn fields() -> List<Field> {
  [
    Field.number("grams", 1, 30_000),
    Field.choice("zone", ["home", "eu", "world"]),
    Field.choice("service", ["standard", "express", "freight"]),
  ]
}

fn tables() -> List<Table> {
  intake: List<Row> = [
    Row {
      when: [at_least("grams", 20_001)],
      set: [("service", :name("freight"))],
      then: :forward("road"),
    },
    Row { when: [one_of("service", ["express"])], then: :forward("air") },
    Row { when: [one_of("zone", ["world"])], then: :forward("customs") },
    Row { then: :forward("road") },
  ]

  customs: List<Row> = [
    Row { when: [at_most("grams", 10_000)], then: :forward("air") },
    Row { then: :finish("held") },
  ]

  // A parcel that's too heavy to fly goes back to intake as standard. That's not a loop.
  air: List<Row> = [
    Row { when: [at_most("grams", 10_000)], then: :finish("flown") },
    Row { set: [("service", :name("standard"))], then: :forward("intake") },
  ]

  road: List<Row> = [
    Row { when: [one_of("zone", ["home"])], then: :finish("driven") },
    Row { when: [one_of("zone", ["eu"]), between("grams", 1, 25_000)], then: :finish("driven") },
    Row {
      when: [one_of("zone", ["world"])],
      set: [("service", :name("express"))],
      then: :forward("air"),
    },
  ]

  [
    Table { name: "intake", rows: intake },
    Table { name: "customs", rows: customs },
    Table { name: "air", rows: air },
    Table { name: "road", rows: road },
  ]
}

fn print_flows(title: Str, flows: [Flow]) {
  Console.print("{title}:")
  for flow in flows { Console.print("  {flow}") }
}

fn main() {
  network = Network(fields(), tables())
  report = network.trace("intake")
  for ending in report.endings() {
    print_flows("Parcels that are {ending}", report.reaching(ending))
  }

  print_flows("Parcels that go round forever", report.loops())
  print_flows("Parcels that no row takes", report.unmatched())

  abroad = one_of("zone", ["world"])
  bypasses = report.bypassing("customs", within: [abroad])
  print_flows("Parcels for the world that miss customs", bypasses)

  for flow in bypasses.first_items(1) {
    example = flow.inputs.example()
    Console.print("For example, {example} takes {network.run("intake", example).path}")
  }
}
