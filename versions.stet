// Puts two versions of a network on the same fields, which have the values of both. A name then
// stands for the same number in each, so a region from one version can be traced through the other.

part of tabletrace

// A version whose tables have been numbered by the merged fields.
data Version {
  network: Network,
  start: Size,

  // Each of these has the inputs that its own fields allow.
  allowed: Pattern,
  values: Frozen<Bounds>,
}

fn Version.new(network: Network, merged: Frozen<Schema>, start: Str) -> Version {
  widened = Network.of(merged, network.declared_tables)
  first = table_position(widened.tables, start)
  allowed = merged.pattern_of_inputs(network.schema.declared)
  var values = merged.everything()
  values.narrow(allowed)
  Version { network: widened, start: first, allowed, values: Frozen.of(values) }
}

fn Version.trace(self, take inputs: regions.Region) -> List<flows.Flow> {
  flows.trace(@network.book, @start, inputs)
}

fn Version.course(self, flow: flows.Flow) -> Course {
  @network.named_course(proof_only(@network.tables.list[@start]), flow)
}

fn Version.region(self, take members: regions.Region) -> Region {
  Region { schema: @network.schema, members, nameable: @values }
}

// The fields keep their order, and so do the choices. Those that are new come last.
fn Schema.merged_with(self, newer: Schema) -> Schema {
  for field in newer.declared { _ = @counterpart(field) }
  Schema(@declared.map(field => field.merged_with(newer.counterpart(field))))
}

// This version's field of the same name.
fn Schema.counterpart(self, field: Field) -> read Field {
  @declared[@fields.positions.get(field.name) else fail Problem.unshared_field(field.name)]
}

fn Field.merged_with(self, newer: Field) -> Field {
  values: Values = match (@values, newer.values) {
    (:numbers(ranges), :numbers(more)) => :numbers(ranges + more)
    (:names(names), :names(more)) => :names(Names.of(names + more).list)
    else => fail Problem.changed_kind(@name)
  }

  Field { name: @name, values }
}

// Matches the inputs that the narrower fields allow. It only tests those that have fewer values,
// since a search takes time for the square of a pattern's size.
fn Schema.pattern_of_inputs(self, narrower: [Field]) -> Pattern {
  pattern = @pattern(narrower.map(field => Test { field: field.name, values: field.values }))
  everything = @everything()
  Pattern(pattern.conditions.filter(condition => not everything.implies(condition)))
}
