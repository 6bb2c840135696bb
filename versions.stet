// Puts two versions of a network on the same fields, which have the values of both. A name then
// stands for the same number in each, so a region from one version can be traced through the other.

part of tabletrace

// A version whose tables have been numbered by the merged fields.
type Version {
  network: Network,
  start: Size,
  own_fields: ProofOnly<List<Field>>,

  // Each of these has the inputs that its own fields allow.
  allowed: Pattern,
  values: Frozen<Bounds>,
}
  claim @start < @network.table_names.list.size and @allowed.fits(@network.schema.columns.size)
  claim widens(@network.schema.declared, @own_fields)
  claim @network.schema.are_bounds_for(@own_fields, @values.value)
  claim @network.schema.is_pattern_of(@values.value, @allowed)

// Each side has just the values that the narrower field of that name can have.
spec fn Schema.are_bounds_for(self, narrower: [Field], bounds: Bounds) -> Bool {
  opaque
  @encloses(bounds) and every at, column in @columns {
    every field in narrower {
      if field.name == column.field { column.is_side_for(field.values, bounds.sides[at]) }
    }
  }
}

spec fn Column.is_side_for(self, narrower: Values, side: Spans) -> Bool {
  opaque
  every value: Value {
    if @declared.includes(value) { side.includes(@code_of(value)) == narrower.includes(value) }
  }
}

spec fn Schema.is_pattern_of(self, bounds: Bounds, pattern: Pattern) -> Bool {
  opaque
  every codes: List<Int> {
    if @can_decode(codes) { pattern.includes(codes) == bounds.includes(codes) }
  }
}

fn Version.new(network: Network, merged: Frozen<Schema>, start: Str) -> Version {
  proved require widens(merged.declared, network.declared_fields())
  claim succeeds == has_table(network.declared_tables, start)
  claim if succeeds {
    identical(result.network.schema, merged)
      and result.network.declared_tables == network.declared_tables
      and result.network.table_names.list[result.start] == start
      and result.own_fields == network.declared_fields()
  }

  proof tables_stay_valid(merged.declared, network.declared_fields(), network.declared_tables)
  widened = Network.of(merged, network.declared_tables)
  first = table_position(widened.table_names, start)
  values = merged.bounds_for(network.schema.value)
  Version {
    network: widened,
    start: first,
    own_fields: proof_only(network.schema.declared),
    allowed: merged.pattern_of(values),
    values: Frozen.of(values),
  }
}

fn Version.trace(self, take inputs: regions.Region, edit hiders: Hiders) -> List<flows.Flow> {
  proved require @allows(inputs)
  claim every codes: List<Int> {
    result.count(flow => flow.inputs.includes(codes)) == Int((old inputs).includes(codes))
  }

  claim every flow in result { @is_flow(flow) and is_within(flow.inputs, old inputs) }

  flows.trace(@network.book, @start, inputs, edit hiders)
}

fn Version.course(self, flow: flows.Flow) -> Course {
  proved require @is_flow(flow)
  claim every input: SpecInput {
    if @network.schema.is_member(input, flow.inputs) { @takes(input, result, flow.rewrites) }
  } by {
    allowed_are_inputs(self, input)
    visits_agree(@network, @first_visit(input), result.path.size)
  }

  @network.named_course(proof_only(@network.table_names.list[@start]), flow)
}

fn Version.region(self, take members: regions.Region) -> Region {
  proved require @allows(members)
  claim identical(result.schema, @network.schema) and result.members == old members
  claim result.suits(@own_fields)

  Region { schema: @network.schema, members, nameable: @values }
}

// The fields keep their order, and so do the choices. Those that are new come last.
fn Schema.merged_with(self, newer: Schema) -> Schema {
  claim succeeds == are_comparable(@declared, newer.declared)
  claim if succeeds { are_merged(result.declared, @declared, newer.declared) }

  for field in newer.declared { _ = @counterpart(field) }
  Schema(@declared.map(field => field.merged_with(newer.counterpart(field))))
}

// This version's field of the same name.
fn Schema.counterpart(self, field: Field) -> read Field {
  claim succeeds == any declared in @declared { declared.name == field.name }
  claim if succeeds {
    @declared.has(result)
      and every declared in @declared { (declared.name == field.name) == (declared == result) }
  }

  @declared[@field_names.positions.get(field.name) else fail Problem.unshared_field(field.name)]
}

fn Field.merged_with(self, newer: Field) -> Field {
  claim succeeds == @values.is_same_kind(newer.values)
  claim if succeeds {
    result.name == @name and result.values.is_union_of(@values, newer.values)
  }

  claim if succeeds and @is_valid() and newer.is_valid() { result.is_valid() }

  values: Values = match (@values, newer.values) {
    (:numbers(ranges), :numbers(more)) => :numbers(ranges + more)
    (:names(names), :names(more)) => :names(Names.of(names + more).list)
    else => fail Problem.changed_kind(@name)
  }

  Field { name: @name, values }
}

fn Schema.bounds_for(self, narrower: Schema) -> Bounds {
  proved require widens(@declared, narrower.declared)
  claim succeeds and @are_bounds_for(narrower.declared, result)

  Bounds {
    sides: List.filled_by(
      @columns.size,
      at => @columns[at].side_for(narrower.counterpart(@declared[at])),
    ),
  }
}

fn Column.side_for(self, narrower: Field) -> Spans {
  proved require narrower.is_valid() and @declared.covers(narrower.values)
  claim succeeds and @is_side_for(narrower.values, result)
  claim every code: Int {
    if succeeds and result.includes(code) { @domain.includes(code) }
  }

  @passing(Test { field: narrower.name, values: narrower.values })
}

// Matches the inputs within the bounds. It only tests the fields that have fewer values there,
// since a search takes time for the square of a pattern's size.
fn Schema.pattern_of(self, bounds: Bounds) -> Pattern {
  proved require bounds.sides.size == @columns.size
  claim @is_pattern_of(bounds, result) and result.fits(@columns.size)

  var conditions = List<Condition>()
  for field, values in bounds.sides {
    invariant every codes: List<Int> {
      if @can_decode(codes) {
        (every condition in conditions { condition.includes(codes) })
          == every done in 0..field { bounds.sides[done].includes(codes[done]) }
      }
    }

    if not @columns[field].domain.is_within(values) { conditions.push(Condition { field, values }) }
  }

  Pattern(conditions)
}
