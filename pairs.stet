// Finds the changes between two versions, by tracing each flow of the old one through the new one.
// proofs/differences.stet defines the words that its claims use.

part of tabletrace

// Two versions on the same merged fields.
type Pair {
  older: Version,
  newer: Version,
  shared_values: Frozen<Bounds>,
  ignored: Set<Int>,
  ignored_names: ProofOnly<List<Text>>,
}
  claim identical(@older.network.schema, @newer.network.schema)
  claim is_overlap(@shared_values.value, @older.values.value, @newer.values.value)
  claim every at, column in @older.network.schema.columns {
    @ignored.has(at) == @ignored_names.has(column.field)
  }

spec fn is_overlap(shared: Bounds, a: Bounds, b: Bounds) -> Bool {
  opaque
  shared.sides.size == a.sides.size
    and shared.sides.size == b.sides.size
    and every at, side in shared.sides {
      every code: Int {
        side.includes(code) == (a.sides[at].includes(code) and b.sides[at].includes(code))
      }
    }
}

fn Pair.new(take older: Version, take newer: Version, ignored: [Text]) -> Pair {
  proved require identical(older.network.schema, newer.network.schema)
  claim succeeds == every name in ignored { has_field((old older).network.schema.declared, name) }
  claim if succeeds {
    identical(result.older, old older)
      and identical(result.newer, old newer)
      and result.ignored_names == ignored
  }

  sides = List.filled_by(
    older.values.sides.size,
    field => older.values.sides[field].intersection(newer.values.sides[field]),
  )
  positions = Set.of(ignored.map(field => Int(older.network.schema.position(field))))
  Pair {
    older,
    newer,
    shared_values: Frozen.of(Bounds { sides }),
    ignored: positions,
    ignored_names: proof_only(ignored),
  }
}

fn Pair.find_changes(self, inputs: regions.Region) -> List<Change> {
  proved require every codes: List<Int> {
    if inputs.includes(codes) { @schema().can_decode(codes) }
  }

  claim @are_changes_of(inputs, result)

  prove inputs.includes(inputs.example)
  var changes = List<Change>()
  if inputs.within(@older.allowed) is some(known) { changes = @compare_old_inputs(known) }
  if inputs.within(@newer.allowed) is some(allowed)
      and allowed.without(@older.allowed) is some(added) {
    changes.append(@additions(added))
  }

  prove every trial: Trial {
    if @is_true(trial)
        and trial.differs(@ignored_names)
        and is_input(@schema().declared, trial.input) {
      @older.allowed.includes(@schema().codes_of(trial.input))
        or @newer.allowed.includes(@schema().codes_of(trial.input))
    }
  } by {
    allowed_are_inputs(@older, trial.input)
    allowed_are_inputs(@newer, trial.input)
  }

  changes
}

// The changes to inputs that the old version allows.
fn Pair.compare_old_inputs(self, take inputs: regions.Region) -> List<Change> {
  proved require @older.allows(inputs)
  claim @are_changes_of(old inputs, result)

  var changes = List<Change>(), hiders = Hiders()
  found = @older.trace(inputs, edit hiders)
  for at, flow in found {
    invariant @are_changes_among(found[..at], changes)

    changes.append(@compare_old_flow(flow, edit hiders))
  }

  changes
}

// Each of the new version's flows is a change, if the old version refuses these inputs.
fn Pair.additions(self, take inputs: regions.Region) -> List<Change> {
  proved require @newer.allows(inputs) and @older.refuses(inputs)
  claim @are_changes_of(old inputs, result)

  var hiders = Hiders()
  found = @newer.trace(inputs, edit hiders)
  changes = found.map(flow => @addition(flow))
  proof each_flow_is_a_change(self, found, changes)
  changes
}

// Traces one of the old version's flows through the new version, so that it only meets the new
// paths that its own inputs take.
fn Pair.compare_old_flow(self, flow: flows.Flow, edit hiders: Hiders) -> List<Change> {
  proved require @older.is_flow(flow)
  claim @are_changes_of(flow.inputs, result)

  proof region_fits(@older, flow.inputs)
  before = @older.course(flow)
  var changes = List<Change>()
  if flow.inputs.within(@newer.allowed) is some(kept) {
    found = @newer.trace(kept, edit hiders)
    for at, later in found {
      invariant @are_changes_among(found[..at], changes)

      changes.append(@compare_courses(before, flow.rewrites, later))
    }
  }

  if flow.inputs.without(@newer.allowed) is some(removed) {
    changes.push(@removal(removed, before, flow.rewrites))
  }

  changes
}

// The changes among the inputs of a new flow, which all had the same course and rewrites before.
fn Pair.compare_courses(
  self,
  before: Course,
  rewrites: Rewrites,
  flow: flows.Flow,
) -> List<Change> {
  proved require @newer.is_flow(flow) and @older.allows(flow.inputs)
  proved require @older.all_take(flow.inputs, before, rewrites)
  claim @are_changes_of(flow.inputs, result)

  after = @newer.course(flow)
  kinds = before.differences(after)
  (differing, alike) = if before.outcome is :finished(_) and after.outcome is :finished(_) {
    @split_by_fields(flow.inputs, rewrites, flow.rewrites)
  } else {
    (none, copy flow.inputs)
  }

  prove @have_courses(flow.inputs, before, after)
  prove every trial: Trial {
    if @is_true(trial) and @schema().is_member(trial.input, flow.inputs) {
      if differing is some(members) and @schema().is_member(trial.input, members) {
        trial.has_kinds(kinds + [:fields], @ignored_names) and trial.differs(@ignored_names)
      } else {
        trial.has_kinds(kinds, @ignored_names) and trial.differs(@ignored_names) == (kinds.size > 0)
      }
    }
  } by {
    kinds_agree(self, trial, before, rewrites, after, flow.rewrites)
  }

  var changes = List<Change>()
  if differing is some(members) {
    changes.push(@alteration(members, kinds + [:fields], before, after))
  }

  if alike is some(members) and not kinds.is_empty() {
    changes.push(@alteration(members, kinds, before, after))
  }

  changes
}

// The inputs whose fields end differently under the two rewrites, and then the others.
fn Pair.split_by_fields(
  self,
  inputs: regions.Region,
  before: Rewrites,
  after: Rewrites,
) -> (regions.Region?, regions.Region?) {
  claim every codes: List<Int> {
    (result.0 is some(apart) and apart.includes(codes))
      == (inputs.includes(codes) and @end_apart(before, after, codes))
  }

  claim every codes: List<Int> {
    (result.1 is some(alike) and alike.includes(codes))
      == (inputs.includes(codes) and not @end_apart(before, after, codes))
  }

  field_count = inputs.bounds.sides.size
  agreeing = before.apart_from(@ignored).originals_agreeing(after.apart_from(@ignored), field_count)
  pattern = agreeing else return (inputs, none)
  (inputs.without(pattern), inputs.within(pattern))
}

// The next three each make one change: for inputs that only the new version allows, that only the
// old one does, and that both do.

fn Pair.addition(self, flow: flows.Flow) -> Change {
  proved require @newer.is_flow(flow) and @older.refuses(flow.inputs)
  claim @is_whole_change(flow.inputs, result) by { addition_is_whole(self, result, flow.rewrites) }

  Change {
    inputs: @newer.region(flow.inputs),
    kinds: [:added],
    before: none,
    after: @newer.course(flow),
  }
}

fn Pair.removal(
  self,
  take members: regions.Region,
  take before: Course,
  rewrites: Rewrites,
) -> Change {
  proved require @older.allows(members) and @newer.refuses(members)
  proved require @older.all_take(members, before, rewrites)
  claim @is_whole_change(old members, result) by { removal_is_whole(self, result, rewrites) }

  Change { inputs: @older.region(members), kinds: [:removed], before, after: none }
}

fn Pair.alteration(
  self,
  take members: regions.Region,
  kinds: [Difference],
  before: Course,
  after: Course,
) -> Change {
  proved require @older.allows(members) and @newer.allows(members)
  proved require @have_courses(members, before, after) and @have_kinds(members, kinds)
  claim @is_whole_change(old members, result)

  proof region_fits(@older, members)
  inputs = Region { schema: @older.network.schema, members, nameable: @shared_values }
  prove inputs.suits(@older.own_fields) and inputs.suits(@newer.own_fields)
  Change { inputs, kinds, before, after }
}

// The differences that don't depend on an input's values.
fn Course.differences(self, other: Course) -> List<Difference> {
  claim result.has(:outcome) == are_different_outcomes(@outcome, other.outcome)
  claim result.has(:route) == not are_same_tables(@path, other.path)
  claim every kind in result { kind is :outcome | :route }

  has_same_outcome = match (@outcome, other.outcome) {
    (:looped(_), :looped(_)) => true
    else => @outcome == other.outcome
  }

  var kinds = List<Difference>()
  if not has_same_outcome { kinds.push(:outcome) }
  if @path.map(hop => hop.table) != other.path.map(hop => hop.table) { kinds.push(:route) }
  kinds
}
