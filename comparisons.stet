// Comparing two versions of a network, and what comes of it.

part of tabletrace

// The ways that two versions can treat an input differently:
// - outcome: it has different endings, or differs between finishing, looping and matching nothing.
// - route: its paths have different lists of tables, whatever their rows.
// - fields: it finishes in both, and a field that isn't ignored ends with different values.
// - added, removed: only the new version's fields allow it, or only the old's.
pub type Difference = outcome | route | fields | added | removed

// Inputs that take the same two paths, and differ in the same ways. An added change has no course
// before, and a removed one has none after.
pub data Change { inputs: Region, kinds: List<Difference>, before: Course?, after: Course? }

// Each starting input that the versions treat differently is in exactly one of the changes.
pub type Comparison {
  pub readonly changes: List<Change>,

  // These have the names of both versions.
  schema: Frozen<Schema>,
  tables: Names,
  endings: Names,
}

// Finds the inputs that a newer version treats differently. The starting set is given as it is to
// `trace`, and may name the choices of either version. The last values of the ignored fields aren't
// compared.
pub fn Network.compare(
  self,
  newer: Network,
  start: Str,
  within: [Test] = [],
  exceptions: [List<Test>] = [],
  ignored: [Text] = [],
) -> Comparison fails Problem {
  schema = Frozen.of(@schema.merged_with(newer.schema.value))
  proof merging_widens(schema.value, @schema.value, newer.schema.value)
  pair = Pair(Version(self, schema, start), Version(newer, schema, start), ignored)
  changes = if schema.region(within, exceptions) is some(region) {
    pair.changes(region)
  } else {
    []
  }

  Comparison {
    changes,
    schema,
    tables: Names.of(@tables.list + newer.tables.list),
    endings: Names.of(@endings.list + newer.endings.list),
  }
}

// The changes that have this kind, with or without others.
pub fn Comparison.of_kind(self, kind: Difference) -> List<Change> {
  @changes.filter(change => change.kinds.has(kind))
}

// The parts of changes that bypass the table in the new version, and didn't in the old. The
// arguments mean what they do to `Report.bypassing`, and may use the names of either version.
pub fn Comparison.newly_bypassing(
  self,
  table: Str,
  within: [Test] = [],
  excused: [Text] = [],
) -> List<Change> fails Problem {
  _ = table_position(@tables, table)
  for ending in excused { _ = ending_position(@endings, ending) }
  required = @schema.pattern(within)
  var found = List<Change>()
  for change in @changes {
    if not bypasses(change.after, table, excused) or bypasses(change.before, table, excused) {
      continue
    }

    members = change.inputs.members.within(required) else continue
    found.push(Change { ..change, inputs: Region { ..change.inputs, members } })
  }

  found
}

// An input bypasses nothing in a version that doesn't allow it.
fn bypasses(course: Course?, table: Str, excused: [Text]) -> Bool {
  course is some(taken) and misses_table(taken.path, taken.outcome, table, excused)
}

// Two versions on the same merged fields.
data Pair { older: Version, newer: Version, shared_values: Frozen<Bounds>, ignored: Set<Int> }

fn Pair.new(take older: Version, take newer: Version, ignored: [Text]) -> Pair {
  var shared_values = copy older.values.value
  shared_values.narrow(newer.allowed)
  positions = Set.of(ignored.map(field => Int(older.network.schema.position(field))))
  Pair { older, newer, shared_values: Frozen.of(shared_values), ignored: positions }
}

fn Pair.changes(self, inputs: regions.Region) -> List<Change> {
  var changes = List<Change>()
  if inputs.within(@older.allowed) is some(known) {
    for flow in @older.trace(known) { changes.append(@changes_of(flow)) }
  }

  if inputs.within(@newer.allowed) is some(allowed)
      and allowed.without(@older.allowed) is some(added) {
    for flow in @newer.trace(added) {
      after = @newer.course(flow)
      changes.push(Change {
        inputs: @newer.region(flow.inputs),
        kinds: [:added],
        before: none,
        after,
      })
    }
  }

  changes
}

// Traces one of the old version's flows through the new version, so that it only meets the new
// paths that its own inputs take.
fn Pair.changes_of(self, flow: flows.Flow) -> List<Change> {
  before = @older.course(flow)
  var changes = List<Change>()
  if flow.inputs.within(@newer.allowed) is some(kept) {
    for later in take @newer.trace(kept) {
      changes.append(@changes_between(before, flow.rewrites, later))
    }
  }

  if flow.inputs.without(@newer.allowed) is some(removed) {
    changes.push(Change { inputs: @older.region(removed), kinds: [:removed], before, after: none })
  }

  changes
}

// The changes among the inputs of a new flow, which all had the same course and rewrites before.
fn Pair.changes_between(
  self,
  before: Course,
  rewrites: Rewrites,
  take flow: flows.Flow,
) -> List<Change> {
  after = @newer.course(flow)
  kinds = before.differences(after)
  (differing, alike) = if before.outcome is :finished(_) and after.outcome is :finished(_) {
    @split_by_fields(flow.inputs, rewrites, flow.rewrites)
  } else {
    (none, flow.inputs)
  }

  var changes = List<Change>()
  if differing is some(members) {
    changes.push(Change { inputs: @region(members), kinds: kinds + [:fields], before, after })
  }

  if alike is some(members) and not kinds.is_empty() {
    changes.push(Change { inputs: @region(members), kinds, before, after })
  }

  changes
}

// The inputs whose fields end differently under the two rewrites, and then the others.
fn Pair.split_by_fields(
  self,
  inputs: regions.Region,
  before: Rewrites,
  after: Rewrites,
) -> (regions.Region?, regions.Region?) {
  field_count = inputs.bounds.sides.size
  agreeing = before.apart_from(@ignored).originals_agreeing(after.apart_from(@ignored), field_count)
  pattern = agreeing else return (inputs, none)
  (inputs.without(pattern), inputs.within(pattern))
}

fn Pair.region(self, take members: regions.Region) -> Region {
  Region { schema: @older.network.schema, members, nameable: @shared_values }
}

// The differences that don't depend on an input's values.
fn Course.differences(self, other: Course) -> List<Difference> {
  has_same_outcome = match (@outcome, other.outcome) {
    (:looped(_), :looped(_)) => true
    else => @outcome == other.outcome
  }

  var kinds = List<Difference>()
  if not has_same_outcome { kinds.push(:outcome) }
  if @path.map(hop => hop.table) != other.path.map(hop => hop.table) { kinds.push(:route) }
  kinds
}
