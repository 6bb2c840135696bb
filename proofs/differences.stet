// Proves that the differences found between numbered flows are those between the caller's journeys.

part of tabletrace

spec fn Schema.is_member(self, input: SpecInput, members: regions.Region) -> Bool {
  is_input(@declared, input) and members.includes(@codes_of(input))
}

spec fn is_within(part: regions.Region, whole: regions.Region) -> Bool {
  every codes: List<Int> {
    if part.includes(codes) { whole.includes(codes) }
  }
}

spec fn Version.allows(self, members: regions.Region) -> Bool {
  every codes: List<Int> {
    if members.includes(codes) {
      @network.schema.can_decode(codes) and @allowed.includes(codes)
    }
  }
}

spec fn Version.refuses(self, members: regions.Region) -> Bool {
  every codes: List<Int> {
    if members.includes(codes) { not @allowed.includes(codes) }
  }
}

spec fn Version.is_flow(self, flow: flows.Flow) -> Bool {
  @allows(flow.inputs) and every codes: List<Int> {
    if flow.inputs.includes(codes) { flow.describes(@network.book, @start, codes) }
  }
}

spec fn Version.first_visit(self, input: SpecInput) -> Visit {
  Visit { table: @network.table_names.list[@start], fields: input }
}

// The version allows the input, which takes this course. The rewrites are the course's, in numbers.
spec fn Version.takes(self, input: SpecInput, course: Course, rewrites: Rewrites) -> Bool {
  opaque
  schema = @network.schema.value
  last = @first_visit(input).after(@network.declared_tables, course.path.size).fields
  is_input(@own_fields, input)
    and course.describes(@network.declared_tables, @first_visit(input))
    and is_input(schema.declared, last)
    and schema.codes_of(last) == rewrites.applied(schema.codes_of(input))
}

spec fn Version.all_take(
  self,
  members: regions.Region,
  course: Course,
  rewrites: Rewrites,
) -> Bool {
  every input: SpecInput {
    if @network.schema.is_member(input, members) { @takes(input, course, rewrites) }
  }
}

spec fn Version.has_course(self, input: SpecInput, course: Course?) -> Bool {
  @first_visit(input).has_course(@own_fields, @network.declared_tables, course)
}

spec fn Version.has_journey(self, input: SpecInput, journey: Journey?) -> Bool {
  @first_visit(input).has_journey(@own_fields, @network.declared_tables, journey)
}

spec fn Pair.schema(self) -> Schema { @older.network.schema.value }

spec fn Pair.is_true(self, trial: Trial) -> Bool {
  opaque
  @older.has_journey(trial.input, trial.before) and @newer.has_journey(trial.input, trial.after)
}

spec fn Pair.have_courses(self, members: regions.Region, before: Course?, after: Course?) -> Bool {
  every input: SpecInput {
    if @schema().is_member(input, members) {
      @older.has_course(input, before) and @newer.has_course(input, after)
    }
  }
}

// Each of these inputs differs, and in just these ways.
spec fn Pair.have_kinds(self, members: regions.Region, kinds: [Difference]) -> Bool {
  every trial: Trial {
    if @is_true(trial) and @schema().is_member(trial.input, members) {
      trial.differs(@ignored_names) and trial.has_kinds(kinds, @ignored_names)
    }
  }
}

// All that the change says is true of each of its inputs.
spec fn Pair.is_sound(self, change: Change) -> Bool {
  opaque
  identical(change.inputs.schema, @older.network.schema)
    and (change.before is none or change.inputs.suits(@older.own_fields))
    and (change.after is none or change.inputs.suits(@newer.own_fields))
    and @have_courses(change.inputs.members, change.before, change.after)
    and @have_kinds(change.inputs.members, change.kinds)
}

// The changes have each of these inputs that differs, once, and have no other input.
spec fn Pair.are_changes_of(self, members: regions.Region, changes: [Change]) -> Bool {
  (every change in changes { @is_sound(change) }) and every trial: Trial {
    if @is_true(trial) {
      changes.count(change => change.inputs.includes(trial.input))
        == Int(@schema().is_member(trial.input, members) and trial.differs(@ignored_names))
    }
  }
}

spec fn Pair.are_changes_among(self, found: [flows.Flow], changes: [Change]) -> Bool {
  (every change in changes { @is_sound(change) }) and every trial: Trial {
    if @is_true(trial) {
      changes.count(change => change.inputs.includes(trial.input))
        == if is_input(@schema().declared, trial.input) and trial.differs(@ignored_names) {
          found.count(flow => flow.inputs.includes(@schema().codes_of(trial.input)))
        } else {
          0
        }
    }
  }
}

// All of these inputs differ, and they make up the change.
spec fn Pair.is_whole_change(self, members: regions.Region, change: Change) -> Bool {
  @is_sound(change) and every trial: Trial {
    if @is_true(trial) {
      change.inputs.includes(trial.input) == @schema().is_member(trial.input, members)
        and if change.inputs.includes(trial.input) { trial.differs(@ignored_names) }
    }
  }
}

spec fn Pair.end_apart(self, before: Rewrites, after: Rewrites, codes: [Int]) -> Bool {
  opaque
  any field in 0..codes.size {
    not @ignored.has(field) and before.applied(codes)[field] != after.applied(codes)[field]
  }
}

// A region has a side for each field, because its example has a value for each.
proof fn region_fits(version: Version, members: regions.Region) {
  require version.allows(members)
  claim members.bounds.sides.size == version.network.schema.columns.size
}

proof fn values_agree(schema: Schema, a: SpecInput, b: SpecInput) {
  require is_input(schema.declared, a), is_input(schema.declared, b)
  claim every at, column in schema.columns {
    (a.get(column.field) == b.get(column.field))
      == (schema.codes_of(a)[at] == schema.codes_of(b)[at])
  }

  claim every name: Text {
    schema.field_names.positions.has(name) or a.get(name) == b.get(name)
  }
}

// How an input differs, if both versions allow it.
proof fn kinds_agree(
  pair: Pair,
  trial: Trial,
  before: Course,
  earlier: Rewrites,
  after: Course,
  later: Rewrites,
) {
  spec ignored = pair.ignored_names

  require pair.is_true(trial)
  require pair.older.takes(trial.input, before, earlier),
    pair.newer.takes(trial.input, after, later)

  claim trial.differs_in(:outcome, ignored) == are_different_outcomes(before.outcome, after.outcome)
  claim trial.differs_in(:route, ignored) == not are_same_tables(before.path, after.path)
  claim trial.differs_in(:fields, ignored)
    == (before.outcome is :finished(_)
      and after.outcome is :finished(_)
      and pair.end_apart(earlier, later, pair.schema().codes_of(trial.input)))
  claim not trial.differs_in(:added, ignored) and not trial.differs_in(:removed, ignored)

  prove trial.before is not none and trial.after is not none
  if trial.before is some(was) and trial.after is some(now) {
    prove was.path == before.path and was.outcome == before.outcome
    prove now.path == after.path and now.outcome == after.outcome
    ends_agree(pair, trial.input, earlier, was.fields, later, now.fields)
  }
}

proof fn ends_agree(
  pair: Pair,
  input: SpecInput,
  earlier: Rewrites,
  was: Input,
  later: Rewrites,
  now: Input,
) {
  spec schema = pair.schema()
  spec codes = schema.codes_of(input)

  require is_input(schema.declared, SpecMap.of(was)),
    schema.codes_of(SpecMap.of(was)) == earlier.applied(codes)
  require is_input(schema.declared, SpecMap.of(now)),
    schema.codes_of(SpecMap.of(now)) == later.applied(codes)

  claim pair.end_apart(earlier, later, codes) == any name: Text {
    not pair.ignored_names.has(name) and was.get(name) != now.get(name)
  }

  values_agree(schema, SpecMap.of(was), SpecMap.of(now))
}

proof fn each_flow_is_a_change(pair: Pair, found: [flows.Flow], changes: [Change]) {
  require found.size == changes.size
  require every at, flow in found { pair.is_whole_change(flow.inputs, changes[at]) }
  claim pair.are_changes_among(found, changes)
}

proof fn addition_is_whole(pair: Pair, change: Change, rewrites: Rewrites) {
  spec members = change.inputs.members

  require identical(change.inputs.schema, pair.newer.network.schema),
    change.inputs.suits(pair.newer.own_fields)
  require change.kinds == [:added], change.before is none, pair.older.refuses(members)
  require change.after is some(course) and pair.newer.all_take(members, course, rewrites)

  claim pair.is_whole_change(members, change)

  prove every input: SpecInput {
    if change.inputs.includes(input) {
      pair.older.has_course(input, none) and pair.newer.has_course(input, change.after)
    }
  } by {
    allowed_are_inputs(pair.older, input)
  }

  prove every trial: Trial {
    if pair.is_true(trial) and change.inputs.includes(trial.input) {
      trial.differs_in(:added, pair.ignored_names)
        and trial.has_kinds(change.kinds, pair.ignored_names)
    }
  }
}

proof fn removal_is_whole(pair: Pair, change: Change, rewrites: Rewrites) {
  spec members = change.inputs.members

  require identical(change.inputs.schema, pair.older.network.schema),
    change.inputs.suits(pair.older.own_fields)
  require change.kinds == [:removed], change.after is none, pair.newer.refuses(members)
  require change.before is some(course) and pair.older.all_take(members, course, rewrites)

  claim pair.is_whole_change(members, change)

  prove every input: SpecInput {
    if change.inputs.includes(input) {
      pair.older.has_course(input, change.before) and pair.newer.has_course(input, none)
    }
  } by {
    allowed_are_inputs(pair.newer, input)
  }

  prove every trial: Trial {
    if pair.is_true(trial) and change.inputs.includes(trial.input) {
      trial.differs_in(:removed, pair.ignored_names)
        and trial.has_kinds(change.kinds, pair.ignored_names)
    }
  }
}

// A new bypass is of an added input, or has another route or another outcome.
proof fn bypass_is_a_difference(trial: Trial, table: Str, excused: [Text], ignored: [Text]) {
  claim if trial.newly_bypasses(table, excused) { trial.differs(ignored) }
}

proof fn course_is_journey(
  fields: [Field],
  tables: [Table],
  first: Visit,
  course: Course?,
  journey: Journey?,
) {
  require first.has_course(fields, tables, course), first.has_journey(fields, tables, journey)
  claim (course is not none) == (journey is not none)
  claim if course is some(said) and journey is some(taken) {
    said.path == taken.path and said.outcome == taken.outcome
  }
}
