// Comparing two versions of a network, and what comes of it.

part of tabletrace

// The ways that two versions can treat an input differently:
// - outcome: it has different endings, or differs between finishing, looping and matching nothing.
// - route: its paths have different lists of tables, whatever their rows.
// - fields: it finishes in both, and a field that isn't ignored ends with different values.
// - added, removed: only the new version's fields allow it, or only the old's.
pub type Difference = outcome | route | fields | added | removed

// Inputs that take the same two paths, and differ in the same ways. An added change has no course
// before, and a removed one has none after.
pub data Change { inputs: Region, kinds: List<Difference>, before: Course?, after: Course? }

// Each starting input that the versions treat differently is in exactly one of the changes.
pub type Comparison {
  pub readonly changes: List<Change>,
  pub readonly old_tables: ProofOnly<List<Table>>,
  pub readonly new_tables: ProofOnly<List<Table>>,

  old_table_names: Names,
  new_table_names: Names,

  // These have the names of both versions.
  schema: Frozen<Schema>,
  ending_names: Names,
}
  claim every change in @changes { identical(change.inputs.schema, @schema) }
  claim @old_table_names.are_tables_of(@old_tables) and @new_table_names.are_tables_of(@new_tables)
  claim every name: Text {
    @ending_names.list.has(name) == (has_ending(@old_tables, name) or has_ending(@new_tables, name))
  }

pub spec fn Comparison.merged_fields(self) -> [Field] { @schema.declared }

// The trial has its input's journeys through this version and the newer one.
pub spec fn Network.gives(self, newer: Network, start: Str, trial: Trial) -> Bool {
  first = Visit { table: start, fields: trial.input }
  first.has_journey(@declared_fields(), @declared_tables, trial.before)
    and first.has_journey(newer.declared_fields(), newer.declared_tables, trial.after)
}

// Finds the inputs that a newer version treats differently. The starting set is given as it is to
// `trace`, and may name the choices of either version. The last values of the ignored fields aren't
// compared.
pub fn Network.compare(
  self,
  newer: Network,
  start: Str,
  within: [Test] = [],
  exceptions: [List<Test>] = [],
  ignored: [Text] = [],
) -> Comparison fails Problem {
  spec old_fields = @declared_fields()
  spec new_fields = newer.declared_fields()

  claim succeeds
    == (are_comparable(old_fields, new_fields)
      and has_table(@declared_tables, start)
      and has_table(newer.declared_tables, start)
      and (every name in ignored { has_field(old_fields, name) })
      and are_valid_in_either(old_fields, new_fields, within)
      and every tests in exceptions { are_valid_in_either(old_fields, new_fields, tests) })

  claim if succeeds {
    are_merged(result.merged_fields(), old_fields, new_fields)
      and result.old_tables == @declared_tables
      and result.new_tables == newer.declared_tables
  }

  claim terminates
  claim never panics

  // Each starting input that differs is in exactly one change, and no other input is in any.
  claim if succeeds {
    every trial: Trial {
      if @gives(newer, start, trial) {
        result.changes.count(change => change.inputs.includes(trial.input))
          == Int(is_selected(within, exceptions, trial.input) and trial.differs(ignored))
      }
    }
  }

  // A change has exactly the kinds that are true of each of its inputs.
  claim if succeeds {
    every change in result.changes {
      every trial: Trial {
        if @gives(newer, start, trial) and change.inputs.includes(trial.input) {
          trial.has_kinds(change.kinds, ignored)
        }
      }
    }
  }

  // It says what each version that allows its inputs does to them, and has no course for another.
  claim if succeeds {
    every change in result.changes {
      every input: SpecInput {
        if change.inputs.includes(input) {
          first = Visit { table: start, fields: input }
          first.has_course(old_fields, @declared_tables, change.before)
            and first.has_course(new_fields, newer.declared_tables, change.after)
        }
      }
    }
  }

  // Those versions accept its region's tests, as `Region.exceptions` claims.
  claim if succeeds {
    every change in result.changes {
      (change.before is none or change.inputs.suits(old_fields))
        and (change.after is none or change.inputs.suits(new_fields))
    }
  }

  schema = Frozen.of(@schema.merged_with(newer.schema.value))
  proof merging_widens(schema.value, @schema.value, newer.schema.value)
  pair = Pair(Version(self, schema, start), Version(newer, schema, start), ignored)
  prove every tests: List<Test> {
    are_valid_tests(schema.declared, tests) == are_valid_in_either(old_fields, new_fields, tests)
  } by {
    merged_tests_agree(schema.declared, old_fields, new_fields, tests)
  }

  prove every trial: Trial { pair.is_true(trial) == @gives(newer, start, trial) }
  prove every trial: Trial {
    if pair.is_true(trial) and trial.differs(ignored) { is_input(schema.declared, trial.input) }
  } by {
    allowed_are_inputs(pair.older, trial.input)
    allowed_are_inputs(pair.newer, trial.input)
  }

  changes = if schema.region(within, exceptions) is some(region) {
    pair.find_changes(region)
  } else {
    []
  }

  Comparison {
    changes,
    old_tables: proof_only(@declared_tables),
    new_tables: proof_only(newer.declared_tables),
    old_table_names: @table_names,
    new_table_names: newer.table_names,
    schema,
    ending_names: Names.of(@ending_names.list + newer.ending_names.list),
  }
}

// The changes that have this kind, with or without others.
pub fn Comparison.of_kind(self, kind: Difference) -> List<Change> {
  claim result == @changes.filter(change => change.kinds.has(kind))

  @changes.filter(change => change.kinds.has(kind))
}

// The parts of changes that bypass the table in the new version, and didn't in the old. The
// arguments mean what they do to `Report.bypassing`, and the tests and endings may use the names of
// either version. The old version has to have the table. If it didn't, all of its inputs would have
// missed the table already, and an empty answer would hide those that still do.
pub fn Comparison.newly_bypassing(
  self,
  table: Str,
  within: [Test] = [],
  excused: [Text] = [],
) -> List<Change> fails Problem {
  claim terminates
  claim never panics
  claim succeeds
    == (has_table(@old_tables, table)
      and are_valid_tests(@merged_fields(), within)
      and every ending in excused {
        has_ending(@old_tables, ending) or has_ending(@new_tables, ending)
      })

  // Every input that newly bypasses the table is reported, as often as it's in the changes.
  claim if succeeds {
    every input: SpecInput {
      result.count(part => part.inputs.includes(input)) == @changes.count(
        change => change.inputs.includes(input)
          and passes_all(within, input)
          and is_new_bypass(change, table, excused)
      )
    }
  }

  // No input is accused with kinds or courses that it doesn't have.
  claim if succeeds {
    every part in result {
      is_new_bypass(part, table, excused) and any change in @changes { part.is_part_of(change) }
    }
  }

  if not @old_table_names.positions.has(table) {
    is_new = @new_table_names.positions.has(table)
    fail if is_new { Problem.new_table(table) } else { Problem.unknown_table(table) }
  }

  requirement = Requirement(@schema.value, @ending_names, table, within, excused)
  var found = List<Change>()
  for change in @changes {
    if bypasses(change.after, requirement) and not bypasses(change.before, requirement) {
      found.push(Change { ..change, inputs: requirement.part_of(change.inputs) else continue })
    }
  }

  found
}

// An input bypasses nothing in a version that doesn't allow it.
fn bypasses(course: Course?, requirement: Requirement) -> Bool {
  course is some(taken) and requirement.is_missed_by(taken.path, taken.outcome)
}

spec fn is_new_bypass(change: Change, table: Str, excused: [Text]) -> Bool {
  (change.after is some(now) and is_bypass(now.path, now.outcome, table, excused))
    and not (change.before is some(was) and is_bypass(was.path, was.outcome, table, excused))
}

spec fn Change.is_part_of(self, whole: Change) -> Bool {
  @kinds == whole.kinds
    and @before == whole.before
    and @after == whole.after
    and @inputs.declared_fields() == whole.inputs.declared_fields()
    and (every input: SpecInput {
      if @inputs.includes(input) { whole.inputs.includes(input) }
    })
    and every fields: List<Field> {
      if whole.inputs.suits(fields) { @inputs.suits(fields) }
    }
}

// No new bypass is missed for want of a change, and no other input is accused. This goes by the
// input's own journeys, and not by the changes.
pub proof fn new_bypasses_are_exact(
  older: Network,
  newer: Network,
  start: Str,
  within: [Test],
  exceptions: [List<Test>],
  ignored: [Text],
  table: Str,
  required: [Test],
  excused: [Text],
  trial: Trial,
) {
  require older.gives(newer, start, trial)

  claim if older.compare(newer, start, within, exceptions, ignored) returns comparison {
    if comparison.newly_bypassing(table, required, excused) returns parts {
      parts.count(part => part.inputs.includes(trial.input)) == Int(
        is_selected(within, exceptions, trial.input)
          and passes_all(required, trial.input)
          and trial.newly_bypasses(table, excused)
      )
    }
  }

  bypass_is_a_difference(trial, table, excused, ignored)
  if older.compare(newer, start, within, exceptions, ignored) returns comparison {
    prove every change in comparison.changes {
      if change.inputs.includes(trial.input) {
        is_new_bypass(change, table, excused) == trial.newly_bypasses(table, excused)
      }
    } by {
      // The change's courses are the input's journeys. An importer's search is long without this.
      first = Visit { table: start, fields: trial.input }
      course_is_journey(
        older.declared_fields(),
        older.declared_tables,
        first,
        change.before,
        trial.before,
      )
      course_is_journey(
        newer.declared_fields(),
        newer.declared_tables,
        first,
        change.after,
        trial.after,
      )
    }
  }
}

// Running any of a change's inputs singly succeeds in each version that it has a course for, and
// gives that course's path, outcome and rewrites.
pub proof fn changes_agree_with_runs(
  older: Network,
  newer: Network,
  start: Str,
  within: [Test],
  exceptions: [List<Test>],
  ignored: [Text],
  input: Input,
) {
  claim if older.compare(newer, start, within, exceptions, ignored) returns comparison {
    every change in comparison.changes {
      if change.inputs.has(input) returns true {
        (if change.before is some(course) { course.is_run(input, older.run(start, input)) })
          and if change.after is some(course) { course.is_run(input, newer.run(start, input)) }
      }
    }
  }
}

spec fn Course.is_run(self, input: Input, journey: Journey) -> Bool {
  journey.path == @path and journey.outcome == @outcome and every field: Text {
    journey.fields.get(field) == (@rewrites.get(field) else input.get(field))
  }
}

// An edit that's said to change nothing is safe to ship: whatever finished before still does, with
// the same ending and the same fields.
pub proof fn no_change_is_hidden(older: Network, newer: Network, start: Str, input: Input) {
  claim if older.compare(newer, start) returns comparison and comparison.changes.is_empty() {
    if older.run(start, input) returns was and was.outcome is :finished(_) {
      newer.run(start, input).outcome == was.outcome
        and newer.run(start, input).fields == was.fields
    }
  }

  if older.run(start, input) returns was {
    // If the new version refused the input, that would be a change.
    prove Trial { input: SpecMap.of(input), before: was, after: none }.differs_in(:removed, [])
    if newer.run(start, input) returns now {
      trial = Trial { input: SpecMap.of(input), before: was, after: now }
      prove older.gives(newer, start, trial)
      prove if not trial.differs([]) {
        not trial.differs_in(:outcome, []) and not trial.differs_in(:fields, [])
      }
    }
  }
}
