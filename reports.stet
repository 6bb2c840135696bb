// Tracing a set of inputs, and what comes of it.

part of tabletrace

// Inputs that all take the same path to the same outcome. `rewrites` has the last value that was
// written to each field, and the other fields end as they began.
pub data Flow { inputs: Region, path: List<Hop>, outcome: Outcome, rewrites: Map<Text, Value> }

// A flow is a course with its inputs. Callers read a flow's fields directly, so it can't hold a
// Course, and these two are the only conversions.
fn Flow.of(take inputs: Region, take course: Course) -> Flow {
  Course { path, outcome, rewrites } = take course
  Flow { inputs, path, outcome, rewrites }
}

spec fn Flow.course(self) -> Course {
  Course { path: @path, outcome: @outcome, rewrites: @rewrites }
}

pub spec fn Flow.describes(self, tables: [Table], first: Visit) -> Bool {
  @course().describes(tables, first)
}

// Each input of the starting set is in exactly one of the flows.
pub type Report {
  pub readonly flows: List<Flow>,
  pub readonly declared_tables: ProofOnly<List<Table>>,
  schema: Frozen<Schema>,
  table_names: Names,
  ending_names: Names,
}
  claim @table_names.are_tables_of(@declared_tables)
    and @ending_names.are_endings_of(@declared_tables)
  claim every flow in @flows { identical(flow.inputs.schema, @schema) }
  claim every flow in @flows {
    if flow.outcome is :finished(ending) { @ending_names.list.has(ending) }
  }

pub spec fn Report.declared_fields(self) -> [Field] { @schema.declared }

// Follows a set of inputs from the table named `start`. The set has every input that passes all the
// tests in `within`, apart from those that pass all the tests of one of the exceptions.
pub fn Network.trace(self, start: Str, within: [Test] = [], exceptions: [List<Test>] = []) -> Report
    fails Problem {
  spec fields = @declared_fields()
  claim succeeds
    == (has_table(@declared_tables, start) and is_valid_selection(fields, within, exceptions))

  claim if succeeds {
    result.declared_fields() == fields and result.declared_tables == @declared_tables
  }

  claim terminates
  claim never panics

  // Each starting input is in exactly one flow, and no other input is in any.
  claim if succeeds {
    every input: SpecInput {
      result.flows.count(flow => flow.inputs.includes(input))
        == Int(is_input(fields, input) and is_selected(within, exceptions, input))
    }
  }

  // A flow says what the tables do to each of its inputs.
  claim if succeeds {
    every flow in result.flows {
      every input: SpecInput {
        if flow.inputs.includes(input) {
          flow.describes(@declared_tables, Visit { table: start, fields: input })
        }
      }
    }
  }

  first = table_position(@table_names, start)
  nameable = Frozen.of(@schema.everything())
  var named = List<Flow>()
  if @schema.region(within, exceptions) is some(region) {
    var hiders = Hiders()
    found = flows.trace(@book, first, region, edit hiders)
    for at, flow in found {
      invariant every input: SpecInput {
        named.count(done => done.inputs.includes(input))
          == if is_input(fields, input) {
            found[..at].count(done => done.inputs.includes(@schema.codes_of(input)))
          } else {
            0
          }
      }

      course = @named_course(proof_only(start), flow)
      inputs = Region { schema: @schema, members: flow.inputs, nameable }
      named.push(Flow.of(inputs, course))
    }
  }

  Report {
    flows: named,
    declared_tables: proof_only(@declared_tables),
    schema: @schema,
    table_names: @table_names,
    ending_names: @ending_names,
  }
}

// Running any of a flow's inputs singly succeeds, and gives the flow's path and outcome. If `trace`
// made this claim itself, an importer couldn't prove that its calls of it don't panic.
pub proof fn flows_agree_with_runs(
  network: Network,
  start: Str,
  within: [Test],
  exceptions: [List<Test>],
) {
  claim if network.trace(start, within, exceptions) returns report {
    every flow in report.flows {
      every input: Input {
        if flow.inputs.has(input) returns true {
          network.run(start, input).path == flow.path
            and network.run(start, input).outcome == flow.outcome
        }
      }
    }
  }
}

// The name of every ending that a row has, whether or not any input reaches it.
pub fn Report.endings(self) -> [Text] {
  claim every name: Text { result.has(name) == has_ending(@declared_tables, name) }
  claim result.all_distinct(name => name)

  @ending_names.list
}

// Fails if no row has this ending, so that a misspelled one doesn't look unreachable.
pub fn Report.reaching(self, ending: Str) -> List<Flow> fails Problem {
  claim succeeds == has_ending(@declared_tables, ending)
  claim if succeeds {
    result == @flows.filter(flow => flow.outcome == :finished(ending))
  }

  _ = ending_position(@ending_names, ending)
  @flows.filter(flow => flow.outcome is :finished(name) and name == ending)
}

pub fn Report.loops(self) -> List<Flow> {
  claim result == @flows.filter(flow => flow.outcome is :looped(_))

  @flows.filter(flow => flow.outcome is :looped(_))
}

pub fn Report.unmatched(self) -> List<Flow> {
  claim result == @flows.filter(flow => flow.outcome == :unmatched)

  @flows.filter(flow => flow.outcome is :unmatched)
}

// A caller who asks for the loops, the unmatched flows and each listed ending misses no flow.
pub proof fn no_flow_is_overlooked(report: Report) {
  claim every flow in report.flows {
    match flow.outcome {
      :finished(ending) => report.endings().has(ending) and report.reaching(ending).has(flow)
      :unmatched => report.unmatched().has(flow)
      :looped(_) => report.loops().has(flow)
    }
  }
}

// The inputs that are required to visit the table, and never enter it. The requirement is on those
// whose original values pass all the tests in `within`, unless they finish with an excused ending.
// Looping or matching nothing is no excuse.
pub fn Report.bypassing(self, table: Str, within: [Test] = [], excused: [Text] = []) -> List<Flow>
    fails Problem {
  claim never panics
  claim succeeds
    == (has_table(@declared_tables, table)
      and are_valid_tests(@declared_fields(), within)
      and every ending in excused { has_ending(@declared_tables, ending) })

  // Every input that bypasses the table is reported, as often as it's in the traced flows.
  claim if succeeds {
    every input: SpecInput {
      result.count(flow => flow.inputs.includes(input)) == @flows.count(
        flow => flow.inputs.includes(input)
          and passes_all(within, input)
          and is_bypass(flow.path, flow.outcome, table, excused)
      )
    }
  }

  // No input is accused that visited the table, or with a path that it didn't take.
  claim if succeeds {
    every bypass in result {
      is_bypass(bypass.path, bypass.outcome, table, excused)
        and any flow in @flows { is_part_of(bypass, flow) }
    }
  }

  _ = table_position(@table_names, table)
  requirement = Requirement(@schema.value, @ending_names, table, within, excused)
  var found = List<Flow>()
  for flow in @flows {
    if requirement.is_missed_by(flow.path, flow.outcome) {
      found.push(Flow { ..flow, inputs: requirement.part_of(flow.inputs) else continue })
    }
  }

  found
}

spec fn is_part_of(part: Flow, whole: Flow) -> Bool {
  part.path == whole.path
    and part.outcome == whole.outcome
    and part.rewrites == whole.rewrites
    and part.inputs.declared_fields() == whole.inputs.declared_fields()
    and every input: SpecInput {
      if part.inputs.includes(input) { whole.inputs.includes(input) }
    }
}
