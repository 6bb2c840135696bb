// Tracing a set of inputs, and what comes of it.

part of tabletrace

// A set of inputs, as they were before any table rewrote them. It's never empty.
pub type Region { schema: Frozen<Schema>, members: regions.Region }

// Inputs that all take the same path to the same outcome. `rewrites` has the last value that was
// written to each field, and the other fields end as they began.
pub data Flow { inputs: Region, path: List<Hop>, outcome: Outcome, rewrites: Map<Text, Value> }

// Each input of the starting set is in exactly one of the flows.
pub type Report {
  pub readonly flows: List<Flow>,
  schema: Frozen<Schema>,
  tables: Names,
  endings: Names,
}

// Follows a set of inputs from the table named `start`. The set has every input that passes all the
// tests in `within`, apart from those that pass all the tests of one of the exceptions.
pub fn Network.trace(self, start: Str, within: [Test] = [], exceptions: [List<Test>] = []) -> Report
    fails Problem {
  // Each starting input is in exactly one flow, and no other input is in any.
  claim if succeeds and @schema.region(within, exceptions) returns starting {
    every codes: List<Int> {
      result.flows.count(flow => flow.inputs.members.includes(codes))
        == Int(starting is some(region) and region.includes(codes))
    }
  }

  // Running any of a flow's inputs singly gives the flow's path and outcome.
  claim if succeeds {
    every flow in result.flows {
      every input: Input {
        if flow.inputs.has(input) returns true and @run(start, input) returns journey {
          journey.path == flow.path and journey.outcome == flow.outcome
        }
      }
    }
  }

  first = table_position(@tables, start)
  var named = List<Flow>()
  if @schema.region(within, exceptions) is some(region) {
    found = flows.trace(@book, first, region)
    for at, flow in found {
      invariant every codes: List<Int> {
        named.count(done => done.inputs.members.includes(codes))
          == found[..at].count(done => done.inputs.includes(codes))
      }

      proof flows.route_is_shared(@book, first, flow)
      named.push(@named_flow(flow))
    }
  }

  Report { flows: named, schema: @schema, tables: @tables, endings: @endings }
}

fn Schema.region(self, within: [Test], exceptions: [List<Test>]) -> regions.Region? {
  var bounds = @everything()
  bounds.narrow(@pattern(within))
  regions.Region.of(bounds, exceptions.map(tests => @pattern(tests)))
}

// The name of every ending that a row has, whether or not any input reaches it.
pub fn Report.endings(self) -> [Text] { @endings.list }

// Fails if no row has this ending, so that a misspelled one doesn't look unreachable.
pub fn Report.reaching(self, ending: Str) -> List<Flow> fails Problem {
  _ = ending_position(@endings, ending)
  @flows.filter(flow => flow.outcome is :finished(name) and name == ending)
}

pub fn Report.loops(self) -> List<Flow> { @flows.filter(flow => flow.outcome is :looped(_)) }
pub fn Report.unmatched(self) -> List<Flow> { @flows.filter(flow => flow.outcome is :unmatched) }

// The inputs that are required to visit the table, and never enter it. The requirement is on those
// whose original values pass all the tests in `within`, unless they finish with an excused ending.
// Looping or matching nothing is no excuse.
pub fn Report.bypassing(self, table: Str, within: [Test] = [], excused: [Text] = []) -> List<Flow>
    fails Problem {
  _ = table_position(@tables, table)
  for ending in excused { _ = ending_position(@endings, ending) }
  bypasses(@flows, table, @schema.pattern(within), excused)
}

fn bypasses(traced: [Flow], table: Str, required: Pattern, excused: [Text]) -> List<Flow> {
  // Every input that bypasses the table is reported, as often as it's in the traced flows.
  claim every input: List<Int> {
    result.count(flow => flow.inputs.members.includes(input)) == traced.count(
      flow => flow.inputs.members.includes(input)
        and required.includes(input)
        and is_bypass(flow, table, excused)
    )
  }

  // No input is accused that visited the table, or with a path that it didn't take.
  claim every bypass in result {
    is_bypass(bypass, table, excused) and any flow in traced { is_part_of(bypass, flow) }
  }

  var found = List<Flow>()
  for flow in traced {
    if flow.path.any(hop => hop.table == table) { continue }
    if flow.outcome is :finished(ending) and excused.has(ending) { continue }
    members = flow.inputs.members.within(required) else continue
    found.push(Flow { ..flow, inputs: Region { schema: flow.inputs.schema, members } })
  }

  found
}

spec fn is_bypass(flow: Flow, table: Str, excused: [Text]) -> Bool {
  (every hop in flow.path { hop.table != table })
    and every ending in excused { flow.outcome != :finished(ending) }
}

spec fn is_part_of(part: Flow, whole: Flow) -> Bool {
  part.path == whole.path and part.outcome == whole.outcome and every input: List<Int> {
    if part.inputs.members.includes(input) { whole.inputs.members.includes(input) }
  }
}

pub fn Region.has(self, input: Input) -> Bool fails Problem { @members.has(@schema.encode(input)) }

// The region's least input, comparing fields and choices in the order that they were declared.
pub fn Region.example(self) -> Input { @schema.decode(@members.example) }

fn Network.named_flow(self, flow: flows.Flow) -> Flow {
  claim result.inputs.members == flow.inputs and identical(result.inputs.schema, @schema)
  claim @is_named(flow.route, result.path, result.outcome)

  var rewrites = Map<Text, Value>()
  for field, column in @schema.columns {
    if flow.rewrites.get(field) is some(code) { rewrites[column.field] = column.decode(code) }
  }

  Flow {
    inputs: Region { schema: @schema, members: flow.inputs },
    path: @named_path(flow.route.path),
    outcome: @named_outcome(flow.route.outcome),
    rewrites,
  }
}
