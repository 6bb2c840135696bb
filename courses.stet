// Turns the numbered routes and rewrites that core/ finds back into the caller's names.

part of tabletrace

// What a flow, or one side of a change, says of its inputs.
pub data Course { path: List<Hop>, outcome: Outcome, rewrites: Map<Text, Value> }

// The course has the path and outcome that this first visit leads to, and the fields that it ends
// with.
pub spec fn Course.describes(self, tables: [Table], first: Visit) -> Bool {
  opaque
  first.leads_to(tables, @path, @outcome) and every field: Text {
    first.after(tables, @path.size).fields.get(field)
      == (@rewrites.get(field) else first.fields.get(field))
  }
}

// There's a course just if the fields allow the input, and it describes the input.
pub spec fn Visit.has_course(self, fields: [Field], tables: [Table], course: Course?) -> Bool {
  (course is not none) == is_input(fields, @fields)
    and if course is some(taken) { taken.describes(tables, self) }
}

fn Network.named_course(self, start: ProofOnly<Text>, flow: flows.Flow) -> Course {
  proved require @table_names.positions.get(start) is some(first) and every codes: List<Int> {
    if flow.inputs.includes(codes) {
      @schema.can_decode(codes) and flow.describes(@book, first, codes)
    }
  }

  claim @is_named(flow.route, result.path, result.outcome)
  claim every input: SpecInput {
    if is_input(@declared_fields(), input) and flow.inputs.includes(@schema.codes_of(input)) {
      result.describes(@declared_tables, Visit { table: start, fields: input })
    }
  } by {
    routes_agree(
      self,
      Visit { table: start, fields: input },
      flow.route,
      result.path,
      result.outcome,
    )
    visits_agree(self, Visit { table: start, fields: input }, result.path.size)
  }

  proof {
    example = flow.inputs.example
    prove flow.inputs.includes(example)
    route_has_names(
      self,
      State { table: @table_names.positions[start], fields: example },
      flow.route,
    )
  }

  Course {
    path: @named_path(flow.route.path),
    outcome: @named_outcome(flow.route.outcome),
    rewrites: @schema.named_rewrites(flow.rewrites),
  }
}

spec fn Network.is_named(self, route: routes.Route, path: [Hop], outcome: Outcome) -> Bool {
  path.size == route.path.size
    and (every at, hop in route.path {
      @table_names.list.get(hop.table) == path[at].table and hop.row == path[at].row
    })
    and match route.outcome {
      :finished(ending) => outcome is :finished(name) and @ending_names.list.get(ending) == name
      :unmatched => outcome is :unmatched
      :looped(at) => outcome == :looped(at)
    }
}

fn Network.named_path(self, path: [routes.Hop]) -> List<Hop> {
  proved require every hop in path { hop.table < @table_names.list.size }

  path.map(hop => Hop { table: @table_names.list[hop.table], row: hop.row })
}

fn Network.named_outcome(self, outcome: routes.Outcome) -> Outcome {
  proved require if outcome is :finished(ending) { ending < @ending_names.list.size }

  match outcome {
    :finished(ending) => :finished(@ending_names.list[ending])
    :unmatched => :unmatched
    :looped(at) => :looped(at)
  }
}

fn Schema.named_rewrites(self, rewrites: Rewrites) -> Map<Text, Value> {
  proved require @can_decode_constants(rewrites)
  claim every before: SpecInput, after: SpecInput {
    if is_input(@declared, before)
        and is_input(@declared, after)
        and @codes_of(after) == rewrites.applied(@codes_of(before)) {
      every field: Text {
        after.get(field) == (result.get(field) else before.get(field))
      }
    }
  }

  var named = Map<Text, Value>()
  for field, column in @columns {
    invariant every name, _ in named { @field_names.positions.get(name) is some(at) and at < field }
    invariant every done in 0..field {
      if rewrites.get(done) is some(code) {
        named.get(@columns[done].field) is some(value)
          and @columns[done].declared.includes(value)
          and @columns[done].code_of(value) == code
      } else {
        not named.has(@columns[done].field)
      }
    }

    if rewrites.get(field) is some(code) { named[column.field] = column.decode(code) }
  }

  named
}
