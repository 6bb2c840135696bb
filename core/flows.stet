// Follows a whole region through the tables, dividing it wherever its inputs part ways.
//
// Regions always describe the original inputs. What the tables have written is kept beside them,
// and each test is read back through it.
import ./hiders { Hiders }
import ./patterns { Pattern }
import ./regions { Region }
import ./rewrites { Rewrites }
import ./routes { Hop, Outcome, Route, Rulebook, State }
import ./splits { Part, split }
import ./states

// The inputs that take one route, and what's been written over their fields by the end of it.
pub data Flow { inputs: Region, route: Route, rewrites: Rewrites }

// Inputs that are arriving at a table enter it once they're known not to be looping.
type Stage = arriving(Size) | entered(Size) | ended(Outcome)

// Inputs that have stayed together so far. `earlier` has their rewrites as they began each hop.
data Branch {
  inputs: Region,
  path: List<Hop>,
  earlier: List<Rewrites>,
  rewrites: Rewrites,
  stage: Stage,
}

// The flow has the route that this input takes, and the fields that it ends with.
pub spec fn Flow.describes(self, book: Rulebook, start: Int, input: [Int]) -> Bool {
  first = State { table: start, fields: input }
  book.is_route(first, @route)
    and @rewrites.applied(input) == book.after(first, @route.path.size).fields
}

// All that the branch records is true of this input's journey.
spec fn Branch.describes(self, book: Rulebook, start: Int, input: [Int]) -> Bool {
  opaque
  first = State { table: start, fields: input }
  now = book.after(first, @path.size)
  input.size == book.field_count
    and @earlier.size == @path.size
    and (every at, rewrites in @earlier { rewrites.applied(input) == book.after(first, at).fields })
    and @rewrites.applied(input) == now.fields
    and match @stage {
      :arriving(table) => book.is_on_the_way(first, @path, table)
      :entered(table) => book.is_on_the_way(first, @path, table)
        and every at in 0..@path.size { book.after(first, at) != now }
      :ended(outcome) => book.is_route(first, Route { path: @path, outcome })
    }
}

spec fn is_sound(book: Rulebook, start: Int, branch: Branch) -> Bool {
  every input: List<Int> {
    if branch.inputs.includes(input) { branch.describes(book, start, input) }
  }
}

// How many more times the branch can be split, which happens twice for each hop.
spec fn Branch.splits_left(self, book: Rulebook) -> Int {
  claim result >= 0

  hops_left = max(states.most_states(book, book.field_count) - @path.size, 0)
  match @stage {
    :arriving(_) => 2 * hops_left + 2
    :entered(_) => 2 * hops_left + 1
    :ended(_) => 0
  }
}

// A branch outweighs any list of branches that have fewer splits left.
spec fn weight(splits_left: Int) -> Int {
  opaque

  claim result >= 1

  if splits_left <= 0 { 1 } else { (1 << 57) * weight(splits_left - 1) }
}

// Returns a flow for each route that's taken, in the order of their rows. Traces through the same
// tables are quicker if they share their hiders.
pub fn trace(book: Rulebook, start: Size, take inputs: Region, edit hiders: Hiders) -> List<Flow> {
  require start < book.tables.size, inputs.bounds.sides.size == book.field_count

  // Each starting input is in exactly one flow, and no other input is in any.
  claim every input: List<Int> {
    result.count(flow => flow.inputs.includes(input)) == Int((old inputs).includes(input))
  }

  claim every flow in result {
    every input: List<Int> {
      if flow.inputs.includes(input) { flow.describes(book, start, input) }
    }
  }

  claim terminates

  first = Branch { inputs, path: [], earlier: [], rewrites: Rewrites([]), stage: :arriving(start) }
  var flows = List<Flow>(), pending: List<Branch> = [first]
  while pending.pop() is some(branch) {
    invariant every input: List<Int> {
      flows.count(flow => flow.inputs.includes(input))
          + pending.count(next => next.inputs.includes(input))
        == Int((old inputs).includes(input))
    }

    invariant every next in pending { is_sound(book, start, next) }
    invariant every flow in flows {
      every input: List<Int> {
        if flow.inputs.includes(input) { flow.describes(book, start, input) }
      }
    }

    decreases pending.sum(next => weight(next.splits_left(book)))

    match branch.stage {
      :arriving(table) => pending.append(
        split_by_loop(book, proof_only(start), branch, table, edit hiders).reversed()
      )
      :entered(table) =>
        pending.append(split_by_row(book, proof_only(start), branch, table, edit hiders).reversed())
      :ended(outcome) => {
        route = Route { path: branch.path, outcome }
        flows.push(Flow { inputs: branch.inputs, route, rewrites: branch.rewrites })
      }
    }
  }

  flows
}

// Ends the inputs that have been at this table before with the same fields, and lets the rest in.
fn split_by_loop(
  book: Rulebook,
  start: ProofOnly<Size>,
  branch: Branch,
  table: Size,
  edit hiders: Hiders,
) -> List<Branch> {
  proved require start < book.tables.size, branch.stage == :arriving(table)
  proved require is_sound(book, start, branch)
  claim every input: List<Int> {
    result.count(next => next.inputs.includes(input)) == Int(branch.inputs.includes(input))
  }

  claim every next in result { is_sound(book, start, next) }
  claim result.sum(next => weight(next.splits_left(book))) < weight(branch.splits_left(book)) by {
    parts_weigh_less(book, branch, result)
  }

  proof branch_fits(book, start, branch)
  repeats = List.filled_by(branch.path.size, at => repeating(book, branch, table, at))
  split(branch.inputs, repeats, edit hiders).map(part => {
    stage: Stage = if part.position is some(at) { :ended(:looped(at)) } else { :entered(table) }
    Branch { ..branch, inputs: part.inputs, stage }
  })
}

// The inputs for which entering the table would repeat an earlier hop's visit.
fn repeating(book: Rulebook, branch: Branch, table: Size, at: Int) -> Pattern? {
  proved require 0 <= at < branch.path.size and branch.earlier.size == branch.path.size

  if branch.path[at].table != table { return none }
  branch.rewrites.originals_agreeing(branch.earlier[at], book.field_count)
}

fn split_by_row(
  book: Rulebook,
  start: ProofOnly<Size>,
  branch: Branch,
  table: Size,
  edit hiders: Hiders,
) -> List<Branch> {
  proved require start < book.tables.size, branch.stage == :entered(table)
  proved require is_sound(book, start, branch)
  claim every input: List<Int> {
    result.count(next => next.inputs.includes(input)) == Int(branch.inputs.includes(input))
  }

  claim every next in result { is_sound(book, start, next) }
  claim result.sum(next => weight(next.splits_left(book))) < weight(branch.splits_left(book)) by {
    parts_weigh_less(book, branch, result)
  }

  tests = book.tables[table].map(rule => branch.rewrites.originals_matching(rule.when))
  parts = split(branch.inputs, tests, edit hiders)
  prove every part in parts {
    every input: List<Int> {
      if part.inputs.includes(input) {
        part.position
          == book.row_for(book.after(State { table: start, fields: input }, branch.path.size))
      }
    }
  }

  branches = parts.map(part => after_hop(book, start, branch, table, part))
  proof same_inputs(parts, branches)
  prove every next in branches { next.path.size <= states.most_states(book, book.field_count) } by {
    branch_fits(book, start, next)
  }

  branches
}

fn after_hop(
  book: Rulebook,
  start: ProofOnly<Size>,
  branch: Branch,
  table: Size,
  part: Part,
) -> Branch {
  proved require branch.stage == :entered(table)
  proved require every input: List<Int> {
    if part.inputs.includes(input) {
      branch.describes(book, start, input)
        and part.position
          == book.row_for(book.after(State { table: start, fields: input }, branch.path.size))
    }
  }

  claim result.inputs == part.inputs, result.path.size == branch.path.size + 1
  claim is_sound(book, start, result)

  var rewrites = branch.rewrites, stage = Stage.ended(:unmatched)
  if part.position is some(row) {
    rule = book.tables[table][row]
    rewrites = rewrites.followed_by(rule.rewrites)
    stage = match rule.then {
      :forward(next) => :arriving(next)
      :finish(ending) => :ended(:finished(ending))
    }
  }

  Branch {
    inputs: part.inputs,
    path: branch.path + [Hop { table, row: part.position }],
    earlier: branch.earlier + [branch.rewrites],
    rewrites,
    stage,
  }
}

// These hold of a branch because it describes at least one input, which is its example.
proof fn branch_fits(book: Rulebook, start: Size, branch: Branch) {
  require start < book.tables.size, is_sound(book, start, branch)
  claim branch.path.size <= states.most_states(book, book.field_count)
  claim branch.earlier.size == branch.path.size, branch.inputs.bounds.sides.size == book.field_count
  claim if branch.stage is :entered(table) { table < book.tables.size }

  first = State { table: start, fields: branch.inputs.example }
  states.path_is_bounded(book, first, branch.path)
}

proof fn parts_weigh_less(book: Rulebook, branch: Branch, parts: [Branch]) {
  require parts.size <= 1 << 56,
    every next in parts { next.splits_left(book) < branch.splits_left(book) }
  claim parts.sum(next => weight(next.splits_left(book))) < weight(branch.splits_left(book))

  most = branch.splits_left(book) - 1
  prove every next in parts { weight(next.splits_left(book)) <= weight(most) } by {
    weight_grows(next.splits_left(book), most)
  }

  sum_bounds(parts, next => weight(next.splits_left(book)), 0, weight(most))
}

proof fn weight_grows(fewer: Int, more: Int) {
  require fewer <= more
  claim weight(fewer) <= weight(more)
}

proof fn same_inputs(parts: [Part], branches: [Branch]) {
  require parts.size == branches.size,
    every at, part in parts { branches[at].inputs == part.inputs }
  claim every input: List<Int> {
    branches.count(next => next.inputs.includes(input))
      == parts.count(part => part.inputs.includes(input))
  }
}
