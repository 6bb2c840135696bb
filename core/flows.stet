// Follows a whole region through the tables, dividing it wherever its inputs part ways.
//
// Regions always describe the original inputs. What the tables have written is kept beside them,
// and each test is read back through it.
import ./patterns { Pattern }
import ./regions { Part, Region }
import ./rewrites { Rewrites }
import ./routes { Hop, Outcome, Route, Rule, Rulebook }

// The inputs that take one route, and what's been written over their fields by the end of it.
pub data Flow { inputs: Region, route: Route, rewrites: Rewrites }

// Inputs that are arriving at a table enter it once they're known not to be looping.
type Stage = arriving(Size) | entered(Size) | ended(Outcome)

// Inputs that have stayed together so far. `earlier` has their rewrites as they began each hop.
data Branch {
  inputs: Region,
  path: List<Hop>,
  earlier: List<Rewrites>,
  rewrites: Rewrites,
  stage: Stage,
}

// Returns a flow for each route that's taken, in the order of their rows.
pub fn trace(book: Rulebook, start: Size, take inputs: Region) -> List<Flow> {
  require start < book.tables.size, inputs.bounds.sides.size == book.field_count

  first = Branch { inputs, path: [], earlier: [], rewrites: Rewrites([]), stage: :arriving(start) }
  var flows = List<Flow>(), pending: List<Branch> = [first]
  while pending.pop() is some(branch) {
    match branch.stage {
      :arriving(table) => pending.append(split_by_loop(book, branch, table).reversed())
      :entered(table) => pending.append(split_by_row(book, branch, table).reversed())
      :ended(outcome) => {
        route = Route { path: branch.path, outcome }
        flows.push(Flow { inputs: branch.inputs, route, rewrites: branch.rewrites })
      }
    }
  }

  flows
}

// Ends the inputs that have been at this table before with the same fields, and lets the rest in.
fn split_by_loop(book: Rulebook, branch: Branch, table: Size) -> List<Branch> {
  repeats = List.filled_by(branch.path.size, at => repeating(book, branch, table, at))
  branch.inputs.split(repeats).map(part => {
    stage: Stage = if part.position is some(at) { :ended(:looped(at)) } else { :entered(table) }
    Branch { ..branch, inputs: part.inputs, stage }
  })
}

// The inputs for which entering the table would repeat an earlier hop's visit.
fn repeating(book: Rulebook, branch: Branch, table: Size, at: Int) -> Pattern? {
  if branch.path[at].table != table { return none }
  branch.rewrites.originals_agreeing(branch.earlier[at], book.field_count)
}

fn split_by_row(book: Rulebook, branch: Branch, table: Size) -> List<Branch> {
  rules = book.tables[table]
  tests = rules.map(rule => branch.rewrites.originals_matching(rule.when))
  branch.inputs.split(tests).map(part => after_hop(branch, table, rules, part))
}

fn after_hop(branch: Branch, table: Size, rules: [Rule], part: Part) -> Branch {
  var rewrites = branch.rewrites, stage = Stage.ended(:unmatched)
  if part.position is some(row) {
    rewrites = rewrites.followed_by(rules[row].rewrites)
    stage = match rules[row].then {
      :forward(next) => :arriving(next)
      :finish(ending) => :ended(:finished(ending))
    }
  }

  Branch {
    inputs: part.inputs,
    path: branch.path + [Hop { table, row: part.position }],
    earlier: branch.earlier + [branch.rewrites],
    rewrites,
    stage,
  }
}
