// Rule tables with their names replaced by numbers, and the route that one input takes through
// them.
import ./patterns { Pattern }
import ./rewrites { Rewrites }

pub type Action = forward(Size) | finish(Size)
pub data Rule { when: Pattern, rewrites: Rewrites, then: Action }

// Each table is a list of rules, of which the first that matches applies.
pub data Rulebook { field_count: Size, tables: List<List<Rule>> }
  where tables.all(rules => rules.all(rule => fits(rule, field_count, tables.size)))

// A visit to a table. It has no row if none matched.
pub data Hop { table: Size, row: Size? }

// A loop holds the position in the path of the visit that the input is about to repeat.
pub type Outcome = finished(Size) | unmatched | looped(Size)

pub data Route { path: List<Hop>, outcome: Outcome }

// Returns the input's route, and its fields at the end of it.
pub fn Rulebook.run(self, start: Size, input: [Int]) -> (Route, List<Int>) {
  require start < @tables.size

  var path = List<Hop>(), table = start, fields = copy input
  var seen = Map<(Size, List<Int>), Size>()
  loop {
    first_seen = seen.get_or_insert((table, copy fields), path.size)
    if first_seen < path.size {
      return (Route { path, outcome: :looped(first_seen) }, fields)
    }

    row = @tables[table].find_where(rule => rule.when.matches(fields))
    path.push(Hop { table, row })
    rule = @tables[table][row else return (Route { path, outcome: :unmatched }, fields)]
    fields = rule.rewrites.apply(fields)
    match rule.then {
      :forward(next) => table = next
      :finish(ending) => return (Route { path, outcome: :finished(ending) }, fields)
    }
  }
}

fn fits(rule: Rule, field_count: Size, table_count: Size) -> Bool {
  if rule.then is :forward(table) and table >= table_count { return false }
  rule.when.conditions.all(condition => condition.field < field_count)
}
