import ./patterns { Bounds }
import ./routes { Rule }
import ./samples {
  SmallPattern, SmallRewrites, between, hop, pattern_of, rewrites_of, rule, small_bounds,
  small_inputs,
}
import ./spans

type SmallTable = Int where 0 <= it <= 2
data SmallRule { when: SmallPattern, set: SmallRewrites, next: SmallTable? }
type SmallRules = List<SmallRule> where it.size <= 5

fn rule_of(small: SmallRule) -> Rule {
  Rule {
    when: pattern_of(small.when),
    rewrites: rewrites_of(small.set),
    then: if small.next is some(table) { :forward(table) } else { :finish(0) },
  }
}

fn flows_of(book: Rulebook, inputs: Region) -> List<Flow> {
  var hiders = Hiders()
  trace(book, 0, inputs, edit hiders)
}

test "every input is in one flow, which has the route that it takes singly" (
  tables: [SmallRules; 3],
  except: SmallPattern,
) {
  book = Rulebook { field_count: 3, tables: tables.map(rules => rules.map(rule_of)) }
  start = Region.of(small_bounds(), [pattern_of(except)]) else try Region.of(small_bounds(), [])
  flows = flows_of(book, start)
  for input in small_inputs() {
    found = flows.filter(flow => flow.inputs.has(input))
    expect found.size == Int(start.has(input))
    for flow in found {
      expect (flow.route, flow.rewrites.apply(input)) == book.run(0, input)
    }
  }
}

test "inputs that already had the value that's written loop a lap sooner" {
  book = Rulebook { field_count: 1, tables: [[rule([], [5], :forward(0))]] }
  flows = flows_of(book, try Region.of(Bounds { sides: [spans.between(0, 9)] }, []))
  expect flows.map(flow => flow.route) == [
    Route { path: [hop(0, 0)], outcome: :looped(0) },
    Route { path: [hop(0, 0), hop(0, 0)], outcome: :looped(1) },
  ]
  expect flows[0].inputs.bounds.sides == [spans.between(5, 5)]
  expect flows[1].inputs.bounds.sides == [spans.between(0, 9).without(spans.between(5, 5))]
}

test "flows come in the order of their rows" {
  book = Rulebook {
    field_count: 1,
    tables: [
      [rule([between(0, 2, 3)], [], :forward(1)), rule([between(0, 1, 1)], [], :finish(0))],
      [rule([between(0, 3, 3)], [], :finish(0))],
    ],
  }

  flows = flows_of(book, try Region.of(Bounds { sides: [spans.between(0, 3)] }, []))
  expect flows.map(flow => flow.inputs.example[0]) == [3, 2, 1, 0]
}
