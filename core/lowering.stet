// Finds the least input without searching in the fields' declared order. Its searches start with
// the fields that are most often to blame for a dead end, which can be far quicker.
import ./orders { Order }
import ./patterns { Bounds, Pattern, all_fit, any_matches }
import ./search { Answer, Search }
import ./spans

// Finds any input, and then lowers each of its fields in their declared order. Another order is
// often no better, so it only gets a part of the turn until it has found something.
pub fn least_by_blame(
  bounds: Bounds,
  excluded: [Pattern],
  turn: Int,
  edit blame: List<Int>,
) -> Answer {
  proved require all_fit(excluded, bounds.sides.size) and blame.size == bounds.sides.size
  claim result.is_true(bounds, excluded) and blame.size == old blame.size

  var steps = turn / 4
  first = any_by_blame(bounds, excluded, edit steps, edit blame)
  :found(known) = first else return first
  var least = known, left = copy bounds
  steps = turn
  for field, side in bounds.sides {
    invariant bounds.includes(least) and not any_matches(excluded, least)
    invariant every at, kept in left.sides {
      every n: Int {
        if kept.includes(n) { bounds.sides[at].includes(n) }
      }
    }

    while side.least() != least[field] {
      invariant bounds.includes(least) and not any_matches(excluded, least)
      invariant every at, kept in left.sides {
        every n: Int {
          if kept.includes(n) { bounds.sides[at].includes(n) }
        }
      }

      decreases least[field] - Int.min_value()

      left.sides[field] = side.without(spans.between(least[field], Int.max_value()))
      match any_by_blame(left, excluded, edit steps, edit blame) {
        :found(lower) => least = lower
        :no_input => break
        :unfinished => return :unfinished
      }
    }

    left.sides[field] = spans.between(least[field], least[field])
  }

  :found(least)
}

// Searches with the most blamed fields first, so the input that it finds needn't be the least.
fn any_by_blame(
  bounds: Bounds,
  excluded: [Pattern],
  edit steps: Int,
  edit blame: List<Int>,
) -> Answer {
  proved require all_fit(excluded, bounds.sides.size) and blame.size == bounds.sides.size
  claim result.is_true(bounds, excluded) and blame.size == old blame.size

  order = Order.highest_first(blame)
  arranged = order.arrange_bounds(bounds)
  patterns = excluded.map(pattern => order.arrange_pattern(pattern))
  var search = Search(arranged, patterns, [])
  answer = search.run(edit steps)
  for field, place in order.places {
    blame[field] = blame[field].saturating_add(search.blame[place])
  }

  prove every input: List<Int> {
    if answer is :no_input and bounds.includes(input) { any_matches(excluded, input) }
  } by {
    orders.order_is_undone(order, input)
  }

  if answer is :found(input) { :found(order.restore(input)) } else { answer }
}
