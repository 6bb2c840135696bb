// Finds the least input without searching in the fields' declared order. Its searches start with
// the fields that are most often to blame for a dead end, which can be far quicker.
import ./orders { Order }
import ./patterns { Bounds, Pattern, all_fit, any_matches }
import ./search { Answer, Search }
import ./spans

// Another order is often no better, so until it has found an input it only gets a quarter of a
// turn. A random network that no order helps then takes 10 to 30% longer than with no turns at all.
const trial_divisor = 4

// Finds any input, and then lowers each of its fields in their declared order.
pub fn least_by_blame(
  bounds: Bounds,
  excluded: [Pattern],
  turn: Int,
  edit blame: List<Int>,
) -> Answer {
  proved require all_fit(excluded, bounds.sides.size) and blame.size == bounds.sides.size
  claim result.is_true(bounds, excluded) and blame.size == old blame.size

  var steps = turn / trial_divisor
  first = any_by_blame(bounds, excluded, edit steps, edit blame)
  :found(known) = first else return first
  steps = turn

  // The fields before this one are as low as they can be, and `left` holds them there.
  var least = known, left = copy bounds, field = 0
  while field < bounds.sides.size {
    invariant field >= 0 and bounds.includes(least) and not any_matches(excluded, least)
    invariant every at, kept in left.sides {
      every n: Int {
        if kept.includes(n) { bounds.sides[at].includes(n) }
      }
    }

    decreases (bounds.sides.size - field, (least.get(field) else 0) - Int.min_value())

    side = bounds.sides[field]
    lower: Answer = if side.least() == least[field] {
      :no_input
    } else {
      left.sides[field] = side.without(spans.between(least[field], Int.max_value()))
      any_by_blame(left, excluded, edit steps, edit blame)
    }

    match take lower {
      :found(input) => least = input
      :no_input => {
        left.sides[field] = spans.between(least[field], least[field])
        field += 1
      }
      :unfinished => return :unfinished
    }
  }

  :found(least)
}

// Searches with the most blamed fields first, so the input that it finds needn't be the least.
fn any_by_blame(
  bounds: Bounds,
  excluded: [Pattern],
  edit steps: Int,
  edit blame: List<Int>,
) -> Answer {
  proved require all_fit(excluded, bounds.sides.size) and blame.size == bounds.sides.size
  claim result.is_true(bounds, excluded) and blame.size == old blame.size

  order = Order.highest_first(blame)
  arranged = order.arrange_bounds(bounds)
  patterns = excluded.map(pattern => order.arrange_pattern(pattern))
  var search = Search(arranged, patterns, [])
  answer = search.run(edit steps)
  for field, place in order.places {
    blame[field] = blame[field].saturating_add(search.blame[place])
  }

  prove every input: List<Int> {
    if answer is :no_input and bounds.includes(input) { any_matches(excluded, input) }
  } by {
    orders.order_is_undone(order, input)
  }

  if answer is :found(input) { :found(order.restore(input)) } else { answer }
}
