// Finds the least input that's within some bounds and matches none of some patterns.
//
// A search that takes the fields in their declared order finds that input first. But if many fields
// only matter through a later one, as measures do through an item's kind, it tries every mix of
// them. So a long search takes turns with lowering.stet, which chooses another order.
import ./lowering { least_by_blame }
import ./patterns { Bounds, Pattern, all_fit, any_matches }
import ./search { Search }

// The first turn has this many steps for each pattern and each field. Meeting a pattern once takes
// two, so an easy search has room to end before another order is set up. The number only affects
// speed.
const first_turn_steps = 8

// Returns the least such input, comparing the first field first. If the caller knows that none is
// less than some input, passing that as the hint saves going over the same dead ends again. A wrong
// hint only changes which input is found.
pub fn least_input(bounds: Bounds, excluded: [Pattern], hint: [Int] = []) -> List<Int>? {
  proved require all_fit(excluded, bounds.sides.size)
  claim if result is some(input) { bounds.includes(input) and not any_matches(excluded, input) }
  claim every input: List<Int> {
    if result is none and bounds.includes(input) { any_matches(excluded, input) }
  }

  claim terminates

  // The other order starts afresh on each turn, so the turns double to let it finish.
  var search = Search(bounds, excluded, hint)
  var turn = first_turn_steps * (excluded.size + bounds.sides.size + 1)
  loop {
    invariant search.is_sound() and turn > 0

    decreases search.steps_left()

    var steps = turn, answer = search.run(edit steps)
    if answer is :unfinished {
      answer = least_by_blame(bounds, excluded, turn, edit search.blame)
    }

    match take answer {
      :found(input) => return input
      :no_input => return none
      :unfinished => turn = turn.saturating_mul(2)
    }
  }
}
