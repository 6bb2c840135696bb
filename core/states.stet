// Proves that no path goes on forever. Rows only write constants, so an input can only be in so
// many states, and a path stops before it repeats one. Nothing here is run.
import ./routes { Hop, Rulebook, State }

// Every number that a state can hold: a table's position, one of the input's original values, or a
// constant that a row writes.
spec fn numbers_of(book: Rulebook, input: [Int]) -> [Int] {
  opaque

  claim result.size == book.tables.size + input.size + constants_of(book).size
  claim every table in 0..book.tables.size { result[table] == table }
  claim every n in input { result.has(n) }
  claim every n in constants_of(book) { result.has(n) }

  range_list(0, book.tables.size) + input + constants_of(book)
}

spec fn constants_of(book: Rulebook) -> [Int] {
  opaque

  claim every rules in book.tables {
    every rule in rules {
      every constant in rule.rewrites.constants.value {
        if constant is some(n) { result.has(n) }
      }
    }
  }

  book.tables.flat_map(
    rules => rules.flat_map(
      rule => rule.rewrites.constants.value.flat_map(constant => if constant is some(n) {
        [n]
      } else {
        []
      })
    )
  )
}

// Every list of this size that can be made from the numbers.
spec fn lists_of(numbers: [Int], size: Int) -> [List<Int>] {
  claim result.size == numbers.size.power(max(size, 0))

  if size <= 0 { return [[]] }
  extended(lists_of(numbers, size - 1), numbers)
}

// Each of the lists, followed by each of the numbers.
spec fn extended(lists: [List<Int>], numbers: [Int]) -> [List<Int>] {
  claim result.size == lists.size * numbers.size
  claim every list in lists {
    every n in numbers { result.has(list + [n]) }
  }

  last = lists.last() else return []
  extended(lists[..lists.size - 1], numbers) + numbers.map(n => last + [n])
}

proof fn is_listed(numbers: [Int], list: [Int]) {
  require every n in list { numbers.has(n) }
  claim lists_of(numbers, list.size).has(list)

  if list.size > 0 {
    is_listed(numbers, list[..list.size - 1])
    prove list == list[..list.size - 1] + [list[list.size - 1]]
  }
}

// One input can't be in more states than this.
pub spec fn most_states(book: Rulebook, field_count: Int) -> Int {
  opaque

  require field_count >= 0

  (book.tables.size + field_count + constants_of(book).size).power(field_count + 1)
}

proof fn holds_known_numbers(book: Rulebook, first: State, hops: Int) {
  require 0 <= first.table < book.tables.size
  claim 0 <= book.after(first, hops).table < book.tables.size
  claim book.after(first, hops).fields.size == first.fields.size
  claim every n in book.after(first, hops).fields {
    first.fields.has(n) or constants_of(book).has(n)
  }

  if hops > 0 { holds_known_numbers(book, first, hops - 1) }
}

pub proof fn path_is_bounded(book: Rulebook, first: State, path: [Hop]) {
  require 0 <= first.table < book.tables.size, book.is_path(first, path)
  claim path.size <= most_states(book, first.fields.size)

  numbers = numbers_of(book, first.fields)
  states = lists_of(numbers, first.fields.size + 1)
  prove every at in 0..path.size { states.has(flattened(book.after(first, at))) } by {
    holds_known_numbers(book, first, at)
    prove numbers[book.after(first, at).table] == book.after(first, at).table
    is_listed(numbers, flattened(book.after(first, at)))
  }

  pigeonhole(range_list(0, path.size), at => flattened(book.after(first, at)), states)
}

spec fn flattened(state: State) -> List<Int> {
  claim result.size > 0 and result[0] == state.table and result[1..] == state.fields

  [state.table] + state.fields
}
