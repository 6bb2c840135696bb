import ./samples { between, hop, rule }

test "the first row that matches applies, and later tables see what it wrote" {
  book = Rulebook {
    field_count: 1,
    tables: [
      [rule([between(0, 0, 5)], [9], :forward(1)), rule([between(0, 0, 7)], [], :forward(1))],
      [rule([between(0, 9, 9)], [1], :finish(4))],
    ],
  }

  expect book.run(0, [5]) == (Route { path: [hop(0, 0), hop(1, 0)], outcome: :finished(4) }, [1])
  expect book.run(0, [6]) == (Route { path: [hop(0, 1), hop(1, none)], outcome: :unmatched }, [6])
  expect book.run(0, [9]) == (Route { path: [hop(0, none)], outcome: :unmatched }, [9])
}

test "coming back with other fields isn't a loop" {
  book = Rulebook {
    field_count: 1,
    tables: [[rule([between(0, 0, 0)], [1], :forward(0)), rule([], [], :finish(0))]],
  }

  expect book.run(0, [0]).0 == Route { path: [hop(0, 0), hop(0, 1)], outcome: :finished(0) }
}

test "a loop is found at the first visit that would be repeated" {
  book = Rulebook { field_count: 1, tables: [[rule([], [5], :forward(0))]] }
  expect book.run(0, [5]).0 == Route { path: [hop(0, 0)], outcome: :looped(0) }
  expect book.run(0, [4]).0 == Route { path: [hop(0, 0), hop(0, 0)], outcome: :looped(1) }
}
