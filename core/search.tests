import ./samples { between }

test "nested patterns are passed in one dead end, in whatever order they come" {
  bounds = Bounds { sides: List.filled(2, spans.between(0, 1000)) }
  nested = List.filled_by(1000, i => Pattern([between(0, 0, i), between(1, 0, i)]))
  excluded = each(nested, nested.reversed())
  var search = Search(bounds, excluded, []), steps = 5
  expect search.run(edit steps) == :found([0, 1000])
}
