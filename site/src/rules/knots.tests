import ./helpers { Sketch, codebase_of, plain_reach, sketched }

test "a link between two knots doesn't join them" {
  found = Knots.of(Network.of(codebase_of([
    ("a", "b", 1), ("b", "a", 1), ("b", "c", 1), ("c", "d", 1), ("d", "e", 1), ("e", "c", 1),
    ("e", "f", 1),
  ])))
  expect [found.members(0), found.members(3), found.members(5)] == [[0, 1], [2, 3, 4], [5]]
  expect found.largest() == 3
}

test "a knot counts among the flagged ones only if all of its members are flagged" {
  found = Knots.of(Network.of(codebase_of([
    ("a", "b", 1), ("b", "a", 1), ("c", "d", 1), ("d", "e", 1), ("e", "c", 1),
  ])))
  expect found.largest_among([true, true, true, true, false]) == 2
  expect found.largest_among([false, true, true, true, true]) == 3
  expect found.largest_among([true, false, true, false, true]) == 0
}

test "with no cycle there's no knot" {
  expect Knots.of(Network.of(codebase_of([]))).largest() == 0
  expect Knots.of(Network.of(codebase_of([("a", "a", 1), ("a", "b", 1)]))).largest() == 0
}

test "knots match the plain way" (sketch: Sketch) {
  built = sketched(sketch)
  (found, reach) = (Knots.of(Network.of(built)), plain_reach(built))
  for a in 0..built.size() {
    for b in 0..built.size() {
      expect found.members(a).has(b) == (reach[a][b] and reach[b][a])
    }

    // The knots in a layer are drawn in the order of their labels.
    expect found.labels[a] == found.members(a)[0]
  }
}
