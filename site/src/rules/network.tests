import ./helpers { Sketch, codebase_of, plain_reach, sketched }

test "a change reaches a module's users, and not what it uses" {
  network = Network.of(codebase_of([("web", "cart", 1), ("cart", "db", 1), ("db", "log", 1)]))
  expect network.affected_by(2) == [true, true, true, false]
  expect network.reached_from(2) == [false, false, true, true]
}

test "a module's references to itself aren't a link" {
  expect Network.of(codebase_of([("web", "web", 5)])).uses == [[]]
}

test "reaching matches the plain way" (sketch: Sketch) {
  built = sketched(sketch)
  reach = plain_reach(built)
  for module in 0..built.size() {
    expect Network.of(built).reached_from(module) == reach[module]
    expect Network.of(built).affected_by(module) == reach.map(row => row[module])
  }
}
