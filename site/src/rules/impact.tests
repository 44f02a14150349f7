import ./helpers { Sketch, codebase_of, sketched }

fn links() -> Network {
  Network.of(codebase_of([
    ("a", "b", 1), ("b", "c", 1), ("c", "d", 1), ("d", "a", 1), ("c", "a", 1), ("d", "e", 1),
  ]))
}

expect shades(links(), 0) == [:changed, :indirect, :direct, :direct, :safe]

test "a link's loop takes the shortest way back" {
  expect shortest_loop(links(), 0, 1) == [0, 1, 2, 0]
  expect shortest_loop(links(), 3, 0) == [3, 0, 1, 2, 3]
}

test "there's no loop through a link that leaves its knot, or through an empty cell" {
  expect shortest_loop(links(), 3, 4) is none
  expect shortest_loop(links(), 1, 0) is none
}

// The fewest links that lead from one module to another, found by trying ever longer chains.
fn plain_distance(network: Network, from: Size, to: Size) -> Int? {
  var ends = Set.of([from])
  for length in 0..network.size() {
    if ends.has(to) { return length }
    ends = Set.of(ends.keys().flat_map(end => network.uses[end]))
  }

  none
}

test "a loop follows real links, and is as short as the plain way's" (sketch: Sketch) {
  network = Network.of(sketched(sketch))
  for from, targets in network.uses {
    for to in targets {
      found = shortest_loop(network, from, to)
      expect found.map(stops => stops.size - 2) == plain_distance(network, to, from)
      stops = found else continue
      expect stops[..2] == [from, to] and stops.last() == from
      for at in 1..stops.size { expect network.uses[stops[at - 1]].has(stops[at]) }
    }
  }
}
