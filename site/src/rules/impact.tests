import ./helpers { codebase_of }

fn links() -> Network {
  Network.of(codebase_of([
    ("a", "b", 1), ("b", "c", 1), ("c", "d", 1), ("d", "a", 1), ("c", "a", 1), ("d", "e", 1),
  ]))
}

expect shades(links(), 0) == [:changed, :indirect, :direct, :direct, :safe]

test "a link's loop takes the shortest way back" {
  expect shortest_loop(links(), 0, 1) == [0, 1, 2, 0]
  expect shortest_loop(links(), 3, 0) == [3, 0, 1, 2, 3]
}

test "there's no loop through a link that leaves its knot, or through an empty cell" {
  expect shortest_loop(links(), 3, 4) is none
  expect shortest_loop(links(), 1, 0) is none
}
