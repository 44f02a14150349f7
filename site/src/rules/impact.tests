import ./helpers {
  Folder, Sketch, codebase_of, folds_of, plain_reach, plain_row, sketched, sketched_in_folders,
}
import ./layout { Layout }

fn links() -> Network {
  Network.of(codebase_of([
    ("a", "b", 1), ("b", "c", 1), ("c", "d", 1), ("d", "a", 1), ("c", "a", 1), ("d", "e", 1),
  ]))
}

expect shades(links(), [0]) == [:changed, :indirect, :direct, :direct, :safe]

test "a link's loop takes the shortest way back" {
  expect shortest_loop(links(), 0, 1) == [0, 1, 2, 0]
  expect shortest_loop(links(), 3, 0) == [3, 0, 1, 2, 3]
}

test "there's no loop through a link that leaves its knot, or through an empty cell" {
  expect shortest_loop(links(), 3, 4) is none
  expect shortest_loop(links(), 1, 0) is none
}

// The fewest links that lead from one module to another, found by trying ever longer chains.
fn plain_distance(network: Network, from: Size, to: Size) -> Int? {
  var ends = Set.of([from])
  for length in 0..network.size() {
    if ends.has(to) { return length }
    ends = Set.of(ends.keys().flat_map(end => network.uses[end]))
  }

  none
}

test "a loop follows real links, and is as short as the plain way's" (sketch: Sketch) {
  network = Network.of(sketched(sketch))
  for from, targets in network.uses {
    for to in targets {
      found = shortest_loop(network, from, to)
      expect found.map(stops => stops.size - 2) == plain_distance(network, to, from)
      stops = found else continue
      expect stops[..2] == [from, to] and stops.last() == from
      for at in 1..stops.size { expect network.uses[stops[at - 1]].has(stops[at]) }
    }
  }
}

test "a change doesn't pass through a folder that it enters and leaves by different modules" {
  layout = Layout.of(codebase_of([("a/x", "b/y", 1), ("b/z", "c/w", 1)]))
  folded = Folding.of(layout, Set.of(["a/", "b/", "c/"]))
  shaded = shades(layout.knots.links, folded.modules_in(2))
  expect row_shades(folded, shaded) == [:safe, :direct, :changed]
  expect carrying_cells(folded, shaded).keys() == [(1, 2)]
}

test "a row is shaded just when the plain way reaches one of its modules" (
  sketch: Sketch,
  chosen: List<Folder>,
) {
  (built, folds) = (sketched_in_folders(sketch), folds_of(chosen))
  (folded, reach) = (Folding.of(Layout.of(built), folds), plain_reach(built))
  owners = built.names.map(name => plain_row(folds, name))
  for changed, changed_name in folded.rows.codebase.names {
    shaded = row_shades(folded, shades(folded.modules.knots.links, folded.modules_in(changed)))
    for row, name in folded.rows.codebase.names {
      var is_reached = false, is_direct = false
      for a, from in owners {
        for b, to in owners {
          if from != name or to != changed_name { continue }
          (is_reached, is_direct) = (is_reached or reach[a][b], is_direct or built.counts[a][b] > 0)
        }
      }

      expect (shaded[row] is :changed) == (row == changed)
      expect (shaded[row] is :direct) == (row != changed and is_direct)
      expect (shaded[row] is :safe) == not is_reached
    }
  }
}
