import ./advice { Suggestion }
import ./helpers {
  Folder, Sketch, codebase_of, folding_of, folds_of, plain_knots, plain_row, read_shop,
  sketched_in_folders,
}
import ./layout { Layout }
import ./steps { WorkList }

fn held_knots(folded: Folding) -> List<Size> {
  List.filled_by(folded.size(), row => knot_held_by(folded, row))
}

test "folders that use each other are a tangle, with cells to cut and no merges" {
  folded = folding_of(read_shop(), ["ui/", "core/", "db/"])
  expect cards(folded) == [
    Card {
      kind: :tangle(0),
      advice: Advice {
        members: ["core/", "ui/"],
        cuts: [Suggestion { step: :cut("core/", "ui/"), references: 3, remaining: 0 }],
        merges: [],
      },
    },
  ]
  expect held_knots(folded) == [0, 0, 0, 2]
}

test "a knot with a folded row is a tangle, even if the folder has one module" {
  folded = folding_of(read_shop(), ["db/sql/"])
  expect cards(folded).map(card => card.kind) == [:tangle(2)]
  expect held_knots(folded).all(size => size == 0)
}

test "a tangle counts a knot that's wholly inside one of its rows, and that row is marked" {
  folded = folding_of(
    codebase_of([
      ("a/x", "a/y", 1), ("a/y", "a/z", 1), ("a/z", "a/x", 1), ("a/w", "b", 1), ("b", "a/w", 1),
    ]),
    ["a/"],
  )
  expect cards(folded).map(card => card.kind) == [:tangle(3)] and held_knots(folded) == [3, 0]
}

fn largest(knots: [List<Text>]) -> Size { knots.map(knot => knot.size).max() else 0 }

test "folding hides no knot, and makes none up" (sketch: Sketch, chosen: List<Folder>) {
  (built, folds) = (sketched_in_folders(sketch), folds_of(chosen))
  folded = Folding.of(Layout.of(built), folds)
  (knots, shown) = (plain_knots(built), cards(folded))
  for row, name in folded.rows.codebase.names {
    expect knot_held_by(folded, row) == largest(lying_within(knots, folds, [name]))
  }

  for card in shown {
    rows = card.advice.members
    if rows.any(name => folds.has(name)) {
      expect card.kind == :tangle(largest(lying_within(knots, folds, rows)))
      expect card.advice.merges == []
    } else {
      expect card.kind is :knot and knots.has(rows)
      expect advice.for_each_knot(Layout.of(built)).has(card.advice)
    }
  }

  for knot in knots {
    rows = Set.of(knot.map(name => plain_row(folds, name)))
    expect rows.size == 1 or shown.any(card => rows.all(name => card.advice.members.has(name)))
  }
}

fn lying_within(knots: [List<Text>], folds: Set<Text>, rows: [Text]) -> List<List<Text>> {
  knots.filter(knot => knot.all(name => rows.has(plain_row(folds, name))))
}

test "a card's cuts name modules, cost what it says, and leave no cycle between its rows" (
  sketch: Sketch,
  chosen: List<Folder>,
) {
  (built, folds) = (sketched_in_folders(sketch), folds_of(chosen))
  folded = Folding.of(Layout.of(built), folds)
  for card in cards(folded) {
    work = WorkList.of(built, folded.cuts_behind(card.advice.cut_steps()))
    expect work.outcomes.all(outcome => outcome.applies)
    expect work.references_cut() == card.advice.references_cut()
    boxes = plain_knots(Folding.of(Layout.of(work.left), folds).rows.codebase)
    expect not boxes.any(rows => card.advice.members.has(rows[0]))
  }
}

test "no card's cuts take a pinned link, and each counts the pins between its rows" (
  sketch: Sketch,
  pinned: Sketch,
  chosen: List<Folder>,
) {
  few = pinned.first_items(5)
  (built, folds) = (sketched_in_folders(sketch + few), folds_of(chosen))
  apart = sketched_in_folders(few)
  pins = Set.of(apart.names.flat_map(from => apart.names.map(to => (from, to))))
    .filter(((from, to)) => from != to and apart.count(from, to) > 0)
  cells = pins.map(((from, to)) => (plain_row(folds, from), plain_row(folds, to)))
  (folded, unpinned) =
    (Folding.of(Layout.of(built), folds, pins: pins), Folding.of(Layout.of(built), folds))
  names = folded.rows.codebase.names
  expect Set.of(folded.pinned_cells().map(((row, column)) => (names[row], names[column])))
    == Set.of(cells)
  expect folded.rows.codebase == unpinned.rows.codebase and folded.rows.knots == unpinned.rows.knots

  for card in cards(folded) {
    (rows, cuts) = (card.advice.members, folded.cuts_behind(card.advice.cut_steps()))
    expect not cuts.any(cut => pins.has(cut.ends()))
    expect card.pin_count
      == cells.count(((from, to)) => from != to and rows.has(from) and rows.has(to))
    boxes = plain_knots(Folding.of(Layout.of(WorkList.of(built, cuts).left), folds).rows.codebase)
    expect boxes.flat_map(box => box).filter(name => rows.has(name)).sorted() == card.advice.looped
  }
}
