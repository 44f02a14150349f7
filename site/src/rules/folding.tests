import ./helpers {
  Folder, Sketch, codebase_of, folding_of, folds_of, plain_row, read_shop, sketched_in_folders,
}

test "each cell sums the links behind it, and a folder's own go on the diagonal" {
  folding = folding_of(read_shop(), ["ui/", "core/", "db/", "db/sql/"])
  expect folding.rows.codebase.names == ["main", "ui/", "core/", "db/"]
  expect folding.rows.codebase.counts == [[0, 6, 0, 0], [0, 4, 7, 0], [0, 3, 3, 7], [0, 0, 0, 3]]
  expect folding.is_folded == [false, true, true, true]
  expect folding.modules_in(1) == [1, 4]
}

test "with nothing folded, the rows are the modules" (sketch: Sketch) {
  folding = folding_of(sketched_in_folders(sketch), [])
  expect folding.rows == folding.modules and not folding.is_folded.has(true)
}

test "a cell's links have the most references first, and then go from A to Z" {
  folding = folding_of(
    codebase_of([
      ("a/Z", "b/x", 2), ("a/m", "b/Y", 2), ("a/m", "b/x", 2), ("a/c", "b/x", 1), ("a/Z", "b/Y", 9),
      ("a/m", "a/c", 4),
    ]),
    ["a/", "b/"],
  )
  expect folding.cuts_behind([:cut("a/", "b/")]) == [
    :cut("a/Z", "b/Y"), :cut("a/m", "b/x"), :cut("a/m", "b/Y"), :cut("a/Z", "b/x"),
    :cut("a/c", "b/x"),
  ]
  expect folding.cuts_behind([:cut("a/", "a/"), :cut("b/", "a/")]) == []
}

test "every reference is in just the cell of its modules' rows" (
  sketch: Sketch,
  chosen: List<Folder>,
) {
  (built, folds) = (sketched_in_folders(sketch), folds_of(chosen))
  folding = Folding.of(Layout.of(built), folds)
  rows = folding.rows.codebase
  expect rows.names == Set.of(built.names.map(name => plain_row(folds, name))).keys()
  expect folding.is_folded == rows.names.map(name => folds.has(name))
  expect rows.total() == built.total()

  all = built.names.flat_map(from => built.names.map(to => {
    Link { from, to, count: built.count(from, to) }
  }))

  for row, from in rows.names {
    for column, to in rows.names {
      behind = all.filter(link => {
        link.count > 0 and plain_row(folds, link.from) == from and plain_row(folds, link.to) == to
      })

      expect rows.counts[row][column] == behind.sum(link => link.count)
      expect folding.links_in(row, column)
        == behind.sorted_by(link => (-link.count, link.from[..], link.to[..]))
    }
  }
}
