import ./advice
import ./helpers { Sketch, codebase_of, sketched }
import ./steps { Step }

fn cells(shown: Grid) -> List<(Int, Int, Int)> {
  shown.marks.map(mark => (Int(mark.row), Int(mark.column), mark.count))
}

test "rows and columns move together" {
  rows = Layout.of(codebase_of([("Web", "db", 1), ("api", "Web", 2), ("db", "db", 3)]))
  expect cells(Grid.of(rows, :by_name)) == [(2, 1, 1), (1, 1, 3), (0, 2, 2)]
  expect cells(Grid.of(rows, :by_layer)) == [(1, 0, 1), (0, 0, 3), (2, 1, 2)]
}

test "the marks above the diagonal are just the suggested cuts" (sketch: Sketch) {
  rows = Layout.of(sketched(sketch))
  names = rows.codebase.names
  cuts = advice.for_each_knot(rows).flat_map(knot => knot.cuts.map(cut => cut.step))
  for mark in Grid.of(rows, :by_layer).marks {
    is_above = mark.row < mark.column
    expect cuts.has(Step.cut(names[mark.from], names[mark.to])) == is_above
    expect (role_of(rows, mark.from, mark.to) is :upward) == is_above
  }
}
