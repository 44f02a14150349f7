import ./helpers { codebase_of }

// The ring a → b → c → d → a, with a shortcut back from b.
fn ring() -> Codebase {
  codebase_of([("a", "b", 1), ("b", "c", 2), ("c", "d", 4), ("d", "a", 8), ("b", "a", 16)])
}

fn figures(list: WorkList) -> List<(Int, Int, Int)> {
  list.outcomes.map(outcome => (outcome.references, Int(outcome.before), Int(outcome.after)))
}

test "each step starts from what the one before it left" {
  list = WorkList.of(ring(), [:merge("d", "c"), :cut("c", "a"), :merge("b", "a")])
  expect figures(list) == [(4, 4, 3), (8, 3, 2), (17, 2, 0)]
  expect list.references_cut() == 8
  expect list.left.names == ["a", "c"] and list.left.total() == 31 - 8
}

test "a step whose link or module has gone does nothing" {
  list = WorkList.of(ring(), [
    :merge("d", "c"), :cut("d", "a"), :merge("d", "a"), :cut("a", "c"), :cut("c", "c"),
    :merge("a", "a"),
  ])
  expect list.outcomes.map(outcome => outcome.applies) == [true, false, false, false, false, false]
  expect list.left.total() == 31 and list.references_cut() == 0
  expect list.merged_into("a") == []
}

test "a merge can make a knot" {
  chain = codebase_of([("a", "b", 1), ("b", "c", 1), ("c", "d", 1)])
  expect figures(WorkList.of(chain, [:merge("d", "a")])) == [(0, 0, 3)]
}

test "a merged module brings its own parts along" {
  list = WorkList.of(ring(), [:merge("d", "c"), :merge("c", "a")])
  expect list.merged_into("a") == ["c", "d"] and list.merged_into("b") == []
}

test "a cell counts as cut only while it's there and empty" {
  expect WorkList.of(ring(), [:cut("a", "c"), :cut("b", "a"), :cut("b", "a")]).cut_of("b", "a") == 1
  expect WorkList.of(ring(), [:cut("b", "a"), :merge("d", "b")]).cut_of("b", "a") is none
  expect WorkList.of(ring(), [:cut("b", "a"), :merge("b", "c")]).cut_of("b", "a") is none
}
