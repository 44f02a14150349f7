import ./rules/helpers { codebase_of }

fn progress_of(tried: [Step]) -> Text {
  ring = codebase_of([("a", "b", 1), ("b", "c", 2), ("c", "a", 4), ("a", "c", 8)])
  progress(WorkList.of(ring, tried))
}

test "the work list's total says which way the largest knot went" {
  expect progress_of([:cut("c", "a")])
    == "1 step, cutting 4 references. The largest knot had 3 modules, and now there's none."
  expect progress_of([:cut("a", "c")])
    == "1 step, cutting 8 references. The largest knot still has 3 modules."
  expect progress_of([:cut("a", "b")])
    == "1 step, cutting 1 reference. The largest knot goes from 3 modules to 2."
}

test "the total makes sense for a codebase that had no knot" {
  chain = codebase_of([("a", "b", 1), ("b", "c", 2)])
  expect progress(WorkList.of(chain, [:merge("a", "b")]))
    .ends_with("There are no knots before or after.")
  expect progress(WorkList.of(chain, [:merge("a", "c")]))
    .ends_with("There were no knots, and now the largest has 2 modules.")
}

test "the checklist says when a step has nothing to do" {
  pair = codebase_of([("a", "b", 1)])
  expect checklist(WorkList.of(pair, [:cut("b", "a")]))
    .ends_with("- [ ] Cut b → a (nothing to do at this point)\n")
}
