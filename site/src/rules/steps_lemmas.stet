// Facts about what a list of steps leaves, which only proofs use.
part of steps

// Cuts clear the counts that they name, and change nothing else.
proof fn cuts_clear_counts(codebase: Codebase, cuts: [Step]) {
  require are_all_cuts(cuts)

  spec left = after(codebase, cuts)
  claim left.names == codebase.names
  claim every from: Text, to: Text {
    left.count(from, to)
      == if from != to and cuts.has(:cut(from, to)) { 0 } else { codebase.count(from, to) }
  }

  if not cuts.is_empty() { cuts_clear_counts(codebase, cuts[..cuts.size - 1]) }
}

// The same by the modules' indexes.
pub proof fn cuts_clear_cells(before: Codebase, cuts: [Step]) {
  require are_all_cuts(cuts)

  spec left = after(before, cuts)
  claim left.names == before.names
  claim every from, a in before.names {
    every to, b in before.names {
      left.counts[from][to]
        == if from != to and cuts.has(:cut(a, b)) { 0 } else { before.counts[from][to] }
    }
  }

  cuts_clear_counts(before, cuts)
}

// Advice is about the codebase as the work list leaves it, so it holds when it's added to that
// list.
pub proof fn later_steps_carry_on(recorded: Codebase, listed: [Step], added: [Step]) {
  claim after(recorded, listed + added) == after(after(recorded, listed), added)

  if not added.is_empty() {
    later_steps_carry_on(recorded, listed, added[..added.size - 1])
  }
}
