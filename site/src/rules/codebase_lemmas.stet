// Why a merge keeps the total: it moves one row and one column onto another, and then drops them.
part of codebase

spec fn sum_apart_from(row: [Count], module: Int) -> Int { row.sum() - (row.get(module) else 0) }

proof fn merging_keeps_total(
  before: [List<Count>],
  merged: [List<Count>],
  source: Int,
  target: Int,
) {
  require 0 <= source < before.size and 0 <= target < before.size and source != target
  require merged.size == before.size
  require every row in before { row.size == before.size }
  require every row in merged { row.size == before.size }
  require every row in 0..before.size {
    every column in 0..before.size {
      merged[row][column]
        == before[row][column]
          + (if row == target { before[source][column] } else { 0 })
          + (if column == target { before[row][source] } else { 0 })
          + (if row == target and column == target { before[source][source] } else { 0 })
    }
  }

  claim without_module(merged, source).sum(row => row.sum()) == before.sum(row => row.sum())

  prove every row in 0..before.size {
    if row != target { sum_apart_from(merged[row], source) == before[row].sum() }
  } by {
    moving_keeps_sum(
      before[row].map(count => Int(count)),
      merged[row].map(count => Int(count)),
      source,
      target,
    )
  }

  joined = range_list(0, before.size).map(column => before[target][column] + before[source][column])
  moving_keeps_sum(joined, merged[target].map(count => Int(count)), source, target)
  moving_keeps_sum(
    before.map(row => row.sum()),
    merged.map(row => sum_apart_from(row, source)),
    source,
    target,
  )
  prove without_module(merged, source).map(row => row.sum())
    == merged.map(row => sum_apart_from(row, source)).without(source)
}

proof fn moving_keeps_sum(before: [Int], moved: [Int], source: Int, target: Int) {
  require 0 <= source < before.size and 0 <= target < before.size and source != target
  require moved.size == before.size
  require every at in 0..before.size {
    moved[at] == before[at] + if at == target { before[source] } else { 0 }
  }

  claim moved.sum() - moved[source] == before.sum()
}

// A cell of the sums is empty just when each count behind it is.
pub proof fn fills_cell(sums: Codebase, modules: Codebase, places: [Size], row: Int, column: Int) {
  require sums.is_sum_of(modules, places) and 0 <= row < sums.size() and 0 <= column < sums.size()
  claim (sums.counts[row][column] > 0) == modules.joins(places, row, column)

  size = modules.size()
  prove every from in 0..size {
    behind_in_row(modules.counts, places, row, column, from, size) >= 0
  }

  prove every from in 0..size {
    every to in 0..size {
      if places[from] == row and places[to] == column {
        modules.counts[from][to] <= behind_in_row(modules.counts, places, row, column, from, size)
      }
    }
  }

  prove every from in 0..size {
    behind_in_row(modules.counts, places, row, column, from, size) <= sums.counts[row][column]
  }
}
