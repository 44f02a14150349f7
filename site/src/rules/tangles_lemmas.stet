// Why chains of rows follow chains of modules, and cutting a cell's links empties it.
part of tangles

proof fn rows_are_joined(folded: Folding) {
  claim joins_rows(folded.rows.knots.links, folded, folded.modules.codebase)

  prove every row in 0..folded.size() {
    every column in 0..folded.size() {
      (folded.rows.codebase.counts[row][column] > 0)
        == folded.modules.codebase.joins(folded.row_of, row, column)
    }
  } by {
    codebase.fills_cell(folded.rows.codebase, folded.modules.codebase, folded.row_of, row, column)
  }
}

spec fn row_reaches(folded: Folding, row: Int, module: Int) -> Bool {
  0 <= module < folded.row_of.size and folded.rows.knots.links.reaches(row, folded.row_of[module])
}

proof fn rows_follow_modules(folded: Folding, from: Size, to: Size) {
  require from < folded.row_of.size and folded.modules.knots.links.reaches(from, to)
  claim row_reaches(folded, folded.row_of[from], to)

  (start, rows) = (folded.row_of[from], folded.rows.knots.links)
  rows_are_joined(folded)
  prove every a: Int, b: Int {
    if row_reaches(folded, start, a) and folded.modules.knots.links.has_link(a, b) {
      row_reaches(folded, start, b)
    }
  } by {
    if folded.row_of[a] != folded.row_of[b] {
      network.reaches_onward(rows, start, folded.row_of[a], folded.row_of[b])
    }
  }

  network.spreads(
    folded.modules.knots.links,
    module => row_reaches(folded, start, module),
    from,
    to,
  )
}

// Whether a chain of rows from a module's own has either left its box for good, or is at a row
// whose modules it really reaches.
spec fn is_followed(folded: Folding, from: Size, row: Int) -> Bool {
  rows = folded.rows.knots.links
  from < folded.row_of.size
    and rows.reaches(folded.row_of[from], row)
    and every module, own in folded.row_of {
      if own == row and rows.reaches(row, folded.row_of[from]) {
        folded.modules.knots.links.reaches(from, module)
      }
    }
}

proof fn modules_follow_rows(folded: Folding, from: Size, to: Size) {
  require from < folded.row_of.size and to < folded.row_of.size
  require folded.rows.knots.are_together(folded.row_of[from], folded.row_of[to])
  require not has_folded_row(folded, folded.row_of[from])
  claim folded.modules.knots.links.reaches(from, to)

  (start, rows) = (folded.row_of[from], folded.rows.knots.links)
  prove every a: Int, b: Int {
    if is_followed(folded, from, a) and rows.has_link(a, b) { is_followed(folded, from, b) }
  } by {
    follows_link(folded, from, a, b)
  }

  network.spreads(rows, row => is_followed(folded, from, row), start, folded.row_of[to])
}

proof fn follows_link(folded: Folding, from: Size, row: Int, next: Int) {
  require is_followed(folded, from, row) and folded.rows.knots.links.has_link(row, next)
  require not has_folded_row(folded, folded.row_of[from])
  claim is_followed(folded, from, next)

  (start, rows) = (folded.row_of[from], folded.rows.knots.links)
  network.reaches_onward(rows, start, row, next)
  if not rows.reaches(next, start) { return }
  network.reaches_by_link(rows, row, next)
  network.reaches_through(rows, row, next, start)
  rows_are_joined(folded)
  prove not folded.is_folded[next]
  prove every a in 0..folded.row_of.size {
    every b in 0..folded.row_of.size {
      if folded.is_behind(row, next, a, b) { folded.modules.knots.links.reaches(from, b) }
    }
  } by {
    network.reaches_onward(folded.modules.knots.links, from, a, b)
  }
}

// Cutting the links behind some cells leaves the rows as cutting those cells would.
proof fn cuts_empty_cells(folded: Folding, cells: [Step], cuts: [Step], links: Network) {
  require steps.are_all_cuts(cells) and folded.are_cuts_behind(cells, cuts)
  require joins_rows(links, folded, steps.after(folded.modules.codebase, cuts))
  claim links.mirrors(steps.after(folded.rows.codebase, cells))

  (modules, rows) = (folded.modules.codebase, folded.rows.codebase)
  (modules_left, rows_left) = (steps.after(modules, cuts), steps.after(rows, cells))
  steps.cuts_clear_cells(modules, cuts)
  steps.cuts_clear_cells(rows, cells)
  rows_are_joined(folded)
  prove every row in 0..folded.size() {
    every column in 0..folded.size() {
      if row != column {
        modules_left.joins(folded.row_of, row, column)
          == (modules.joins(folded.row_of, row, column)
            and not cells.has(:cut(rows.names[row], rows.names[column])))
      }
    }
  }
}

// Advice that's for the box of one row is for that of any row that it names.
proof fn suits_whole_box(rows: Layout, row: Size, other: Size, found: Advice) {
  require advice.is_card_for(rows, row, found)
  require other < rows.knots.size() and found.members.has(rows.codebase.names[other])
  claim rows.knots.are_together(row, other) and advice.is_card_for(rows, other, found)
}

proof fn suits_without_merges(rows: Layout, row: Size, found: Advice) {
  require advice.is_card_for(rows, row, found)
  claim advice.is_card_for(rows, row, Advice { ..found, merges: [] })
}

proof fn plain_card_names_knot(folded: Folding, row: Size, names: [Text]) {
  require folded.rows.knots.is_knotted(row) and not has_folded_row(folded, row)
  require advice.names_knot(folded.rows, row, names)
  claim names_real_knot(folded, names)

  prove folded.row_of.has(row)

  module = folded.row_of.find(row) else return
  (modules, rows) = (folded.modules.codebase, folded.rows.codebase)
  plain_box_is_knot(folded, module)
  prove folded.modules.knots.is_knotted(module)
  prove every other, name in rows.names {
    if names.has(name) {
      any member in 0..modules.size() {
        folded.row_of[member] == other and modules.names[member] == name
      }
    }
  } by {
    prove not folded.is_folded[other] and folded.row_of.has(other)
  }

  prove every name in names { modules.names.has(name) }
  prove every other, name in modules.names {
    if names.has(name) { folded.rows.knots.are_together(row, folded.row_of[other]) }
  } by {
    at = rows.names.find(name) else 0
    prove rows.names[at] == name and folded.row_of[other] == at
  }

  prove advice.names_knot(folded.modules, module, names)
}
