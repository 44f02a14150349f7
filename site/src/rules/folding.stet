// The grid's rows: one for each folded folder, and one for each module that isn't in any.
import ./codebase
import ./folders { Folds }
import ./layout { Cells, Layout }
import ./network { Network }
import ./pins { Pins }
import ./steps { Step, WorkList }

pub type Folding {
  pub readonly modules: Layout,
  // The rows, laid out as if each were a module. What it calls a knot may be only a tangle.
  pub readonly rows: Layout,
  // Each module's row.
  pub readonly row_of: List<Size>,
  // Whether each row is a folder.
  pub readonly is_folded: List<Bool>,
  // The modules' links that are pinned.
  pub readonly pinned_links: Network,
}
  // Every reference is in exactly one cell.
  claim @rows.codebase.is_sum_of(@modules.codebase, @row_of)
  claim @is_folded.size == @rows.codebase.size()
  // Each row has a module, and a row that isn't folded has just the module that it's named for.
  claim every row in 0..@is_folded.size { @row_of.has(row) }
  claim every module, row in @row_of {
    @is_folded[row] or @rows.codebase.names[row] == @modules.codebase.names[module]
  }
  // The cells that count as pinned are just those that have a pinned link behind them.
  claim @pinned_links.size() == @row_of.size and every row in 0..@is_folded.size {
    every column in 0..@is_folded.size {
      @rows.pin_knots.links.has_link(row, column)
        == (row != column and has_pin_behind(@pinned_links, @row_of, row, column))
    }
  }

// `pins` names the modules that the work list leaves.
pub fn Folding.of(modules: Layout, folds: Folds, pins: Pins = Set()) -> Folding {
  // Folding and pinning never change a count, or which modules share a knot.
  claim identical(result.modules, modules)
  claim every from, a in modules.codebase.names {
    every to, b in modules.codebase.names {
      result.pinned_links.has_link(from, to)
        == (modules.knots.links.has_link(from, to) and pins.has((a, b)))
    }
  }

  claim every module, name in modules.codebase.names {
    result.rows.codebase.names[result.row_of[module]] == folders.row_name(folds, name)
  }

  claim every row, is_folder in result.is_folded {
    is_folder == any module, name in modules.codebase.names {
      result.row_of[module] == row and folders.folded_around(folds, name) is not none
    }
  }

  around = modules.codebase.names.map(name => folders.folded_around(folds, name))
  row_names = List.filled_by(around.size, at => around[at] else modules.codebase.names[at])
  (summed, row_of) = modules.codebase.grouped(row_names)

  var is_folded = List.filled(summed.size(), false)
  for module, row in row_of {
    invariant every done in 0..module { around[done] is none or is_folded[row_of[done]] }
    invariant every at, is_folder in is_folded {
      not is_folder or any done in 0..module { row_of[done] == at and around[done] is not none }
    }

    if around[module] is not none { is_folded[row] = true }
  }

  names = modules.codebase.names
  pinned_links = modules.knots.links.only((from, to) => pins.has((names[from], names[to])))
  cells = cells_of(pinned_links, row_of)

  // With nothing folded or pinned, the search for cheap cuts has already been made.
  is_searched = summed == modules.codebase and cells.is_empty() and not modules.has_pins()
  rows = if is_searched { modules } else { Layout.of(summed, pins: cells) }
  prove every row in 0..summed.size() {
    every column in 0..summed.size() {
      if has_pin_behind(pinned_links, row_of, row, column) { rows.codebase.counts[row][column] > 0 }
    }
  } by {
    codebase.fills_cell(summed, modules.codebase, row_of, row, column)
  }

  Folding { modules, rows, row_of, is_folded, pinned_links }
}

pub spec fn has_pin_behind(pinned_links: Network, row_of: [Size], row: Int, column: Int) -> Bool {
  any from in 0..row_of.size {
    any to in 0..row_of.size {
      pinned_links.has_link(from, to) and row_of[from] == row and row_of[to] == column
    }
  }
}

fn cells_of(pinned_links: Network, row_of: [Size]) -> Cells {
  require pinned_links.size() == row_of.size
  claim every row: Size, column: Size {
    result.has((row, column)) == has_pin_behind(pinned_links, row_of, row, column)
  }

  var cells = Cells()
  for from, targets in pinned_links.uses {
    for at, to in targets {
      invariant every cell in cells { has_pin_behind(pinned_links, row_of, cell.0, cell.1) }
      invariant every a in 0..from {
        every b in pinned_links.uses[a] { cells.has((row_of[a], row_of[b])) }
      }

      invariant every b in targets[..at] { cells.has((row_of[from], row_of[b])) }

      cells.add((row_of[from], row_of[to]))
    }
  }

  cells
}

// The cells that show a pin, including those on the diagonal.
pub fn Folding.pinned_cells(self) -> Cells { cells_of(@pinned_links, @row_of) }

pub fn Folding.size(self) -> Size { @is_folded.size }

pub fn Folding.modules_in(self, row: Size) -> List<Size> {
  claim every module: Size { result.has(module) == (@row_of.get(module) == row) }

  var found = List<Size>()
  for module, own_row in @row_of {
    if own_row == row { found.push(module) }
  }

  found
}

// Whether a cell is in a folded row or column.
pub fn Folding.is_folded_cell(self, row: Size, column: Size) -> Bool {
  @is_folded[row] or @is_folded[column]
}

// The references from one module to another, or to itself.
pub data Link { from: Text, to: Text, count: Int }

pub fn Link.cut(self) -> Step { :cut(@from, @to) }

// Whether one module refers to another, and their rows meet in this cell.
pub spec fn Folding.is_behind(self, row: Int, column: Int, from: Int, to: Int) -> Bool {
  @row_of.get(from) == row and @row_of.get(to) == column and @modules.codebase.counts[from][to] > 0
}

spec fn Folding.link_between(self, from: Size, to: Size) -> Link {
  names = @modules.codebase.names
  Link { from: names[from], to: names[to], count: @modules.codebase.counts[from][to] }
}

spec fn Folding.is_link_in(self, row: Size, column: Size, link: Link) -> Bool {
  any from in 0..@row_of.size {
    any to in 0..@row_of.size {
      @is_behind(row, column, from, to) and link == @link_between(from, to)
    }
  }
}

// What a cell adds up, with the most references first, and then from A to Z.
pub fn Folding.links_in(self, row: Size, column: Size) -> List<Link> {
  claim every link in result { @is_link_in(row, column, link) }
  claim every from in 0..@row_of.size {
    every to in 0..@row_of.size {
      if @is_behind(row, column, from, to) { result.has(@link_between(from, to)) }
    }
  }

  codebase = @modules.codebase
  (sources, targets) = (@modules_in(row), @modules_in(column))
  var links = List<Link>()
  for done, from in sources {
    invariant every a in sources[..done] {
      every b in targets { codebase.counts[a][b] == 0 or links.has(@link_between(a, b)) }
    }

    for to in targets {
      count = codebase.counts[from][to]
      if count > 0 {
        links.push(Link { from: codebase.names[from], to: codebase.names[to], count })
      }
    }
  }

  links.sort_by(link => (-link.count, link.from.lower_ascii(), link.to.lower_ascii()))
  links
}

// Whether these cuts name only modules, and are of just the links behind some cells.
pub spec fn Folding.are_cuts_behind(self, cells: [Step], cuts: [Step]) -> Bool {
  (names, row_names) = (@modules.codebase.names, @rows.codebase.names)
  (every cut in cuts { cut is :cut(from, to) and names.has(from) and names.has(to) })
    and every from, row in @row_of {
      every to, column in @row_of {
        cuts.has(:cut(names[from], names[to]))
          == (row != column
            and @modules.codebase.counts[from][to] > 0
            and cells.has(:cut(row_names[row], row_names[column])))
      }
    }
}

// Turns cuts that name rows into a cut for each of their cells' links. A cell on the diagonal gets
// none.
pub fn Folding.cuts_behind(self, cells: [Step]) -> List<Step> {
  // This is checked as the page runs, so it can't call the spec function `steps.are_all_cuts`.
  require every cell in cells { cell is :cut(_, _) }
  claim @are_cuts_behind(cells, result)

  var cuts = List<Step>()
  for done, cell in cells {
    invariant @are_cuts_behind(cells[..done], cuts)

    (from, to) = cell.ends()
    (row, column) = (@rows.codebase.index_of(from), @rows.codebase.index_of(to))
    if row != column { cuts.extend(@links_in(row, column).map(link => link.cut())) }
  }

  cuts
}

// For each cell, the positions of the steps that have emptied a link behind it.
pub fn Folding.cuts_by_cell(self, work: WorkList) -> Map<(Size, Size), List<Size>> {
  var cuts = Map<(Size, Size), List<Size>>()
  for position, outcome in work.outcomes {
    (from, to) = outcome.step.ends()
    if work.cut_of(from, to) != position { continue }
    (a, b) = (@modules.codebase.index_of(from), @modules.codebase.index_of(to))
    cuts.get_or_insert((@row_of[a], @row_of[b]), []).push(position)
  }

  cuts
}
