// The grid's rows: one for each folded folder, and one for each module that isn't in any.
import ./folders { Folds }
import ./layout { Layout }
import ./steps { Step, WorkList }

pub type Folding {
  pub readonly modules: Layout,
  // The rows, laid out as if each were a module. What it calls a knot may be only a tangle.
  pub readonly rows: Layout,
  // Each module's row.
  pub readonly row_of: List<Size>,
  // Whether each row is a folder.
  pub readonly is_folded: List<Bool>,
}
  // Every reference is in exactly one cell.
  claim @rows.codebase.is_sum_of(@modules.codebase, @row_of)
  claim @is_folded.size == @rows.codebase.size()
  // Each row has a module, and a row that isn't folded has just the module that it's named for.
  claim every row in 0..@is_folded.size { @row_of.has(row) }
  claim every module, row in @row_of {
    @is_folded[row] or @rows.codebase.names[row] == @modules.codebase.names[module]
  }

pub fn Folding.of(modules: Layout, folds: Folds) -> Folding {
  // Folding never changes a count.
  claim identical(result.modules, modules)
  claim every module, name in modules.codebase.names {
    result.rows.codebase.names[result.row_of[module]] == folders.row_name(folds, name)
  }

  around = modules.codebase.names.map(name => folders.folded_around(folds, name))
  row_names = List.filled_by(around.size, at => around[at] else modules.codebase.names[at])
  (summed, row_of) = modules.codebase.grouped(row_names)

  var is_folded = List.filled(summed.size(), false)
  for module, row in row_of {
    invariant every done in 0..module { around[done] is none or is_folded[row_of[done]] }

    if around[module] is not none { is_folded[row] = true }
  }

  // With nothing folded, the search for cheap cuts has already been made.
  rows = if summed == modules.codebase { modules } else { Layout.of(summed) }
  Folding { modules, rows, row_of, is_folded }
}

pub fn Folding.size(self) -> Size { @is_folded.size }

pub fn Folding.modules_in(self, row: Size) -> List<Size> {
  claim every module: Size { result.has(module) == (@row_of.get(module) == row) }

  var found = List<Size>()
  for module, own_row in @row_of {
    if own_row == row { found.push(module) }
  }

  found
}

// Whether a cell is in a folded row or column.
pub fn Folding.is_folded_cell(self, row: Size, column: Size) -> Bool {
  @is_folded[row] or @is_folded[column]
}

// The references from one module to another, or to itself.
pub data Link { from: Text, to: Text, count: Int }

pub fn Link.cut(self) -> Step { :cut(@from, @to) }

// What a cell adds up, with the most references first, and then from A to Z.
pub fn Folding.links_in(self, row: Size, column: Size) -> List<Link> {
  codebase = @modules.codebase
  targets = @modules_in(column)
  var links = List<Link>()
  for from in @modules_in(row) {
    for to in targets {
      count = codebase.counts[from][to]
      if count > 0 {
        links.push(Link { from: codebase.names[from], to: codebase.names[to], count })
      }
    }
  }

  links.sort_by(link => (-link.count, link.from.lower_ascii(), link.to.lower_ascii()))
  links
}

// Turns cuts that name rows into a cut for each of their cells' links. A cell on the diagonal gets
// none.
pub fn Folding.cuts_behind(self, cells: [Step]) -> List<Step> {
  var cuts = List<Step>()
  for cell in cells {
    (from, to) = cell.ends()
    (row, column) = (@rows.codebase.index_of(from), @rows.codebase.index_of(to))
    if row != column { cuts.extend(@links_in(row, column).map(link => link.cut())) }
  }

  cuts
}

// For each cell, the positions of the steps that have emptied a link behind it.
pub fn Folding.cuts_by_cell(self, work: WorkList) -> Map<(Size, Size), List<Size>> {
  var cuts = Map<(Size, Size), List<Size>>()
  for position, outcome in work.outcomes {
    (from, to) = outcome.step.ends()
    if work.cut_of(from, to) != position { continue }
    (a, b) = (@modules.codebase.index_of(from), @modules.codebase.index_of(to))
    cuts.get_or_insert((@row_of[a], @row_of[b]), []).push(position)
  }

  cuts
}
