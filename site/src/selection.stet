// The cell that's selected. One on the diagonal stands for its row, and any other for its links.
import ./project
import ./rules/impact { Shade }

pub data Cell { from: Size, to: Size }

// It's kept by name, because indexes change whenever a module is merged, removed or folded away.
var chosen: (Text, Text)? = none

// What has been typed as the selected cell's count, and hasn't been saved.
pub var typed_count: Text? = none

pub live cell: Cell? = if @chosen is some((from, to)) { cell_named(from, to) } else { none }
pub live is_folded = @cell is some(cell) and project.folded.is_folded_cell(cell.from, cell.to)

// A cell that adds up a folder's modules, or merged ones, has no one count to type over.
pub live has_count = @cell is some(cell)
  and not @is_folded
  and [cell.from, cell.to].all(row => project.work.merged_into(project.row_names[row]).is_empty())

live recorded_count = @chosen.map(((from, to)) => project.recorded.count(from, to))

// A typed count would otherwise pass for the one that's now recorded.
task drop_typed_count {
  restart on @recorded_count, project.replacements

  @typed_count = none
}

// While a row is selected, these have a shade for each module, and for each row.
pub live module_shades: List<Shade>? = if @cell is some(cell) and cell.from == cell.to {
  impact.shades(project.module_layout.knots.links, project.folded.modules_in(cell.from))
} else {
  none
}

pub live shades = @module_shades.map(shaded => impact.row_shades(project.folded, shaded))
live carrying = @module_shades.map(shaded => impact.carrying_cells(project.folded, shaded))

pub live cycle: List<Size>? = if @cell is some(cell) {
  impact.shortest_loop(project.row_layout.knots.links, cell.from, cell.to)
} else {
  none
}

fn cell_named(from: Str, to: Str) -> Cell? {
  Cell { from: try project.row_of(from), to: try project.row_of(to) }
}

pub fn select(from: Str, to: Str) { (@chosen, @typed_count) = ((from, to), none) }

pub fn clear() { (@chosen, @typed_count) = (none, none) }

pub fn type_count(take text: Text?) { @typed_count = text }

pub fn is_on(from: Str, to: Str) -> Bool { @cell is not none and @cell == cell_named(from, to) }

// Whether this very module was chosen, and not just another in its row.
pub fn is_chosen(name: Str) -> Bool { @chosen is some(pair) and pair.0 == name and pair.1 == name }

// Selects a cell, or lets go of it if it's already selected.
pub fn toggle(from: Str, to: Str) {
  if is_on(from, to) { clear() } else { select(from, to) }
}

// Whether a cell carries the selected row's change, or is on the selected cell's loop. Other cells
// fade.
pub fn involves(from: Size, to: Size) -> Bool {
  if @carrying is some(cells) { return cells.has((from, to)) }
  stops = @cycle else return true
  stops.find(from) is some(at) and stops[at + 1] == to
}
