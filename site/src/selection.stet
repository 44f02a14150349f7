// The cell that's selected. One on the diagonal stands for a module, and any other for a link.
import ./project
import ./rules/impact { Shade }

pub data Cell { from: Size, to: Size }

// It's kept by name, because indexes change whenever a module is merged or removed.
var chosen: (Text, Text)? = none

// What has been typed as the selected cell's count, and hasn't been saved.
pub var typed_count: Text? = none

pub live cell: Cell? = if @chosen is some((from, to)) { cell_named(from, to) } else { none }

// Has a shade for each module while a module is selected.
pub live shades: List<Shade>? = if @cell is some(cell) and cell.from == cell.to {
  impact.shades(project.layered.knots.links, [cell.from])
} else {
  none
}

pub live cycle: List<Size>? = if @cell is some(cell) {
  impact.shortest_loop(project.layered.knots.links, cell.from, cell.to)
} else {
  none
}

fn cell_named(from: Str, to: Str) -> Cell? {
  Cell { from: try project.names.find(from), to: try project.names.find(to) }
}

pub fn select(from: Str, to: Str) { (@chosen, @typed_count) = ((from, to), none) }

pub fn clear() { (@chosen, @typed_count) = (none, none) }

pub fn type_count(take text: Text?) { @typed_count = text }

pub fn is_on(from: Str, to: Str) -> Bool {
  @chosen is some(pair) and pair.0 == from and pair.1 == to
}

// Selects a cell, or lets go of it if it's already selected.
pub fn toggle(from: Str, to: Str) {
  if is_on(from, to) { clear() } else { select(from, to) }
}

// Whether a link carries the selected module's change, or is on the selected link's loop. Other
// links fade.
pub fn involves(from: Size, to: Size) -> Bool {
  if @shades is some(shades) { return shades[to] is not :safe }
  stops = @cycle else return true
  stops.find(from) is some(at) and stops[at + 1] == to
}
