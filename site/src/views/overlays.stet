// What's drawn on the grid behind the counts.
import ../project
import ../selection
import ../wording

pub view LayerNumbers() {
  for layer, span in project.row_layout.layer_spans() key layer {
    <div
      class="layer-number"
      title="Layer {layer + 1}"
      style.--start={span.start}
      style.--span={span.size}
    >
      "{layer + 1}"
    </div>
  }
}

// The staircase of layers, and a box round each knot or tangle.
pub view Outlines() {
  for layer, span in project.row_layout.layer_spans() key layer {
    <div class="stair" style.--start={span.start} style.--span={span.size}></div>
  }
  for number, span in project.row_layout.knot_spans() key number {
    <div
      class="box"
      class.tangle={project.is_tangled[project.row_layout.order[span.start]]}
      style.--start={span.start}
      style.--span={span.size}
    ></div>
  }
}

// A band along each row that the selected one's change could reach.
pub view Shading(places: [Size]) {
  shades = selection.shades else return

  for row, name in project.row_names key name {
    if shades[row] is not :safe {
      <div class="band" data-shade={shades[row]} style.--row={places[row]}></div>
    }
  }
}

// Shows what the work list has cut, in the cells that it has emptied.
pub view Scars(places: [Size]) {
  for cell, positions in project.folded.cuts_by_cell(project.work) key positions[0] {
    (row, column) = cell
    if project.row_layout.codebase.counts[row][column] > 0 { continue }
    <del class="scar" style.--row={places[row]} style.--column={places[column]}>
      {wording.short_count(positions.sum(position => project.work.outcomes[position].references))}
    </del>
  }
}

pub view Crosshair(row: Int, column: Int) {
  <div class="across" style.--row={row}></div>
  <div class="down" style.--column={column}></div>
}

// The selected link's loop. From each row's cell on the diagonal, it goes along to a link, and
// then along that column to the next row's.
pub view Loop(places: [Size]) {
  cycle = selection.cycle else return

  <svg class="loop" viewBox="-0.5 -0.5 {places.size} {places.size}" aria-hidden="true">
    <polygon points={corners_of(cycle.map(row => places[row]))}/>
  </svg>
}

fn corners_of(stops: [Size]) -> Text {
  List
    .filled_by(stops.size - 1, at => "{stops[at]},{stops[at]} {stops[at + 1]},{stops[at]}")
    .join(" ")
}
