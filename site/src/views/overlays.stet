// What's drawn on the grid behind the counts.
import ../project
import ../selection
import ../wording

pub view LayerNumbers() {
  for layer, span in project.layered.layer_spans() key layer {
    <div
      class="layer-number"
      title="Layer {layer + 1}"
      style.--start={span.start}
      style.--span={span.size}
    >
      "{layer + 1}"
    </div>
  }
}

// The staircase of layers, and a box round each knot.
pub view Outlines() {
  for layer, span in project.layered.layer_spans() key layer {
    <div class="stair" style.--start={span.start} style.--span={span.size}></div>
  }
  for number, span in project.layered.knot_spans() key number {
    <div class="box" style.--start={span.start} style.--span={span.size}></div>
  }
}

// A band along the row of each module that the selected one's change could reach.
pub view Shading(places: [Size]) {
  shades = selection.shades else return

  for module, name in project.names key name {
    if shades[module] is not :safe {
      <div class="band" data-shade={shades[module]} style.--row={places[module]}></div>
    }
  }
}

// Shows what the work list has cut, where it used to be.
pub view Scars(places: [Size]) {
  for position, outcome in project.work.outcomes key position {
    (from, to) = outcome.step.ends()
    if project.work.cut_of(from, to) != position { continue }
    <del
      class="scar"
      style.--row={places[project.layered.codebase.index_of(from)]}
      style.--column={places[project.layered.codebase.index_of(to)]}
    >
      {wording.short_count(outcome.references)}
    </del>
  }
}

pub view Crosshair(row: Int, column: Int) {
  <div class="across" style.--row={row}></div>
  <div class="down" style.--column={column}></div>
}

// The selected link's loop. From each module on the diagonal, it goes along the row to a link, and
// then along that column to the next module.
pub view Loop(places: [Size]) {
  cycle = selection.cycle else return

  <svg class="loop" viewBox="-0.5 -0.5 {places.size} {places.size}" aria-hidden="true">
    <polygon points={corners_of(cycle.map(module => places[module]))}/>
  </svg>
}

fn corners_of(stops: [Size]) -> Text {
  List
    .filled_by(stops.size - 1, at => "{stops[at]},{stops[at]} {stops[at + 1]},{stops[at]}")
    .join(" ")
}
