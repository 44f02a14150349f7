// The grid itself. Each thing on it is told its row and its column, and the style sheet slides it
// there, so a change of order can be followed by eye.
import ../project
import ../rules/grid { Grid, Mark, Ordering }
import ../wording

pub view Matrix(ordering: Ordering) {
  live shown = Grid.of(project.layered, ordering)
  live longest_name = project.names.map(name => name.char_count()).max() else 0

  <div class="viewport">
    <div class="matrix" style.--size={project.names.size} style.--letters={@longest_name}>
      <div class="corner"></div>
      <div class="column-names"><Names places={@shown.places}/></div>
      <div class="row-names">
        <Names places={@shown.places}/>
        if ordering is :by_layer { <LayerNumbers/> }
      </div>
      <div class="cells">
        if ordering is :by_layer { <Outlines/> }
        for module, name in project.names key name {
          <div
            class="diagonal"
            style.--row={@shown.places[module]}
            style.--column={@shown.places[module]}
          ></div>
        }
        for mark in @shown.marks key (project.names[mark.from], project.names[mark.to]) {
          <Cell mark={mark}/>
        }
      </div>
    </div>
  </div>
}

view Names(places: [Size]) {
  for module, name in project.names key name {
    <div class="name" style.--place={places[module]}><span>{name}</span></div>
  }
}

view LayerNumbers() {
  for layer, span in project.layered.layer_spans() key layer {
    <div class="layer-number" style.--start={span.start} style.--span={span.size}>
      "{layer + 1}"
    </div>
  }
}

// The staircase of layers, and a box round each knot.
view Outlines() {
  for layer, span in project.layered.layer_spans() key layer {
    <div class="stair" style.--start={span.start} style.--span={span.size}></div>
  }
  for number, span in project.layered.knot_spans() key number {
    <div class="box" style.--start={span.start} style.--span={span.size}></div>
  }
}

view Cell(mark: Mark) {
  live role = grid.role_of(project.layered, mark.from, mark.to)

  <div
    class="mark {@role.name}"
    aria-label={wording.uses(project.names[mark.from], project.names[mark.to], mark.count)}
    style.--row={mark.row}
    style.--column={mark.column}
    style.--strength="{strength_of(mark.count)}%"
  >
    {wording.short_count(mark.count)}
  </div>
}

// How much of its color a mark gets.
table strength_of(count: Int) -> Int {
  0..=4   => 35
  5..=11  => 55
  12..=24 => 78
  else    => 100
}
