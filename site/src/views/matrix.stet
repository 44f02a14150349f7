// The grid itself. Each thing on it is told its row and its column, and the style sheet slides it
// there, so a change of order can be followed by eye.
import icons { Icon }
import ../project
import ../rules/fields
import ../rules/grid { Grid, Mark, Ordering }
import ../selection
import ../wording
import ./overlays { Crosshair, LayerNumbers, Loop, Outlines, Scars, Shading }

// With any more than this, sliding stutters, so the marks jump instead.
const max_sliding_marks = 600

// A folder's name is followed by its size and its mark, and a merged module's by its number of
// parts. They take about this many ems.
const folder_ems = 3.5
const merged_ems = 1.8

// About how wide a letter is, in ems. It errs on the wide side, so that no name loses its start.
table width_of(letter: Char) -> F64 {
  'i' or 'j' or 'l' or 'f' or 'r' or 't' or '/' or '.' or '-' or ' ' => 0.36
  'm' or 'w' or 'M' or 'W' => 0.95
  'A'..='Z'                => 0.75
  '!'..='\u{52f}'          => 0.6
  else                     => 1.1
}

// How wide a row's name is, in ems, with what follows it.
fn name_width(row: Size) -> F64 {
  name = project.row_names[row]
  var width = 0.0
  for letter in name.chars { width += width_of(letter) }
  if project.folded.is_folded[row] { return width + folder_ems }
  if project.work.merged_into(name).is_empty() { width } else { width + merged_ems }
}

// `on.begin_count` comes before the focus goes to the count's field, which has to be showing.
pub view Matrix(ordering: Ordering, on.begin_count) {
  live shown = Grid.of(project.row_layout, ordering)
  live widest_name = List.filled_by(project.row_names.size, row => name_width(row)).max() else 0.0
  live has_folded = project.folded.is_folded.has(true)

  // The row and the column under the pointer.
  var pointed: (Int, Int)? = none

  fn place_under(event: PointerEvent) -> (Int, Int) {
    size = @shown.order.size
    (
      (event.y / event.height * F64(size)).floor().to_int_clamped(0, size - 1),
      (event.x / event.width * F64(size)).floor().to_int_clamped(0, size - 1),
    )
  }

  fn name_at(place: Int) -> Text { project.row_names[@shown.order[place]] }

  fn click_empty_cell(event: PointerEvent) {
    if not event.target_is_self { return }
    (row, column) = place_under(event)
    selection.toggle(name_at(row), name_at(column))
  }

  fn move(down: Int, right: Int) {
    last = @shown.order.size - 1
    (row, column) = if selection.cell is some(cell) {
      (@shown.places[cell.from] + down, @shown.places[cell.to] + right)
    } else {
      (0, 0)
    }

    selection.select(name_at(row.clamp(0, last)), name_at(column.clamp(0, last)))
    Window.focus("matrix")
    Window.scroll_into_view("cursor")
  }

  fn focus_count() {
    if selection.cell is none or selection.is_folded { return }
    on.begin_count()
    Window.focus("count")
  }

  // Typing on the grid carries on in the count's field, as it would in a spreadsheet's cell.
  fn type_count(text: Str) {
    if not selection.has_count { return }
    selection.type_count(text)
    focus_count()
    Window.place_caret("count", text)
  }

  fn press(event: KeyEvent) {
    if event.ctrl or event.meta or event.alt { return }
    match event.key {
      "ArrowUp" => move(-1, 0)
      "ArrowDown" => move(1, 0)
      "ArrowLeft" => move(0, -1)
      "ArrowRight" => move(0, 1)
      "Enter" => focus_count()
      "Backspace" | "Delete" => type_count("")
      key if fields.is_number(key) => type_count((selection.typed_count else "") + key)
      else => return
    }

    event.prevent_default()
  }

  <div class="viewport">
    <div
      id="matrix"
      class="matrix"
      class.folded={@has_folded}
      class.crowded={@shown.marks.size > max_sliding_marks}
      role="application"
      aria-label="Cells, which the arrow keys move among"
      tabindex="0"
      style.--size={project.row_names.size}
      style.--ems={@widest_name}
      on.keydown={press(event)}
    >
      <div class="corner"></div>
      <div class="column-names">
        <Names places={@shown.places} selected={selection.cell?.to} pointed={@pointed?.1}/>
      </div>
      <div class="row-names">
        <Names places={@shown.places} selected={selection.cell?.from} pointed={@pointed?.0}/>
        if ordering is :by_layer { <LayerNumbers/> }
      </div>
      <div
        class="cells"
        role="presentation"
        on.click={click_empty_cell(event)}
        on.pointermove={if not event.touch { @pointed = place_under(event) }}
        on.pointerleave={@pointed = none}
      >
        if ordering is :by_layer { <Outlines/> }
        <Shading places={@shown.places}/>
        if @pointed is some((row, column)) and max(row, column) < @shown.order.size {
          <Crosshair row={row} column={column}/>
        }
        <Scars places={@shown.places}/>
        <Loop places={@shown.places}/>
        <Diagonal places={@shown.places}/>
        for mark in @shown.marks key (project.row_names[mark.from], project.row_names[mark.to]) {
          <Count mark={mark}/>
        }
        if selection.cell is some(cell) {
          <div
            id="cursor"
            class="cursor"
            style.--row={@shown.places[cell.from]}
            style.--column={@shown.places[cell.to]}
          ></div>
        }
      </div>
    </div>
  </div>
}

view Names(places: [Size], selected: Size?, pointed: Int?) {
  for row, name in project.row_names key name {
    <button
      class="plain name"
      tabindex="-1"
      class.selected={selected == row}
      class.pointed={pointed == places[row]}
      data-shade={selection.shades?.get(row)}
      title={name}
      style.--place={places[row]}
      on.click={selection.toggle(name, name)}
    >
      <span><bdi>{name}</bdi></span>
      if project.folded.is_folded[row] {
        <FolderFacts row={row}/>
      } else {
        parts = project.work.merged_into(name).size
        if parts > 0 { <b>"+{parts}"</b> }
      }
    </button>
  }
}

view FolderFacts(row: Size) {
  live size = project.folded.modules_in(row).size

  <small class="held" title={wording.modules(@size)}>{@size.with_commas()}</small>
  if project.held_knots[row] > 0 {
    <i class="holds-knot" role="img" aria-label="Holds a knot" title="Holds a knot"></i>
  }
}

view Diagonal(places: [Size]) {
  for row, name in project.row_names key name {
    <div
      class="diagonal"
      class.holds-knot={project.held_knots[row] > 0}
      data-shade={selection.shades?.get(row)}
      style.--row={places[row]}
      style.--column={places[row]}
    ></div>
  }
}

view Count(mark: Mark) {
  live from = project.row_names[mark.from]
  live to = project.row_names[mark.to]
  live role = grid.role_of(project.row_layout, mark.from, mark.to)
  live has_pin = project.pinned_cells.has((mark.from, mark.to))
  live label = wording.uses(@from, @to, mark.count) + if @has_pin { ", with a pin" } else { "" }

  <button
    class="plain mark {@role.name}"
    class.tangled={@role is :knotted and project.is_tangled[mark.from]}
    tabindex="-1"
    aria-label={@label}
    class.faded={not selection.involves(mark.from, mark.to)}
    data-tip={@label}
    style.--row={mark.row}
    style.--column={mark.column}
    style.--strength="{strength_of(mark.count)}%"
    on.click={selection.toggle(@from, @to)}
  >
    {wording.short_count(mark.count)}
    if @has_pin { <Icon class="pin" name={icons.pin}/> }
  </button>
}

// How much of its color a mark gets.
table strength_of(count: Int) -> Int {
  0..=4   => 35
  5..=11  => 55
  12..=24 => 78
  else    => 100
}
