// The middle of the page: the grid or the table, with their controls.
import icons { Icon }
import extra/zoomable/buttons as zoom_buttons
import widgets/combobox { Combobox }
import widgets/tabs
import ../project
import ../rules/folders
import ../rules/grid { Ordering }
import ../selection
import ./matrix { Matrix }
import ./module_table { ModuleTable }

table Sheet | label: Str {
  matrix    | "Grid"
  modules   | "Modules"
}

pub var ordering = Ordering.by_layer

pub fn switch_order() {
  @ordering = if @ordering is :by_layer { :by_name } else { :by_layer }
}

pub view Board(on.begin_count) {
  var sheet = Sheet.matrix

  <section class="board" aria-label="Codebase's modules">
    <div class="toolbar">
      <tabs.Tabs
        id="sheets"
        aria-label="Views"
        items={Sheet.all}
        selected={@sheet}
        on.select={@sheet = value}
      >
        view label(tab) { {tab.label} }
      </tabs.Tabs>
      if @sheet is :matrix {
        <div class="segmented" role="group" aria-label="Order">
          <button aria-pressed={@ordering is :by_name} on.click={@ordering = :by_name}>
            "A to Z"
          </button>
          <button aria-pressed={@ordering is :by_layer} on.click={@ordering = :by_layer}>
            "In layers"
          </button>
        </div>
        <FoldButtons/>
      }
      <Finder/>
    </div>
    <tabs.Panel id="sheets" class="sheet">
      if project.names.is_empty() {
        <p class="empty">
          "There are no modules yet. Paste your references, or record them one at a time."
        </p>
      } else if @sheet is :matrix {
        <ZoomedMatrix on.begin_count={on.begin_count()}/>
      } else {
        <ModuleTable/>
      }
    </tabs.Panel>
  </section>
}

view FoldButtons() {
  live has_folders = project.recorded.names.any(name => name.has('/'))
  live foldable = folders.worth_folding(project.recorded.names, project.names)

  if not @has_folders { return }
  <div class="row" role="group" aria-label="Folders" style.--gap="0.25rem">
    <button class="small" disabled={project.folds.has_all(@foldable)} on.click={project.fold_all()}>
      "Fold all"
    </button>
    <button class="small" disabled={project.folds.is_empty()} on.click={project.open_all()}>
      "Open all"
    </button>
  </div>
}

view Finder() {
  var typed = ""

  fn find(name: Str) {
    selection.select(name, name)
    @typed = ""
    Window.scroll_into_view("cursor")
  }

  <div class="finder">
    <Combobox
      id="finder"
      aria-label="Find a module"
      placeholder="Find…"
      mode={:auto_highlight}
      no_options="No module has that name."
      text={@typed}
      options={project.names_like(@typed)}
      on.input={@typed = value}
      on.pick={find(value)}
    >
      view row(name) { {name} }
    </Combobox>
  </div>
}

// Zooming in stops once about this many rows would fill the view.
const rows_at_closest = 12

view ZoomedMatrix(on.begin_count) {
  var wanted = 1.0
  live closest = max(F64(project.row_names.size / rows_at_closest), 1.0)
  live zoom = min(@wanted, @closest)

  fn zoom_by(factor: F64) {
    @wanted = (@zoom * factor).clamp(1.0, @closest)
    Window.scroll_into_view("cursor")
  }

  <div class="stage" style.--zoom={@zoom}>
    <Matrix ordering={@ordering} on.begin_count={on.begin_count()}/>
  </div>
  <div class="legend">
    <Key/>
    if @closest > 1.0 {
      <div class="zoom">
        <zoom_buttons.Buttons
          can_zoom_in={@zoom < @closest}
          can_zoom_out={@zoom > 1.0}
          on.zoom={zoom_by(value)}
        />
      </div>
    }
  </div>
}

view Key() {
  <ul class="key" aria-label="Key">
    <li><i class="clean"></i>"Row uses column"</li>
    <li><i class="knotted"></i>"Within a knot"</li>
    if project.is_tangled.has(true) { <li><i class="tangled"></i>"Within a tangle"</li> }
    if project.held_knots.any(size => size > 0) {
      <li><i class="holds-knot"></i>"Holds a knot"</li>
    }
    <li><i class="upward"></i>"Suggested cut"</li>
    if not project.pinned_cells.is_empty() {
      <li><Icon name={icons.pin}/>"Pinned link, never suggested"</li>
    }
    if not project.steps.is_empty() { <li><i class="tried"></i>"Tried cut"</li> }
    if selection.shades is not none { <li><i class="reach"></i>"In reach"</li> }
  </ul>
}
