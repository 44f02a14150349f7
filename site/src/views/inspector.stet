// Says what there is to know about the selected row or cell.
import icons { Icon }
import widgets/toasts
import ../project
import ../rules/direction { isolated }
import ../rules/folders
import ../rules/impact { Shade }
import ../selection
import ../wording
import ./cell_links { CellLinks }
import ./entry { CountForm, LinkForm }
import ./paths { Paths }
import ./trials { CutTrial, MergeTrial }

const reached_at_first = 12

pub view Inspector() {
  <section class="inspector" aria-label="Selection" tabindex="-1">
    if selection.cell is some(cell) {
      <button
        class="ghost icon small close"
        aria-label="Clear the selection"
        on.click={selection.clear()}
      >
        <Icon name={icons.x}/>
      </button>
      if cell.from == cell.to {
        <RowDetails key={project.row_names[cell.from]} row={cell.from}/>
      } else {
        <LinkDetails
          key={(project.row_names[cell.from], project.row_names[cell.to])}
          from={cell.from}
          to={cell.to}
        />
      }
    } else {
      <Welcome/>
    }
  </section>
}

view Welcome() {
  if project.is_save_unreadable {
    <p class="alert warning" role="alert">"What this browser had saved couldn't be read."</p>
  }
  if project.steps.is_empty() and project.example is some(example) {
    <p class="example">
      <strong>"{example.label}"</strong>
      " is open as an example. Try a cut, or paste your own."
    </p>
  }
  if project.names.is_empty() {
    <h2>"Record a first link"</h2>
  } else {
    <h2>"Look closer"</h2>
    <p class="muted">
      "Select a name to shade everything that a change to it could reach. Select a cell to see its loop, or to type its count. Add new modules and links here."
    </p>
  }
  <LinkForm/>
}

view RowDetails(row: Size) {
  live name = project.row_names[row]
  live is_folded = project.folded.is_folded[row]
  live parts = project.work.merged_into(@name)
  live direct = shaded(:direct)
  live indirect = shaded(:indirect)
  live reached = @direct.size + @indirect.size

  <h2><Paths text={isolated(@name)}/></h2>
  <Facts row={row}/>
  <FolderButtons name={@name}/>
  if not @is_folded and not @parts.is_empty() {
    <p class="parts muted"><Paths text="The work list merges in {wording.list(@parts)}."/></p>
  }
  <p class="summary" role="status">
    if @reached == 0 {
      <Paths text="No other module uses {isolated(@name)}, so a change stays inside it."/>
    } else {
      <Paths text="A change to {isolated(@name)} could reach "/>
      <strong>{@reached.with_noun("other module", "other modules")}</strong> "."
    }
  </p>
  <Reached heading="Directly" shade={:direct} names={@direct}/>
  <Reached heading="Through others" shade={:indirect} names={@indirect}/>
  if not @is_folded and project.names.size > 1 { <MergeTrial absorbed={@name}/> }
  <p><Paths text="{wording.uses(@name, @name, project.row_layout.codebase.counts[row][row])}."/></p>
  if @is_folded {
    <CellLinks row={row} column={row}/>
  } else {
    <CountForm from={@name} to={@name}/>
    <button class="link remove" on.click={remove(@name)}>"Remove this module"</button>
  }
}

view Facts(row: Size) {
  live modules = project.folded.modules_in(row)
  live knot_size = project.module_layout.knots.size_around(@modules[0])

  <p class="row facts">
    <span class="badge">"Layer {project.row_layout.layers[row] + 1}"</span>
    if project.folded.is_folded[row] {
      <span class="badge">{wording.modules(@modules.size)}</span>
    } else if @knot_size > 1 {
      <span class="badge warning">"In a knot of {@knot_size.with_commas()}"</span>
    }
    if project.held_knots[row] > 0 {
      <span class="badge warning">"Holds a knot of {project.held_knots[row].with_commas()}"</span>
    }
    if project.is_tangled[row] {
      <span class="badge">"In a tangle of {project.row_layout.knots.size_around(row)}"</span>
    }
  </p>
}

// A folded row is among its own folders, and is the only one of them that's folded.
view FolderButtons(name: Text) {
  live around = folders.folders_of(name)

  if @around.is_empty() { return }
  <div class="row folders" role="group" aria-label="Its folders">
    for folder in @around {
      if project.folds.has(folder) {
        <button class="small" aria-label="Open {folder}" on.click={project.open(folder)}>
          <Icon name={icons.folder_open}/><span><Paths text="Open {isolated(folder)}"/></span>
        </button>
      } else {
        <button class="small" aria-label="Fold {folder}" on.click={project.fold(folder)}>
          <Icon name={icons.folder}/><span><Paths text="Fold {isolated(folder)}"/></span>
        </button>
      }
    }
  </div>
}

fn remove(take name: Text) {
  selection.clear()
  removed = match project.remove_module(name) {
    0 => "{isolated(name)} and its references"
    lost => "{isolated(name)}, its references and {wording.step_count(lost)} of the work list"
  }

  toasts.show("Removed {removed}. Undo brings them back.")
}

// The modules come in the order of their rows, and from A to Z within a folder.
fn shaded(wanted: Shade) -> List<Text> {
  shades = selection.module_shades else return []
  project.row_layout.order.flat_map(
    row => project.folded.modules_in(row)
      .filter(module => shades[module] == wanted)
      .map(module => project.names[module])
      .sorted_by(name => name.lower_ascii())
  )
}

view Reached(heading: Str, shade: Shade, names: [Text]) {
  var shows_all = false

  if names.is_empty() { return }
  <div class="chips" role="group" aria-label={heading}>
    <h3>{heading}</h3>
    for name in names.first_items(if @shows_all { names.size } else { reached_at_first }) {
      <button
        class="plain chip"
        aria-label={name}
        data-shade={shade}
        on.click={selection.select(name, name)}
      >
        <span><Paths text={isolated(name)}/></span>
      </button>
    }
    if names.size > reached_at_first {
      <button class="link more" on.click={@shows_all = not @shows_all}>
        if @shows_all { "Show fewer" } else { "Show {names.size - reached_at_first} more" }
      </button>
    }
  </div>
}

view LinkDetails(from: Size, to: Size) {
  live names = project.row_names
  live count = project.row_layout.codebase.counts[from][to]

  <h2><Paths text={wording.chain([@names[from], @names[to]])}/></h2>
  <p class="summary" role="status">
    <Paths text="{wording.uses(@names[from], @names[to], @count)}."/>
    if @count > 0 and selection.cycle is none { " This link isn't on any loop." }
  </p>
  if selection.cycle is some(cycle) {
    <div>
      <h3>"Its shortest loop"</h3>
      <p class="cycle"><Paths text={wording.chain(cycle.map(row => @names[row]))}/></p>
      if cycle.any(row => project.folded.is_folded[row]) {
        <p class="muted">"It passes through a folder, so the modules may form no cycle."</p>
      }
    </div>
  }
  if selection.is_folded {
    <CellLinks row={from} column={to}/>
  } else {
    <CutTrial from={@names[from]} to={@names[to]}/>
    <CountForm from={@names[from]} to={@names[to]}/>
  }
}
