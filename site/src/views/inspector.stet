// Says what there is to know about the selected module or link.
import icons { Icon }
import widgets/toasts
import ../project
import ../rules/impact { Shade }
import ../selection
import ../wording
import ./entry { CountForm, LinkForm }
import ./trials { CutTrial, MergeTrial }

pub view Inspector() {
  <section class="inspector" aria-label="Selection" tabindex="-1">
    if selection.cell is some(cell) {
      <button
        class="ghost icon small close"
        aria-label="Clear the selection"
        on.click={selection.clear()}
      >
        <Icon name={icons.x}/>
      </button>
      if cell.from == cell.to {
        <ModuleDetails key={project.names[cell.from]} module={cell.from}/>
      } else {
        <LinkDetails
          key={(project.names[cell.from], project.names[cell.to])}
          from={cell.from}
          to={cell.to}
        />
      }
    } else {
      <Welcome/>
    }
  </section>
}

view Welcome() {
  if project.is_save_unreadable {
    <p class="alert warning" role="alert">"What this browser had saved couldn't be read."</p>
  }
  if project.steps.is_empty() and project.example is some(example) {
    <p class="example">
      <strong>"{example.label}"</strong>
      " is open as an example. Try a cut, or paste your own."
    </p>
  }
  if project.names.is_empty() {
    <h2>"Record a first link"</h2>
  } else {
    <h2>"Look closer"</h2>
    <p class="muted">
      "Select a name to shade everything that a change to it could reach. Select a cell to see its loop, or to type its count. Add new modules and links here."
    </p>
  }
  <LinkForm/>
}

view ModuleDetails(module: Size) {
  live name = project.names[module]
  live knot_size = project.layered.knots.size_around(module)
  live parts = project.work.merged_into(@name)
  live direct = shaded(:direct)
  live indirect = shaded(:indirect)
  live reached = @direct.size + @indirect.size

  <h2>{@name}</h2>
  <p class="row facts">
    <span class="badge">"Layer {project.layered.layers[module] + 1}"</span>
    if @knot_size > 1 {
      <span class="badge warning">"In a knot of {@knot_size}"</span>
    }
  </p>
  if not @parts.is_empty() {
    <p class="parts muted">"The work list merges in {@parts.join(", ")}."</p>
  }
  <p class="summary" role="status">
    if @reached == 0 {
      "No other module uses {@name}, so a change stays inside it."
    } else {
      "A change to {@name} could reach "
      <strong>{@reached.with_noun("other module", "other modules")}</strong> "."
    }
  </p>
  <Reached heading="Directly" shade={:direct} names={@direct}/>
  <Reached heading="Through others" shade={:indirect} names={@indirect}/>
  if project.names.size > 1 { <MergeTrial absorbed={@name}/> }
  <p>"{wording.uses(@name, @name, project.layered.codebase.counts[module][module])}."</p>
  <CountForm from={@name} to={@name}/>
  <button class="link remove" on.click={remove(@name)}>"Remove this module"</button>
}

fn remove(take name: Text) {
  selection.clear()
  removed = match project.remove_module(name) {
    0 => "{name} and its references"
    lost => "{name}, its references and {wording.step_count(lost)} of the work list"
  }

  toasts.show("Removed {removed}. Undo brings them back.")
}

fn shaded(wanted: Shade) -> List<Text> {
  shades = selection.shades else return []
  project.layered.order
    .filter(module => shades[module] == wanted)
    .map(module => project.names[module])
}

view Reached(heading: Str, shade: Shade, names: [Text]) {
  if names.is_empty() { return }
  <div class="chips" role="group" aria-label={heading}>
    <h3>{heading}</h3>
    for name in names {
      <button class="plain chip" data-shade={shade} on.click={selection.select(name, name)}>
        {name}
      </button>
    }
  </div>
}

view LinkDetails(from: Size, to: Size) {
  live count = project.layered.codebase.counts[from][to]

  <h2>"{project.names[from]} → {project.names[to]}"</h2>
  <p class="summary" role="status">
    "{wording.uses(project.names[from], project.names[to], @count)}."
    if @count > 0 and selection.cycle is none { " This link isn't on any loop." }
  </p>
  if selection.cycle is some(cycle) {
    <div>
      <h3>"Its shortest loop"</h3>
      <p class="cycle">{cycle.map(module => project.names[module]).join(" → ")}</p>
    </div>
  }
  <CutTrial from={project.names[from]} to={project.names[to]}/>
  <CountForm from={project.names[from]} to={project.names[to]}/>
}
