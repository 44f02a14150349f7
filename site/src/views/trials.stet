// Controls for trying a cut or a merge that the page hasn't suggested.
import icons { Icon }
import unicode
import widgets/combobox { Combobox }
import ../project
import ../rules/steps { Step }
import ../selection
import ../wording
import ./pin_button { PinButton }

// What one more step would do to the largest knot.
fn forecast(step: Step) -> Text {
  before = project.module_layout.knots.largest()
  after = steps.largest_knot(step.applied_to(project.module_layout.codebase))
  if after == 0 {
    if before == 0 { "There would still be no knots." } else { "There would be no knots left." }
  } else if before == 0 {
    "It would make a knot of {after.with_commas()}."
  } else if after == before {
    "The largest knot would stay at {after.with_commas()}."
  } else {
    "The largest knot would go from {before.with_commas()} to {after.with_commas()}."
  }
}

pub view CutTrial(from: Text, to: Text) {
  live step = Step.cut(from, to)

  if @step.applies_to(project.module_layout.codebase) {
    <div class="trial">
      <p>{forecast(@step)}</p>
      <button class="small" on.click={project.try_steps([@step])}>
        <Icon name={icons.scissors}/>"Try cutting it"
      </button>
      <p>
        if project.pins_in_force.has((from, to)) {
          "It's pinned, so it's never suggested as a cut."
        } else {
          "If it has to stay, other cuts can be suggested."
        }
      </p>
      <PinButton from={from} to={to}/>
    </div>
  } else if project.work.cut_of(from, to) is some(position) {
    <div class="trial">
      <p>
        "Step {position + 1} of the work list cut {wording.references(project.work.outcomes[position].references)} here."
      </p>
      <button class="small" on.click={project.put_back(position)}>"Put back"</button>
    </div>
  }
}

pub view MergeTrial(absorbed: Text) {
  var kept = ""
  live step = Step.merge(absorbed, unicode.trim(@kept))
  live others = project.names_like(@kept).filter(name => name != absorbed)
  live can_merge = @step.applies_to(project.module_layout.codebase)

  fn merge() {
    if not @can_merge { return }
    merged = copy @step
    project.try_steps([merged])
    selection.select(merged.ends().1, merged.ends().1)
  }

  <form class="trial" on.submit={merge()}>
    // A combobox draws more than its field, and the rest would take cells of the form's grid.
    <div class="field">
      <Combobox
        aria-label="Merge into"
        placeholder="Merge into…"
        text={@kept}
        options={@others}
        no_options="No other module has that name."
        on.input={@kept = value}
        on.pick={@kept = value}
      >
        view row(name) { {name} }
      </Combobox>
    </div>
    <button class="small" disabled={not @can_merge}><Icon name={icons.merge}/>"Try merging"</button>
    if @can_merge { <p class="wide">{forecast(@step)}</p> }
  </form>
}
