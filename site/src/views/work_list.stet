// The steps being tried, each with what it does to the largest knot.
import browser
import icons { Icon }
import extra/sortable { Sortable }
import widgets/toasts
import ../project
import ../rules/steps { Outcome }
import ../wording
import ./paths { Paths }

// The same cut can be listed twice if a merge brings its link back, so `id` counts the repeats.
data Row { id: Text, position: Size, outcome: Outcome }

fn rows_of(outcomes: [Outcome]) -> List<Row> {
  var repeats = Map<Text, Int>(), rows = List<Row>()
  for position, outcome in outcomes {
    order = wording.order(outcome.step)
    repeats.get_or_insert(order, 0) += 1
    rows.push(Row { id: "{order}, {repeats[order]}", position, outcome })
  }

  rows
}

action copy_list() {
  skip if running

  text = wording.checklist(project.work)
  if await Clipboard.write(text) {
    toasts.show("Copied the work list as a checklist.", kind: :success)
  } else {
    Files.download(File([text], "work-list.md"))
    toasts.show("This browser wouldn't copy the work list, so it was downloaded.")
  }
}

pub view WorkList() {
  live outcomes = project.work.outcomes
  live rows = rows_of(@outcomes)
  live full_size = @outcomes.map(outcome => max(outcome.before, outcome.after)).max() else 0

  fn move(moved: sortable.Move<Text>) {
    var reordered = copy @rows
    moved.apply(edit reordered, row => row.id)
    project.set_steps(reordered.map(row => row.outcome.step))
  }

  <section class="work" aria-label="Work list" tabindex="-1">
    <header>
      <h2>"Work list"</h2>
      if not @rows.is_empty() {
        <button class="ghost small" aria-label="Copy the work list" on.click={copy_list()}>
          "Copy"
        </button>
        <button
          class="ghost small"
          aria-label="Clear the work list"
          on.click={project.set_steps([])}
        >
          "Clear"
        </button>
      }
    </header>
    if @rows.is_empty() {
      <p class="muted">
        "Each cut or merge that you try is listed here, with how much it shrinks the largest knot. Trying one never changes the counts you entered."
      </p>
    } else {
      <p class="total" role="status">{wording.progress(project.work)}</p>
      <Sortable
        items={@rows}
        id={row => row.id}
        name={row => wording.order(row.outcome.step)}
        label="Steps"
        on.move={move(value)}
      >
        view row(item) { <StepRow row={item} full_size={@full_size}/> }
      </Sortable>
    }
  </section>
}

view StepRow(row: Row, full_size: Size) {
  live outcome = row.outcome

  <div class="step" class.idle={not @outcome.applies}>
    <span class="what"><Paths text={wording.order(@outcome.step)}/></span>
    <button
      class="ghost icon small"
      aria-label="Remove step {row.position + 1}"
      on.click={project.remove_step(row.position)}
    >
      <Icon name={icons.x}/>
    </button>
    if @outcome.applies {
      <small class="cost">{wording.cost(@outcome.step, @outcome.references)}</small>
      <Bar before={@outcome.before} after={@outcome.after} full_size={full_size}/>
      <span
        class="change"
        class.better={@outcome.after < @outcome.before}
        class.worse={@outcome.after > @outcome.before}
      >
        {wording.change(@outcome.before, @outcome.after)}
      </span>
    } else {
      <small class="cost">"Nothing to do at this point"</small>
    }
  </div>
}

// The solid part is what's left of the largest knot, and the rest is what the step took or added.
view Bar(before: Size, after: Size, full_size: Size) {
  live scale = 100.0 / F64(max(full_size, 1))

  <span class="bar" aria-hidden="true">
    <i class="left" style.width="{(F64(min(before, after)) * @scale).round_to(1)}%"></i>
    <i
      class={if after < before { "freed" } else { "added" }}
      style.width="{(F64((Int(before) - after).abs()) * @scale).round_to(1)}%"
    ></i>
  </span>
}
