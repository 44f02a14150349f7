// The dialog in which references are pasted, typed or opened from a file.
import icons { Icon }
import router
import uploads
import extra/code_view
import widgets/dialog
import ../project
import ../rules/codebase { Codebase }
import ../rules/direction { isolated }
import ../rules/document { Carryover }
import ../rules/fields { Mistake }
import ../rules/folders
import ../rules/reading { OddName, Reading }
import ../rules/writing
import ../wording
import ./paths { Paths }

const max_problems_shown = 4
const max_odd_names_shown = 5
const max_file_bytes = 5_000_000

// What the field held when the dialog opened. It's none while the dialog is closed.
var opened_with: Text? = none
var text = ""
var file_problem: Text? = none

// For Edit as text, the counts that she knows her text will replace, and how often she's been told
// that another tab changed them.
var known_counts: Codebase? = none
var times_told = 0
live has_draft = @opened_with is some(start) and start != @text and not @text.is_blank()

pub fn open_with(start: Str) {
  project.show_latest_save()
  open(start, none)
}

pub fn open_recorded() {
  project.show_latest_save()
  open(writing.as_list(project.recorded), project.recorded)
}

fn open(start: Str, take known: Codebase?) {
  (@opened_with, @text, @file_problem) = (start, start, none)
  (@known_counts, @times_told) = (known, 0)
}

// Text that's pasted outside any field opens the dialog.
pub fn take_paste(event: TextEvent) {
  if event.in_text_field or @opened_with is not none or event.text.is_blank() { return }
  event.prevent_default()
  open_with(event.text)
}

fn may_discard() -> Bool {
  not @has_draft
    or await dialog.confirm(
      "Discard what you've entered?",
      accept: "Discard",
      decline: "Keep editing",
      is_destructive: true,
    )
}

task guard_draft {
  run while @has_draft

  await router.ask_before_leaving("Discard what you've entered?")
}

action close() {
  skip if running

  if await may_discard() { @opened_with = none }
}

action load(file: File) {
  restart if running

  @file_problem = none
  if Files.size(file) > max_file_bytes {
    @file_problem = "{Files.name(file)} is too large to be a list of references."
  } else if await Files.read_text(file) is some(contents) {
    if await may_discard() { @text = contents }
  } else {
    @file_problem = "{Files.name(file)} couldn't be read as UTF-8 text."
  }
}

pub view Editor() {
  if @opened_with is not none {
    <dialog.AlertDialog class="editor" aria-label="Enter references" on.close={close()}>
      <Form/>
    </dialog.AlertDialog>
  }
}

// There's nothing to show while the text has a mistake, or no modules.
type Fit = nothing_to_show | refused(Mistake) | fits(Carryover)

fn fit_of(read: Reading) -> Fit {
  if not read.problems.is_empty() or read.codebase.size() == 0 { return :nothing_to_show }
  :fits(project.carryover_for(read.codebase) catch mistake { return :refused(mistake) })
}

view Form() {
  live read = reading.read(@text)
  live fit = fit_of(@read)
  live can_show = @fit is :fits(_)
  live lines = @text.lines()
  live marks = @read.problems.map(problem => code_view.Mark {
    line: problem.line,
    start: 0,
    end: @lines[problem.line - 1].size,
  })

  fn show() {
    if not @can_show { return }
    match project.record(@read.codebase, @known_counts) {
      :done => @opened_with = none
      :overtaken => (@known_counts, @times_told) = (project.recorded, @times_told + 1)
      :stopped => {}
    }
  }

  <form on.submit={show()}>
    <h2>"Who refers to whom, and how often?"</h2>
    <uploads.DropZone class="sides" on.files={if value.first() is some(file) { load(file) }}>
      <code_view.CodeField
        aria-label="References"
        autofocus
        placeholder="cart -> pricing 18"
        marks={@marks}
        indent={"\t"}
        value={edit @text}
      />
      <Formats/>
    </uploads.DropZone>
    if @file_problem is some(problem) { <p class="danger" role="alert">{problem}</p> }
    <Verdict read={@read} fit={@fit}/>
    if @times_told > 0 {
      <Overtaken key={@times_told} is_repeat={@times_told > 1}/>
    }
    <footer>
      <uploads.FileButton class="open" multiple={false} on.files={for file in value { load(file) }}>
        <Icon name={icons.folder_open}/>"Open a file"
      </uploads.FileButton>
      <button type="button" on.click={close()}>"Cancel"</button>
      <button class="primary" disabled={not @can_show}>"Show the grid"</button>
    </footer>
  </form>
}

view Overtaken(is_repeat: Bool) {
  <p class="alert warning" role="alert">
    "Another tab has changed the counts or modules "
    if is_repeat { "again " }
    "while you were editing, so nothing was replaced. Choose Show the grid again to replace them with yours."
  </p>
}

view Verdict(read: Reading, fit: Fit) {
  <div class="verdict" role="status">
    for problem in read.problems.first_items(max_problems_shown) key problem.line {
      <p class="danger"><Paths text="Line {problem.line}: {problem.mistake.explain()}"/></p>
    }
    if read.problems.size > max_problems_shown {
      <p class="danger">
        "And {(read.problems.size - max_problems_shown).with_noun("more line", "more lines")}."
      </p>
    }
    match fit {
      :nothing_to_show => {}
      :refused(mistake) => {
        <p>{size_of(read.codebase)}</p>
        <p class="danger">"They don't fit, even with Fold all. {mistake.explain()}"</p>
      }
      :fits(kept) => {
        <p>"{size_of(read.codebase)} They'll replace what's in the grid."</p>
        <Consequences pasted={read.codebase} kept={kept}/>
      }
    }
    <OddNames found={read.odd_names}/>
  </div>
}

fn size_of(pasted: Codebase) -> Text {
  "Found {wording.modules(pasted.size())} and {wording.references(pasted.total())}."
}

view Consequences(pasted: Codebase, kept: Carryover) {
  live lost_steps = project.steps.size - kept.steps.size
  live lost_pins = project.pins.size - kept.pins.size

  if kept.refolding.gets_fold_all {
    rows = folders.row_count(kept.refolding.folds, pasted.names)
    <p>
      "The grid shows up to {codebase.max_rows} rows, so Fold all will fold them into {rows.with_noun("row", "rows")}."
    </p>
  }
  if not project.steps.is_empty() {
    <p>
      if kept.leaves_example {
        {wording.leaving_behind(@lost_steps)}
      } else {
        {wording.carrying_over(kept.steps.size, @lost_steps)}
      }
    </p>
  }
  if @lost_pins > 0 {
    <p>
      "{@lost_pins.with_noun("pin", "pins")} will go"
      if kept.leaves_example { " with the example." } else { ", as a module is missing." }
    </p>
  }
}

view OddNames(found: [OddName]) {
  if found.is_empty() { return }
  <div class="misread alert warning">
    <p>
      "A line may have been misread: "
      if found.size == 1 {
        "1 name has a space or ends in a hyphen."
      } else {
        "{found.size} names have a space or end in a hyphen."
      }
      if found.size > max_odd_names_shown { " Here are the first {max_odd_names_shown}." }
    </p>
    <ul>
      for odd in found.first_items(max_odd_names_shown) key odd.name {
        <li><Paths text="“{isolated(odd.name)}” on line {odd.line}"/></li>
      }
    </ul>
  </div>
}

view Formats() {
  <aside>
    <h3>"A link on each line"</h3>
    <pre>"cart -> pricing 18\ncart, orders, 2\norders cart"</pre>
    <p>"A line with no count is one reference, and repeated lines add up."</p>
    <h3>"Or a spreadsheet's grid"</h3>
    <pre>"      , cart, orders\ncart  ,     , 2\norders, 16  ,"</pre>
    <p>"Each row says how often it refers to each column."</p>
    <p>"Nothing you enter leaves this browser."</p>
  </aside>
}
