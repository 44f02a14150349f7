// The document that's open, and all that follows from it. Every change is saved and can be undone,
// and says by an `IfMissed` whether it stops for a save that this tab hasn't shown.
import router
import storage
import unicode
import extra/undo
import widgets/dialog
import widgets/toasts
import ./examples { Example }
import ./rules/codebase { Codebase, Count }
import ./rules/document { Carryover, Document }
import ./rules/fields { Mistake }
import ./rules/folders
import ./rules/folding { Folding }
import ./rules/layout { Layout }
import ./rules/pins as pin_rules { Ends }
import ./rules/steps as step_rules { Step, WorkList }
import ./rules/tangles
import ./wording

var history = undo.History<Document>.new(max_steps: 100)

// How many times the grid has been replaced, or a change undone or redone.
pub var replacements = 0

// Undo would erase what another tab has done, so it forgets its steps when that saves.
live saved = storage.slot(
  "tangle",
  Document { recorded: Example.shop.codebase() },
  from_text: document.from_save,
  on.outside_change: @history.clear(),
)

task guard_unsaved {
  run while @saved.has_failed

  await router.ask_before_leaving("Leave without your latest changes, which couldn't be saved?")
}

pub live recorded = @saved.value.recorded
pub live steps = @saved.value.steps
pub live folds = @saved.value.folds
pub live pins = @saved.value.pins
pub live work = WorkList.of(@recorded, @steps)

// The page shows the codebase as the work list leaves it. These go by its modules, whatever is
// folded, as the figures and the Modules tab do.
pub live module_layout = Layout.of(@work.left)
pub live names = @module_layout.codebase.names
pub live pins_in_force = pin_rules.in_force(@pins, @recorded, @work)

// The grid and the cards go by rows, as they're folded and pinned.
pub live folded = Folding.of(@module_layout, @folds, pins: @pins_in_force)
pub live row_layout = @folded.rows
pub live row_names = @row_layout.codebase.names
pub live is_tangled = List.filled_by(@folded.size(), row => tangles.is_tangled(@folded, row))
pub live held_knots = List.filled_by(@folded.size(), row => tangles.knot_held_by(@folded, row))
pub live pinned_cells = @folded.pinned_cells()

pub live is_save_unreadable = @saved.is_unreadable
pub live can_undo = @history.can_undo()
pub live can_redo = @history.can_redo()

// The example that's open, while it's untouched. Steps, folds and pins don't touch it.
pub live example = Example.all.first_where(known => known.codebase().is_same_as(@recorded))

// The modules whose names have this in them, from A to Z, with an exact match first.
pub fn names_like(typed: Str) -> List<Text> {
  exact = unicode.trim(typed)
  wanted = unicode.lower(exact)
  @names
    .filter(name => unicode.lower(name).contains(wanted))
    .sorted_by(name => (name != exact, unicode.lower(name)))
}

// The row that a module or a folder is shown in.
pub fn row_of(name: Str) -> Size? { @row_names.find(folders.row_name(@folds, name)) }

// A tab that was frozen misses what another one saves. Each change says what it does then.
type IfMissed =
  // It names what it's about, so it means the same on any save.
  | go_ahead
  // It replaces one link's count, and she has to have seen the count that goes.
  | stop_if_recounted(from: Text, to: Text)
  // It comes from what's on the screen, such as the second step, and could hit the wrong thing.
  | stop

fn IfMissed.stops(self, shown: Document, latest: Document) -> Bool {
  match self {
    :go_ahead => false
    :stop_if_recounted(from, to) =>
      latest.recorded.count(from, to) != shown.recorded.count(from, to)
    :stop => latest != shown
  }
}

// A dialog begins with this, since it has to say what would be replaced.
pub fn show_latest_save() { @saved.read_again() }

type Clearance = cleared | stopped

// Every change begins with this. It shows the latest save, and a notice if that stops the change.
fn catch_up(if_missed: IfMissed) -> Clearance {
  shown = copy @saved.value
  show_latest_save()
  if not if_missed.stops(shown, @saved.value) { return :cleared }
  toasts.show(
    "Nothing was changed, as another tab has saved since. Here's its work.",
    kind: :warning,
  )
  :stopped
}

// Makes a change that has been cleared, and keeps a way to undo it.
fn save<E>(make_change: fn(edit Document) fails E) fails E {
  var changed = copy @saved.value
  make_change(edit changed)
  if changed == @saved.value { return }
  @history.record(@saved.value)
  @saved.set(changed)
}

fn change<E>(if_missed: IfMissed, make_change: fn(edit Document) fails E) fails E {
  if catch_up(if_missed) is :cleared { save(make_change) }
}

pub fn undo_change() {
  if catch_up(:stop) is :stopped { return }
  var shown = copy @saved.value
  if @history.undo(edit shown) { go_back_to(shown) }
}

pub fn redo_change() {
  if catch_up(:stop) is :stopped { return }
  var shown = copy @saved.value
  if @history.redo(edit shown) { go_back_to(shown) }
}

fn go_back_to(remembered: Document) {
  @saved.set(remembered)
  @replacements += 1
}

// Asks first if someone's own work would go, and returns false if they'd rather keep it.
pub fn start_with(codebase: Codebase) -> Bool {
  show_latest_save()
  while @recorded.size() > 0 and @example is none {
    asked_about = copy @saved.value
    is_agreed = await dialog.confirm(
      "Replace your work?",
      detail: "{wording.modules(@recorded.size())} and {wording.step_count(@steps.size)} would go.",
      accept: "Replace it",
      decline: "Keep my work",
      is_destructive: true,
    )

    if not is_agreed { return false }

    // The answer doesn't cover what another tab has saved while the question was open.
    show_latest_save()
    if @saved.value == asked_about { break }
  }

  change(:go_ahead, it => it = Document { recorded: codebase })
  @replacements += 1
  true
}

// What `record` would keep.
pub fn carryover_for(pasted: Codebase) -> Carryover fails Mistake {
  @saved.value.carry_over(pasted, @example is not none)
}

// Nothing changes unless it's `done`.
pub type Replacement =
  | done
  // The counts are no longer those that she knew she was replacing.
  | overtaken
  // This tab had missed a save, or the dialog is showing why the paste doesn't fit.
  | stopped

// Replaces the counts with pasted ones. If she has been editing them, `known` has those that she
// knows about, since this tab may have heard of newer ones behind the dialog.
pub fn record(pasted: Codebase, known: Codebase?) -> Replacement {
  clearance = catch_up(:stop)
  if known is some(counts) and not counts.is_same_as(@recorded) { return :overtaken }
  if clearance is :stopped { return :stopped }
  save(it => it.record(pasted, is_example: @example is not none)) catch _ { return :stopped }
  @replacements += 1
  :done
}

// Returns false if it was stopped.
pub fn set_count(from: Str, to: Str, count: Count) -> Bool {
  if catch_up(:stop_if_recounted(from, to)) is :stopped { return false }
  save(it => it.set_count(from, to, count))
  true
}

pub fn add_module(name: Str) {
  change(:go_ahead, it => it.set_count(name, name, it.recorded.count(name, name)))
}

// Returns how many steps went with it.
pub fn remove_module(name: Str) -> Int {
  var lost = 0
  change(:go_ahead, it => {
    it.remove_module(name)
    lost = @steps.size - it.steps.size
  })

  lost
}

pub fn try_steps(tried: [Step]) { change(:go_ahead, it => add_steps(edit it, tried)) }

// Takes cuts that name rows, and tries one for each link behind their cells.
pub fn cut_cells(cells: [Step]) {
  change(:stop, it => add_steps(edit it, @folded.cuts_behind(cells)))
}

fn add_steps(edit changed: Document, tried: [Step]) {
  if changed.try_steps(tried) { return }
  toasts.show(
    "Nothing was added, as the work list holds up to {document.max_steps.with_commas()} steps.",
    kind: :warning,
  )
}

pub fn set_steps(listed: [Step]) { change(:stop, it => it.steps = listed) }

pub fn put_back(position: Size) { change(:stop, it => it.put_back(position)) }

pub fn remove_step(position: Size) { change(:stop, it => it.remove_step(position)) }

// Takes a link as the work list leaves it, and pins or unpins each recorded link in it.
pub fn set_pinned(link: Ends, is_pinned: Bool) {
  change(:stop, it => it.set_pinned(pin_rules.recorded_in(link, @recorded, @work), is_pinned))
}

pub fn fold(folder: Str) { change(:go_ahead, it => it.fold(folder)) }

pub fn fold_all() { change(:go_ahead, it => it.fold_all(@names)) }

pub fn open(folder: Str) {
  change(:go_ahead, it => it.open(folder)) catch mistake { refuse_to_open(mistake) }
}

pub fn open_all() {
  change(:go_ahead, it => it.open_all()) catch mistake { refuse_to_open(mistake) }
}

fn refuse_to_open(mistake: Mistake) {
  toasts.show("Nothing was opened. {mistake.explain()}", kind: :warning)
}
