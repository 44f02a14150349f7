// The document that's open, and all that follows from it. Every change goes through `change`, so
// each is saved and can be undone.
import router
import storage
import unicode
import extra/undo
import widgets/dialog
import widgets/toasts
import ./examples { Example }
import ./rules/codebase { Codebase, Count }
import ./rules/document { Document }
import ./rules/fields { Mistake }
import ./rules/folders
import ./rules/folding { Folding }
import ./rules/layout { Layout }
import ./rules/pins as pin_rules { Ends }
import ./rules/steps as step_rules { Step, WorkList }
import ./rules/tangles
import ./wording

var history = undo.History<Document>.new(max_steps: 100)

// How many times the grid has been replaced, or a change undone or redone.
pub var replacements = 0

// Undo would erase what another tab has done, so it forgets its steps when that saves.
live saved = storage.slot(
  "tangle",
  Document { recorded: Example.shop.codebase() },
  from_text: document.from_save,
  on.outside_change: @history.clear(),
)

task guard_unsaved {
  run while @saved.has_failed

  await router.ask_before_leaving("Leave without your latest changes, which couldn't be saved?")
}

pub live recorded = @saved.value.recorded
pub live steps = @saved.value.steps
pub live folds = @saved.value.folds
pub live pins = @saved.value.pins
pub live work = WorkList.of(@recorded, @steps)

// The page shows the codebase as the work list leaves it.
pub live layered = Layout.of(@work.left)
pub live names = @layered.codebase.names
pub live pinned = pin_rules.in_force(@pins, @recorded, @work)

// The grid and the cards show it as it's folded and pinned, and all else goes by the modules.
pub live folded = Folding.of(@layered, @folds, pins: @pinned)
pub live rows = @folded.rows
pub live row_names = @rows.codebase.names
pub live is_tangled = List.filled_by(@folded.size(), row => tangles.is_tangled(@folded, row))
pub live held_knots = List.filled_by(@folded.size(), row => tangles.knot_held_by(@folded, row))
pub live pinned_cells = @folded.pinned_cells()

pub live is_save_unreadable = @saved.is_unreadable
pub live can_undo = @history.can_undo()
pub live can_redo = @history.can_redo()

// The example that's open, while it's untouched. Steps, folds and pins don't touch it.
pub live example = Example.all.first_where(known => known.codebase().is_same_as(@recorded))

// The modules whose names have this in them, from A to Z, with an exact match first.
pub fn names_like(typed: Str) -> List<Text> {
  exact = unicode.trim(typed)
  wanted = unicode.lower(exact)
  @names
    .filter(name => unicode.lower(name).contains(wanted))
    .sorted_by(name => (name != exact, unicode.lower(name)))
}

// The row that a module or a folder is shown in.
pub fn row_of(name: Str) -> Size? { @row_names.find(folders.row_name(@folds, name)) }

fn change<E>(make_change: fn(edit Document) fails E) fails E {
  @saved.read_again()
  var changed = copy @saved.value
  make_change(edit changed)
  if changed == @saved.value { return }
  @history.record(@saved.value)
  @saved.set(changed)
}

// A tab that was frozen misses what another one saves. A change that's worked out from what's on
// the screen, such as the removal of the second step, would then hit the wrong thing, so it asks
// this first. If there's a newer save, the page shows that and says so.
pub fn is_up_to_date() -> Bool { is_up_to_date_on(it => it) }

// The same for a change that only a newer value of one part would spoil.
fn is_up_to_date_on<T: Equal + Owned>(part: fn(Document) -> T) -> Bool {
  shown = part(@saved.value)
  @saved.read_again()
  if part(@saved.value) == shown { return true }
  toasts.show(
    "Nothing was changed, as another tab has saved since. Here's its work.",
    kind: :warning,
  )
  false
}

// Shows any save that this tab has missed.
pub fn catch_up() { @saved.read_again() }

pub fn undo_change() {
  if not is_up_to_date() { return }
  var shown = copy @saved.value
  if @history.undo(edit shown) { go_back_to(shown) }
}

pub fn redo_change() {
  if not is_up_to_date() { return }
  var shown = copy @saved.value
  if @history.redo(edit shown) { go_back_to(shown) }
}

fn go_back_to(remembered: Document) {
  @saved.set(remembered)
  @replacements += 1
}

// Asks first if someone's own work would go, and returns false if they'd rather keep it.
pub fn start_with(codebase: Codebase) -> Bool {
  @saved.read_again()
  while @recorded.size() > 0 and @example is none {
    asked_about = copy @saved.value
    is_agreed = await dialog.confirm(
      "Replace your work?",
      detail: "{wording.modules(@recorded.size())} and {wording.step_count(@steps.size)} would go.",
      accept: "Replace it",
      decline: "Keep my work",
      is_destructive: true,
    )

    if not is_agreed { return false }

    // The answer doesn't cover what another tab has saved while the question was open.
    @saved.read_again()
    if @saved.value == asked_about { break }
  }

  change(it => it = Document { recorded: codebase })
  @replacements += 1
  true
}

// An example's steps and pins say nothing about other code, even if its names match.
pub fn replaces_example(pasted: Codebase) -> Bool {
  @example is not none and not pasted.is_same_as(@recorded)
}

// Returns false, and changes nothing, if it would replace a save that the page hadn't shown, or
// needs too many rows. The dialog gives the reason for that.
pub fn record(pasted: Codebase) -> Bool {
  if not is_up_to_date() { return false }
  starts_afresh = replaces_example(pasted)
  change(it => {
    if starts_afresh { (it.steps, it.pins) = ([], Set()) }
    it.record(pasted)
  }) catch _ {
    return false
  }

  @replacements += 1
  true
}

// Returns false, and changes nothing, if it would replace a count that the page hadn't shown.
pub fn set_count(from: Str, to: Str, count: Count) -> Bool {
  if not is_up_to_date_on(it => it.recorded.count(from, to)) { return false }
  change(it => it.set_count(from, to, count))
  true
}

pub fn add_module(name: Str) {
  change(it => it.set_count(name, name, it.recorded.count(name, name)))
}

// Returns how many steps went with it.
pub fn remove_module(name: Str) -> Int {
  @saved.read_again()
  before = @steps.size
  change(it => it.remove_module(name))
  before - @steps.size
}

pub fn try_steps(tried: [Step]) {
  change(it => if not it.try_steps(tried) {
    toasts.show(
      "Nothing was added, as the work list holds up to {document.max_steps.with_commas()} steps.",
      kind: :warning,
    )
  })
}

// Takes cuts that name rows, and tries one for each link behind their cells.
pub fn cut_cells(cells: [Step]) {
  if is_up_to_date() { try_steps(@folded.cuts_behind(cells)) }
}

pub fn set_steps(listed: [Step]) {
  if is_up_to_date() { change(it => it.steps = listed) }
}

pub fn put_back(position: Size) {
  if is_up_to_date() { change(it => it.put_back(position)) }
}

pub fn remove_step(position: Size) {
  if is_up_to_date() { change(it => it.remove_step(position)) }
}

// Takes a link as the work list leaves it, and pins or unpins each recorded link in it.
pub fn set_pinned(link: Ends, is_pinned: Bool) {
  if not is_up_to_date() { return }
  parts = pin_rules.recorded_in(link, @recorded, @work)
  change(it => it.set_pinned(parts, is_pinned))
}

pub fn fold(folder: Str) { change(it => it.fold(folder)) }

pub fn fold_all() { change(it => it.fold_all(@names)) }

pub fn open(folder: Str) {
  change(it => it.open(folder)) catch mistake { refuse_to_open(mistake) }
}

pub fn open_all() {
  change(it => it.open_all()) catch mistake { refuse_to_open(mistake) }
}

fn refuse_to_open(mistake: Mistake) {
  toasts.show("Nothing was opened. {mistake.explain()}", kind: :warning)
}
