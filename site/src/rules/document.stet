// All that's saved: the references as they were recorded, the steps being tried on them, the
// folders that are folded, and the links that are pinned.
import json { Json }
import unicode
import ./codebase { Codebase, max_rows }
import ./fields { Mistake }
import ./folders { Folds }
import ./pins { Pins }
import ./steps { Step }

// Every change measures each step again, so a much longer list would stall the page on every visit.
pub const max_steps = 1000

pub data Document {
  recorded: Codebase = Codebase(),
  steps: List<Step> = [],
  folds: Folds = Set(),
  pins: Pins = Set(),
}

pub Document is Json

// A save may have been written by hand, so it's held to the same limits as what's typed. Tightening
// one of them would lock people out of their older saves, which the claim rules out.
pub fn from_save(text: Str) -> Document? {
  claim if json.try_decode<Document>(text) is some(written) and was_ever_saved(written) {
    result is some(opened) and identical(opened, written)
  }

  saved = try json.try_decode<Document>(text)
  is_within_limits = saved.steps.size <= max_steps
    and saved.recorded.names.all(fields.is_name)
    and saved.recorded.counts.all(row => row.all(count => count <= fields.max_count))
    and folders.row_count(saved.folds, saved.recorded.names) <= max_rows
  if is_within_limits { saved } else { none }
}

// What some version of the page has been able to save. These limits are written out so that they
// don't follow the code's. Widen them when those are widened, and never narrow them. The limit on
// modules is a part of decoding, so document.tests holds that one.
spec fn was_ever_saved(document: Document) -> Bool {
  document.steps.size <= 1000
    and document.recorded.names.all(was_ever_name)
    and document.recorded.counts.all(row => row.all(count => count <= 9_999_999))
    and (document.recorded.names.size <= 200
      or folders.rows_needed(document.folds, document.recorded.names) <= 200)
}

spec fn was_ever_name(text: Str) -> Bool {
  text.size > 0
    and unicode.trim(text) == text
    and text[0] is not '#' | '\''
    and not [",", ";", "\t", "\n", "\r", "\"", "->", "→"].any(part => text.contains(part))
}

spec fn has_both_ends(codebase: Codebase, step: Step) -> Bool {
  match step {
    :cut(from, to) => codebase.names.has(from) and codebase.names.has(to)
    :merge(absorbed, kept) => codebase.names.has(absorbed) and codebase.names.has(kept)
  }
}

// A step stays for as long as both its modules do.
fn steps_that_stay(listed: [Step], codebase: Codebase) -> List<Step> {
  claim result == listed.filter(step => has_both_ends(codebase, step))

  listed.filter(step => {
    (first, second) = step.ends()
    codebase.names.has(first) and codebase.names.has(second)
  })
}

// A pin stays or goes as a step that named its two modules would.
fn pins_that_stay(before: Pins, codebase: Codebase) -> Pins {
  claim are_kept(before, codebase, result)

  before.filter(((from, to)) => codebase.names.has(from) and codebase.names.has(to))
}

spec fn are_kept(before: Pins, codebase: Codebase, after: Pins) -> Bool {
  every from: Text, to: Text {
    after.has((from, to)) == (before.has((from, to)) and has_both_ends(codebase, :cut(from, to)))
  }
}

// A fold stays for as long as its folder does.
fn folds_that_stay(folds: Folds, codebase: Codebase) -> Folds {
  folds.intersection(folders.all_among(codebase.names))
}

spec fn fits(folds: Folds, names: [Text]) -> Bool { folders.rows_needed(folds, names) <= max_rows }

// The rows are counted before merges, so no change to the work list can make too many.
fn check_rows(folds: Folds, recorded: Codebase) fails Mistake {
  claim succeeds == fits(folds, recorded.names)

  rows = folders.row_count(folds, recorded.names)
  if rows > max_rows { fail Mistake.too_many_rows(rows) }
}

// How new counts will be folded. They get Fold all if the folds that stay leave too many rows.
pub data Refolding { folds: Folds, gets_fold_all: Bool }

fn refold(folds: Folds, pasted: Codebase) -> Refolding fails Mistake {
  claim if succeeds { fits(result.folds, pasted.names) }
  claim if pasted.size() <= max_rows { succeeds and not result.gets_fold_all }

  kept = folds_that_stay(folds, pasted)
  if folders.row_count(kept, pasted.names) <= max_rows {
    return Refolding { folds: kept, gets_fold_all: false }
  }

  all = kept.union(folders.worth_folding(pasted.names, pasted.names))
  check_rows(all, pasted)
  Refolding { folds: all, gets_fold_all: true }
}

// What new counts leave of the steps, the pins and the folds. The dialog tells her this, and
// `record` carries it out.
pub data Carryover { steps: List<Step>, pins: Pins, refolding: Refolding, leaves_example: Bool }

// `is_example` says that the counts are an untouched example's. Its steps and pins say nothing
// about other code, even if the names match.
pub fn Document.carry_over(self, pasted: Codebase, is_example: Bool) -> Carryover fails Mistake {
  refolding = refold(@folds, pasted)
  leaves_example = is_example and not pasted.is_same_as(@recorded)
  Carryover {
    steps: if leaves_example { [] } else { steps_that_stay(@steps, pasted) },
    pins: if leaves_example { Set() } else { pins_that_stay(@pins, pasted) },
    refolding,
    leaves_example,
  }
}

// Takes new counts, as after a fresh scan. If they can't be folded to fit, nothing changes.
pub fn Document.record(edit self, take codebase: Codebase, is_example: Bool = false) fails Mistake {
  spec leaves_example = is_example and not (old codebase).is_same_as(old @recorded)
  claim if succeeds { identical(@recorded, old codebase) } else { identical(self, old self) }
  claim if succeeds and not leaves_example {
    @steps == (old @steps).filter(step => has_both_ends(old codebase, step))
  }

  claim if succeeds and not leaves_example { are_kept(old @pins, old codebase, @pins) }
  claim if succeeds and leaves_example { @steps.is_empty() and @pins.is_empty() }
  claim if succeeds { fits(@folds, @recorded.names) }
  claim if (old codebase).size() <= max_rows { succeeds }

  kept = @carry_over(codebase, is_example)
  (@recorded, @steps, @pins, @folds) = (codebase, kept.steps, kept.pins, kept.refolding.folds)
}

// Adds either module if it's new. If there isn't room for both, or one is a folded folder, nothing
// changes.
pub fn Document.set_count(edit self, from: Str, to: Str, count: codebase.Count) fails Mistake {
  spec was = old @recorded
  spec names = with_name(with_name(was.names, from), to)
  spec is_folder = [from, to].any(name => (old @folds).has(name) and not was.names.has(name))
  claim fails == (is_folder or names.size > codebase.max_modules or not fits(old @folds, names))
  claim if succeeds { @recorded.count(from, to) == count } else { identical(self, old self) }

  // Nothing else changes.
  claim @steps == old @steps and identical(@folds, old @folds) and identical(@pins, old @pins)
  claim every a: Text, b: Text {
    (a == from and b == to) or @recorded.count(a, b) == was.count(a, b)
  }

  claim if succeeds {
    every name: Text {
      @recorded.names.has(name) == (was.names.has(name) or name == from or name == to)
    }
  }

  for name in [from, to] {
    if @folds.has(name) and not @recorded.names.has(name) { fail Mistake.folder_name(name) }
  }

  var changed = @recorded
  _ = changed.add(from) catch _ { fail Mistake.too_many_modules }
  _ = changed.add(to) catch _ { fail Mistake.too_many_modules }
  check_rows(@folds, changed)
  changed.set(from, to, count)
  @recorded = changed
}

spec fn with_name(names: [Text], name: Str) -> [Text] {
  if names.has(name) { names } else { names + [name] }
}

// Takes away a module, its references and the steps and pins that name it, and nothing else.
pub fn Document.remove_module(edit self, name: Str) {
  spec was = old @recorded
  claim every other: Text {
    @recorded.names.has(other) == (other != name and was.names.has(other))
  }

  claim every a: Text, b: Text {
    @recorded.count(a, b) == if a == name or b == name { 0 } else { was.count(a, b) }
  }

  claim @steps == (old @steps).filter(step => has_both_ends(@recorded, step))
  claim are_kept(old @pins, @recorded, @pins)

  @recorded.remove(name)
  @steps = steps_that_stay(@steps, @recorded)
  @pins = pins_that_stay(@pins, @recorded)
  @folds = folds_that_stay(@folds, @recorded)
}

// Adds all of the steps or none, since a part of a knot's cuts wouldn't untangle it.
pub fn Document.try_steps(edit self, tried: [Step]) -> Bool {
  claim result == (old @steps.size + tried.size <= max_steps)
  claim @steps == if result { old @steps + tried } else { old @steps }
  claim identical(@recorded, old @recorded)

  if @steps.size + tried.size > max_steps { return false }
  @steps.extend(tried)
  true
}

// Brings back the link that the step at this position cut. Any later repeat of that step goes too,
// or it would cut the link again.
pub fn Document.put_back(edit self, position: Size) {
  claim identical(@recorded, old @recorded)
  claim if (old @steps).get(position) is some(undone) {
    @steps.filter(step => step != undone) == (old @steps).filter(step => step != undone)
      and @steps.starts_with((old @steps)[..position])
      and not @steps[position..].has(undone)
  }

  cut = @steps.get(position) else return
  @steps = @steps[..position] + @steps[position..].filter(step => step != cut)
}

// Does nothing if there's no such step.
pub fn Document.remove_step(edit self, position: Size) {
  claim @steps
    == if position < old @steps.size { (old @steps).without(position) } else { old @steps }
  claim identical(@recorded, old @recorded)

  if position < @steps.size { @steps.remove(position) }
}

// Does nothing if no module is in that folder.
pub fn Document.fold(edit self, folder: Str) {
  claim has_same_work(self, old self)

  if folders.all_among(@recorded.names).has(folder) { @folds.add(folder) }
}

// `shown` has the modules that the work list leaves.
pub fn Document.fold_all(edit self, shown: [Text]) {
  claim has_same_work(self, old self)

  @folds.add_all(folders.worth_folding(@recorded.names, shown))
}

// Its subfolders stay as they were.
pub fn Document.open(edit self, folder: Str) fails Mistake {
  claim has_same_work(self, old self)
  claim if succeeds { fits(@folds, @recorded.names) } else { identical(self, old self) }
  claim if succeeds {
    every other: Text {
      @folds.has(other) == (other != folder and (old @folds).has(other))
    }
  }

  var fewer = @folds
  fewer.swap_remove(folder)
  check_rows(fewer, @recorded)
  @folds = fewer
}

pub fn Document.open_all(edit self) fails Mistake {
  claim has_same_work(self, old self)
  claim if succeeds { fits(@folds, @recorded.names) } else { identical(self, old self) }

  check_rows(Set(), @recorded)
  @folds = Set()
}

// Pins or unpins some recorded links, and changes nothing else.
pub fn Document.set_pinned(edit self, links: Pins, is_pinned: Bool) {
  claim has_same_work(self, old self) and identical(@folds, old @folds)
  claim every link: pins.Ends {
    @pins.has(link) == if links.has(link) { is_pinned } else { (old @pins).has(link) }
  }

  if is_pinned { @pins.add_all(links) } else { @pins.remove_all(links) }
}

// Folding and pinning never change a count or a step.
spec fn has_same_work(document: Document, other: Document) -> Bool {
  identical(document.recorded, other.recorded) and document.steps == other.steps
}
