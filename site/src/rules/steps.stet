// The cuts and merges that someone can try, and what each does to the largest knot.
import json { Json }
import ./codebase { Codebase }
import ./knots { Knots }
import ./network { Network }

part steps_lemmas

// A step names its modules, so it still makes sense after the counts are edited or pasted again.
pub type Step = cut(from: Text, to: Text) | merge(absorbed: Text, kept: Text)

pub Step is Json

// The two modules that a step is about.
pub fn Step.ends(self) -> (Text, Text) {
  match self {
    :cut(first, second) | :merge(first, second) => (first, second)
  }
}

// A step has nothing to do once its link, or one of its modules, has gone.
pub fn Step.applies_to(self, codebase: Codebase) -> Bool {
  match self {
    :cut(from, to) => from != to and codebase.count(from, to) > 0
    :merge(absorbed, kept) => codebase.can_merge(absorbed, kept)
  }
}

// How many references a cut removes, or a merge moves inside the merged module.
pub fn Step.references_in(self, codebase: Codebase) -> Int {
  if not @applies_to(codebase) { return 0 }
  match self {
    :cut(from, to) => codebase.count(from, to)
    :merge(absorbed, kept) => codebase.count(absorbed, kept) + codebase.count(kept, absorbed)
  }
}

pub fn Step.applied_to(self, take codebase: Codebase) -> Codebase {
  spec was = old codebase
  spec first = @ends().0
  spec second = @ends().1

  // A cut takes away its own link, and nothing else.
  claim if self is :cut(_, _) {
    result.names == was.names and every a: Text, b: Text {
      result.count(a, b) == if a == first and b == second and a != b { 0 } else { was.count(a, b) }
    }
  }

  // No reference is lost or made up: the total falls by what a cut is shown to cost, and no more.
  claim result.exact_total()
    == was.exact_total() - if self is :cut(_, _) { @references_in(was) } else { 0 }

  // A step that's shown as having nothing to do changes nothing, and any other changes something.
  claim @applies_to(was) == (result != was)

  // A merge of two modules takes away just the absorbed one, and keeps the pair's references
  // inside.
  claim if self is :merge(_, _)
      and first != second
      and was.names.has(first)
      and was.names.has(second) {
    (every name: Text {
      result.names.has(name) == (name != first and was.names.has(name))
    })
      and result.count(second, second)
        == was.count(first, first) + was.count(second, second) + @references_in(was)
  }

  // A merge hands every outside reference to the module that's kept.
  claim if self is :merge(_, _) and @applies_to(was) {
    every other in result.names {
      if other != second {
        result.count(other, second) == was.count(other, first) + was.count(other, second)
          and result.count(second, other) == was.count(first, other) + was.count(second, other)
      }
    }
  }

  // No step touches the references between two modules unless it names one of them.
  claim every a in was.names {
    every b in was.names {
      a == first
        or a == second
        or b == first
        or b == second
        or result.count(a, b) == was.count(a, b)
    }
  }

  if not @applies_to(codebase) { return codebase }
  match self {
    :cut(from, to) => codebase.set(from, to, 0)
    :merge(absorbed, kept) => codebase.merge(absorbed, kept)
  }

  codebase
}

// Does what `applied_to` does, and makes the same change to the links. That's for speed, since
// finding them afresh would take a pass over the whole grid for each step of the work list.
fn Step.apply_with_links(self, edit codebase: Codebase, edit links: Network) {
  proved require links.mirrors(codebase)
  claim codebase == @applied_to(old codebase) and links.mirrors(codebase)

  if not @applies_to(codebase) { return }
  match self {
    :cut(from, to) => {
      links.cut(codebase.index_of(from), codebase.index_of(to))
      codebase = @applied_to(codebase)
      prove links.mirrors(codebase)
    }
    :merge(absorbed, kept) => {
      spec was = codebase
      (source, target) = (codebase.index_of(absorbed), codebase.index_of(kept))
      links.merge(source, target)
      codebase = @applied_to(codebase)
      prove codebase.is_merge_of(was, source, target)
    }
  }
}

pub spec fn are_all_cuts(steps: [Step]) -> Bool {
  every step in steps { step is :cut(_, _) }
}

// What's left of a codebase after some steps.
pub spec fn after(codebase: Codebase, steps: [Step]) -> Codebase {
  last = steps.last() else return codebase
  last.applied_to(after(codebase, steps[..steps.size - 1]))
}

// How many modules the largest knot has, or 0 if there are no knots.
pub fn largest_knot(codebase: Codebase) -> Size {
  claim has_largest_knot(codebase, result)

  largest_in(Network.of(codebase))
}

fn largest_in(take links: Network) -> Size {
  claim is_largest_knot(old links, result)

  found = Knots.of(links)
  prove is_largest_knot(found.links, found.largest())
  found.largest()
}

spec fn has_largest_knot(codebase: Codebase, size: Int) -> Bool {
  any links: Network { links.mirrors(codebase) and is_largest_knot(links, size) }
}

spec fn is_largest_knot(links: Network, size: Int) -> Bool {
  (every module in 0..links.size() { knot_size(links, module) <= max(size, 1) })
    and (size == 0
      or (size > 1 and any module in 0..links.size() { knot_size(links, module) == size }))
}

spec fn knot_size(links: Network, module: Int) -> Int {
  range_list(0, links.size()).count(other => knots.reach_each_other(links, module, other))
}

// `before` and `after` are the sizes of the largest knot.
pub data Outcome { step: Step, applies: Bool, references: Int, before: Size, after: Size }

// `left` is the codebase as the last step leaves it.
pub data WorkList { outcomes: List<Outcome>, left: Codebase }

pub fn WorkList.of(recorded: Codebase, steps: [Step]) -> WorkList {
  claim result.left == after(recorded, steps)
  claim result.outcomes.size == steps.size
  claim every i, outcome in result.outcomes { is_outcome_of(recorded, steps, i, outcome) }

  // The references that the list says it cuts are all that it takes from the total.
  claim result.left.exact_total() == recorded.exact_total() - result.references_cut()

  var left = recorded, links = Network.of(recorded)
  var outcomes = List<Outcome>(), before = largest_in(links)
  for done, step in steps {
    invariant left == after(recorded, steps[..done]) and has_largest_knot(left, before)
    invariant links.mirrors(left)
    invariant outcomes.size == done

    // Each line so far is right.
    invariant every i, outcome in outcomes { is_outcome_of(recorded, steps, i, outcome) }
    invariant left.exact_total()
      == recorded.exact_total() - outcomes.sum(outcome => outcome.references_cut())

    (applies, references) = (step.applies_to(left), step.references_in(left))
    step.apply_with_links(edit left, edit links)
    largest = largest_in(copy links)
    outcomes.push(Outcome { step, applies, references, before, after: largest })
    before = largest
  }

  WorkList { outcomes, left }
}

spec fn is_outcome_of(recorded: Codebase, steps: [Step], i: Int, outcome: Outcome) -> Bool {
  0 <= i < steps.size
    and outcome.step == steps[i]
    and outcome.applies == steps[i].applies_to(after(recorded, steps[..i]))
    and outcome.references == steps[i].references_in(after(recorded, steps[..i]))
    and has_largest_knot(after(recorded, steps[..i]), outcome.before)
    and has_largest_knot(after(recorded, steps[..i + 1]), outcome.after)
}

fn Outcome.references_cut(self) -> Int {
  if @step is :cut(_, _) { @references } else { 0 }
}

pub fn WorkList.references_cut(self) -> Int { @outcomes.sum(outcome => outcome.references_cut()) }

// The position of the step that emptied a cell, if it's empty because of a cut.
pub fn WorkList.cut_of(self, from: Str, to: Str) -> Size? {
  if not (@left.names.has(from) and @left.names.has(to)) or @left.count(from, to) > 0 {
    return none
  }

  cut = Step.cut(from, to)
  try @outcomes.find_last_where(outcome => outcome.applies and outcome.step == cut)
}

// The modules that have been merged into this one, including those that came inside another.
pub fn WorkList.merged_into(self, name: Str) -> List<Text> {
  var parts: List<Text> = [name]
  for outcome in reverse @outcomes {
    if outcome.applies and outcome.step is :merge(absorbed, kept) and parts.has(kept) {
      parts.push(absorbed)
    }
  }

  parts[1..].sorted()
}
