// Suggests the cuts that untangle a knot, and the merges that might spare some of them.
import ./codebase { Codebase }
import ./layout { Layout }
import ./network { Network }
import ./steps { Step }

part advice_lemmas

// Each estimate searches the whole knot again, so only this many of the cheapest cuts get one.
const max_estimates = 60

const max_merges = 2

// `remaining` is the largest piece of the knot that this step alone would leave, or 0 for none.
pub data Suggestion { step: Step, references: Int, remaining: Size? }

pub data Advice { members: List<Text>, cuts: List<Suggestion>, merges: List<Suggestion> }

// There's a cycle through a module if it has a link to one that leads back to it.
pub spec fn is_on_cycle(links: Network, module: Int) -> Bool {
  any next in 0..links.size() { links.has_link(module, next) and links.reaches(next, module) }
}

// Whether these steps leave no cycle through any member of a module's knot.
pub spec fn untangles(layout: Layout, module: Size, cuts: [Step]) -> Bool {
  left = steps.after(layout.codebase, cuts)
  left.names == layout.codebase.names and every links: Network {
    if links.mirrors(left) {
      every member in 0..layout.knots.size() {
        if layout.knots.are_together(module, member) { not is_on_cycle(links, member) }
      }
    }
  }
}

// Has advice for each knot, beginning with the largest.
pub fn for_each_knot(layout: Layout) -> List<Advice> {
  spans = layout.knot_spans().sorted_by(span => -span.size)
  spans.map(span => for_knot(layout, layout.order[span.start]))
}

pub fn for_knot(layout: Layout, module: Size) -> Advice {
  require module < layout.knots.size()
  claim untangles(layout, module, result.cuts.map(cut => cut.step))

  knot = alone(layout, module)
  upward = upward_cuts(layout, module)
  cuts = best_first(knot, upward)
  proof cuts_untangle(layout, module, cuts.map(cut => cut.step))
  Advice { members: knot.names.sorted(), cuts, merges: best_merges(knot) }
}

// A cut for each of the knot's links that's above the diagonal.
fn upward_cuts(layout: Layout, module: Size) -> List<Step> {
  require module < layout.knots.size()
  claim are_all_cuts(result) and has_upward_cuts(layout, module, result, layout.knots.size())

  names = layout.codebase.names
  var cuts = List<Step>()
  for from, targets in layout.knots.links.uses {
    for at, to in targets {
      invariant are_all_cuts(cuts) and has_upward_cuts(layout, module, cuts, from)
      invariant every done in targets[..at] {
        if points_up(layout, module, from, done) { cuts.has(:cut(names[from], names[done])) }
      }

      if points_up(layout, module, from, to) { cuts.push(:cut(names[from], names[to])) }
    }
  }

  cuts
}

fn points_up(layout: Layout, module: Size, from: Size, to: Size) -> Bool {
  layout.knots.are_together(module, from)
    and layout.knots.are_together(module, to)
    and layout.ranks[from] <= layout.ranks[to]
}

// Puts first the cuts that free the most modules for each reference, and then the cheapest.
fn best_first(knot: Codebase, cuts: [Step]) -> List<Suggestion> {
  claim is_permutation(result.map(cut => cut.step), cuts)

  cheapest = cuts.sorted_by(cut => cut.references_in(knot))
  var suggestions =
    List.filled_by(cheapest.size, at => suggest(knot, cheapest[at], at < max_estimates))
  prove suggestions.map(cut => cut.step) == cheapest
  suggestions.sort_by(
    cut => -F64(knot.size() - (cut.remaining else knot.size())) / F64(cut.references)
  )
  suggestions
}

// Two modules that lean hard on each other may really be one, so those pairs come first. The busier
// of the two keeps its name.
fn best_merges(knot: Codebase) -> List<Suggestion> {
  var pairs = List<(Int, Step)>()
  for a, row in knot.counts {
    for b in 0..a {
      (there, back) = (row[b], knot.counts[b][a])
      if there == 0 or back == 0 { continue }
      (absorbed, kept) = if traffic(knot, a) <= traffic(knot, b) { (a, b) } else { (b, a) }
      pairs.push((min(there, back), :merge(knot.names[absorbed], knot.names[kept])))
    }
  }

  pairs.sort_by(((weaker, _)) => -weaker)
  pairs.first_items(max_merges).map(((_, step)) => suggest(knot, step, true))
}

fn traffic(knot: Codebase, module: Size) -> Int {
  knot.counts[module].sum() + knot.counts.sum(row => row[module])
}

fn suggest(knot: Codebase, step: Step, is_estimated: Bool) -> Suggestion {
  claim result.step == step

  remaining = if is_estimated { some(steps.largest_knot(step.applied_to(knot))) } else { none }
  Suggestion { step, references: step.references_in(knot), remaining }
}

// A module's knot, as a codebase of its own.
fn alone(layout: Layout, module: Size) -> Codebase {
  var knot = layout.codebase
  for other, name in reverse layout.codebase.names {
    if not layout.knots.are_together(module, other) { knot.remove(name) }
  }

  knot
}
