// Suggests the cuts that untangle a knot, and the merges that might replace some of them.
//
// The page passes in the layout of the grid's rows, so a member may be a folded folder, a link may
// be a whole cell, and a "knot" may be only a tangle. tangles.stet tells those apart.
import ./cell_sums
import ./codebase { Codebase }
import ./knots { Knots }
import ./layout {
  Layout, Measure, Span, are_best_ranks, is_well_ranked, leave_fewest, link_count, measured,
  ranks_among, spare_pins,
}
import ./network { Network }
import ./ranking
import ./steps { Step, are_all_cuts }

part advice_cards
part advice_fewest
part advice_lemmas

// Each estimate searches the whole knot again, so only this many of the cheapest cuts get one.
const max_estimates = 60

const max_merges = 2

// `remaining` is the largest piece of the knot that this step alone would leave, or 0 for none.
pub data Suggestion { step: Step, references: Int, remaining: Size? }

// `looped` has the members that are on a loop of pinned links. If there are any, the cuts don't
// untangle the knot, and leave just those loops, of which the largest has `remaining` members.
pub data Advice {
  members: List<Text>,
  cuts: List<Suggestion>,
  merges: List<Suggestion>,
  looped: List<Text> = [],
  remaining: Size = 0,
}

pub fn Advice.cut_steps(self) -> List<Step> { @cuts.map(cut => cut.step) }

pub fn Advice.references_cut(self) -> Int {
  // It's the figure that `cant_be_beaten` is about.
  claim result == @cuts.sum(cut => cut.references)

  @cuts.sum(cut => cut.references)
}

// Whether the page says "the fewest possible", and not just "the fewest found".
pub fn Advice.is_fewest_possible(self) -> Bool {
  @members.size <= ranking.max_exact_size and @looped.is_empty()
}

// There's a cycle through a row if it has a link to one that leads back to it.
pub spec fn is_on_cycle(links: Network, row: Int) -> Bool {
  any next in 0..links.size() { links.has_link(row, next) and links.reaches(next, row) }
}

// Whether these steps leave no cycle through any member of a row's knot.
pub spec fn untangles(layout: Layout, row: Size, cuts: [Step]) -> Bool {
  left = steps.after(layout.codebase, cuts)
  left.names == layout.codebase.names and every links: Network {
    if links.mirrors(left) {
      every member in 0..layout.knots.size() {
        if layout.knots.are_together(row, member) { not is_on_cycle(links, member) }
      }
    }
  }
}

// Whether a list has the name of each member of a row's knot, and no other.
pub spec fn names_knot(layout: Layout, row: Size, names: [Text]) -> Bool {
  names.all_distinct(name => name)
    and (every name in names { layout.codebase.names.has(name) })
    and every other, name in layout.codebase.names {
      names.has(name) == layout.knots.are_together(row, other)
    }
}

// Whether some members of a row's knot form a loop by pinned links alone.
pub spec fn has_pinned_loop(layout: Layout, row: Size) -> Bool {
  any member in 0..layout.knots.size() {
    layout.knots.are_together(row, member) and layout.pin_knots.is_knotted(member)
  }
}

// Whether a list has the name of each member that's on such a loop, and no other.
pub spec fn names_looped(layout: Layout, row: Size, names: [Text]) -> Bool {
  (every name in names { layout.codebase.names.has(name) })
    and every other, name in layout.codebase.names {
      names.has(name)
        == (layout.knots.are_together(row, other) and layout.pin_knots.is_knotted(other))
    }
}

// Whether these steps are all cuts, and none is of a pinned link.
pub spec fn cuts_no_pin(layout: Layout, cuts: [Step]) -> Bool {
  names = layout.codebase.names
  are_all_cuts(cuts) and every from in 0..names.size {
    every to in 0..names.size {
      if layout.pin_knots.links.has_link(from, to) { not cuts.has(:cut(names[from], names[to])) }
    }
  }
}

// Whether there's a mark in this cell, above the diagonal and inside the box of a row's knot,
// that the pins don't protect.
pub spec fn is_red_mark(layout: Layout, row: Size, from: Size, to: Size) -> Bool {
  layout.knots.links.has_link(from, to)
    and layout.knots.are_together(row, from)
    and layout.is_above_diagonal(from, to)
    and not layout.is_protected(from, to)
}

// Whether a list has one cut for each of those marks, and nothing else.
pub spec fn cuts_red_marks(layout: Layout, row: Size, cuts: [Step]) -> Bool {
  names = layout.codebase.names
  cuts.all_distinct(cut => cut)
    and (every cut in cuts { cut is :cut(from, to) and names.has(from) and names.has(to) })
    and every from in 0..names.size {
      every to in 0..names.size {
        cuts.has(:cut(names[from], names[to])) == is_red_mark(layout, row, from, to)
      }
    }
}

// Whether a suggestion is about two of these members, and has the codebase's own count for them.
pub spec fn is_priced(codebase: Codebase, members: [Text], offer: Suggestion) -> Bool {
  is_within(members, offer.step) and offer.references == price_of(codebase, offer.step)
}

spec fn is_within(members: [Text], step: Step) -> Bool {
  (first, second) = step.ends()
  first != second and members.has(first) and members.has(second)
}

pub spec fn price_of(codebase: Codebase, step: Step) -> Int {
  match step {
    :cut(from, to) => codebase.count(from, to)
    :merge(absorbed, kept) => codebase.count(absorbed, kept) + codebase.count(kept, absorbed)
  }
}

// Whether every other way to cut the knot that spares its pins takes more references, or as many in
// no fewer cuts.
pub spec fn cant_be_beaten(layout: Layout, row: Size, card: Advice) -> Bool {
  opaque
  references = card.cuts.sum(cut => cut.references)
  every other: List<Step> {
    if cuts_no_pin(layout, other) and untangles(layout, row, other) {
      price = other.sum(cut => price_of(layout.codebase, cut))
      references < price or (references == price and card.cuts.size <= other.size)
    }
  }
}

// Whether a card costs no more than any one link of its knot that isn't pinned, and whose cut alone
// would untangle it.
pub spec fn beats_single_cuts(layout: Layout, row: Size, card: Advice) -> Bool {
  opaque
  every single: Step {
    price = price_of(layout.codebase, single)
    if is_within(card.members, single)
        and price > 0
        and cuts_no_pin(layout, [single])
        and untangles(layout, row, [single]) {
      card.cuts.sum(cut => cut.references) <= price
    }
  }
}

// Whether all of a card is about one knot, the one that has this row.
pub spec fn is_card_for(layout: Layout, row: Size, card: Advice) -> Bool {
  opaque
  row < layout.knots.size()
    and names_knot(layout, row, card.members)
    and cuts_red_marks(layout, row, card.cut_steps())
    and cuts_no_pin(layout, card.cut_steps())
    and names_looped(layout, row, card.looped)
    and (not card.looped.is_empty() or untangles(layout, row, card.cut_steps()))
    and (every cut in card.cuts { is_priced(layout.codebase, card.members, cut) })
    and (every merge in card.merges { is_priced(layout.codebase, card.members, merge) })
    and (not card.is_fewest_possible() or cant_be_beaten(layout, row, card))
    and (card.members.size > codebase.max_rows or beats_single_cuts(layout, row, card))
}

// Has advice for each knot, beginning with the largest.
pub fn for_each_knot(layout: Layout) -> List<Advice> {
  // Each card is for a knot, and each knot has exactly one.
  claim every card in result {
    any row in layout.order {
      layout.knots.is_knotted(row) and is_card_for(layout, row, card)
    }
  }

  claim every row, name in layout.codebase.names {
    result.count(card => card.members.has(name)) == Int(layout.knots.is_knotted(row))
  }

  // Someone who makes every cut on every card isn't left with a cycle anywhere, except in a knot
  // whose pins form a loop.
  claim every row in 0..layout.knots.size() {
    has_pinned_loop(layout, row)
      or untangles(layout, row, result.flat_map(card => card.cut_steps()))
  }

  var spans = layout.knot_spans()
  spec boxes = spans
  spans.sort_by(span => -span.size)
  cards = spans.map(span => for_knot(layout, layout.order[span.start]))
  proof one_card_each(layout, boxes, spans, cards)
  proof cards_leave_no_cycle(layout, cards)
  cards
}

fn for_knot(layout: Layout, row: Size) -> Advice {
  require row < layout.knots.size()
  claim is_card_for(layout, row, result)

  knot = alone(layout, row)
  upward = upward_cuts(layout, row)
  cuts = best_first(knot, upward)
  looped = looped_in(layout, row)
  remaining = layout.pin_knots.largest_among(
    layout.knots.labels.map(label => label == layout.knots.labels[row])
  )
  card = Advice { members: knot.names.sorted(), cuts, merges: best_merges(knot), looped, remaining }
  proof upward_cuts_are_red(layout, row, upward, card.cut_steps())
  prove if card.looped.is_empty() { untangles(layout, row, card.cut_steps()) } by {
    cutting_red_marks_untangles(layout, row, card.cut_steps())
  }

  prove names_knot(layout, row, card.members)
  prove every cut in card.cuts { is_priced(layout.codebase, card.members, cut) }
  prove every merge in card.merges { is_priced(layout.codebase, card.members, merge) }
  prove if card.is_fewest_possible() { cant_be_beaten(layout, row, card) } by {
    no_cuts_cost_less(layout, row, card)
  }

  prove if card.members.size <= codebase.max_rows { beats_single_cuts(layout, row, card) } by {
    no_single_cut_costs_less(layout, row, card)
  }

  card
}

// The members of a knot that are on a loop of pinned links, from A to Z.
fn looped_in(layout: Layout, row: Size) -> List<Text> {
  require row < layout.knots.size()
  claim names_looped(layout, row, result)

  layout.knots.members(row)
    .filter(member => layout.pin_knots.is_in_knot(member))
    .map(member => layout.codebase.names[member])
    .sorted()
}

// A cut for each of the knot's red marks.
fn upward_cuts(layout: Layout, row: Size) -> List<Step> {
  require row < layout.knots.size()
  claim are_upward_cuts(layout, row, result, layout.knots.size(), 0)

  names = layout.codebase.names
  var cuts = List<Step>()
  for from, counts in layout.codebase.counts {
    invariant are_upward_cuts(layout, row, cuts, from, 0)

    for to, count in counts {
      invariant are_upward_cuts(layout, row, cuts, from, to)

      if count > 0
          and from != to
          and points_up(layout, row, from, to)
          and not layout.protects(from, to) {
        cuts.push(:cut(names[from], names[to]))
      }
    }
  }

  cuts
}

fn points_up(layout: Layout, row: Size, from: Size, to: Size) -> Bool {
  layout.knots.are_together(row, from)
    and layout.knots.are_together(row, to)
    and layout.ranks[from] <= layout.ranks[to]
}

// Puts first the cuts that free the most members for each reference, and then the cheapest.
fn best_first(knot: Codebase, cuts: [Step]) -> List<Suggestion> {
  claim is_permutation(result.map(cut => cut.step), cuts)
  claim every cut in result {
    if is_within(knot.names, cut.step) { is_priced(knot, knot.names, cut) }
  }

  cheapest = cuts.sorted_by(cut => cut.references_in(knot))
  var suggestions =
    List.filled_by(cheapest.size, at => suggest(knot, cheapest[at], at < max_estimates))
  prove suggestions.map(cut => cut.step) == cheapest
  suggestions.sort_by(
    cut => -F64(knot.size() - (cut.remaining else knot.size())) / F64(cut.references)
  )
  suggestions
}

// Two members that lean hard on each other may really be one, so those pairs come first. The busier
// of the two keeps its name.
fn best_merges(knot: Codebase) -> List<Suggestion> {
  claim every merge in result { is_priced(knot, knot.names, merge) }

  var pairs = List<(Int, Step)>()
  for a, counts in knot.counts {
    invariant every pair in pairs { is_within(knot.names, pair.1) }

    for b in 0..a {
      (there, back) = (counts[b], knot.counts[b][a])
      if there == 0 or back == 0 { continue }
      (absorbed, kept) = if traffic(knot, a) <= traffic(knot, b) { (a, b) } else { (b, a) }
      pairs.push((min(there, back), :merge(knot.names[absorbed], knot.names[kept])))
    }
  }

  pairs.sort_by(((weaker, _)) => -weaker)
  pairs.first_items(max_merges).map(((_, step)) => suggest(knot, step, true))
}

fn traffic(knot: Codebase, row: Size) -> Int {
  knot.counts[row].sum() + knot.counts.sum(counts => counts[row])
}

fn suggest(knot: Codebase, step: Step, is_estimated: Bool) -> Suggestion {
  claim result.step == step
  claim if is_within(knot.names, step) { is_priced(knot, knot.names, result) }

  remaining = if is_estimated { some(steps.largest_knot(step.applied_to(knot))) } else { none }
  Suggestion { step, references: step.references_in(knot), remaining }
}

// A row's knot, as a codebase of its own.
fn alone(layout: Layout, row: Size) -> Codebase {
  require row < layout.knots.size()
  claim names_knot(layout, row, result.names)
  claim every a in result.names {
    every b in result.names { result.count(a, b) == layout.codebase.count(a, b) }
  }

  var knot = layout.codebase
  for other, name in reverse layout.codebase.names {
    invariant every kept in knot.names { layout.codebase.names.has(kept) }
    invariant every at, kept in layout.codebase.names {
      knot.names.has(kept) == (at < other or layout.knots.are_together(row, at))
    }

    if not layout.knots.are_together(row, other) { knot.remove(name) }
  }

  knot
}

// What Help says: cut what's above the diagonal in a box, and the knot is gone. That's so whatever
// other cuts come before, between or after, such as those of another knot.
pub proof fn cutting_red_marks_untangles(layout: Layout, row: Size, cuts: [Step]) {
  require row < layout.knots.size() and not has_pinned_loop(layout, row)
  require are_all_cuts(cuts)

  spec names = layout.codebase.names

  require every from in 0..names.size {
    every to in 0..names.size {
      if is_red_mark(layout, row, from, to) { cuts.has(:cut(names[from], names[to])) }
    }
  }

  claim untangles(layout, row, cuts)

  red_marks_point_up(layout, row)
  pins_point_down(layout, row)
  cuts_untangle(layout, row, cuts)
}

// What a card says of a pinned loop: no cuts that spare the pins untangle its knot.
pub proof fn pinned_loop_stays(layout: Layout, row: Size, cuts: [Step]) {
  require row < layout.knots.size() and has_pinned_loop(layout, row)
  require cuts_no_pin(layout, cuts)
  claim not untangles(layout, row, cuts)

  links = Network.of(steps.after(layout.codebase, cuts))
  pins_are_left(layout, cuts, links)
  prove every member in 0..layout.knots.size() {
    if layout.pin_knots.is_knotted(member) { is_on_cycle(links, member) }
  } by {
    keeps_cycle(layout.pin_knots, links, member)
  }
}
