// Why a card's cuts are as cheap as it promises. No other cuts untangle a knot of up to 14 for less
// (`no_cuts_cost_less`), and no one cut does for a knot of up to 200 (`no_single_cut_costs_less`).
//
// Both go the same way. Once the rival cuts have left no cycle, rank each member by how many others
// it reaches. Each link that's left goes down, so those cuts include all that point up, and the
// layout's own ranks leave no more than that.
part of advice

spec fn members_of(layout: Layout, row: Size) -> List<Int> {
  layout.knots.labeled(layout.knots.labels.get(row) else 0)
}

spec fn names_of(layout: Layout, row: Size) -> List<Text> {
  members_of(layout, row).map(member => layout.codebase.names.get(member) else "")
}

spec fn grid_of(layout: Layout, row: Size, measure: Measure) -> List<List<Int>> {
  measured(layout.codebase, members_of(layout, row), measure)
}

spec fn price_by(codebase: Codebase, measure: Measure, cuts: [Step]) -> Int {
  cuts.sum(cut => measure.of(price_of(codebase, cut)))
}

spec fn taken_at(
  codebase: Codebase,
  measure: Measure,
  names: [Text],
  cuts: [Step],
  from: Int,
  to: Int,
) -> Int {
  if not (0 <= from < names.size and 0 <= to < names.size and from != to) { return 0 }
  if cuts.has(:cut(names[from], names[to])) {
    measure.of(codebase.count(names[from], names[to]))
  } else {
    0
  }
}

// What some cuts take from the grid of these rows.
spec fn taken_by(codebase: Codebase, measure: Measure, names: [Text], cuts: [Step]) -> Int {
  cell_sums.total(names.size, (from, to) => taken_at(codebase, measure, names, cuts, from, to))
}

// Cuts take no more than their price, and all of it if each is in the grid and none is repeated.
proof fn cuts_take_their_price(codebase: Codebase, measure: Measure, names: [Text], cuts: [Step]) {
  require names.all_distinct(name => name) and are_all_cuts(cuts)
  claim taken_by(codebase, measure, names, cuts) <= price_by(codebase, measure, cuts)
  claim if cuts.all_distinct(cut => cut) and every cut in cuts { is_within(names, cut) } {
    taken_by(codebase, measure, names, cuts) == price_by(codebase, measure, cuts)
  }

  if cuts.is_empty() {
    cell_sums.is_zero(names.size, (from, to) => taken_at(codebase, measure, names, cuts, from, to))
    return
  }

  (earlier, last) = (cuts[..cuts.size - 1], cuts[cuts.size - 1])
  cuts_take_their_price(codebase, measure, names, earlier)
  takes_one_more(codebase, measure, names, cuts, earlier, last)
}

proof fn takes_one_more(
  codebase: Codebase,
  measure: Measure,
  names: [Text],
  cuts: [Step],
  earlier: [Step],
  last: Step,
) {
  require names.all_distinct(name => name) and last is :cut(_, _) and cuts == earlier + [last]
  claim taken_by(codebase, measure, names, cuts)
    == taken_by(codebase, measure, names, earlier)
      + if is_within(names, last) and not earlier.has(last) {
        measure.of(price_of(codebase, last))
      } else {
        0
      }

  if names.is_empty() { return }

  (row, column) = (names.find(last.ends().0) else 0, names.find(last.ends().1) else 0)
  cell_sums.differs_at(
    names.size,
    (from, to) => taken_at(codebase, measure, names, cuts, from, to),
    (from, to) => taken_at(codebase, measure, names, earlier, from, to),
    row,
    column,
  )
}

// Whether these cuts have each of a knot's links that points up, and if `is_exact`, no others.
spec fn cuts_upward(layout: Layout, row: Size, ranks: [Int], cuts: [Step], is_exact: Bool) -> Bool {
  (members, names) = (members_of(layout, row), names_of(layout, row))
  ranks.size == members.size and every a, from in members {
    every b, to in members {
      is_cut = cuts.has(:cut(names[a], names[b]))
      if layout.knots.links.has_link(from, to) {
        if ranks[a] <= ranks[b] { is_cut } else { not (is_cut and is_exact) }
      }
    }
  }
}

proof fn compares_cells(
  layout: Layout,
  row: Size,
  measure: Measure,
  ranks: [Int],
  cuts: [Step],
  is_exact: Bool,
) {
  require row < layout.knots.size() and cuts_upward(layout, row, ranks, cuts, is_exact)

  spec grid = grid_of(layout, row, measure)
  spec names = names_of(layout, row)
  spec recorded = layout.codebase
  claim ranking.upward_cost(grid, ranks) <= taken_by(recorded, measure, names, cuts)
  claim if is_exact {
    taken_by(recorded, measure, names, cuts) <= ranking.upward_cost(grid, ranks)
  }

  members = members_of(layout, row)
  prove every a, from in members {
    every b, to in members {
      recorded.count(names[a], names[b]) == recorded.counts[from][to]
        and ranking.weight_at(grid, a, b)
          == if a == b { 0 } else { measure.of(recorded.counts[from][to]) }
        and layout.knots.links.has_link(from, to) == (a != b and recorded.counts[from][to] > 0)
    }
  }

  prove grid.size == names.size
  cell_sums.is_at_most(
    names.size,
    (from, to) => ranking.upward_weight(grid, ranks, from, to),
    (from, to) => taken_at(recorded, measure, names, cuts, from, to),
  )
  if not is_exact { return }
  cell_sums.is_at_most(
    names.size,
    (from, to) => taken_at(recorded, measure, names, cuts, from, to),
    (from, to) => ranking.upward_weight(grid, ranks, from, to),
  )
}

spec fn reach_of(links: Network, row: Int) -> Int {
  range_list(0, links.size()).count(other => links.reaches(row, other))
}

proof fn reaches_fewer(links: Network, from: Int, to: Int) {
  require links.has_link(from, to) and not links.reaches(to, from)
  claim reach_of(links, to) < reach_of(links, from)

  network.reaches_itself(links, from)
  network.reaches_by_link(links, from, to)
  network.is_transitive(links)
  counts_fewer(
    range_list(0, links.size()),
    other => links.reaches(to, other),
    other => links.reaches(from, other),
    from,
  )
}

proof fn counts_fewer(items: [Int], is_few: fn(Int) -> Bool, is_many: fn(Int) -> Bool, at: Int) {
  require every item in items {
    if is_few(item) { is_many(item) }
  }

  claim items.count(is_few) <= items.count(is_many)
  claim if 0 <= at < items.size and is_many(items[at]) and not is_few(items[at]) {
    items.count(is_few) < items.count(is_many)
  }

  if not items.is_empty() { counts_fewer(items[1..], is_few, is_many, at - 1) }
}

proof fn untangling_gives_ranks(layout: Layout, row: Size, cuts: [Step]) {
  require row < layout.knots.size() and are_all_cuts(cuts) and untangles(layout, row, cuts)
  claim any ranks: ranking.Ranks { cuts_upward(layout, row, ranks.values, cuts, false) }

  steps.cuts_clear_cells(layout.codebase, cuts)
  (names, links) = (layout.codebase.names, Network.of(steps.after(layout.codebase, cuts)))
  members = members_of(layout, row)
  prove every from in members {
    every to in members {
      if layout.knots.links.has_link(from, to) and not cuts.has(:cut(names[from], names[to])) {
        reach_of(links, to) < reach_of(links, from)
      }
    }
  } by {
    prove links.has_link(from, to) and not is_on_cycle(links, from)
    reaches_fewer(links, from, to)
  }

  ranks = ranking.Ranks { values: members.map(member => reach_of(links, member)) }
  prove cuts_upward(layout, row, ranks.values, cuts, false)
}

proof fn names_are_members(layout: Layout, row: Size, listed: [Text]) {
  require row < layout.knots.size() and names_knot(layout, row, listed)

  spec names = names_of(layout, row)
  claim names.all_distinct(name => name) and names.size <= listed.size
  claim every name in listed { names.has(name) }

  prove names.all_distinct(name => name)
  pigeonhole(names, name => name, listed)
}

// The card's own figures are those of the layout's ranks.
proof fn card_costs(layout: Layout, row: Size, card: Advice) {
  require row < layout.knots.size() and names_knot(layout, row, card.members)
  require not has_pinned_loop(layout, row)
  require cuts_red_marks(layout, row, card.cut_steps())
  require every cut in card.cuts { is_priced(layout.codebase, card.members, cut) }

  spec ranks = ranks_among(members_of(layout, row), layout.ranks)
  claim card.cuts.sum(cut => cut.references)
    == ranking.upward_cost(grid_of(layout, row, :references), ranks)
  claim card.cuts.size == ranking.upward_cost(grid_of(layout, row, :links), ranks)

  (recorded, names, cuts) = (layout.codebase, names_of(layout, row), card.cut_steps())
  names_are_members(layout, row, card.members)
  red_marks_point_up(layout, row)
  pins_point_down(layout, row)
  prove cuts_upward(layout, row, ranks, cuts, true)
  prove every cut in cuts { is_within(names, cut) }
  prove every cut in cuts { price_of(recorded, cut) > 0 }
  prove price_by(recorded, :references, cuts) == card.cuts.sum(cut => cut.references)
  prove price_by(recorded, :links, cuts) == cuts.size
  compares_cells(layout, row, :references, ranks, cuts, true)
  compares_cells(layout, row, :links, ranks, cuts, true)
  cuts_take_their_price(recorded, :references, names, cuts)
  cuts_take_their_price(recorded, :links, names, cuts)
}

proof fn other_costs(layout: Layout, row: Size, ranks: [Int], cuts: [Step]) {
  require row < layout.knots.size()
    and are_all_cuts(cuts)
    and cuts_upward(layout, row, ranks, cuts, false)
  claim ranking.upward_cost(grid_of(layout, row, :references), ranks)
    <= cuts.sum(cut => price_of(layout.codebase, cut))
  claim ranking.upward_cost(grid_of(layout, row, :links), ranks) <= cuts.size

  (recorded, names) = (layout.codebase, names_of(layout, row))
  compares_cells(layout, row, :references, ranks, cuts, false)
  compares_cells(layout, row, :links, ranks, cuts, false)
  cuts_take_their_price(recorded, :references, names, cuts)
  cuts_take_their_price(recorded, :links, names, cuts)
}

// The cuts have all that points up, and no pinned link, so the pinned links point down.
proof fn ranks_spare_pins(layout: Layout, row: Size, ranks: [Int], cuts: [Step]) {
  require row < layout.knots.size()
  require cuts_no_pin(layout, cuts) and cuts_upward(layout, row, ranks, cuts, false)
  claim spare_pins(layout.pin_knots.links, members_of(layout, row), ranks)
}

proof fn no_cuts_cost_less(layout: Layout, row: Size, card: Advice) {
  require row < layout.knots.size() and names_knot(layout, row, card.members)
  require cuts_red_marks(layout, row, card.cut_steps()) and card.is_fewest_possible()
  require not has_pinned_loop(layout, row)
  require every cut in card.cuts { is_priced(layout.codebase, card.members, cut) }
  claim cant_be_beaten(layout, row, card)

  references = card.cuts.sum(cut => cut.references)
  names_are_members(layout, row, card.members)
  pins_point_down(layout, row)
  card_costs(layout, row, card)
  prove every other: List<Step> {
    if cuts_no_pin(layout, other) and untangles(layout, row, other) {
      price = other.sum(cut => price_of(layout.codebase, cut))
      references < price or (references == price and card.cuts.size <= other.size)
    }
  } by {
    untangling_gives_ranks(layout, row, other)
    prove every ranks: ranking.Ranks {
      if cuts_upward(layout, row, ranks.values, other, false) {
        price = other.sum(cut => price_of(layout.codebase, cut))
        references < price or (references == price and card.cuts.size <= other.size)
      }
    } by {
      ranks_spare_pins(layout, row, ranks.values, other)
      other_costs(layout, row, ranks.values, other)
    }
  }
}

proof fn no_single_cut_costs_less(layout: Layout, row: Size, card: Advice) {
  require row < layout.knots.size() and names_knot(layout, row, card.members)
  require cuts_red_marks(layout, row, card.cut_steps())
  require card.members.size <= codebase.max_rows
  require every cut in card.cuts { is_priced(layout.codebase, card.members, cut) }
  claim beats_single_cuts(layout, row, card)

  prove every single: Step {
    price = price_of(layout.codebase, single)
    if is_within(card.members, single)
        and price > 0
        and cuts_no_pin(layout, [single])
        and untangles(layout, row, [single]) {
      card.cuts.sum(cut => cut.references) <= price
    }
  } by {
    if has_pinned_loop(layout, row) {
      pinned_loop_stays(layout, row, [single])
    } else {
      names_are_members(layout, row, card.members)
      card_costs(layout, row, card)
      untangling_gives_ranks(layout, row, [single])
      prove every ranks: ranking.Ranks {
        if cuts_upward(layout, row, ranks.values, [single], false) {
          card.cuts.sum(cut => cut.references) <= price_of(layout.codebase, single)
        }
      } by {
        single_cut_costs(layout, row, ranks, single)
      }
    }
  }
}

proof fn single_cut_costs(layout: Layout, row: Size, other: ranking.Ranks, single: Step) {
  require row < layout.knots.size() and not has_pinned_loop(layout, row)

  spec members = members_of(layout, row)
  spec names = names_of(layout, row)
  spec grid = grid_of(layout, row, :references)

  require members.size <= codebase.max_rows
  require is_within(names, single) and price_of(layout.codebase, single) > 0
  require cuts_no_pin(layout, [single]) and cuts_upward(layout, row, other.values, [single], false)

  claim ranking.upward_cost(grid, ranks_among(members, layout.ranks))
    <= price_of(layout.codebase, single)

  pins_point_down(layout, row)
  ranks_spare_pins(layout, row, other.values, [single])
  (a, b) = (names.find(single.ends().0) else 0, names.find(single.ends().1) else 0)
  prove single == :cut(names[a], names[b])
  prove link_count(layout.codebase, members[a], members[b]) == price_of(layout.codebase, single)
  prove not layout.pin_knots.links.has_link(members[a], members[b])
  prove ranking.needs_only(grid, other.values, a, b)
}
