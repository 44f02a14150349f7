// Why trying each link in turn misses none that would untangle a knot alone. If the members can't
// all be given levels without it, then under any ranks, one of those left over has a link pointing
// up.
part of ranking

spec fn are_uses_in(weights: [List<Int>], uses: [List<Size>]) -> Bool {
  uses.size == weights.size and every from, targets in uses {
    every to: Size {
      targets.has(to) == (to < weights.size and to != from and weight_at(weights, from, to) > 0)
    }
  }
}

spec fn are_levels_so_far(
  uses: [List<Size>],
  levels: [Int],
  highest: Int,
  from: Int,
  to: Int,
) -> Bool {
  highest >= 0 and levels.size == uses.size and every a, level in levels {
    0 <= level <= highest
      and (level == 0 or every b in uses[a] {
        (a == from and b == to) or 0 < (levels.get(b) else 0) < level
      })
  }
}

// Whether a member uses one that has no level, by some link other than this one.
spec fn waits(uses: [List<Size>], levels: [Int], member: Int, from: Int, to: Int) -> Bool {
  0 <= member < uses.size and any used in uses[member] {
    levels.get(used) == 0 and not (member == from and used == to)
  }
}

// Of the members that wait for each other, the one with the lowest rank has a link that points up.
proof fn lowest_cant_wait(
  weights: [List<Int>],
  uses: [List<Size>],
  levels: [Int],
  ranks: [Int],
  from: Int,
  to: Int,
) {
  require are_uses_in(weights, uses) and levels.size == uses.size and levels.has(0)
  require every a, level in levels { level != 0 or waits(uses, levels, a, from, to) }
  claim not needs_only(weights, ranks, from, to)

  has_lowest(levels, ranks, levels.size)
}

// Whether a member has no level, and no other such member before `end` has a lower rank.
spec fn is_lowest(levels: [Int], ranks: [Int], end: Int, member: Int) -> Bool {
  levels.get(member) == 0 and every other in 0..end {
    if levels.get(other) == 0 { (ranks.get(member) else 0) <= (ranks.get(other) else 0) }
  }
}

proof fn has_lowest(levels: [Int], ranks: [Int], end: Int) {
  require 0 <= end <= levels.size
  claim (every member in 0..end { levels[member] != 0 })
    or any member in 0..end { is_lowest(levels, ranks, end, member) }

  if end > 0 { has_lowest(levels, ranks, end - 1) }
}

proof fn sorting_keeps_links_down(
  weights: [List<Int>],
  levels: [Int],
  order: [Size],
  from: Int,
  to: Int,
) {
  require is_order_of(order, weights.size) and levels.size == weights.size
  require needs_only(weights, levels, from, to)
  require every late in 0..order.size {
    every early in 0..late { levels[order[early]] <= levels[order[late]] }
  }

  claim needs_only(weights, ranks_in(order), from, to)
}

proof fn costs_one_link(weights: [List<Int>], ranks: [Int], from: Size, to: Size) {
  require are_weights(weights) and from < weights.size and to < weights.size
  require needs_only(weights, ranks, from, to)
  claim upward_cost(weights, ranks) <= weights[from][to]

  cell_sums.differs_at(
    weights.size,
    (a, b) => upward_weight(weights, ranks, a, b),
    (_, _) => 0,
    from,
    to,
  )
}

proof fn cheapest_is_no_heavier(weights: [List<Int>], pins: [List<Size>], ranks: [Int]) {
  require are_weights(weights) and is_cheapest_sparing(weights, pins, ranks)
  claim no_single_cut_is_lighter(weights, pins, ranks)

  prove every from in 0..weights.size {
    every to in 0..weights.size {
      every other: Ranks {
        if spares(pins, other.values) and needs_only(weights, other.values, from, to) {
          upward_cost(weights, ranks) <= weights[from][to]
        }
      }
    }
  } by {
    costs_one_link(weights, other.values, from, to)
  }
}
