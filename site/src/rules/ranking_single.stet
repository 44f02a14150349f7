// Looks for one link that every loop passes through. The order that cuts only that link can be far
// from any that small moves lead to.
part of ranking

// Whether every link but this one goes to a lower rank.
pub spec fn needs_only(weights: [List<Int>], ranks: [Int], from: Int, to: Int) -> Bool {
  every a in 0..weights.size {
    every b in 0..weights.size {
      (a == from and b == to) or upward_weight(weights, ranks, a, b) == 0
    }
  }
}

// Whether a link isn't pinned, and is the only one that some ranks need to cut.
pub spec fn is_single_cut(weights: [List<Int>], pins: [List<Size>], from: Size, to: Size) -> Bool {
  from != to
    and from < pins.size
    and weight_at(weights, from, to) > 0
    and not pins[from].has(to)
    and any other: Ranks {
      spares(pins, other.values) and needs_only(weights, other.values, from, to)
    }
}

pub spec fn beat_single_cuts(weights: [List<Int>], pins: [List<Size>], ranks: [Int]) -> Bool {
  opaque
  every from in 0..weights.size {
    every to in 0..weights.size {
      if is_single_cut(weights, pins, from, to) { upward_cost(weights, ranks) <= weights[from][to] }
    }
  }
}

// Takes the order that cuts just the cheapest such link, if that costs less.
fn try_single_cuts(weights: [List<Int>], pins: [List<Size>], edit order: List<Size>) {
  require pins.size == weights.size
  proved require is_order_of(order, weights.size)
  claim is_order_of(order, weights.size)
  claim if are_weights(weights) { beat_single_cuts(weights, pins, ranks_in(order)) }

  uses = uses_in(weights)
  var cost = cost_of(weights, order)
  for from, targets in uses {
    invariant if are_weights(weights) {
      upward_cost(weights, ranks_in(order)) <= cost and every a in 0..from {
        every b in uses[a] {
          not is_single_cut(weights, pins, a, b) or cost <= weights[a][b]
        }
      }
    }

    spec before = cost
    for at, to in targets {
      invariant is_order_of(order, weights.size) and cost <= before
      invariant if are_weights(weights) {
        upward_cost(weights, ranks_in(order)) <= cost and every b in targets[..at] {
          not is_single_cut(weights, pins, from, b) or cost <= weights[from][b]
        }
      }

      if weights[from][to] >= cost or pins[from].has(to) { continue }
      levels = levels_without(weights, uses, from, to) else continue
      order.sort_by(member => levels[member])
      cost = weights[from][to]
      prove if are_weights(weights) { upward_cost(weights, ranks_in(order)) <= cost } by {
        sorting_keeps_links_down(weights, levels, order, from, to)
        costs_one_link(weights, ranks_in(order), from, to)
      }
    }
  }
}

fn cost_of(weights: [List<Int>], order: [Size]) -> Int {
  proved require is_order_of(order, weights.size)
  claim if are_weights(weights) { result == upward_cost(weights, ranks_in(order)) }

  ranks = List.filled_by(order.size, member => order.find(member) else panic("it has no place"))
  members = List.filled_by(order.size, member => Int(member))
  prove members == range_list(0, weights.size)
  prove every member in members { ranks[member] == ranks_in(order)[member] }
  members.sum(from => members.sum(to => {
    if from != to and ranks[from] <= ranks[to] { weights[from][to] } else { 0 }
  }))
}

spec fn are_uses_in(weights: [List<Int>], uses: [List<Size>]) -> Bool {
  uses.size == weights.size and every from, targets in uses {
    every to: Size {
      targets.has(to) == (to < weights.size and to != from and weight_at(weights, from, to) > 0)
    }
  }
}

fn uses_in(weights: [List<Int>]) -> List<List<Size>> {
  claim are_uses_in(weights, result)

  members = List.filled_by(weights.size, member => Size(member))
  members.map(from => members.filter(to => to != from and weights[from][to] > 0))
}

// Gives each member a level above all that it uses, apart from one link. It's none if there's a
// loop without that link.
fn levels_without(weights: [List<Int>], uses: [List<Size>], from: Size, to: Size) -> List<Int>? {
  proved require are_uses_in(weights, uses)
  claim if result is some(levels) { levels.size == weights.size }
  claim if are_weights(weights) {
    if result is some(levels) {
      needs_only(weights, levels, from, to)
    } else {
      every other: Ranks { not needs_only(weights, other.values, from, to) }
    }
  }

  // A member's level is 0 until all that it uses have theirs.
  var levels = List.filled(uses.size, 0), highest = 0
  loop {
    invariant are_levels_so_far(uses, levels, highest, from, to)

    before = highest
    for member, targets in uses {
      invariant highest > before
        or every a in 0..member { levels[a] > 0 or waits(uses, levels, a, from, to) }

      if levels[member] == 0
          and targets.all(used => levels[used] > 0 or (member == from and used == to)) {
        highest += 1
        levels[member] = highest
      }
    }

    if highest == before { break }
  }

  if not levels.has(0) { return levels }
  prove every other: Ranks {
    if are_weights(weights) { not needs_only(weights, other.values, from, to) }
  } by {
    lowest_cant_wait(weights, uses, levels, other.values, from, to)
  }

  none
}

spec fn are_levels_so_far(
  uses: [List<Size>],
  levels: [Int],
  highest: Int,
  from: Int,
  to: Int,
) -> Bool {
  highest >= 0 and levels.size == uses.size and every a, level in levels {
    0 <= level <= highest
      and (level == 0 or every b in uses[a] {
        (a == from and b == to) or 0 < (levels.get(b) else 0) < level
      })
  }
}

// Whether a member uses one that has no level, by some link other than this one.
spec fn waits(uses: [List<Size>], levels: [Int], member: Int, from: Int, to: Int) -> Bool {
  0 <= member < uses.size and any used in uses[member] {
    levels.get(used) == 0 and not (member == from and used == to)
  }
}

// Of the members that wait for each other, the one with the lowest rank has a link that points up.
proof fn lowest_cant_wait(
  weights: [List<Int>],
  uses: [List<Size>],
  levels: [Int],
  ranks: [Int],
  from: Int,
  to: Int,
) {
  require are_uses_in(weights, uses) and levels.size == uses.size and levels.has(0)
  require every a, level in levels { level != 0 or waits(uses, levels, a, from, to) }
  claim not needs_only(weights, ranks, from, to)

  has_lowest(levels, ranks, levels.size)
}

// Whether a member has no level, and no other such member before `end` has a lower rank.
spec fn is_lowest(levels: [Int], ranks: [Int], end: Int, member: Int) -> Bool {
  levels.get(member) == 0 and every other in 0..end {
    if levels.get(other) == 0 { (ranks.get(member) else 0) <= (ranks.get(other) else 0) }
  }
}

proof fn has_lowest(levels: [Int], ranks: [Int], end: Int) {
  require 0 <= end <= levels.size
  claim (every member in 0..end { levels[member] != 0 })
    or any member in 0..end { is_lowest(levels, ranks, end, member) }

  if end > 0 { has_lowest(levels, ranks, end - 1) }
}

proof fn sorting_keeps_links_down(
  weights: [List<Int>],
  levels: [Int],
  order: [Size],
  from: Int,
  to: Int,
) {
  require is_order_of(order, weights.size) and levels.size == weights.size
  require needs_only(weights, levels, from, to)
  require every late in 0..order.size {
    every early in 0..late { levels[order[early]] <= levels[order[late]] }
  }

  claim needs_only(weights, ranks_in(order), from, to)
}

proof fn costs_one_link(weights: [List<Int>], ranks: [Int], from: Size, to: Size) {
  require are_weights(weights) and from < weights.size and to < weights.size
  require needs_only(weights, ranks, from, to)
  claim upward_cost(weights, ranks) <= weights[from][to]

  cell_sums.differs_at(
    weights.size,
    (a, b) => upward_weight(weights, ranks, a, b),
    (_, _) => 0,
    from,
    to,
  )
}

proof fn cheapest_beats_single_cuts(weights: [List<Int>], pins: [List<Size>], ranks: [Int]) {
  require are_weights(weights) and is_cheapest_sparing(weights, pins, ranks)
  claim beat_single_cuts(weights, pins, ranks)

  prove every from in 0..weights.size {
    every to in 0..weights.size {
      every other: Ranks {
        if spares(pins, other.values) and needs_only(weights, other.values, from, to) {
          upward_cost(weights, ranks) <= weights[from][to]
        }
      }
    }
  } by {
    costs_one_link(weights, other.values, from, to)
  }
}
