// Looks for one link that every loop passes through. The order that cuts only that link can be far
// from any that small moves lead to.
part of ranking

// Takes the order that cuts just the cheapest such link, if that costs less.
fn try_single_cuts(weights: [List<Int>], pins: [List<Size>], edit order: List<Size>) {
  require pins.size == weights.size
  proved require is_order_of(order, weights.size)
  claim is_order_of(order, weights.size)
  claim if are_weights(weights) { no_single_cut_is_lighter(weights, pins, ranks_in(order)) }

  uses = uses_in(weights)
  var cost = cost_of(weights, order)
  for from, targets in uses {
    invariant if are_weights(weights) {
      upward_cost(weights, ranks_in(order)) <= cost and every a in 0..from {
        every b in uses[a] {
          not is_single_cut(weights, pins, a, b) or cost <= weights[a][b]
        }
      }
    }

    spec before = cost
    for at, to in targets {
      invariant is_order_of(order, weights.size) and cost <= before
      invariant if are_weights(weights) {
        upward_cost(weights, ranks_in(order)) <= cost and every b in targets[..at] {
          not is_single_cut(weights, pins, from, b) or cost <= weights[from][b]
        }
      }

      if weights[from][to] >= cost or pins[from].has(to) { continue }
      levels = levels_without(weights, uses, from, to) else continue
      order.sort_by(member => levels[member])
      cost = weights[from][to]
      prove if are_weights(weights) { upward_cost(weights, ranks_in(order)) <= cost } by {
        sorting_keeps_links_down(weights, levels, order, from, to)
        costs_one_link(weights, ranks_in(order), from, to)
      }
    }
  }
}

fn cost_of(weights: [List<Int>], order: [Size]) -> Int {
  proved require is_order_of(order, weights.size)
  claim if are_weights(weights) { result == upward_cost(weights, ranks_in(order)) }

  ranks = List.filled_by(order.size, member => order.find(member) else panic("it has no place"))
  members = List.filled_by(order.size, member => Int(member))
  prove members == range_list(0, weights.size)
  prove every member in members { ranks[member] == ranks_in(order)[member] }
  members.sum(from => members.sum(to => {
    if from != to and ranks[from] <= ranks[to] { weights[from][to] } else { 0 }
  }))
}

fn uses_in(weights: [List<Int>]) -> List<List<Size>> {
  claim are_uses_in(weights, result)

  members = List.filled_by(weights.size, member => Size(member))
  members.map(from => members.filter(to => to != from and weights[from][to] > 0))
}

// Gives each member a level above all that it uses, apart from one link. It's none if there's a
// loop without that link.
fn levels_without(weights: [List<Int>], uses: [List<Size>], from: Size, to: Size) -> List<Int>? {
  proved require are_uses_in(weights, uses)
  claim if result is some(levels) { levels.size == weights.size }
  claim if are_weights(weights) {
    if result is some(levels) {
      needs_only(weights, levels, from, to)
    } else {
      every other: Ranks { not needs_only(weights, other.values, from, to) }
    }
  }

  // A member's level is 0 until all that it uses have theirs.
  var levels = List.filled(uses.size, 0), highest = 0
  loop {
    invariant are_levels_so_far(uses, levels, highest, from, to)

    before = highest
    for member, targets in uses {
      invariant highest > before
        or every a in 0..member { levels[a] > 0 or waits(uses, levels, a, from, to) }

      if levels[member] == 0
          and targets.all(used => levels[used] > 0 or (member == from and used == to)) {
        highest += 1
        levels[member] = highest
      }
    }

    if highest == before { break }
  }

  if not levels.has(0) { return levels }
  prove every other: Ranks {
    if are_weights(weights) { not needs_only(weights, other.values, from, to) }
  } by {
    lowest_cant_wait(weights, uses, levels, other.values, from, to)
  }

  none
}
