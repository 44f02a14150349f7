// What the claims mean by an order, its cost, and the cheapest.
part of ranking

// Whether a list has each member exactly once.
pub spec fn is_order_of(order: [Size], size: Int) -> Bool {
  order.size == size
    and (every member in order { member < size })
    and (every member in 0..size { order.has(member) })
    and every late in 0..size {
      every early in 0..late { order[early] != order[late] }
    }
}

// Each member's place in an order.
pub spec fn ranks_in(order: [Size]) -> List<Int> {
  range_list(0, order.size).map(member => order.find_where(other => other == member) else 0)
}

// A rank for each member. They may tie, and needn't be next to each other.
pub spec data Ranks { values: List<Int> }

pub spec fn weight_at(weights: [List<Int>], from: Int, to: Int) -> Int {
  weights.get(from)?.get(to) else 0
}

// The weight of a link if it has to be cut, because it doesn't go to a lower rank.
pub spec fn upward_weight(weights: [List<Int>], ranks: [Int], from: Int, to: Int) -> Int {
  if from != to and (ranks.get(from) else 0) <= (ranks.get(to) else 0) {
    weight_at(weights, from, to)
  } else {
    0
  }
}

pub spec fn upward_cost(weights: [List<Int>], ranks: [Int]) -> Int {
  cell_sums.total(weights.size, (from, to) => upward_weight(weights, ranks, from, to))
}

pub spec fn are_weights(weights: [List<Int>]) -> Bool {
  every row in weights {
    row.size == weights.size and every weight in row { weight >= 0 }
  }
}

pub spec fn is_cheapest(weights: [List<Int>], ranks: [Int]) -> Bool {
  opaque
  every other: Ranks {
    upward_cost(weights, ranks) <= upward_cost(weights, other.values)
  }
}

// Whether each pinned link goes to a lower rank, so that none has to be cut. Here and in the other
// rules, to spare the pins is to cut none of them.
pub spec fn spares(pins: [List<Size>], ranks: [Int]) -> Bool {
  every from, targets in pins {
    every to in targets { (ranks.get(to) else 0) < (ranks.get(from) else 0) }
  }
}

pub spec fn is_cheapest_sparing(weights: [List<Int>], pins: [List<Size>], ranks: [Int]) -> Bool {
  opaque
  every other: Ranks {
    if spares(pins, other.values) {
      upward_cost(weights, ranks) <= upward_cost(weights, other.values)
    }
  }
}

// Whether every link but this one goes to a lower rank.
pub spec fn needs_only(weights: [List<Int>], ranks: [Int], from: Int, to: Int) -> Bool {
  every a in 0..weights.size {
    every b in 0..weights.size {
      (a == from and b == to) or upward_weight(weights, ranks, a, b) == 0
    }
  }
}

// Whether a link isn't pinned, and is the only one that some ranks need to cut.
pub spec fn is_single_cut(weights: [List<Int>], pins: [List<Size>], from: Size, to: Size) -> Bool {
  from != to
    and from < pins.size
    and weight_at(weights, from, to) > 0
    and not pins[from].has(to)
    and any other: Ranks {
      spares(pins, other.values) and needs_only(weights, other.values, from, to)
    }
}

// Whether these ranks cost no more than any such link weighs.
pub spec fn no_single_cut_is_lighter(
  weights: [List<Int>],
  pins: [List<Size>],
  ranks: [Int],
) -> Bool {
  opaque
  every from in 0..weights.size {
    every to in 0..weights.size {
      if is_single_cut(weights, pins, from, to) { upward_cost(weights, ranks) <= weights[from][to] }
    }
  }
}
