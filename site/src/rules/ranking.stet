// Searches for the order of a knot's members in which the fewest references point to a later one.
// Those are the references to cut. Nothing here has to be proved, since any order at all gives
// cuts that untangle the knot, and a poor one only makes them dearer.

// The exact search doubles its time with each member, so a larger knot gets a good guess instead.
pub const max_exact_size = 14

// `weights[a][b]` is the cost of cutting the link from `a` to `b`, or 0 if there isn't one.
pub fn cheapest_order(weights: [List<Int>]) -> List<Size> {
  if weights.size <= max_exact_size { exact_order(weights) } else { guessed_order(weights) }
}

// For each set of members, finds the cheapest way to put that set first. A set is a bit mask.
fn exact_order(weights: [List<Int>]) -> List<Size> {
  everyone = (1 << weights.size) - 1
  var costs = List.filled(everyone + 1, 0), lasts = List.filled(everyone + 1, Size(0))
  for set in 1..=everyone {
    var best: Int? = none
    for last in 0..weights.size {
      if not is_in(set, last) { continue }
      rest = set - (1 << last)
      cost = costs[rest] + weight_into(weights, rest, last)
      if best is some(cheapest) and cheapest < cost { continue }
      (best, costs[set], lasts[set]) = (cost, cost, last)
    }
  }

  var order = List<Size>(), left = everyone
  while left > 0 {
    order.push(lasts[left])
    left -= 1 << lasts[left]
  }

  order.reversed()
}

fn is_in(set: Int, member: Size) -> Bool { (set >> member) & 1 == 1 }

fn weight_into(weights: [List<Int>], set: Int, target: Size) -> Int {
  var weight = 0
  for member, row in weights {
    if is_in(set, member) { weight += row[target] }
  }

  weight
}

// Begins with the most used members, and improves on that until it can't. Each move lowers the
// cost, so this ends.
fn guessed_order(weights: [List<Int>]) -> List<Size> {
  var order = List.filled_by(weights.size, member => Size(member))
  order.sort_by(member => weights[member].sum() - weights.sum(row => row[member]))
  loop {
    var has_moved = false
    for member in 0..weights.size {
      if move_to_best_place(weights, edit order, member) { has_moved = true }
    }

    // The slower moves wait until the quick one has nothing left to do.
    if has_moved { continue }
    for start in 0..order.size {
      if swap_best_stretches(weights, edit order[start..]) { has_moved = true }
    }

    if not has_moved and not spare_needless_cuts(weights, edit order) { return order }
  }
}

// Returns false if the member was already as well placed as it could be.
fn move_to_best_place(weights: [List<Int>], edit order: List<Size>, member: Size) -> Bool {
  was_at = order.find(member) else panic("the order has every member")
  order.remove(was_at)

  // The costs are compared with that of putting it first.
  var costs: List<Int> = [0]
  for at, other in order {
    costs.push(costs[at] + weights[other][member] - weights[member][other])
  }

  best = costs.find_min_by(cost => cost) else was_at
  is_better = costs[best] < costs[was_at]
  order.insert(if is_better { best } else { was_at }, member)
  is_better
}

// Swaps the first members with the ones that follow them, if some such swap saves anything. That
// turns a ring to its weakest link, which moving one member at a time can't do.
fn swap_best_stretches(weights: [List<Int>], edit order: [Size]) -> Bool {
  // `savings[at]` is what's saved when the member there goes ahead of the whole first stretch.
  var savings = List.filled(order.size, 0)
  var best_saving = 0, best_middle = 0, best_end = 0
  for middle in 1..order.size {
    joined = order[middle - 1]
    var saving = 0
    for at in middle..order.size {
      savings[at] += weights[joined][order[at]] - weights[order[at]][joined]
      saving += savings[at]
      if saving > best_saving {
        (best_saving, best_middle, best_end) = (saving, middle, at + 1)
      }
    }
  }

  order[..best_end].rotate_left(best_middle)
  best_saving > 0
}

// A cut is needless if putting it back would close no cycle. Returns whether there were any.
fn spare_needless_cuts(weights: [List<Int>], edit order: List<Size>) -> Bool {
  var has_spared = false
  for late in 0..order.size {
    for early in reverse 0..late {
      if weights[order[early]][order[late]] == 0 { continue }
      needed = needed_by_last(weights, order[early..late + 1]) else continue
      order[early..late + 1].sort_by(member => not needed.has(member))
      has_spared = true
    }
  }

  has_spared
}

// The members of a stretch that its last one reaches by links that aren't cut. It's none if the
// first is among them.
fn needed_by_last(weights: [List<Int>], stretch: [Size]) -> List<Size>? {
  var needed: List<Size> = [stretch[stretch.size - 1]]
  for member in reverse stretch[..stretch.size - 1] {
    if not needed.any(user => weights[user][member] > 0) { continue }
    if member == stretch[0] or weights[member][stretch[0]] > 0 { return none }
    needed.push(member)
  }

  needed
}
