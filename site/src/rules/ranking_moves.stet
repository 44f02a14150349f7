// Small changes that each make an order cheaper. None of them turns a pinned link upward.
part of ranking

// Makes moves until it can't. Each lowers the cost, so this ends.
fn make_moves(weights: [List<Int>], pins: [List<Size>], edit order: List<Size>) {
  claim is_permutation(order, old order)

  var pinned_by = List.filled(weights.size, List<Size>())
  for from, targets in pins {
    for to in targets { pinned_by[to].push(from) }
  }

  loop {
    // Every move only reorders the members.
    invariant is_permutation(order, old order)

    var has_moved = false
    for member in 0..weights.size {
      if move_to_best_place(weights, pins, edit order, member) { has_moved = true }
    }

    // The slower moves wait until the quick one has nothing left to do.
    if has_moved { continue }
    for start in 0..order.size {
      if swap_best_stretches(weights, pinned_by, edit order[start..]) { has_moved = true }
    }

    if not has_moved and not drop_needless_cuts(weights, edit order) { return }
  }
}

// Returns false if the member was already as well placed as it could be.
fn move_to_best_place(
  weights: [List<Int>],
  pins: [List<Size>],
  edit order: List<Size>,
  member: Size,
) -> Bool {
  claim is_permutation(order, old order)

  was_at = order.find(member) else panic("the order has every member")
  order.remove(was_at)

  // The costs are compared with that of putting it first.
  var costs: List<Int> = [0]
  for at, other in order {
    costs.push(costs[at] + weights[other][member] - weights[member][other])
  }

  earliest = (order.find_last_where(other => pins[member].has(other)) else -1) + 1
  latest = order.find_where(other => pins[other].has(member)) else order.size
  best = earliest + (costs[earliest..latest + 1].find_min_by(cost => cost) else panic("it fitted"))
  is_better = costs[best] < costs[was_at]
  order.insert(if is_better { best } else { was_at }, member)
  is_better
}

// Swaps the first members with the ones that follow them, if some such swap saves anything. That
// turns a ring to its weakest link, which moving one member at a time can't do.
fn swap_best_stretches(weights: [List<Int>], pinned_by: [List<Size>], edit order: [Size]) -> Bool {
  claim is_permutation(order, old order)

  // `savings[at]` is what's saved when the member there goes ahead of the whole first stretch. A
  // member that has a pinned link into that stretch is held behind it.
  var savings = List.filled(order.size, 0), is_held = List.filled(weights.size, false)
  var best_saving = 0, best_middle = 0, best_end = 0
  for middle in 1..order.size {
    joined = order[middle - 1]
    for user in pinned_by[joined] { is_held[user] = true }
    var saving = 0, can_swap = true
    for at in middle..order.size {
      savings[at] += weights[joined][order[at]] - weights[order[at]][joined]
      saving += savings[at]
      if is_held[order[at]] { can_swap = false }
      if can_swap and saving > best_saving {
        (best_saving, best_middle, best_end) = (saving, middle, at + 1)
      }
    }
  }

  order[..best_end].rotate_left(best_middle)
  best_saving > 0
}

// A cut is needless if putting it back would close no cycle. Returns whether there were any. No
// link that pointed down is turned upward.
fn drop_needless_cuts(weights: [List<Int>], edit order: List<Size>) -> Bool {
  claim is_permutation(order, old order)

  var has_dropped = false
  for late in 0..order.size {
    for early in reverse 0..late {
      if weights[order[early]][order[late]] == 0 { continue }
      needed = needed_by_last(weights, order[early..late + 1]) else continue
      order[early..late + 1].sort_by(member => not needed.has(member))
      has_dropped = true
    }
  }

  has_dropped
}

// The members of a stretch that its last one reaches by links that aren't cut. It's none if the
// first is among them.
fn needed_by_last(weights: [List<Int>], stretch: [Size]) -> List<Size>? {
  var needed: List<Size> = [stretch[stretch.size - 1]]
  for member in reverse stretch[..stretch.size - 1] {
    if not needed.any(user => weights[user][member] > 0) { continue }
    if member == stretch[0] or weights[member][stretch[0]] > 0 { return none }
    needed.push(member)
  }

  needed
}
