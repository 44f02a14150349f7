// Searches for the order of a knot's members in which the fewest references point to a later one.
// Those are the references to cut. Any order at all gives cuts that untangle the knot, and a poor
// one only makes them dearer.
import ./cell_sums
import ./codebase

part ranking_lemmas
part ranking_single
part ranking_wide

// The exact search doubles its time with each member, so a larger knot gets a good guess instead.
pub const max_exact_size = 14

// Whether a list has each member exactly once.
pub spec fn is_order_of(order: [Size], size: Int) -> Bool {
  order.size == size
    and (every member in order { member < size })
    and (every member in 0..size { order.has(member) })
    and every late in 0..size {
      every early in 0..late { order[early] != order[late] }
    }
}

// Each member's place in an order.
pub spec fn ranks_in(order: [Size]) -> List<Int> {
  range_list(0, order.size).map(member => order.find_where(other => other == member) else 0)
}

// A rank for each member. They may tie, and needn't be next to each other.
pub spec data Ranks { values: List<Int> }

pub spec fn weight_at(weights: [List<Int>], from: Int, to: Int) -> Int {
  weights.get(from)?.get(to) else 0
}

// The weight of a link if it has to be cut, because it doesn't go to a lower rank.
pub spec fn upward_weight(weights: [List<Int>], ranks: [Int], from: Int, to: Int) -> Int {
  if from != to and (ranks.get(from) else 0) <= (ranks.get(to) else 0) {
    weight_at(weights, from, to)
  } else {
    0
  }
}

pub spec fn upward_cost(weights: [List<Int>], ranks: [Int]) -> Int {
  cell_sums.total(weights.size, (from, to) => upward_weight(weights, ranks, from, to))
}

pub spec fn are_weights(weights: [List<Int>]) -> Bool {
  every row in weights {
    row.size == weights.size and every weight in row { weight >= 0 }
  }
}

pub spec fn is_cheapest(weights: [List<Int>], ranks: [Int]) -> Bool {
  opaque
  every other: Ranks {
    upward_cost(weights, ranks) <= upward_cost(weights, other.values)
  }
}

// Whether each pinned link goes to a lower rank, so that none has to be cut.
pub spec fn spares(pins: [List<Size>], ranks: [Int]) -> Bool {
  every from, targets in pins {
    every to in targets { (ranks.get(to) else 0) < (ranks.get(from) else 0) }
  }
}

pub spec fn is_cheapest_sparing(weights: [List<Int>], pins: [List<Size>], ranks: [Int]) -> Bool {
  opaque
  every other: Ranks {
    if spares(pins, other.values) {
      upward_cost(weights, ranks) <= upward_cost(weights, other.values)
    }
  }
}

// `weights[a][b]` is the cost of cutting the link from `a` to `b`, or 0 if there isn't one.
// `pins[a]` has the members to which `a`'s link can't be cut. Those links mustn't form a loop.
pub fn cheapest_order(weights: [List<Int>], pins: [List<Size>]) -> List<Size> {
  require pins.size == weights.size
  claim is_order_of(result, weights.size)
  claim spares(pins, ranks_in(result))
  claim if are_weights(weights) and weights.size <= max_exact_size {
    is_cheapest_sparing(weights, pins, ranks_in(result))
  }

  claim if are_weights(weights) and weights.size <= codebase.max_rows {
    beat_single_cuts(weights, pins, ranks_in(result))
  }

  order = if weights.size <= max_exact_size {
    exact_order(with_heavy_pins(weights, pins))
  } else {
    guessed_order(weights, pins)
  }

  if not follows_pins(pins, order) { panic("the search would cut a pinned link") }
  prove if are_weights(weights) and weights.size <= max_exact_size {
    is_cheapest_sparing(weights, pins, ranks_in(order))
  } by {
    heavy_pins_cost_nothing(weights, pins, with_heavy_pins(weights, pins), ranks_in(order))
  }

  prove if are_weights(weights) and weights.size <= max_exact_size {
    beat_single_cuts(weights, pins, ranks_in(order))
  } by {
    cheapest_beats_single_cuts(weights, pins, ranks_in(order))
  }

  order
}

// Like `cheapest_order`, for pins that form loops. The members of a loop have the same label. No
// cut can part them, so they stay together and are placed as if they were one.
pub fn order_with_loops(weights: [List<Int>], pins: [List<Size>], labels: [Size]) -> List<Size> {
  claim is_order_of(result, weights.size)

  distinct = Set.of(labels).keys()
  groups = labels.map(label => Size(distinct.find(label) else panic("every label is listed")))
  var group_weights = List.filled(distinct.size, List.filled(distinct.size, 0))
  var group_pins = List.filled(distinct.size, List<Size>())
  for from, group in groups {
    for to, other in groups {
      if group == other { continue }
      group_weights[group][other] += weights[from][to]
      if pins[from].has(to) and not group_pins[group].has(other) { group_pins[group].push(other) }
    }
  }

  group_order = cheapest_order(group_weights, group_pins)
  var order = List.filled_by(weights.size, member => Size(member))
  order.sort_by(member => group_order.find(groups[member]) else panic("every group has a place"))
  order
}

// Whether each member comes after all that it has a pinned link to.
fn follows_pins(pins: [List<Size>], order: [Size]) -> Bool {
  claim if result and is_order_of(order, pins.size) { spares(pins, ranks_in(order)) }

  for at, member in order {
    if not pins[member].all(to => order[..at].has(to)) { return false }
  }

  prove if is_order_of(order, pins.size) {
    every at, member in order { ranks_in(order)[member] == at }
  }

  true
}

// Makes each pinned link cost more to cut than all the others together.
fn with_heavy_pins(weights: [List<Int>], pins: [List<Size>]) -> List<List<Int>> {
  require pins.size == weights.size
  claim result.size == weights.size
  claim if are_weights(weights) {
    are_weights(result) and differ_only_at(pins, weights, result)
  }

  heavy = weights.sum(row => row.sum()) + 1
  List.filled_by(weights.size, from => List.filled_by(weights.size, to => {
    if pins[from].has(to) { heavy } else { weights[from][to] }
  }))
}

// For each set of members, finds the cheapest way to put that set first. A set is a bit mask.
fn exact_order(weights: [List<Int>]) -> List<Size> {
  require weights.size <= max_exact_size
  claim is_order_of(result, weights.size)
  claim if are_weights(weights) { is_cheapest(weights, ranks_in(result)) }

  everyone = (1 << weights.size) - 1
  var costs = List.filled(everyone + 1, 0), lasts = List.filled(everyone + 1, Size(0))
  for set in 1..everyone + 1 {
    // The table is right for every smaller set.
    invariant are_members(lasts, weights.size, set) and is_filled(weights, costs, lasts, set)

    var best: Int? = none
    proof has_a_member(set, weights.size)
    for last in 0..weights.size {
      invariant if best is some(cheapest) {
        cheapest == costs[set]
          and lasts[set] < weights.size
          and has_member(set, lasts[set])
          and is_best(weights, costs, lasts[set], set, last)
      } else {
        every member in 0..last { not has_member(set, member) }
      }

      if not is_in(set, last) { continue }
      rest = set - (1 << last)
      cost = costs[rest] + weight_into(weights, rest, last)
      if best is some(cheapest) and cheapest < cost { continue }
      (best, costs[set], lasts[set]) = (cost, cost, last)
    }
  }

  var order = List<Size>(), left = everyone
  while left > 0 {
    invariant unwound(lasts, everyone) == unwound(lasts, left) + order.reversed()

    order.push(lasts[left])
    left -= 1 << lasts[left]
  }

  proof unwinds_to_order(lasts, weights.size)
  prove if are_weights(weights) { is_cheapest(weights, ranks_in(unwound(lasts, everyone))) } by {
    unwinds_to_cheapest(weights, costs, lasts)
  }

  order.reversed()
}

fn is_in(set: Int, member: Size) -> Bool {
  claim result == has_member(set, member)

  (set >> member) & 1 == 1
}

fn weight_into(weights: [List<Int>], set: Int, target: Size) -> Int {
  claim result == inflow(weights, set, target)

  var weight = 0
  for member, row in weights {
    if is_in(set, member) { weight += row[target] }
  }

  weight
}

// Begins with the most used members, and improves on that. The pins only come in if that order
// would cut one, so pinning a link that wasn't suggested doesn't set off a different search.
fn guessed_order(weights: [List<Int>], pins: [List<Size>]) -> List<Size> {
  require pins.size == weights.size
  claim is_order_of(result, weights.size)
  claim if are_weights(weights) and weights.size <= codebase.max_rows {
    beat_single_cuts(weights, pins, ranks_in(result))
  }

  var order = List.filled_by(weights.size, member => Size(member))
  order.sort_by(member => weights[member].sum() - weights.sum(row => row[member]))
  improve(weights, List.filled(weights.size, List<Size>()), edit order)
  if not follows_pins(pins, order) {
    wait_for_pins(pins, edit order)
    improve(weights, pins, edit order)
  }

  order
}

// Makes an order cheaper if it can, and turns no pinned link upward.
fn improve(weights: [List<Int>], pins: [List<Size>], edit order: List<Size>) {
  require pins.size == weights.size
  proved require is_order_of(order, weights.size)
  claim is_order_of(order, weights.size)
  claim if are_weights(weights) and weights.size <= codebase.max_rows {
    beat_single_cuts(weights, pins, ranks_in(order))
  }

  // So large a knot is never drawn member by member, so nobody would see the cuts that a search
  // found.
  if weights.size > codebase.max_rows { return }

  make_moves(weights, pins, edit order)
  if weights.size <= max_wide_size { search_widely(weights, pins, edit order) }
  try_single_cuts(weights, pins, edit order)
}

// Holds each member back until all that it has a pinned link to have their places.
fn wait_for_pins(pins: [List<Size>], edit order: [Size]) {
  claim is_permutation(order, old order)

  for place in 0..order.size {
    ready = order[place..].find_where(member => pins[member].all(to => order[..place].has(to)))
      else panic("the pins form a loop")
    order[place..place + ready + 1].rotate_left(ready)
  }
}

// Makes moves until it can't. Each lowers the cost, so this ends.
fn make_moves(weights: [List<Int>], pins: [List<Size>], edit order: List<Size>) {
  claim is_permutation(order, old order)

  var pinned_by = List.filled(weights.size, List<Size>())
  for from, targets in pins {
    for to in targets { pinned_by[to].push(from) }
  }

  loop {
    // Every move only reorders the members.
    invariant is_permutation(order, old order)

    var has_moved = false
    for member in 0..weights.size {
      if move_to_best_place(weights, pins, edit order, member) { has_moved = true }
    }

    // The slower moves wait until the quick one has nothing left to do.
    if has_moved { continue }
    for start in 0..order.size {
      if swap_best_stretches(weights, pinned_by, edit order[start..]) { has_moved = true }
    }

    if not has_moved and not spare_needless_cuts(weights, edit order) { return }
  }
}

// Returns false if the member was already as well placed as it could be.
fn move_to_best_place(
  weights: [List<Int>],
  pins: [List<Size>],
  edit order: List<Size>,
  member: Size,
) -> Bool {
  claim is_permutation(order, old order)

  was_at = order.find(member) else panic("the order has every member")
  order.remove(was_at)

  // The costs are compared with that of putting it first.
  var costs: List<Int> = [0]
  for at, other in order {
    costs.push(costs[at] + weights[other][member] - weights[member][other])
  }

  earliest = (order.find_last_where(other => pins[member].has(other)) else -1) + 1
  latest = order.find_where(other => pins[other].has(member)) else order.size
  best = earliest + (costs[earliest..latest + 1].find_min_by(cost => cost) else panic("it fitted"))
  is_better = costs[best] < costs[was_at]
  order.insert(if is_better { best } else { was_at }, member)
  is_better
}

// Swaps the first members with the ones that follow them, if some such swap saves anything. That
// turns a ring to its weakest link, which moving one member at a time can't do.
fn swap_best_stretches(weights: [List<Int>], pinned_by: [List<Size>], edit order: [Size]) -> Bool {
  claim is_permutation(order, old order)

  // `savings[at]` is what's saved when the member there goes ahead of the whole first stretch. A
  // member that has a pinned link into that stretch is held behind it.
  var savings = List.filled(order.size, 0), is_held = List.filled(weights.size, false)
  var best_saving = 0, best_middle = 0, best_end = 0
  for middle in 1..order.size {
    joined = order[middle - 1]
    for user in pinned_by[joined] { is_held[user] = true }
    var saving = 0, can_swap = true
    for at in middle..order.size {
      savings[at] += weights[joined][order[at]] - weights[order[at]][joined]
      saving += savings[at]
      if is_held[order[at]] { can_swap = false }
      if can_swap and saving > best_saving {
        (best_saving, best_middle, best_end) = (saving, middle, at + 1)
      }
    }
  }

  order[..best_end].rotate_left(best_middle)
  best_saving > 0
}

// A cut is needless if putting it back would close no cycle. Returns whether there were any. No
// link that pointed down is turned upward.
fn spare_needless_cuts(weights: [List<Int>], edit order: List<Size>) -> Bool {
  claim is_permutation(order, old order)

  var has_spared = false
  for late in 0..order.size {
    for early in reverse 0..late {
      if weights[order[early]][order[late]] == 0 { continue }
      needed = needed_by_last(weights, order[early..late + 1]) else continue
      order[early..late + 1].sort_by(member => not needed.has(member))
      has_spared = true
    }
  }

  has_spared
}

// The members of a stretch that its last one reaches by links that aren't cut. It's none if the
// first is among them.
fn needed_by_last(weights: [List<Int>], stretch: [Size]) -> List<Size>? {
  var needed: List<Size> = [stretch[stretch.size - 1]]
  for member in reverse stretch[..stretch.size - 1] {
    if not needed.any(user => weights[user][member] > 0) { continue }
    if member == stretch[0] or weights[member][stretch[0]] > 0 { return none }
    needed.push(member)
  }

  needed
}
