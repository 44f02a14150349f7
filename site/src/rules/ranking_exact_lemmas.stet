// Why the exact search gives an order of all the members, and the cheapest one. Whatever the ranks,
// some member of a set is highest, every link into it has to be cut, and the search tried it last.
part of ranking

spec fn has_member(set: Int, member: Int) -> Bool {
  opaque
  member >= 0 and (set >> member) & 1 == 1
}

spec fn without(set: Int, member: Int) -> Int { set - (1 << max(member, 0)) }

proof fn removes_one(set: Int, last: Int) {
  require 0 <= set < 1 << max_exact_size and 0 <= last < max_exact_size and has_member(set, last)
  claim 0 <= without(set, last) < set
  claim every member in 0..max_exact_size {
    has_member(without(set, last), member) == (member != last and has_member(set, member))
  }
}

proof fn has_a_member(set: Int, size: Int) {
  require 0 <= size <= max_exact_size and 0 < set < 1 << size
  claim any member in 0..size { has_member(set, member) }
}

proof fn has_all_or_none(size: Int) {
  require 0 <= size <= max_exact_size
  claim every member in 0..size {
    has_member((1 << size) - 1, member) and not has_member(0, member)
  }
}

// Whether each set before `end` has one of its own members as its last.
spec fn are_members(lasts: [Size], size: Int, end: Int) -> Bool {
  0 <= size <= max_exact_size
    and lasts.size == 1 << size
    and every set in 1..min(end, lasts.size) { lasts[set] < size and has_member(set, lasts[set]) }
}

// The order that the table gives for a set.
spec fn unwound(lasts: [Size], set: Int) -> List<Size> {
  decreases max(set, 0)

  if not 0 < set < lasts.size { return [] }
  unwound(lasts, without(set, lasts[set])) + [lasts[set]]
}

proof fn unwinds_to_members(lasts: [Size], size: Int, set: Int) {
  require are_members(lasts, size, lasts.size) and 0 <= set < lasts.size
  decreases set

  spec order = unwound(lasts, set)
  claim every member in order { member < size }
  claim every member in 0..size { order.has(member) == has_member(set, member) }
  claim order.all_distinct(member => member)

  if set == 0 { return }
  removes_one(set, lasts[set])
  unwinds_to_members(lasts, size, without(set, lasts[set]))
}

proof fn unwinds_to_order(lasts: [Size], size: Int) {
  require are_members(lasts, size, lasts.size)
  claim is_order_of(unwound(lasts, lasts.size - 1), size)

  order = unwound(lasts, lasts.size - 1)
  has_all_or_none(size)
  unwinds_to_members(lasts, size, lasts.size - 1)
  pigeonhole_in_range(order, member => member, 0, size)
  pigeonhole(range_list(0, size), member => member, order.map(member => Int(member)))
}

spec fn inflow_from(weights: [List<Int>], set: Int, from: Int, to: Int) -> Int {
  if has_member(set, from) { weight_at(weights, from, to) } else { 0 }
}

// The weight of a set's links to one member.
spec fn inflow(weights: [List<Int>], set: Int, to: Int) -> Int {
  range_list(0, weights.size).sum(from => inflow_from(weights, set, from, to))
}

// What the table says that a set costs if this member comes last.
spec fn cost_ending_in(weights: [List<Int>], costs: [Int], set: Int, last: Int) -> Int {
  (costs.get(without(set, last)) else 0) + inflow(weights, without(set, last), last)
}

// Whether a set's cost is that of ending in `last`, and no member before `end` would do better.
spec fn is_best(weights: [List<Int>], costs: [Int], last: Int, set: Int, end: Int) -> Bool {
  0 <= set < costs.size
    and costs[set] == cost_ending_in(weights, costs, set, last)
    and every member in 0..end {
      if has_member(set, member) { costs[set] <= cost_ending_in(weights, costs, set, member) }
    }
}

// Whether the table is right for the sets before `end`.
spec fn is_filled(weights: [List<Int>], costs: [Int], lasts: [Size], end: Int) -> Bool {
  costs.size == lasts.size and costs.get(0) == 0 and every set in 1..min(end, costs.size) {
    is_best(weights, costs, lasts[set], set, weights.size)
  }
}

spec fn weight_within(weights: [List<Int>], ranks: [Int], set: Int, from: Int, to: Int) -> Int {
  if has_member(set, from) and has_member(set, to) {
    upward_weight(weights, ranks, from, to)
  } else {
    0
  }
}

// The cost of some ranks, counting only the links inside a set.
spec fn cost_within(weights: [List<Int>], ranks: [Int], set: Int) -> Int {
  cell_sums.total(weights.size, (from, to) => weight_within(weights, ranks, set, from, to))
}

spec fn is_highest(ranks: [Int], size: Int, set: Int, top: Int) -> Bool {
  0 <= top < size and has_member(set, top) and every member in 0..size {
    if has_member(set, member) { (ranks.get(member) else 0) <= (ranks.get(top) else 0) }
  }
}

proof fn has_highest(ranks: [Int], size: Int, set: Int) {
  require size >= 0
  decreases size
  claim (every member in 0..size { not has_member(set, member) })
    or any top in 0..size { is_highest(ranks, size, set, top) }

  if size == 0 { return }
  has_highest(ranks, size - 1, set)
}

// The highest member adds the links into it, and no others unless its rank is tied.
proof fn adds_inflow(weights: [List<Int>], ranks: [Int], set: Int, top: Int) {
  require are_weights(weights) and weights.size <= max_exact_size and 0 <= set < 1 << weights.size
  require is_highest(ranks, weights.size, set, top)

  spec rest = without(set, top)
  spec least = cost_within(weights, ranks, rest) + inflow(weights, rest, top)
  claim cost_within(weights, ranks, set) >= least
  claim if ranks.size == weights.size and ranks.all_distinct(rank => rank) {
    cost_within(weights, ranks, set) == least
  }

  all = range_list(0, weights.size)
  removes_one(set, top)
  cell_sums.without_member(
    weights.size,
    (from, to) => weight_within(weights, ranks, set, from, to),
    (from, to) => weight_within(weights, ranks, rest, from, to),
    top,
  )
  prove cost_within(weights, ranks, set)
    == cost_within(weights, ranks, rest)
      + all.sum(from => weight_within(weights, ranks, set, from, top))
      + all.sum(to => weight_within(weights, ranks, set, top, to))
  prove all.sum(from => weight_within(weights, ranks, set, from, top))
      == inflow(weights, rest, top) by {
    prove every from in all {
      weight_within(weights, ranks, set, from, top) == inflow_from(weights, rest, from, top)
    }
  }

  prove all.sum(to => weight_within(weights, ranks, set, top, to)) >= 0
  prove if ranks.size == weights.size and ranks.all_distinct(rank => rank) {
    all.sum(to => weight_within(weights, ranks, set, top, to)) == 0
  } by {
    prove every to in all { weight_within(weights, ranks, set, top, to) == 0 }
  }
}

proof fn costs_of_all_and_none(weights: [List<Int>], ranks: [Int]) {
  require weights.size <= max_exact_size

  spec everyone = (1 << weights.size) - 1
  claim cost_within(weights, ranks, 0) == 0
  claim cost_within(weights, ranks, everyone) == upward_cost(weights, ranks)

  has_all_or_none(weights.size)
  cell_sums.is_at_most(
    weights.size,
    (from, to) => weight_within(weights, ranks, everyone, from, to),
    (from, to) => upward_weight(weights, ranks, from, to),
  )
  cell_sums.is_at_most(
    weights.size,
    (from, to) => upward_weight(weights, ranks, from, to),
    (from, to) => weight_within(weights, ranks, everyone, from, to),
  )
}

spec fn is_solved(weights: [List<Int>], costs: [Int], lasts: [Size]) -> Bool {
  are_weights(weights)
    and are_members(lasts, weights.size, lasts.size)
    and is_filled(weights, costs, lasts, lasts.size)
}

proof fn no_ranks_cost_less(
  weights: [List<Int>],
  costs: [Int],
  lasts: [Size],
  ranks: [Int],
  set: Int,
) {
  require is_solved(weights, costs, lasts) and 0 <= set < costs.size
  decreases set
  claim costs[set] <= cost_within(weights, ranks, set)

  costs_of_all_and_none(weights, ranks)
  if set == 0 { return }
  has_highest(ranks, weights.size, set)
  prove every top in 0..weights.size {
    if is_highest(ranks, weights.size, set, top) { costs[set] <= cost_within(weights, ranks, set) }
  } by {
    removes_one(set, top)
    adds_inflow(weights, ranks, set, top)
    no_ranks_cost_less(weights, costs, lasts, ranks, without(set, top))
  }
}

spec fn rise_along(ranks: [Int], order: [Size]) -> Bool {
  every at, member in order { ranks.get(member) == at }
}

proof fn unwinds_at_cost(
  weights: [List<Int>],
  costs: [Int],
  lasts: [Size],
  ranks: [Int],
  set: Int,
) {
  require is_solved(weights, costs, lasts) and 0 <= set < costs.size
  require ranks.size == weights.size
    and ranks.all_distinct(rank => rank)
    and rise_along(ranks, unwound(lasts, set))
  decreases set
  claim costs[set] == cost_within(weights, ranks, set)

  costs_of_all_and_none(weights, ranks)
  if set == 0 { return }
  removes_one(set, lasts[set])
  unwinds_to_members(lasts, weights.size, set)
  adds_inflow(weights, ranks, set, lasts[set])
  unwinds_at_cost(weights, costs, lasts, ranks, without(set, lasts[set]))
}

proof fn unwinds_to_cheapest(weights: [List<Int>], costs: [Int], lasts: [Size]) {
  require is_solved(weights, costs, lasts)

  spec everyone = lasts.size - 1
  spec ranks = ranks_in(unwound(lasts, everyone))
  claim is_cheapest(weights, ranks)

  unwinds_to_order(lasts, weights.size)
  unwinds_at_cost(weights, costs, lasts, ranks, everyone)
  costs_of_all_and_none(weights, ranks)
  prove every other: Ranks {
    upward_cost(weights, ranks) <= upward_cost(weights, other.values)
  } by {
    costs_of_all_and_none(weights, other.values)
    no_ranks_cost_less(weights, costs, lasts, other.values, everyone)
  }
}

spec fn differ_only_at(pins: [List<Size>], weights: [List<Int>], heavy: [List<Int>]) -> Bool {
  pins.size == weights.size and heavy.size == weights.size and every from, targets in pins {
    every to in 0..weights.size {
      targets.has(to) or weight_at(heavy, from, to) == weight_at(weights, from, to)
    }
  }
}

// Ranks that spare the pins never pay for one, so they cost the same by either weights.
proof fn costs_alike(weights: [List<Int>], pins: [List<Size>], heavy: [List<Int>], ranks: [Int]) {
  require differ_only_at(pins, weights, heavy) and spares(pins, ranks)
  claim upward_cost(heavy, ranks) == upward_cost(weights, ranks)

  cell_sums.is_at_most(
    weights.size,
    (from, to) => upward_weight(heavy, ranks, from, to),
    (from, to) => upward_weight(weights, ranks, from, to),
  )
  cell_sums.is_at_most(
    weights.size,
    (from, to) => upward_weight(weights, ranks, from, to),
    (from, to) => upward_weight(heavy, ranks, from, to),
  )
}

proof fn heavy_pins_cost_nothing(
  weights: [List<Int>],
  pins: [List<Size>],
  heavy: [List<Int>],
  ranks: [Int],
) {
  require differ_only_at(pins, weights, heavy) and spares(pins, ranks) and is_cheapest(heavy, ranks)
  claim is_cheapest_sparing(weights, pins, ranks)

  costs_alike(weights, pins, heavy, ranks)

  // Any rival that spares the pins was among those that the heavy weights compared.
  prove every other: Ranks {
    if spares(pins, other.values) {
      upward_cost(weights, ranks) <= upward_cost(weights, other.values)
    }
  } by {
    costs_alike(weights, pins, heavy, other.values)
  }
}
