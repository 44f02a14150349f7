// The search that's proved to find the cheapest order. Its time doubles with each member.
part of ranking

// For each set of members, finds the cheapest way to put that set first. A set is a bit mask.
fn exact_order(weights: [List<Int>]) -> List<Size> {
  require weights.size <= max_exact_size
  claim is_order_of(result, weights.size)
  claim if are_weights(weights) { is_cheapest(weights, ranks_in(result)) }

  everyone = (1 << weights.size) - 1
  var costs = List.filled(everyone + 1, 0), lasts = List.filled(everyone + 1, Size(0))
  for set in 1..everyone + 1 {
    // The table is right for every smaller set.
    invariant are_members(lasts, weights.size, set) and is_filled(weights, costs, lasts, set)

    var best: Int? = none
    proof has_a_member(set, weights.size)
    for last in 0..weights.size {
      invariant if best is some(cheapest) {
        cheapest == costs[set]
          and lasts[set] < weights.size
          and has_member(set, lasts[set])
          and is_best(weights, costs, lasts[set], set, last)
      } else {
        every member in 0..last { not has_member(set, member) }
      }

      if not is_in(set, last) { continue }
      rest = set - (1 << last)
      cost = costs[rest] + weight_into(weights, rest, last)
      if best is some(cheapest) and cheapest < cost { continue }
      (best, costs[set], lasts[set]) = (cost, cost, last)
    }
  }

  var order = List<Size>(), left = everyone
  while left > 0 {
    invariant unwound(lasts, everyone) == unwound(lasts, left) + order.reversed()

    order.push(lasts[left])
    left -= 1 << lasts[left]
  }

  proof unwinds_to_order(lasts, weights.size)
  prove if are_weights(weights) { is_cheapest(weights, ranks_in(unwound(lasts, everyone))) } by {
    unwinds_to_cheapest(weights, costs, lasts)
  }

  order.reversed()
}

// Makes each pinned link cost more to cut than all the others together.
fn with_heavy_pins(weights: [List<Int>], pins: [List<Size>]) -> List<List<Int>> {
  require pins.size == weights.size
  claim result.size == weights.size
  claim if are_weights(weights) {
    are_weights(result) and differ_only_at(pins, weights, result)
  }

  heavy = weights.sum(row => row.sum()) + 1
  List.filled_by(weights.size, from => List.filled_by(weights.size, to => {
    if pins[from].has(to) { heavy } else { weights[from][to] }
  }))
}

fn is_in(set: Int, member: Size) -> Bool {
  claim result == has_member(set, member)

  (set >> member) & 1 == 1
}

fn weight_into(weights: [List<Int>], set: Int, target: Size) -> Int {
  claim result == inflow(weights, set, target)

  var weight = 0
  for member, row in weights {
    if is_in(set, member) { weight += row[target] }
  }

  weight
}
