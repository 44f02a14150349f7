// A search that nearly always finds the cheapest order, for a knot that's a little too large for
// the exact one. It builds orders from the front as that does, but drops the beginnings that can't
// win.
part of ranking

// Of each length, it follows only this many of the cheapest beginnings. That bounds its time, and
// is the only way in which it can miss the cheapest order.
const max_beginnings = 1000

// The cheapest way found to put a set of members first. Its cost has all that they'd cut, including
// their links to the members that have yet to come.
data Beginning { cost: Int, last: Size }

// Leaves the order as it was unless there's a cheaper one.
fn search_widely(weights: [List<Int>], pins: [List<Size>], edit order: List<Size>) {
  proved require is_order_of(order, weights.size)
  claim is_permutation(order, old order)

  // Any order cuts one of two opposite links, so only what the dearer adds can be saved.
  size = weights.size
  net = List.filled_by(size, a => List.filled_by(size, b => max(weights[a][b] - weights[b][a], 0)))
  beginnings = beginnings_below(cost_of(net, order), net, pins)

  var places = List.filled(size, 0), set = (1 << size) - 1
  for place in reverse 0..size {
    last = beginnings.get(set)?.last else return
    places[last] = place
    set -= 1 << last
  }

  order.sort_by(member => places[member])
}

// Has a beginning for the set of all the members if it finds an order that costs less than `limit`.
fn beginnings_below(limit: Int, weights: [List<Int>], pins: [List<Size>]) -> Map<Int, Beginning> {
  (size, everyone) = (weights.size, (1 << weights.size) - 1)
  turned = List.filled_by(size, member => weights.map(row => row[member]))
  balances = List.filled_by(size, member => weights[member].sum() - turned[member].sum())
  is_pinned_to = List.filled_by(size, member => pins.any(targets => targets.has(member)))

  // These are the sets to go on from, each after its cost.
  var followed: List<(Int, Int)> = [(0, 0)], beginnings = Map<Int, Beginning>()
  for _ in 0..size {
    var longer = Map<Int, Beginning>()
    for (cost_so_far, set) in followed {
      for next in 0..size {
        if is_in(set, next) or not pins[next].all(to => is_in(set, to)) { continue }
        cut = weight_into(turned, everyone - set, next)
        (cost, grown) = (cost_so_far + cut, set + (1 << next))
        if cost >= limit or (longer.get(grown) is some(known) and known.cost <= cost) { continue }

        // In the cheapest order, no member would be better off last or first, if it may go there.
        saved_if_last = cut - weight_into(weights, everyone - set, next)
        saved_if_first = saved_if_last - balances[next]
        if saved_if_last > 0 and not is_pinned_to[next] { continue }
        if saved_if_first > 0 and pins[next].is_empty() { continue }
        longer[grown] = Beginning { cost, last: next }
      }
    }

    followed = longer.map((set, beginning) => (beginning.cost, set)).sorted()
    followed.truncate(max_beginnings)
    for (_, set) in followed { beginnings[set] = longer[set] }
  }

  beginnings
}
