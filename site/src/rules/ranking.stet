// Searches for the order of a knot's members in which the fewest references point to a later one.
// Those are the references to cut. Any order at all gives cuts that untangle the knot, and a poor
// one only makes them dearer.
import ./cell_sums
import ./codebase

part ranking_exact
part ranking_exact_lemmas
part ranking_moves
part ranking_pins
part ranking_single
part ranking_single_lemmas
part ranking_terms
part ranking_wide

// The exact search doubles its time with each member, so a larger knot gets a good guess instead.
pub const max_exact_size = 14

// `weights[a][b]` is the cost of cutting the link from `a` to `b`, or 0 if there isn't one.
// `pins[a]` has the members to which `a`'s link can't be cut. Those links mustn't form a loop.
pub fn cheapest_order(weights: [List<Int>], pins: [List<Size>]) -> List<Size> {
  require pins.size == weights.size
  claim is_order_of(result, weights.size)
  claim spares(pins, ranks_in(result))
  claim if are_weights(weights) and weights.size <= max_exact_size {
    is_cheapest_sparing(weights, pins, ranks_in(result))
  }

  claim if are_weights(weights) and weights.size <= codebase.max_rows {
    beat_single_cuts(weights, pins, ranks_in(result))
  }

  order = if weights.size <= max_exact_size {
    exact_order(with_heavy_pins(weights, pins))
  } else {
    guessed_order(weights, pins)
  }

  if not follows_pins(pins, order) { panic("the search would cut a pinned link") }
  prove if are_weights(weights) and weights.size <= max_exact_size {
    is_cheapest_sparing(weights, pins, ranks_in(order))
  } by {
    heavy_pins_cost_nothing(weights, pins, with_heavy_pins(weights, pins), ranks_in(order))
  }

  prove if are_weights(weights) and weights.size <= max_exact_size {
    beat_single_cuts(weights, pins, ranks_in(order))
  } by {
    cheapest_beats_single_cuts(weights, pins, ranks_in(order))
  }

  order
}

// Begins with the most used members, and improves on that. The pins only come in if that order
// would cut one, so pinning a link that wasn't suggested doesn't set off a different search.
fn guessed_order(weights: [List<Int>], pins: [List<Size>]) -> List<Size> {
  require pins.size == weights.size
  claim is_order_of(result, weights.size)
  claim if are_weights(weights) and weights.size <= codebase.max_rows {
    beat_single_cuts(weights, pins, ranks_in(result))
  }

  var order = List.filled_by(weights.size, member => Size(member))
  order.sort_by(member => weights[member].sum() - weights.sum(row => row[member]))
  improve(weights, List.filled(weights.size, List<Size>()), edit order)
  if not follows_pins(pins, order) {
    wait_for_pins(pins, edit order)
    improve(weights, pins, edit order)
  }

  order
}

// Makes an order cheaper if it can, and turns no pinned link upward.
fn improve(weights: [List<Int>], pins: [List<Size>], edit order: List<Size>) {
  require pins.size == weights.size
  proved require is_order_of(order, weights.size)
  claim is_order_of(order, weights.size)
  claim if are_weights(weights) and weights.size <= codebase.max_rows {
    beat_single_cuts(weights, pins, ranks_in(order))
  }

  // So large a knot is never drawn member by member, so nobody would see the cuts that a search
  // found.
  if weights.size > codebase.max_rows { return }

  make_moves(weights, pins, edit order)
  if weights.size <= max_wide_size { search_widely(weights, pins, edit order) }
  try_single_cuts(weights, pins, edit order)
}
