// Searches for the order of a knot's members in which the fewest references point to a later one.
// Those are the references to cut. Any order at all gives cuts that untangle the knot, and a poor
// one only makes them dearer.
import ./cell_sums
import ./codebase

part ranking_exact
part ranking_exact_lemmas
part ranking_moves
part ranking_pins
part ranking_single
part ranking_single_lemmas
part ranking_terms
part ranking_wide

pub const max_exact_size = 14
const max_wide_size = 18

type Search =
  // Finds the cheapest order, but doubles its time with each member.
  | exact
  // Makes small moves, searches widely and tries each single cut. It nearly always finds the
  // cheapest.
  | wide
  // The same without the wide search, so its order can be well over the cheapest.
  | quick
  // Just puts the most used members first. So large a knot is never drawn member by member, so
  // nobody would see the cuts that a search found.
  | skipped

// Which search a knot of this many members gets.
fn search_for(size: Size) -> Search {
  if size <= max_exact_size { return :exact }
  if size <= max_wide_size { return :wide }
  if size <= codebase.max_rows { return :quick }
  :skipped
}

// `weights[a][b]` is the cost of cutting the link from `a` to `b`, or 0 if there isn't one.
// `pins[a]` has the members to which `a`'s link can't be cut. Those links mustn't form a loop.
pub fn cheapest_order(weights: [List<Int>], pins: [List<Size>]) -> List<Size> {
  require pins.size == weights.size
  claim is_order_of(result, weights.size)
  claim spares(pins, ranks_in(result))
  claim if are_weights(weights) and weights.size <= max_exact_size {
    is_cheapest_sparing(weights, pins, ranks_in(result))
  }

  claim if are_weights(weights) and weights.size <= codebase.max_rows {
    no_single_cut_is_lighter(weights, pins, ranks_in(result))
  }

  order = if search_for(weights.size) is :exact {
    exact_order(with_heavy_pins(weights, pins))
  } else {
    guessed_order(weights, pins)
  }

  if not follows_pins(pins, order) { panic("the search would cut a pinned link") }
  prove if are_weights(weights) and weights.size <= max_exact_size {
    is_cheapest_sparing(weights, pins, ranks_in(order))
  } by {
    heavy_pins_cost_nothing(weights, pins, with_heavy_pins(weights, pins), ranks_in(order))
  }

  prove if are_weights(weights) and weights.size <= max_exact_size {
    no_single_cut_is_lighter(weights, pins, ranks_in(order))
  } by {
    cheapest_is_no_heavier(weights, pins, ranks_in(order))
  }

  order
}

// Begins with the most used members, and improves on that. The pins only come in if that order
// would cut one, so pinning a link that wasn't suggested doesn't set off a different search.
fn guessed_order(weights: [List<Int>], pins: [List<Size>]) -> List<Size> {
  require pins.size == weights.size
  claim is_order_of(result, weights.size)
  claim if are_weights(weights) and weights.size <= codebase.max_rows {
    no_single_cut_is_lighter(weights, pins, ranks_in(result))
  }

  var order = List.filled_by(weights.size, member => Size(member))
  order.sort_by(member => weights[member].sum() - weights.sum(row => row[member]))
  improve(weights, List.filled(weights.size, List<Size>()), edit order)
  if not follows_pins(pins, order) {
    wait_for_pins(pins, edit order)
    improve(weights, pins, edit order)
  }

  order
}

// Makes an order cheaper if it can, and turns no pinned link upward.
fn improve(weights: [List<Int>], pins: [List<Size>], edit order: List<Size>) {
  require pins.size == weights.size
  proved require is_order_of(order, weights.size)
  claim is_order_of(order, weights.size)
  claim if are_weights(weights) and weights.size <= codebase.max_rows {
    no_single_cut_is_lighter(weights, pins, ranks_in(order))
  }

  search = search_for(weights.size)
  if search is :skipped { return }
  make_moves(weights, pins, edit order)
  if search is :wide { search_widely(weights, pins, edit order) }
  try_single_cuts(weights, pins, edit order)
}
