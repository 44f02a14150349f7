// What the searches share for keeping to the pins, and the order for pins that form a loop.
part of ranking

// Whether each member comes after all that it has a pinned link to.
fn follows_pins(pins: [List<Size>], order: [Size]) -> Bool {
  claim if result and is_order_of(order, pins.size) { spares(pins, ranks_in(order)) }

  for at, member in order {
    if not pins[member].all(to => order[..at].has(to)) { return false }
  }

  prove if is_order_of(order, pins.size) {
    every at, member in order { ranks_in(order)[member] == at }
  }

  true
}

// Holds each member back until all that it has a pinned link to have their places.
fn wait_for_pins(pins: [List<Size>], edit order: [Size]) {
  claim is_permutation(order, old order)

  for place in 0..order.size {
    ready = order[place..].find_where(member => pins[member].all(to => order[..place].has(to)))
      else panic("the pins form a loop")
    order[place..place + ready + 1].rotate_left(ready)
  }
}

// Like `cheapest_order`, for pins that form loops. The members of a loop have the same label. No
// cut can part them, so they stay together and are placed as if they were one.
pub fn order_with_loops(weights: [List<Int>], pins: [List<Size>], labels: [Size]) -> List<Size> {
  claim is_order_of(result, weights.size)

  distinct = Set.of(labels).keys()
  groups = labels.map(label => Size(distinct.find(label) else panic("every label is listed")))
  var group_weights = List.filled(distinct.size, List.filled(distinct.size, 0))
  var group_pins = List.filled(distinct.size, List<Size>())
  for from, group in groups {
    for to, other in groups {
      if group == other { continue }
      group_weights[group][other] += weights[from][to]
      if pins[from].has(to) and not group_pins[group].has(other) { group_pins[group].push(other) }
    }
  }

  group_order = cheapest_order(group_weights, group_pins)
  var order = List.filled_by(weights.size, member => Size(member))
  order.sort_by(member => group_order.find(groups[member]) else panic("every group has a place"))
  order
}
