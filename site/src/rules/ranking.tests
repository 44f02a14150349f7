import random

fn plain_cost(weights: [List<Int>], order: [Size]) -> Int {
  var cost = 0
  for at, member in order { cost += order[at + 1..].sum(later => weights[member][later]) }
  cost
}

// Tries every way to finish an order that cuts no pinned link.
fn lowest_cost(weights: [List<Int>], pins: [List<Size>], start: [Size]) -> Int {
  ready = List
    .filled_by(weights.size, member => Size(member))
    .filter(member => not start.has(member) and pins[member].all(to => start.has(to)))
  ready.map(next => lowest_cost(weights, pins, start.list() + [next])).min()
    else plain_cost(weights, start)
}

fn no_pins(weights: [List<Int>]) -> List<List<Size>> { weights.map(_ => List<Size>()) }

// About one pair in `rarity` has a link.
fn random_weights(seed: u32, size: Int, rarity: Int) -> List<List<Int>> {
  var rng = random.new(seed)
  List.filled_by(size, a => List.filled_by(size, b => {
    if a != b and rng.below(rarity) == 0 { 1 + rng.below(20) } else { 0 }
  }))
}

test search_for {
  14  => :exact
  15  => :wide
  18  => :wide
  19  => :quick
  200 => :quick
  201 => :skipped
}

test "a small knot gets the cheapest order of all" (seed: u32) {
  weights = random_weights(seed, seed % 7, 2)
  order = cheapest_order(weights, no_pins(weights))
  expect order.sorted() == List.filled_by(weights.size, member => Size(member))
  expect plain_cost(weights, order) == lowest_cost(weights, no_pins(weights), [])
}

// Lays rings over each other. Any order has to cut each of them, and a hidden one cuts each just
// once, so the lowest cost is known without a search. It's returned with the weights.
fn planted_rings(seed: u32, size: Int) -> (List<List<Int>>, Int) {
  var rng = random.new(seed), hidden = List.filled_by(size, member => member)
  var weights = List.filled(size, List.filled(size, 0)), lowest = 0
  rng.shuffle(edit hidden)
  for _ in 0..2 * size {
    (ring, weight) = (hidden.filter(_ => rng.below(3) == 0), 1 + rng.below(20))
    if ring.size < 2 { continue }
    for at, member in ring { weights[ring[(at + 1) % ring.size]][member] += weight }
    lowest += weight
  }

  (weights, lowest)
}

test "so does a knot of up to 14, whose lowest cost is known beforehand" {
  for size in 7..=14 {
    for seed in 0..4 {
      (weights, lowest) = planted_rings(u32(seed), size)
      expect plain_cost(weights, cheapest_order(weights, no_pins(weights))) == lowest
    }
  }
}

test "a long ring is cut at its weakest link" {
  weights = List.filled_by(40, a => List.filled_by(40, b => {
    if b != (a + 7) % 40 { 0 } else if a == 23 { 2 } else { 3 + a % 5 }
  }))

  expect plain_cost(weights, cheapest_order(weights, no_pins(weights))) == 2
}

test "a guess has no cut that could be put back" (seed: u32, has_pins: Bool) {
  weights = random_weights(seed, each(18, 19), 6)
  order =
    cheapest_order(weights, if has_pins { random_pins(seed, weights) } else { no_pins(weights) })
  expect order.sorted() == List.filled_by(weights.size, member => Size(member))

  // `below[at]` is all that the member there still reaches.
  var below = List<Set<Size>>()
  for at, member in order {
    var reached = Set.of([member])
    for earlier in 0..at {
      if weights[member][order[earlier]] == 0 { continue }
      for other in below[earlier] { reached.add(other) }
    }

    for earlier in order[..at] { expect weights[earlier][member] == 0 or reached.has(earlier) }
    below.push(reached)
  }
}

// Adds members that have no links, so that a knot gets the guess that a large one would.
fn cost_of_guess(weights: [List<Int>], pins: [List<Size>]) -> Int {
  size = max_wide_size + 1
  padded = List.filled_by(size, a => List.filled_by(size, b => weights.get(a)?.get(b) else 0))
  plain_cost(padded, guessed_order(padded, List.filled_by(size, a => pins.get(a) else [])))
}

test "guesses cost within a tenth of the cheapest, over thirty knots" {
  knots = List.filled_by(30, seed => random_weights(u32(seed), 11, 3))
  guessed = knots.sum(weights => cost_of_guess(weights, no_pins(weights)))
  cheapest = knots.sum(weights => plain_cost(weights, exact_order(weights)))
  expect cheapest <= guessed <= cheapest * 11 / 10
}

// Pins about a third of the links that go down some hidden order, so the pins form no loop.
fn random_pins(seed: u32, weights: [List<Int>]) -> List<List<Size>> {
  var rng = random.new(~seed), hidden = List.filled_by(weights.size, member => member)
  rng.shuffle(edit hidden)
  members = List.filled_by(weights.size, member => Size(member))
  members.map(from => members.filter(to => {
    weights[from][to] > 0 and hidden[to] < hidden[from] and rng.below(3) == 0
  }))
}

fn cuts_a_pin(pins: [List<Size>], order: [Size]) -> Bool {
  order.any(from => pins[from].any(to => (order.find(from) else 0) <= (order.find(to) else 0)))
}

test "a small knot gets the cheapest order of those that spare its pins" (seed: u32) {
  weights = random_weights(seed, seed % 7, 2)
  pins = random_pins(seed, weights)
  order = cheapest_order(weights, pins)
  expect not cuts_a_pin(pins, order)
  expect plain_cost(weights, order) == lowest_cost(weights, pins, [])
}

test "a guess never cuts a pinned link" (seed: u32) {
  weights = random_weights(seed, 15 + seed % 16, 2 + seed % 7)
  pins = random_pins(seed, weights)
  expect not cuts_a_pin(pins, guessed_order(weights, pins))
}

test "pinning links that an order doesn't cut leaves it as it was" (seed: u32) {
  weights = random_weights(seed, each(7, 18, 19), 3)
  order = cheapest_order(weights, no_pins(weights))
  var pins = no_pins(weights)
  for at, from in order {
    pins[from] = order[..at].filter(to => weights[from][to] > 10)
  }

  expect cheapest_order(weights, pins) == order
}

test "guesses that spare pins cost within a tenth of the cheapest, over thirty knots" {
  var guessed = 0, cheapest = 0
  for seed in 0..30 {
    weights = random_weights(u32(seed), 11, 3)
    pins = random_pins(u32(seed), weights)
    guessed += cost_of_guess(weights, pins)
    cheapest += plain_cost(weights, cheapest_order(weights, pins))
  }

  expect cheapest <= guessed <= cheapest * 11 / 10
}

// Between them, the cells of 1,000 modules can't hold more than this weight.
test "no weight is so large that it's worth cutting a pin, or overflows" {
  size = each(14, 18, 40)
  dear = 1000 * 1000 * 9_999_999 * 40_000 / (size * size)
  weights = List.filled_by(size, a => List.filled_by(size, b => {
    if a < b { 1 } else if a > b { 2 * dear } else { 0 }
  }))

  members = List.filled_by(size, member => Size(member))
  expect cheapest_order(weights, members.map(from => members[from + 1..].list()))
    == members.reversed()
}

// So small a knot can't have more beginnings than the search follows.
test "from any order, the wide search finds the cheapest for a small knot" (
  seed: u32,
  has_pins: Bool,
) {
  weights = random_weights(seed, seed % 11, 2 + seed % 3)
  pins = if has_pins { random_pins(seed, weights) } else { no_pins(weights) }
  var order = List.filled_by(weights.size, member => Size(member))
  wait_for_pins(pins, edit order)
  search_widely(weights, pins, edit order)
  expect not cuts_a_pin(pins, order)
  expect plain_cost(weights, order) == plain_cost(weights, cheapest_order(weights, pins))
}
