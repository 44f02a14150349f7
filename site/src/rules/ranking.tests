import random

fn cost_of(weights: [List<Int>], order: [Size]) -> Int {
  var cost = 0
  for at, member in order { cost += order[at + 1..].sum(later => weights[member][later]) }
  cost
}

// Tries every way to finish an order.
fn lowest_cost(weights: [List<Int>], start: [Size]) -> Int {
  left =
    List.filled_by(weights.size, member => Size(member)).filter(member => not start.has(member))
  left.map(next => lowest_cost(weights, start.list() + [next])).min() else cost_of(weights, start)
}

// About one pair in `rarity` has a link.
fn random_weights(seed: u32, size: Int, rarity: Int) -> List<List<Int>> {
  var rng = random.new(seed)
  List.filled_by(size, a => List.filled_by(size, b => {
    if a != b and rng.below(rarity) == 0 { 1 + rng.below(20) } else { 0 }
  }))
}

test "a small knot gets the cheapest order of all" (seed: u32) {
  weights = random_weights(seed, seed % 7, 2)
  order = cheapest_order(weights)
  expect order.sorted() == List.filled_by(weights.size, member => Size(member))
  expect cost_of(weights, order) == lowest_cost(weights, [])
}

// Lays rings over each other. Any order has to cut each of them, and a hidden one cuts each just
// once, so the lowest cost is known without a search. It's returned with the weights.
fn planted_rings(seed: u32, size: Int) -> (List<List<Int>>, Int) {
  var rng = random.new(seed), hidden = List.filled_by(size, member => member)
  var weights = List.filled(size, List.filled(size, 0)), lowest = 0
  rng.shuffle(edit hidden)
  for _ in 0..2 * size {
    (ring, weight) = (hidden.filter(_ => rng.below(3) == 0), 1 + rng.below(20))
    if ring.size < 2 { continue }
    for at, member in ring { weights[ring[(at + 1) % ring.size]][member] += weight }
    lowest += weight
  }

  (weights, lowest)
}

test "so does a knot of up to 14, whose lowest cost is known beforehand" {
  for size in 7..=14 {
    for seed in 0..4 {
      (weights, lowest) = planted_rings(u32(seed), size)
      expect cost_of(weights, cheapest_order(weights)) == lowest
    }
  }
}

test "a long ring is cut at its weakest link" {
  weights = List.filled_by(40, a => List.filled_by(40, b => {
    if b != (a + 7) % 40 { 0 } else if a == 23 { 2 } else { 3 + a % 5 }
  }))

  expect cost_of(weights, cheapest_order(weights)) == 2
}

test "a guess has no cut that could be put back" (seed: u32) {
  weights = random_weights(seed, 18, 6)
  order = cheapest_order(weights)
  expect order.sorted() == List.filled_by(18, member => Size(member))

  // `below[at]` is all that the member there still reaches.
  var below = List<Set<Size>>()
  for at, member in order {
    var reached = Set.of([member])
    for earlier in 0..at {
      if weights[member][order[earlier]] == 0 { continue }
      for other in below[earlier] { reached.add(other) }
    }

    for earlier in order[..at] { expect weights[earlier][member] == 0 or reached.has(earlier) }
    below.push(reached)
  }
}

test "guesses cost within a tenth of the cheapest, over thirty knots" {
  knots = List.filled_by(30, seed => random_weights(u32(seed), 11, 3))
  guessed = knots.sum(weights => cost_of(weights, guessed_order(weights)))
  cheapest = knots.sum(weights => cost_of(weights, exact_order(weights)))
  expect cheapest <= guessed <= cheapest * 11 / 10
}
