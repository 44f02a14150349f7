import random
import ./grid
import ./helpers {
  Module, Sketch, Weight, cells_of, codebase_of, plain_knots, plain_reach, sketched,
}

// Three loops pass through "hub". They have 2, 4 and 2 members, and cost 1, 2 and 7 to break.
fn flower() -> Layout {
  Layout.of(codebase_of([
    ("hub", "a", 5), ("a", "hub", 1),
    ("hub", "b", 9), ("b", "c", 2), ("c", "d", 9), ("d", "hub", 9),
    ("hub", "e", 7), ("e", "hub", 20),
    ("x", "y", 3), ("y", "x", 4), ("x", "hub", 1),
  ]))
}

test "the largest knot comes first, with the cut that frees the most for its cost" {
  [large, small] = for_each_knot(flower()) else panic("there should be two knots")
  expect large.members == ["a", "b", "c", "d", "e", "hub"]
  expect large.cuts == [
    Suggestion { step: :cut("b", "c"), references: 2, remaining: 3 },
    Suggestion { step: :cut("a", "hub"), references: 1, remaining: 5 },
    Suggestion { step: :cut("hub", "e"), references: 7, remaining: 5 },
  ]
  expect small.cuts == [Suggestion { step: :cut("x", "y"), references: 3, remaining: 0 }]
}

test "merges are for pairs that use each other, and the closest comes first" {
  expect for_each_knot(flower())[0].merges == [
    Suggestion { step: :merge("e", "hub"), references: 27, remaining: 5 },
    Suggestion { step: :merge("a", "hub"), references: 6, remaining: 5 },
  ]
}

test "of two ways that cost the same, the one with fewer cuts is chosen" {
  layout = Layout.of(codebase_of([
    ("a", "b", 2), ("b", "c", 1), ("b", "d", 1), ("c", "a", 5), ("d", "a", 5),
  ]))
  expect for_each_knot(layout)[0].cuts.map(cut => cut.step) == [:cut("a", "b")]
}

test "the cuts leave no cycle, and each of them is needed" (sketch: Sketch) {
  built = sketched(sketch)
  cuts = for_each_knot(Layout.of(built)).flat_map(advice => advice.cuts.map(cut => cut.step))
  reach = plain_reach(steps.WorkList.of(built, cuts).left)
  for a in 0..built.size() {
    for b in 0..a { expect not (reach[a][b] and reach[b][a]) }
  }

  for left_out in cuts {
    expect steps.largest_knot(steps.WorkList.of(built, cuts.filter(cut => cut != left_out)).left)
      > 0
  }
}

test "each knot that the plain way finds has a card, from the largest down" (sketch: Sketch) {
  built = sketched(sketch)
  cards = for_each_knot(Layout.of(built))
  expect cards.map(card => card.members).sorted() == plain_knots(built)
  for at in 1..cards.size { expect cards[at - 1].members.size >= cards[at].members.size }
}

test "a suggestion says what its step alone would leave of its own knot" (sketch: Sketch) {
  built = sketched(sketch)
  for card in for_each_knot(Layout.of(built)) {
    for offer in card.cuts + card.merges {
      pieces = plain_knots(offer.step.applied_to(built)).filter(piece => card.members.has(piece[0]))
      expect offer.remaining == (pieces.map(piece => piece.size).max() else 0)
    }
  }
}

test "a knot with more cuts than estimates lists them all, and estimates the cheapest" {
  var built = codebase_of([("hub", "hub", 0)])
  for number in reverse 1..=max_estimates + 2 {
    _ = built.add("m{number}")
    built.set("hub", "m{number}", 100)
    built.set("m{number}", "hub", number)
  }

  cuts = for_each_knot(Layout.of(built))[0].cuts
  expect cuts.map(cut => cut.references) == List.filled_by(62, at => at + 1)
  expect cuts[..60].all(cut => cut.remaining == 62) and cuts[60..].all(cut => cut.remaining is none)
}

fn with_only(built: Codebase, links: [(Text, Text)]) -> Codebase {
  var left = built
  for from in built.names {
    for to in built.names {
      if not links.has((from, to)) { left.set(from, to, 0) }
    }
  }

  left
}

// The references and the links of the best of all the sets of cuts that spare the pins, and leave
// no knot but those that the pins make by themselves.
fn plain_fewest(built: Codebase, pins: [(Text, Text)] = []) -> (Int, Int) {
  bound_to_stay = plain_knots(with_only(built, pins))
  var ways: List<(Codebase, Int)> = [(built, 0)]
  for from in built.names {
    for to in built.names {
      if from == to or built.count(from, to) == 0 or pins.has((from, to)) { continue }
      for (left, links) in copy ways {
        var smaller = left
        smaller.set(from, to, 0)
        ways.push((smaller, links + 1))
      }
    }
  }

  ways
      .filter(((left, _)) => plain_knots(left) == bound_to_stay)
      .map(((left, links)) => (built.total() - left.total(), links))
      .min()
    else panic("cutting every other link leaves just the pins")
}

// The counts are so low that the cheapest ways often tie.
test "no other set of cuts takes fewer references, or as many in fewer links" {
  set_time_limit(120s)
  var rng = random.new(1)
  for _ in 0..150 {
    built = sketched(
      List.filled_by(
        10,
        _ => (Module(rng.below(4)), Module(rng.below(4)), Weight(1 + rng.below(2))),
      )
    )
    cards = for_each_knot(Layout.of(built))
    expect (cards.sum(card => card.references_cut()), cards.sum(card => card.cuts.size))
      == plain_fewest(built)
  }
}

test "no set of cuts that spares the pins does as much for less" {
  set_time_limit(120s)
  var rng = random.new(2), loops_with_cuts = 0
  for _ in 0..300 {
    built = sketched(
      List.filled_by(
        12,
        _ => (Module(rng.below(4)), Module(rng.below(4)), Weight(1 + rng.below(3))),
      )
    )
    pins =
      built.names.flat_map(from => built.names.map(to => (from, to))).filter(_ => rng.below(3) == 0)
    cards = for_each_knot(Layout.of(built, pins: cells_of(built, pins)))
    expect (cards.sum(card => card.references_cut()), cards.sum(card => card.cuts.size))
      == plain_fewest(built, pins: pins)
    loops_with_cuts += cards.count(card => not card.looped.is_empty() and not card.cuts.is_empty())
  }

  expect loops_with_cuts > 20
}

type Link = (Int, Int, Int)

fn named(links: [Link]) -> Codebase {
  names = List.filled_by(200, number => "m{number}")
  codebase_of(links.map(((from, to, count)) => (names[from][..], names[to][..], count)))
}

// A ring through every module, and up to this many other links, in a random order. Most counts are
// small. If `is_one_way`, the others only skip ahead, so every loop takes the link back to 0.
fn drawn_knot(seed: u32, size: Int, others: Int, is_one_way: Bool = false) -> List<Link> {
  var rng = random.new(seed), ends = Set.of(List.filled_by(size, at => (at, (at + 1) % size)))
  for _ in 0..others {
    (a, b) = (rng.below(size), rng.below(size))
    if a < b or (a > b and not is_one_way) { ends.add((a, b)) }
  }

  var links = ends.map(((from, to)) => (from, to, 1 + rng.below(1 + rng.below(40))))
  rng.shuffle(edit links)
  links
}

test "pins steer the cuts and the red marks, which leave just the pins' own loops" (seed: u32) {
  size = 2 + Int(seed) % 19
  var rng = random.new(~seed)

  // A module's references to itself may be pinned too, which mustn't count as a loop.
  own = List.filled_by(2, _ => rng.below(size)).map(module => (module, module, 3))
  built = named(drawn_knot(seed, size, 2 * size) + own)
  pins =
    built.names.flat_map(from => built.names.map(to => (from, to))).filter(_ => rng.below(5) < 2)
  (layout, unpinned) = (Layout.of(built, pins: cells_of(built, pins)), Layout.of(built))
  [card] = for_each_knot(layout) else panic("there should be one knot")
  loops = plain_knots(with_only(built, pins))
  expect not card.cuts.any(cut => pins.has(cut.step.ends()))
  expect plain_knots(steps.WorkList.of(built, card.cut_steps()).left) == loops
  expect card.looped == loops.flat_map(members => members).sorted()
  expect card.remaining == (loops.map(members => members.size).max() else 0)
  listed = layout.order.map(module => built.names[module])
  for members in loops {
    first = listed.find_where(name => members.has(name)) else 0
    expect listed[first..first + members.size].sorted() == members
  }

  expect card.merges == for_each_knot(unpinned)[0].merges
  expect layout.knots == unpinned.knots and layout.layers == unpinned.layers

  for mark in grid.Grid.of(layout, :by_layer).marks {
    (from, to) = (built.names[mark.from], built.names[mark.to])
    is_red = grid.role_of(layout, mark.from, mark.to) is :upward
    is_in_loop = loops.any(members => members.has(from) and members.has(to))
    expect is_red == card.cut_steps().has(:cut(from, to))
    expect is_red == (mark.row < mark.column and not is_in_loop)
  }
}

fn card_for(links: [Link], pins: [Link]) -> Advice {
  built = named(links)
  cells = cells_of(built, pins.map(((from, to, _)) => ("m{from}", "m{to}")))
  [card] = for_each_knot(Layout.of(built, pins: cells)) else panic("there should be one knot")
  card
}

// About a quarter of the links that go down some hidden order, so that they form no loop.
fn drawn_pins(seed: u32, size: Int, links: [Link]) -> List<Link> {
  var rng = random.new(~seed), hidden = List.filled_by(size, member => member)
  rng.shuffle(edit hidden)
  links.filter(((from, to, _)) => hidden[to] < hidden[from] and rng.below(4) == 0)
}

// Takes away the links to modules that use nothing, for as long as there are any.
fn has_cycle(take links: List<Link>) -> Bool {
  loop {
    users = Set.of(links.map(link => link.0))
    if links.all(link => users.has(link.1)) { return not links.is_empty() }
    links.retain(link => users.has(link.1))
  }
}

test "no unpinned link untangles a knot by itself for less than its card's cuts" {
  set_time_limit(180s)
  var compared = 0
  for seed in 0..120 {
    size = if seed < 116 { 15 + seed % 29 } else { 200 }
    links = drawn_knot(u32(seed), size, size / 3, is_one_way: seed % 3 > 0)
    pins = if seed % 2 == 0 { drawn_pins(u32(seed), size, links) } else { [] }
    cost = card_for(links, pins).references_cut()
    cheapest = links
        .sorted_by(link => link.2)
        .first_where(cut => not pins.has(cut) and not has_cycle(links.filter(link => link != cut)))
      else continue
    expect cost <= cheapest.2
    compared += 1
  }

  expect compared > 70
}

// For every set of modules, finds the fewest references to cut if that set comes first.
fn fewest_references(size: Int, links: [Link], pins: [Link]) -> Int {
  too_dear = links.sum(link => link.2) + 1
  uses = List.filled_by(
    size,
    from => links
      .filter(link => link.0 == from)
      .map(link => (1 << link.1, if pins.has(link) { too_dear } else { link.2 })),
  )
  var fewest = List.filled(1 << size, too_dear)
  fewest[0] = 0
  for set in 0..1 << size {
    for next, targets in uses {
      if set & (1 << next) != 0 { continue }
      var cost = fewest[set]
      for (target, count) in targets {
        if set & target == 0 { cost += count }
      }

      fewest[set | (1 << next)] = min(fewest[set | (1 << next)], cost)
    }
  }

  fewest[fewest.size - 1]
}

test "at least 19 in 20 knots of 15 to 18 get the fewest references, with pins or without" {
  set_time_limit(180s)
  (has_pins, others) = (each(false, true), each(6, 25, 120))
  var dearer = 0
  for seed in 0..20 {
    size = 15 + seed % 4
    links = drawn_knot(u32(seed), size, others)
    pins = if has_pins { drawn_pins(u32(seed), size, links) } else { [] }
    (cost, fewest) = (card_for(links, pins).references_cut(), fewest_references(size, links, pins))
    expect cost >= fewest
    if cost > fewest { dearer += 1 }
  }

  expect dearer <= 1
}
