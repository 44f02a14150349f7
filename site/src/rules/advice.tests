import random
import ./helpers { Module, Sketch, Weight, codebase_of, plain_knots, plain_reach, sketched }

// Three loops pass through "hub". They have 2, 4 and 2 members, and cost 1, 2 and 7 to break.
fn flower() -> Layout {
  Layout.of(codebase_of([
    ("hub", "a", 5), ("a", "hub", 1),
    ("hub", "b", 9), ("b", "c", 2), ("c", "d", 9), ("d", "hub", 9),
    ("hub", "e", 7), ("e", "hub", 20),
    ("x", "y", 3), ("y", "x", 4), ("x", "hub", 1),
  ]))
}

test "the largest knot comes first, with the cut that frees the most for its cost" {
  [large, small] = for_each_knot(flower()) else panic("there should be two knots")
  expect large.members == ["a", "b", "c", "d", "e", "hub"]
  expect large.cuts == [
    Suggestion { step: :cut("b", "c"), references: 2, remaining: 3 },
    Suggestion { step: :cut("a", "hub"), references: 1, remaining: 5 },
    Suggestion { step: :cut("hub", "e"), references: 7, remaining: 5 },
  ]
  expect small.cuts == [Suggestion { step: :cut("x", "y"), references: 3, remaining: 0 }]
}

test "merges are for pairs that use each other, and the closest comes first" {
  expect for_each_knot(flower())[0].merges == [
    Suggestion { step: :merge("e", "hub"), references: 27, remaining: 5 },
    Suggestion { step: :merge("a", "hub"), references: 6, remaining: 5 },
  ]
}

test "of two ways that cost the same, the one with fewer cuts is chosen" {
  layout = Layout.of(codebase_of([
    ("a", "b", 2), ("b", "c", 1), ("b", "d", 1), ("c", "a", 5), ("d", "a", 5),
  ]))
  expect for_each_knot(layout)[0].cuts.map(cut => cut.step) == [:cut("a", "b")]
}

test "the cuts leave no cycle, and each of them is needed" (sketch: Sketch) {
  built = sketched(sketch)
  cuts = for_each_knot(Layout.of(built)).flat_map(advice => advice.cuts.map(cut => cut.step))
  reach = plain_reach(steps.WorkList.of(built, cuts).left)
  for a in 0..built.size() {
    for b in 0..a { expect not (reach[a][b] and reach[b][a]) }
  }

  for spared in cuts {
    expect steps.largest_knot(steps.WorkList.of(built, cuts.filter(cut => cut != spared)).left) > 0
  }
}

test "each knot that the plain way finds has a card, from the largest down" (sketch: Sketch) {
  built = sketched(sketch)
  cards = for_each_knot(Layout.of(built))
  expect cards.map(card => card.members).sorted() == plain_knots(built)
  for at in 1..cards.size { expect cards[at - 1].members.size >= cards[at].members.size }
}

test "a suggestion says what its step alone would leave of its own knot" (sketch: Sketch) {
  built = sketched(sketch)
  for card in for_each_knot(Layout.of(built)) {
    for offer in card.cuts + card.merges {
      pieces = plain_knots(offer.step.applied_to(built)).filter(piece => card.members.has(piece[0]))
      expect offer.remaining == (pieces.map(piece => piece.size).max() else 0)
    }
  }
}

test "a knot with more cuts than estimates lists them all, and estimates the cheapest" {
  var built = codebase_of([("hub", "hub", 0)])
  for number in reverse 1..=max_estimates + 2 {
    _ = built.add("m{number}")
    built.set("hub", "m{number}", 100)
    built.set("m{number}", "hub", number)
  }

  cuts = for_each_knot(Layout.of(built))[0].cuts
  expect cuts.map(cut => cut.references) == List.filled_by(62, at => at + 1)
  expect cuts[..60].all(cut => cut.remaining == 62) and cuts[60..].all(cut => cut.remaining is none)
}

// The references and the links of the best of all the sets of cuts that leave no cycle.
fn plain_fewest(built: Codebase) -> (Int, Int) {
  var ways: List<(Codebase, Int)> = [(built, 0)]
  for from in built.names {
    for to in built.names {
      if from == to or built.count(from, to) == 0 { continue }
      for (left, links) in copy ways {
        var smaller = left
        smaller.set(from, to, 0)
        ways.push((smaller, links + 1))
      }
    }
  }

  ways
      .filter(((left, _)) => plain_knots(left).is_empty())
      .map(((left, links)) => (built.total() - left.total(), links))
      .min()
    else panic("cutting every link leaves no cycle")
}

// The counts are so low that the cheapest ways often tie.
test "no other set of cuts takes fewer references, or as many in fewer links" {
  set_time_limit(120s)
  var rng = random.new(1)
  for _ in 0..150 {
    built = sketched(
      List.filled_by(
        10,
        _ => (Module(rng.below(4)), Module(rng.below(4)), Weight(1 + rng.below(2))),
      )
    )
    cards = for_each_knot(Layout.of(built))
    expect (cards.sum(card => card.references_cut()), cards.sum(card => card.cuts.size))
      == plain_fewest(built)
  }
}
