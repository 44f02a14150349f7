import ./helpers { Module, Sketch, codebase_of, sketched }
import ./steps { Step }

fn pinned_after(listed: [Step], pins: [Ends]) -> List<Ends> {
  recorded = codebase_of([("a", "b", 1), ("a", "c", 2), ("b", "c", 4), ("c", "d", 8)])
  in_force(Set.of(pins), recorded, WorkList.of(recorded, listed)).keys()
}

test "a pin follows its link through merges, at either end" {
  expect pinned_after([:merge("b", "c")], [("a", "b")]) == [("a", "c")]
  expect pinned_after([:merge("b", "c"), :merge("a", "d")], [("a", "b")]) == [("d", "c")]
  expect pinned_after([:merge("b", "c")], [("a", "b"), ("a", "c")]) == [("a", "c")]
}

test "a pin does nothing while its link is cut, empty or inside a module" {
  expect pinned_after([:cut("a", "b"), :merge("b", "c")], [("a", "b")]) == []
  expect pinned_after([:merge("b", "c"), :cut("a", "c")], [("a", "b")]) == []
  expect pinned_after([:merge("d", "c")], [("a", "d"), ("c", "d"), ("gone", "a")]) == []
}

type Move = cut(Module, Module) | merge(Module, Module)

// The plain way gives one recorded link an enormous count, and looks where that count ends up.
fn plain_carried(recorded: Codebase, listed: [Step], link: Ends) -> List<Ends> {
  if recorded.count(link.0, link.1) == 0 { return [] }
  var dyed = recorded
  dyed.set(link.0, link.1, 1_000_000)
  left = WorkList.of(dyed, listed).left
  left.names
    .flat_map(from => left.names.map(to => (from, to)))
    .filter(((from, to)) => from != to and left.count(from, to) >= 1_000_000)
}

test "a link is pinned just when a pinned one's references are in it" (
  sketch: Sketch,
  moves: List<Move>,
  chosen: List<(Module, Module)>,
) {
  recorded = sketched(sketch + chosen.first_items(3).map(((from, to)) => (from, to, 1)))
  pins = chosen.map(((from, to)) => ("m{from}", "m{to}"))
  listed = moves.first_items(6).map(move => match move {
    :cut(from, to) => Step.cut("m{from}", "m{to}")
    :merge(absorbed, kept) => Step.merge("m{absorbed}", "m{kept}")
  })

  work = WorkList.of(recorded, listed)
  expect in_force(Set.of(pins), recorded, work)
    == Set.of(pins.flat_map(pin => plain_carried(recorded, listed, pin)))

  // Between them, the recorded links in a link have all of its references.
  for from in work.left.names {
    for to in work.left.names.filter(name => name != from) {
      parts = recorded_in((from, to), recorded, work).keys()
      expect parts.all(part => plain_carried(recorded, listed, part) == [(from, to)])
      expect parts.sum(part => recorded.count(part.0, part.1)) == work.left.count(from, to)
    }
  }
}
