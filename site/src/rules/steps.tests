import ./helpers { Module, Sketch, codebase_of, plain_largest_knot, sketched }

// The ring a → b → c → d → a, with a shortcut back from b.
fn ring() -> Codebase {
  codebase_of([("a", "b", 1), ("b", "c", 2), ("c", "d", 4), ("d", "a", 8), ("b", "a", 16)])
}

fn figures(list: WorkList) -> List<(Int, Int, Int)> {
  list.outcomes.map(outcome => (outcome.references, Int(outcome.before), Int(outcome.after)))
}

test "each step starts from what the one before it left" {
  list = WorkList.of(ring(), [:merge("d", "c"), :cut("c", "a"), :merge("b", "a")])
  expect figures(list) == [(4, 4, 3), (8, 3, 2), (17, 2, 0)]
  expect list.references_cut() == 8
  expect list.left.names == ["a", "c"] and list.left.total() == 31 - 8
}

test "a step whose link or module has gone does nothing" {
  list = WorkList.of(ring(), [
    :merge("d", "c"), :cut("d", "a"), :merge("d", "a"), :cut("a", "c"), :cut("c", "c"),
    :merge("a", "a"),
  ])
  expect list.outcomes.map(outcome => outcome.applies) == [true, false, false, false, false, false]
  expect list.left.total() == 31 and list.references_cut() == 0
  expect list.merged_into("a") == []
}

test "a merge can make a knot" {
  chain = codebase_of([("a", "b", 1), ("b", "c", 1), ("c", "d", 1)])
  expect figures(WorkList.of(chain, [:merge("d", "a")])) == [(0, 0, 3)]
}

test "a merged module brings its own parts along" {
  list = WorkList.of(ring(), [:merge("d", "c"), :merge("c", "a")])
  expect list.merged_into("a") == ["c", "d"] and list.merged_into("b") == []
}

test "a cell counts as cut only while it's there and empty" {
  expect WorkList.of(ring(), [:cut("a", "c"), :cut("b", "a"), :cut("b", "a")]).cut_of("b", "a") == 1
  expect WorkList.of(ring(), [:cut("b", "a"), :merge("d", "b")]).cut_of("b", "a") is none
  expect WorkList.of(ring(), [:cut("b", "a"), :merge("b", "c")]).cut_of("b", "a") is none
}

test "a cut leaves the link the other way, and every other link of its two modules" {
  left = Step.cut("b", "a").applied_to(ring())
  expect left.counts == [[0, 1, 0, 0], [0, 0, 2, 0], [0, 0, 0, 4], [8, 0, 0, 0]]
}

type Move = cut(Module, Module) | merge(Module, Module)

// The plain way keeps each recorded link as it is, and only notes which module now owns each end.
data Link { from: Text, to: Text, count: Int }

fn between(links: [Link], owners: Map<Text, Text>, from: Str, to: Str) -> Int {
  links.filter(link => owners[link.from] == from and owners[link.to] == to).sum(link => link.count)
}

test "the work list agrees with a plain list of links" (sketch: Sketch, moves: List<Move>) {
  recorded = sketched(sketch)
  names = recorded.names
  var links =
    names.flat_map(from => names.map(to => Link { from, to, count: recorded.count(from, to) }))
  var owners = Map.of(names, name => (name, name)), tried = List<Step>()
  for move in moves {
    step: Step = match move {
      :cut(from, to) => :cut("m{from}", "m{to}")
      :merge(absorbed, kept) => :merge("m{absorbed}", "m{kept}")
    }

    (first, second) = step.ends()
    are_both_there = first != second and owners.get(first) == first and owners.get(second) == second
    var references = if are_both_there { between(links, owners, first, second) } else { 0 }
    applies = are_both_there and (references > 0 or step is :merge(_, _))
    if applies and step is :cut(_, _) {
      links.retain(link => owners[link.from] != first or owners[link.to] != second)
    } else if applies {
      references += between(links, owners, second, first)
      for name in names {
        if owners[name] == first { owners[name] = second }
      }
    }

    tried.push(step)
    list = WorkList.of(recorded, tried)
    outcome = list.outcomes[tried.size - 1]
    expect (outcome.applies, outcome.references) == (applies, references)
    expect outcome.after == plain_largest_knot(list.left)
    expect list.references_cut() == recorded.total() - links.sum(link => link.count)
    expect list.left.names == names.filter(name => owners[name] == name)
    for from in list.left.names {
      expect list.merged_into(from)
        == names.filter(name => name != from and owners[name] == from).sorted()
      for to in list.left.names {
        expect list.left.count(from, to) == between(links, owners, from, to)
      }
    }
  }
}
