// Which modules use which, and where those links lead. Modules are known here by their indexes.
import graph
import ./codebase { Codebase }

part network_lemmas

// `uses[a]` lists the modules that `a` has a link to.
pub type Network { pub readonly uses: List<List<Size>> }
  claim every targets in @uses {
    every target in targets { target < @uses.size }
  }

pub fn Network.size(self) -> Size { @uses.size }

pub spec fn Network.has_link(self, from: Int, to: Int) -> Bool {
  0 <= from < @uses.size and 0 <= to < @uses.size and @uses[from].has(to)
}

// A list of modules, in which each may have a link to the next.
pub spec data Chain { modules: List<Int> }

pub spec fn Network.connects(self, chain: Chain, from: Int, to: Int) -> Bool {
  stops = chain.modules
  stops.size > 0
    and stops[0] == from
    and stops[stops.size - 1] == to
    and every i in 1..stops.size { @has_link(stops[i - 1], stops[i]) }
}

// This is what "can reach" means in every claim. Each module reaches itself.
pub spec fn Network.reaches(self, from: Int, to: Int) -> Bool {
  opaque
  any chain: Chain { @connects(chain, from, to) }
}

// Whether these are just the links of a codebase. A module's references to itself aren't a link, so
// they never make a knot.
pub spec fn Network.mirrors(self, codebase: Codebase) -> Bool {
  @size() == codebase.size() and every from in 0..@size() {
    every to in 0..@size() {
      @has_link(from, to) == (from != to and codebase.counts[from][to] > 0)
    }
  }
}

pub fn Network.of(codebase: Codebase) -> Network {
  claim result.mirrors(codebase)

  Network { uses: List.filled_by(codebase.size(), from => targets_in(codebase.counts[from], from)) }
}

// This and `merge` follow a step of the work list, with no pass over the whole grid.
pub fn Network.cut(edit self, from: Size, to: Size) {
  require from < @size()
  claim @size() == (old self).size()
  claim every a: Int, b: Int {
    @has_link(a, b) == ((old self).has_link(a, b) and not (a == from and b == to))
  }

  @uses[from].retain(target => target != to)
}

// Makes `source` a part of `target`. A link that both had is then listed twice.
pub fn Network.merge(edit self, source: Size, target: Size) {
  require source < @size() and target < @size() and source != target
  spec before = old self
  claim @size() == before.size() - 1
  claim every from in 0..@size() {
    every to in 0..@size() {
      (a, b) = (codebase.place_before(source, from), codebase.place_before(source, to))
      @has_link(from, to)
        == (from != to
          and (before.has_link(a, b)
            or (a == target and before.has_link(source, b))
            or (b == target and before.has_link(a, source))))
    }
  }

  places = List.filled_by(@size(), module => {
    kept = if module == source { target } else { module }
    Size(if kept > source { kept - 1 } else { kept })
  })

  var joined = List.filled_by(@size(), from => {
    targets = if from == target { @uses[from] + @uses[source] } else { @uses[from] }
    targets.map(to => places[to]).filter(to => to != places[from])
  })

  joined.remove(source)
  @uses = joined
}

fn targets_in(row: [codebase.Count], from: Size) -> List<Size> {
  claim every to: Size {
    result.has(to) == (to < row.size and to != from and row[to] > 0)
  }

  var targets = List<Size>()
  for to, count in row {
    if count > 0 and to != from { targets.push(to) }
  }

  targets
}

// The same modules, with just some of their links.
pub fn Network.only(self, is_kept: fn(Size, Size) -> Bool) -> Network {
  claim result.size() == @size()
  claim every from in 0..@size() {
    every to in 0..@size() {
      result.has_link(from, to) == (@has_link(from, to) and is_kept(from, to))
    }
  }

  Network { uses: List.filled_by(@size(), from => @uses[from].filter(to => is_kept(from, to))) }
}

// The same network, with every link turned round.
pub fn Network.reversed(self) -> Network {
  claim result.size() == @size()
  claim every from: Int, to: Int { result.has_link(to, from) == @has_link(from, to) }

  var users = List.filled(@size(), List<Size>())
  for from, targets in @uses {
    for at, to in targets {
      invariant every b in 0..@size() {
        every a: Size {
          users[b].has(a)
            == ((a < from and @has_link(a, b)) or (a == from and targets[..at].has(b)))
        }
      }

      users[to].push(from)
    }
  }

  Network { uses: users }
}

// Has a flag for each module, which says whether `start` reaches it.
pub fn Network.reached_from(self, start: Size) -> List<Bool> {
  require start < @size()
  claim result.size == @size()
  claim every module in 0..@size() { result[module] == @reaches(start, module) }

  var is_reached = List.filled(@size(), false)
  _ = @sweep(start, edit is_reached, false, true)

  // No link leads out of what has been marked.
  prove every module in 0..@size() {
    if @reaches(start, module) { is_reached[module] }
  } by {
    spreads(self, m => 0 <= m < is_reached.size and is_reached[m], start, module)
  }

  is_reached
}

// Finds the modules that `start` reaches by way of those marked `open`, and marks them `closed`.
// The marks are the caller's, so that a short sweep takes no pass over all the modules.
pub fn Network.sweep<T: Equal + Plain>(
  self,
  start: Size,
  edit marks: [T],
  open: T,
  closed: T,
) -> List<Size> {
  require start < @size() and marks.size == @size()
  proved require marks[start] == open and open != closed
  claim result.has(start)
  claim every module in result {
    module < @size() and (old marks)[module] == open and @reaches(start, module)
  }

  claim every module, was in old marks {
    marks[module] == if result.has(module) { closed } else { was }
  }

  claim every module in result {
    every used in @uses[module] { marks[used] != open }
  }

  var found: List<Size> = [start], done = 0
  marks[start] = closed
  proof reaches_itself(self, start)
  while done < found.size {
    // The modules before `done` have had their links followed, and the rest are waiting.
    invariant 0 <= done <= found.size
      and @has_swept(start, old marks, marks, open, closed, found, done)

    from = found[done]
    for at, to in @uses[from] {
      invariant done < found.size
        and found[done] == from
        and @has_swept(start, old marks, marks, open, closed, found, done)
      invariant every used in @uses[from][..at] { marks[used] != open }

      if marks[to] == open {
        proof reaches_onward(self, start, from, to)
        marks[to] = closed
        found.push(to)
      }
    }

    done += 1
  }

  found
}

// What holds once a sweep has followed the links of the first `done` modules that it found.
spec fn Network.has_swept<T: Equal + Plain>(
  self,
  start: Size,
  before: [T],
  marks: [T],
  open: T,
  closed: T,
  found: [Size],
  done: Int,
) -> Bool {
  before.size == @size()
    and marks.size == @size()
    and found.has(start)
    and (every module in found {
      module < @size() and before[module] == open and @reaches(start, module)
    })
    and (every module in 0..@size() {
      marks[module] == if found.has(module) { closed } else { before[module] }
    })
    and every at, module in found {
      at >= done or every used in @uses[module] { marks[used] != open }
    }
}

// Every module, beginning with the last that a depth-first search is done with.
pub fn Network.depth_first_order(self) -> List<Size> {
  claim every module in result { module < @size() }
  claim every module in 0..@size() { result.has(module) }

  walkable = graph.Graph.filled_by(@size(), (edges, from) => {
    for to in @uses[from] { edges.add(to) }
  })

  walkable.postorder(List.filled_by(@size(), module => module))
    .reversed()
    .map(module => Size(module))
}

// Has a flag for each module, which says whether a change to `changed` could reach it. That's so of
// whatever uses it, directly or through other modules.
pub fn Network.affected_by(self, changed: Size) -> List<Bool> {
  require changed < @size()
  claim result.size == @size()
  claim every module in 0..@size() { result[module] == @reaches(module, changed) }

  backward = @reversed()
  proof reaches_backward(self, backward)
  backward.reached_from(changed)
}
