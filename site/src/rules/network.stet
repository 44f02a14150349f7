// Which modules use which, and where those links lead. Modules are known here by their indexes.
import ./codebase { Codebase }

part network_lemmas

// `uses[a]` lists the modules that `a` has a link to.
pub type Network { pub readonly uses: List<List<Size>> }
  claim every targets in @uses {
    every target in targets { target < @uses.size }
  }

pub fn Network.size(self) -> Size { @uses.size }

pub spec fn Network.has_link(self, from: Int, to: Int) -> Bool {
  0 <= from < @uses.size and 0 <= to < @uses.size and @uses[from].has(to)
}

// A list of modules, in which each may have a link to the next.
pub spec data Chain { modules: List<Int> }

pub spec fn Network.connects(self, chain: Chain, from: Int, to: Int) -> Bool {
  stops = chain.modules
  stops.size > 0
    and stops[0] == from
    and stops[stops.size - 1] == to
    and every i in 1..stops.size { @has_link(stops[i - 1], stops[i]) }
}

// This is what "can reach" means in every claim. Each module reaches itself.
pub spec fn Network.reaches(self, from: Int, to: Int) -> Bool {
  opaque
  any chain: Chain { @connects(chain, from, to) }
}

// Whether these are just the links of a codebase. A module's references to itself aren't a link, so
// they never make a knot.
pub spec fn Network.mirrors(self, codebase: Codebase) -> Bool {
  @size() == codebase.size() and every from in 0..@size() {
    every to in 0..@size() {
      @has_link(from, to) == (from != to and codebase.counts[from][to] > 0)
    }
  }
}

pub fn Network.of(codebase: Codebase) -> Network {
  claim result.mirrors(codebase)

  Network { uses: List.filled_by(codebase.size(), from => targets_in(codebase.counts[from], from)) }
}

fn targets_in(row: [codebase.Count], from: Size) -> List<Size> {
  claim every to: Size {
    result.has(to) == (to < row.size and to != from and row[to] > 0)
  }

  var targets = List<Size>()
  for to, count in row {
    if count > 0 and to != from { targets.push(to) }
  }

  targets
}

// The same modules, with just some of their links.
pub fn Network.only(self, is_kept: fn(Size, Size) -> Bool) -> Network {
  claim result.size() == @size()
  claim every from in 0..@size() {
    every to in 0..@size() {
      result.has_link(from, to) == (@has_link(from, to) and is_kept(from, to))
    }
  }

  Network { uses: List.filled_by(@size(), from => @uses[from].filter(to => is_kept(from, to))) }
}

// The same network, with every link turned round.
pub fn Network.reversed(self) -> Network {
  claim result.size() == @size()
  claim every from: Int, to: Int { result.has_link(to, from) == @has_link(from, to) }

  var users = List.filled(@size(), List<Size>())
  for from, targets in @uses {
    for at, to in targets {
      invariant every b in 0..@size() {
        every a: Size {
          users[b].has(a)
            == ((a < from and @has_link(a, b)) or (a == from and targets[..at].has(b)))
        }
      }

      users[to].push(from)
    }
  }

  Network { uses: users }
}

// Has a flag for each module, which says whether `start` reaches it.
pub fn Network.reached_from(self, start: Size) -> List<Bool> {
  require start < @size()
  claim result.size == @size()
  claim every module in 0..@size() { result[module] == @reaches(start, module) }

  var is_reached = List.filled(@size(), false)
  var waiting: List<Size> = [start]
  is_reached[start] = true
  proof reaches_itself(self, start)
  while waiting.pop() is some(from) {
    invariant every module in waiting { module < @size() and is_reached[module] }
    invariant every module in 0..@size() {
      if is_reached[module] { @reaches(start, module) }
    }

    // A module that's no longer waiting has had all of its links followed.
    invariant every a in 0..@size() {
      if is_reached[a] and not waiting.has(a) {
        every b in @uses[a] { is_reached[b] }
      }
    }

    for at, to in @uses[from] {
      invariant every b in @uses[from][..at] { is_reached[b] }
      invariant every a in 0..@size() {
        if is_reached[a] and a != from and not waiting.has(a) {
          every b in @uses[a] { is_reached[b] }
        }
      }

      if not is_reached[to] {
        proof reaches_onward(self, start, from, to)
        is_reached[to] = true
        waiting.push(to)
      }
    }
  }

  // Nothing is waiting, so no link leads out of what has been marked.
  prove every module in 0..@size() {
    if @reaches(start, module) { is_reached[module] }
  } by {
    spreads(self, m => 0 <= m < is_reached.size and is_reached[m], start, module)
  }

  is_reached
}

// Has a flag for each module, which says whether a change to `changed` could reach it. That's so of
// whatever uses it, directly or through other modules.
pub fn Network.affected_by(self, changed: Size) -> List<Bool> {
  require changed < @size()
  claim result.size == @size()
  claim every module in 0..@size() { result[module] == @reaches(module, changed) }

  backward = @reversed()
  proof reaches_backward(self, backward)
  backward.reached_from(changed)
}
