// A knot is two or more modules that can all reach each other.
import ./network { Network }

part knots_lemmas

pub spec fn reach_each_other(links: Network, a: Int, b: Int) -> Bool {
  links.reaches(a, b) and links.reaches(b, a)
}

// The members of a knot have the same label, and any other module has a label to itself.
pub type Knots { pub readonly links: Network, pub readonly labels: List<Size> }
  claim @labels.size == @links.size()
  claim every label in @labels { label < @labels.size }
  // Two modules share a knot when each can reach the other, and only then.
  claim every a in 0..@labels.size {
    every b in 0..@labels.size { (@labels[a] == @labels[b]) == reach_each_other(@links, a, b) }
  }

// A module is `reached` only while one knot is being found, and is `placed` once its own has been.
type Stage = waiting | reached | placed

// A knot's label is its lowest member. The work list calls this for every step, so it follows each
// link only a few times.
pub fn Knots.of(take links: Network) -> Knots {
  claim result.links == links

  size = links.size()
  backward = links.reversed()
  proof network.is_transitive(links)

  // Any order gives the same knots. This one is for speed, as each knot comes after all that it
  // uses.
  starts = backward.depth_first_order()
  var labels = List.filled(size, Size(0)), stages = List.filled(size, Stage.waiting)
  for done, first in starts {
    invariant are_labeled_so_far(links, labels, stages)
    invariant every a in starts[..done] { stages[a] is :placed }

    if stages[first] is :placed { continue }
    spec before = labels
    members = place_knot(links, backward, first, edit stages)
    label = members.min() else panic("a knot has its first member")
    for at, module in members {
      invariant labels.size == size and every a in 0..size {
        labels[a] == if members[..at].has(a) { label } else { before[a] }
      }

      labels[module] = label
    }
  }

  Knots { links, labels }
}

// Finds all that `first` reaches and is reached by, and marks them as placed.
fn place_knot(links: Network, backward: Network, first: Size, edit stages: [Stage]) -> List<Size> {
  spec size = links.size()
  proved require network.are_opposite(links, backward) and backward.size() == size
  proved require first < size and stages.size == size and stages[first] is :waiting
  proved require every a, stage in stages {
    stage is :waiting or (stage is :placed and not reach_each_other(links, first, a))
  }

  claim every a: Size {
    result.has(a) == (a < size and reach_each_other(links, first, a))
  }

  claim every a, was in old stages {
    stages[a] == if result.has(a) { Stage.placed } else { was }
  }

  reached = links.sweep(first, edit stages, Stage.waiting, Stage.reached)
  members = backward.sweep(first, edit stages, Stage.reached, Stage.placed)
  proof network.reaches_backward(links, backward)
  prove every a in 0..size { members.has(a) == reach_each_other(links, first, a) } by {
    sweeps_find_knot(links, backward, first, reached, members, a)
  }

  // In the order that `Knots.of` uses, all that's outside this knot and in its reach has been
  // placed, so the first sweep finds only members. But nothing proves that of the order. The proof
  // needs the second sweep to pick out the members, and this loop to put any others back.
  spec swept = stages
  for at, module in reached {
    invariant stages.size == size and every a in 0..size {
      is_put_back = swept[a] is :reached and reached[..at].has(a)
      stages[a] == if is_put_back { Stage.waiting } else { swept[a] }
    }

    if stages[module] is :reached { stages[module] = :waiting }
  }

  members
}

pub fn Knots.size(self) -> Size { @labels.size }

pub fn Knots.are_together(self, a: Size, b: Size) -> Bool { @labels[a] == @labels[b] }

// Whether a module shares a knot with some other.
pub spec fn Knots.is_knotted(self, module: Int) -> Bool {
  0 <= module < @size()
    and any other in 0..@size() { other != module and @labels[other] == @labels[module] }
}

// The same for code, which can't call a spec function.
pub fn Knots.is_in_knot(self, module: Size) -> Bool {
  require module < @size()
  claim result == @is_knotted(module)

  @members(module).any(other => other != module)
}

// The modules that have a label, from the lowest.
pub spec fn Knots.labeled(self, label: Int) -> List<Int> {
  claim every module in result { 0 <= module < @size() and @labels[module] == label }
  claim every module in 0..@size() {
    if @labels[module] == label { result.has(module) }
  }

  claim every late in 0..result.size {
    every early in 0..late { result[early] < result[late] }
  }

  range_list(0, @size()).filter(module => @labels.get(module) == label)
}

// The modules in the same knot as this one. If it's in none, that's just itself.
pub fn Knots.members(self, module: Size) -> List<Size> {
  require module < @size()
  claim result.map(member => Int(member)) == @labeled(@labels[module])
  claim every other: Size {
    result.has(other) == (other < @size() and reach_each_other(@links, module, other))
  }

  var members = List<Size>()
  for other, label in @labels {
    if label == @labels[module] { members.push(other) }
  }

  members
}

// How many modules are in this one's knot, or 1 if it's in none.
pub fn Knots.size_around(self, module: Size) -> Size {
  require module < @size()
  claim result == range_list(0, @size()).count(other => reach_each_other(@links, module, other))

  @labels.count(label => label == @labels[module])
}

// How many modules the largest knot has, or 0 if there are no knots.
pub fn Knots.largest(self) -> Size {
  claim every module in 0..@size() { @size_around(module) <= max(result, 1) }
  claim result == 0 or (result > 1 and any module in 0..@size() { @size_around(module) == result })

  @largest_among(List.filled(@size(), true))
}

pub spec fn Knots.is_all_flagged(self, module: Int, is_flagged: [Bool]) -> Bool {
  every other in 0..@size() {
    if reach_each_other(@links, module, other) { is_flagged.get(other) == true }
  }
}

// Like `largest`, counting only the knots whose members are all flagged.
pub fn Knots.largest_among(self, is_flagged: [Bool]) -> Size {
  require is_flagged.size == @size()
  claim every module in 0..@size() {
    if @is_all_flagged(module, is_flagged) { @size_around(module) <= max(result, 1) }
  }

  claim result == 0
    or (result > 1 and any module in 0..@size() {
      @is_all_flagged(module, is_flagged) and @size_around(module) == result
    })

  // Both of these go by label.
  var sizes = List.filled(@size(), Size(0)), is_whole = List.filled(@size(), true)
  for done, label in @labels {
    invariant sizes.size == @size()
      and every other, size in sizes { size == @labels[..done].count(earlier => earlier == other) }
    invariant is_whole.size == @size() and every other, whole in is_whole {
      whole == every module in 0..done { @labels[module] != other or is_flagged[module] }
    }

    sizes[label] += 1
    if not is_flagged[done] { is_whole[label] = false }
  }

  prove every module, label in @labels {
    sizes[label] == @size_around(module) and is_whole[label] == @is_all_flagged(module, is_flagged)
  }

  var largest: Size = 0
  for label in @labels {
    if is_whole[label] and sizes[label] > max(largest, 1) { largest = sizes[label] }
  }

  largest
}
