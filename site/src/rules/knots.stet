// A knot is two or more modules that can all reach each other.
import ./network { Network }

pub spec fn reach_each_other(links: Network, a: Int, b: Int) -> Bool {
  links.reaches(a, b) and links.reaches(b, a)
}

// The members of a knot have the same label, and any other module has a label to itself.
pub type Knots { pub readonly links: Network, pub readonly labels: List<Size> }
  claim @labels.size == @links.size()
  claim every label in @labels { label < @labels.size }
  // Two modules share a knot when each can reach the other, and only then.
  claim every a in 0..@labels.size {
    every b in 0..@labels.size { (@labels[a] == @labels[b]) == reach_each_other(@links, a, b) }
  }

pub fn Knots.of(take links: Network) -> Knots {
  claim result.links == links

  size = links.size()
  backward = links.reversed()
  proof network.reaches_backward(links, backward)
  proof network.is_transitive(links)

  // No module has `size` as its index, so that stands for no label yet.
  var labels = List.filled(size, size)
  for first in 0..size {
    invariant labels.size == size
    invariant every a in 0..first { labels[a] != size }
    invariant every a in 0..size {
      if labels[a] != size {
        labels[a] < first and reach_each_other(links, a, labels[a]) and every b in 0..size {
          if reach_each_other(links, a, b) { labels[b] == labels[a] }
        }
      }
    }

    if labels[first] != size { continue }
    proof network.reaches_itself(links, first)
    (is_below, is_above) = (links.reached_from(first), backward.reached_from(first))
    labels = List.filled_by(size, a => if is_below[a] and is_above[a] { first } else { labels[a] })
  }

  Knots { links, labels }
}

pub fn Knots.size(self) -> Size { @labels.size }

pub fn Knots.are_together(self, a: Size, b: Size) -> Bool { @labels[a] == @labels[b] }

// Whether a module shares a knot with some other.
pub spec fn Knots.is_knotted(self, module: Int) -> Bool {
  0 <= module < @size()
    and any other in 0..@size() { other != module and @labels[other] == @labels[module] }
}

// The modules that have a label, from the lowest.
pub spec fn Knots.labeled(self, label: Int) -> List<Int> {
  claim every module in result { 0 <= module < @size() and @labels[module] == label }
  claim every module in 0..@size() {
    if @labels[module] == label { result.has(module) }
  }

  claim every late in 0..result.size {
    every early in 0..late { result[early] < result[late] }
  }

  range_list(0, @size()).filter(module => @labels.get(module) == label)
}

// The modules in the same knot as this one. If it's in none, that's just itself.
pub fn Knots.members(self, module: Size) -> List<Size> {
  require module < @size()
  claim result.map(member => Int(member)) == @labeled(@labels[module])
  claim every other: Size {
    result.has(other) == (other < @size() and reach_each_other(@links, module, other))
  }

  var members = List<Size>()
  for other, label in @labels {
    if label == @labels[module] { members.push(other) }
  }

  members
}

// How many modules are in this one's knot, or 1 if it's in none.
pub fn Knots.size_around(self, module: Size) -> Size {
  require module < @size()
  claim result == range_list(0, @size()).count(other => reach_each_other(@links, module, other))

  @labels.count(label => label == @labels[module])
}

// How many modules the largest knot has, or 0 if there are no knots.
pub fn Knots.largest(self) -> Size {
  claim every module in 0..@size() { @size_around(module) <= max(result, 1) }
  claim result == 0 or (result > 1 and any module in 0..@size() { @size_around(module) == result })

  var largest: Size = 0
  for module in 0..@size() {
    size = @size_around(module)
    if size > max(largest, 1) { largest = size }
  }

  largest
}

pub spec fn Knots.is_all_flagged(self, module: Int, is_flagged: [Bool]) -> Bool {
  every other in 0..@size() {
    if reach_each_other(@links, module, other) { is_flagged.get(other) == true }
  }
}

// Like `largest`, counting only the knots whose members are all flagged.
pub fn Knots.largest_among(self, is_flagged: [Bool]) -> Size {
  require is_flagged.size == @size()
  claim every module in 0..@size() {
    if @is_all_flagged(module, is_flagged) { @size_around(module) <= max(result, 1) }
  }

  claim result == 0
    or (result > 1 and any module in 0..@size() {
      @is_all_flagged(module, is_flagged) and @size_around(module) == result
    })

  var largest: Size = 0
  for module in 0..@size() {
    if not is_flagged[module] { continue }
    size = @size_around(module)
    if size > max(largest, 1) and @members(module).all(member => is_flagged[member]) {
      largest = size
    }
  }

  largest
}
