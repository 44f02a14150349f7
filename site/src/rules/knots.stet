// A knot is two or more modules that can all reach each other.
import ./network { Network }

pub spec fn reach_each_other(links: Network, a: Int, b: Int) -> Bool {
  links.reaches(a, b) and links.reaches(b, a)
}

// The members of a knot have the same label, and any other module has a label to itself.
pub type Knots { pub readonly links: Network, pub readonly labels: List<Size> }
  claim @labels.size == @links.size()
  claim every label in @labels { label < @labels.size }
  // Two modules share a knot when each can reach the other, and only then.
  claim every a in 0..@labels.size {
    every b in 0..@labels.size { (@labels[a] == @labels[b]) == reach_each_other(@links, a, b) }
  }

// A knot's label is its lowest member. The work list calls this for every step, so it follows each
// link only a few times.
pub fn Knots.of(take links: Network) -> Knots {
  claim result.links == links

  size = links.size()
  backward = links.reversed()
  proof network.reaches_backward(links, backward)
  proof network.is_transitive(links)

  // Any order gives the same knots. In this one, all that a knot uses is labeled before it, so no
  // search strays outside a knot.
  starts = backward.depth_first_order()
  var labels = List.filled(size, Size(0)), is_unlabeled = List.filled(size, true)
  var is_below = List.filled(size, false)
  for done, first in starts {
    invariant are_labeled_so_far(links, labels, is_unlabeled)
    invariant every a in starts[..done] { not is_unlabeled[a] }
    invariant is_below.size == size and every flag in is_below { not flag }

    if not is_unlabeled[first] { continue }
    spec was_unlabeled = is_unlabeled
    spec labels_before = labels

    // The knot is all that this module reaches, and that also reaches it.
    below = links.sweep(first, edit is_unlabeled)
    for at, module in below {
      invariant is_below.size == size and every a in 0..size { is_below[a] == below[..at].has(a) }

      is_below[module] = true
    }

    members = backward.sweep(first, edit is_below)
    prove every a in 0..size { members.has(a) == reach_each_other(links, first, a) } by {
      sweeps_find_knot(links, backward, first, below, members, a)
    }

    label = members.min() else panic("a sweep finds its start")
    for at, module in members {
      invariant labels.size == size and every a in 0..size {
        labels[a] == if members[..at].has(a) { label } else { labels_before[a] }
      }

      labels[module] = label
    }

    for at, module in below {
      invariant is_below.size == size and is_unlabeled.size == size and every a in 0..size {
        is_stray = below.has(a) and not members.has(a)
        is_below[a] == (is_stray and not below[..at].has(a))
          and is_unlabeled[a] == (was_unlabeled[a] and not members.has(a) and not is_below[a])
      }

      if is_below[module] { (is_below[module], is_unlabeled[module]) = (false, true) }
    }
  }

  Knots { links, labels }
}

// Whether each knot is either unlabeled, or has one of its own members as its label.
spec fn are_labeled_so_far(links: Network, labels: [Size], is_unlabeled: [Bool]) -> Bool {
  labels.size == links.size() and is_unlabeled.size == links.size() and every a, label in labels {
    label < labels.size
      and if not is_unlabeled[a] {
        reach_each_other(links, a, label) and every b in 0..labels.size {
          if reach_each_other(links, a, b) { not is_unlabeled[b] and labels[b] == label }
        }
      }
  }
}

// A chain from one member of a knot to another never leaves the knot, so neither sweep misses any.
proof fn sweeps_find_knot(
  links: Network,
  backward: Network,
  first: Size,
  below: [Size],
  members: [Size],
  module: Size,
) {
  require network.are_opposite(links, backward) and below.has(first) and members.has(first)
  require every a in below {
    every b: Size {
      if links.has_link(a, b) and reach_each_other(links, first, b) { below.has(b) }
    }
  }

  require every a in members {
    every b in below {
      if backward.has_link(a, b) { members.has(b) }
    }
  }

  claim if reach_each_other(links, first, module) { members.has(module) }

  if not reach_each_other(links, first, module) { return }
  network.reaches_backward(links, backward)
  network.is_transitive(links)
  network.reaches_itself(links, first)
  prove every a: Int, b: Int {
    if links.has_link(a, b) { links.reaches(a, b) }
  } by {
    network.reaches_by_link(links, a, b)
  }

  prove every other: Int {
    if links.reaches(first, other) { has_if_in_knot(links, first, below, other) }
  } by {
    network.spreads(links, m => has_if_in_knot(links, first, below, m), first, other)
  }

  network.spreads(backward, m => has_if_in_knot(backward, first, members, m), first, module)
}

spec fn has_if_in_knot(links: Network, first: Size, found: [Size], module: Int) -> Bool {
  links.reaches(first, module)
    and (not links.reaches(module, first) or any member in found { member == module })
}

pub fn Knots.size(self) -> Size { @labels.size }

pub fn Knots.are_together(self, a: Size, b: Size) -> Bool { @labels[a] == @labels[b] }

// Whether a module shares a knot with some other.
pub spec fn Knots.is_knotted(self, module: Int) -> Bool {
  0 <= module < @size()
    and any other in 0..@size() { other != module and @labels[other] == @labels[module] }
}

// The modules that have a label, from the lowest.
pub spec fn Knots.labeled(self, label: Int) -> List<Int> {
  claim every module in result { 0 <= module < @size() and @labels[module] == label }
  claim every module in 0..@size() {
    if @labels[module] == label { result.has(module) }
  }

  claim every late in 0..result.size {
    every early in 0..late { result[early] < result[late] }
  }

  range_list(0, @size()).filter(module => @labels.get(module) == label)
}

// The modules in the same knot as this one. If it's in none, that's just itself.
pub fn Knots.members(self, module: Size) -> List<Size> {
  require module < @size()
  claim result.map(member => Int(member)) == @labeled(@labels[module])
  claim every other: Size {
    result.has(other) == (other < @size() and reach_each_other(@links, module, other))
  }

  var members = List<Size>()
  for other, label in @labels {
    if label == @labels[module] { members.push(other) }
  }

  members
}

// How many modules are in this one's knot, or 1 if it's in none.
pub fn Knots.size_around(self, module: Size) -> Size {
  require module < @size()
  claim result == range_list(0, @size()).count(other => reach_each_other(@links, module, other))

  @labels.count(label => label == @labels[module])
}

// How many modules the largest knot has, or 0 if there are no knots.
pub fn Knots.largest(self) -> Size {
  claim every module in 0..@size() { @size_around(module) <= max(result, 1) }
  claim result == 0 or (result > 1 and any module in 0..@size() { @size_around(module) == result })

  var sizes = List.filled(@size(), Size(0))
  for done, label in @labels {
    invariant sizes.size == @size()
      and every other, size in sizes { size == @labels[..done].count(earlier => earlier == other) }

    sizes[label] += 1
  }

  prove every module, label in @labels { sizes[label] == @size_around(module) }
  var largest: Size = 0
  for label in @labels {
    if sizes[label] > max(largest, 1) { largest = sizes[label] }
  }

  largest
}

pub spec fn Knots.is_all_flagged(self, module: Int, is_flagged: [Bool]) -> Bool {
  every other in 0..@size() {
    if reach_each_other(@links, module, other) { is_flagged.get(other) == true }
  }
}

// Like `largest`, counting only the knots whose members are all flagged.
pub fn Knots.largest_among(self, is_flagged: [Bool]) -> Size {
  require is_flagged.size == @size()
  claim every module in 0..@size() {
    if @is_all_flagged(module, is_flagged) { @size_around(module) <= max(result, 1) }
  }

  claim result == 0
    or (result > 1 and any module in 0..@size() {
      @is_all_flagged(module, is_flagged) and @size_around(module) == result
    })

  var largest: Size = 0
  for module in 0..@size() {
    if not is_flagged[module] { continue }
    size = @size_around(module)
    if size > max(largest, 1) and @members(module).all(member => is_flagged[member]) {
      largest = size
    }
  }

  largest
}
