// Why two sweeps find a whole knot, and nothing else.
part of knots

// Whether each knot is either waiting, or has one of its own members as its label.
spec fn are_labeled_so_far(links: Network, labels: [Size], stages: [Stage]) -> Bool {
  labels.size == links.size() and stages.size == links.size() and every a, label in labels {
    label < labels.size
      and stages[a] is not :reached
      and if stages[a] is :placed {
        reach_each_other(links, a, label) and every b in 0..labels.size {
          if reach_each_other(links, a, b) { stages[b] is :placed and labels[b] == label }
        }
      }
  }
}

// A chain from one member of a knot to another never leaves the knot, so neither sweep misses any.
proof fn sweeps_find_knot(
  links: Network,
  backward: Network,
  first: Size,
  reached: [Size],
  members: [Size],
  module: Size,
) {
  require network.are_opposite(links, backward) and reached.has(first) and members.has(first)
  require every a in reached {
    every b: Size {
      if links.has_link(a, b) and reach_each_other(links, first, b) { reached.has(b) }
    }
  }

  require every a in members {
    every b in reached {
      if backward.has_link(a, b) { members.has(b) }
    }
  }

  claim if reach_each_other(links, first, module) { members.has(module) }

  if not reach_each_other(links, first, module) { return }
  network.reaches_backward(links, backward)
  network.is_transitive(links)
  network.reaches_itself(links, first)
  prove every a: Int, b: Int {
    if links.has_link(a, b) { links.reaches(a, b) }
  } by {
    network.reaches_by_link(links, a, b)
  }

  prove every other: Int {
    if links.reaches(first, other) { has_if_in_knot(links, first, reached, other) }
  } by {
    network.spreads(links, m => has_if_in_knot(links, first, reached, m), first, other)
  }

  network.spreads(backward, m => has_if_in_knot(backward, first, members, m), first, module)
}

spec fn has_if_in_knot(links: Network, first: Size, found: [Size], module: Int) -> Bool {
  links.reaches(first, module)
    and (not links.reaches(module, first) or any member in found { member == module })
}
