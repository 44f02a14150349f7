// Why cutting a knot's upward links leaves no cycle in it: a cycle can't leave the knot and come
// back, and every link that's left inside goes to a lower rank.
part of advice

// Whether there's a cut for each upward link.
spec fn has_upward_cuts(layout: Layout, row: Size, cuts: [Step]) -> Bool {
  names = layout.codebase.names
  every from in 0..names.size {
    every to in layout.knots.links.uses[from] {
      if points_up(layout, row, from, to) { cuts.has(:cut(names[from], names[to])) }
    }
  }
}

// Whether `links` has only links of the layout, and none that points up in the row's knot.
spec fn only_points_down(layout: Layout, row: Size, links: Network) -> Bool {
  every from: Int, to: Int {
    if links.has_link(from, to) {
      layout.knots.links.has_link(from, to) and not points_up(layout, row, from, to)
    }
  }
}

proof fn cuts_untangle(layout: Layout, row: Size, cuts: [Step]) {
  require row < layout.knots.size()
  require are_all_cuts(cuts) and has_upward_cuts(layout, row, cuts)
  claim untangles(layout, row, cuts)

  steps.cuts_clear_cells(layout.codebase, cuts)
  left = steps.after(layout.codebase, cuts)

  // The cuts add no link, and leave none that points up.
  prove every links: Network {
    if links.mirrors(left) { only_points_down(layout, row, links) }
  }

  prove every links: Network, member: Size, next: Size {
    if links.mirrors(left)
        and links.has_link(member, next)
        and layout.knots.are_together(row, member) {
      not links.reaches(next, member)
    }
  } by {
    never_leads_back(layout, row, links, member, next)
  }
}

proof fn never_leads_back(layout: Layout, row: Size, links: Network, member: Size, next: Size) {
  require row < layout.knots.size() and only_points_down(layout, row, links)
  require links.has_link(member, next) and layout.knots.are_together(row, member)
  claim not links.reaches(next, member)

  if not links.reaches(next, member) { return }
  network.is_transitive(layout.knots.links)
  prove every a: Int, b: Int {
    if links.has_link(a, b) { layout.knots.links.reaches(a, b) }
  } by {
    network.reaches_by_link(layout.knots.links, a, b)
  }

  network.spreads(links, other => is_past(layout, member, other), next, member)
}

// Whether a chain from `member` has either left its knot for good, or got to a lower rank.
spec fn is_past(layout: Layout, member: Size, other: Int) -> Bool {
  0 <= other < layout.knots.size()
    and member < layout.knots.size()
    and layout.knots.links.reaches(member, other)
    and (not layout.knots.links.reaches(other, member)
      or layout.ranks[other] < layout.ranks[member])
}

proof fn pins_are_left(layout: Layout, cuts: [Step], links: Network) {
  require cuts_no_pin(layout, cuts) and links.mirrors(steps.after(layout.codebase, cuts))
  claim links.size() == layout.knots.size()
  claim every from: Int, to: Int {
    if layout.pin_knots.links.has_link(from, to) { links.has_link(from, to) }
  }

  steps.cuts_clear_cells(layout.codebase, cuts)
}

// A row that's on a loop of some links is on a cycle of any that include them.
proof fn keeps_cycle(pin_knots: Knots, links: Network, member: Size) {
  require pin_knots.is_knotted(member)
  require every from: Int, to: Int {
    if pin_knots.links.has_link(from, to) { links.has_link(from, to) }
  }

  claim is_on_cycle(links, member)

  network.is_transitive(links)
  prove every a: Int, b: Int {
    if pin_knots.links.reaches(a, b) { a == b or leads_to(links, a, b) }
  } by {
    prove every c: Int, d: Int {
      if (a == c or leads_to(links, a, c)) and pin_knots.links.has_link(c, d) {
        leads_to(links, a, d)
      }
    } by {
      network.reaches_itself(links, d)
    }

    network.spreads(pin_knots.links, other => a == other or leads_to(links, a, other), a, b)
  }
}

// Whether there's a chain of at least one link.
spec fn leads_to(links: Network, from: Int, to: Int) -> Bool {
  any next in 0..links.size() { links.has_link(from, next) and links.reaches(next, to) }
}
