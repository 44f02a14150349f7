// Why each knot has one card, whose cuts are the red marks in its box.
part of advice

// Whether these are the cuts of the upward links that come before one cell, reading row by row.
spec fn are_upward_cuts(
  layout: Layout,
  row: Size,
  cuts: [Step],
  end_from: Int,
  end_to: Int,
) -> Bool {
  names = layout.codebase.names
  cuts.all_distinct(cut => cut)
    and (every cut in cuts { cut is :cut(from, to) and names.has(from) and names.has(to) })
    and every from in 0..names.size {
      every to in 0..names.size {
        cuts.has(:cut(names[from], names[to]))
          == ((from < end_from or (from == end_from and to < end_to))
            and layout.knots.links.has_link(from, to)
            and points_up(layout, row, from, to)
            and not layout.is_protected(from, to))
      }
    }
}

proof fn red_marks_point_up(layout: Layout, row: Size) {
  require row < layout.knots.size()
  claim every from in 0..layout.knots.size() {
    every to in 0..layout.knots.size() {
      is_red_mark(layout, row, from, to)
        == (layout.knots.links.has_link(from, to)
          and points_up(layout, row, from, to)
          and not layout.is_protected(from, to))
    }
  }
}

// Unless a knot's pins form a loop, its order has them all pointing down.
proof fn pins_point_down(layout: Layout, row: Size) {
  require row < layout.knots.size() and not has_pinned_loop(layout, row)

  spec members = members_of(layout, row)
  claim are_best_ranks(
    layout.codebase,
    layout.pin_knots.links,
    members,
    ranks_among(members, layout.ranks),
  )
  claim every from in 0..layout.knots.size() {
    every to in 0..layout.knots.size() {
      if from != to and points_up(layout, row, from, to) { not layout.is_protected(from, to) }
    }
  }

  prove is_well_ranked(layout.codebase, layout.pin_knots, members, layout.ranks)
}

proof fn upward_cuts_are_red(layout: Layout, row: Size, upward: [Step], cuts: [Step]) {
  require row < layout.knots.size()
  require are_upward_cuts(layout, row, upward, layout.knots.size(), 0)
    and is_permutation(cuts, upward)
  claim cuts_red_marks(layout, row, cuts)

  red_marks_point_up(layout, row)
}

// `spans` are the boxes in the order of their cards.
proof fn one_card_each(layout: Layout, boxes: [Span], spans: [Span], cards: [Advice]) {
  require layout.are_boxes(boxes) and is_permutation(spans, boxes) and cards.size == spans.size
  require every at, span in spans {
    span.start < layout.order.size and is_card_for(layout, layout.order[span.start], cards[at])
  }

  claim every card in cards {
    any row in layout.order {
      layout.knots.is_knotted(row) and is_card_for(layout, row, card)
    }
  }

  claim every row, name in layout.codebase.names {
    cards.count(card => card.members.has(name)) == Int(layout.knots.is_knotted(row))
  }

  prove every place, row in layout.order {
    cards.count(card => card.members.has(layout.codebase.names[row]))
      == Int(layout.knots.is_knotted(row))
  } by {
    name = layout.codebase.names[row]
    count_alike(cards, card => card.members.has(name), spans, span => span.covers(place))
    boxed_once(layout, boxes, place)
  }

  // Every row has a place. The proof takes a long search without this.
  prove every row, name in layout.codebase.names {
    cards.count(card => card.members.has(name)) == Int(layout.knots.is_knotted(row))
  } by {
    prove layout.order.has(row)
  }
}

proof fn count_alike(
  cards: [Advice],
  is_card: fn(Advice) -> Bool,
  spans: [Span],
  is_span: fn(Span) -> Bool,
) {
  require cards.size == spans.size
    and every at, card in cards { is_card(card) == is_span(spans[at]) }
  claim cards.count(is_card) == spans.count(is_span)

  if not cards.is_empty() { count_alike(cards[1..], is_card, spans[1..], is_span) }
}

proof fn boxed_once(layout: Layout, boxes: [Span], place: Int) {
  require layout.are_boxes(boxes) and 0 <= place < layout.order.size
  claim boxes.count(span => span.covers(place)) == Int(layout.knots.is_knotted(layout.order[place]))

  prove every span in boxes {
    if span.covers(place) { layout.knots.is_knotted(layout.order[place]) }
  } by {
    prove span.covers(span.start + 1)
  }
}

proof fn cards_leave_no_cycle(layout: Layout, cards: [Advice]) {
  require every card in cards {
    any row in layout.order { is_card_for(layout, row, card) }
  }

  require every row, name in layout.codebase.names {
    cards.count(card => card.members.has(name)) == Int(layout.knots.is_knotted(row))
  }

  spec cuts = cards.flat_map(card => card.cut_steps())
  claim every row in 0..layout.knots.size() {
    has_pinned_loop(layout, row) or untangles(layout, row, cuts)
  }

  names = layout.codebase.names
  prove every from in 0..names.size {
    every to in 0..names.size {
      if is_red_mark(layout, from, from, to) { cuts.has(:cut(names[from], names[to])) }
    }
  } by {
    name = names[from]
    prove layout.knots.is_knotted(from)
    count_range(cards, card => card.members.has(name))
    prove every card in cards {
      if card.members.has(name) { card.cut_steps().has(:cut(names[from], names[to])) }
    }
  }

  prove every row in 0..layout.knots.size() {
    if not has_pinned_loop(layout, row) { untangles(layout, row, cuts) }
  } by {
    cutting_red_marks_untangles(layout, row, cuts)
  }
}
