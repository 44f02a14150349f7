// Why each knot has one card, whose cuts are the red marks in its box.
part of advice

// Whether these are the cuts of the upward links that come before one cell, reading row by row.
spec fn are_upward_cuts(layout: Layout, module: Size, cuts: [Step], row: Int, column: Int) -> Bool {
  names = layout.codebase.names
  cuts.all_distinct(cut => cut)
    and (every cut in cuts { cut is :cut(from, to) and names.has(from) and names.has(to) })
    and every from in 0..names.size {
      every to in 0..names.size {
        cuts.has(:cut(names[from], names[to]))
          == ((from < row or (from == row and to < column))
            and layout.knots.links.has_link(from, to)
            and points_up(layout, module, from, to)
            and not layout.is_protected(from, to))
      }
    }
}

proof fn red_marks_point_up(layout: Layout, module: Size) {
  require module < layout.knots.size()
  claim every from in 0..layout.knots.size() {
    every to in 0..layout.knots.size() {
      is_red_mark(layout, module, from, to)
        == (layout.knots.links.has_link(from, to)
          and points_up(layout, module, from, to)
          and not layout.is_protected(from, to))
    }
  }
}

// Unless a knot's pins form a loop, its order has them all pointing down.
proof fn pins_point_down(layout: Layout, module: Size) {
  require module < layout.knots.size() and not has_pinned_loop(layout, module)

  spec members = members_of(layout, module)
  claim are_best_ranks(
    layout.codebase,
    layout.pin_knots.links,
    members,
    ranks_among(members, layout.ranks),
  )
  claim every from in 0..layout.knots.size() {
    every to in 0..layout.knots.size() {
      if from != to and points_up(layout, module, from, to) { not layout.is_protected(from, to) }
    }
  }

  prove is_well_ranked(layout.codebase, layout.pin_knots, members, layout.ranks)
}

proof fn upward_cuts_are_red(layout: Layout, module: Size, upward: [Step], cuts: [Step]) {
  require module < layout.knots.size()
  require are_upward_cuts(layout, module, upward, layout.knots.size(), 0)
    and is_permutation(cuts, upward)
  claim cuts_red_marks(layout, module, cuts)

  red_marks_point_up(layout, module)
}

// `spans` are the boxes in the order of their cards.
proof fn one_card_each(layout: Layout, boxes: [Span], spans: [Span], cards: [Advice]) {
  require layout.are_boxes(boxes) and is_permutation(spans, boxes) and cards.size == spans.size
  require every at, span in spans {
    span.start < layout.order.size and is_card_for(layout, layout.order[span.start], cards[at])
  }

  claim every card in cards {
    any module in layout.order {
      layout.knots.is_knotted(module) and is_card_for(layout, module, card)
    }
  }

  claim every module, name in layout.codebase.names {
    cards.count(card => card.members.has(name)) == Int(layout.knots.is_knotted(module))
  }

  prove every span in spans { layout.is_box(span) }
  prove every at, card in cards {
    layout.knots.is_knotted(layout.order[spans[at].start]) and names_rows(layout, spans[at], card)
  } by {
    card_names_box(layout, spans[at], card)
  }

  prove every row, module in layout.order {
    cards.count(card => card.members.has(layout.codebase.names[module]))
      == Int(layout.knots.is_knotted(module))
  } by {
    name = layout.codebase.names[module]
    count_alike(cards, card => card.members.has(name), spans, span => span.covers(row))
    prove spans.count(span => span.covers(row)) == boxes.count(span => span.covers(row))
    boxed_once(layout, boxes, row)
  }

  // Every module has a row. The proof takes a long search without this.
  prove every module, name in layout.codebase.names {
    cards.count(card => card.members.has(name)) == Int(layout.knots.is_knotted(module))
  } by {
    prove layout.order.has(module)

    row = layout.order.find(module) else 0
    prove layout.order[row] == module and layout.codebase.names[layout.order[row]] == name
  }
}

// Whether a card names the modules in a span's rows, and no others.
spec fn names_rows(layout: Layout, span: Span, card: Advice) -> Bool {
  every row, module in layout.order {
    card.members.has(layout.codebase.names[module]) == span.covers(row)
  }
}

proof fn card_names_box(layout: Layout, span: Span, card: Advice) {
  require layout.is_box(span) and is_card_for(layout, layout.order[span.start], card)
  claim layout.knots.is_knotted(layout.order[span.start]) and names_rows(layout, span, card)

  // A box has a second row, and so its first module isn't alone.
  prove span.covers(span.start + 1)
}

proof fn count_alike(
  cards: [Advice],
  is_card: fn(Advice) -> Bool,
  spans: [Span],
  is_span: fn(Span) -> Bool,
) {
  require cards.size == spans.size
    and every at, card in cards { is_card(card) == is_span(spans[at]) }
  claim cards.count(is_card) == spans.count(is_span)

  if not cards.is_empty() { count_alike(cards[1..], is_card, spans[1..], is_span) }
}

proof fn boxed_once(layout: Layout, boxes: [Span], row: Int) {
  require layout.are_boxes(boxes) and 0 <= row < layout.order.size
  claim boxes.count(span => span.covers(row)) == Int(layout.knots.is_knotted(layout.order[row]))

  prove every span in boxes {
    if span.covers(row) { layout.knots.is_knotted(layout.order[row]) }
  } by {
    prove span.covers(span.start + 1)
  }
}

proof fn cards_leave_no_cycle(layout: Layout, cards: [Advice]) {
  require every card in cards {
    any module in layout.order { is_card_for(layout, module, card) }
  }

  require every module, name in layout.codebase.names {
    cards.count(card => card.members.has(name)) == Int(layout.knots.is_knotted(module))
  }

  spec cuts = cards.flat_map(card => card.cut_steps())
  claim every module in 0..layout.knots.size() {
    has_pinned_loop(layout, module) or untangles(layout, module, cuts)
  }

  names = layout.codebase.names
  prove every from in 0..names.size {
    every to in 0..names.size {
      if is_red_mark(layout, from, from, to) { cuts.has(:cut(names[from], names[to])) }
    }
  } by {
    name = names[from]
    prove layout.knots.is_knotted(from)
    count_range(cards, card => card.members.has(name))
    prove every card in cards {
      if card.members.has(name) { card.cut_steps().has(:cut(names[from], names[to])) }
    }
  }

  prove every module in 0..layout.knots.size() {
    if not has_pinned_loop(layout, module) { untangles(layout, module, cuts) }
  } by {
    cutting_red_marks_untangles(layout, module, cuts)
  }
}
