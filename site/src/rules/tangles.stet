// Folders can use each other when no modules form a cycle. So a box that has a folded row is a
// tangle, and only the others are knots.
import ./advice { Advice }
import ./codebase { Codebase }
import ./folding { Folding }
import ./knots
import ./layout { Layout }
import ./network { Network }
import ./steps { Step }

part tangles_lemmas

// Whether a row is in a box that has a folded row.
pub fn is_tangled(folded: Folding, row: Size) -> Bool {
  require row < folded.size()
  claim result == (folded.rows.knots.is_knotted(row) and has_folded_row(folded, row))

  boxed = folded.rows.knots.members(row)
  boxed.any(member => member != row) and boxed.any(member => folded.is_folded[member])
}

spec fn has_folded_row(folded: Folding, row: Size) -> Bool {
  any other in 0..folded.size() {
    folded.rows.knots.are_together(row, other) and folded.is_folded[other]
  }
}

// The size of the largest knot in the rows of a box, or 0 if there's none.
fn largest_knot_in(folded: Folding, row: Size) -> Size {
  require row < folded.size()
  claim is_largest_in_box(folded, row, result)

  proof knots_stay_together(folded)
  folded.modules.knots.largest_among(
    folded.row_of.map(other => folded.rows.knots.are_together(row, other))
  )
}

// Whether no module in a box's rows is in a larger knot, and one is in a knot of this size.
pub spec fn is_largest_in_box(folded: Folding, row: Size, size: Size) -> Bool {
  found = folded.modules.knots
  (every module, own in folded.row_of {
    if folded.rows.knots.are_together(row, own) { found.size_around(module) <= max(size, 1) }
  })
    and (size == 0
      or (size > 1 and any module, own in folded.row_of {
        folded.rows.knots.are_together(row, own) and found.size_around(module) == size
      }))
}

// Whether a row has a module, and all that share a knot with it.
pub spec fn holds_all(folded: Folding, row: Size, module: Size) -> Bool {
  module < folded.row_of.size and every other, own in folded.row_of {
    if folded.modules.knots.are_together(module, other) { own == row }
  }
}

// The size of the largest knot that's wholly inside a row, or 0 if there's none. The row is marked
// unless it's 0.
pub fn knot_held_by(folded: Folding, row: Size) -> Size {
  spec found = folded.modules.knots
  claim every module in 0..found.size() {
    if holds_all(folded, row, module) { found.size_around(module) <= max(result, 1) }
  }

  claim result == 0
    or (result > 1 and any module in 0..found.size() {
      holds_all(folded, row, module) and found.size_around(module) == result
    })

  folded.modules.knots.largest_among(folded.row_of.map(other => other == row))
}

// A tangle comes with the size of the largest knot in its rows, which is 0 if there's none.
pub type Kind = knot | tangle(largest_knot: Size)

// The advice names rows, so a tangle's cuts are of whole cells. `pin_count` counts the pinned links
// between those rows.
pub data Card { kind: Kind, advice: Advice, pin_count: Int = 0 }

fn count_pins_in(folded: Folding, row: Size) -> Int {
  require row < folded.size()

  var count = 0
  for from, targets in folded.pinned_links.uses {
    own = folded.row_of[from]
    if not folded.rows.knots.are_together(row, own) { continue }
    count += targets
      .map(to => folded.row_of[to])
      .count(other => other != own and folded.rows.knots.are_together(row, other))
  }

  count
}

// Whether all of a card is about one box, the one that has this row.
pub spec fn is_card_for(folded: Folding, row: Size, card: Card) -> Bool {
  row < folded.size()
    and folded.rows.knots.is_knotted(row)
    and advice.is_card_for(folded.rows, row, card.advice)
    and match card.kind {
      :knot => not has_folded_row(folded, row) and names_real_knot(folded, card.advice.members)
      :tangle(size) => has_folded_row(folded, row)
        and is_largest_in_box(folded, row, size)
        and card.advice.merges.is_empty()
    }
}

// Whether these are the names of the modules in one knot, and no others.
pub spec fn names_real_knot(folded: Folding, names: [Text]) -> Bool {
  any module in 0..folded.row_of.size {
    folded.modules.knots.is_knotted(module) and advice.names_knot(folded.modules, module, names)
  }
}

// Has a card for each box, beginning with the one that has the most rows.
pub fn cards(folded: Folding) -> List<Card> {
  // Each card is for a box, and each box has exactly one.
  claim every card in result {
    any row in 0..folded.size() { is_card_for(folded, row, card) }
  }

  claim every row, name in folded.rows.codebase.names {
    result.count(card => card.advice.members.has(name)) == Int(folded.rows.knots.is_knotted(row))
  }

  advice.for_each_knot(folded.rows).map(found => card_of(folded, found))
}

fn card_of(folded: Folding, found: Advice) -> Card {
  proved require any row in folded.rows.order {
    folded.rows.knots.is_knotted(row) and advice.is_card_for(folded.rows, row, found)
  }

  claim any row in 0..folded.size() { is_card_for(folded, row, result) }
  claim result.advice.members == found.members

  row = folded.rows.codebase.index_of(found.members[0])
  prove folded.rows.knots.is_knotted(row) and advice.is_card_for(folded.rows, row, found) by {
    prove every other in folded.rows.order {
      if advice.is_card_for(folded.rows, other, found) {
        folded.rows.knots.are_together(other, row) and advice.is_card_for(folded.rows, row, found)
      }
    } by {
      suits_whole_box(folded.rows, other, row, found)
    }
  }

  pin_count = count_pins_in(folded, row)
  if is_tangled(folded, row) {
    proof suits_without_merges(folded.rows, row, found)
    Card {
      kind: :tangle(largest_knot_in(folded, row)),
      advice: Advice { ..found, merges: [] },
      pin_count,
    }
  } else {
    proof plain_card_names_knot(folded, row, found.members)
    Card { kind: :knot, advice: found, pin_count }
  }
}

// Folding hides no knot: its modules are all in one row, which is then marked, or in one box.
pub proof fn knots_stay_together(folded: Folding) {
  claim every a, first in folded.row_of {
    every b, second in folded.row_of {
      if folded.modules.knots.are_together(a, b) { folded.rows.knots.are_together(first, second) }
    }
  }

  prove every a in 0..folded.row_of.size {
    every b in 0..folded.row_of.size {
      if folded.modules.knots.links.reaches(a, b) {
        folded.rows.knots.links.reaches(folded.row_of[a], folded.row_of[b])
      }
    }
  } by {
    rows_follow_modules(folded, a, b)
  }
}

// Folding makes up no knot: a box that has no folded row holds modules that all reach each other.
pub proof fn plain_box_is_knot(folded: Folding, module: Size) {
  require module < folded.row_of.size and not has_folded_row(folded, folded.row_of[module])
  claim every other, row in folded.row_of {
    folded.modules.knots.are_together(module, other)
      == folded.rows.knots.are_together(folded.row_of[module], row)
  }

  knots_stay_together(folded)
  prove every other in 0..folded.row_of.size {
    if folded.rows.knots.are_together(folded.row_of[module], folded.row_of[other]) {
      knots.reach_each_other(folded.modules.knots.links, module, other)
    }
  } by {
    modules_follow_rows(folded, module, other)

    // The same argument gives the way back.
    modules_follow_rows(folded, other, module)
  }
}

// Whether one row has a link to another just when one of its modules refers to one of the other's.
pub spec fn joins_rows(links: Network, folded: Folding, modules: Codebase) -> Bool {
  links.size() == folded.size() and every row in 0..folded.size() {
    every column in 0..folded.size() {
      links.has_link(row, column) == (row != column and modules.joins(folded.row_of, row, column))
    }
  }
}

// A pinned link is never suggested as a cut, alone or as part of a cell.
pub proof fn cuts_spare_pins(folded: Folding, row: Size, card: Card, cuts: [Step]) {
  require is_card_for(folded, row, card) and folded.are_cuts_behind(card.advice.cut_steps(), cuts)
  claim every from, a in folded.modules.codebase.names {
    every to, b in folded.modules.codebase.names {
      if folded.pinned_links.has_link(from, to) {
        not cuts.has(:cut(a, b))
          and (card.kind is :tangle(_) or not card.advice.cut_steps().has(:cut(a, b)))
      }
    }
  }

  (names, row_names) = (folded.modules.codebase.names, folded.rows.codebase.names)
  prove advice.cuts_no_pin(folded.rows, card.advice.cut_steps())
  prove every from, own in folded.row_of {
    every to, other in folded.row_of {
      if folded.pinned_links.has_link(from, to) and own != other {
        folded.rows.pin_knots.links.has_link(own, other)
      }
    }
  }

  prove every from, own in folded.row_of {
    if card.kind is :knot and card.advice.members.has(names[from]) { row_names[own] == names[from] }
  } by {
    at = row_names.find(names[from]) else 0
    prove row_names[at] == names[from] and not folded.is_folded[at] and folded.row_of.has(at)
  }
}

// Cutting the links behind a card's cells leaves no cycle through any row of its box, unless the
// card says that pins form a loop.
pub proof fn cuts_untangle(folded: Folding, row: Size, card: Card, cuts: [Step], links: Network) {
  require is_card_for(folded, row, card) and folded.are_cuts_behind(card.advice.cut_steps(), cuts)
  require card.advice.looped.is_empty()
  require joins_rows(links, folded, steps.after(folded.modules.codebase, cuts))
  claim every member in 0..folded.size() {
    if folded.rows.knots.are_together(row, member) { not advice.is_on_cycle(links, member) }
  }

  cuts_empty_cells(folded, card.advice.cut_steps(), cuts, links)
}
