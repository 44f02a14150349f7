// Folders can use each other when no modules form a cycle. So a box that has a folded row is a
// tangle, and only the others are knots.
import ./advice { Advice }
import ./folding { Folding }

// Whether a row is in a box that has a folded row.
pub fn is_tangled(folded: Folding, row: Size) -> Bool {
  require row < folded.size()

  boxed = folded.rows.knots.members(row)
  boxed.size > 1 and boxed.any(member => folded.is_folded[member])
}

// The size of the largest knot in the rows of a box, or 0 if there's none.
pub fn largest_knot_in(folded: Folding, row: Size) -> Size {
  require row < folded.size()

  folded.modules.knots.largest_among(
    folded.row_of.map(other => folded.rows.knots.are_together(row, other))
  )
}

// The size of the largest knot that's wholly inside a row, or 0 if there's none.
pub fn knot_held_by(folded: Folding, row: Size) -> Size {
  folded.modules.knots.largest_among(folded.row_of.map(other => other == row))
}

// A tangle comes with the size of the largest knot in its rows, which is 0 if there's none.
pub type Kind = knot | tangle(largest_knot: Size)

// The advice names rows, so a tangle's cuts are of whole cells.
pub data Card { kind: Kind, advice: Advice }

// Has a card for each box, beginning with the one that has the most rows.
pub fn cards(folded: Folding) -> List<Card> {
  advice.for_each_knot(folded.rows).map(found => card_of(folded, found))
}

fn card_of(folded: Folding, found: Advice) -> Card {
  row = folded.rows.codebase.index_of(found.members[0])
  if not is_tangled(folded, row) { return Card { kind: :knot, advice: found } }
  Card { kind: :tangle(largest_knot_in(folded, row)), advice: Advice { ..found, merges: [] } }
}
