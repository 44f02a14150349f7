// Where each row and each count goes, when the rows and the columns share one order. A row is a
// module or a folded folder, and is known by its index, which is the same in every order.
import ./codebase { Codebase }
import ./knots
import ./layout { Layout }
import ./ranking

pub type Ordering = by_name | by_layer

// A cell that isn't empty. `from` and `to` are the indexes of two rows, and `row` and `column` are
// the places where those are drawn.
pub data Mark { from: Size, to: Size, row: Size, column: Size, count: Int }

// `order` has the row at each place, and `places` has the place of each row. The marks are
// listed in the same way for every order, so the page can slide each to its new place.
pub data Grid { order: List<Size>, places: List<Size>, marks: List<Mark> }

pub fn Grid.of(rows: Layout, ordering: Ordering) -> Grid {
  spec summed = rows.codebase
  claim ranking.is_order_of(result.order, summed.size())
  claim if ordering is :by_layer { result.order == rows.order }
  claim result.places.size == summed.size()
  claim every row, place in result.places { result.order.get(place) == row }

  // Reordering never changes a recorded reference: each mark has the count of the two rows whose
  // places it's at, and each count has a mark.
  claim every mark in result.marks {
    result.order.get(mark.row) == mark.from
      and result.order.get(mark.column) == mark.to
      and mark.count == summed.counts[mark.from][mark.to]
      and mark.count > 0
  }

  claim has_marks(summed, result.places, result.marks, summed.size())
  claim if ordering is :by_layer {
    every mark in result.marks {
      (mark.row < mark.column) == rows.is_above_diagonal(mark.from, mark.to)
    }
  }

  order = match ordering {
    :by_layer => rows.order
    :by_name => alphabetical(rows.codebase)
  }

  places = List.filled_by(order.size, row => Size(order.find(row) else panic("a row has no place")))
  Grid { order, places, marks: marks_of(rows.codebase, places) }
}

pub fn alphabetical(codebase: Codebase) -> List<Size> {
  claim ranking.is_order_of(result, codebase.size())

  var order = List.filled_by(codebase.size(), index => Size(index))
  order.sort_by(index => codebase.names[index].lower_ascii())
  order
}

// Whether each count in the rows before `end` has its mark.
pub spec fn has_marks(codebase: Codebase, places: [Size], marks: [Mark], end: Int) -> Bool {
  places.size == codebase.size() and every from in 0..min(end, places.size) {
    every to, count in codebase.counts[from] {
      count == 0 or marks.has(Mark { from, to, row: places[from], column: places[to], count })
    }
  }
}

fn marks_of(codebase: Codebase, places: [Size]) -> List<Mark> {
  require places.size == codebase.size()
  claim has_marks(codebase, places, result, places.size)
  claim every mark in result {
    places.get(mark.from) == mark.row
      and places.get(mark.to) == mark.column
      and mark.count == codebase.counts[mark.from][mark.to]
      and mark.count > 0
  }

  var marks = List<Mark>()
  for from, counts in codebase.counts {
    for to, count in counts {
      if count > 0 {
        marks.push(Mark { from, to, row: places[from], column: places[to], count })
      }
    }
  }

  marks
}

// How a mark is drawn. It's `inside` on the diagonal, and `clean` outside the boxes. In the box of
// a knot or a tangle, it's `upward` if it's suggested as a cut, and otherwise `knotted`.
pub type Role = inside | clean | knotted | upward

pub fn role_of(rows: Layout, from: Size, to: Size) -> Role {
  require from < rows.knots.size() and to < rows.knots.size()
  claim (result is :inside) == (from == to)
  claim (result is :clean) == not knots.reach_each_other(rows.knots.links, from, to)

  // The red marks are those above the diagonal, apart from any that the pins protect.
  claim if rows.knots.links.has_link(from, to) {
    (result is :upward) == (rows.is_above_diagonal(from, to) and not rows.is_protected(from, to))
  }

  if from == to { return :inside }
  if not rows.knots.are_together(from, to) { return :clean }
  if rows.ranks[from] <= rows.ranks[to] and not rows.protects(from, to) {
    :upward
  } else {
    :knotted
  }
}
