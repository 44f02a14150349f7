// Where each module and each count goes, when the rows and the columns share one order.
import ./codebase { Codebase }
import ./knots
import ./layout { Layout }
import ./ranking

pub type Ordering = by_name | by_layer

// A cell that isn't empty. `from` and `to` are modules, and `row` and `column` are places.
pub data Mark { from: Size, to: Size, row: Size, column: Size, count: Int }

// `order` has the module at each place, and `places` has the place of each module. The marks are
// listed in the same way for every order, so the page can slide each to its new place.
pub data Grid { order: List<Size>, places: List<Size>, marks: List<Mark> }

pub fn Grid.of(layered: Layout, ordering: Ordering) -> Grid {
  spec recorded = layered.codebase
  claim ranking.is_order_of(result.order, recorded.size())
  claim if ordering is :by_layer { result.order == layered.order }
  claim result.places.size == recorded.size()
  claim every module, place in result.places { result.order.get(place) == module }

  // Reordering never changes a recorded reference: each mark has the count of the modules that head
  // its row and its column, and each count has a mark.
  claim every mark in result.marks {
    result.order.get(mark.row) == mark.from
      and result.order.get(mark.column) == mark.to
      and mark.count == recorded.counts[mark.from][mark.to]
      and mark.count > 0
  }

  claim has_marks(recorded, result.places, result.marks, recorded.size())
  claim if ordering is :by_layer {
    every mark in result.marks {
      (mark.row < mark.column) == layered.is_above_diagonal(mark.from, mark.to)
    }
  }

  order = match ordering {
    :by_layer => layered.order
    :by_name => alphabetical(layered.codebase)
  }

  places = List.filled_by(
    order.size,
    module => Size(order.find(module) else panic("a module has no place")),
  )
  Grid { order, places, marks: marks_of(layered.codebase, places) }
}

pub fn alphabetical(codebase: Codebase) -> List<Size> {
  claim ranking.is_order_of(result, codebase.size())

  var order = List.filled_by(codebase.size(), module => Size(module))
  order.sort_by(module => codebase.names[module].lower_ascii())
  order
}

// Whether each count in the rows of the modules before `end` has its mark.
pub spec fn has_marks(codebase: Codebase, places: [Size], marks: [Mark], end: Int) -> Bool {
  places.size == codebase.size() and every from in 0..min(end, places.size) {
    every to, count in codebase.counts[from] {
      count == 0 or marks.has(Mark { from, to, row: places[from], column: places[to], count })
    }
  }
}

fn marks_of(codebase: Codebase, places: [Size]) -> List<Mark> {
  require places.size == codebase.size()
  claim has_marks(codebase, places, result, places.size)
  claim every mark in result {
    places.get(mark.from) == mark.row
      and places.get(mark.to) == mark.column
      and mark.count == codebase.counts[mark.from][mark.to]
      and mark.count > 0
  }

  var marks = List<Mark>()
  for from, counts in codebase.counts {
    for to, count in counts {
      if count > 0 {
        marks.push(Mark { from, to, row: places[from], column: places[to], count })
      }
    }
  }

  marks
}

// The part that a count plays in the tangle. An `upward` link is one that's suggested as a cut.
pub type Role = inside | clean | knotted | upward

pub fn role_of(layered: Layout, from: Size, to: Size) -> Role {
  require from < layered.knots.size() and to < layered.knots.size()
  claim (result is :inside) == (from == to)
  claim (result is :clean) == not knots.reach_each_other(layered.knots.links, from, to)

  // The red marks are those above the diagonal, apart from any that the pins protect.
  claim if layered.knots.links.has_link(from, to) {
    (result is :upward)
      == (layered.is_above_diagonal(from, to) and not layered.is_protected(from, to))
  }

  if from == to { return :inside }
  if not layered.knots.are_together(from, to) { return :clean }
  if layered.ranks[from] <= layered.ranks[to] and not layered.protects(from, to) {
    :upward
  } else {
    :knotted
  }
}
