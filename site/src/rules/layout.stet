// Puts modules in layers, so that each comes after all that it uses, apart from those in its knot.
//
// The grid's rows are laid out in the same way, each as if it were a module. In that layout, a
// "module" may be a folded folder, and a "knot" only a tangle (folding.stet).
import ./cell_sums
import ./codebase { Codebase, max_rows }
import ./knots { Knots }
import ./network { Network }
import ./ranking

part layout_lemmas

pub type Layout {
  pub readonly codebase: Codebase,
  pub readonly knots: Knots,
  // The knots that the pinned links form by themselves. Its `links` are all the pinned links.
  pub readonly pin_knots: Knots,
  // Each module's layer, which is 0 if it uses nothing outside its knot.
  pub readonly layers: List<Int>,
  // Each module's place inside its knot.
  pub readonly ranks: List<Int>,
  // The modules, from the first row to the last.
  pub readonly order: List<Size>,
}
  claim @knots.links.mirrors(@codebase)
  claim @layers.size == @knots.size() and @ranks.size == @knots.size()
  claim @pin_knots.size() == @knots.size() and every from, targets in @pin_knots.links.uses {
    every to in targets { @knots.links.has_link(from, to) }
  }
  claim ranking.is_order_of(@order, @knots.size())
  // A link that leaves a knot goes to a lower layer.
  claim every from in 0..@layers.size {
    every to in @knots.links.uses[from] {
      @knots.labels[from] == @knots.labels[to] or @layers[to] < @layers[from]
    }
  }
  // The triangle: a module only uses a later one if they share a knot.
  claim every late in 0..@order.size {
    every early in 0..late {
      if @knots.links.has_link(@order[early], @order[late]) {
        @knots.labels[@order[early]] == @knots.labels[@order[late]]
      }
    }
  }
  // The boxes: no outsider comes between two members of a knot.
  claim every late in 0..@order.size {
    every early in 0..late {
      if @knots.labels[@order[early]] == @knots.labels[@order[late]] {
        every between in early..late {
          @knots.labels[@order[between]] == @knots.labels[@order[late]]
        }
      }
    }
  }
  // A knot's members come in the order of their ranks, and no two have the same one.
  claim every late in 0..@order.size {
    every early in 0..late {
      if @knots.labels[@order[early]] == @knots.labels[@order[late]] {
        @ranks[@order[early]] < @ranks[@order[late]]
      }
    }
  }
  claim every label in @knots.labels {
    is_well_ranked(@codebase, @pin_knots, @knots.labeled(label), @ranks)
  }

// What the links that are cut can be counted by.
pub type Measure = references | links

pub spec fn Measure.of(self, count: Int) -> Int {
  if self is :references { count } else { Int(count > 0) }
}

// The grid of a knot's members alone, by one measure.
pub spec fn measured(codebase: Codebase, members: [Int], measure: Measure) -> List<List<Int>> {
  members.map(from => members.map(to => measure.of(link_count(codebase, from, to))))
}

pub spec fn link_count(codebase: Codebase, from: Int, to: Int) -> Int {
  if from == to { 0 } else { codebase.counts.get(from)?.get(to) else 0 }
}

pub spec fn ranks_among(members: [Int], ranks: [Int]) -> List<Int> {
  members.map(member => ranks.get(member) else 0)
}

// Whether each pinned link between two members goes to a lower rank.
pub spec fn spare_pins(pinned_links: Network, members: [Int], ranks: [Int]) -> Bool {
  every a, from in members {
    every b, to in members {
      if pinned_links.has_link(from, to) { (ranks.get(b) else 0) < (ranks.get(a) else 0) }
    }
  }
}

// Whether no other ranks that spare the pins leave fewer references pointing up, or as many in
// fewer links.
pub spec fn leave_fewest(
  codebase: Codebase,
  pinned_links: Network,
  members: [Int],
  ranks: [Int],
) -> Bool {
  opaque
  (references, links) =
    (measured(codebase, members, :references), measured(codebase, members, :links))
  every other: ranking.Ranks {
    not spare_pins(pinned_links, members, other.values)
      or ranking.upward_cost(references, ranks) < ranking.upward_cost(references, other.values)
      or (ranking.upward_cost(references, ranks) == ranking.upward_cost(references, other.values)
        and ranking.upward_cost(links, ranks) <= ranking.upward_cost(links, other.values))
  }
}

// Whether they leave no more references pointing up than any one link has, if that isn't pinned and
// is the only one that some other ranks leave. It's `ranking.no_single_cut_is_lighter`, in
// references.
pub spec fn no_single_cut_takes_fewer(
  codebase: Codebase,
  pinned_links: Network,
  members: [Int],
  ranks: [Int],
) -> Bool {
  opaque
  references = measured(codebase, members, :references)
  every a, from in members {
    every b, to in members {
      every other: ranking.Ranks {
        if link_count(codebase, from, to) > 0
            and not pinned_links.has_link(from, to)
            and spare_pins(pinned_links, members, other.values)
            and ranking.needs_only(references, other.values, a, b) {
          ranking.upward_cost(references, ranks) <= link_count(codebase, from, to)
        }
      }
    }
  }
}

// Whether these ranks spare a knot's pins, and are as cheap as the search for its size promises.
pub spec fn are_best_ranks(
  codebase: Codebase,
  pinned_links: Network,
  members: [Int],
  ranks: [Int],
) -> Bool {
  spare_pins(pinned_links, members, ranks)
    and (members.size > ranking.max_exact_size
      or leave_fewest(codebase, pinned_links, members, ranks))
    and (members.size > max_rows
      or no_single_cut_takes_fewer(codebase, pinned_links, members, ranks))
}

// Whether a knot's members have different ranks, and the best ones unless its pins form a loop.
pub spec fn is_well_ranked(
  codebase: Codebase,
  pin_knots: Knots,
  members: [Int],
  ranks: [Int],
) -> Bool {
  opaque
  own = ranks_among(members, ranks)
  own.all_distinct(rank => rank)
    and ((any member in members { pin_knots.is_knotted(member) })
      or are_best_ranks(codebase, pin_knots.links, members, own))
}

// The row and the column of each of some cells.
pub type Cells = Set<(Size, Size)>

pub fn Layout.of(codebase: Codebase, pins: Cells = Set()) -> Layout {
  // Reordering never changes a recorded reference.
  claim identical(result.codebase, codebase)
  claim every from in 0..codebase.size() {
    every to in 0..codebase.size() {
      result.pin_knots.links.has_link(from, to)
        == (result.knots.links.has_link(from, to) and pins.has((from, to)))
    }
  }

  knots = Knots.of(Network.of(codebase))
  pin_knots = Knots.of(knots.links.only((from, to) => pins.has((from, to))))
  heights = heights_of(knots)
  layers = knots.labels.map(label => heights[label])
  ranks = ranks_of(codebase, knots, pin_knots)
  var order = List.filled_by(knots.size(), module => Size(module))
  order.sort_by(module => (layers[module], knots.labels[module], ranks[module]))
  Layout { codebase, knots, pin_knots, layers, ranks, order }
}

// For each label, the length of the longest chain of knots and lone modules below it. Those can't
// make a cycle, so the heights stop rising.
fn heights_of(knots: Knots) -> List<Int> {
  claim result.size == knots.size()
  claim every from in 0..knots.size() { is_above_its_uses(knots, result, from) }

  var heights = List.filled(knots.size(), 0)
  loop {
    var has_risen = false
    for from, targets in knots.links.uses {
      for to in targets {
        (upper, lower) = (knots.labels[from], knots.labels[to])
        if upper != lower and heights[upper] <= heights[lower] {
          heights[upper] = heights[lower] + 1
          has_risen = true
        }
      }
    }

    if not has_risen { return heights }
  }
}

spec fn is_above_its_uses(knots: Knots, heights: [Int], from: Int) -> Bool {
  every to in knots.links.uses[from] {
    knots.labels[from] == knots.labels[to]
      or heights[knots.labels[to]] < heights[knots.labels[from]]
  }
}

fn ranks_of(codebase: Codebase, knots: Knots, pin_knots: Knots) -> List<Int> {
  require codebase.size() == knots.size() and pin_knots.size() == knots.size()
  claim result.size == knots.size()
  claim every label in knots.labels {
    is_well_ranked(codebase, pin_knots, knots.labeled(label), result)
  }

  claim every a in 0..knots.size() {
    every b in 0..a { knots.labels[a] != knots.labels[b] or result[a] != result[b] }
  }

  var ranks = List.filled(knots.size(), 0)
  for first in 0..knots.size() {
    invariant ranks.size == knots.size()
    invariant every label in knots.labels {
      if knots.labeled(label)[0] < first {
        is_well_ranked(codebase, pin_knots, knots.labeled(label), ranks)
      }
    }

    members = knots.members(first)
    if members[0] != first { continue }
    order = order_among(codebase, pin_knots, members)
    spec before = ranks
    for rank, at in order {
      invariant ranks.size == before.size
      invariant every done in 0..rank { ranks[members[order[done]]] == done }
      invariant every other in 0..ranks.size { members.has(other) or ranks[other] == before[other] }

      ranks[members[at]] = rank
    }

    prove ranks_among(knots.labeled(knots.labels[first]), ranks) == ranking.ranks_in(order)
    prove is_well_ranked(codebase, pin_knots, knots.labeled(knots.labels[first]), ranks)
    prove every label in knots.labels {
      if label != knots.labels[first] {
        ranks_among(knots.labeled(label), ranks) == ranks_among(knots.labeled(label), before)
      }
    }
  }

  ranks
}

// The order inside a knot, as places in `members`.
fn order_among(codebase: Codebase, pin_knots: Knots, members: [Size]) -> List<Size> {
  require pin_knots.size() == codebase.size()
    and every member in members { member < codebase.size() }
  proved require members.all_distinct(member => member)

  spec numbers = members.map(member => Int(member))
  claim ranking.is_order_of(result, members.size)
  claim (any member in members { pin_knots.is_knotted(member) })
    or are_best_ranks(codebase, pin_knots.links, numbers, ranking.ranks_in(result))

  weights = weights_among(codebase, members)
  pins = pins_among(pin_knots.links, members)
  if members.any(member => pin_knots.is_in_knot(member)) {
    return ranking.order_with_loops(weights, pins, members.map(member => pin_knots.labels[member]))
  }

  order = ranking.cheapest_order(weights, pins)
  spec ranks = ranking.ranks_in(order)
  prove if members.size <= ranking.max_exact_size {
    leave_fewest(codebase, pin_knots.links, numbers, ranks)
  } by {
    references_come_first(codebase, pin_knots.links, numbers, weights, pins, ranks)
  }

  prove if members.size <= max_rows {
    no_single_cut_takes_fewer(codebase, pin_knots.links, numbers, ranks)
  } by {
    single_cuts_weigh_alike(codebase, pin_knots.links, numbers, weights, pins, ranks)
  }

  order
}

fn pins_among(pinned_links: Network, members: [Size]) -> List<List<Size>> {
  require every member in members { member < pinned_links.size() }
  proved require members.all_distinct(member => member)
  claim are_pins_of(pinned_links, members.map(member => Int(member)), result)

  members.map(
    from => pinned_links.uses[from].filter_map(to => members.find(to).map(at => Size(at)))
  )
}

fn weights_among(codebase: Codebase, members: [Size]) -> List<List<Int>> {
  require every member in members { member < codebase.size() }
  claim are_weights_of(codebase, members.map(member => Int(member)), result)

  members.map(from => members.map(to => if from == to {
    0
  } else {
    weight_of(codebase.counts[from][to])
  }))
}

// One reference outweighs all the links of a grid, so the fewest links only settles a tie.
const reference_weight = max_rows * max_rows

fn weight_of(count: Int) -> Int {
  if count == 0 { 0 } else { count * reference_weight + 1 }
}

pub fn Layout.has_pins(self) -> Bool {
  @pin_knots.links.uses.any(targets => not targets.is_empty())
}

// Whether a link is never suggested as a cut. That's so if it's pinned, or is between two members
// of a pinned loop, where cutting it would free nothing.
pub fn Layout.protects(self, from: Size, to: Size) -> Bool {
  require from < @knots.size() and to < @knots.size()
  claim result == @is_protected(from, to)

  @pin_knots.links.uses[from].has(to) or @pin_knots.are_together(from, to)
}

pub spec fn Layout.is_protected(self, from: Int, to: Int) -> Bool {
  @pin_knots.links.has_link(from, to) or knots.reach_each_other(@pin_knots.links, from, to)
}

// Whether the cell in one module's row and another's column is above the diagonal.
pub spec fn Layout.is_above_diagonal(self, from: Int, to: Int) -> Bool {
  any column in 0..@order.size {
    @order[column] == to and any row in 0..column { @order[row] == from }
  }
}

// Some rows that are next to each other.
pub data Span { start: Size, size: Size }

pub spec fn Span.covers(self, row: Int) -> Bool { @start <= row < @start + @size }

// Whether each span ends before the next begins, so that no row is in two.
pub spec fn are_in_order(spans: [Span]) -> Bool {
  every late in 0..spans.size {
    every early in 0..late { spans[early].start + spans[early].size <= spans[late].start }
  }
}

// The rows of each layer, from the lowest.
pub fn Layout.layer_spans(self) -> List<Span> { spans_of(@order.map(module => @layers[module])) }

// Whether a span has the rows of one whole knot, and no others.
pub spec fn Layout.is_box(self, span: Span) -> Bool {
  span.size > 1 and span.start + span.size <= @order.size and every row, module in @order {
    span.covers(row) == (@knots.labels[module] == @knots.labels[@order[span.start]])
  }
}

// Whether each span is a knot, no knot has two, and none is left out.
pub spec fn Layout.are_boxes(self, spans: [Span]) -> Bool {
  (every span in spans { @is_box(span) }) and are_in_order(spans) and every row, module in @order {
    if @knots.is_knotted(module) {
      any span in spans { span.covers(row) }
    }
  }
}

// The rows of each knot, from the top of the grid.
pub fn Layout.knot_spans(self) -> List<Span> {
  claim @are_boxes(result)

  spans_of(@order.map(module => Int(@knots.labels[module]))).filter(span => span.size > 1)
}

// Whether a span is a run of equal keys that can't be made longer.
spec fn is_run(keys: [Int], span: Span) -> Bool {
  end = span.start + span.size
  span.start < end <= keys.size
    and (every at in span.start..end { keys[at] == keys[span.start] })
    and (span.start == 0 or keys[span.start - 1] != keys[span.start])
    and (end == keys.size or keys[end] != keys[span.start])
}

fn spans_of(keys: [Int]) -> List<Span> {
  claim every span in result { is_run(keys, span) }
  claim are_in_order(result)
  claim every at in 0..keys.size {
    any span in result { span.covers(at) }
  }

  var spans = List<Span>(), start = 0
  for end in 1..keys.size + 1 {
    invariant 0 <= start < end and (end <= keys.size or start == keys.size)
    invariant every at in start..min(end, keys.size) { keys[at] == keys[start] }
    invariant every span in spans { is_run(keys, span) and span.start + span.size <= start }
    invariant every at in 0..start {
      any span in spans { span.covers(at) }
    }

    if end < keys.size and keys[end] == keys[start] { continue }
    spans.push(Span { start, size: end - start })
    start = end
  }

  spans
}
