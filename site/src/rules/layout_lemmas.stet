// Why the lowest weight means the fewest references, and then the fewest links.
part of layout

spec fn are_weights_of(codebase: Codebase, members: [Int], weights: [List<Int>]) -> Bool {
  weights.size == members.size and ranking.are_weights(weights) and every a, from in members {
    every b, to in members {
      count = link_count(codebase, from, to)
      weights[a][b] == reference_weight * count + Int(count > 0)
    }
  }
}

spec fn are_pins_of(pinned_links: Network, members: [Int], pins: [List<Size>]) -> Bool {
  pins.size == members.size and every a, from in members {
    (every b in pins[a] { b < members.size })
      and every b, to in members { pins[a].has(b) == pinned_links.has_link(from, to) }
  }
}

proof fn splits_weight(codebase: Codebase, members: [Int], weights: [List<Int>], ranks: [Int]) {
  require are_weights_of(codebase, members, weights) and members.size <= ranking.max_exact_size

  spec references = measured(codebase, members, :references)
  spec links = measured(codebase, members, :links)
  claim ranking.upward_cost(weights, ranks)
    == reference_weight * ranking.upward_cost(references, ranks) + ranking.upward_cost(links, ranks)
  claim 0 <= ranking.upward_cost(links, ranks) < reference_weight

  costs_add_up(weights, references, links, ranks)
  counts_links(links, ranks)
}

proof fn costs_add_up(
  weights: [List<Int>],
  references: [List<Int>],
  links: [List<Int>],
  ranks: [Int],
) {
  require references.size == weights.size and links.size == weights.size
  require every a in 0..weights.size {
    every b in 0..weights.size {
      ranking.weight_at(weights, a, b)
        == reference_weight * ranking.weight_at(references, a, b) + ranking.weight_at(links, a, b)
    }
  }

  claim ranking.upward_cost(weights, ranks)
    == reference_weight * ranking.upward_cost(references, ranks) + ranking.upward_cost(links, ranks)

  cell_sums.adds_up(
    weights.size,
    (from, to) => ranking.upward_weight(weights, ranks, from, to),
    reference_weight,
    (from, to) => ranking.upward_weight(references, ranks, from, to),
    (from, to) => ranking.upward_weight(links, ranks, from, to),
  )
}

proof fn counts_links(links: [List<Int>], ranks: [Int]) {
  require links.size <= ranking.max_exact_size
  require every a in 0..links.size {
    every b in 0..links.size { 0 <= ranking.weight_at(links, a, b) <= 1 }
  }

  claim 0 <= ranking.upward_cost(links, ranks) < reference_weight

  cell_sums.counts_cells(links.size, (from, to) => ranking.upward_weight(links, ranks, from, to))
}

proof fn references_come_first(
  codebase: Codebase,
  pinned_links: Network,
  members: [Int],
  weights: [List<Int>],
  pins: [List<Size>],
  ranks: [Int],
) {
  require are_weights_of(codebase, members, weights) and members.size <= ranking.max_exact_size
  require are_pins_of(pinned_links, members, pins)
    and ranking.is_cheapest_sparing(weights, pins, ranks)
  claim leave_fewest(codebase, pinned_links, members, ranks)

  (references, links) =
    (measured(codebase, members, :references), measured(codebase, members, :links))
  splits_weight(codebase, members, weights, ranks)
  prove every other: ranking.Ranks {
    not spare_pins(pinned_links, members, other.values)
      or ranking.upward_cost(references, ranks) < ranking.upward_cost(references, other.values)
      or (ranking.upward_cost(references, ranks) == ranking.upward_cost(references, other.values)
        and ranking.upward_cost(links, ranks) <= ranking.upward_cost(links, other.values))
  } by {
    splits_weight(codebase, members, weights, other.values)
  }
}

proof fn single_cuts_weigh_alike(
  codebase: Codebase,
  pinned_links: Network,
  members: [Int],
  weights: [List<Int>],
  pins: [List<Size>],
  ranks: [Int],
) {
  require are_weights_of(codebase, members, weights) and are_pins_of(pinned_links, members, pins)
  require ranking.no_single_cut_is_lighter(weights, pins, ranks)
  claim no_single_cut_takes_fewer(codebase, pinned_links, members, ranks)

  (references, links) =
    (measured(codebase, members, :references), measured(codebase, members, :links))
  costs_add_up(weights, references, links, ranks)
  cell_sums.is_zero(links.size, (_, _) => 0)
  cell_sums.is_at_most(links.size, (_, _) => 0, (a, b) => ranking.upward_weight(links, ranks, a, b))
  prove every a, from in members {
    every b, to in members {
      every other: ranking.Ranks {
        if link_count(codebase, from, to) > 0
            and not pinned_links.has_link(from, to)
            and spare_pins(pinned_links, members, other.values)
            and ranking.needs_only(references, other.values, a, b) {
          ranking.upward_cost(references, ranks) <= link_count(codebase, from, to)
        }
      }
    }
  } by {
    prove ranking.spares(pins, other.values) and ranking.needs_only(weights, other.values, a, b)
    prove ranking.is_single_cut(weights, pins, a, b)
  }
}
