// How far a change to one module could spread, and why a link is part of a knot.
import graph
import ./folding { Folding }
import ./network { Network }

// A `direct` module uses the changed one, and an `indirect` one only does so through others. The
// strongest comes first.
pub type Shade = changed | direct | indirect | safe

// Has a shade for each module, for a change to any of those in `changed`.
pub fn shades(links: Network, changed: [Size]) -> List<Shade> {
  require every start in changed { start < links.size() }
  claim result.size == links.size()
  claim every module, shade in result {
    (shade is :safe) == not (any start in changed { links.reaches(module, start) })
      and (shade is :changed) == changed.has(module)
      and (shade is :direct)
        == (not changed.has(module) and any start in changed { links.has_link(module, start) })
  }

  var is_affected = List.filled(links.size(), false)
  proof network.is_transitive(links)
  for done, start in changed {
    invariant every module in 0..links.size() {
      is_affected[module] == any earlier in changed[..done] { links.reaches(module, earlier) }
    }

    // Whatever reaches this one also reaches the earlier one that it leads to.
    if is_affected[start] { continue }
    reaches_start = links.affected_by(start)
    is_affected =
      List.filled_by(links.size(), module => is_affected[module] or reaches_start[module])
  }

  prove every start in changed { links.reaches(start, start) } by {
    network.reaches_itself(links, start)
  }

  prove every module in 0..links.size() {
    every start in changed {
      if links.has_link(module, start) { links.reaches(module, start) }
    }
  }

  is_changed = List.filled_by(links.size(), module => changed.has(module))
  List.filled_by(
    links.size(),
    module => shade_of(
      is_changed[module],
      links.uses[module].any(used => is_changed[used]),
      is_affected[module],
    ),
  )
}

// Each row gets the strongest of its modules' shades. A chain of rows isn't enough, since it may
// enter a folder at one module and leave it by another.
pub fn row_shades(folded: Folding, shaded: [Shade]) -> List<Shade> {
  require shaded.size == folded.row_of.size
  claim result.size == folded.size()
  claim every module, row in folded.row_of { Int(result[row]) <= Int(shaded[module]) }
  claim every row, shade in result {
    shade is :safe
      or any module, own_row in folded.row_of { own_row == row and shaded[module] == shade }
  }

  var strongest = List.filled(folded.size(), Shade.safe)
  for module, row in folded.row_of {
    if Int(shaded[module]) < Int(strongest[row]) { strongest[row] = shaded[module] }
  }

  strongest
}

// The cells that have a link to a module that's shaded, along which the change could spread.
pub fn carrying_cells(folded: Folding, shaded: [Shade]) -> Set<(Size, Size)> {
  var cells = Set<(Size, Size)>()
  for from, counts in folded.modules.codebase.counts {
    for to, count in counts {
      if count > 0 and shaded[to] is not :safe {
        cells.add((folded.row_of[from], folded.row_of[to]))
      }
    }
  }

  cells
}

table shade_of(is_changed: Bool, is_user: Bool, is_affected: Bool) -> Shade {
  true | _    | _    => :changed
  _    | true | _    => :direct
  _    | _    | true => :indirect
  _    | _    | _    => :safe
}

// The stops on a shortest cycle through a link, beginning and ending with `from`. The page passes
// the links between the grid's rows, so a stop may be a folded folder.
pub fn shortest_loop(links: Network, from: Size, to: Size) -> List<Size>? {
  if not links.uses[from].has(to) { return none }
  walkable = graph.Graph.of_lists(links.uses.map(targets => targets.map(target => Int(target))))
  way_back = try walkable.shortest_path(to, stop => stop == from)
  [from].list() + way_back.map(stop => Size(stop))
}
