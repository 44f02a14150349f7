// The links that have to stay. A pin is on a link as it was recorded, and follows it through the
// work list's merges, so it's still right when a merge is moved or removed.
import ./codebase { Codebase }
import ./steps { WorkList }

// The module that a link is from, and the one that it's to.
pub type Ends = (Text, Text)

pub type Pins = Set<Ends>

// The link that a recorded one is a part of, once the work list is done. It's none if the link has
// been cut, or is inside a module.
fn carried(work: WorkList, link: Ends) -> Ends? {
  var from = link.0, to = link.1
  for outcome in work.outcomes {
    match outcome.step {
      _ if not outcome.applies => {}
      :cut(a, b) => if a == from and b == to { return none }
      :merge(absorbed, kept) => {
        if from == absorbed { from = kept }
        if to == absorbed { to = kept }
      }
    }
  }

  if from == to { none } else { (from, to) }
}

// Whether a recorded link has references, and they're in a link that the work list leaves.
pub spec fn is_in(link: Ends, recorded: Codebase, work: WorkList, part: Ends) -> Bool {
  recorded.count(part.0, part.1) > 0 and carried(work, part) == link
}

// The links that the work list leaves, and that have a pinned one in them.
pub fn in_force(pins: Pins, recorded: Codebase, work: WorkList) -> Pins {
  claim every link: Ends {
    result.has(link) == any pin in pins { is_in(link, recorded, work, pin) }
  }

  Set.of(pins.filter_map(pin => {
    if recorded.count(pin.0, pin.1) > 0 { carried(work, pin) } else { none }
  }))
}

// The recorded links that are in one that the work list leaves.
pub fn recorded_in(link: Ends, recorded: Codebase, work: WorkList) -> Pins {
  claim every part: Ends { result.has(part) == is_in(link, recorded, work, part) }

  var found = Pins()
  for from, counts in recorded.counts {
    for to, count in counts {
      invariant are_found(link, recorded, work, found, from, to)

      if count == 0 { continue }
      ends = (recorded.names[from], recorded.names[to])
      if carried(work, ends) == link { found.add(ends) }
    }
  }

  found
}

// Whether these are the recorded links in one, of those that come before a cell, reading row by
// row.
spec fn are_found(
  link: Ends,
  recorded: Codebase,
  work: WorkList,
  found: Pins,
  row: Int,
  column: Int,
) -> Bool {
  (every part in found { is_in(link, recorded, work, part) }) and every from, a in recorded.names {
    every to, b in recorded.names {
      if (from < row or (from == row and to < column)) and is_in(link, recorded, work, (a, b)) {
        found.has((a, b))
      }
    }
  }
}
