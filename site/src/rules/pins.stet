// The links that have to stay. A pin is on a link as it was recorded, and follows it through the
// work list's merges, so it's still right when a merge is moved or removed.
import ./codebase { Codebase }
import ./steps { WorkList }

// The module that a link is from, and the one that it's to.
pub type Ends = (Text, Text)

pub type Pins = Set<Ends>

// The link that a recorded one is a part of, once the work list is done. It's none if the link has
// been cut, or is inside a module.
fn carried(work: WorkList, link: Ends) -> Ends? {
  var from = link.0, to = link.1
  for outcome in work.outcomes {
    match outcome.step {
      _ if not outcome.applies => {}
      :cut(a, b) => if a == from and b == to { return none }
      :merge(absorbed, kept) => {
        if from == absorbed { from = kept }
        if to == absorbed { to = kept }
      }
    }
  }

  if from == to { none } else { (from, to) }
}

// The links that the work list leaves, and that have a pinned one in them.
pub fn in_force(pins: Pins, recorded: Codebase, work: WorkList) -> Pins {
  Set.of(pins.filter_map(pin => {
    if recorded.count(pin.0, pin.1) > 0 { carried(work, pin) } else { none }
  }))
}

// The recorded links that are in one that the work list leaves.
pub fn recorded_in(link: Ends, recorded: Codebase, work: WorkList) -> Pins {
  var found = Pins()
  for from, counts in recorded.counts {
    for to, count in counts {
      if count == 0 { continue }
      ends = (recorded.names[from], recorded.names[to])
      if carried(work, ends) == link { found.add(ends) }
    }
  }

  found
}
