// All that's saved: the references as they were recorded, and the steps being tried on them.
import json { Json }
import ./codebase { Codebase }
import ./fields { Mistake }
import ./steps { Step }

// Every change measures each step again, so a much longer list would stall the page on every visit.
pub const max_steps = 1000

pub data Document { recorded: Codebase = Codebase(), steps: List<Step> = [] }

pub Document is Json

// Takes new counts, as after a fresh scan. A step stays for as long as both its modules do.
pub fn Document.record(edit self, take codebase: Codebase) {
  @steps.retain(step => {
    (first, second) = step.ends()
    codebase.names.has(first) and codebase.names.has(second)
  })

  @recorded = codebase
}

// Adds either module if it's new. If there isn't room for both, nothing changes.
pub fn Document.set_count(edit self, from: Str, to: Str, count: codebase.Count) fails Mistake {
  claim if succeeds { @recorded.count(from, to) == count } else { identical(self, old self) }

  var changed = @recorded
  _ = changed.add(from) catch _ { fail Mistake.too_many_modules }
  _ = changed.add(to) catch _ { fail Mistake.too_many_modules }
  changed.set(from, to, count)
  @recorded = changed
}

pub fn Document.remove_module(edit self, name: Str) {
  var smaller = @recorded
  smaller.remove(name)
  @record(smaller)
}

// Adds all of the steps or none, since a part of a knot's cuts wouldn't untangle it.
pub fn Document.try_steps(edit self, tried: [Step]) -> Bool {
  claim result == (old @steps.size + tried.size <= max_steps)
  claim @steps == if result { old @steps + tried } else { old @steps }
  claim identical(@recorded, old @recorded)

  if @steps.size + tried.size > max_steps { return false }
  @steps.extend(tried)
  true
}
