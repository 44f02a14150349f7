// All that's saved: the references as they were recorded, and the steps being tried on them.
import json { Json }
import ./codebase { Codebase }
import ./steps { Step }

pub data Document { recorded: Codebase = Codebase(), steps: List<Step> = [] }

pub Document is Json

// Takes new counts, as after a fresh scan. A step stays for as long as both its modules do.
pub fn Document.record(edit self, take codebase: Codebase) {
  @steps.retain(step => {
    (first, second) = step.ends()
    codebase.names.has(first) and codebase.names.has(second)
  })

  @recorded = codebase
}
