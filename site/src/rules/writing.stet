// Writes a codebase as text that can be pasted back.
import ./codebase { Codebase }
import ./grid

// Has a line for each link, from A to Z, and one for each module that no link mentions.
pub fn as_list(codebase: Codebase) -> Text {
  order = grid.alphabetical(codebase)
  var text = ""
  for from in order {
    (name, counts) = (codebase.names[from], codebase.counts[from])
    for to in order {
      if counts[to] > 0 { text.add("{name} -> {codebase.names[to]}, {counts[to]}\n") }
    }

    // Without the comma, a name that has a space would be read as two.
    if counts.sum() == 0 and codebase.counts.all(row => row[from] == 0) { text.add("{name},\n") }
  }

  text
}
