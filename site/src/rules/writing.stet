// Writes a codebase as text that can be pasted back.
import csv
import ./codebase { Codebase }
import ./grid
import ./layout { Layout }

// Has a line for each link, from A to Z, and one for each module that no link mentions.
pub fn as_list(codebase: Codebase) -> Text {
  order = grid.alphabetical(codebase)
  var text = ""
  for from in order {
    (name, counts) = (codebase.names[from], codebase.counts[from])
    for to in order {
      if counts[to] > 0 { text.add("{name} -> {codebase.names[to]}, {counts[to]}\n") }
    }

    // Without the comma, a name that has a space would be read as two.
    if counts.sum() == 0 and codebase.counts.all(row => row[from] == 0) { text.add("{name},\n") }
  }

  text
}

// The square grid, in layers, for a spreadsheet.
pub fn as_csv(codebase: Codebase) -> Text {
  order = Layout.of(codebase).order
  var sheet = csv.Writer.for_people(',')
  sheet.write_cell("")
  for to in order { sheet.write_cell(codebase.names[to]) }
  for from in order {
    sheet.end_row()
    sheet.write_cell(codebase.names[from])
    for to in order {
      count = codebase.counts[from][to]
      sheet.write_cell(if count == 0 { "" } else { "{count}" })
    }
  }

  sheet.take_text()
}
