// Reads pasted references, which are either a list with one link to a line, or a square grid.
import csv
import unicode
import ./codebase { Codebase }
import ./fields { Mistake }

// Lines are numbered from 1.
pub data Problem { line: Size, mistake: Mistake }

// A name that may come from a misread line, and the line where it first appears.
pub data OddName { name: Text, line: Size }

// If there are problems, the codebase is incomplete, and shouldn't be used.
pub data Reading {
  codebase: Codebase = Codebase(),
  problems: List<Problem> = [],
  odd_names: List<OddName> = [],
}

data Line { number: Size, text: Text }

const count_headings: List<Text> = ["count", "weight", "references", "refs", "times", "imports"]

pub fn read(text: Str) -> Reading {
  lines = lines_of(text)
  is_grid = looks_like_grid(lines)
  var reading = Reading {}, columns = List<Text>(), rows = Set<Text>()
  for at, line in lines {
    known = reading.codebase.size()
    {
      if not is_grid {
        if at > 0 or not is_heading(line.text) {
          add_link(edit reading.codebase, parts_of(line.text))
        }
      } else if at == 0 {
        columns = add_columns(edit reading.codebase, cells_of(line.text)[1..])
      } else {
        add_row(edit reading.codebase, edit rows, columns, cells_of(line.text))
      }
    } catch mistake {
      reading.problems.push(Problem { line: line.number, mistake })

      // No row of a grid makes sense without its columns.
      if is_grid and at == 0 { break }
    }

    for name in reading.codebase.names[known..] {
      if is_odd(name) { reading.odd_names.push(OddName { name, line: line.number }) }
    }
  }

  reading
}

// What a line in another format has left over usually ends up in a name, as in `a -> b 3 # note`
// or `a --> b`. Real names can look like that too, so they aren't refused.
fn is_odd(name: Str) -> Bool { unicode.words(name).size > 1 or name.ends_with("-") }

// Leaves out comments and blank lines, including a spreadsheet's rows of empty cells.
fn lines_of(text: Str) -> List<Line> {
  var lines = List<Line>()
  for index, line in text.lines() {
    if unicode.trim(line).starts_with("#") or cells_of(line).all(cell => cell.is_empty()) {
      continue
    }

    lines.push(Line { number: index + 1, text: line })
  }

  lines
}

fn cells_of(line: Str) -> List<Text> { split_at_tabs(with_tabs(line)) }

fn split_at_tabs(line: Str) -> List<Text> { line.split('\t').list().map(unquoted) }

// Turns each separator into a tab. If tabs or semicolons already part the cells, a comma isn't a
// separator, since a spreadsheet may have put it in a count.
fn with_tabs(line: Str) -> Text {
  tabbed = line.replace(";", "\t")
  if unicode.trim(tabbed).has('\t') { tabbed } else { tabbed.replace(",", "\t") }
}

fn unquoted(cell: Str) -> Text {
  trimmed = unicode.trim(cell)
  csv.unescape_formula(trimmed.strip_prefix("\"")?.strip_suffix("\"") else trimmed)
}

fn without_blank_end(cells: [Text]) -> [Text] {
  cells[..(cells.find_last_where(cell => not cell.is_empty()) else -1) + 1]
}

// A grid's first line has a corner and then the names. The corner is blank, unless the same names
// also begin the rows.
fn looks_like_grid(lines: [Line]) -> Bool {
  first = lines.first() else return false

  // A tab before a line of commas is an indent, and not a blank corner.
  if has_arrow(first.text) or (first.text.starts_with("\t") and first.text.has(',')) {
    return false
  }

  cells = cells_of(first.text)
  columns = without_blank_end(cells[1..])
  heads_rows = columns.sorted() == lines[1..].map(line => cells_of(line.text)[0]).sorted()

  // With one column it takes both signs, since a list's line may be indented or have no count.
  match columns.size {
    0 => false
    1 => cells[0].is_empty() and heads_rows
    else => cells[0].is_empty() or heads_rows
  }
}

fn add_columns(edit codebase: Codebase, cells: [Text]) -> List<Text> fails Mistake {
  var columns = List<Text>()
  for cell in without_blank_end(cells) {
    name = add_module(edit codebase, cell)
    if columns.has(name) { fail Mistake.repeated_name(name) }
    columns.push(name)
  }

  columns
}

fn add_row(edit codebase: Codebase, edit rows: Set<Text>, columns: [Text], cells: [Text])
    fails Mistake {
  from = add_module(edit codebase, cells[0])
  if rows.has(from) { fail Mistake.repeated_name(from) }
  rows.add(from)
  counts = without_blank_end(cells[1..])
  if counts.size > columns.size { fail Mistake.row_too_long }
  for at, cell in counts {
    if cell is not "" | "-" | "." { codebase.set(from, columns[at], fields.read_count(cell)) }
  }
}

fn has_arrow(line: Str) -> Bool { line.contains("->") or line.contains("→") }

// Splits a line of a list at its commas, tabs or arrow, or else at its spaces.
fn parts_of(line: Str) -> List<Text> fails Mistake {
  if grouped_count_in(line) is some(count) { fail Mistake.bad_count(count) }
  cells = split_at_tabs(with_tabs(unicode.trim(line)).replace("->", "\t").replace("→", "\t"))
  if cells.size == 1 { return count_last(unicode.words(line).map(unquoted)) }
  parts = without_blank_end(cells)

  // After an arrow, a space is enough to set off the count.
  if has_arrow(line)
      and parts is [from, rest]
      and unicode.words(rest) is [_, .., count]
      and looks_numeric(count) {
    to = unicode.trim(rest[..rest.size - count.size])
    return [from, unquoted(to.strip_suffix(":") else to), count]
  }

  // An arrow that points at nothing is a link that isn't finished, and not a lone module.
  if has_arrow(line) and parts.size < 2 { cells } else { parts }
}

// If the only commas on a line are those of a last word such as 1,234, there's no telling whether
// they separate anything.
fn grouped_count_in(line: Str) -> Text? {
  words = unicode.words(line.replace(";", " "))
  last = try words.last()
  groups = last.split(',').list()
  is_grouped = groups.size > 1
    and groups.all(fields.is_number)
    and groups[0].size <= 3
    and groups[1..].all(group => group.size == 3)
  if is_grouped and words.count(word => word.has(',')) == 1 { last } else { none }
}

// A count that's wrong, such as -3 or 2.5, should be refused rather than become part of a name.
fn looks_numeric(word: Str) -> Bool { word.to_float() is not none }

// `uniq -c` puts the count first.
fn count_last(take words: List<Text>) -> List<Text> {
  if words.size == 3 and fields.is_number(words[0]) and not looks_numeric(words[2]) {
    words.rotate_left(1)
  }

  words
}

fn is_heading(line: Str) -> Bool fails Mistake {
  // Modules may be called source and target, and a heading seldom has an arrow.
  if has_arrow(line) { return false }
  match parts_of(line).map(part => part.lower_ascii()) {
    [_, _, count] => count_headings.has(count)
    ["from", "to"] | ["source", "target"] => true
    else => false
  }
}

// A link with no count is one reference, and lines about the same link add up.
fn add_link(edit codebase: Codebase, parts: [Text]) fails Mistake {
  if parts.size > 3 { fail Mistake.too_many_parts }
  from = add_module(edit codebase, parts.first() else "")
  to = add_module(edit codebase, parts.get(1) else return)
  count = codebase.count(from, to) + fields.read_count(parts.get(2) else "1")
  if count > fields.max_count { fail Mistake.count_too_large }
  codebase.set(from, to, count)
}

fn add_module(edit codebase: Codebase, text: Str) -> Text fails Mistake {
  name = fields.read_name(text)
  _ = codebase.add(name) catch _ { fail Mistake.too_many_modules }
  name
}
