import ./rules/fields
import ./rules/helpers { codebase_of }

fn progress_of(tried: [Step]) -> Text {
  ring = codebase_of([("a", "b", 1), ("b", "c", 2), ("c", "a", 4), ("a", "c", 8)])
  progress(WorkList.of(ring, tried))
}

test "the work list's total says which way the largest knot went" {
  expect progress_of([:cut("c", "a")])
    == "1 step, cutting 4 references. The largest knot had 3 modules, and now there's none."
  expect progress_of([:cut("a", "c")])
    == "1 step, cutting 8 references. The largest knot still has 3 modules."
  expect progress_of([:cut("a", "b")])
    == "1 step, cutting 1 reference. The largest knot goes from 3 modules to 2."
}

test "the total makes sense for a codebase that had no knot" {
  chain = codebase_of([("a", "b", 1), ("b", "c", 2)])
  expect progress(WorkList.of(chain, [:merge("a", "b")]))
    .ends_with("There are no knots before or after.")
  expect progress(WorkList.of(chain, [:merge("a", "c")]))
    .ends_with("There were no knots, and now the largest has 2 modules.")
}

test "the checklist says when a step has nothing to do" {
  pair = codebase_of([("a", "b", 1)])
  expect checklist(WorkList.of(pair, [:cut("b", "a")]))
    .ends_with("- [ ] Cut `b` → `a` (nothing to do at this point)\n")
}

type Shown = prose(Text) | code(Text)

fn without_direction_marks(prose: Str) -> Text {
  prose.replace("\u{2068}", "").replace("\u{2069}", "").replace("\u{200e}", "")
}

// Splits a line as CommonMark does. Code ends at the next run of just as many backticks as began
// it, and loses a space at each end if it has one at both.
fn as_markdown_shows(line: Str) -> List<Shown> {
  var runs = List<Text>()
  for char in line.chars {
    if runs.last()?.starts_with("`") != (char == '`') { runs.push("") }
    runs[runs.size - 1].push_char(char)
  }

  var shown = List<Shown>(), at = 0
  while at < runs.size {
    if runs[at].starts_with("`") and runs[at + 1..].find(runs[at]) is some(length) {
      code = runs[at + 1..at + 1 + length].join("")
      shown.push(:code(code.strip_prefix(" ")?.strip_suffix(" ") else code))
      at += length + 2
    } else {
      shown.push(:prose(without_direction_marks(runs[at])))
      at += 1
    }
  }

  shown
}

// Names are built from what Markdown gives a meaning to, with backticks most often.
fn marked_up(pieces: [u8], other: Str) -> Text {
  bits: List<Text> = ["`", "``", "`", "a", " ", "__", "*", "\\", "<b>", "[x](y)", "&lt", other]
  fields.read_name(pieces.map(piece => bits[Int(piece) % bits.size]).join("")) catch _ { "plain" }
}

test "shown as Markdown, the checklist has each name exactly, and all of it as code" (
  from_pieces: List<u8>,
  to_pieces: List<u8>,
  other: Text,
) {
  (from, to) = (marked_up(from_pieces, other), marked_up(to_pieces, other))
  if from == to { return }
  work = WorkList.of(codebase_of([(from, to, 3)]), [:cut(to, from), :merge(from, to)])
  items = checklist(work).split('\n').list()[2..4].map(as_markdown_shows)
  expect items == [
    [
      :prose("- [ ] Cut "),
      :code(to),
      :prose(" → "),
      :code(from),
      :prose(" (nothing to do at this point)"),
    ],
    [
      :prose("- [ ] Merge "),
      :code(from),
      :prose(" into "),
      :code(to),
      :prose(" (3 between them, largest knot still 0)"),
    ],
  ]
}
