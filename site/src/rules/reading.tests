import ./helpers { Module, Weight }

fn counts_in(text: Str) -> (List<Text>, List<List<codebase.Count>>) {
  reading = read(text)
  expect reading.problems == []
  (reading.codebase.names, reading.codebase.counts)
}

fn problems_in(text: Str) -> List<(Int, Mistake)> {
  read(text).problems.map(problem => (Int(problem.line), problem.mistake))
}

test "a link can be written in many ways" {
  for line in [
    "web, db, 3",
    "web\tdb\t3",
    "web;db;3",
    "web db 3",
    "web -> db 3",
    "web->db: 3",
    "web → db, 3",
    `"web","db",3`,
    `"web" -> "db" 3;`,
    "      3 web db",
    "\tweb db 3",
    "web, db, 3;",
    "web\u{a0}db\u{a0}3",
    "web\u{a0}->\u{a0}db\u{a0}3",
    "\u{feff}web,db,3,,\r\n",
    "from,to,count\nweb,db,3",
    "# Counted on Monday\n\nweb db\nweb db 2",
  ] {
    expect counts_in(line) == (["web", "db"], [[0, 3], [0, 0]])
  }
}

test "a heading with no count isn't taken for a link" {
  for heading in ["from,to", "Source\tTarget"] {
    expect counts_in("{heading}\nweb,db") == (["web", "db"], [[0, 1], [0, 0]])
  }
}

test "a name may have spaces, and may stand alone" {
  expect counts_in("order form -> tax rules\nold notes,\nlog")
    == (
      ["order form", "tax rules", "old notes", "log"],
      [[0, 1, 0, 0], [0, 0, 0, 0], [0, 0, 0, 0], [0, 0, 0, 0]],
    )
}

test "a grid's rows use its columns, in whatever order they come" {
  for grid in ["\tweb\tdb\nweb\t-\t3\ndb\t1\t\n\t\t", "module,web,db\ndb,1\nweb,0,3"] {
    expect counts_in(grid) == (["web", "db"], [[0, 3], [1, 0]])
  }
}

test "nothing at all is an empty codebase" { expect counts_in(" \n# Nothing yet\n") == ([], []) }

test "each bad line of a list is reported by its number" {
  expect problems_in("a b 1\n\na b x\na -> b -3\na ->\na b c d\na, b, 2.5\na b 9999999\n->") == [
    (3, :bad_count("x")), (4, :bad_count("-3")), (5, :no_name), (6, :too_many_parts),
    (7, :bad_count("2.5")), (8, :count_too_large), (9, :no_name),
  ]
}

test "a mistyped count on the first line isn't taken for a heading" {
  expect problems_in("a, b, three") == [(1, :bad_count("three"))]
}

test "each bad row of a grid is reported" {
  expect problems_in(",a,b\na,1,2,3\nb,x\na,1")
    == [(2, :row_too_long), (3, :bad_count("x")), (4, :repeated_name("a"))]
  expect problems_in(",a,a\na,1,2") == [(1, :repeated_name("a"))]
}

test "the module after the last that fits is refused" {
  text = List.filled_by(1001, number => "m{number}").join("\n")
  expect problems_in(text) == [(1001, :too_many_modules)]
}

test "no text makes it panic" (pieces: List<u8>, other: Text) {
  bits: List<Text> = ["a", "b", "7", " ", ",", "\t", "\n", "->", "\"", "'", "#", ":", "é", other]
  _ = read(pieces.map(piece => bits[Int(piece) % bits.size]).join(""))
}

test "a count with a comma in it is refused, and isn't split in two" {
  expect problems_in("\ta\tb\tc\na\t\t1,234\t\nb\t5\t\t\nc\t\t\t2") == [(2, :bad_count("1,234"))]
  expect problems_in(";a;b;c\na;;1,5;\nb;5;;\nc;;;2") == [(2, :bad_count("1,5"))]
  expect problems_in("a -> b 1,234\nb a 2,000")
    == [(1, :bad_count("1,234")), (2, :bad_count("2,000"))]
}

test "a comma still sets off a count from a name that ends in a number" {
  for line in ["ui -> layer 2, 100", "ui,layer 2,100", "ui\tlayer 2\t100"] {
    expect read(line).codebase.count("ui", "layer 2") == 100
  }
}

type Style = list(Str, Str) | grid(Str)

// What a list has between its names and before its count, and what a grid has between its cells.
const styles: List<Style> = [
  :list(" -> ", " "), :list(" → ", ": "), :list(" -> ", ", "), :list(" -> ", "\t"),
  :list(" ", " "), :list(",", ","), :list("\t", "\t"), :list(";", ";"),
  :grid(","), :grid("\t"), :grid(";"),
]

type Zeros = Int where 0 <= it <= 6

const pasted_names: List<Text> = ["web", "db", "app/log", "v2", "std::io", "é", "@scope/ui"]

// A spreadsheet puts quotes round a cell that has its separator in it.
fn count_as_written(count: Int, is_grouped: Bool, separator: Str) -> Text {
  if not is_grouped { return "{count}" }
  if separator == "," and count > 999 { "\"{count.with_commas()}\"" } else { count.with_commas() }
}

// Each line comes with the largest count on it.
fn lines_in(style: Style, counts: [List<Int>], is_grouped: Bool) -> List<(Text, Int)> {
  var lines = List<(Text, Int)>()
  match style {
    :list(between, before) => for from, row in counts {
      for to, count in row {
        if count == 0 { continue }
        written = count_as_written(count, is_grouped, before)
        lines.push(("{pasted_names[from]}{between}{pasted_names[to]}{before}{written}", count))
      }
    }
    :grid(between) => {
      lines.push(("{between}{pasted_names.join(between)}", 0))
      for from, row in counts {
        cells = row.map(count => if count == 0 {
          ""
        } else {
          count_as_written(count, is_grouped, between)
        })

        lines.push(("{pasted_names[from]}{between}{cells.join(between)}", row.max() else 0))
      }
    }
  }

  lines
}

test "in every style, a line is read as it was meant, or refused if a count has commas" (
  links: List<(Module, Module, Weight, Zeros)>,
  is_grouped: Bool,
) {
  var counts = List.filled(7, List.filled(7, 0))
  for (from, to, weight, zeros) in links { counts[from][to] = weight * 10.pow(zeros) }
  for style in styles {
    lines = lines_in(style, counts, is_grouped)
    reading = read(lines.map(((text, _)) => text).join("\n"))
    refused = reading.problems.map(problem => problem.line)
    for at, (_, largest) in lines { expect refused.has(at + 1) == (is_grouped and largest > 999) }
    if not refused.is_empty() { continue }

    expect reading.codebase.names.all(name => pasted_names.has(name))
    expect pasted_names.map(from => pasted_names.map(to => Int(reading.codebase.count(from, to))))
      == counts
  }
}

test "a link on the first line isn't taken for a heading, or for a grid's names" {
  expect counts_in("source -> target\ntarget -> source") == (["source", "target"], [[0, 1], [1, 0]])
  expect counts_in("\tweb, db, 3") == (["web", "db"], [[0, 3], [0, 0]])
}

// A link is the same link wherever it stands, so an unrelated line above it changes nothing.
test "the first line of a list is read as any other is" {
  words: List<Text> = ["web", "source", "target", "From", "To", "count", "imports"]
  for indent in ["", "  ", "\t"] {
    for from in words {
      for to in words {
        for link in [
          "{from} -> {to}",
          "{from} → {to} 3",
          "web -> {from} -> {to}",
          "{from}, {to}, 3",
          "{from} {to} 3",
        ] {
          (first, later) = (read("{indent}{link}\nother"), read("other\n{indent}{link}"))
          expect first.problems.size == later.problems.size
          expect first.codebase.count(from, to) == later.codebase.count(from, to)
          expect first.codebase.names.sorted() == later.codebase.names.sorted()
        }
      }
    }
  }
}

// The first seven have a space in them or end in a hyphen, and the rest don't.
const drawn_names: List<Text> = [
  "Grand Total",
  "b [weight=3]",
  "3 a",
  "no\u{a0}break",
  "a-",
  "b -",
  "-",
  "my-app",
  "-x",
  "é",
]

type Drawn = Int where 0 <= it < 10

test "every odd name is listed once, with the line where it first appears, and no other is" (
  links: List<(Drawn, Drawn, Bool)>,
) {
  var lines = List<Text>(), seen = Set<Int>(), expected = List<OddName>()
  for (from, to, has_comment) in links {
    if has_comment { lines.extend(["# Grand Total", ""]) }
    lines.push("{drawn_names[from]} -> {drawn_names[to]}, 1")
    for name in [from, to] {
      if name < 7 and not seen.has(name) {
        expected.push(OddName { name: drawn_names[name], line: lines.size })
      }

      seen.add(name)
    }
  }

  expect read(lines.join("\n")).odd_names == expected
}

test "an odd name in a grid is found among its columns or its rows" {
  expect read("\n,a,b b\na,,3\nGrand Total,,3\nb b,1").odd_names
    == [OddName { name: "b b", line: 2 }, OddName { name: "Grand Total", line: 4 }]
}

test "a name that a misread line made up can still go unremarked" {
  reading = read("a<->b")
  expect reading.codebase.names == ["a<", "b"] and reading.odd_names == []
}

test "names that differ in case, or in how an accent is encoded, are two modules" {
  expect counts_in("db -> DB 2") == (["db", "DB"], [[0, 2], [0, 0]])
  expect counts_in("\u{e9} -> e\u{301} 2") == (["\u{e9}", "e\u{301}"], [[0, 2], [0, 0]])
}
