import ./fields
import ./helpers { Module, Sketch, codebase_of }
import ./reading

fn expect_reads_back(written: Codebase, text: Str) {
  read = reading.read(text)
  expect read.problems == []
  expect read.codebase.names.sorted() == written.names.sorted()
  for from in written.names {
    for to in written.names {
      expect read.codebase.count(from, to) == written.count(from, to)
    }
  }
}

// These names are easily mistaken for counts, headings, formulas or the ends of arrows.
fn awkward(sketch: Sketch, extra: Str, lone: Module) -> Codebase {
  own = fields.read_name(extra) catch _ { "plain" }
  names: List<Text> = ["layer 2", "7", "count", "std:", "=sum", "a-", own]
  var built =
    codebase_of(sketch.map(((from, to, count)) => (names[from][..], names[to][..], Int(count))))
  _ = built.add(names[lone]) catch _ { panic("too many modules") }
  built
}

test "a list is written from A to Z" {
  expect as_list(codebase_of([("web", "db", 3), ("old notes", "db", 0), ("db", "db", 2)]))
    == "db -> db, 2\nold notes,\nweb -> db, 3\n"
}

test "a list reads back" (sketch: Sketch, extra: Text, lone: Module) {
  written = awkward(sketch, extra, lone)
  expect_reads_back(written, as_list(written))
}

test "a name that ends in a colon keeps it" {
  written = codebase_of([("web", "std:", 1)])
  expect_reads_back(written, as_list(written))
}

test "a grid reads back" (sketch: Sketch, extra: Text, lone: Module) {
  written = awkward(sketch, extra, lone)
  expect_reads_back(written, as_csv(written))
}

test "a grid of one module reads back" {
  written = codebase_of([("only", "only", 4)])
  expect_reads_back(written, as_csv(written))
}
