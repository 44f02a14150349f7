import ./advice
import ./helpers { Sketch, codebase_of, read_shop, sketched }
import ./layout { Layout }
import ./reading
import ./writing

fn ring_with_steps() -> Document {
  Document {
    recorded: codebase_of([("a", "b", 1), ("b", "c", 2), ("c", "a", 4)]),
    steps: [:cut("a", "b"), :cut("b", "c"), :merge("c", "a"), :merge("b", "a")],
  }
}

test "a new count leaves the other counts and the steps" {
  var document = ring_with_steps()
  document.set_count("b", "a", 8)
  document.set_count("d", "b", 16)
  expect document.recorded.counts == [[0, 1, 0, 0], [8, 0, 2, 0], [4, 0, 0, 0], [0, 16, 0, 0]]
  expect document.steps == ring_with_steps().steps
}

fn with_modules(names: [Text]) -> Codebase { reading.read(names.join("\n")).codebase }

fn numbered(prefix: Str, count: Int) -> List<Text> { List.filled_by(count, at => "{prefix}{at}") }

test "with room for one more module, a link between two new ones adds neither" {
  var document = Document { recorded: with_modules(numbered("a/m", 999)), folds: Set.of(["a/"]) }
  expect document.set_count("x", "y", 1) fails :too_many_modules
  expect document.recorded.size() == 999

  document.set_count("x", "x", 1)
  expect document.set_count("y", "x", 1) fails :too_many_modules
  document.set_count("x", "a/m1", 5)
  expect document.recorded.size() == 1000 and document.recorded.count("x", "a/m1") == 5
}

test "with room for one more row, a link between two new ones adds neither" {
  var document = Document {}
  for number in 1..200 { document.set_count("m{number}", "m1", 1) }
  expect document.set_count("x", "y", 1) fails :too_many_rows(201)
  expect document.recorded.size() == 199

  document.set_count("x/a", "x/a", 1)
  expect document.set_count("x/b", "x/a", 1) fails :too_many_rows(201)
  document.fold("x/")
  document.set_count("x/b", "m1", 5)
  expect document.recorded.size() == 201 and document.recorded.count("x/b", "m1") == 5
}

test "a step goes when either of its modules does" {
  var removed = ring_with_steps(), pasted = ring_with_steps()
  removed.remove_module("c")
  expect removed.steps == [:cut("a", "b"), :merge("b", "a")]
  expect removed.recorded == codebase_of([("a", "b", 1)])
  pasted.record(codebase_of([("c", "b", 9)]))
  expect pasted.steps == [:cut("b", "c")]
}

test "removing a step takes just that one, if it's there" {
  var document = ring_with_steps()
  document.remove_step(1)
  document.remove_step(3)
  expect document.steps == [:cut("a", "b"), :merge("c", "a"), :merge("b", "a")]
}

// The steps don't depend on the names, since a step may name a module that isn't there.
fn save_of(name: Str, count: Int, step_count: Int) -> Text {
  listed = json.encode(List.filled(step_count, Step.cut("a", "b")))
  grid = "\{\"names\":[\"a\",{json.encode(Text(name))}],\"counts\":[[0,{count}],[1,0]]}"
  "\{\"recorded\":{grid},\"steps\":{listed}}"
}

test "a save is read just when the page could have written it" {
  names: List<(Text, Bool)> = [
    ("b", true), ("layer 2", true), ("a", false), ("", false), (" b", false), ("#b", false),
    ("b,c", false), ("b -> c", false),
  ]
  for (name, is_name) in names {
    for count in [-1, 0, 9_999_999, 10_000_000, Int.max_value()] {
      for step_count in [0, 1000, 1001] {
        expect (from_save(save_of(name, count, step_count)) is not none)
          == (is_name and 0 <= count <= 9_999_999 and step_count <= 1000)
      }
    }
  }
}

test "any save that's read can be shown, and edited as text" (name: Text, count: Int) {
  document = from_save(save_of(name, count, 0)) else return
  _ = advice.for_each_knot(Layout.of(document.recorded))
  again = reading.read(writing.as_list(document.recorded))
  expect again.problems == []
  expect (again.codebase.count("a", name), again.codebase.count(name, "a")) == (count, 1)
}

test "whatever is pasted is saved in a form that's read back" (name: Text, count: Int) {
  pasted = Document { recorded: reading.read("a -> {name}, {count}\n{name}").codebase }
  expect from_save(json.encode(pasted)) == pasted
}

// With so few modules, the same step often comes twice.
type Few = Int where 0 <= it < 3

test "any cut that's put back returns its references, and leaves the other links" (
  sketch: Sketch,
  moves: List<(Bool, Few, Few)>,
) {
  recorded = sketched(sketch + [(0, 1, 1), (1, 2, 1), (2, 0, 1), (1, 0, 1)])
  listed = moves.map(((is_cut, a, b)) => if is_cut {
    Step.cut("m{a}", "m{b}")
  } else {
    Step.merge("m{a}", "m{b}")
  })

  work = steps.WorkList.of(recorded, listed)
  for from in work.left.names {
    for to in work.left.names {
      position = work.cut_of(from, to) else continue
      var document = Document { recorded, steps: listed }, expected = copy work.left
      document.put_back(position)
      expected.set(from, to, codebase.Count(work.outcomes[position].references))
      expect steps.WorkList.of(recorded, document.steps).left == expected
    }
  }
}

// People have saves like those in the next three tests, so their text and limits are written out.
test "a save that's at every limit at once still opens, with the same counts and steps" {
  names = List.filled_by(200, number => "m{number}")
  counts =
    List.filled_by(200, from => List.filled_by(200, to => codebase.Count(9_999_999 - from * to)))

  // A tab that had missed a save can leave a step whose module has gone.
  listed = `{"cut":["m0","m199"]},{"merge":["gone","m1"]}`
  grid = "\{\"names\":{json.encode(names)},\"counts\":{json.encode(counts)}}"
  save = "\{\"recorded\":{grid},\"steps\":[{List.filled(500, listed).join(",")}]}"
  opened = from_save(save) else panic("the save was refused")
  expect opened.recorded.names == names and opened.recorded.counts == counts
  expect opened.steps
    == List.filled(500, 0).flat_map(_ => [Step.cut("m0", "m199"), Step.merge("gone", "m1")])
}

test "so does one with 1,000 modules in 200 rows, and one that needs another row doesn't" {
  set_time_limit(120s)
  (last, is_opened) = each(("d199/m4", true), ("main", false))
  names = List.filled_by(999, number => "d{number / 5}/m{number % 5}") + [last]
  counts = List.filled(1000, List.filled_by(1000, to => codebase.Count(to % 7)))
  folds = List.filled_by(200, number => "d{number}/")
  grid = "\{\"names\":{json.encode(names)},\"counts\":{json.encode(counts)}}"
  opened = from_save("\{\"recorded\":{grid},\"steps\":[],\"folds\":{json.encode(folds)}}")
  expect (opened is not none) == is_opened
  if opened is some(document) {
    expect document.recorded.names == names and document.recorded.counts == counts
    expect document.folds.keys() == folds
  }
}

// The claim on from_save shares `unicode.trim` with the code, and a later Unicode could trim more.
const spaces: List<(Int, Int)> = [
  (0x9, 0xd), (0x20, 0x20), (0x85, 0x85), (0xa0, 0xa0), (0x1680, 0x1680), (0x2000, 0x200a),
  (0x2028, 0x2029), (0x202f, 0x202f), (0x205f, 0x205f), (0x3000, 0x3000), (0xfeff, 0xfeff),
]

test "every character that a saved name could hold, in any place, it still can" {
  set_time_limit(120s)
  var inner = "a"
  for code in 0..=0x10ffff {
    char = Char.of(code) else continue
    if char is ',' | ';' | '\t' | '\n' | '\r' | '"' | '→' { continue }
    inner.push_char(char)
    if spaces.any(((first, last)) => first <= code <= last) { continue }
    expect fields.is_name(if char is '#' | '\'' { "a{char}" } else { "{char}" })
  }

  expect from_save(save_of("{inner}a", 1, 0))?.recorded.names == ["a", "{inner}a"]
}

fn folded_shop() -> Document {
  var document = Document { recorded: read_shop(), steps: [:cut("db/pool", "db/sql/read")] }
  document.fold_all(document.recorded.names)
  document
}

fn folds_in(document: Document) -> List<Text> { document.folds.keys().sorted() }

test "opening a folder leaves its subfolders folded, and only a real folder can be folded" {
  var document = folded_shop()
  expect folds_in(document) == ["core/", "db/", "db/sql/", "ui/"]
  document.open("db/")
  expect folds_in(document) == ["core/", "db/sql/", "ui/"]
  document.open_all()
  for name in ["main", "db", "lib/", "db/"] { document.fold(name) }
  expect document == Document { ..folded_shop(), folds: Set.of(["db/"]) }
}

test "Fold all doesn't open a folder that holds every module" {
  var document = Document { recorded: codebase_of([("src/a/x", "src/b", 1)]) }
  document.fold("src/")
  document.fold_all(copy document.recorded.names)
  expect folds_in(document) == ["src/", "src/a/"]
}

test "a fold goes when its folder does" {
  var removed = folded_shop(), pasted = folded_shop()
  removed.remove_module("db/sql/read")
  expect folds_in(removed) == ["core/", "db/", "ui/"]
  pasted.record(codebase_of([("ui/a", "lib/b", 1)]))
  expect folds_in(pasted) == ["ui/"]
}

test "folds are saved, and a save from before there were any has none" {
  expect from_save(json.encode(folded_shop())) == folded_shop()
  expect from_save(save_of("b/c", 1, 1))?.folds.is_empty() == true
}

test "a paste gets Fold all just when the folds that stay leave over 200 rows" {
  pasted = with_modules(numbered("a/m", 199) + ["b/c/x", "b/c/y"])
  expect refold(Set.of(["b/c/", "gone/"]), pasted)
    == Refolding { folds: Set.of(["b/c/"]), gets_fold_all: false }
  expect refold(Set(), pasted)
    == Refolding { folds: Set.of(["a/", "b/", "b/c/"]), gets_fold_all: true }
}

test "a paste that Fold all can't fit changes nothing" {
  var document = folded_shop()
  for prefix in ["m", "src/m"] {
    expect document.record(with_modules(numbered(prefix, 201))) fails :too_many_rows(201)
  }

  expect document == folded_shop()
}

test "a merge makes no room for a folder to open" {
  var document = Document {}
  document.record(with_modules(numbered("a/m", 200) + ["main"]))
  _ = document.try_steps([:merge("a/m0", "a/m1")])
  expect document.open("a/") fails :too_many_rows(201)
  expect document.open_all() fails :too_many_rows(201)
  expect folds_in(document) == ["a/"]
  document.remove_module("main")
  document.open("a/")
}

test "a folded folder can't be given a count, though a module may have its name" {
  var document = folded_shop()
  expect document.set_count("main", "ui/", 3) fails :folder_name("ui/")
  expect document == folded_shop()
  document.open("ui/")
  document.set_count("main", "ui/", 3)
  document.fold("ui/")
  document.set_count("main", "ui/", 4)
}

fn pinned_ring() -> Document {
  Document { ..ring_with_steps(), pins: Set.of([("a", "b"), ("b", "c"), ("c", "a")]) }
}

test "a pin goes when either of its modules does, and outlasts its link" {
  var removed = pinned_ring(), pasted = pinned_ring()
  removed.remove_module("c")
  expect removed.pins.keys() == [("a", "b")]
  pasted.record(codebase_of([("c", "b", 9)]))
  expect pasted.pins.keys() == [("b", "c")]
}

test "other counts over an example take its steps and pins, and the same ones don't" {
  var same = pinned_ring(), other = pinned_ring()
  same.record(codebase_of([("c", "a", 4), ("b", "c", 2), ("a", "b", 1)]), is_example: true)
  expect same.steps == pinned_ring().steps and same.pins == pinned_ring().pins
  other.record(codebase_of([("a", "b", 9), ("b", "c", 2), ("c", "a", 4)]), is_example: true)
  expect other.steps == [] and other.pins.is_empty()
}

test "pinning and unpinning change just those pins" {
  var document = ring_with_steps()
  document.set_pinned(pinned_ring().pins, true)
  expect document == pinned_ring()
  document.set_pinned(Set.of([("a", "b"), ("c", "a"), ("c", "b")]), false)
  expect document == Document { ..ring_with_steps(), pins: Set.of([("b", "c")]) }
}

// People have saves like this one, so its text is written out.
test "pins are saved, and a save from before there were any has none" {
  grid = `{"names":["a","b"],"counts":[[0,4],[1,0]]}`
  opened = from_save("\{\"recorded\":{grid},\"steps\":[],\"folds\":[],\"pins\":[[\"b\",\"a\"]]}")
  expect opened?.pins.keys() == [("b", "a")]
  expect from_save(json.encode(pinned_ring())) == pinned_ring()
  expect from_save(save_of("b", 1, 1))?.pins.is_empty() == true
}
