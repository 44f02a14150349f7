// Small codebases for the tests of every rule.
import ./codebase { Codebase }
import ./folding { Folding }
import ./layout { Layout }
import ./reading

// With so few modules, generated links often meet and make cycles.
pub type Module = Int where 0 <= it < 7
pub type Weight = Int where 1 <= it <= 9
pub type Sketch = List<(Module, Module, Weight)>

pub fn codebase_of(links: [(Str, Str, Int)]) -> Codebase {
  var built = Codebase()
  for (from, to, count) in links {
    _ = built.add(from) catch _ { panic("too many modules") }
    _ = built.add(to) catch _ { panic("too many modules") }
    built.set(from, to, count)
  }

  built
}

pub fn sketched(sketch: Sketch) -> Codebase {
  names = List.filled_by(7, number => "m{number}")
  codebase_of(sketch.map(((from, to, count)) => (names[from][..], names[to][..], Int(count))))
}

// Warshall's slow, plain way to find which modules reach which, for the tests to compare with.
pub fn plain_reach(codebase: Codebase) -> List<List<Bool>> {
  size = codebase.size()
  var reach =
    List.filled_by(size, a => List.filled_by(size, b => a == b or codebase.counts[a][b] > 0))
  for middle in 0..size {
    for a in 0..size {
      for b in 0..size {
        if reach[a][middle] and reach[middle][b] { reach[a][b] = true }
      }
    }
  }

  reach
}

// The names in each knot, from A to Z.
pub fn plain_knots(codebase: Codebase) -> List<List<Text>> {
  reach = plain_reach(codebase)
  var found = List<List<Text>>()
  for a in 0..codebase.size() {
    var members = List<Text>()
    for b, name in codebase.names {
      if reach[a][b] and reach[b][a] { members.push(name) }
    }

    members.sort()
    if members.size > 1 and not found.has(members) { found.push(members) }
  }

  found.sorted()
}

pub fn plain_largest_knot(codebase: Codebase) -> Int {
  plain_knots(codebase).map(members => Int(members.size)).max() else 0
}

// Its one knot is db/pool and db/sql/read, inside db/. The folders core/ and ui/ use each other,
// though their modules form no cycle. The page tests paste it.
pub const shop_in_folders = """
  main -> ui/page 6
  ui/page -> core/cart 5
  ui/page -> core/tax 2
  ui/page -> ui/icons 4
  core/cart -> core/tax 3
  core/cart -> ui/icons 2
  core/tax -> ui/icons 1
  core/cart -> db/sql/read 7
  db/sql/read -> db/pool 2
  db/pool -> db/sql/read 1
  """

pub fn read_shop() -> Codebase { reading.read(shop_in_folders).codebase }

pub fn folding_of(built: Codebase, folds: [Text]) -> Folding {
  Folding.of(Layout.of(built), Set.of(folds))
}

// These have nested folders, and modules that are named like a folder, with and without its slash.
const paths: List<Text> = ["a", "a/", "a/b/x", "a/b/y", "c/x", "c/y", "d/x"]

pub type Folder = a | a_b | c | d

pub fn folds_of(chosen: [Folder]) -> Set<Text> {
  Set.of(chosen.map(folder => "{folder.name.replace("_", "/")}/"))
}

pub fn sketched_in_folders(sketch: Sketch) -> Codebase {
  codebase_of(sketch.map(((from, to, count)) => (paths[from][..], paths[to][..], Int(count))))
}

// The slow, plain way to find a module's row: the shortest fold that its name begins with.
pub fn plain_row(folds: Set<Text>, name: Str) -> Text {
  folds.keys().filter(folder => name.starts_with(folder)).min_by(folder => folder.size) else name
}

pub fn cells_of(built: Codebase, links: [(Text, Text)]) -> Set<(Size, Size)> {
  Set.of(links.map(((from, to)) => (built.index_of(from), built.index_of(to))))
}
