// Small codebases for the tests of every rule.
import ./codebase { Codebase }

// With so few modules, generated links often meet and make cycles.
pub type Module = Int where 0 <= it < 7
pub type Weight = Int where 1 <= it <= 9
pub type Sketch = List<(Module, Module, Weight)>

pub fn codebase_of(links: [(Str, Str, Int)]) -> Codebase {
  var built = Codebase()
  for (from, to, count) in links {
    _ = built.add(from) catch _ { panic("too many modules") }
    _ = built.add(to) catch _ { panic("too many modules") }
    built.set(from, to, count)
  }

  built
}

pub fn sketched(sketch: Sketch) -> Codebase {
  names = List.filled_by(7, number => "m{number}")
  codebase_of(sketch.map(((from, to, count)) => (names[from][..], names[to][..], Int(count))))
}
