// The record of how many times each module refers to each other one.
import json { Json }

part codebase_lemmas

pub const max_modules = 1000

// A grid that's any larger can't be read on a screen, so more modules than this have to be folded.
pub const max_rows = 200

pub type Count = Int where 0 <= it

pub data TooManyModules {}

// Row `a` of `counts` says how often module `a` refers to each module. The diagonal has the
// references that stay inside a module.
pub type Codebase {
  pub readonly names: List<Text> = [],
  pub readonly counts: List<List<Count>> = [],
}
  claim @names.size <= max_modules and @counts.size == @names.size
  claim every row in @counts { row.size == @names.size }
  // No two modules have the same name.
  // allow(slow-guard): The first claim keeps the list short.
  claim every later in 0..@names.size {
    every earlier in 0..later { @names[earlier] != @names[later] }
  }

pub Codebase is Json

pub fn Codebase.new() -> Codebase { Codebase {} }

pub fn Codebase.size(self) -> Size { @names.size }

pub fn Codebase.index_of(self, name: Str) -> Size {
  @names.find(name) else panic("no module has this name")
}

// How many times `from` refers to `to`. It's 0 if either isn't a module.
pub fn Codebase.count(self, from: Str, to: Str) -> Count {
  row = @names.find(from) else return 0
  column = @names.find(to) else return 0
  @counts[row][column]
}

// Unlike `==`, this doesn't depend on the order in which the modules were entered.
pub fn Codebase.is_same_as(self, other: Codebase) -> Bool {
  spec has_same_modules = every name: Text { @names.has(name) == other.names.has(name) }
  spec has_same_counts = every a: Text, b: Text { @count(a, b) == other.count(a, b) }
  claim result == (has_same_modules and has_same_counts)

  if not (@names.all(name => other.names.has(name)) and other.names.all(name => @names.has(name))) {
    return false
  }

  // Looking up both names for each of a million cells would take many seconds.
  places = @names.map(name => other.index_of(name))
  reordered = Codebase {
    names: @names,
    counts: places.map(from => places.map(to => other.counts[from][to])),
  }

  self == reordered
}

// All the references, including those that stay inside a module.
pub fn Codebase.total(self) -> Int {
  claim result == @exact_total()

  @counts.sum(row => row.sum())
}

// The same for claims, where it can't overflow.
pub spec fn Codebase.exact_total(self) -> Int { @counts.sum(row => row.sum()) }

// Adds a module, unless there's already one of that name, and returns its index.
pub fn Codebase.add(edit self, name: Str) -> Size {
  claim fails == (not (old @names).has(name) and old @names.size == max_modules)
  claim if succeeds { @names.get(result) == name }
  claim @names
    == if succeeds and not (old @names).has(name) { old @names + [name] } else { old @names }
  claim every from: Text, to: Text { @count(from, to) == (old self).count(from, to) }

  if @names.find(name) is some(index) { return index }
  if @names.size == max_modules { fail TooManyModules {} }
  @names.push(name)
  for edit row in @counts { row.push(0) }
  @counts.push(List.filled(@names.size, 0))
  @names.size - 1
}

// Changes one count. It does nothing unless both modules exist.
pub fn Codebase.set(edit self, from: Str, to: Str, count: Count) {
  claim @names == old @names
  claim if @names.has(from) and @names.has(to) { @count(from, to) == count }
  claim every a: Text, b: Text {
    (a == from and b == to) or @count(a, b) == (old self).count(a, b)
  }

  claim @exact_total() == (old self).exact_total() - (old self).count(from, to) + @count(from, to)

  row = @names.find(from) else return
  column = @names.find(to) else return
  @counts[row][column] = count
}

// Removes a module, and the references to it and from it.
pub fn Codebase.remove(edit self, name: Str) {
  claim every other: Text {
    @names.has(other) == (other != name and (old @names).has(other))
  }

  claim every a: Text, b: Text {
    a == name or b == name or @count(a, b) == (old self).count(a, b)
  }

  claim if (old @names).find(name) is some(at) { @counts == without_module(old @counts, at) }

  index = @names.find(name) else return
  @names.remove(index)
  @counts.remove(index)
  for edit row in @counts { row.remove(index) }
}

spec fn without_module(counts: [List<Count>], module: Int) -> List<List<Count>> {
  if not 0 <= module < counts.size { return counts }
  counts.without(module).map(row => if module < row.size { row.without(module) } else { row })
}

pub fn Codebase.can_merge(self, absorbed: Str, kept: Str) -> Bool {
  absorbed != kept and @names.has(absorbed) and @names.has(kept)
}

// Makes `absorbed` a part of `kept`.
pub fn Codebase.merge(edit self, absorbed: Str, kept: Str) {
  require @can_merge(absorbed, kept)
  spec before = old self
  claim every name: Text {
    @names.has(name) == (name != absorbed and before.names.has(name))
  }

  // Each outside module has as many references to the pair, and from it, as it had before.
  claim every other in @names {
    if other != kept {
      @count(other, kept) == before.count(other, kept) + before.count(other, absorbed)
        and @count(kept, other) == before.count(kept, other) + before.count(absorbed, other)
    }
  }

  // References that touch neither module are left alone.
  claim every a in @names {
    every b in @names { a == kept or b == kept or @count(a, b) == before.count(a, b) }
  }

  // References within the pair aren't lost either. They're now inside the merged module.
  claim @count(kept, kept)
    == before.count(kept, kept)
      + before.count(kept, absorbed)
      + before.count(absorbed, kept)
      + before.count(absorbed, absorbed)

  claim @exact_total() == before.exact_total()

  claim @is_merge_of(before, before.index_of(absorbed), before.index_of(kept))

  source = @index_of(absorbed)
  target = @index_of(kept)
  @counts[target] =
    List.filled_by(@names.size, column => @counts[target][column] + @counts[source][column])
  for edit row in @counts { row[target] += row[source] }
  proof merging_keeps_total(before.counts, @counts, source, target)
  @remove(absorbed)
}

// The same rule by the modules' indexes, for the cells off the diagonal.
pub spec fn Codebase.is_merge_of(self, before: Codebase, source: Size, target: Size) -> Bool {
  source < before.size() and @size() == before.size() - 1 and every from, row in @counts {
    every to, count in row {
      (a, b) = (place_before(source, from), place_before(source, to))
      from == to
        or count
          == before.counts[a][b]
            + (if a == target { before.counts[source][b] } else { 0 })
            + (if b == target { before.counts[a][source] } else { 0 })
    }
  }
}

// The index that a module had before the one at `removed` went.
pub spec fn place_before(removed: Int, place: Int) -> Int {
  if place < removed { place } else { place + 1 }
}

// Adds up the rows and the columns of the modules that are in the same group. `groups` has the name
// of each module's group. Returns the sums, and the place of each module's group among them, which
// come in the order of their first modules.
pub fn Codebase.grouped(self, groups: [Text]) -> (Codebase, List<Size>) {
  require groups.size == @size()
  claim result.0.is_sum_of(self, result.1)
  claim every module, place in result.1 { result.0.names[place] == groups[module] }
  claim every place in 0..result.0.size() { result.1.has(place) }

  var names = List<Text>(), places = List<Size>()
  for done, group in groups {
    invariant places.size == done and names.size <= done and names.all_distinct(name => name)
    invariant every module, place in places { names.get(place) == groups[module] }

    if not names.has(group) { names.push(group) }
    places.push(names.find(group) else panic("it was just added"))
  }

  (Codebase { names, counts: summed(@counts, places, names.size) }, places)
}

// Whether each of the modules' references is in just one cell, that of its two modules' places.
pub spec fn Codebase.is_sum_of(self, modules: Codebase, places: [Size]) -> Bool {
  places.size == modules.size()
    and (every place in places { place < @size() })
    and @exact_total() == modules.exact_total()
    and every row in 0..@size() {
      every column in 0..@size() {
        @counts[row][column] == behind(modules.counts, places, row, column)
      }
    }
}

// Whether some module at one place refers to one at another.
pub spec fn Codebase.joins(self, places: [Size], row: Int, column: Int) -> Bool {
  any from in 0..@size() {
    any to in 0..@size() {
      places.get(from) == row and places.get(to) == column and @counts[from][to] > 0
    }
  }
}

// The references from the modules at one place to those at another.
pub spec fn behind(counts: [List<Count>], places: [Size], row: Int, column: Int) -> Int {
  range_list(0, counts.size)
    .sum(from => behind_in_row(counts, places, row, column, from, places.size))
}

// Those of them that go from one module to any before `end`.
spec fn behind_in_row(
  counts: [List<Count>],
  places: [Size],
  row: Int,
  column: Int,
  from: Int,
  end: Int,
) -> Int {
  range_list(0, end).sum(to => {
    if places.get(from) == row and places.get(to) == column {
      counts.get(from)?.get(to) else 0
    } else {
      0
    }
  })
}

fn summed(counts: [List<Count>], places: [Size], size: Size) -> List<List<Count>> {
  require places.size == counts.size and every row in counts { row.size == counts.size }
  require every place in places { place < size }
  claim result.size == size and every row in result { row.size == size }
  claim result.sum(row => row.sum()) == counts.sum(row => row.sum())
  claim every row in 0..size {
    every column in 0..size { result[row][column] == behind(counts, places, row, column) }
  }

  var sums = List.filled(size, List.filled(size, Count(0)))
  for from, own in counts {
    invariant sums.sum(row => row.sum()) == counts[..from].sum(row => row.sum())
    invariant every row in 0..size {
      every column in 0..size {
        sums[row][column] == range_list(0, from)
          .sum(a => behind_in_row(counts, places, row, column, a, places.size))
      }
    }

    spec before = sums
    for to, count in own {
      invariant sums.sum(row => row.sum()) == before.sum(row => row.sum()) + own[..to].sum()
      invariant every row in 0..size {
        every column in 0..size {
          sums[row][column]
            == before[row][column] + behind_in_row(counts, places, row, column, from, to)
        }
      }

      sums[places[from]][places[to]] += count
    }
  }

  sums
}
