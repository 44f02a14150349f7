// Sums over the cells of a square grid, which only claims and proofs use.

pub spec fn total(size: Int, cell: fn(Int, Int) -> Int) -> Int {
  opaque
  range_list(0, size).sum(row => row_total(size, cell, row))
}

spec fn row_total(size: Int, cell: fn(Int, Int) -> Int, row: Int) -> Int {
  range_list(0, size).sum(column => cell(row, column))
}

pub proof fn is_at_most(size: Int, low: fn(Int, Int) -> Int, high: fn(Int, Int) -> Int) {
  require every a in 0..size {
    every b in 0..size { low(a, b) <= high(a, b) }
  }

  claim total(size, low) <= total(size, high)

  prove every a in 0..size { row_total(size, low, a) <= row_total(size, high, a) }
}

pub proof fn is_zero(size: Int, cell: fn(Int, Int) -> Int) {
  require every a in 0..size {
    every b in 0..size { cell(a, b) == 0 }
  }

  claim total(size, cell) == 0
}

// Dropping one member's row and column takes just those from the total.
pub proof fn without_member(
  size: Int,
  cell: fn(Int, Int) -> Int,
  rest: fn(Int, Int) -> Int,
  member: Int,
) {
  require 0 <= member < size
  require every a in 0..size {
    every b in 0..size {
      rest(a, b) == if a == member or b == member { 0 } else { cell(a, b) }
    }
  }

  require cell(member, member) == 0
  claim total(size, cell)
    == total(size, rest)
      + range_list(0, size).sum(a => cell(a, member))
      + range_list(0, size).sum(b => cell(member, b))

  all = range_list(0, size)
  prove every a in 0..size {
    if a != member {
      row_total(size, cell, a) == row_total(size, rest, a) + cell(a, member)
    }
  } by {
    sum_differs_at(all, member, b => cell(a, b), b => rest(a, b))
  }

  prove row_total(size, rest, member) == 0
  sum_differs_at(
    all,
    member,
    a => row_total(size, cell, a),
    a => row_total(size, rest, a) + cell(a, member),
  )
}

pub proof fn differs_at(
  size: Int,
  cell: fn(Int, Int) -> Int,
  other: fn(Int, Int) -> Int,
  row: Int,
  column: Int,
) {
  require 0 <= row < size and 0 <= column < size
  require every a in 0..size {
    every b in 0..size { (a == row and b == column) or cell(a, b) == other(a, b) }
  }

  claim total(size, cell) - cell(row, column) == total(size, other) - other(row, column)

  all = range_list(0, size)

  sum_differs_at(all, column, b => cell(row, b), b => other(row, b))
  sum_differs_at(all, row, a => row_total(size, cell, a), a => row_total(size, other, a))
}

pub proof fn adds_up(
  size: Int,
  both: fn(Int, Int) -> Int,
  factor: Int,
  scaled: fn(Int, Int) -> Int,
  plain: fn(Int, Int) -> Int,
) {
  require every a in 0..size {
    every b in 0..size { both(a, b) == factor * scaled(a, b) + plain(a, b) }
  }

  claim total(size, both) == factor * total(size, scaled) + total(size, plain)

  all = range_list(0, size)
  prove every a in 0..size {
    row_total(size, both, a) == factor * row_total(size, scaled, a) + row_total(size, plain, a)
  } by {
    list_adds_up(all, b => both(a, b), factor, b => scaled(a, b), b => plain(a, b))
  }

  list_adds_up(
    all,
    a => row_total(size, both, a),
    factor,
    a => row_total(size, scaled, a),
    a => row_total(size, plain, a),
  )
}

proof fn list_adds_up(
  items: [Int],
  both: fn(Int) -> Int,
  factor: Int,
  scaled: fn(Int) -> Int,
  plain: fn(Int) -> Int,
) {
  require every item in items { both(item) == factor * scaled(item) + plain(item) }
  claim items.sum(both) == factor * items.sum(scaled) + items.sum(plain)

  if not items.is_empty() { list_adds_up(items[1..], both, factor, scaled, plain) }
}

pub proof fn counts_cells(size: Int, cell: fn(Int, Int) -> Int) {
  require size >= 0 and every a in 0..size {
    every b in 0..size { 0 <= cell(a, b) <= 1 }
  }

  claim 0 <= total(size, cell) <= size * size

  prove every a in 0..size { 0 <= row_total(size, cell, a) <= size }
}
