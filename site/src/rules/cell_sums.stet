// Sums over the cells of a square grid, which only claims and proofs use.

pub spec fn total(size: Int, cell: fn(Int, Int) -> Int) -> Int {
  opaque
  range_list(0, size).sum(row => row_total(size, cell, row))
}

spec fn row_total(size: Int, cell: fn(Int, Int) -> Int, row: Int) -> Int {
  range_list(0, size).sum(column => cell(row, column))
}

pub proof fn is_at_most(size: Int, low: fn(Int, Int) -> Int, high: fn(Int, Int) -> Int) {
  require every a in 0..size {
    every b in 0..size { low(a, b) <= high(a, b) }
  }

  claim total(size, low) <= total(size, high)

  prove every a in 0..size { row_total(size, low, a) <= row_total(size, high, a) }
}

pub proof fn is_zero(size: Int, cell: fn(Int, Int) -> Int) {
  require every a in 0..size {
    every b in 0..size { cell(a, b) == 0 }
  }

  claim total(size, cell) == 0

  prove every a in 0..size { row_total(size, cell, a) == 0 }
}

// Dropping one member's row and column takes just those from the total.
pub proof fn without_member(
  size: Int,
  cell: fn(Int, Int) -> Int,
  rest: fn(Int, Int) -> Int,
  member: Int,
) {
  require 0 <= member < size
  require every a in 0..size {
    every b in 0..size {
      rest(a, b) == if a == member or b == member { 0 } else { cell(a, b) }
    }
  }

  require cell(member, member) == 0
  claim total(size, cell)
    == total(size, rest)
      + range_list(0, size).sum(a => cell(a, member))
      + range_list(0, size).sum(b => cell(member, b))

  all = range_list(0, size)
  prove every a in 0..size {
    if a != member {
      row_total(size, cell, a) == row_total(size, rest, a) + cell(a, member)
    }
  } by {
    sum_differs_at(all, member, b => cell(a, b), b => rest(a, b))
  }

  prove row_total(size, rest, member) == 0
  sum_differs_at(
    all,
    member,
    a => row_total(size, cell, a),
    a => row_total(size, rest, a) + cell(a, member),
  )
}
