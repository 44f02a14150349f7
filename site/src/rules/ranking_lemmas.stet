// Why the exact search gives an order of all the members.
part of ranking

spec fn has_member(set: Int, member: Int) -> Bool {
  opaque
  member >= 0 and (set >> member) & 1 == 1
}

spec fn without(set: Int, member: Int) -> Int { set - (1 << max(member, 0)) }

proof fn removes_one(set: Int, last: Int) {
  require 0 <= set < 1 << max_exact_size and 0 <= last < max_exact_size and has_member(set, last)
  claim 0 <= without(set, last) < set
  claim every member in 0..max_exact_size {
    has_member(without(set, last), member) == (member != last and has_member(set, member))
  }
}

proof fn has_a_member(set: Int, size: Int) {
  require 0 <= size <= max_exact_size and 0 < set < 1 << size
  claim any member in 0..size { has_member(set, member) }
}

proof fn has_all_or_none(size: Int) {
  require 0 <= size <= max_exact_size
  claim every member in 0..size {
    has_member((1 << size) - 1, member) and not has_member(0, member)
  }
}

// Whether each set before `end` has one of its own members as its last.
spec fn are_members(lasts: [Size], size: Int, end: Int) -> Bool {
  0 <= size <= max_exact_size
    and lasts.size == 1 << size
    and every set in 1..min(end, lasts.size) { lasts[set] < size and has_member(set, lasts[set]) }
}

// The order that the table gives for a set.
spec fn unwound(lasts: [Size], set: Int) -> List<Size> {
  decreases max(set, 0)

  if not 0 < set < lasts.size { return [] }
  unwound(lasts, without(set, lasts[set])) + [lasts[set]]
}

proof fn unwinds_to_members(lasts: [Size], size: Int, set: Int) {
  require are_members(lasts, size, lasts.size) and 0 <= set < lasts.size
  decreases set

  spec order = unwound(lasts, set)
  claim every member in order { member < size }
  claim every member in 0..size { order.has(member) == has_member(set, member) }
  claim order.all_distinct(member => member)

  has_all_or_none(size)
  if set == 0 { return }
  removes_one(set, lasts[set])
  unwinds_to_members(lasts, size, without(set, lasts[set]))
}

proof fn unwinds_to_order(lasts: [Size], size: Int) {
  require are_members(lasts, size, lasts.size)
  claim is_order_of(unwound(lasts, lasts.size - 1), size)

  order = unwound(lasts, lasts.size - 1)
  has_all_or_none(size)
  unwinds_to_members(lasts, size, lasts.size - 1)
  pigeonhole_in_range(order, member => member, 0, size)
  pigeonhole(range_list(0, size), member => member, order.map(member => Int(member)))
}
