import ./helpers { Module, Sketch, codebase_of, sketched }

test "a merge adds up the outside references, and keeps the pair's own inside" {
  var shop = codebase_of([
    ("web", "cart", 1), ("web", "orders", 2), ("cart", "db", 4), ("orders", "db", 8),
    ("cart", "orders", 16), ("orders", "cart", 32), ("web", "db", 64),
  ])
  shop.merge("cart", "orders")
  expect shop.names == ["web", "orders", "db"]
  expect shop.counts == [[0, 3, 64], [0, 48, 12], [0, 0, 0]]
}

test "a merge never changes the total" (sketch: Sketch, absorbed: Module, kept: Module) {
  var merged = sketched(sketch)
  if not merged.can_merge("m{absorbed}", "m{kept}") { return }
  merged.merge("m{absorbed}", "m{kept}")
  expect merged.total() == sketched(sketch).total()
}

test "removing a module takes its row and its column" {
  var shop = codebase_of([("web", "cart", 1), ("cart", "db", 2), ("web", "db", 4)])
  shop.remove("cart")
  expect shop.names == ["web", "db"] and shop.counts == [[0, 4], [0, 0]]
}

test "a full codebase finds its own modules, but takes no more" {
  var full = Codebase()
  for number in 0..max_modules { _ = full.add("m{number}") }
  expect full.add("m7") == 7
  expect full.add("extra") fails TooManyModules {}
}

test "a saved grid that isn't square is refused" {
  expect json.try_decode<Codebase>(`{"names":["a"],"counts":[[1]]}`) is not none
  expect json.try_decode<Codebase>(`{"names":["a"],"counts":[[1,2]]}`) is none
  expect json.try_decode<Codebase>(`{"names":["a","a"],"counts":[[0,0],[0,0]]}`) is none
  expect json.try_decode<Codebase>(`{"names":["a"],"counts":[[-1]]}`) is none
}
