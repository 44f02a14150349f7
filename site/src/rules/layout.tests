import ./helpers { Sketch, codebase_of, plain_knots, sketched }

test "foundations come first, and a knot has one layer" {
  shop = codebase_of([
    ("web", "cart", 1), ("web", "log", 1), ("cart", "orders", 2), ("orders", "cart", 9),
    ("orders", "db", 1), ("db", "log", 1), ("cli", "log", 1),
  ])
  layout = Layout.of(shop)
  expect layout.order.map(module => shop.names[module])
    == ["log", "db", "cli", "cart", "orders", "web"]
  expect layout.layer_spans().map(span => (span.start, span.size))
    == [(0, 1), (1, 2), (3, 2), (5, 1)]
  expect layout.knot_spans() == [Span { start: 3, size: 2 }]
}

test "two knots in one layer get a box each" {
  layout = Layout.of(codebase_of([
    ("a", "a", 1), ("x", "y", 1), ("y", "x", 1), ("a", "b", 1), ("b", "a", 1),
  ]))
  expect layout.knot_spans() == [Span { start: 0, size: 2 }, Span { start: 2, size: 2 }]
  expect layout.layer_spans() == [Span { start: 0, size: 4 }]
}

test "the boxes hold just the knots that the plain way finds" (sketch: Sketch) {
  layout = Layout.of(sketched(sketch))
  names = layout.order.map(module => layout.codebase.names[module])
  boxed = layout.knot_spans().map(span => names[span.start..span.start + span.size].sorted())
  expect boxed.sorted() == plain_knots(layout.codebase)
}

test "an empty codebase has no layers" { expect Layout.of(Codebase()).layer_spans() == [] }

test "no layer is skipped, and no module is higher than it has to be" (sketch: Sketch) {
  layout = Layout.of(sketched(sketch))
  for number, span in layout.layer_spans() {
    expect layout.layers[layout.order[span.start]] == number
  }

  for module, layer in layout.layers {
    used = layout.knots.members(module).flat_map(member => layout.knots.links.uses[member])
    expect layer == 0 or used.any(other => layout.layers[other] == layer - 1)
  }
}
