// Names are built from letters of both directions, and from the marks that `isolated` itself adds.
type Bit = Int where 0 <= it < 8

fn name_of(bits: [Bit]) -> Text {
  parts: List<Text> = ["a", "א", " ", "\u{202e}", "\u{2067}", opening, closing, left_to_right]
  bits.map(bit => parts[bit]).join("")
}

test "an isolated name is whole, and its isolate ends where it does" (bits: List<Bit>) {
  name = "ע{name_of(bits)}"
  (before, inside, after) = try around_name("“{isolated(name)}”,")
  expect (before, after) == ("“", "”,")
  expect inside.contains(name) and unpaired_in(inside) == (0, 0)
  if unpaired_in(name) == (0, 0) { expect inside == name }
}

test "a name that can't turn the text around it is left as it is" {
  for name in ["db/sql read", "корзина", "購物車", "café_2"] { expect isolated(name) == name }
}
