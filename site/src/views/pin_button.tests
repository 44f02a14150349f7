import test_tabs { BrowserTab, css, open_tab }
import ../page_helpers {
  figures_shown, merge, open_showing, order_shown, paste, select_link, select_module, steps_shown,
  tiny_shop,
}

with test_tabs

const first_card: List<Text> = [
  "1 cut untangles it 2 references, the fewest possible",
  "cart → orders",
]

const card_with_one_pin: List<Text> = [
  "1 link is pinned.",
  "2 cuts untangle it 11 references, the fewest possible",
  "pay → cart",
  "orders → cart",
]

// Selects a link, presses one of its buttons, and lets go of it.
fn press_on(tab: BrowserTab, from: Str, to: Str, button: Str) {
  select_link(tab, from, to)
  tab.click(button)
  tab.click("Clear the selection")
}

// What the cards say about pins and cuts.
fn card_shown(tab: BrowserTab) -> List<Text> {
  tab.texts(css(".knots :is(.pinned, .looped, .untangle p, .cuts .what)"))
}

// What the marks of one kind say when they're pointed at, from A to Z.
fn marks(tab: BrowserTab, kind: Str) -> List<Text> {
  List
    .filled_by(tab.count(css(".mark")), at => css(".mark{kind}:nth-of-type({at + 1})"))
    .filter(mark => tab.count(mark) == 1)
    .map(mark => tab.attribute(mark, "data-tip") else "")
    .sorted()
}

fn pins_shown(tab: BrowserTab) -> List<Text> { marks(tab, ":has(.pin)") }

test "a pin steers the card, the red marks and the order, and outlasts a reload" {
  set_time_limit(120s)
  tab = open_tab("/")
  paste(tab, tiny_shop)
  (figures, merges) = (figures_shown(tab), tab.texts(css(".merges li")))
  expect figures == ["5", "57", "3", "1", "3"] and card_shown(tab) == first_card
  expect not tab.is_visible("Pinned link, never suggested")

  press_on(tab, "cart", "orders", "Pin")
  for _ in 0..2 {
    expect card_shown(tab) == card_with_one_pin
    expect marks(tab, ".upward") == ["orders uses cart 7 times", "pay uses cart 4 times"]
    expect order_shown(tab) == ["db", "pay", "orders", "cart", "web"]
    expect pins_shown(tab) == ["cart uses orders 2 times, with a pin"]
    expect tab.is_visible("Pinned link, never suggested")
    expect figures_shown(tab) == figures and tab.texts(css(".merges li")) == merges
    tab.reload()
  }

  tab.click("Try all the cuts for the knot with cart")
  expect steps_shown(tab)
    == ["Cut pay → cart 4 references 3 → 2", "Cut orders → cart 7 references 2 → 0"]
  expect figures_shown(tab)[1] == "46"
}

test "Undo takes back a second pin, and Unpin the first" {
  tab = open_showing(tiny_shop)
  press_on(tab, "cart", "orders", "Pin")
  press_on(tab, "pay", "cart", "Pin")
  expect card_shown(tab) == [
    "2 links are pinned.",
    "2 cuts untangle it 16 references, the fewest possible",
    "orders → pay",
    "orders → cart",
  ]

  tab.click("Undo")
  expect card_shown(tab) == card_with_one_pin
  press_on(tab, "cart", "orders", "Unpin")
  expect card_shown(tab) == first_card and pins_shown(tab) == []
}

test "a pinned link can be cut by hand, and is still pinned when it's put back" {
  tab = open_showing(tiny_shop)
  select_link(tab, "cart", "orders")
  tab.click("Pin")
  tab.click("Try cutting it")
  expect steps_shown(tab) == ["Cut cart → orders 2 references 3 → 0"] and pins_shown(tab) == []
  tab.click("Put back")
  expect tab.is_visible("Unpin") and card_shown(tab) == card_with_one_pin
}

test "a merged link is pinned if one in it is, and unpinning it unpins that one" {
  tab = open_showing(tiny_shop)
  press_on(tab, "cart", "orders", "Pin")
  merge(tab, "orders", "pay")
  expect pins_shown(tab) == ["cart uses pay 2 times, with a pin"]
  expect card_shown(tab)
    == ["1 link is pinned.", "1 cut untangles it 11 references, the fewest possible", "pay → cart"]

  press_on(tab, "cart", "pay", "Unpin")
  tab.click("Remove step 1")
  expect pins_shown(tab) == [] and card_shown(tab) == first_card
}

test "pinning a merged link pins each recorded link in it" {
  tab = open_showing(tiny_shop)
  merge(tab, "orders", "pay")
  press_on(tab, "pay", "cart", "Pin")
  expect card_shown(tab)[0] == "1 link is pinned."
  tab.click("Remove step 1")
  expect pins_shown(tab)
    == ["orders uses cart 7 times, with a pin", "pay uses cart 4 times, with a pin"]
}

test "a pin outlasts a paste, and goes with its module" {
  set_time_limit(120s)
  tab = open_showing(tiny_shop)
  press_on(tab, "cart", "orders", "Pin")
  paste(tab, tiny_shop.replace("orders 2", "orders 3"))
  expect pins_shown(tab) == ["cart uses orders 3 times, with a pin"]
  expect card_shown(tab) == card_with_one_pin

  select_module(tab, "orders")
  tab.click("Remove this module")
  paste(tab, tiny_shop)
  expect pins_shown(tab) == [] and card_shown(tab) == first_card
}

const crossing = """
  ui/page -> core/cart 5
  ui/page -> core/tax 2
  core/cart -> ui/icons 2
  core/tax -> ui/icons 1
  """

test "one pinned link spares its whole folded cell" {
  tab = open_showing(crossing)
  tab.click("Fold all")
  expect card_shown(tab) == ["1 cut untangles it 3 references, the fewest possible", "core/ → ui/"]
  press_on(tab, "core/", "ui/", "Pin the link core/tax → ui/icons")
  expect pins_shown(tab) == ["core/ uses ui/ 3 times, with a pin"]
  expect card_shown(tab)
    == ["1 link is pinned.", "1 cut untangles it 7 references, the fewest possible", "ui/ → core/"]

  tab.click("Cut ui/ → core/")
  expect tab.texts(css(".step .what")) == ["Cut ui/page → core/cart", "Cut ui/page → core/tax"]
  tab.click("Open all")
  expect pins_shown(tab) == ["core/tax uses ui/icons once, with a pin"]
}

test "a folded cell is suggested again once its pinned link is cut" {
  tab = open_showing(crossing)
  tab.click("Fold all")
  select_link(tab, "core/", "ui/")
  tab.click("Pin the link core/tax → ui/icons")
  expect tab.texts(css(".links li p"))
    == ["core/cart → ui/icons 2 references", "core/tax → ui/icons 1 reference, pinned"]
  tab.click("Cut the link core/tax → ui/icons")
  expect pins_shown(tab) == []
  expect card_shown(tab) == ["1 cut untangles it 2 references, the fewest possible", "core/ → ui/"]
}

test "a pin inside a folder shows on the diagonal, and isn't between the card's rows" {
  tab = open_showing("{crossing}\ncore/cart -> core/tax 8")
  tab.click("Fold all")
  press_on(tab, "core/", "itself", "Pin the link core/cart → core/tax")
  expect pins_shown(tab) == ["core/ uses itself 8 times, with a pin"]
  expect card_shown(tab) == ["1 cut untangles it 3 references, the fewest possible", "core/ → ui/"]
}

test "a long ring is cut at its one link that isn't pinned, however dear" {
  set_time_limit(120s)
  ring = List.filled_by(19, at => "m{at + 1} -> m{at + 2} 1\n").join("")
  tab = open_showing("{ring}m20 -> m1 9999999")
  for number in 1..20 { press_on(tab, "m{number}", "m{number + 1}", "Pin") }
  expect card_shown(tab) == [
    "19 links are pinned.",
    "1 cut untangles it 9,999,999 references, the fewest found",
    "m20 → m1",
  ]
}

test "when pins form a loop, the card says so, and its cuts only shrink the knot" {
  tab = open_showing(tiny_shop)
  press_on(tab, "cart", "orders", "Pin")
  press_on(tab, "orders", "cart", "Pin")
  notice: List<Text> = [
    "2 links are pinned.",
    "No cuts that spare the pins can untangle it. The pins alone keep these on a loop: cart, orders.",
  ]
  expect card_shown(tab)
    == notice + ["1 cut shrinks it to 2 4 references, the fewest found", "pay → cart"]
  expect marks(tab, ".upward") == ["pay uses cart 4 times"]

  tab.click("Cut pay → cart")
  expect card_shown(tab) == notice and marks(tab, ".upward") == []
  expect figures_shown(tab)[3..] == ["1", "2"] and tab.count(css(".merges li")) == 1
}

test "only a link between two different modules can be pinned" {
  tab = open_showing("a -> b 1\na -> a 2")
  select_link(tab, "a", "b")
  expect tab.is_visible("Pin")
  tab.press("up")
  expect tab.texts(css(".inspector h2")) == ["b"] and not tab.is_visible("Pin")
  tab.press("right")
  expect tab.texts(css(".inspector h2")) == ["b → a"] and not tab.is_visible("Pin")
  select_link(tab, "a", "itself")
  expect not tab.is_visible("Pin")
}

// A ring of 15 with two shortcuts. Every loop in it goes from d to i.
const long_ring = """
  a b 4 / b c 15 / c d 2 / d e 26 / e f 1 / f g 3 / g h 5 / h i 15 / i j 3
  j k 7 / k l 1 / l m 20 / m n 6 / n o 11 / o a 3 / i o 5 / l d 5
  """

test "a knot of 15 gets the one cheap cut that untangles it, or the next if that's pinned" {
  tab = open_tab("/")
  paste(tab, long_ring.replace(" / ", "\n"))
  expect card_shown(tab) == ["1 cut untangles it 1 reference, the fewest found", "e → f"]
  expect marks(tab, ".upward") == ["e uses f once"]

  // Cutting c → d and k → l costs as much, but is two links.
  press_on(tab, "e", "f", "Pin")
  expect card_shown(tab)
    == ["1 link is pinned.", "1 cut untangles it 3 references, the fewest found", "f → g"]
  expect marks(tab, ".upward") == ["f uses g 3 times"]
}
