import test_tabs { BrowserTab, css, open_tab }
import ../page_helpers {
  cuts_shown, figures_shown, marks, merge, open_showing, order_shown, paste, pins_shown, press_on,
  select_link, select_module, steps_shown, tiny_shop,
}

with test_tabs

const first_card: List<Text> = [
  "1 cut untangles it 2 references, the fewest possible",
  "cart → orders",
]

const card_with_one_pin: List<Text> = [
  "1 link is pinned.",
  "2 cuts untangle it 11 references, the fewest possible",
  "pay → cart",
  "orders → cart",
]

test "a pin steers the card, the red marks and the order, and outlasts a reload" {
  set_time_limit(120s)
  tab = open_tab("/")
  paste(tab, tiny_shop)
  (figures, merges) = (figures_shown(tab), tab.texts(css(".merges li")))
  expect figures == ["5", "57", "3", "1", "3"] and cuts_shown(tab) == first_card
  expect not tab.is_visible("Pinned link, never suggested")

  press_on(tab, "cart", "orders", "Pin")
  for _ in 0..2 {
    expect cuts_shown(tab) == card_with_one_pin
    expect marks(tab, ".upward") == ["orders uses cart 7 times", "pay uses cart 4 times"]
    expect order_shown(tab) == ["db", "pay", "orders", "cart", "web"]
    expect pins_shown(tab) == ["cart uses orders 2 times, with a pin"]
    expect tab.is_visible("Pinned link, never suggested")
    expect figures_shown(tab) == figures and tab.texts(css(".merges li")) == merges
    tab.reload()
  }

  tab.click("Try all the cuts for the knot with cart")
  expect steps_shown(tab)
    == ["Cut pay → cart 4 references 3 → 2", "Cut orders → cart 7 references 2 → 0"]
  expect figures_shown(tab)[1] == "46"
}

test "Undo takes back a second pin, and Unpin the first" {
  tab = open_showing(tiny_shop)
  press_on(tab, "cart", "orders", "Pin")
  press_on(tab, "pay", "cart", "Pin")
  expect cuts_shown(tab) == [
    "2 links are pinned.",
    "2 cuts untangle it 16 references, the fewest possible",
    "orders → pay",
    "orders → cart",
  ]

  tab.click("Undo")
  expect cuts_shown(tab) == card_with_one_pin
  press_on(tab, "cart", "orders", "Unpin")
  expect cuts_shown(tab) == first_card and pins_shown(tab) == []
}

test "a pinned link can be cut by hand, and is still pinned when it's put back" {
  tab = open_showing(tiny_shop)
  select_link(tab, "cart", "orders")
  tab.click("Pin")
  tab.click("Try cutting it")
  expect steps_shown(tab) == ["Cut cart → orders 2 references 3 → 0"] and pins_shown(tab) == []
  tab.click("Put back")
  expect tab.is_visible("Unpin") and cuts_shown(tab) == card_with_one_pin
}

test "a merged link is pinned if one in it is, and unpinning it unpins that one" {
  tab = open_showing(tiny_shop)
  press_on(tab, "cart", "orders", "Pin")
  merge(tab, "orders", "pay")
  expect pins_shown(tab) == ["cart uses pay 2 times, with a pin"]
  expect cuts_shown(tab)
    == ["1 link is pinned.", "1 cut untangles it 11 references, the fewest possible", "pay → cart"]

  press_on(tab, "cart", "pay", "Unpin")
  tab.click("Remove step 1")
  expect pins_shown(tab) == [] and cuts_shown(tab) == first_card
}

test "pinning a merged link pins each recorded link in it" {
  tab = open_showing(tiny_shop)
  merge(tab, "orders", "pay")
  press_on(tab, "pay", "cart", "Pin")
  expect cuts_shown(tab)[0] == "1 link is pinned."
  tab.click("Remove step 1")
  expect pins_shown(tab)
    == ["orders uses cart 7 times, with a pin", "pay uses cart 4 times, with a pin"]
}

test "a pin outlasts a paste, and goes with its module" {
  set_time_limit(120s)
  tab = open_showing(tiny_shop)
  press_on(tab, "cart", "orders", "Pin")
  paste(tab, tiny_shop.replace("orders 2", "orders 3"))
  expect pins_shown(tab) == ["cart uses orders 3 times, with a pin"]
  expect cuts_shown(tab) == card_with_one_pin

  select_module(tab, "orders")
  tab.click("Remove this module")
  paste(tab, tiny_shop)
  expect pins_shown(tab) == [] and cuts_shown(tab) == first_card
}

test "only a link between two different modules can be pinned" {
  tab = open_showing("a -> b 1\na -> a 2")
  select_link(tab, "a", "b")
  expect tab.is_visible("Pin")
  tab.press("up")
  expect tab.texts(css(".inspector h2")) == ["b"] and not tab.is_visible("Pin")
  tab.press("right")
  expect tab.texts(css(".inspector h2")) == ["b → a"] and not tab.is_visible("Pin")
  select_link(tab, "a", "itself")
  expect not tab.is_visible("Pin")
}
