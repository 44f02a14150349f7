import test_tabs { BrowserTab, css, open_tab }
import ../page_helpers {
  at, choose, cuts_shown, figures_shown, flower, marks, open_folded, open_folder, open_showing,
  order_shown, paste, pins_shown, press_on, rows_with, select_link, select_module, spans_shown,
  steps_shown, tiny_shop,
}
import ../rules/helpers { shop_in_folders }

with test_tabs

fn cards_shown(tab: BrowserTab) -> List<Text> {
  tab.texts(css(":is(.knot, .tangle) :is(h3, .members, .inside)"))
}

fn held_shown(tab: BrowserTab) -> List<Text> { tab.texts(css("article.held .about")) }

test "each knot's card gives its members, its cuts and its merges" {
  tab = open_showing(flower)
  expect tab.texts(css(".knot h3")) == ["A knot of 6", "A knot of 2"]
  expect tab.texts(css(".members")) == ["a, b, c, d, e, hub", "x, y"]
  expect tab.texts(css(".untangle p")) == [
    "3 cuts untangle it 10 references, the fewest possible",
    "1 cut untangles it 3 references, the fewest possible",
  ]
  expect tab.texts(css(".cuts .about")) == [
    "b → c 2 references · shrinks it to 3",
    "a → hub 1 reference · shrinks it to 5",
    "hub → e 7 references · shrinks it to 5",
    "x → y 3 references · unties it",
  ]
  expect tab.texts(css(".merges .about"))[0] == "e into hub 27 between them · shrinks it to 5"
}

test "a knot in which each pair use each other needs three cuts, and none is enough alone" {
  tab = open_tab("/")
  paste(tab, "a b 1\nb c 2\na c 3\nb a 9\nc b 10\nc a 6")
  expect tab.texts(css(".untangle p")) == ["3 cuts untangle it 6 references, the fewest possible"]
  expect tab.texts(css(".cuts .about")) == [
    "a → b 1 reference · not enough alone",
    "b → c 2 references · not enough alone",
    "a → c 3 references · not enough alone",
  ]
  expect tab.texts(css(".merges .about"))
    == ["a into c 9 between them · shrinks it to 2", "c into b 12 between them · shrinks it to 2"]

  tab.click("Try all the cuts for the knot with a")
  expect tab.texts(css(".step .change")) == ["still 3", "still 3", "3 → 0"]
  expect figures_shown(tab)[1] == "25"
}

test "each card has a box, and its cuts are the red marks" {
  tab = open_showing(flower)
  expect spans_shown(tab, ".box") == [(0, 6), (6, 2)]
  expect tab.texts(css(".mark.upward")).sorted() == ["1", "2", "3", "7"]
  tab.click("Cut b → c")
  expect tab.texts(css(".members")) == ["a, e, hub", "x, y"]
  expect spans_shown(tab, ".box").map(((_, size)) => size).sorted() == [2, 3]
  expect tab.texts(css(".mark.upward")).sorted() == ["1", "3", "7"]
}

test "only a knot that was searched in full is said to have no cheaper way" {
  tab = open_tab("/")
  expect tab.has_text(css(".untangle"), "the fewest possible")
  tab.click("Show all 7 cuts")
  expect tab.count(css(".knot:first-of-type .cuts li")) == 7
  choose(tab, "Example: A game engine")
  expect tab.texts(css(".untangle"))[0].contains("the fewest found")
  expect tab.is_visible("A knot of 21") and tab.texts(css(".members"))[0].ends_with(" and 9 more")
}

// Its weakest link is the first.
fn ring_of(size: Int, prefix: Str) -> Text {
  List.filled_by(size, at => "{prefix}{at} {prefix}{(at + 1) % size} {2 + at}\n").join("")
}

test "a knot of 14 is the largest that's said to have no cheaper way" {
  tab = open_showing(ring_of(14, "a") + ring_of(15, "b"))
  expect tab.texts(css(".knot h3")) == ["A knot of 15", "A knot of 14"]
  expect tab.texts(css(".untangle p")) == [
    "1 cut untangles it 2 references, the fewest found",
    "1 cut untangles it 2 references, the fewest possible",
  ]
}

test "a tangle's cut adds a step for each of its links, as one change" {
  tab = open_folded(shop_in_folders)
  expect cards_shown(tab) == ["A tangle of 2", "core/, ui/", "There's no knot in it."]
  expect tab.texts(css(".untangle p")) == ["1 cut untangles it 3 references, the fewest possible"]
  expect tab.texts(css(".cuts .about")) == ["core/ → ui/ 3 references · unties it"]
  expect tab.count(css(".merges")) == 0

  tab.click("Cut core/ → ui/")
  expect steps_shown(tab) == [
    "Cut core/cart → ui/icons 2 references still 2",
    "Cut core/tax → ui/icons 1 reference still 2",
  ]
  expect figures_shown(tab)[1] == "30" and tab.count(css(".box")) == 0 and cards_shown(tab) == []
  expect tab.texts(css(".scar{at("row", 1)}{at("column", 2)}")) == ["3"]
  expect rows_with(tab, ".holds-knot") == ["db/"] and held_shown(tab) == ["db/ holds a knot of 2"]
  expect not tab.screen().contains("no knots") and tab.count(css(".untangled")) == 0

  tab.click("Undo")
  expect steps_shown(tab) == [] and order_shown(tab).size == 4
  tab.click("Undo")
  expect order_shown(tab).size == 7
}

test "a knot is a mark, then a tangle, and then a knot, as its folders open" {
  tab = open_folded(shop_in_folders)
  open_folder(tab, "ui/")
  expect order_shown(tab).size == 5 and tab.count(css(".box")) == 0

  tab.click("Open db/ to see its knot")
  expect cards_shown(tab)
    == ["A tangle of 2", "db/pool, db/sql/", "The largest knot in it has 2 modules."]
  expect rows_with(tab, ".holds-knot") == [] and held_shown(tab) == []
  expect tab.count(css(".box.tangle")) == 1

  open_folder(tab, "db/sql/")
  expect cards_shown(tab) == ["A knot of 2", "db/pool, db/sql/read"]
  expect tab.count(css(".box:not(.tangle)")) == 1 and tab.count(css(".merges li")) == 1

  select_module(tab, "db/sql/read")
  tab.click("Fold db/sql/")
  tab.click("Cut db/pool → db/sql/")
  expect steps_shown(tab) == ["Cut db/pool → db/sql/read 1 reference 2 → 0"]
  expect tab.is_visible("The work list leaves no knots.")
}

test "Try all cuts each of a tangle's cells, and leaves the knot beside it" {
  tab = open_folded("""
    a/x b/x 1
    a/y b/x 2
    b/y a/x 9
    b/y c/x 8
    c/y b/x 4
    p q 1
    q p 5
    """)
  expect tab.texts(css(".knots h3")) == ["A tangle of 3", "A knot of 2"]
  expect spans_shown(tab, ".box.tangle") == [(0, 3)] and spans_shown(tab, ".box").size == 2
  tab.click("Try all the cuts for the tangle with a/")
  expect tab.texts(css(".step .what")) == ["Cut a/y → b/x", "Cut a/x → b/x", "Cut c/y → b/x"]
  expect cards_shown(tab) == ["A knot of 2", "p, q"]
}

// Cutting b → c and b → d costs as much in fewer links, but is two cells.
test "in a tie, a tangle's card takes the fewest cells, and not the fewest links" {
  tab = open_folded("a/x b 1\na/y b 1\na/z b 1\nb c 1\nb d 2\nc a/x 5\nd a/x 5")
  expect tab.texts(css(".knots h3")) == ["A tangle of 4"]
  expect cuts_shown(tab) == ["1 cut untangles it 3 references, the fewest possible", "a/ → b"]
  tab.click("Cut a/ → b")
  expect steps_shown(tab) == [
    "Cut a/x → b 1 reference 4 → 0",
    "Cut a/y → b 1 reference still 0",
    "Cut a/z → b 1 reference still 0",
  ]
}

test "with a tangle and no knot, nothing is called a knot" {
  tab = open_folded("a/x b/x 1\nb/y a/y 2\nmain a/x 1")
  expect tab.texts(css(".knots h3")) == ["A tangle of 2"] and figures_shown(tab)[3..] == ["0", "0"]
  select_module(tab, "a/")
  expect tab.texts(css(".facts .badge")) == ["Layer 1", "2 modules", "In a tangle of 2"]
  expect tab.count(css(".untangled, .holds-knot")) == 0
}

// ui/ and core/ use each other, by two links each way, though no modules form a cycle.
const two_way_folders = """
  ui/page -> core/cart 5
  ui/page -> core/tax 2
  core/cart -> ui/icons 2
  core/tax -> ui/icons 1
  """

test "one pinned link spares its whole folded cell" {
  tab = open_showing(two_way_folders)
  tab.click("Fold all")
  expect cuts_shown(tab) == ["1 cut untangles it 3 references, the fewest possible", "core/ → ui/"]
  press_on(tab, "core/", "ui/", "Pin the link core/tax → ui/icons")
  expect pins_shown(tab) == ["core/ uses ui/ 3 times, with a pin"]
  expect cuts_shown(tab)
    == ["1 link is pinned.", "1 cut untangles it 7 references, the fewest possible", "ui/ → core/"]

  tab.click("Cut ui/ → core/")
  expect tab.texts(css(".step .what")) == ["Cut ui/page → core/cart", "Cut ui/page → core/tax"]
  tab.click("Open all")
  expect pins_shown(tab) == ["core/tax uses ui/icons once, with a pin"]
}

test "a folded cell is suggested again once its pinned link is cut" {
  tab = open_showing(two_way_folders)
  tab.click("Fold all")
  select_link(tab, "core/", "ui/")
  tab.click("Pin the link core/tax → ui/icons")
  expect tab.texts(css(".links li p"))
    == ["core/cart → ui/icons 2 references", "core/tax → ui/icons 1 reference, pinned"]
  tab.click("Cut the link core/tax → ui/icons")
  expect pins_shown(tab) == []
  expect cuts_shown(tab) == ["1 cut untangles it 2 references, the fewest possible", "core/ → ui/"]
}

test "a pin inside a folder shows on the diagonal, and isn't between the card's rows" {
  tab = open_showing("{two_way_folders}\ncore/cart -> core/tax 8")
  tab.click("Fold all")
  press_on(tab, "core/", "itself", "Pin the link core/cart → core/tax")
  expect pins_shown(tab) == ["core/ uses itself 8 times, with a pin"]
  expect cuts_shown(tab) == ["1 cut untangles it 3 references, the fewest possible", "core/ → ui/"]
}

test "a long ring is cut at its one link that isn't pinned, however dear" {
  set_time_limit(120s)
  ring = List.filled_by(19, at => "m{at + 1} -> m{at + 2} 1\n").join("")
  tab = open_showing("{ring}m20 -> m1 9999999")
  for number in 1..20 { press_on(tab, "m{number}", "m{number + 1}", "Pin") }
  expect cuts_shown(tab) == [
    "19 links are pinned.",
    "1 cut untangles it 9,999,999 references, the fewest found",
    "m20 → m1",
  ]
}

test "when pins form a loop, the card says so, and its cuts only shrink the knot" {
  tab = open_showing(tiny_shop)
  press_on(tab, "cart", "orders", "Pin")
  press_on(tab, "orders", "cart", "Pin")
  notice: List<Text> = [
    "2 links are pinned.",
    "No cuts that spare the pins can untangle it. The pins alone keep these on a loop: cart, orders.",
  ]
  expect cuts_shown(tab)
    == notice + ["1 cut shrinks it to 2 4 references, the fewest found", "pay → cart"]
  expect marks(tab, ".upward") == ["pay uses cart 4 times"]

  tab.click("Cut pay → cart")
  expect cuts_shown(tab) == notice and marks(tab, ".upward") == []
  expect figures_shown(tab)[3..] == ["1", "2"] and tab.count(css(".merges li")) == 1
}

// A ring of 15 with two shortcuts. Every loop in it goes from d to i.
const long_ring = """
  a b 4 / b c 15 / c d 2 / d e 26 / e f 1 / f g 3 / g h 5 / h i 15 / i j 3
  j k 7 / k l 1 / l m 20 / m n 6 / n o 11 / o a 3 / i o 5 / l d 5
  """

test "a knot of 15 gets the one cheap cut that untangles it, or the next if that's pinned" {
  tab = open_tab("/")
  paste(tab, long_ring.replace(" / ", "\n"))
  expect cuts_shown(tab) == ["1 cut untangles it 1 reference, the fewest found", "e → f"]
  expect marks(tab, ".upward") == ["e uses f once"]

  // Cutting c → d and k → l costs as much, but is two links.
  press_on(tab, "e", "f", "Pin")
  expect cuts_shown(tab)
    == ["1 link is pinned.", "1 cut untangles it 3 references, the fewest found", "f → g"]
  expect marks(tab, ".upward") == ["f uses g 3 times"]
}
