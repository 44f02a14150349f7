import test_tabs { BrowserTab, css }
import ../page_helpers {
  at, figures_shown, open_folded, open_folder, order_shown, rows_with, sample, select_module,
  spans_shown, steps_shown,
}

with test_tabs

fn cards_shown(tab: BrowserTab) -> List<Text> {
  tab.texts(css(":is(.knot, .tangle) :is(h3, .members, .inside)"))
}

fn held_shown(tab: BrowserTab) -> List<Text> { tab.texts(css("article.held .about")) }

test "a tangle's cut adds a step for each of its links, as one change" {
  tab = open_folded(sample)
  expect cards_shown(tab) == ["A tangle of 2", "core/, ui/", "There's no knot in it."]
  expect tab.texts(css(".untangle p")) == ["1 cut untangles it 3 references, the fewest possible"]
  expect tab.texts(css(".cuts .about")) == ["core/ → ui/ 3 references · unties it"]
  expect tab.count(css(".merges")) == 0

  tab.click("Cut core/ → ui/")
  expect steps_shown(tab) == [
    "Cut core/cart → ui/icons 2 references still 2",
    "Cut core/tax → ui/icons 1 reference still 2",
  ]
  expect figures_shown(tab)[1] == "30" and tab.count(css(".box")) == 0 and cards_shown(tab) == []
  expect tab.texts(css(".scar{at("row", 1)}{at("column", 2)}")) == ["3"]
  expect rows_with(tab, ".holds-knot") == ["db/"] and held_shown(tab) == ["db/ holds a knot of 2"]
  expect not tab.screen().contains("no knots") and tab.count(css(".untangled")) == 0

  tab.click("Undo")
  expect steps_shown(tab) == [] and order_shown(tab).size == 4
  tab.click("Undo")
  expect order_shown(tab).size == 7
}

test "a knot is a mark, then a tangle, and then a knot, as its folders open" {
  tab = open_folded(sample)
  open_folder(tab, "ui/")
  expect order_shown(tab).size == 5 and tab.count(css(".box")) == 0

  tab.click("Open db/ to see its knot")
  expect cards_shown(tab)
    == ["A tangle of 2", "db/pool, db/sql/", "The largest knot in it has 2 modules."]
  expect rows_with(tab, ".holds-knot") == [] and held_shown(tab) == []
  expect tab.count(css(".box.tangle")) == 1

  open_folder(tab, "db/sql/")
  expect cards_shown(tab) == ["A knot of 2", "db/pool, db/sql/read"]
  expect tab.count(css(".box:not(.tangle)")) == 1 and tab.count(css(".merges li")) == 1

  select_module(tab, "db/sql/read")
  tab.click("Fold db/sql/")
  tab.click("Cut db/pool → db/sql/")
  expect steps_shown(tab) == ["Cut db/pool → db/sql/read 1 reference 2 → 0"]
  expect tab.is_visible("The work list leaves no knots.")
}

test "Try all cuts each of a tangle's cells, and leaves the knot beside it" {
  tab = open_folded("""
    a/x b/x 1
    a/y b/x 2
    b/y a/x 9
    b/y c/x 8
    c/y b/x 4
    p q 1
    q p 5
    """)
  expect tab.texts(css(".knots h3")) == ["A tangle of 3", "A knot of 2"]
  expect spans_shown(tab, ".box.tangle") == [(0, 3)] and spans_shown(tab, ".box").size == 2
  tab.click("Try all the cuts for the tangle with a/")
  expect tab.texts(css(".step .what")) == ["Cut a/y → b/x", "Cut a/x → b/x", "Cut c/y → b/x"]
  expect cards_shown(tab) == ["A knot of 2", "p, q"]
}

test "with a tangle and no knot, nothing is called a knot" {
  tab = open_folded("a/x b/x 1\nb/y a/y 2\nmain a/x 1")
  expect tab.texts(css(".knots h3")) == ["A tangle of 2"] and figures_shown(tab)[3..] == ["0", "0"]
  select_module(tab, "a/")
  expect tab.texts(css(".facts .badge")) == ["Layer 1", "2 modules", "In a tangle of 2"]
  expect tab.count(css(".untangled, .holds-knot")) == 0
}
