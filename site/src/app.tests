import test_tabs { css, open_tab, wait }
import ./page_helpers {
  choose, cuts_shown, figures_shown, grid_shown, little_shop, open_showing, order_shown, paste,
  save_text_elsewhere, select_module, spans_shown, steps_shown, tiny_shop, unread_text,
}

with test_tabs

test "the first visit shows the shop in layers, with a box round each knot" {
  tab = open_tab("/")
  expect figures_shown(tab) == ["25", "1,018", "7", "3", "9"]
  expect spans_shown(tab, ".box") == [(7, 3), (10, 9), (19, 2)]
  expect order_shown(tab)[7..10] == ["users", "sessions", "auth"]

  tab.click("A to Z")
  expect order_shown(tab)[..4] == ["admin", "api", "auth", "cart"]
  expect spans_shown(tab, ".box") == []
}

test "the example in README.md runs as shown, from the paste to the checklist" {
  tab = open_tab("/")
  paste(tab, tiny_shop)
  expect grid_shown(tab) == [
    "db: . . . . .",
    "cart: . . . 2 .",
    "pay: . 4 . . .",
    "orders: 30 7 9 . .",
    "web: . 5 . . .",
  ]
  expect spans_shown(tab, ".box") == [(1, 3)] and tab.texts(css(".mark.upward")) == ["2"]
  expect tab.texts(css(".knots h3")) == ["A knot of 3"]
  expect cuts_shown(tab)
    == ["1 cut untangles it 2 references, the fewest possible", "cart → orders"]

  tab.click("Cut cart → orders")
  expect spans_shown(tab, ".box") == []
  tab.click("Copy the work list")
  expect tab.copied() == """
    1 step, cutting 2 references. The largest knot had 3 modules, and now there's none.

    - [ ] Cut `cart` → `orders` (2 references, largest knot 3 → 0)

    """
}

test "both orders show the counts that were pasted" {
  tab = open_tab("/")
  paste(tab, little_shop)
  expect figures_shown(tab) == ["6", "64", "4", "1", "3"]
  expect grid_shown(tab) == [
    "log: . . . . . .",
    "db: 1 . . . . .",
    "cart: . . . . 2 .",
    "pay: 6 . 4 . . .",
    "orders: . 30 7 9 . .",
    "web: . . 5 . . .",
  ]
  expect spans_shown(tab, ".box") == [(2, 3)]
  expect spans_shown(tab, ".stair") == [(0, 1), (1, 1), (2, 3), (5, 1)]
  expect tab.texts(css(".layer-number")) == ["1", "2", "3", "4"]
  expect tab.texts(css(".mark.upward")) == ["2"]
  expect tab.texts(css(".mark.knotted")).sorted() == ["4", "7", "9"]

  tab.click("A to Z")
  expect grid_shown(tab) == [
    "cart: . . . 2 . .",
    "db: . . 1 . . .",
    "log: . . . . . .",
    "orders: 7 30 . . 9 .",
    "pay: 4 . 6 . . .",
    "web: 5 . . . . .",
  ]
}

test "the codebase is still there after a reload" {
  tab = open_tab("/")
  paste(tab, little_shop)
  tab.reload()
  expect figures_shown(tab) == ["6", "64", "4", "1", "3"]
}

test "opening an example or starting from nothing can be undone" {
  tab = open_showing(little_shop)
  choose(tab, "Example: A small blog")
  tab.click("Replace it")
  choose(tab, "Start from nothing")
  expect figures_shown(tab) == ["0", "0", "0", "0", "0"]
  tab.click("Undo")
  expect figures_shown(tab) == ["5", "51", "3", "1", "3"]
  tab.click("Undo")
  expect figures_shown(tab) == ["6", "64", "4", "1", "3"]
  tab.click("Redo")
  expect figures_shown(tab)[0] == "5"
}

test "Undo doesn't erase what another tab has saved" {
  first = open_showing(little_shop)
  paste(first, "a b 1")
  second = open_tab("/")
  paste(second, "a b 2")
  expect figures_shown(first) == figures_shown(second)
  expect first.is_disabled("Undo") and second.is_enabled("Undo")
}

test "the page goes on working when the browser can't save" {
  tab = open_tab("/")
  tab.set_storage_full(true)
  paste(tab, little_shop)
  expect figures_shown(tab)[0] == "6"
  paste(tab, "a b 2")
  tab.click("Undo")
  expect figures_shown(tab)[0] == "6"
}

test "the download has the recorded counts, whatever is being tried" {
  tab = open_showing("ui core 12\ncore ui 1")
  tab.click("Cut core → ui")
  choose(tab, "Download as CSV")
  expect tab.downloads()[0].body == "\u{feff},core,ui\r\ncore,,1\r\nui,12,\r\n".bytes
}

test "the shortcuts do what the help says" {
  tab = open_showing(little_shop)
  tab.click("Cut cart → orders")
  tab.press("ctrl+z")
  expect figures_shown(tab)[3] == "1"
  tab.press("ctrl+shift+z")
  expect figures_shown(tab)[3] == "0"
  tab.press("o")
  expect order_shown(tab)[..2] == ["cart", "db"]
  select_module(tab, "db")
  tab.press("escape")
  expect tab.is_visible("Look closer")
  tab.press("?")
  expect tab.is_visible("Reading the grid")
  tab.click("Close")
  tab.press("/")
  expect tab.is_focused("Find a module")
}

test "on a phone, nothing is wider than the screen and a cut can be tried" {
  tab = open_showing("{little_shop}\nweb -> {"a_very_long_name/".repeat(6)} 1")
  tab.resize(360, 740)
  tab.click("Cut cart → orders")
  select_module(tab, "log")
  expect steps_shown(tab) == ["Cut cart → orders 2 references 3 → 0"]
  expect not tab.overflows_horizontally(css("html"))
  expect not tab.overflows_horizontally(css(".viewport"))
}

test "no session of random steps breaks the page" {
  set_time_limit(120s)
  tab = open_showing(little_shop)
  tab.run_random_steps(60)
}

test "an example is called one until its counts are changed" {
  tab = open_tab("/")
  expect tab.texts(css(".example strong")) == ["A web shop"]
  tab.type("Module", "billing")
  tab.click("Record")
  expect tab.count(css(".example")) == 0
}

test "a damaged save is reported, and isn't erased" {
  tab = open_tab("/")
  save_text_elsewhere(tab, "not a document")
  tab.reload()
  expect tab.is_visible("What this browser had saved couldn't be read.")
  choose(tab, "Start from nothing")
  expect unread_text(tab) == "not a document"
}

test "no field's list of names moves anything as it opens or closes" {
  set_time_limit(120s)
  field = each("Module", "uses", "Merge into", "Find a module")
  tab = open_showing(little_shop)
  if field == "Merge into" { select_module(tab, "web") }
  for typed in ["or", "unknown"] {
    tab.type(field, typed)
    wait(1s)
    while_open = tab.bounding_boxes(css("form > button, .work, .cells"))
    tab.focus("Help")
    wait(1s)
    expect tab.bounding_boxes(css("form > button, .work, .cells")) == while_open
  }
}
