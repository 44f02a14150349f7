import test_tabs { BrowserTab, css, open_tab, wait }
import ../page_helpers {
  choose, figures_shown, grid_shown, little_shop, merge, open_folded, open_folder, open_showing,
  order_shown, paste, rows_with, select_link, select_module, spans_shown, summary,
}
import ../rules/helpers { shop_in_folders }

with test_tabs

// Each row's name, with how many modules it holds if it's a folder, from A to Z.
fn sizes_shown(tab: BrowserTab) -> List<Text> { tab.texts(css(".row-names .name")).sorted() }

fn shaded(tab: BrowserTab, shade: Str) -> List<Text> {
  tab.texts(css(".row-names .name[data-shade={shade}] span")).sorted()
}

test "Fold all gives each folder a row, which sums its links and outlasts a reload" {
  tab = open_tab("/")
  paste(tab, shop_in_folders)
  expect order_shown(tab).size == 7 and tab.is_disabled("Open all")
  expect figures_shown(tab) == ["7", "33", "5", "1", "2"]

  tab.click("Fold all")
  folded: List<Text> = ["db/: 3 . . .", "core/: 7 3 3 .", "ui/: . 7 4 .", "main: . . 6 ."]
  expect grid_shown(tab) == folded and tab.is_disabled("Fold all")
  expect sizes_shown(tab) == ["core/ 2", "db/ 2", "main", "ui/ 2"]
  expect spans_shown(tab, ".box") == [(1, 2)] and spans_shown(tab, ".box.tangle") == [(1, 2)]
  expect tab.texts(css(".mark.tangled")) == ["7"] and tab.texts(css(".mark.upward")) == ["3"]
  expect figures_shown(tab) == ["7", "33", "5", "1", "2"]
  expect rows_with(tab, ".holds-knot") == ["db/"]

  tab.type("Find a module", "tax")
  tab.press("enter")
  expect tab.texts(css(".inspector h2")) == ["core/"]
  expect tab.texts(css(".facts .badge")) == ["Layer 2", "2 modules", "In a tangle of 2"]

  tab.reload()
  expect grid_shown(tab) == folded
  choose(tab, "Edit as text")
  expect tab.value("References").lines().map(line => line.replace(",", "")).sorted()
    == shop_in_folders.lines().map(line => Text(line)).sorted()
}

test "a selected row folds any folder that it's in, and opening one leaves its subfolders" {
  tab = open_showing(shop_in_folders)
  select_module(tab, "db/sql/read")
  expect tab.texts(css(".folders button")) == ["Fold db/", "Fold db/sql/"]
  tab.click("Fold db/sql/")
  expect tab.texts(css(".folders button")) == ["Fold db/", "Open db/sql/"]
  tab.click("Fold db/")
  expect tab.texts(css(".facts .badge")) == ["Layer 1", "2 modules", "Holds a knot of 2"]
  tab.click("Open db/")
  expect rows_with(tab, ".held") == ["db/sql/"]
  tab.click("Open all")
  expect rows_with(tab, ".held") == []
  tab.click("Undo")
  tab.click("Undo")
  expect rows_with(tab, ".held") == ["db/"]
}

test "a codebase with no folders has no buttons for them" {
  expect not open_showing(little_shop).is_visible("Fold all")
}

test "a folder holds the modules that a merge leaves in it" {
  tab = open_showing(shop_in_folders)
  merge(tab, "core/tax", "ui/icons")
  tab.click("Fold all")
  tab.click("A to Z")
  expect sizes_shown(tab) == ["core/ 1", "db/ 2", "main", "ui/ 2"]
  expect grid_shown(tab) == ["core/: . 7 . 5", "db/: . 3 . .", "main: . . . 6", "ui/: 5 . . 7"]
  expect figures_shown(tab)[1] == "33"
}

test "a paste keeps the folds whose folders remain" {
  tab = open_folded(shop_in_folders)
  paste(tab, "ui/a -> lib/b 1\nui/c -> lib/b 2")
  expect grid_shown(tab) == ["lib/b: . .", "ui/: 3 ."]
  tab.click("Undo")
  expect order_shown(tab) == ["db/", "core/", "ui/", "main"]
}

test "a row shades just those with a module that its change could really reach" {
  tab = open_folded("src/a/x -> src/b/y 1\nsrc/b/z -> src/c/w 1\nsrc/a -> src/a/x 1")
  expect order_shown(tab).sorted() == ["src/a", "src/a/", "src/b/", "src/c/"]
  select_module(tab, "src/c/")
  expect shaded(tab, "direct") == ["src/b/"] and shaded(tab, "indirect") == []
  expect summary(tab) == "A change to src/c/ could reach 1 other module."
  expect tab.count(css(".band")) == 2
  expect tab.attribute(css(".mark:not(.faded)"), "data-tip") == "src/b/ uses src/c/ once"

  tab.click(css(".chip", text: "src/b/z"))
  expect shaded(tab, "changed") == ["src/b/"]
  expect shaded(tab, "direct") == ["src/a/"] and shaded(tab, "indirect") == ["src/a"]
  select_module(tab, "src/b/")
  expect tab.count(css(".band")) == 0
}

test "a folder can't be merged, removed or given a count" {
  tab = open_folded(shop_in_folders)
  select_module(tab, "main")
  expect tab.count(css("#count, .remove, [aria-label='Merge into']")) == 3
  tab.type("Merge into", "ui/")
  expect tab.is_disabled("Try merging")
  tab.press("escape")

  select_module(tab, "ui/")
  expect tab.count(css("#count, .remove, [aria-label='Merge into']")) == 0
  select_link(tab, "main", "ui/")
  for key in ["9", "enter", "delete", "enter"] { tab.press(key) }
  expect tab.count(css("#count")) == 0 and figures_shown(tab)[1] == "33"
}

test "a count that's typed on a folded cell doesn't wait for the folder to open" {
  tab = open_showing(shop_in_folders)
  select_link(tab, "main", "ui/page")
  tab.click("Fold all")
  expect summary(tab) == "main uses ui/ 6 times. This link isn't on any loop."
  tab.press_in(css("#matrix"), "9")
  tab.click("Open all")
  expect tab.value("Recorded count") == "6"
}

test "a loop through a folder isn't passed off as a cycle of modules" {
  note = "It passes through a folder, so the modules may form no cycle."
  tab = open_folded(shop_in_folders)
  select_link(tab, "core/", "ui/")
  expect tab.texts(css(".cycle")) == ["core/ → ui/ → core/"] and tab.is_visible(note)
  open_folder(tab, "db/")
  open_folder(tab, "db/sql/")
  select_link(tab, "db/pool", "db/sql/read")
  expect tab.count(css(".cycle")) == 1 and not tab.is_visible(note)
}

test "folding leaves the Modules tab, the work list, the checklist and the CSV as they were" {
  tab = open_showing(shop_in_folders)
  tab.click("Cut db/pool → db/sql/read")
  var seen = List<Text>()
  for button in ["Fold all", "Open all"] {
    tab.click(css("[role=tab]", text: "Grid"))
    tab.click(button)
    tab.click(css("[role=tab]", text: "Modules"))
    tab.click("Copy the work list")
    choose(tab, "Download as CSV")
    shown = tab.texts(css(".figures, tbody tr:has(button), .total, .step"))
    expect shown.size == 10
    seen.push("{shown.join("\n")} {tab.copied() else "nothing"}")
  }

  expect seen[0] == seen[1] and tab.downloads()[0] == tab.downloads()[1]
}

test "a folded-away module that's chosen in the Modules tab selects its row, and only it is bold" {
  tab = open_folded(shop_in_folders)
  tab.click(css("[role=tab]", text: "Modules"))
  tab.click(css("td button", text: "core/tax"))
  expect tab.texts(css(".inspector h2")) == ["core/"]
  expect tab.texts(css("td [aria-current=true]")) == ["core/tax"]
}

test "no session of random steps breaks a folded page" {
  set_time_limit(120s)
  open_folded(shop_in_folders).run_random_steps(60)
}

test "on a phone, a folded page is no wider than the screen" {
  tab = open_folded("{shop_in_folders}\nmain -> {"a_very_long_name/".repeat(6)}x 1")
  tab.resize(360, 740)
  for _ in 0..2 {
    tab.type("Find a module", "long")
    tab.press("enter")
    tab.click(css(".folders button:last-child"))
  }

  expect tab.count(css(".folders button")) == 3
  expect not tab.overflows_horizontally(css("html"))
  expect not tab.overflows_horizontally(css(".viewport"))
}

// Has a chain of modules, whose names all begin alike.
fn chain(size: Int, stem: Str) -> Text {
  List.filled_by(size - 1, at => "{stem}{at + 1} -> {stem}{at} 1\n").join("")
}

test "with many rows, the names take only the room that they need, and the cells get the rest" {
  set_time_limit(120s)
  (size, stem) = each(
    (82, "services/billing/invoice_"),
    (82, "WEB/MAIN_WINDOW_"),
    (82, "счета_и_оплата_"),
    (200, "app/module_"),
  )
  tab = open_showing(chain(size, stem))
  tab.resize(1440, 1000)
  wait(1s)
  (view, cells) = (tab.bounding_box(css(".viewport")), tab.bounding_box(css(".cells")))
  longest = css(".row-names .name span", text: "{stem}{size - 2}")
  layer = tab.bounding_box(css(".layer-number[title='Layer 1']"))
  expect 0.0 <= tab.bounding_box(longest).x - (layer.x + layer.width) < view.width * 0.04
  expect view.x + view.width - (cells.x + cells.width) < 4.0
  expect not tab.overflows_horizontally(longest)
    and not tab.overflows_horizontally(css(".viewport"))

  // The names grow with the cells.
  tab.click("Zoom in")
  wait(1s)
  expect not tab.overflows_horizontally(longest)
}
