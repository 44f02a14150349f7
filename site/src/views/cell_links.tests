import json
import test_tabs { BrowserTab, css }
import ../page_helpers {
  document_of, figures_shown, open_folded, save_unheard, saved_text, select_link, steps_shown,
  summary,
}
import ../rules/document { Document }
import ../rules/helpers { shop_in_folders }

with test_tabs

fn links_shown(tab: BrowserTab) -> List<Text> { tab.texts(css(".links li p")) }

test "a folded cell lists its links, and cutting it whole is one change" {
  tab = open_folded(shop_in_folders)
  select_link(tab, "core/", "ui/")
  expect links_shown(tab)
    == ["core/cart → ui/icons 2 references", "core/tax → ui/icons 1 reference"]
  expect tab.count(css("#count")) == 0

  tab.click("Cut the whole cell")
  expect steps_shown(tab) == [
    "Cut core/cart → ui/icons 2 references still 2",
    "Cut core/tax → ui/icons 1 reference still 2",
  ]
  expect summary(tab) == "core/ doesn't use ui/." and not tab.is_visible("Cut the whole cell")
  tab.click("Undo")
  expect steps_shown(tab) == [] and links_shown(tab).size == 2
}

test "one of a cell's links can be cut and put back, and there's no scar until none is left" {
  tab = open_folded(shop_in_folders)
  select_link(tab, "core/", "ui/")
  tab.click("Cut the link core/tax → ui/icons")
  expect steps_shown(tab) == ["Cut core/tax → ui/icons 1 reference still 2"]
  expect summary(tab) == "core/ uses ui/ 2 times." and tab.count(css(".scar")) == 0
  expect tab.texts(css(".tried li p")) == ["core/tax → ui/icons 1 reference, in step 1"]

  tab.click("Cut the link core/cart → ui/icons")
  expect tab.texts(css(".scar")) == ["3"]
  tab.click("Put back core/tax → ui/icons")
  expect links_shown(tab) == ["core/tax → ui/icons 1 reference"] and steps_shown(tab).size == 1
}

test "a diagonal cell's links are cut one at a time, and a module's own references never" {
  tab = open_folded("{shop_in_folders}\ndb/pool db/pool 4")
  select_link(tab, "db/", "itself")
  expect links_shown(tab) == [
    "db/pool → db/pool 4 references",
    "db/sql/read → db/pool 2 references",
    "db/pool → db/sql/read 1 reference",
  ]
  expect not tab.is_visible("Cut the whole cell")
    and tab.texts(css(".links button")) == ["Pin", "Cut", "Pin", "Cut"]
  tab.click("Cut the link db/pool → db/sql/read")
  expect figures_shown(tab)[3] == "0" and tab.count(css(".holds-knot")) == 0
}

// Each of the modules in a/ uses each of those in b/.
fn all_to_all(size: Int) -> Text {
  List.filled_by(size * size, at => "a/m{at / size} b/m{at % size}\n").join("")
}

test "a long list of links says that there are more" {
  tab = open_folded(all_to_all(3))
  select_link(tab, "a/", "b/")
  expect links_shown(tab).size == 8
  tab.click("Show all 9 links")
  expect links_shown(tab).last() == "a/m2 → b/m2 1 reference"
}

test "a cell with more links than the work list has room for isn't cut at all" {
  tab = open_folded(all_to_all(32))
  select_link(tab, "a/", "b/")
  tab.click("Cut the whole cell")
  expect tab.is_visible("Nothing was added, as the work list holds up to 1,000 steps.")
  expect steps_shown(tab) == [] and figures_shown(tab)[1] == "1,024"
}

test "a tab that missed a save doesn't cut a cell whose links it hasn't shown" {
  button = each("Cut the whole cell", "Cut core/ → ui/")
  tab = open_folded(shop_in_folders)
  select_link(tab, "core/", "ui/")
  newer = Document {
    ..document_of("{shop_in_folders}\ncore/new ui/page 1"),
    folds: Set.of(["core/", "ui/"]),
  }

  save_unheard(tab, newer)
  tab.click(button)
  expect saved_text(tab) == json.encode(newer) and links_shown(tab).size == 3
}
