// The whole page at its limits, with 200 rows or 1,000 modules.
import random
import test_tabs { css, open_tab }
import ./page_helpers {
  choose, figures_shown, open_folder, open_on, paste, saved_text, select_module, spans_shown,
}
import ./rules/document { Document }
import ./rules/reading

with test_tabs

// Has 200 modules, which mostly use lower-numbered ones. About one link in eight points back.
fn large_codebase(link_count: Int) -> Text {
  var rng = random.new(1), text = ""
  for _ in 0..link_count {
    (a, b) = (rng.below(200), rng.below(200))
    (high, low) = ("app/module_{max(a, b)}", "app/module_{min(a, b)}")
    text.add(
      if rng.below(8) == 0 { "{low} {high} 2\n" } else { "{high} {low} {1 + rng.below(40)}\n" }
    )
  }

  text
}

test "the largest codebase can be pasted and untangled" {
  set_time_limit(180s)
  tab = open_tab("/")
  paste(tab, large_codebase(1500))
  expect figures_shown(tab)[0] == "200" and figures_shown(tab)[3] == "1"
  select_module(tab, "app/module_7")
  expect tab.count(css(".band")) > 100
  tab.click("A to Z")
  expect tab.count(css(".box")) == 0
  tab.click(css(".untangle button"))
  expect figures_shown(tab)[3..] == ["0", "0"]
  tab.click("Remove step 1")
  expect figures_shown(tab)[3] == "1"
}

// Forty folders of 25 modules, each of which uses the next.
fn ring_of_folders() -> Text {
  names = List.filled_by(1000, at => "d{at / 25}/m{at % 25}")
  List.filled_by(1000, at => "{names[at]} -> {names[(at + 1) % 1000]} 1\n").join("")
}

test "a ring of 1,000 modules is folded as it's pasted, and one cut untangles it" {
  set_time_limit(180s)
  tab = open_tab("/")
  tab.click("Paste your own")
  tab.paste("References", ring_of_folders())
  expect tab.is_visible("The grid shows up to 200 rows, so Fold all will fold them into 40 rows.")
  tab.click("Show the grid")
  expect figures_shown(tab) == ["1,000", "1,000", "1", "1", "1,000"]
  expect tab.count(css(".row-names .name")) == 40 and spans_shown(tab, ".box.tangle") == [(0, 40)]
  expect tab.texts(css(".tangle :is(h3, .inside, .untangle p)")) == [
    "A tangle of 40",
    "The largest knot in it has 1,000 modules.",
    "1 cut untangles it 1 reference, the fewest found",
  ]

  tab.click(css(".cuts .small"))
  expect tab.texts(css(".step :is(.cost, .change)")) == ["1 reference", "1,000 → 0"]
  expect tab.count(css(".box")) == 0
}

test "a change that needs a 201st row or a 1,001st module is refused, and changes nothing" {
  set_time_limit(180s)
  limit = "The grid shows up to 200, counted before merges."
  tab = open_tab("/")
  paste(tab, ring_of_folders())
  for number in 0..6 { open_folder(tab, "d{number}/") }
  expect tab.count(css(".row-names .name")) == 184
  saved = saved_text(tab)

  open_folder(tab, "d6/")
  expect tab.is_visible("Nothing was opened. That would need 208 rows. {limit}")
  tab.click("Open all")
  expect tab.is_visible("Nothing was opened. That would need 1,000 rows. {limit}")
  tab.click("Clear the selection")
  tab.type("Module", "d9/extra")
  tab.click("Record")
  expect tab.is_visible("The grid holds up to 1,000 modules.")

  tab.click("Paste your own")
  tab.paste("References", List.filled_by(201, number => "m{number}\n").join(""))
  expect tab.is_visible("They don't fit, even with Fold all. That would need 201 rows. {limit}")
  expect tab.is_disabled("Show the grid")
  tab.click("Cancel")
  tab.click("Discard")

  expect saved_text(tab) == saved
  tab.click("Undo")
  expect tab.count(css(".row-names .name")) == 160
}

// Has 1,000 modules in 50 folders, and 7,000 links. About one link in ten points back.
fn large_in_folders() -> Text {
  names = List.filled_by(1000, at => "src/package_{at / 20}/module_{at % 20}")
  var rng = random.new(1), links = Set<(Int, Int)>()
  for at in 1..1000 { links.add((at, rng.below(at))) }
  while links.size < 7000 {
    (a, b) = (rng.below(1000), rng.below(1000))
    (high, low) = (max(a, b), min(a, b))
    if a != b {
      links.add(if rng.below(10) == 0 { (low, high) } else { (high, low) })
    }
  }

  links.map(((from, to)) => "{names[from]} -> {names[to]} {1 + (from + to) % 9}\n").join("")
}

// `stet profile` on this test gives the times that are in README.md.
test "1,000 modules with 7,000 links can be pasted, cut, opened and changed" {
  set_time_limit(180s)
  tab = open_tab("/")
  paste(tab, large_in_folders())
  expect figures_shown(tab)[0] == "1,000" and tab.count(css(".row-names .name")) == 50
  while tab.count(css(".step")) < 10 {
    tab.click(css(".cuts li:first-child .about"))
    tab.click(css(".links li:first-of-type button", text: "Cut"))
    tab.press("escape")
  }

  tab.click(css(".cuts li:first-child .small"))
  expect tab.count(css(".step")) > 10
  tab.click("Undo")
  select_module(tab, "src/package_7/")
  expect tab.count(css(".band")) > 40
  tab.click("Open src/package_7/")
  expect tab.count(css(".row-names .name")) == 69
  tab.click("Fold all")
  tab.press("escape")
  tab.type("Module", "src/package_0/module_0")
  tab.type("uses", "src/package_49/module_19")
  tab.press_in("times", "enter")
  expect tab.count(css(".step")) == 10
  tab.click(css("[role=tab]", text: "Modules"))
  expect tab.count(css("tbody tr:has(button)")) > 10
  tab.click("Remove step 1")
  choose(tab, "Download as CSV")
  expect tab.downloads().size == 1
  tab.reload()
  expect figures_shown(tab)[0] == "1,000" and tab.count(css(".step")) == 9
  choose(tab, "Edit as text")
  expect tab.value("References").lines().size == 7001
}

// Up to a fifth of the links are pinned already. Those that only go to earlier modules form no
// loop.
test "a link can be pinned among hundreds of other pins, with 200 rows or 1,000 modules" {
  set_time_limit(180s)
  (is_folded, has_loops) = each((false, false), (false, true), (true, true))
  var saved = Document {}
  saved.record(
    reading.read(if is_folded { large_in_folders() } else { large_codebase(1500) }).codebase
  )
  for row, from in saved.recorded.names {
    for column, to in saved.recorded.names {
      is_chosen = (row + column) % 5 == 0 and (column < row or (has_loops and column < 100))
      if is_chosen and saved.recorded.counts[row][column] > 0 { saved.pins.add((from, to)) }
    }
  }

  tab = open_on(saved)
  figures = figures_shown(tab)
  tab.click(css(".cuts li:first-child .about"))
  suggested = tab.texts(css(".cuts li:first-child .what"))[0]
  tab.click(css(".trial button, .links li:first-of-type button", text: "Pin"))
  expect not tab.texts(css(".cuts .what")).has(suggested) and figures_shown(tab) == figures
  expect tab.count(css(".looped")) == Int(has_loops)
  expect tab.count(css(".mark .pin")) > 100 and tab.count(css(".upward .pin")) == 0
}

// Each module of a ring in a/ also forms a loop with one in b/.
fn ring_with_partners() -> Text {
  List
    .filled_by(500, at => {
      (own, next) = (at + 1, (at + 1) % 500 + 1)
      "a/m{own} -> b/m{own} 1\nb/m{own} -> a/m{own} 2\na/m{own} -> a/m{next} 1\n"
    })
    .join("")
}

// test/long_list.py times this.
test "each of 500 steps says what it does to a knot of 1,000" {
  set_time_limit(180s)
  tab = open_tab("/")
  paste(tab, ring_with_partners())
  expect figures_shown(tab) == ["1,000", "2,000", "1", "1", "1,000"]
  tab.click("Cut a/ → b/")
  changes = List.filled_by(500, at => "{(1000 - at).with_commas()} → {999 - at}")
  expect tab.texts(css(".step .change")) == changes and figures_shown(tab)[1] == "1,500"
  tab.click("Remove step 1")
  expect tab.texts(css(".step .change")) == changes[..499] and figures_shown(tab)[1] == "1,501"
  tab.reload()
  expect tab.texts(css(".step .change")) == changes[..499] and figures_shown(tab)[1] == "1,501"
}
