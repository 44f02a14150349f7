import test_tabs { BrowserTab, becomes_true, css, open_tab }
import ../page_helpers {
  document_of, figures_shown, flower, grid_shown, little_shop, open_showing, order_shown, paste,
  save_elsewhere, select_module, steps_shown,
}
import ../rules/document { Document }
import ../rules/steps { Step }

with test_tabs

fn total(tab: BrowserTab) -> Text { tab.texts(css(".total")).join("") }

test "trying every cut leaves a triangle, and the list says how each step helped" {
  tab = open_showing(flower)
  tab.click("Try all the cuts for the knot with a")
  expect total(tab) == "3 steps, cutting 10 references. The largest knot goes from 6 modules to 2."
  tab.click("Cut x → y")
  expect steps_shown(tab) == [
    "Cut b → c 2 references 6 → 3",
    "Cut a → hub 1 reference 3 → 2",
    "Cut hub → e 7 references still 2",
    "Cut x → y 3 references 2 → 0",
  ]
  expect tab.texts(css(".change.better")) == ["6 → 3", "3 → 2", "2 → 0"]
  expect tab.attribute(css("li:nth-of-type(2) .bar .left"), "style") == "width: 33.3%;"
  expect tab.attribute(css("li:nth-of-type(2) .bar .freed"), "style") == "width: 16.7%;"
  expect tab.is_visible("The work list leaves no knots.") and tab.count(css(".box")) == 0
  expect figures_shown(tab) == ["8", "56", "4", "0", "0"]

  tab.click("Clear the work list")
  expect figures_shown(tab) == ["8", "69", "1", "2", "6"]
}

test "a merge keeps the outside counts, and removing it brings both modules back" {
  tab = open_showing(little_shop)
  before = grid_shown(tab)
  tab.click("Merge cart into orders")
  expect steps_shown(tab) == ["Merge cart into orders 9 between them 3 → 2"]
  expect grid_shown(tab)
    == ["log: . . . . .", "db: 1 . . . .", "pay: 6 . . 4 .", "orders: . 30 9 9 .", "web: . . . 5 ."]
  expect figures_shown(tab)[1] == "64"
  tab.click("Remove step 1")
  expect grid_shown(tab) == before
}

test "moving a step works the list out again" {
  tab = open_showing(flower)
  tab.click("Cut b → c")
  tab.click("Cut a → hub")
  tab.focus(css("li:nth-of-type(2) button[aria-label*='Cut a → hub']"))
  for key in ["space", "up", "space"] { tab.press(key) }
  expect steps_shown(tab) == ["Cut a → hub 1 reference 6 → 5", "Cut b → c 2 references 5 → 2"]
}

test "trying all the cuts is one step to undo, and the list outlasts a reload" {
  tab = open_showing(flower)
  tab.click("Try all the cuts for the knot with a")
  tab.click("Undo")
  expect steps_shown(tab) == []
  tab.click("Redo")
  tab.reload()
  expect steps_shown(tab).size == 3
}

test "two tabs that take turns keep each other's steps" {
  first = open_showing(flower)
  second = open_tab("/")
  first.click("Cut b → c")
  second.click("Cut x → y")
  first.click("Cut a → hub")
  second.click("Remove step 1")
  expected: List<Text> = ["Cut x → y 3 references still 6", "Cut a → hub 1 reference 6 → 5"]
  expect steps_shown(first) == expected and steps_shown(second) == expected
}

test "after a fresh scan, a cut that's been made has nothing to do" {
  tab = open_showing(flower)
  for step in ["Cut b → c", "Cut x → y", "Cut a → hub"] { tab.click(step) }
  paste(tab, "hub a 5\na hub 8\nhub b 9\nc hub 1")
  expect steps_shown(tab)
    == ["Cut b → c Nothing to do at this point", "Cut a → hub 8 references 2 → 0"]
}

test "the list is copied as a checklist" {
  tab = open_showing(flower)
  for step in ["Cut b → c", "Cut x → y", "Merge e into hub"] { tab.click(step) }
  tab.click("Copy the work list")
  expect tab.copied() == """
    3 steps, cutting 5 references. The largest knot goes from 6 modules to 2.

    - [ ] Cut `b` → `c` (2 references, largest knot 6 → 3)
    - [ ] Cut `x` → `y` (3 references, largest knot still 3)
    - [ ] Merge `e` into `hub` (27 between them, largest knot 3 → 2)

    """
}

test "cuts that don't all fit on the list are refused together" {
  tab = open_showing(flower)
  almost_full = Document { ..document_of(flower), steps: List.filled(998, Step.cut("a", "x")) }
  save_elsewhere(tab, almost_full)
  tab.click(css(".untangle button"))
  expect tab.is_visible("Nothing was added, as the work list holds up to 1,000 steps.")
  expect figures_shown(tab)[4] == "6"
}

fn open_with_three_steps() -> BrowserTab {
  tab = open_showing(flower)
  for step in ["Cut b → c", "Cut x → y", "Merge e into hub"] { tab.click(step) }
  tab
}

test "before any paste, the dialog gives the number of steps that stay and that go" {
  set_time_limit(120s)
  tab = open_with_three_steps()
  for (text, kept, notice) in [
    (flower, 3, "The work list will keep 3 steps, and apply them to these counts."),
    (
      "b c\nx y\nhub",
      2,
      "The work list will keep 2 steps, and apply them to these counts. It will lose 1 step, for which a module is missing.",
    ),
    (
      "c b\ny",
      1,
      "The work list will keep 1 step, and apply it to these counts. It will lose 1 step, for which a module is missing.",
    ),
    ("p q", 0, "The work list will lose 1 step, for which a module is missing."),
    ("q r", 0, ""),
  ] {
    tab.click("Paste your own")
    tab.paste("References", text)
    expect tab.texts(css(".verdict p"))[1..].join("") == notice
    tab.click("Show the grid")
    expect steps_shown(tab).size == kept
  }
}

test "removing any module says how many steps went with it" {
  set_time_limit(120s)
  tab = open_with_three_steps()
  for name in order_shown(tab) {
    select_module(tab, name)
    tab.click("Remove this module")
    lost = if steps_shown(tab).size == 3 {
      " and its references"
    } else {
      ", its references and 1 step of the work list"
    }

    expect becomes_true(60s, () => tab.is_visible("Removed {name}{lost}. Undo brings them back."))
    tab.click("Undo")
  }
}

test "a cut tried on the example doesn't land on her code, but one tried on her code stays" {
  tab = open_tab("/")
  tab.click("Cut users → auth")
  tab.click("Paste your own")
  tab.paste("References", "auth -> users 8\nusers -> auth 2")
  expect tab.texts(css(".verdict p"))[1..]
    == ["The work list will lose 1 step, as it was tried on the example."]
  tab.click("Show the grid")
  expect figures_shown(tab) == ["2", "10", "1", "1", "2"] and steps_shown(tab) == []

  tab.click("Cut users → auth")
  paste(tab, "auth -> users 8\nusers -> auth 2")
  expect steps_shown(tab) == ["Cut users → auth 2 references 2 → 0"]
}

test "the checklist gives each name as Markdown code, and the page gives it bare" {
  (first, second, item) = each(
    ("pkg/__init__.py", "pkg/core.py", "- [ ] Cut `pkg/core.py` → `pkg/__init__.py`"),
    ("App", "List`1", "- [ ] Cut ``List`1`` → `App`"),
  )

  tab = open_tab("/")
  paste(tab, "{first} -> {second} 5\n{second} -> {first} 2")
  tab.click("Cut {second} → {first}")
  tab.click("Copy the work list")
  expect (tab.copied() else "").lines()[2..] == ["{item} (2 references, largest knot 2 → 0)"]
  expect steps_shown(tab) == ["Cut {second} → {first} 2 references 2 → 0"]
}
