import test_tabs { css }
import ../page_helpers {
  at, figures_shown, little_shop, merge, open_showing, order_shown, select_link, select_module,
  steps_shown, summary,
}

with test_tabs

test "any link can be cut, leaves a scar, and can be put back" {
  tab = open_showing(little_shop)
  select_link(tab, "orders", "cart")
  expect tab.is_visible("The largest knot would stay at 3.")
  select_link(tab, "pay", "cart")
  expect tab.is_visible("The largest knot would go from 3 to 2.")
  tab.click("Try cutting it")
  expect steps_shown(tab) == ["Cut pay → cart 4 references 3 → 2"]
  expect tab.is_visible("Step 1 of the work list cut 4 references here.")
  expect order_shown(tab) == ["log", "pay", "db", "cart", "orders", "web"]
  expect tab.texts(css(".scar{at("row", 1)}{at("column", 3)}")) == ["4"]

  tab.click("Put back")
  expect steps_shown(tab) == [] and tab.count(css(".scar")) == 0
  expect summary(tab) == "pay uses cart 4 times."
}

test "a merge that would make the knot worse says so first" {
  tab = open_showing(little_shop)
  select_module(tab, "web")
  tab.type("Merge into", "log")
  expect tab.is_visible("The largest knot would go from 3 to 5.")
  tab.press_in("Merge into", "enter")
  expect steps_shown(tab) == ["Merge web into log 0 between them 3 → 5"]
  expect tab.count(css(".change.worse")) == 1
  expect figures_shown(tab) == ["5", "64", "1", "1", "5"]
  expect tab.is_visible("The work list merges in web.")
  expect tab.texts(css(".row-names b")) == ["+1"]
}

test "a module can't be merged into itself, or into one that isn't there" {
  tab = open_showing(little_shop)
  select_module(tab, "web")
  for name in ["", "web", "lo"] {
    tab.type("Merge into", name)
    expect tab.is_disabled("Try merging")
  }

  tab.click(css("[role=option]", text: "log"))
  expect tab.is_enabled("Try merging")

  // A half-made choice doesn't carry over to another module.
  select_module(tab, "db")
  expect tab.value("Merge into") == ""
}

test "the forecast says when a step would remove the last knot, or make a first one" {
  tab = open_showing(little_shop)
  select_link(tab, "cart", "orders")
  expect tab.is_visible("There would be no knots left.")
  tab.click("Try cutting it")
  select_link(tab, "db", "log")
  expect tab.is_visible("There would still be no knots.")
  select_module(tab, "orders")
  tab.type("Merge into", "log")
  expect tab.is_visible("It would make a knot of 3.")
}

test "Put back brings back a link whose cut is on the list twice" {
  tab = open_showing("a b 5\nc b 3")
  select_link(tab, "a", "b")
  tab.click("Try cutting it")
  merge(tab, "c", "a")
  select_link(tab, "a", "b")
  for button in ["Try cutting it", "Remove step 2", "Put back"] { tab.click(button) }
  expect summary(tab) == "a uses b 5 times. This link isn't on any loop."
}

test "after an unknown name in Merge into, a click below it isn't lost" {
  tab = open_showing(little_shop)
  select_module(tab, "web")
  tab.type("Merge into", "0.5")
  expect tab.bounding_box("Try merging").y < tab.bounding_box("Merge into").y + 10.0
  tab.click("Remove this module")
  expect figures_shown(tab)[0] == "5"
}
