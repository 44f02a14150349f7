import test_tabs { css, open_tab }
import ../page_helpers { choose, little_shop, open_showing, summary }

with test_tabs

test "the table begins with the module whose change reaches furthest" {
  tab = open_showing(little_shop)
  tab.click(css("[role=tab]", text: "Modules"))
  expect tab.texts(css("tbody tr:has(button)")) == [
    "log 1 0 2 5",
    "db 2 1 1 4",
    "cart 3 3 1 3 3",
    "pay 3 3 2 1 3",
    "orders 3 3 3 1 3",
    "web 4 1 0 0",
  ]

  tab.click(css("td button", text: "pay"))
  expect summary(tab) == "A change to pay could reach 3 other modules."
  tab.click("Cut cart → orders")
  expect tab.texts(css("tbody tr:has(button)")).has("pay 2 2 1 1")
}

test "a module can be found by a part of its name" {
  tab = open_showing(little_shop)
  tab.type("Find a module", "ORD")
  tab.press("enter")
  expect tab.texts(css(".inspector h2")) == ["orders"] and tab.value("Find a module") == ""
}

test "zooming in makes the cells larger, and doesn't outlast a large codebase" {
  tab = open_tab("/")
  fitted = tab.bounding_box(css(".cells")).width
  tab.click("Zoom in")
  expect tab.bounding_box(css(".cells")).width > fitted * 1.9
  expect tab.overflows_horizontally(css(".viewport"))
  choose(tab, "Example: A small blog")
  expect not tab.overflows_horizontally(css(".viewport"))
}
