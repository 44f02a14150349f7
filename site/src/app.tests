import test_tabs { open_tab }
import ./page_helpers { figures, order_shown, spans_shown }

with test_tabs

test "the first visit shows the shop in layers, with a box round each knot" {
  tab = open_tab("/")
  expect figures(tab) == ["25", "1,018", "7", "3", "9"]
  expect spans_shown(tab, ".box") == [(7, 3), (10, 9), (19, 2)]
  expect order_shown(tab)[7..10] == ["users", "sessions", "auth"]

  tab.click("A to Z")
  expect order_shown(tab)[..4] == ["admin", "api", "auth", "cart"]
  expect spans_shown(tab, ".box") == []
}
