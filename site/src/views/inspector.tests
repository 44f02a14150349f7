import test_tabs { BrowserTab, css, wait }
import ../page_helpers {
  at, little_shop, open_showing, order_shown, select_link, select_module, summary,
}

with test_tabs

// The shade of each row's band, from the top.
fn bands(tab: BrowserTab) -> List<Text> {
  List.filled_by(order_shown(tab).size, row => {
    band = css(".band{at("row", row)}")
    if tab.count(band) == 0 { "" } else { tab.attribute(band, "data-shade") else "?" }
  })
}

test "selecting a module shades all that uses it, and nothing that it uses" {
  tab = open_showing(little_shop)
  select_module(tab, "db")
  expect order_shown(tab) == ["log", "db", "cart", "pay", "orders", "web"]
  expect bands(tab) == ["", "changed", "indirect", "indirect", "direct", "indirect"]
  expect summary(tab) == "A change to db could reach 4 other modules."
  expect tab.texts(css(".facts .badge")) == ["Layer 2"]
  expect tab.texts(css("[aria-label=Directly] button")) == ["orders"]
  expect tab.texts(css("[aria-label='Through others'] button")) == ["cart", "pay", "web"]
  expect tab.texts(css(".mark.faded")).sorted() == ["1", "6"]

  // The shading follows its modules: cart, db, log, orders, pay, web.
  tab.click("A to Z")
  expect bands(tab) == ["indirect", "changed", "", "direct", "indirect", "indirect"]
}

test "a name in the panel selects that module, and a second click on the grid lets go" {
  tab = open_showing(little_shop)
  select_module(tab, "cart")
  expect tab.texts(css(".facts .badge")) == ["Layer 3", "In a knot of 3"]
  tab.click(css(".chip", text: "web"))
  expect summary(tab) == "No other module uses web, so a change stays inside it."
  select_module(tab, "web")
  expect tab.count(css(".band")) == 0 and tab.is_visible("Look closer")
}

test "a link in a knot shows its shortest loop" {
  tab = open_showing(little_shop)
  select_link(tab, "pay", "cart")
  expect summary(tab) == "pay uses cart 4 times."
  expect tab.texts(css(".cycle")) == ["pay → cart → orders → pay"]
  expect tab.attribute(css(".loop polygon"), "points") == "3,3 2,3 2,2 4,2 4,4 3,4"
  expect tab.texts(css(".mark:not(.faded)")).sorted() == ["2", "4", "9"]

  select_link(tab, "db", "log")
  expect summary(tab) == "db uses log once. This link isn't on any loop."
  expect tab.count(css(".loop")) == 0
}

test "a suggestion's name shows its loop, without cutting it" {
  tab = open_showing(little_shop)
  tab.click(css(".cuts .about"))
  expect tab.texts(css(".cycle")) == ["cart → orders → cart"]
  expect tab.count(css(".step")) == 0
}

test "the arrow keys move among the cells, and stop at the edges" {
  tab = open_showing(little_shop)
  tab.focus(css("#matrix"))
  for key in ["down", "up", "left", "down"] { tab.press(key) }
  expect summary(tab) == "db uses log once. This link isn't on any loop."
  for _ in 0..9 { tab.press("right") }
  expect summary(tab) == "db doesn't use web."
}

test "a click on an empty cell selects the cell that's under the pointer" {
  tab = open_showing(little_shop)
  wait(1s)
  cell = tab.bounding_box(css(".cells")).width / 6.0
  tab.point_at(css(".cells"), cell * 3.9, cell * 1.1)
  tab.pointer_down()
  tab.pointer_up()
  expect summary(tab) == "db doesn't use pay."
}

test "the cursor, the crosshair and the diagonal are on the right cells" {
  tab = open_showing(little_shop)
  wait(1s)
  select_link(tab, "orders", "db")
  tab.hover("pay uses cart 4 times")
  expect tab.count(css(".cursor{at("row", 4)}{at("column", 1)}")) == 1
  expect tab.texts(css(".name.selected")) == ["db", "orders"]
  expect tab.texts(css(".name.pointed")) == ["cart", "pay"]
  expect tab.count(css(".across{at("row", 3)}, .down{at("column", 2)}")) == 2
  for place in 0..6 {
    expect tab.count(css(".diagonal{at("row", place)}{at("column", place)}")) == 1
  }
}

test "a long list of modules in reach says how many more there are" {
  tab = open_showing(List.filled_by(15, at => "user{at} core\n").join(""))
  select_module(tab, "core")
  expect tab.count(css(".chip")) == 12
  tab.click("Show 3 more")
  expect tab.count(css(".chip")) == 15
  list = tab.bounding_box(css(".chips"))
  expect tab.bounding_boxes(css(".chip")).all(chip => chip.y + chip.height <= list.y + list.height)
}
