import test_tabs { BrowserTab, css, open_tab, wait }
import ../page_helpers {
  at, choose, figures_shown, grid_shown, little_shop, open_folded, open_showing, paste,
  save_count_elsewhere, saved_text, select_link, select_module, steps_shown, summary, tiny_shop,
}

with test_tabs

fn record(tab: BrowserTab, from: Str, to: Str, count: Str) {
  tab.type("Module", from)
  tab.type("uses", to)
  tab.type("times", count)
  tab.click("Record")
}

test "a codebase can be typed in from nothing" {
  tab = open_tab("/")
  choose(tab, "Start from nothing")
  record(tab, "ui", "core", "12")
  expect tab.is_visible("ui uses core 12 times.") and tab.is_focused("Module")
  record(tab, " core ", "ui", "")
  record(tab, "docs", "", "")
  expect grid_shown(tab) == ["core: . 1 .", "ui: 12 . .", "docs: . . ."]

  tab.type("Module", "ui")
  tab.type("uses", "core")
  expect tab.is_visible("This replaces the count of 12.")
  record(tab, "ui", "core", "3")
  expect figures_shown(tab) == ["3", "4", "1", "1", "2"]
}

test "a link with a mistake adds nothing, and stays in the form" {
  tab = open_showing(little_shop)
  record(tab, "new", "", "4")
  expect tab.is_visible("A module's name is missing.")
  record(tab, "new", "db", "4.5")
  expect tab.is_visible("“4.5” isn't a whole number of references.")
  expect figures_shown(tab)[..2] == ["6", "64"]

  select_module(tab, "db")
  tab.click("Clear the selection")
  expect tab.value("Module") == "new" and tab.value("times") == "4.5"
}

test "a folded folder's name can't be recorded as a module" {
  tab = open_folded("ui/page core/cart 5\ncore/cart ui/icons 2")
  before = saved_text(tab)
  record(tab, "ui/", "db", "")
  expect tab.texts(css(".link-form .problem"))
    == ["“ui/” is a folder, and only a module can have a count."]
  expect saved_text(tab) == before
}

test "digits typed on the grid become the selected cell's count" {
  tab = open_showing(little_shop)
  select_link(tab, "web", "cart")
  for key in ["left", "4", "2", "enter"] { tab.press(key) }
  expect grid_shown(tab).last() == "web: . 42 5 . . ."
  expect tab.is_focused(css("#matrix"))

  for key in ["right", "delete", "enter"] { tab.press(key) }
  expect summary(tab) == "web doesn't use cart."
  tab.click("Undo")
  expect tab.value("Recorded count") == "5"
}

test "a count that's wrong or abandoned changes nothing" {
  tab = open_showing(little_shop)
  select_link(tab, "web", "cart")
  tab.type("Recorded count", "-2")
  tab.click("Save")
  expect tab.is_visible("“-2” isn't a whole number of references.")
  tab.type("Recorded count", "77")
  select_link(tab, "db", "log")
  expect tab.value("Recorded count") == "1" and tab.is_disabled("Save")
  expect figures_shown(tab)[1] == "64"
}

test "a cut link keeps its recorded count, and a merged one can't be typed over" {
  tab = open_showing(little_shop)
  select_link(tab, "cart", "orders")
  tab.click("Try cutting it")
  expect tab.value("Recorded count") == "2"
  tab.click("Put back")
  tab.click("Merge cart into orders")
  select_link(tab, "web", "orders")
  expect tab.count(css("#count")) == 0 and tab.has_text(css(".inspector"), "adds up merged modules")
}

test "removing a module takes its references and its steps" {
  tab = open_showing(little_shop)
  tab.click("Cut cart → orders")
  select_module(tab, "cart")
  tab.click("Remove this module")
  expect figures_shown(tab)[..2] == ["5", "46"] and steps_shown(tab) == []
  tab.click("Undo")
  expect figures_shown(tab)[..2] == ["6", "62"] and steps_shown(tab).size == 1
}

test "a name that was copied with a no-break space is the same name in every field" {
  tab = open_showing(little_shop)
  tab.type("Module", "web\u{a0}")
  tab.type("uses", "\u{a0}cart")
  expect tab.is_visible("This replaces the count of 5.")
  tab.type("uses", "\u{a0}")
  tab.click("Record")
  expect tab.is_visible("web is a module.")

  tab.type("Find a module", "pay\u{a0}")
  tab.press("enter")
  tab.type("Merge into", "cart\u{a0}")
  expect tab.is_enabled("Try merging")
}

test "a count on the diagonal can be read and typed over with the keyboard" {
  tab = open_showing("a a 1234\nb a 1")
  tab.focus(css("#matrix"))
  tab.press("down")
  expect tab.has_text(css(".inspector"), "a uses itself 1,234 times.")
  for key in ["7", "enter"] { tab.press(key) }
  expect grid_shown(tab) == ["a: 7 .", "b: 1 ."]
}

test "in every cell, the keyboard can read what the tooltip says, and type a new count" {
  set_time_limit(120s)
  (row, column) = (each(0..2), each(0..2))
  tab = open_showing("a a 1001\na b 1002\nb a 1003\nb b 1004")
  tab.click("A to Z")
  tab.focus(css("#matrix"))

  // The first arrow selects the top corner.
  for _ in 0..=row { tab.press("down") }
  for _ in 0..column { tab.press("right") }
  cell = css(".mark{at("row", row)}{at("column", column)}")
  expect tab.has_text(
    css(".inspector"),
    tab.attribute(cell, "data-tip") else panic("there's no tooltip"),
  )

  for key in ["7", "enter"] { tab.press(key) }
  expect tab.texts(cell) == ["7"] and tab.count(css(".mark", text: "1k")) == 3
}

fn divider(after: Str) -> Text { css("[role=separator][aria-label={after}]") }

// A pane that has collapsed is left out.
fn pane_widths(tab: BrowserTab) -> List<F64> {
  tab.bounding_boxes(css("main > div > :not([role=separator])")).map(box => box.width)
}

fn open_wide() -> BrowserTab {
  tab = open_showing("a -> b 3\nb -> a 1")
  tab.resize(1400, 900)
  wait(1s)
  tab
}

test "typing a count reopens the right-hand pane, and selecting doesn't" {
  tab = open_wide()
  tab.press_in(divider("Grid"), "enter")
  select_link(tab, "a", "b")
  expect pane_widths(tab) == [330.0, 1068.0]
  for key in ["7", "5"] { tab.press(key) }
  expect pane_widths(tab) == [330.0, 738.0, 330.0] and tab.value("Recorded count") == "75"
  tab.press("enter")
  expect summary(tab) == "a uses b 75 times." and figures_shown(tab)[1] == "76"
}

// The left-hand pane is shut, as it came, or so wide that the grid has no room to spare.
test "however the panes stand, every key that begins a count leaves its field in view" {
  set_time_limit(120s)
  (left_key, width) = (each("home", "", "end"), each(1200, 1600))
  tab = open_wide()
  tab.resize(width, 900)
  for (keys, count) in [
    ("7", "7"), ("delete 4", "4"), ("backspace 9", "9"), ("enter end 2", "92"),
  ] {
    tab.press_in(divider("Grid"), "end")
    if not left_key.is_empty() { tab.press_in(divider("Knots"), left_key) }
    tab.press_in(css("#matrix"), "up")
    expect not tab.is_visible("Recorded count")

    for key in keys.words() { tab.press(key) }
    expect tab.is_focused("Recorded count") and tab.value("Recorded count") == count
    field = tab.bounding_box("Recorded count")
    expect field.x + field.width < F64(width) and not tab.overflows_horizontally(css("main > div"))
    tab.press("enter")
    expect tab.has_text(css(".inspector"), " {count} times.")
  }
}

test "typing moves no pane if the right-hand one is open, or if no cell is selected" {
  tab = open_wide()
  tab.press_in(divider("Grid"), "left")
  resized = pane_widths(tab)
  select_link(tab, "a", "b")
  for key in ["7", "enter", "escape"] { tab.press(key) }
  expect pane_widths(tab) == resized and figures_shown(tab)[1] == "8"

  tab.press_in(divider("Grid"), "end")
  tab.press_in(css("#matrix"), "7")
  expect pane_widths(tab) == [330.0, 1068.0]
}

// What the field holds, and whether it can be saved.
fn count_shown(tab: BrowserTab) -> (Text, Bool) {
  (tab.value("Recorded count"), tab.is_enabled("Save"))
}

test "a count that was typed and not saved goes when the grid is replaced" {
  tab = open_showing(tiny_shop)
  select_link(tab, "orders", "db")
  tab.press("8")
  expect count_shown(tab) == ("8", true)
  paste(tab, tiny_shop.replace("30", "44"))
  expect count_shown(tab) == ("44", false) and summary(tab).starts_with("orders uses db 44 times.")
}

test "a digit typed on a merged cell doesn't turn up once the merge is undone" {
  tab = open_showing(tiny_shop)
  tab.click("Merge cart into orders")
  select_link(tab, "orders", "db")
  tab.press("8")
  tab.click("Undo")
  expect count_shown(tab) == ("30", false)
}

// What can happen while a count is typed over the 30 of orders → db, and what's recorded afterward
// if that drops it.
table Interruption   | recorded: Int? {
  same_paste         | 30
  edit_as_text       | 30
  example            | 42
  undo               | 30
  redo               | 30
  other_tab          | 44
  other_tab_and_back | 30
  other_tab_unheard  | 44
  other_link         | none
  cut                | none
  pin                | none
  canceled_paste     | none
}

fn interrupt(tab: BrowserTab, interruption: Interruption) {
  match interruption {
    :same_paste => paste(tab, tiny_shop)
    :edit_as_text => {
      choose(tab, "Edit as text")
      tab.click("Show the grid")
    }
    :example => {
      choose(tab, "Example: A web shop")
      tab.click("Replace it")
    }
    :undo => tab.click("Undo")
    :redo => tab.click("Redo")
    :other_tab => save_count_elsewhere(tab, "orders", "db", 44)
    :other_tab_and_back => for count in [44, 30] {
      save_count_elsewhere(tab, "orders", "db", Size(count))
    }
    :other_tab_unheard => {
      save_count_elsewhere(tab, "orders", "db", 44, is_heard: false)
      tab.click("Try cutting it")
    }
    :other_link => save_count_elsewhere(tab, "web", "cart", 99)
    :cut => tab.click("Try cutting it")
    :pin => tab.click("Pin")
    :canceled_paste => {
      tab.click("Paste your own")
      tab.click("Cancel")
    }
  }
}

test "a typed count, and any complaint about it, goes just when what it was typed over does" {
  set_time_limit(180s)
  interruption = Interruption.all[each(0..Interruption.all.size)]
  tab = open_showing(tiny_shop)

  // This leaves something for Undo and Redo to do.
  select_link(tab, "web", "cart")
  for button in ["Pin", "Try cutting it", "Undo"] { tab.click(button) }
  select_link(tab, "orders", "db")
  tab.type("Recorded count", "-8")
  tab.click("Save")
  interrupt(tab, interruption)
  expect count_shown(tab)
    == if interruption.recorded is some(count) { ("{count}", false) } else { ("-8", true) }
  expect tab.count(css(".problem")) == Int(interruption.recorded is none)
}

// Each of these hides the field of the selected cell, and is then taken back without Undo.
test "a key that begins a count does nothing while the cell has no field" {
  set_time_limit(180s)
  (hiding, showing) = each(
    ("Merge cart into orders", "Remove step 1"),
    ("Merge pay into db/x", "Remove step 1"),
    ("Merge db/x into bank", "Remove step 1"),
    ("Fold all", "Open all"),
  )
  tab = open_showing("""
    cart orders 2
    orders cart 7
    orders orders 9
    orders db/x 30
    db/x pay 2
    pay db/x 2
    db/x bank 1
    bank db/x 1
    bank bank 99
    """)
  select_link(tab, "orders", "db/x")
  tab.click(hiding)
  expect tab.count(css("#count")) == 0
  for key in ["delete", "8"] { tab.press_in(css("#matrix"), key) }
  expect tab.is_focused(css("#matrix"))
  tab.click(showing)
  expect count_shown(tab) == ("30", false)
}

test "a digit on a merged cell doesn't reopen the right-hand pane" {
  tab = open_wide()
  tab.click("Merge b into a")
  tab.press_in(divider("Grid"), "end")
  for key in ["down", "8"] { tab.press_in(css("#matrix"), key) }
  expect pane_widths(tab) == [330.0, 1068.0]
}
