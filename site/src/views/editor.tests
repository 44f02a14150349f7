import test_tabs { BrowserTab, css, open_tab }
import ../page_helpers { choose, figures_shown, grid_shown, little_shop, open_showing }

with test_tabs

test "text with a mistake can't be shown until it's mended" {
  tab = open_tab("/")
  tab.click("Paste your own")
  expect tab.is_disabled("Show the grid")
  tab.type("References", "a -> b 2\n\nb, a, lots")
  expect tab.texts(css(".verdict p")) == ["Line 3: “lots” isn't a whole number of references."]
  expect tab.is_disabled("Show the grid")
  tab.type("References", "a -> b 2\n\nb, a, 10")
  expect tab.has_text(css(".verdict"), "Found 2 modules and 12 references.")
  tab.click("Show the grid")
  expect grid_shown(tab) == ["a: . 2", "b: 10 ."]
}

test "only the first few mistakes are listed" {
  tab = open_tab("/")
  tab.click("Paste your own")
  tab.type("References", "a b c\n".repeat(6))
  expect tab.texts(css(".verdict p"))[3..]
    == ["Line 4: “c” isn't a whole number of references.", "And 2 more lines."]
}

test "closing the dialog asks before it loses any typing" {
  tab = open_showing(little_shop)
  choose(tab, "Edit as text")
  expect tab.value("References").starts_with("cart -> orders, 2\ndb -> log, 1\n")
  tab.click("Cancel")
  expect tab.count(css("dialog")) == 0

  choose(tab, "Edit as text")
  tab.type("References", "a b 1")
  tab.click("Cancel")
  tab.click("Keep editing")
  expect tab.value("References") == "a b 1"
  tab.click("Cancel")
  tab.click("Discard")
  expect tab.count(css("dialog")) == 0 and figures_shown(tab)[0] == "6"
}

test "a dropped file fills the field, unless it isn't text" {
  tab = open_tab("/")
  tab.add_file("deps.csv", "text/csv", ",a,b\r\na,,3\r\nb,,\r\n".bytes)
  tab.add_file("photo.png", "image/png", [0xff, 0xfe, 0x80])
  tab.click("Paste your own")
  tab.drop_files(css(".sides"), ["deps.csv"])
  tab.drop_files(css(".sides"), ["photo.png"])
  expect tab.is_visible("photo.png couldn't be read as UTF-8 text.")
  tab.click("Show the grid")
  expect grid_shown(tab) == ["b: . .", "a: 3 ."]
}

test "a file of over 5,000,000 bytes is refused without a question, and her text stays" {
  set_time_limit(120s)
  tab = open_tab("/")
  tab.add_file("big.csv", "text/csv", "a".repeat(5_000_001).bytes)
  tab.click("Paste your own")
  tab.type("References", "x y 4")
  tab.drop_files(css(".sides"), ["big.csv"])
  expect tab.is_visible("big.csv is too large to be a list of references.")
  expect tab.count(css("dialog")) == 1 and tab.value("References") == "x y 4"
}

test "pasting on the page opens the dialog, but pasting in a field doesn't" {
  tab = open_showing(little_shop)
  tab.paste("Module", "billing")
  expect tab.count(css("dialog")) == 0
  tab.paste(css("#matrix"), "a b 2")
  expect tab.value("References") == "a b 2"
}

test "on a phone, the dialog's buttons are in view" {
  tab = open_tab("/")
  tab.resize(390, 800)
  tab.click("Paste your own")
  button = tab.bounding_box("Show the grid")
  expect button.y + button.height < 780.0
}

test "a dropped file doesn't replace what was typed without asking" {
  tab = open_tab("/")
  tab.add_file("deps.csv", "text/csv", "x,y,1".bytes)
  tab.click("Paste your own")
  tab.type("References", "a b 1\nb c 2")
  tab.drop_files(css(".sides"), ["deps.csv"])
  expect tab.value("References") == "a b 1\nb c 2"
  tab.click("Discard")
  expect tab.value("References") == "x,y,1"
}

type Exit = cancel | escape | drop_file | open_file | reload | close_tab

test "every way to lose the dialog's text asks first, just when something was typed" {
  set_time_limit(120s)
  (exit, has_typed) = (Exit.all[each(0..Exit.all.size)], each(false, true))
  tab = open_showing(little_shop)
  tab.add_file("deps.csv", "text/csv", "x,y,1".bytes)
  choose(tab, "Edit as text")
  if has_typed { tab.type("References", "a b 1") }
  match exit {
    :cancel => tab.click("Cancel")
    :escape => tab.press("escape")
    :drop_file => tab.drop_files(css(".sides"), ["deps.csv"])
    :open_file => tab.type(css("input[type=file]"), "deps.csv")
    :reload => tab.reload()
    :close_tab => tab.close()
  }

  if exit is :reload | :close_tab {
    // A closed tab can't be asked, but another in the same browser can.
    expect open_tab("/").browser_messages().has("Leave site?") == has_typed
    return
  }

  expect tab.is_visible("Discard what you've entered?") == has_typed
  if not has_typed { return }
  tab.click("Keep editing")
  expect tab.value("References") == "a b 1"
}

fn warning_for(tab: BrowserTab, references: Str) -> List<Text> {
  tab.type("References", references)
  tab.texts(css(".misread p, .misread li"))
}

test "the dialog warns of a name that may come from a misread line, and lets her go on" {
  tab = open_tab("/")
  tab.click("Paste your own")
  expect warning_for(tab, "a -> b 3 # note\nb -> a 1") == [
    "A line may have been misread: 1 name has a space or ends in a hyphen.",
    "“b 3 # note” on line 1",
  ]
  tab.click("Show the grid")
  expect figures_shown(tab)[0] == "3"

  tab.click("Paste your own")
  expect warning_for(tab, "a-->b\nb --> a 1") == [
    "A line may have been misread: 2 names have a space or end in a hyphen.",
    "“a-” on line 1",
    "“b -” on line 2",
  ]
  expect warning_for(tab, "my-app -> b 3\nb a 1") == []
  expect warning_for(tab, ",a,b,Grand Total\na,,3,3\nb,1,,1\nGrand Total,1,3,4") == [
    "A line may have been misread: 1 name has a space or ends in a hyphen.",
    "“Grand Total” on line 1",
  ]
}

test "the dialog counts every odd name, and shows the first five" {
  tab = open_showing(little_shop)
  tab.click("Paste your own")
  five = "# Grand Total\nz z, y-\n\nplain, z z\nx x, w-\ny-, v v"
  listed: List<Text> = [
    "“z z” on line 2", "“y-” on line 2", "“x x” on line 5", "“w-” on line 5", "“v v” on line 6",
  ]
  expect warning_for(tab, five)
    == ["A line may have been misread: 5 names have a space or end in a hyphen."] + listed
  expect warning_for(tab, "{five}\na a, b-")
    == [
      "A line may have been misread: 7 names have a space or end in a hyphen. Here are the first 5.",
    ] + listed
  expect tab.is_enabled("Show the grid")
}

test "a knot that's pasted in another tool's format isn't lost without a warning" {
  tab = open_showing(little_shop)
  tab.click("Paste your own")
  for line in ["a -> b 3 # note", "a --> b", "a-->b", "3 a -> b", "a -> b [weight=3]"] {
    expect warning_for(tab, "b -> a 1\n{line}").last()?.ends_with(" on line 2") == true
  }
}
