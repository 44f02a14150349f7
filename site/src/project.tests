import json
import test_tabs { BrowserTab, css, open_blank_tab, open_tab }
import ./page_helpers {
  choose, figures_shown, little_shop, order_shown, paste, select_link, select_module, steps_shown,
}
import ./rules/reading

with test_tabs

fn shop_with(steps: [Step]) -> Document {
  Document { recorded: reading.read(little_shop).codebase, steps }
}

fn open_on(save: Str) -> BrowserTab {
  tab = open_blank_tab()
  tab.store(:local, "tangle", save)
  tab.visit("/")
  tab
}

// A tab that's frozen, or in the back/forward cache, doesn't hear what another one saves.
fn save_unheard(tab: BrowserTab, document: Document) {
  tab.store(:local, "tangle", json.encode(document), is_heard: false)
}

fn saved_in(tab: BrowserTab) -> Document {
  json.try_decode<Document>(tab.stored(:local, "tangle") else "") else panic("there's no save")
}

test "Undo doesn't erase a save that this tab missed" {
  tab = open_on(json.encode(shop_with([])))
  tab.click("Cut cart → orders")
  newer = Document { recorded: reading.read("x y 4").codebase }
  tab.hide()
  save_unheard(tab, newer)
  tab.show()
  tab.click("Undo")
  expect saved_in(tab) == newer
  expect tab.is_visible("Nothing was changed, as another tab has saved since. Here's its work.")
  expect tab.is_disabled("Undo") and figures_shown(tab)[..2] == ["2", "4"]
}

test "a tab that missed a save doesn't remove the wrong step" {
  tab = open_on(json.encode(shop_with([
    :cut("web", "cart"), :cut("db", "log"), :cut("pay", "log"),
  ])))
  save_unheard(tab, shop_with([:cut("db", "log"), :cut("pay", "log")]))
  tab.click("Remove step 2")
  expect saved_in(tab).steps.has(:cut("pay", "log"))
}

// Every control that saves.
type Control =
  | undo
  | redo
  | remove_step
  | put_back
  | move_step
  | clear_steps
  | cut
  | merge
  | record_link
  | record_module
  | save_count
  | remove_module
  | paste
  | start_over

fn use(tab: BrowserTab, control: Control) {
  match control {
    :undo => tab.click("Undo")
    :redo => tab.click("Redo")
    :remove_step => tab.click("Remove step 1")
    :put_back => tab.click("Put back")
    :move_step => {
      tab.focus("Move Cut db → log")
      for key in ["space", "down", "space"] { tab.press(key) }
    }
    :clear_steps => tab.click("Clear the work list")
    :cut => tab.click("Cut cart → orders")
    :merge => tab.click("Merge cart into orders")
    :record_link | :record_module => {
      tab.click("Clear the selection")
      tab.type("Module", "web")
      if control is :record_link { tab.type("uses", "db") }
      tab.click("Record")
    }
    :save_count => {
      select_link(tab, "orders", "pay")
      tab.type("Recorded count", "8")
      tab.click("Save")
    }
    :remove_module => {
      select_module(tab, "log")
      tab.click("Remove this module")
    }
    :paste => paste(tab, "a b 1")
    :start_over => choose(tab, "Start from nothing")
  }
}

test "no control loses what another tab saved unheard" {
  set_time_limit(120s)
  control = Control.all[each(0..Control.all.size)]
  tab = open_on(json.encode(shop_with([:cut("db", "log")])))

  // This leaves something for Put back, Undo and Redo to do.
  select_link(tab, "pay", "log")
  for button in ["Try cutting it", "Cut cart → orders", "Undo"] { tab.click(button) }

  var newer = saved_in(tab)
  newer.steps.insert(0, :cut("web", "cart"))
  newer.set_count("web", "web", 3)
  save_unheard(tab, newer)
  use(tab, control)

  // These two are asked to replace everything, so it's enough that Undo brings it back.
  if control is :paste | :start_over { tab.click("Undo") }
  kept = saved_in(tab)
  expect kept.steps.has(:cut("web", "cart")) and kept.recorded.count("web", "web") == 3
}

test "a save with an enormous count is reported, and doesn't break the page" {
  tab = open_on(`{"recorded":{"names":["a","b"],"counts":[[0,900000000000000],[1,0]]},"steps":[]}`)
  expect tab.is_visible("What this browser had saved couldn't be read.")
}

test "leaving asks first, just while there's a change that couldn't be saved" {
  (is_full, is_freed) = each((false, false), (true, false), (true, true))
  tab = open_on(json.encode(shop_with([])))
  tab.set_storage_full(is_full)
  tab.click("Cut cart → orders")
  if is_freed {
    tab.set_storage_full(false)
    tab.click("Clear the work list")
  }

  tab.reload()
  expect tab.browser_messages().has("Leave site?") == (is_full and not is_freed)
}

test "an example or an empty grid doesn't replace her work until she agrees" {
  tab = open_tab("/")
  paste(tab, "a -> b 3\nb -> a 1")
  tab.click("Cut b → a")
  choose(tab, "Example: A small blog")
  expect tab.has_text(css("dialog"), "2 modules and 1 step would go.")
  tab.click("Keep my work")
  tab.reload()
  expect order_shown(tab) == ["b", "a"] and steps_shown(tab) == ["Cut b → a 1 reference 2 → 0"]

  choose(tab, "Start from nothing")
  tab.click("Replace it")
  expect order_shown(tab) == [] and steps_shown(tab) == []
  tab.click("Undo")
  expect order_shown(tab) == ["b", "a"] and steps_shown(tab) == ["Cut b → a 1 reference 2 → 0"]
}

test "an example is replaced without asking, until one of its counts is changed" {
  tab = open_tab("/")
  tab.click("Cut users → auth")
  choose(tab, "Example: A small blog")
  expect tab.count(css("dialog")) == 0 and figures_shown(tab)[..2] == ["5", "51"]

  tab.type("Module", "pages")
  tab.type("uses", "db")
  tab.click("Record")
  choose(tab, "Start from nothing")
  expect tab.has_text(css("dialog"), "5 modules and 0 steps would go.")
}
