import json
import test_tabs { BrowserTab, css, open_blank_tab }
import ./page_helpers { little_shop, steps_shown }
import ./rules/reading

with test_tabs

fn shop_with(steps: [Step]) -> Document {
  Document { recorded: reading.read(little_shop).codebase, steps }
}

fn open_on(save: Str) -> BrowserTab {
  tab = open_blank_tab()
  tab.store(:local, "tangle", save)
  tab.visit("/")
  tab
}

// A tab that's frozen, or in the back/forward cache, doesn't hear what another one saves.
fn save_unheard(tab: BrowserTab, document: Document) {
  tab.store(:local, "tangle", json.encode(document), is_heard: false)
}

fn saved_in(tab: BrowserTab) -> Document {
  json.try_decode<Document>(tab.stored(:local, "tangle") else "") else panic("there's no save")
}

test "Undo doesn't erase a save that this tab missed" {
  tab = open_on(json.encode(shop_with([])))
  tab.click("Cut cart → orders")
  newer = Document { recorded: reading.read("x y 4").codebase }
  tab.hide()
  save_unheard(tab, newer)
  tab.show()
  tab.click("Undo")
  expect saved_in(tab) == newer
}

test "a tab that missed a save doesn't remove the wrong step" {
  tab = open_on(json.encode(shop_with([
    :cut("web", "cart"), :cut("db", "log"), :cut("pay", "log"),
  ])))
  save_unheard(tab, shop_with([:cut("db", "log"), :cut("pay", "log")]))
  tab.click("Remove step 2")
  expect saved_in(tab).steps.has(:cut("pay", "log"))
}
