import test_tabs { BrowserTab, css, open_tab }
import ./page_helpers {
  choose, cuts_shown, document_of, figures_shown, little_shop, merge, open_on, open_on_text,
  open_showing, order_shown, paste, pins_shown, press_on, save_count_elsewhere, save_elsewhere,
  save_unheard, saved_in, select_link, select_module, steps_shown, tiny_shop,
}
import ./rules/reading
import ./rules/writing

with test_tabs

const stop_notice = "Nothing was changed, as another tab has saved since. Here's its work."

fn shop_with(steps: [Step]) -> Document {
  Document { recorded: reading.read(little_shop).codebase, steps }
}

test "Undo takes back the last 100 changes, and no more" {
  set_time_limit(180s)
  tab = open_tab("/")
  paste(tab, "a b 1")
  select_link(tab, "a", "b")
  for count in 2..=102 {
    tab.type("Recorded count", "{count}")
    tab.click("Save")
  }

  for _ in 0..100 {
    expect tab.is_enabled("Undo")
    tab.click("Undo")
  }

  expect tab.is_disabled("Undo") and figures_shown(tab)[1] == "2"
}

test "Undo doesn't erase a save that this tab missed" {
  tab = open_on(shop_with([]))
  tab.click("Cut cart → orders")
  newer = document_of("x y 4")
  tab.hide()
  save_unheard(tab, newer)
  tab.show()
  tab.click("Undo")
  expect saved_in(tab) == newer
  expect tab.is_visible(stop_notice)
  expect tab.is_disabled("Undo") and figures_shown(tab)[..2] == ["2", "4"]
}

test "a tab that missed a save doesn't remove the wrong step" {
  tab = open_on(shop_with([:cut("web", "cart"), :cut("db", "log"), :cut("pay", "log")]))
  save_unheard(tab, shop_with([:cut("db", "log"), :cut("pay", "log")]))
  tab.click("Remove step 2")
  expect saved_in(tab).steps.has(:cut("pay", "log"))
}

test "a cut, a count or a removal goes ahead on a save that this tab missed" {
  (control, modules, references) =
    each((Control.cut, 5, 149), (Control.save_count, 5, 129), (Control.remove_module, 4, 121))
  tab = open_tab("/")
  paste(tab, tiny_shop)
  save_count_elsewhere(tab, "web", "cart", 99, is_heard: false)
  use(tab, control)
  expect figures_shown(tab)[..2] == ["{modules}", "{references}"]
    and not tab.is_visible(stop_notice)
}

test "Clear stops once for a save that this tab missed" {
  tab = open_tab("/")
  paste(tab, tiny_shop)
  tab.click("Cut cart → orders")
  save_count_elsewhere(tab, "web", "cart", 99, is_heard: false)
  tab.click("Clear the work list")
  expect steps_shown(tab).size == 1 and figures_shown(tab)[1] == "149"
  expect tab.is_visible(stop_notice)
  tab.click("Clear the work list")
  expect steps_shown(tab) == [] and figures_shown(tab)[1] == "151"
}

// Each control that saves, and whether it stops for a missed save that's about other links.
table Control   | stops: Bool {
  undo          | true
  redo          | true
  remove_step   | true
  put_back      | true
  move_step     | true
  clear_steps   | true
  cut           | false
  merge         | false
  pin           | true
  record_link   | false
  record_module | false
  save_count    | false
  remove_module | false
  paste         | false
  start_over    | false
}

fn use(tab: BrowserTab, control: Control) {
  match control {
    :undo => tab.click("Undo")
    :redo => tab.click("Redo")
    :remove_step => tab.click("Remove step 1")
    :put_back => tab.click("Put back")
    :move_step => {
      tab.focus("Move Cut db → log")
      for key in ["space", "down", "space"] { tab.press(key) }
    }
    :clear_steps => tab.click("Clear the work list")
    :cut => tab.click("Cut cart → orders")
    :merge => tab.click("Merge cart into orders")
    :pin => {
      select_link(tab, "orders", "pay")
      tab.click("Pin")
    }
    :record_link | :record_module => {
      tab.click("Clear the selection")
      tab.type("Module", "web")
      if control is :record_link { tab.type("uses", "db") }
      tab.click("Record")
    }
    :save_count => {
      select_link(tab, "orders", "db")
      tab.type("Recorded count", "8")
      tab.click("Save")
    }
    :remove_module => {
      select_module(tab, "db")
      tab.click("Remove this module")
    }
    :paste => paste(tab, "a b 1")
    :start_over => {
      choose(tab, "Start from nothing")
      tab.click("Replace it")
    }
  }
}

test "no control loses what another tab saved unheard" {
  set_time_limit(120s)
  control = Control.all[each(0..Control.all.size)]
  tab = open_on(shop_with([:cut("db", "log")]))

  // This leaves something for Put back, Undo and Redo to do.
  select_link(tab, "pay", "log")
  for button in ["Try cutting it", "Cut cart → orders", "Undo"] { tab.click(button) }

  var newer = saved_in(tab)
  newer.steps.insert(0, :cut("web", "cart"))
  newer.set_count("web", "web", 3)
  save_unheard(tab, newer)
  use(tab, control)
  expect tab.is_visible(stop_notice) == control.stops
  if control.stops { expect saved_in(tab) == newer }

  // These two are asked to replace everything, so it's enough that Undo brings it back.
  if control is :paste | :start_over { tab.click("Undo") }
  kept = saved_in(tab)
  expect kept.steps.has(:cut("web", "cart")) and kept.recorded.count("web", "web") == 3
}

test "a save with an enormous count is reported, and doesn't break the page" {
  tab = open_on_text(
    `{"recorded":{"names":["a","b"],"counts":[[0,900000000000000],[1,0]]},"steps":[]}`
  )
  expect tab.is_visible("What this browser had saved couldn't be read.")
}

test "leaving asks first, just while there's a change that couldn't be saved" {
  (is_full, is_freed) = each((false, false), (true, false), (true, true))
  tab = open_on(shop_with([]))
  tab.set_storage_full(is_full)
  tab.click("Cut cart → orders")
  if is_freed {
    tab.set_storage_full(false)
    tab.click("Clear the work list")
  }

  tab.reload()
  expect tab.browser_messages().has("Leave site?") == (is_full and not is_freed)
}

test "an example or an empty grid doesn't replace her work until she agrees" {
  tab = open_tab("/")
  paste(tab, "a -> b 3\nb -> a 1")
  tab.click("Cut b → a")
  choose(tab, "Example: A small blog")
  expect tab.has_text(css("dialog"), "2 modules and 1 step would go.")
  tab.click("Keep my work")
  tab.reload()
  expect order_shown(tab) == ["b", "a"] and steps_shown(tab) == ["Cut b → a 1 reference 2 → 0"]

  choose(tab, "Start from nothing")
  tab.click("Replace it")
  expect order_shown(tab) == [] and steps_shown(tab) == []
  tab.click("Undo")
  expect order_shown(tab) == ["b", "a"] and steps_shown(tab) == ["Cut b → a 1 reference 2 → 0"]
}

test "an example is replaced without asking, until one of its counts is changed" {
  tab = open_tab("/")
  tab.click("Cut users → auth")
  choose(tab, "Example: A small blog")
  expect tab.count(css("dialog")) == 0 and figures_shown(tab)[..2] == ["5", "51"]

  tab.type("Module", "pages")
  tab.type("uses", "db")
  tab.click("Record")
  choose(tab, "Start from nothing")
  expect tab.has_text(css("dialog"), "5 modules and 0 steps would go.")
}

// What a save may hold, with what she has to be asked before it goes.
table Held           | question: Str {
  nothing            | ""
  example            | ""
  example_with_steps | ""
  example_reordered  | ""
  changed_count      | "5 modules and 0 steps would go."
  added_module       | "6 modules and 0 steps would go."
  removed_module     | "4 modules and 0 steps would go."
  own_with_merge     | "6 modules and 2 steps would go."
}

fn document_holding(held: Held) -> Document {
  var document = Document { recorded: Example.blog.codebase() }
  match held {
    :nothing => return Document {}
    :example => return document
    :example_with_steps => document.steps = [:cut("users", "posts"), :merge("pages", "db")]
    :example_reordered => document.recorded =
      reading.read(writing.as_list(document.recorded).lines().reversed().join("\n")).codebase
    :changed_count => document.set_count("users", "posts", 2) catch _ { panic("it's full") }
    :added_module => document.set_count("feeds", "feeds", 0) catch _ { panic("it's full") }
    :removed_module => document.remove_module("pages")
    :own_with_merge => return shop_with([:cut("db", "log"), :merge("cart", "orders")])
  }

  document
}

// When another tab saves, and whether this one hears of it.
type Arrival = heard | unheard | heard_while_asking | unheard_while_asking

test "a fresh start asks first just when the latest save is her own work, and says what would go" {
  set_time_limit(120s)
  arrival = Arrival.all[each(0..Arrival.all.size)]
  (item, fresh) =
    each(("Start from nothing", Codebase()), ("Example: A web shop", Example.shop.codebase()))

  tab = open_on(Document {})
  for held in Held.all {
    latest = document_holding(held)

    // Until then, this tab has a save that would get the opposite treatment.
    is_asking = arrival is :heard_while_asking | :unheard_while_asking
    earlier = if is_asking or held.question.is_empty() { shop_with([]) } else { Document {} }
    for answer in ["Keep my work", "Replace it"] {
      save_elsewhere(tab, earlier)
      if is_asking { choose(tab, item) }
      is_heard = arrival is :heard | :heard_while_asking
      save_elsewhere(tab, latest, is_heard: is_heard)
      if is_asking { tab.click("Replace it") } else { choose(tab, item) }

      expect tab.count(css("dialog")) == Int(not held.question.is_empty())
      if not held.question.is_empty() {
        expect tab.has_text(css("dialog"), held.question)
        tab.click(answer)
      }

      if held.question.is_empty() or answer == "Replace it" {
        expect saved_in(tab) == Document { recorded: fresh }
        if latest != saved_in(tab) { tab.click("Undo") }
      }

      expect saved_in(tab) == latest
    }
  }
}

test "a fresh start asks about work that the browser couldn't save" {
  tab = open_tab("/")
  tab.set_storage_full(true)
  paste(tab, little_shop)
  choose(tab, "Start from nothing")
  expect tab.has_text(css("dialog"), "6 modules and 0 steps would go.")
}

const blog_steps: List<Step> = [:cut("users", "posts"), :merge("pages", "db")]

// The saves and the pastes below all have the blog's modules, so none of its steps lacks one.
test "a paste loses steps just when it replaces an untouched example, and the dialog said so" {
  set_time_limit(120s)
  arrival = Arrival.all[each(0..Arrival.all.size)]
  (held, is_example) = each(
    (Held.example, true),
    (Held.example_reordered, true),
    (Held.changed_count, false),
    (Held.added_module, false),
  )

  latest = Document { ..document_holding(held), steps: blog_steps }
  earlier = if is_example { shop_with([]) } else { document_holding(:example_with_steps) }
  tab = open_on(earlier)
  for (pasted, is_different) in [
    (Held.example, false),
    (Held.changed_count, true),
    (Held.added_module, true),
  ] {
    is_open = arrival is :heard_while_asking | :unheard_while_asking
    save_elsewhere(tab, earlier)
    if is_open { tab.click("Paste your own") }
    is_heard = arrival is :heard | :heard_while_asking
    save_elsewhere(tab, latest, is_heard: is_heard)
    if not is_open { tab.click("Paste your own") }
    tab.paste("References", writing.as_list(document_holding(pasted).recorded))

    // What the dialog has said so far is about an older save.
    if arrival is :unheard_while_asking {
      tab.click("Show the grid")
      expect saved_in(tab) == latest
    }

    (kept, notice) = if is_example and is_different {
      (List<Step>(), "The work list will lose 2 steps, as they were tried on the example.")
    } else {
      (blog_steps, "The work list will keep 2 steps, and apply them to these counts.")
    }

    expect tab.texts(css(".verdict p"))[1..] == [notice]
    tab.click("Show the grid")
    expect saved_in(tab).steps == kept
  }
}

test "Edit as text begins with the latest save, even one that this tab missed" {
  tab = open_on(shop_with([]))
  save_unheard(tab, document_of("x y 4"))
  choose(tab, "Edit as text")
  expect tab.value("References") == "x -> y, 4\n"
}

test "a save from before folding, whose names have brackets, opens with nothing folded" {
  tab = open_on_text(
    `{"recorded":{"names":["pages/[id].tsx","lib/db.ts"],"counts":[[0,4],[1,0]]},"steps":[]}`
  )
  expect figures_shown(tab) == ["2", "5", "1", "1", "2"]
  expect order_shown(tab) == ["lib/db.ts", "pages/[id].tsx"]
  expect tab.texts(css(".knots h3")) == ["A knot of 2"]
}

test "folds leave an example untouched, and don't outlast a fresh start" {
  tab = open_tab("/")
  choose(tab, "Example: A hiring site, in folders")
  tab.click("Fold all")
  expect tab.texts(css(".example strong")) == ["A hiring site, in folders"]
  expect tab.texts(css(".knots h3")) == ["A tangle of 3", "Knots inside folders"]
  choose(tab, "Example: A hiring site, in folders")
  expect tab.count(css("dialog")) == 0 and saved_in(tab).folds.is_empty()
}

test "a paste over an example loses its steps, and keeps the folds whose folders remain" {
  tab = open_on(Document {
    recorded: Example.hiring.codebase(),
    steps: [:cut("main", "web/router")],
    folds: Set.of(["web/", "mail/"]),
  })

  paste(tab, "main -> web/router 1")
  expect saved_in(tab).steps == [] and saved_in(tab).folds.keys() == ["web/"]
}

test "folding or opening goes by the latest save, even one that this tab missed" {
  (button, expected) = each(
    ("Fold all", "a/ b/ c/"),
    ("Open all", ""),
    ("Fold b/", "a/ b/"),
    ("Open a/ to see its knot", ""),
  )
  older = Document {
    recorded: reading.read("a/x a/y 1\na/y a/x 1\nb/x a/x 1").codebase,
    folds: Set.of(["a/"]),
  }

  tab = open_on(older)
  select_module(tab, "b/x")
  var newer = Document { ..older, steps: [:cut("b/x", "a/x")] }
  newer.set_count("c/x", "b/x", 3)
  save_unheard(tab, newer)
  tab.click(button)
  expect saved_in(tab)
    == Document { ..newer, folds: Set.of(expected.words().list().map(it => Text(it))) }
}

test "two tabs that take turns keep each other's folds" {
  first = open_showing("a/x b/x 1")
  second = open_tab("/")
  select_module(first, "a/x")
  select_module(second, "b/x")
  first.click("Fold a/")
  second.click("Fold b/")
  expect order_shown(first) == ["b/", "a/"] and order_shown(second) == ["b/", "a/"]
}

test "a save from before pins opens with none, and with its folds" {
  tab = open_on_text(
    `{"recorded":{"names":["pages/home","lib/db"],"counts":[[0,4],[1,0]]},"steps":[],"folds":["lib/"]}`
  )
  expect order_shown(tab) == ["lib/", "pages/home"] and figures_shown(tab)[1] == "5"
  expect tab.texts(css(".knots h3")) == ["A tangle of 2"] and tab.count(css(".pin, .pinned")) == 0
  expect tab.texts(css(".cuts .about")) == ["lib/ → pages/home 1 reference · unties it"]
}

test "pins leave an example untouched, and don't outlast a fresh start" {
  tab = open_tab("/")
  select_link(tab, "users", "auth")
  tab.click("Pin")
  tab.click("Clear the selection")
  expect tab.texts(css(".example strong")) == ["A web shop"] and saved_in(tab).pins.size == 1
  choose(tab, "Example: A web shop")
  expect tab.count(css("dialog")) == 0 and saved_in(tab).pins.is_empty()
}

test "a paste keeps the pins that it would keep as steps, and the dialog says how many go" {
  set_time_limit(120s)
  (held, pasted, kept, notice) = each(
    (Held.example, Held.example_reordered, 2, ""),
    (Held.example, Held.changed_count, 0, "2 pins will go with the example."),
    (Held.changed_count, Held.removed_module, 1, "1 pin will go, as a module is missing."),
  )
  both: pin_rules.Pins = Set.of([("users", "posts"), ("pages", "posts")])
  tab = open_on(Document { ..document_holding(held), pins: both })
  tab.click("Paste your own")
  tab.paste("References", writing.as_list(document_holding(pasted).recorded))
  expect tab.texts(css(".verdict p"))[1..].join("") == notice
  tab.click("Show the grid")
  expect saved_in(tab).pins.keys() == both.keys()[..kept]
}

test "a paste that has made a merge loses its step and its pin, and one Undo brings both back" {
  tab = open_tab("/")
  paste(tab, tiny_shop)
  press_on(tab, "cart", "orders", "Pin")
  merge(tab, "orders", "pay")
  pinned_card: List<Text> = [
    "1 link is pinned.",
    "1 cut untangles it 11 references, the fewest possible",
    "pay → cart",
  ]
  expect cuts_shown(tab) == pinned_card

  tab.click("Paste your own")
  tab.paste("References", "web cart 5\ncart pay 2\npay cart 11\npay db 30")
  expect tab.texts(css(".verdict p"))[1..] == [
    "The work list will lose 1 step, for which a module is missing.",
    "1 pin will go, as a module is missing.",
  ]
  tab.click("Show the grid")
  expect cuts_shown(tab) == ["1 cut untangles it 2 references, the fewest possible", "cart → pay"]
  expect steps_shown(tab) == []

  tab.click("Undo")
  expect steps_shown(tab) == ["Merge orders into pay 9 between them 3 → 2"]
  expect pins_shown(tab) == ["cart uses pay 2 times, with a pin"] and cuts_shown(tab) == pinned_card
}

test "a tab that missed a merge doesn't pin links that it hasn't shown" {
  tab = open_on(shop_with([]))
  select_link(tab, "pay", "cart")
  newer = shop_with([:merge("orders", "pay")])
  save_unheard(tab, newer)
  tab.click("Pin")
  expect saved_in(tab) == newer
  tab.click("Pin")
  expect saved_in(tab).pins == Set.of([("orders", "cart"), ("pay", "cart")])
}

test "two tabs each keep the other's pins" {
  (first, second) = (open_on(shop_with([])), open_tab("/"))
  select_link(first, "cart", "orders")
  select_link(second, "pay", "cart")
  first.click("Pin")
  second.click("Pin")
  expect first.texts(css(".pinned")) == ["2 links are pinned."]
  expect second.texts(css(".pinned")) == ["2 links are pinned."]
}

// Opens Edit as text on the tiny shop, and changes its 30 to 31.
fn open_editing() -> BrowserTab {
  tab = open_showing(tiny_shop)
  choose(tab, "Edit as text")
  tab.type("References", tab.value("References").replace("30", "31"))
  tab
}

fn alerts_in_dialog(tab: BrowserTab) -> List<Text> { tab.texts(css(".editor form [role=alert]")) }

test "Edit as text tells her of another tab's count before it replaces that" {
  (first, second) = (open_editing(), open_tab("/"))
  draft = first.value("References")
  select_link(second, "web", "cart")
  second.type("Recorded count", "99")
  second.click("Save")

  first.click("Show the grid")
  expect saved_in(first).recorded.total() == 151 and first.value("References") == draft
  expect alerts_in_dialog(first) == [
    "Another tab has changed the counts or modules while you were editing, so nothing was replaced. Choose Show the grid again to replace them with yours.",
  ]
  first.click("Show the grid")
  expect saved_in(first).recorded.total() == 58 and first.count(css("dialog")) == 0
}

// Each kind of thing that another tab can save, and whether it's to the modules or the counts.
table Meanwhile  | is_recorded: Bool {
  count          | true
  emptied_cell   | true
  new_module     | true
  removed_module | true
  fresh_start    | true
  other_order    | false
  step           | false
  pin            | false
}

fn with_change(take document: Document, meanwhile: Meanwhile) -> Document {
  match meanwhile {
    :count => document.set_count("web", "cart", 99) catch _ { panic("it's full") }
    :emptied_cell => document.set_count("pay", "cart", 0) catch _ { panic("it's full") }
    :new_module => document.set_count("log", "log", 0) catch _ { panic("it's full") }
    :removed_module => document.remove_module("db")
    :fresh_start => return Document {}
    :other_order =>
      document.recorded = reading.read(tiny_shop.lines().reversed().join("\n")).codebase
    :step => document.steps.push(:cut("cart", "orders"))
    :pin => document.pins.add(("cart", "orders"))
  }

  document
}

test "whatever another tab saves during Edit as text, it's kept or she's told first" {
  set_time_limit(180s)
  (meanwhile, is_heard) = (Meanwhile.all[each(0..Meanwhile.all.size)], each(true, false))
  tab = open_editing()
  draft = tab.value("References")
  newer = with_change(saved_in(tab), meanwhile)
  save_elsewhere(tab, newer, is_heard: is_heard)

  if meanwhile.is_recorded or not is_heard {
    tab.click("Show the grid")
    expect saved_in(tab) == newer and tab.value("References") == draft
    expect alerts_in_dialog(tab).size == Int(meanwhile.is_recorded)
  }

  tab.click("Show the grid")
  expect saved_in(tab) == Document { ..newer, recorded: reading.read(draft).codebase }
  choose(tab, "Edit as text")
  expect alerts_in_dialog(tab) == []
}

test "being told of one save doesn't cover the next" {
  is_heard = each(true, false)
  tab = open_editing()
  began_with = saved_in(tab)
  for told, newer in [
    with_change(began_with, :count),
    with_change(began_with, :new_module),
    began_with,
  ] {
    save_elsewhere(tab, newer, is_heard: is_heard)
    tab.click("Show the grid")
    expect saved_in(tab) == newer
    expect alerts_in_dialog(tab).map(alert => alert.contains("modules again")) == [told > 0]
  }

  tab.click("Show the grid")
  expect saved_in(tab).recorded.total() == 58
}

test "Paste your own replaces the counts that this tab has heard of" {
  tab = open_editing()
  tab.click("Cancel")
  tab.click("Discard")
  tab.click("Paste your own")
  tab.paste("References", "a b 1")
  save_elsewhere(tab, with_change(saved_in(tab), :count))
  tab.click("Show the grid")
  expect saved_in(tab).recorded.total() == 1
}

test "a typed count doesn't replace one that another tab saved unheard, until she's told" {
  (field, button) = each(("Recorded count", "Save"), ("times", "Record"))
  tab = open_on(shop_with([]))
  if button == "Save" {
    select_link(tab, "web", "cart")
  } else {
    tab.type("Module", "web")
    tab.type("uses", "cart")
  }

  tab.type(field, "8")
  newer = with_change(saved_in(tab), :count)
  save_unheard(tab, newer)
  tab.click(button)
  expect saved_in(tab) == newer
  expect tab.is_visible(stop_notice)
  tab.type(field, "8")
  tab.click(button)
  expect saved_in(tab).recorded.count("web", "cart") == 8
}
