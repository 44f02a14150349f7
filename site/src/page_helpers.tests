// What the page tests share: small codebases, the save, and ways to use the page and read it back.
import json
import test_tabs { BrowserTab, css, open_blank_tab, open_tab }
import ./rules/document { Document }
import ./rules/reading

// The tests work out their answers by hand from this. It has the ring cart → orders → pay → cart,
// and orders also uses cart directly. db and log are below that knot, and web is above it.
pub const little_shop = """
  web -> cart 5
  cart -> orders 2
  orders -> cart 7
  orders -> pay 9
  pay -> cart 4
  orders -> db 30
  db -> log 1
  pay -> log 6
  """

// The same without log, which leaves 57 references.
pub const tiny_shop = """
  web -> cart 5
  cart -> orders 2
  orders -> cart 7
  orders -> pay 9
  pay -> cart 4
  orders -> db 30
  """

// Three loops pass through hub, and x and y are a second knot.
pub const flower = """
  hub a 5
  a hub 1
  hub b 9
  b c 2
  c d 9
  d hub 9
  hub e 7
  e hub 20
  x y 3
  y x 4
  """

const save_key = "tangle"

pub fn document_of(references: Str) -> Document {
  Document { recorded: reading.read(references).codebase }
}

// These three open the page as if something had been saved on an earlier visit.
pub fn open_showing(references: Str) -> BrowserTab { open_on(document_of(references)) }

pub fn open_on(document: Document) -> BrowserTab { open_on_text(json.encode(document)) }

pub fn open_on_text(save: Str) -> BrowserTab {
  tab = open_blank_tab()
  save_text_elsewhere(tab, save)
  tab.visit("/")
  tab
}

// Saves as another tab would.
pub fn save_elsewhere(tab: BrowserTab, document: Document, is_heard: Bool = true) {
  save_text_elsewhere(tab, json.encode(document), is_heard: is_heard)
}

// A tab that's frozen, or in the back/forward cache, doesn't hear what another one saves.
pub fn save_unheard(tab: BrowserTab, document: Document) {
  save_elsewhere(tab, document, is_heard: false)
}

// Another tab changes one count of what's saved.
pub fn save_count_elsewhere(
  tab: BrowserTab,
  from: Str,
  to: Str,
  count: Size,
  is_heard: Bool = true,
) {
  var saved = saved_in(tab)
  saved.set_count(from, to, count) catch _ { panic("it's full") }
  save_elsewhere(tab, saved, is_heard: is_heard)
}

pub fn save_text_elsewhere(tab: BrowserTab, save: Str, is_heard: Bool = true) {
  tab.store(:local, save_key, save, is_heard: is_heard)
}

pub fn saved_in(tab: BrowserTab) -> Document {
  json.try_decode<Document>(saved_text(tab)) else panic("the save can't be read")
}

pub fn saved_text(tab: BrowserTab) -> Text {
  tab.stored(:local, save_key) else panic("there's no save")
}

// Where a save that couldn't be read is kept, once it's replaced.
pub fn unread_text(tab: BrowserTab) -> Text? { tab.stored(:local, "{save_key}.unread") }

pub fn paste(tab: BrowserTab, references: Str) {
  tab.click("Paste your own")
  tab.paste("References", references)
  tab.click("Show the grid")
}

// Pastes some references on a first visit, and chooses Fold all.
pub fn open_folded(references: Str) -> BrowserTab {
  tab = open_tab("/")
  paste(tab, references)
  tab.click("Fold all")
  tab
}

pub fn choose(tab: BrowserTab, item: Str) {
  tab.click("Codebase")
  tab.click(item)
}

// Each row as its name and then its cells, with a dot for an empty one.
pub fn grid_shown(tab: BrowserTab) -> List<Text> {
  names = order_shown(tab)
  var cells = List.filled(names.size, List.filled(names.size, Text(".")))
  for index, count in tab.texts(css(".mark")) {
    style = tab.attribute(css(".mark:nth-of-type({index + 1})"), "style") else ""
    cells[number_in(style, "row")][number_in(style, "column")] = count
  }

  List.filled_by(names.size, row => "{names[row]}: {cells[row].join(" ")}")
}

fn number_in(style: Str, variable: Str) -> Int {
  style.cut_text("--{variable}: ").1?.cut(';').0.to_int() else panic("the variable isn't set")
}

// The modules, references, layers, knots and largest knot, as the top of the page gives them.
pub fn figures_shown(tab: BrowserTab) -> List<Text> { tab.texts(css(".figures dd")) }

// A selector for what the page has placed with a CSS variable, such as `--row: 3`.
pub fn at(variable: Str, number: Int) -> Text { "[style*='--{variable}: {number};']" }

// The names beside the rows, from the top. It checks that the columns have the same ones.
pub fn order_shown(tab: BrowserTab) -> List<Text> {
  rows = names_in(tab, ".row-names")
  expect names_in(tab, ".column-names") == rows
  rows
}

fn names_in(tab: BrowserTab, side: Str) -> List<Text> {
  List.filled_by(tab.count(css("{side} .name")), place => {
    tab.texts(css("{side} .name{at("place", place)} span")).join("+")
  })
}

// The first row and the size of each knot's box, or of each layer's stair.
pub fn spans_shown(tab: BrowserTab, kind: Str) -> List<(Int, Int)> {
  var spans = List<(Int, Int)>()
  for start in 0..tab.count(css(".row-names .name")) {
    outline = css("{kind}{at("start", start)}")
    if tab.count(outline) == 0 { continue }
    spans.push((start, number_in(tab.attribute(outline, "style") else "", "span")))
  }

  spans
}

pub fn select_module(tab: BrowserTab, name: Str) {
  tab.click(css(".row-names .name span", text: name))
}

pub fn open_folder(tab: BrowserTab, folder: Str) {
  select_module(tab, folder)
  tab.click("Open {folder}")
}

// The rows whose names have this inside them, such as the mark of a knot, from A to Z.
pub fn rows_with(tab: BrowserTab, selector: Str) -> List<Text> {
  tab.texts(css(".row-names .name:has({selector}) span")).sorted()
}

pub fn select_link(tab: BrowserTab, from: Str, to: Str) {
  tab.click(css(".mark[data-tip^='{from} uses {to} ']"))
}

// Selects a link, presses one of its buttons, and lets go of it.
pub fn press_on(tab: BrowserTab, from: Str, to: Str, button: Str) {
  select_link(tab, from, to)
  tab.click(button)
  tab.click("Clear the selection")
}

pub fn merge(tab: BrowserTab, absorbed: Str, kept: Str) {
  select_module(tab, absorbed)
  tab.type("Merge into", kept)
  tab.press_in("Merge into", "enter")
}

// What the panel says about the selection.
pub fn summary(tab: BrowserTab) -> Text { tab.texts(css(".inspector .summary")).join(" ") }

// Each step of the work list, with its cost and what it does to the largest knot.
pub fn steps_shown(tab: BrowserTab) -> List<Text> { tab.texts(css(".step")) }

// What the cards say about pins and cuts.
pub fn cuts_shown(tab: BrowserTab) -> List<Text> {
  tab.texts(css(".knots :is(.pinned, .looped, .untangle p, .cuts .what)"))
}

// What the marks of one kind say when they're pointed at, from A to Z.
pub fn marks(tab: BrowserTab, kind: Str) -> List<Text> {
  List
    .filled_by(tab.count(css(".mark")), at => css(".mark{kind}:nth-of-type({at + 1})"))
    .filter(mark => tab.count(mark) == 1)
    .map(mark => tab.attribute(mark, "data-tip") else "")
    .sorted()
}

pub fn pins_shown(tab: BrowserTab) -> List<Text> { marks(tab, ":has(.pin)") }
