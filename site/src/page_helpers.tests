// Ways to read the page back, for the page tests.
import test_tabs { BrowserTab, css }

// The modules, references, layers, knots and largest knot, as the top of the page gives them.
pub fn figures(tab: BrowserTab) -> List<Text> { tab.texts(css(".figures dd")) }

// A selector for what the page has placed with a CSS variable, such as `--row: 3`.
pub fn at(variable: Str, number: Int) -> Text { "[style*='--{variable}: {number};']" }

// The names beside the rows, from the top. It checks that the columns have the same ones.
pub fn order_shown(tab: BrowserTab) -> List<Text> {
  rows = names_in(tab, ".row-names")
  expect names_in(tab, ".column-names") == rows
  rows
}

fn names_in(tab: BrowserTab, side: Str) -> List<Text> {
  List.filled_by(tab.count(css("{side} .name")), place => {
    tab.texts(css("{side} .name{at("place", place)} span")).join("+")
  })
}

// The first row and the size of each knot's box, or of each layer's stair.
pub fn spans_shown(tab: BrowserTab, kind: Str) -> List<(Int, Int)> {
  var spans = List<(Int, Int)>()
  for start in 0..tab.count(css(".row-names .name")) {
    outline = css("{kind}{at("start", start)}")
    if tab.count(outline) == 0 { continue }
    style = tab.attribute(outline, "style") else ""
    size = style.cut_text("--span: ").1?.cut(';').0.to_int() else panic("it has no size")
    spans.push((start, size))
  }

  spans
}
