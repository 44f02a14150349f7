import json
import test_tabs { css, open_tab, wait }
import ../page_helpers { choose, open_showing, paste, saved_text }
import ../rules/document { Document }
import ../rules/helpers { codebase_of }

with test_tabs

// Each part takes over half of a line, so the path has three lines if it's broken at its slashes.
// Broken anywhere else, it would fit on two.
const long = "hiring_managers/open_candidates/phone_interviews"

test "a long path is wrapped at its slashes, and a short one isn't wrapped" {
  tab = open_showing("{long} -> a/b 1\na/b -> {long} 2")
  tab.resize(1400, 900)
  wait(1s)
  expect tab.texts(css(".members")) == ["a/b, {long}"]
  heights = tab.bounding_boxes(css(".cuts .path")).map(box => box.height)
  expect (heights[0] / heights[1]).round() == 3.0
}

const cart = "עגלה"
const payment = "תשלום"

// test/drawn_order.py measures where they're drawn.
test "nothing is added to a right-to-left name that's kept, or that could be copied" {
  tab = open_tab("/")
  paste(tab, "{cart} {payment} 2\n{payment} {cart} 7")
  expect tab.texts(css(".cuts .what")) == ["{cart} → {payment}"]
  tab.click(css(".cuts .small"))
  expect saved_text(tab) == json.encode(Document {
    recorded: codebase_of([(cart, payment, 2), (payment, cart, 7)]),
    steps: [:cut(cart, payment)],
  })

  tab.click("Copy the work list")
  between_backticks = (tab.copied() else "").split('`').list().map(part => Text(part))
  expect between_backticks.size == 5
    and (between_backticks[1], between_backticks[3]) == (cart, payment)
  choose(tab, "Download as CSV")
  expect tab.downloads()[0].text() == "\u{feff},{cart},{payment}\r\n{cart},,2\r\n{payment},7,\r\n"
  choose(tab, "Edit as text")
  expect tab.value("References") == "{cart} -> {payment}, 2\n{payment} -> {cart}, 7\n"
}
