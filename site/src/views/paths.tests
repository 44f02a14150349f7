import test_tabs { css, wait }
import ../page_helpers { open_showing }

with test_tabs

// Each part takes over half of a line, so the path has three lines if it's broken at its slashes.
// Broken anywhere else, it would fit on two.
const long = "hiring_managers/open_candidates/phone_interviews"

test "a long path is wrapped at its slashes, and a short one isn't wrapped" {
  tab = open_showing("{long} -> a/b 1\na/b -> {long} 2")
  tab.resize(1400, 900)
  wait(1s)
  expect tab.texts(css(".members")) == ["a/b, {long}"]
  heights = tab.bounding_boxes(css(".cuts .path")).map(box => box.height)
  expect (heights[0] / heights[1]).round() == 3.0
}
