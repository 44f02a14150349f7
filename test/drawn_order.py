#!/usr/bin/env -S python3 -B
"""Measures where Chromium draws each character, and reads the page's lines from the left."""
from chromium import open_tab

# Gives each line twice, as it's written and as it's drawn from the left, with a letter for each
# name. The text is made too small to wrap.
READ_LINES = r"""(selector, names) => {
  const tiny = new CSSStyleSheet()
  tiny.replaceSync("* { font-size: 3px !important; transition: none !important }")
  document.adoptedStyleSheets.push(tiny)

  const blocks = new Map(), walker = document.createTreeWalker(document.body, NodeFilter.SHOW_TEXT)
  while (walker.nextNode()) {
    let node = walker.currentNode, block = node.parentElement, at = 0
    if (!block.closest(selector)) continue
    while (/^(inline|inline-block|contents)$/.test(getComputedStyle(block).display)) {
      block = block.parentElement
    }
    if (!blocks.has(block)) blocks.set(block, [])
    for (const char of node.data) {
      const range = new Range()
      range.setStart(node, at)
      range.setEnd(node, at += char.length)
      const box = range.getBoundingClientRect()
      const is_drawn = box.width > 0 && !/\p{Cf}/u.test(char)
      blocks.get(block).push({ text: char, x: box.x + box.width / 2, is_drawn })
    }
  }
  document.adoptedStyleSheets.pop()

  const read = chars => chars
    .filter((char, at) => !char.name || char.name != chars[at - 1]?.name)
    .map(char => char.name?.letter ?? char.text).join("").trim()
  return [...blocks.values()].map(chars => {
    for (const [letter, text] of Object.entries(names)) {
      chars.forEach((_, at) => {
        const run = chars.slice(at, at + [...text].length), name = { letter }
        if (run.map(char => char.text).join("") != text) return
        for (const char of run) char.name ??= name
      })
    }
    const drawn = chars.filter(char => char.is_drawn)
    return { written: read(drawn), drawn: read(drawn.toSorted((a, b) => a.x - b.x)) }
  })
}"""

# Copies the checklist, and shows each of its lines as Markdown would.
SHOW_CHECKLIST = r"""async () => {
  const copied = await new Promise(done => {
    navigator.clipboard.writeText = async text => done(text)
    document.querySelector("[aria-label='Copy the work list']").click()
  })
  for (const line of copied.split("\n")) {
    const item = document.body.appendChild(document.createElement("p"))
    item.className = "checklist"
    line.split("`").forEach((text, at) => {
      item.appendChild(document.createElement(at % 2 ? "code" : "span")).append(text)
    })
  }
}"""

NAMES = {"A": "עגלה", "B": "תשלום", "C": "سلة"}


def expect_drawn(tab, selector, *expected):
    drawn = [line["drawn"] for line in tab.run(READ_LINES, selector, NAMES) if line["drawn"]]
    assert drawn == list(expected), f"{selector} is drawn as {drawn}, and not as {expected}"


def an_arrow_points_from_the_user_to_the_used(tab):
    tab.start_afresh()
    tab.paste("{A} {B} 2\n{B} {A} 7".format(**NAMES))
    expect_drawn(tab, ".cuts .about", "A → B", "2 references · unties it")
    tab.click(".cuts .about")
    expect_drawn(tab, ".inspector :is(h2, .summary)", "A → B", "A uses B 2 times.")
    tab.click(".cuts .small")
    expect_drawn(tab, ".step .what", "Cut A → B")
    tab.click("[aria-label=Undo]")
    tab.click(".trial button", "Pin")
    expect_drawn(tab, ".cuts .about", "B → A", "7 references · unties it")


def a_loop_and_the_checklist_run_from_the_left(tab):
    tab.start_afresh()
    tab.paste("{A} {B} 2\n{B} {C} 7\n{C} {A} 9".format(**NAMES))
    tab.click(".mark", "2")
    expect_drawn(tab, ".cycle", "A → B → C → A")
    tab.click("button", "Try cutting it")
    tab.run(SHOW_CHECKLIST)
    expect_drawn(tab, ".checklist:has(code)", "- [ ] Cut A → B (2 references, largest knot 3 → 0)")


with open_tab() as tab:
    an_arrow_points_from_the_user_to_the_used(tab)
    a_loop_and_the_checklist_run_from_the_left(tab)
