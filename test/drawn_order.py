#!/usr/bin/env -S python3 -B
"""Measures where Chromium draws each character, and reads the page's lines from the left."""
from chromium import open_tab

# Gives each line twice, as it's written and as it's drawn from the left, with a letter for each
# name. It leaves out the dialog's field, which has her own text, and the columns' names, which run
# upward. The text is made too small to wrap.
READ_LINES = r"""(selector, names) => {
  const tiny = new CSSStyleSheet()
  tiny.replaceSync("* { font-size: 3px !important; text-wrap: nowrap !important }")
  document.adoptedStyleSheets.push(tiny)

  const blocks = new Map(), walker = document.createTreeWalker(document.body, NodeFilter.SHOW_TEXT)
  while (walker.nextNode()) {
    let node = walker.currentNode, block = node.parentElement, at = 0
    if (!block.closest(selector) || block.closest(".sides, .column-names")) continue
    while (/^(inline|inline-block|contents)$/.test(getComputedStyle(block).display)) {
      block = block.parentElement
    }
    if (!blocks.has(block)) blocks.set(block, [])
    for (const char of node.data) {
      const range = new Range()
      range.setStart(node, at)
      range.setEnd(node, at += char.length)
      const box = range.getBoundingClientRect()
      const is_drawn = box.width > 0 && !/\p{Cf}/u.test(char)
      blocks.get(block).push({ text: char, x: box.x + box.width / 2, is_drawn })
    }
  }
  document.adoptedStyleSheets.pop()

  const read = chars => chars
    .filter((char, at) => !char.name || char.name != chars[at - 1]?.name)
    .map(char => char.name?.letter ?? char.text).join("").trim()
  const longest_first = Object.entries(names).sort((a, b) => b[1].length - a[1].length)
  return [...blocks.values()].map(chars => {
    for (const [letter, text] of longest_first) {
      chars.forEach((_, at) => {
        const run = chars.slice(at, at + [...text].length), name = { letter }
        if (run.map(char => char.text).join("") != text) return
        for (const char of run) char.name ??= name
      })
    }
    const drawn = chars.filter(char => char.is_drawn)
    return {
      has_name: drawn.some(char => char.name),
      written: read(drawn),
      drawn: read(drawn.toSorted((a, b) => a.x - b.x)),
    }
  })
}"""

# Copies the checklist, and shows each of its lines as Markdown would.
SHOW_CHECKLIST = r"""async () => {
  const copied = await new Promise(done => {
    navigator.clipboard.writeText = async text => done(text)
    document.querySelector("[aria-label='Copy the work list']").click()
  })
  for (const line of copied.split("\n")) {
    const item = document.body.appendChild(document.createElement("p"))
    item.className = "checklist"
    line.split("`").forEach((text, at) => {
      item.appendChild(document.createElement(at % 2 ? "code" : "span")).append(text)
    })
  }
}"""

SHOW_TOOLTIPS = """() => {
  for (const { dataset } of document.querySelectorAll("[data-tip]")) {
    document.body.appendChild(document.createElement("p")).append(dataset.tip)
  }
}"""

NAMES = {"A": "עגלה", "B": "תשלום", "C": "سلة"}

# Each kind of name is a pattern, in which {} stands for a letter or a digit from those beside it.
KINDS = [
    ("mod{}", "xyzwv"),
    ("שם{}", "אבגדה"),
    ("سلة {} دفع", "بتثجح"),
    ("mod_{}", "אבגדה"),
    ("שם{}.py", "אבגדה"),
    ("(שם{})", "12345"),
    ("٩{}", "١٢٣٤٥"),
    ("\U0001e900{}", "\U0001e901\U0001e902\U0001e903\U0001e904\U0001e905"),
    # These have invisible characters that set a direction, begin or end an isolate, or end a
    # paragraph.
    ("mod{}\u200f", "xyzwv"),
    ("m\u202eod{}", "xyzwv"),
    ("m\u2067od {}", "xyzwv"),
    ("m\u2069\u202eod {}", "xyzwv"),
    ("m\u2029שם{}", "אבגדה"),
]


def expect_drawn(tab, selector, *expected):
    drawn = [line["drawn"] for line in tab.run(READ_LINES, selector, NAMES) if line["drawn"]]
    assert drawn == list(expected), f"{selector} is drawn as {drawn}, and not as {expected}"


def an_arrow_points_from_the_user_to_the_used(tab):
    tab.start_afresh()
    tab.paste("{A} {B} 2\n{B} {A} 7".format(**NAMES))
    expect_drawn(tab, ".cuts .about", "A → B", "2 references · unties it")
    tab.click(".cuts .about")
    expect_drawn(tab, ".inspector :is(h2, .summary)", "A → B", "A uses B 2 times.")
    tab.click(".cuts .small")
    expect_drawn(tab, ".step .what", "Cut A → B")
    tab.click("[aria-label=Undo]")
    tab.click(".trial button", "Pin")
    expect_drawn(tab, ".cuts .about", "B → A", "7 references · unties it")


def a_loop_and_the_checklist_run_from_the_left(tab):
    tab.start_afresh()
    tab.paste("{A} {B} 2\n{B} {C} 7\n{C} {A} 9".format(**NAMES))
    tab.click(".mark", "2")
    expect_drawn(tab, ".cycle", "A → B → C → A")
    tab.click("button", "Try cutting it")
    tab.run(SHOW_CHECKLIST)
    expect_drawn(tab, ".checklist:has(code)", "- [ ] Cut A → B (2 references, largest knot 3 → 0)")


def tour(tab, names):
    """Goes to each part of the page that shows a name, and yields some wording that's there."""
    tab.start_afresh()
    tab.click("button", "Paste your own")
    links = "{A},{B},2\n{B},{A},7\n{B},{C},1\n{C},{A},9\n{D},{C},3\n{C},{E},4\n{E},{C},5\n"
    tab.type("textarea", (links + "{A},{B},{C}\n{A},{G}").format(**names))
    yield "Line 8: “C” isn't a whole number of references."
    tab.type("textarea", links.format(**names))
    tab.click("button", "Show the grid")
    for field, text in [("from", names["D"]), ("to", names["A"]), ("count", "6")]:
        tab.type(f"#link-{field}", text)
    tab.click("button", "Record")
    tab.run(SHOW_TOOLTIPS)
    yield "D uses A 6 times."
    tab.load()
    for count in "45":
        tab.click(".mark", count)
        tab.click(".trial button", "Pin")
    yield "E → C → E"
    tab.click(".row-names .name", names["D"])
    yield "No other module uses D, so a change stays inside it."
    tab.click("button", "Fold all")
    tab.click(".mark", "8")
    yield "F uses C 8 times."
    tab.click(".links button", "Cut")
    yield "Cut E → C"
    tab.click(".row-names .name", names["F"])
    yield "Open F"
    tab.click("button", "Open all")
    tab.click("button", "Clear")
    tab.click(".row-names .name", names["A"])
    tab.type("[aria-label='Merge into']", names["B"])
    tab.click("button", "Try merging")
    yield "The work list merges in A."
    tab.click(".mark", "3")
    tab.click("button", "Try cutting it")
    tab.run(SHOW_CHECKLIST)
    yield "- [ ] Merge A into B (9 between them, largest knot 4 → 3)"
    tab.load()
    tab.click(".row-names .name", names["B"])
    tab.click("button", "Remove this module")
    yield "Removed B, its references and 1 step of the work list. Undo brings them back."


def every_line_is_drawn_as_it_is_written(tab):
    misdrawn = set()
    for pattern, endings in KINDS:
        a, b, c, d, e = map(pattern.format, endings)
        names = {"A": a, "B": b, "C": c, "D": f"{d}/{e}", "E": f"{d}/{d}", "F": f"{d}/", "G": f"#{b}"}
        for wording in tour(tab, names):
            lines = [line for line in tab.run(READ_LINES, "body", names) if line["has_name"]]
            assert any(line["written"] == wording for line in lines), (pattern, wording, lines)
            misdrawn |= {
                f"With {pattern!a}, “{line['written']}” is drawn as “{line['drawn']}”."
                for line in lines
                if line["drawn"] != line["written"]
            }
    assert not misdrawn, "\n".join(sorted(misdrawn))


with open_tab() as tab:
    every_line_is_drawn_as_it_is_written(tab)
    an_arrow_points_from_the_user_to_the_used(tab)
    a_loop_and_the_checklist_run_from_the_left(tab)
