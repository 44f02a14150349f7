# Module Tangle Matrix

A square grid of which modules use which. It puts them in layers, so that clean code makes a
triangle and each circular knot makes a box on the diagonal, and it suggests the cheapest links to
cut. It runs in the browser, keeps your work there, and sends nothing anywhere.

It's written in Stet, whose pages are experimental. It has only been tried in Chromium.

    stet run --watch    # serves it at http://127.0.0.1:8080
    stet release        # writes the site to site/dist

## Using it

1. **Enter the counts.** Choose *Paste your own*, and give a link on each line, such as
   `cart -> pricing 18` or `cart, pricing, 18`, or a spreadsheet's grid whose rows use its columns.
   You can also record links one at a time, or select a cell and type its count.
2. **Read the grid.** Select a name to shade all that a change to it could reach, or a cell to see
   its shortest loop. The *Modules* tab ranks the modules by their reach.
3. **Try cuts and merges,** either the suggested ones or your own. Each goes on the work list, with
   what it does to the largest knot. Reorder the list, remove steps, or copy it as a checklist.

The grid and the figures show the codebase as the work list leaves it. The counts that you entered
stay as they were, and are what *Edit as text* and *Download as CSV* give. Undo takes back up to 100
changes, until the page is reloaded or another tab saves. Press `?` for the keys.

A few things were left to us to decide:

- A cut costs as much as the references that it removes. In a tie, the fewest links win.
- A module's references to itself go on the diagonal, and never make a knot. So do the references
  between two modules that are merged. With no knots, the largest is said to have 0 modules.
- A pasted line with no count is one reference, and repeated lines add up. After an arrow, a last
  word that's a number is the count, so write `ui -> layer 2, 1` if it's part of the name.
- Pasting new counts keeps each step whose two modules are still there. A cut that you've since made
  in the real code then shows as having nothing to do.
- It takes up to 200 modules, 9,999,999 references in a cell and 1,000 steps. With 200 modules, a
  change takes about a second at 1,500 links, and several seconds at 10,000.

## The rules, and what's proved

These are proved for every codebase, by the claims in site/src/rules. A proof covers the calls that
return, so it doesn't rule out a panic or an endless loop.

| Rule | Where |
|-|-|
| Two modules share a knot when each can reach the other by a chain of links, and only then. | knots.stet |
| Reordering never changes a recorded reference. Each order has every module once, each mark has the count of its row's and its column's modules, and every count has a mark. | layout.stet, grid.stet |
| In layers, a module only uses a later one if they share a knot, and no outsider comes between two members of a knot. | layout.stet |
| Merging keeps all outside reference counts, and moves the pair's own inside the merged module. | codebase.stet, steps.stet |
| The list of cuts that's said to untangle a knot leaves no cycle through any of its members. | advice.stet |
| The modules marked as in reach of a change are the changed one and just those that use it, directly or through others. | impact.stet |
| Each line of the work list has the size of the largest knot before and after its step, given the steps above it. Adding a step leaves the recorded counts alone. | steps.stet, document.stet |

These are only tested:

- **That the cuts are cheap.** For a knot of up to 14 modules, the search is exhaustive and the page
  says "the fewest possible". It's compared with trying every order on knots of up to 6. A larger
  knot gets a local search, and the page says "the fewest found".
- Which merges are suggested, the order of the suggestions and each one's "shrinks it to".
- The shortest loop, and that a module's layer is no higher than it has to be.
- Reading pasted text, and that what the page writes reads back the same.
- Saving, Undo, and all that's drawn, including the boxes and the shading. Page tests read back the
  grid, the figures and the lists, and compare them with answers that were worked out by hand.

`stet prove --thorough` checks the proofs, and `stet test --thorough --scripts` runs the tests.

## The code

- site/src/rules has the rules, with no vars or views.
- site/src/project.stet and selection.stet have the state, and site/src/views draws it.

The page uses Stet's look, panes, data table, sortable list, code field, uploads, undo, icons,
dialogs, toasts, tabs, menus, tooltips, shortcuts and combobox. It leaves two parts that might have
drawn the grid. extra/data_table's grid sorts rows but doesn't move the columns with them, and has
nowhere to draw boxes or loops across cells. extra/zoomable would pan the names out of sight, so the
page uses only its buttons, and scrolls with the names pinned.
