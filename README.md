# Module Tangle Matrix

A square grid of which modules use which. It puts them in layers, so that clean code makes a
triangle and each circular knot makes a box on the diagonal, and it suggests the cheapest links to
cut. It runs in the browser, keeps your work there, and sends nothing anywhere.

It's written in Stet, whose pages are experimental. It has only been tried in Chromium.

    stet run --watch    # serves it at http://127.0.0.1:8080
    stet release        # writes the site to site/dist

## Using it

1. **Enter the counts.** Choose *Paste your own*, and give a link on each line, such as
   `cart -> pricing 18` or `cart, pricing, 18`, or a spreadsheet's grid whose rows use its columns.
   You can also record links one at a time, or select a cell and type its count. If the right-hand
   pane is collapsed, typing or pressing Enter there reopens it, and merely selecting doesn't.
2. **Read the grid.** Select a name to shade all that a change to it could reach, or a cell to see
   its shortest loop. The *Modules* tab ranks the modules by their reach.
3. **Try cuts and merges,** either the suggested ones or your own. Each goes on the work list, with
   what it does to the largest knot. Reorder the list, remove steps, or copy it as a checklist.
   That's in Markdown, with each name in backticks so that it shows just as it does in the grid.

The grid and the figures show the codebase as the work list leaves it. The counts that you entered
stay as they were, and are what *Edit as text* and *Download as CSV* give. Undo takes back up to 100
changes, until the page is reloaded or another tab saves. A tab that has missed another's save shows
that save, in place of undoing, removing or moving a step, cutting a whole cell or a tangle's cells,
pinning or unpinning, replacing the grid from the dialog, or saving over a count that it changed. The
page asks before you leave text in the dialog, or a change that couldn't be saved. Press `?` for the
keys.

If another tab changes the modules or counts while *Edit as text* is open, the next *Show the grid*
changes nothing, keeps your text and says why, whether or not this tab heard of the save. Choosing it
again goes ahead, unless they've changed once more. *Paste your own* has no such warning.

Opening an example or choosing *Start from nothing* asks first, and says how many modules and steps
would go. It doesn't ask if the grid is empty or holds an *untouched* example: one whose modules and
counts are as they came, in any order, whatever its steps, folds and pins. It goes by the latest
save, and asks again if another tab saves other work before you've agreed.

It also follows these rules:

- A cut costs as much as the references that it removes. In a tie, the fewest links win.
- **A box of up to 14 rows gets "the fewest possible", and a larger one "the fewest found".** Up to
  18 rows, that's nearly always the fewest too. Above 18 it's a quicker guess, which can be dearer. At
  any size, it costs no more than one unpinned cell whose cut would untangle the box.
- A count that you've typed and not saved is dropped when you select something else, replace the
  grid, undo or redo, and when another tab changes that link's count. A digit or Delete does nothing
  on a folded or merged cell, which has no count to type over.
- The page's wording runs from the left, even between names in Hebrew or Arabic. In the checklist,
  such a name has invisible marks around it for that, outside its backticks. The save, *Edit as text*
  and the CSV have none, so the dialog's field may draw a line from the right, with its `->` turned.
- A module's references to itself go on the diagonal, and never make a knot. So do the references
  between two modules that are merged. With no knots, the largest is said to have 0 modules.
- A pasted line with no count is one reference, and repeated lines add up. After an arrow, a last
  word that's a number is the count, so write `ui -> layer 2, 1` if it's part of the name.
- A line that begins with `#` is skipped. So is a first line with no arrow that reads as a heading,
  such as `from, to, count` or `source, target`.
- A name may have spaces, so a line in another format, such as `a -> b 3 # note`, `a --> b` or a
  pivot table's *Grand Total*, can make up a module and hide a knot. The dialog warns of each name
  that has a space of any kind in it or ends in a hyphen. It counts them, shows the first five with
  the line where each first appears, and lets you go on. **Other misreadings aren't caught:** a
  column called *Total* becomes a module with no warning, and so does the `a<` of `a<->b`.
- A count is written in digits alone, so `1,234` is refused. On a line whose cells are parted by tabs
  or semicolons, a comma parts nothing.
- Pasting new counts over your own keeps each step whose two modules are still there, and the dialog
  says how many stay and go. A cut that you've since made in the real code then shows as having
  nothing to do.
- Replacing an untouched example with different modules or counts empties the work list, and the
  dialog says how many steps go. That includes changing one of its counts in *Edit as text*.
- Names that differ in case, or in how an accent is encoded, are two modules.
- The work list holds 1,000 steps. A knot of 200 modules and 5,000 links can need more cuts than
  that, as can a tangle or one folded cell, and then the whole lot is refused.
- It takes up to 1,000 modules, and 9,999,999 references in a link. With 200 rows, a change takes
  about a second at 1,500 links, and several seconds at 10,000.

## Folding by folder

Each leading part of a name that ends in `/` is a folder, so `db/sql/read` is in `db/` and `db/sql/`.
Select a row to fold any folder that it's in, or to open it if it's folded. Its subfolders stay as
they were. *Fold all* folds every folder at every depth, except any that holds every module, and
*Open all* opens them all. Folds are saved, Undo takes them back, and they leave an example untouched.

- **A folded folder is one row and one column,** with the number of modules that it holds. Each cell
  sums the links behind it, as the work list leaves them, and those inside it go on the diagonal.
- **A box with a folded row is a *tangle*,** since folders can use each other when no modules form a
  cycle. Its card gives the largest knot in its rows, and suggests cells to cut, but no merges. A
  folded row that holds a whole knot is marked, and is listed below the cards.
- **A folded cell lists its links,** with the most references first, and then from A to Z. Cut one,
  or the whole cell, which adds a step for each in that order, all or none. A diagonal cell can't be
  cut whole. Steps name only modules, and a folder can't be merged, removed or given a count.
- **Selecting a row** shades just the rows with a module that a change to one of its modules could
  reach. Choosing a module that's folded away selects its row.
- **Folding doesn't change** the five figures, the *Modules* tab, the work list, the checklist, *Edit
  as text* or the CSV. The layers beside the grid and in the right-hand pane are those of the rows.
- **The grid shows up to 200 rows,** counted before merges. A paste keeps the folds whose folders
  remain. If it needs more rows, it gets *Fold all*, and the dialog says so. Any change that would
  still need more is refused, with the reason.

With 1,000 modules, 7,000 links, 50 rows and 10 steps, **a change took 0.2 to 0.7 seconds,** and the
paste 1.2. The slowest shapes that were tried at that size, with no knot or with 71 knots of 14, took
up to 1.3 seconds, or 1.8 with ten merges. That's from `stet profile`, in Chromium on four cores with
no GPU.

A long work list takes a little longer. These are the seconds that test/long_list.py measured on that
machine, at 1,000 modules. All but the first have 7,000 links and 50 rows.

| Work list | Add them | Remove one | Move one | Undo | Reload |
|-|-|-|-|-|-|
| 500 cuts that each shrink a knot of 1,000 | 0.5 | 0.3 | 0.3 | 0.4 | 0.5 |
| 590 cuts, from *Try all* | 0.9 | 0.6 | 0.5 | 0.6 | 1.0 |
| 1,000 cuts, with no knot | 1.1 | 0.8 | 0.7 | 0.6 | 1.2 |
| 500 merges | 0.7 | 0.9 | 0.6 | 0.7 | 0.8 |

With 200 rows and 595 cuts, a change took up to 1.4 seconds, and a reload 1.7.

It also follows these rules:

- *Fold all* opens nothing, so a folder that holds every module stays folded if you folded it. The
  button goes by the modules that the work list leaves, and a paste by all that were pasted.
- A module whose own name ends in `/` is in the folder of that name. While a folder is folded, its
  name can't be recorded as a new module, since that would look like giving the folder a count.
- A fold goes when the last module in its folder is removed. An example opens with nothing folded.
- A folded cell shows a tried cut only once it's empty, but always lists its cuts, to put back. Its
  shortest loop is a loop of rows, and the page says so if that passes through a folder.
- A folder's diagonal lists each module's references to itself too, though no step can cut them.
- A knot of more than 200 modules never has a row for each, so the *Modules* tab and the CSV put its
  members in a quick order, without searching for cheap cuts.

## Pinning a link

Some links have to stay, such as a call that a framework requires. Select a link between two modules,
or find it in a folded cell's list, and choose *Pin*. A cell with a pinned link behind it shows a pin.
Pins are saved, Undo takes them back, and they leave an example untouched.

- **Cards, *Try all* and the red marks pass over those cells,** and take the cheapest cuts among the
  rest. The order inside a box follows, and "the fewest possible" means among the cuts that spare
  them. A card counts the pinned links between its rows, but not those inside one folded row.
- **Pins only steer the suggested cuts.** You can still cut a pinned link, alone or with its whole
  cell. The steps, the figures, the suggested merges, the *Modules* tab, the checklist, *Edit as text*
  and the CSV don't change.
- **After a merge,** a link is pinned if any recorded link in it is, and pinning or unpinning it does
  so to all of them. A recorded link that was cut before the merge isn't in it.
- **On a paste or a removal,** a pin stays or goes as a step that named its two modules would. So
  other counts over an untouched example take all its pins. The dialog says how many pins go.
- **A pin goes once its merge has been made in the real code and pasted,** if it named the module
  that was merged away. Pin the merged module's link again, or a card may suggest cutting it.

It also follows these rules:

- **If pinned cells form a loop, no cuts that spare them can untangle the box.** Its card says so, and
  names the rows on such loops. It suggests cuts that leave only those loops, calls them "the fewest
  found", and says what they shrink the box to. The rows of a pinned loop stay next to each other,
  and no link between them is red, even above the diagonal, since cutting it would free nothing.
- A pin shows nothing and steers nothing while its link is cut, has a count of 0 or is inside a merged
  module. It's kept, and is back when the link is.

With some hundreds of pins, one more took under a second at 200 rows and 1,500 links. It took about
one at 1,000 modules with most of 7,000 links pinned. That's from `stet profile`, as above.

## The rules, and what's proved

These must hold in every later version:

- Your own counts and work list are never replaced without your being asked or told first.
- Every save that today's page can write still opens, with the same counts and steps.
- The checklist, shown as Markdown, has each name exactly as the grid does.
- Folding never changes a count or a step, and every reference is in exactly one cell.
- Folding never hides a knot or makes one up. Each lies within one box or one marked row, and
  whatever is called a knot is one.
- Cuts that are said to untangle a tangle leave no cycle between its rows.
- A pinned link is never suggested as a cut, alone or as part of a cell.
- Pinning never changes a count, a step or which modules share a knot.
- An arrow is always drawn from the module that uses to the one that's used.
- A card's cuts never cost more than one unpinned cell whose cut would untangle its box.
- What another tab saves while you edit is never overwritten before you're told.

The rules in the table are proved for every codebase, by the claims in site/src/rules. The proofs
share these limits:

- They cover the answers that the page works out, and don't rule out a panic or an endless loop.
  Which rule a button calls, and what's drawn from the answer, are only tested.
- **Working out which row a module is in, and which links your pins are on, is only tested.** That
  includes which recorded links *Pin* and *Unpin* change. The rules on folding and pins are proved
  from there on.
- **With folders folded, the rules on order, boxes and cards are about rows.** Read "row" for
  "module", "cell" for "link" or "cut", and "box" for "knot". So "no cycle" means none between rows,
  and a knot inside one folded row is still there after every card's cuts. And in a tie, a tangle's
  card takes the fewest cells, which may not be the fewest links.

| Rule | Where |
|-|-|
| Two modules share a knot when each can reach the other by a chain of links, and only then. | knots.stet |
| Reordering never changes a recorded reference. Each order has every module once, each mark has the count of its row's and its column's modules, and every count has a mark. | layout.stet, grid.stet |
| In layers, a module only uses a later one if they share a knot. | layout.stet |
| Each knot has one box, which holds all of its members and no other module. There are no other boxes, so the *Knots* figure, which counts the boxes that the modules would have unfolded, is right. | layout.stet |
| Each knot has one card, and there are no others. It lists just that knot's members, and each suggestion on it is about two of them and has their own count of references. | advice.stet |
| In layers, the red marks are just those above the diagonal that aren't pinned or between two rows of one pinned loop. A card's cuts are just the red marks in its box, once each. | grid.stet, advice.stet |
| Making a card's cuts leaves no cycle through any member of its knot, unless its pins form a loop. That's so in any order, and together with any other cuts. With pins, a part of this is checked on every search, as the end of this section says. | advice.stet |
| When a card says "the fewest possible", no other list of cuts that spares the pins untangles that knot with fewer references, or with as many in fewer cuts. | advice.stet, layout.stet, ranking.stet |
| A card's cuts never take more references than any one unpinned link in its knot whose cut alone would untangle it. That's for up to 200 members, which is all that the grid can show. | advice.stet, layout.stet, ranking_single.stet |
| A cut takes away its own link and nothing else, and the total falls by just the references that it shows. | steps.stet |
| Merging keeps all outside reference counts and the total, and moves the pair's own inside the merged module. | codebase.stet, steps.stet |
| Each line of the work list has the size of the largest knot before and after its step, given the steps above it. It has "nothing to do" just when the step changes nothing. The references that the list says it cuts are all that it takes from the total. | steps.stet |
| Adding or removing a step leaves the recorded counts and the other steps alone. *Put back* removes a cut and its later repeats, and no other step. | document.stet |
| Recording a count changes no other count, no step and no pin. Once its names and its number have been read, it's refused only if it needs more than 1,000 modules or 200 rows, or names a folded folder, and then nothing changes. | document.stet |
| Removing a module takes only its own references. After that, or after pasting new counts over your own, the steps that stay are those whose two modules do, in the same order. The pins that stay are also just those whose two modules do. | document.stet |
| Two codebases count as the same just when they have the same modules and counts, in any order. That's how an untouched example is known, and how *Edit as text* knows of another tab's change. | codebase.stet |
| A save that decodes is opened, with the same counts, steps and pins, if it's within today's limits on names, counts, steps and rows. Tightening one of those limits fails the proof. | document.stet |
| The modules marked as in reach of a change are the changed ones and just those that use one of them, directly or through others. A row has the strongest shade of its modules, and none if they have none. | impact.stet |
| Folding or opening changes no count and no step. Each cell is the sum of the references from its row's modules to its column's, and the cells add up to the total. | document.stet, folding.stet, codebase.stet |
| Each knot's modules are all in one row or one box. A row's mark has the size of the largest knot that's wholly inside it, and there's no mark if there's no such knot. | tangles.stet |
| Each box has one card. It's for a knot just when the box has no folded row, and then it names exactly the modules of a real knot. A tangle's card has the size of the largest knot in its rows, and no merges. | tangles.stet |
| A cell lists just the links behind it, with their own counts. Cutting some cells makes steps for just those links, which name only modules, and none for a cell on the diagonal. | folding.stet |
| Cutting the links behind a card's cells leaves no cycle through any row of its box, unless the card says that pins form a loop. | tangles.stet |
| No card suggests a pinned link, alone or as part of a cell. The cells that count as pinned are just those with a pinned link behind them. | tangles.stet, folding.stet |
| A card names just the rows of its box that are on a loop of pinned cells. If there are any, no cuts of the other cells untangle it. | advice.stet |
| Pinning or unpinning some recorded links changes no count, no step, no fold and no other link's pin. Whatever is pinned, the cells have the same sums, and the same modules share a knot. | document.stet, folding.stet, layout.stet |
| A paste, a new count or an opening that's accepted leaves at most 200 rows, and one that's refused changes nothing. A paste of up to 200 modules always fits. Opening a folder changes no other fold. | document.stet |

These are only tested:

- **That a box of more than 14 rows gets cheap cuts,** beyond the rule on one cut above. Of 120 drawn
  knots of 15 to 18, at least 19 in each 20 get the fewest references, with pins or without. **Above
  18 rows, a card can still cost well over the cheapest,** if that takes two cuts or more. Added up
  over thirty knots of 11, the guess that's used there costs within a tenth of the cheapest, and on
  knots of 19 it makes no needless cut. A page test has the wording at 14 and at 15.
- **Which links your pins are on,** as the work list cuts and merges them. It's compared with a plain
  version that follows the references themselves.
- **What's suggested when pins form a loop:** that the cuts leave just the pinned loops, and the size
  that they leave, on knots of up to 20. That they're the cheapest, on knots of up to 4.
- How many pinned links a card counts, and that pins don't change the suggested merges.
- Which merges are suggested, and the order of the cards and of their suggestions.
- Each suggestion's "shrinks it to", the shortest loop, and which modules a merged one is said to
  hold. Each is compared with a slow, plain version on generated codebases of up to 7 modules.
- That a module's layer is no higher than it has to be, and the *Layers* figure.
- **Which folders a name is in, and so which row it gets and how many rows there are.** They're
  compared with a plain version on generated codebases.
- Which folders *Fold all* folds, which folds a paste keeps, and that a larger paste or an opening is
  refused only when it has to be. The order of a cell's links, and that each is listed and cut once.
- Reading pasted text and typed counts, the warning of odd names, and that what the page writes reads
  back the same.
- That the page asks or tells you before it replaces your work, and that a paste over an untouched
  example empties the work list. Each is also tried after another tab has saved, whether or not this
  tab noticed. That such a paste takes the pins too, and what the dialog says of them.
- That *Edit as text*, *Save* and *Record* tell you before they replace another tab's counts, and when
  a typed count is dropped.
- **Which way the arrows point.** test/drawn_order.py measures in Chromium where each line's names,
  arrows and numbers are drawn, for thirteen kinds of name. It shows the checklist and the tooltips
  in paragraphs of its own, and not in a real Markdown viewer or under the pointer.
- That a long work list can be changed in under 2 seconds. On a slow machine, test/long_list.py
  allows three times what the paste took.
- That the checklist's names show exactly. Generated names are read back by CommonMark's rule for
  code, as the test has it, and not by a real Markdown viewer.
- That *Put back* returns a link's references. Moving a step or clearing the list, saving, Undo, and
  sharing a save between tabs.
- That today's saves decode, with their folds and pins. One test opens a save that's at every limit
  from before folding, one has 1,000 modules in 200 rows, and another tries every character that a
  name may have. They have their limits written out.
- All that's drawn, including the boxes, the red marks, the pins and the shading. Page tests read
  back the grid, the figures and the lists, and compare them with answers that were worked out by hand.

Two rules are checked as the page runs:

- A save is refused unless its grid is square, and its names, counts, rows and number of steps are
  within the limits above.
- Every search for cuts checks that it left each pinned link below the diagonal, apart from those on
  a pinned loop. If it didn't, the page would panic, and not suggest cuts that leave a cycle. That
  this never happens is only tested, on knots of up to 200.

The build refuses any code that uses Stet's HTTP client, and the page may load only from its own site.

`stet prove --thorough` checks the proofs, and `stet test --thorough --scripts` runs the tests.
The scripts in test/ need Python 3 and Chromium.

## The code

- site/src/rules has the rules, with no vars or views. The files named `*_lemmas`, advice_cards,
  advice_fewest and cell_sums have only proofs, and proofs/found saves the prover its longer searches.
- site/src/project.stet and selection.stet have the state, and site/src/views draws it.

The page uses Stet's look, panes, data table, sortable list, code field, uploads, undo, icons,
dialogs, toasts, tabs, menus, tooltips, shortcuts and combobox. It leaves two parts that might have
drawn the grid. extra/data_table's grid sorts rows but doesn't move the columns with them, and has
nowhere to draw boxes or loops across cells. extra/zoomable would pan the names out of sight, so the
page uses only its buttons, and scrolls with the names pinned. It also leaves extra/tree_view for the
folders, since a tree keeps a folder's modules together, and the grid's rows go by layer.
