# Module Tangle Matrix

This page helps you untangle a codebase that you've inherited. You give it the number of times that
each module refers to each other one. It finds the *knots*, in which modules use each other in a
circle, suggests the cheapest links to cut, and gives you the cuts as a checklist.

It runs in the browser, keeps your work there, and sends nothing anywhere. It's written in Stet,
whose pages are experimental, and it has only been tried in Chromium.

## Try it

1. Run `stet run --watch` in this folder, and open http://127.0.0.1:8080. The page begins with a
   made-up shop.
2. Choose *Paste your own*, paste these lines, and choose *Show the grid*. The first says that web
   refers to cart 5 times.

   ```
   web -> cart 5
   cart -> orders 2
   orders -> cart 7
   orders -> pay 9
   pay -> cart 4
   orders -> db 30
   ```

3. Read the grid. Each number says how often its row uses its column. The modules are in layers, so
   clean code makes a triangle below the diagonal. Here cart, pay and orders are a knot, and have a
   box round them. The 2 above the diagonal is red, which means that it's a suggested cut.

   ```
            db  cart  pay  orders  web
   db        .     .    .       .    .
   cart      .     .    .       2    .
   pay       .     4    .       .    .
   orders   30     7    9       .    .
   web       .     5    .       .    .
   ```

4. Find the card headed "A knot of 3". It says "1 cut untangles it" and "2 references, the fewest
   possible". Choose *Cut* beside cart → orders. The box goes, and the cut is added to the *work
   list*.
5. Choose *Copy* on the work list. Your clipboard now holds this checklist, in Markdown.

   ```
   1 step, cutting 2 references. The largest knot had 3 modules, and now there's none.

   - [ ] Cut `cart` → `orders` (2 references, largest knot 3 → 0)
   ```

From here, you can select a name to shade all that a change to it could reach, or a cell to see its
shortest loop. You can also merge two modules, *pin* a link that has to stay, or *fold* a folder
into one row. Press `?` for help and the keys.

## What's proved, and what's only tested

Stet's prover has checked the main answers for every codebase. The knots are exactly the real ones.
Reordering, folding and merging lose no reference. The suggested cuts include no pinned link, and
they leave no cycle unless the pins form one. When a card says "the fewest possible", no other cuts
that spare the pins untangle it for less.

Among the rules below, a note such as *(Proved: knots.)* covers the sentences before it in that
item, and names the files in site/src/rules that claim them. **Everything else is only tested.** The
proofs have these limits:

- They cover the answers that the page works out, and don't rule out a panic or an endless loop.
  Which rule a button calls, and all that's drawn from the answer, are only tested.
- Finding which row a module is in, and which links your pins are on, is only tested. The rules on
  folding and pins are proved from there on.
- With folders folded, the rules on order, boxes and cards are about rows. Read "row" for "module",
  "cell" for "link" and "box" for "knot". A knot inside one folded row outlasts every card's cuts.

Reading pasted text, saving, Undo, sharing a save between tabs, and asking before your work is
replaced are only tested. So is how cheap a large knot's cuts are, beyond the one promise given
below.

## The rules

The rules in **bold** must hold in every later version.

### Entering counts

- You can paste a link on each line, such as `cart -> pricing 18` or `cart, pricing, 18`, or a
  spreadsheet's grid whose rows use its columns. A line with no count is one reference, and repeated
  lines add up. What *Edit as text* and *Download as CSV* write reads back the same.
- After an arrow, a last word that's a number is the count, so write `ui -> layer 2, 1` if it's part
  of the name. A count is written in digits alone, so `1,234` is refused. On a line whose cells are
  parted by tabs or semicolons, a comma parts nothing.
- A line that begins with `#` is skipped. So is a first line with no arrow that reads as a heading,
  such as `from, to, count` or `source, target`.
- Names that differ in case, or in how an accent is encoded, are two modules.
- A name may have spaces, so a line in another format, such as `a -> b 3 # note`, `a --> b` or a
  pivot table's *Grand Total*, can make up a module and hide a knot. The dialog warns of each name
  that has any kind of space in it or ends in a hyphen. It counts them, shows the first five with
  the line where each first appears, and lets you go on. Other misreadings aren't caught, so a
  column called *Total* becomes a module with no warning, and so does the `a<` of `a<->b`.
- You can also *Record* one link, or select a cell and type its count. Typing or pressing Enter
  there reopens the right-hand pane if it's collapsed, and merely selecting doesn't. A digit or
  Delete does nothing on a folded or merged cell.
- Recording a count changes no other count, no step and no pin. Once its names and number have been
  read, it's refused only if it needs too many modules or rows, or names a folded folder as a new
  module, and then nothing changes. *(Proved: document.)*
- A count that you've typed and not saved is dropped when you select something else, replace the
  grid, undo or redo, and when another tab changes that link's count.

### Replacing your work

- **Your own counts and work list are never replaced without your being asked or told first.** The
  page also asks before you leave text in the dialog, or a change that couldn't be saved.
- An example is *untouched* while its modules and counts are as they came, in any order, whatever
  its steps, folds and pins. *(Proved, for the comparing of counts: codebase.)*
- Opening an example or choosing *Start from nothing* asks first, and says how many modules and
  steps would go, unless the grid is empty or holds an untouched example. An example opens with
  nothing folded.
- Removing a module takes only its own references. After that, or a paste over your own counts, the
  steps and pins that stay are just those whose two modules do, and the steps keep their order.
  *(Proved: document.)*
- Other modules or counts over an untouched example take all of its steps and pins, even if you only
  changed one count in *Edit as text*. *(Proved, once it's known to be an example: document.)*
- Before a paste, the dialog says how many steps stay and go, and how many pins go. A cut that
  you've since made in the real code then has nothing to do. Once you've made a merge there, a pin
  that named the lost module goes, so pin the merged link again or a card may suggest cutting it.

### Saving, Undo and other tabs

- The counts, steps, folds and pins are all saved. Undo takes back up to 100 changes to them, until
  the page is reloaded or another tab saves.
- **Every save that today's page can write still opens, with the same counts and steps.** It has the
  same pins too. *(Proved, for a save that decodes, so tightening a limit on names, counts, steps or
  rows fails the proof: document.)* A save is refused unless its grid is square and it's within
  those limits, which is checked whenever one is read.
- A tab can miss another's save, as when it's frozen. It then shows that save and a notice, in place
  of undoing, redoing, removing, moving, clearing or putting back steps, cutting a whole cell or a
  tangle's cells, pinning, unpinning, replacing the grid from the dialog, or saving over a count
  that the other tab changed. Any other change goes ahead, on the latest save.
- The question before a fresh start is about the latest save, and is asked again if another tab
  saves other work before you've agreed.
- **What another tab saves while you edit is never overwritten before you're told.** If it changes
  the modules or counts while *Edit as text* is open, the next *Show the grid* changes nothing,
  keeps your text and says why, whether or not this tab heard of the save. Choosing it again goes
  ahead, unless they've changed once more. *Paste your own* has no such warning.

### The grid and its knots

- The grid and the figures show the codebase as the work list leaves it. *Edit as text* and the CSV
  give the counts as you entered them.
- Two modules share a knot when each can reach the other by a chain of links, and only then.
  *(Proved: knots.)*
- A module's references to itself go on the diagonal, and never make a knot. With no knots, the
  largest is said to have 0 modules.
- Reordering never changes a recorded reference. Each order has every module once, and each count
  has a mark in its own row and column. *(Proved: layout, grid.)*
- In layers, a module only uses a later one if they share a knot. Each knot has one box, which holds
  just its members, and there are no other boxes. The *Knots* figure counts the boxes that the
  modules would have unfolded. *(Proved: layout.)* No module's layer is higher than it has to be.
- Selecting a row shades its modules and just those that use one of them, directly or through
  others. A row has the strongest shade of its modules, and none if they have none.
  *(Proved: impact.)* The *Modules* tab ranks the modules by that reach.
- **An arrow is always drawn from the module that uses to the one that's used.** The wording runs
  from the left, even between names in Hebrew or Arabic. In the checklist, such a name has invisible
  marks outside its backticks for that. The save, *Edit as text* and the CSV have none, so the
  dialog's field may draw a line from the right, with its `->` turned.

### The suggested cuts

- Each box has one card, and there are no others. It lists just the box's members, and each
  suggestion is about two of them and has their own count of references. *(Proved: advice,
  tangles.)*
- In layers, the red marks are just those above the diagonal that aren't pinned or between two rows
  of one pinned loop. A card's cuts are the red marks in its box, once each. *(Proved: grid,
  advice.)*
- **Cuts that are said to untangle a box leave no cycle through any of its rows.** That's so in any
  order, and together with any other cuts. *(Proved: advice, tangles.)* With pins, a part of this is
  checked on every search: the page would panic sooner than use an order that cuts a pinned link.
  That it never has to is only tested, on knots of up to 200.
- A cut costs as much as the references that it removes, and in a tie the fewest links win. The cuts
  for a box with a folded row are cells, so there the fewest cells win, which may not be the fewest
  links.
- A box of up to 14 rows gets "the fewest possible", and no other cuts that spare the pins untangle
  it with fewer references, or with as many in fewer cuts. *(Proved: advice, layout, ranking.)*
- A larger box gets "the fewest found". Up to 18 rows, that's nearly always the fewest too. Above 18
  it's a quicker guess, which can cost well over the cheapest if that takes two cuts or more.
- **A card's cuts never cost more than one unpinned cell whose cut would untangle its box.**
  *(Proved, for all the sizes that the grid can show: advice, layout, ranking.)*

### The work list

- You can try the suggested cuts and merges or your own, and reorder, remove or clear the steps.
- A cut takes away its own link and nothing else, and the total falls by just the references that it
  shows. A merge keeps all outside reference counts and the total, and moves the pair's own
  references to the diagonal. *(Proved: steps, codebase.)*
- Each line has the size of the largest knot before and after its step, given the steps above it. It
  has "nothing to do" just when the step changes nothing. The references that the list says it cuts
  are all that it takes from the total. *(Proved: steps.)*
- Adding or removing a step leaves the recorded counts and the other steps alone. *Put back* removes
  a cut and its later repeats, and no other step. *(Proved: document.)* The link's references then
  return.
- **The checklist, shown as Markdown, has each name exactly as the grid does.** That's why the names
  are in backticks.

### Folding

- Each leading part of a name that ends in `/` is a folder, so `db/sql/read` is in `db/` and
  `db/sql/`. A module whose own name ends in `/` is in the folder of that name.
- Select a row to fold any folder that it's in, or to open it if it's folded. A fold stays until its
  folder goes, whether by a paste or by the removal of its last module.
- Opening a folder changes no other fold, so its subfolders stay as they were. *(Proved: document.)*
- *Fold all* folds every folder at every depth, except any that holds every module, and it opens
  nothing. It goes by the modules that the work list leaves. *Open all* opens every folder.
- A folded folder is one row and one column, and shows how many modules it holds. Choosing one of
  them selects that row. Steps name only modules, and a folder can't be merged, removed or given a
  count.
- **Folding never changes a count or a step, and every reference is in exactly one cell.** Each cell
  sums the references from its row's modules to its column's, so those inside a folder go on the
  diagonal. *(Proved: document, folding, codebase.)*
- Folding doesn't change the five figures, the *Modules* tab, the work list, the checklist, *Edit as
  text* or the CSV. The layers beside the grid and in the right-hand pane are those of the rows.
- A box with a folded row is a *tangle*, since folders can use each other when no modules form a
  cycle. Its card gives the size of the largest knot in its rows, and suggests cells to cut, but no
  merges. *(Proved: tangles.)*
- **Folding never hides a knot or makes one up. Each lies within one box or one marked row, and
  whatever is called a knot is one.** A row is marked just when a whole knot is inside it, with the
  size of the largest. *(Proved: tangles.)* Those rows are listed below the cards.
- A folded cell lists just the links behind it, with their own counts. Cutting it whole makes steps
  for just those links, and a cell on the diagonal can't be cut whole. *(Proved: folding.)* The list
  and the steps have each link once, with the most references first, and then from A to Z. You can
  also cut one link alone. A folder's diagonal lists each module's references to itself too, though
  no step can cut them.
- A folded cell shows a tried cut only once it's empty, but always lists its cuts, to put back. Its
  shortest loop is a loop of rows, and the page says so if that passes through a folder.

### Pins

- To pin a link that has to stay, such as a call that a framework requires, select it or find it in
  a folded cell's list, and choose *Pin*. Its cell then shows a pin. A card counts the pinned links
  between its rows, but not those inside one folded row.
- **A pinned link is never suggested as a cut, alone or as part of a cell.** The cells that count as
  pinned are just those with a pinned link behind them. *(Proved: tangles, folding.)* The cards,
  *Try all* and the red marks take the cheapest cuts among the rest, and the order inside a box
  follows. You can still cut a pinned link yourself, alone or with its whole cell.
- **Pinning never changes a count, a step or which modules share a knot.** Nor does it change a
  fold, a cell's sum or another link's pin. *(Proved: document, folding, layout.)* The figures, the
  suggested merges, the *Modules* tab, the checklist, *Edit as text* and the CSV stay the same too.
- After a merge, a link is pinned if any recorded link in it is, and pinning or unpinning it does so
  to all of them. A recorded link that was cut before the merge isn't in it.
- A pin shows nothing and steers nothing while its link is cut, has a count of 0 or is inside a
  merged module. It's kept, and is back when the link is.
- If pinned cells form a loop, no cuts of the other cells untangle the box, and its card names just
  the rows on such loops. *(Proved: advice.)* It suggests cuts that leave only those loops, calls
  them "the fewest found", and says what they shrink the box to. The rows of a pinned loop stay next
  to each other.

### Limits and times

- The page takes up to 1,000 modules, 9,999,999 references in a link, and a file of 5,000,000 bytes.
- The work list holds 1,000 steps. A large knot, a tangle or one folded cell can need more cuts than
  there's room for, and then they're all refused.
- The grid shows up to 200 rows, counted before merges. A paste, a new count or an opening that
  would need more is refused and changes nothing, and a paste of up to 200 modules always fits.
  *(Proved: document.)* The page gives the reason, and refuses only when it has to. If a paste
  doesn't fit with the folds that it keeps, it first gets *Fold all*, by all the modules pasted, and
  the dialog says so.
- A knot of more than 200 modules never has a row for each, so the *Modules* tab and the CSV put its
  members in a quick order, without searching for cheap cuts.
- A long work list can be changed in under 2 seconds. On a slow machine, the test of that allows
  three times what the paste took.

These times are from Chromium, on four cores with no GPU. Those with a long list include a reload.

| Codebase | Seconds for a change |
|-|-|
| 200 rows and 1,500 links, even with hundreds of pins | about 1 |
| 200 rows and 10,000 links | several |
| 200 rows and 595 cuts | up to 1.7 |
| 1,000 modules, 7,000 links, 50 rows and 10 steps | 0.2 to 0.7, and 1.2 for the paste |
| The same with most links pinned | about 1 |
| The slowest shapes tried at that size, with no knot or 71 knots of 14 | up to 1.3, or 1.8 with ten merges |
| 1,000 modules, with 500 to 1,000 cuts or 500 merges | 0.3 to 1.2 |

## For the next programmer

`stet prove --thorough` checks the proofs, and `stet test --thorough --scripts` runs the tests,
whose scripts need Python 3 and Chromium. `stet release` writes the site to site/dist. The build
refuses any code that uses Stet's HTTP client, and the page may load only from its own site.

- site/src/rules has the rules, with no vars or views. The files named `*_lemmas`, advice_cards,
  advice_fewest and cell_sums have only proofs, and proofs/found saves the prover its longer
  searches. ranking.stet says which search for cuts a knot gets.
- site/src/project.stet and selection.stet have the state, and site/src/views draws it. Each change
  in project.stet says whether it stops for a missed save.
- Tests are beside what they test, and share page_helpers.tests and rules/helpers.tests.
  large_codebases.tests has the page at its limits, and test/long_list.py times a long work list.

The tests go this far:

- Page tests read back the grid, the figures and the lists, and compare them with answers that were
  worked out by hand. Those cover which merges are suggested, and the order of the cards and their
  cuts. Replacing work is also tried after another tab has saved, whether or not this tab noticed.
- Slow, plain versions check a module's row, the links that pins are on, each "shrinks it to", the
  shortest loop and what a merged module holds, on generated codebases of up to 7 modules.
- Of 120 drawn knots of 15 to 18, at least 19 in each 20 get the fewest references, with pins or
  without. The quicker guess costs within a tenth of the cheapest when added up over thirty knots of
  11, and makes no needless cut on knots of 19. The cuts around a pinned loop are checked on knots
  of up to 20, and are shown to be the cheapest on knots of up to 4.
- The tests that today's saves decode have their limits written out, and try every character of a
  name.
- test/drawn_order.py measures where the arrows and names are drawn, for thirteen kinds of name. No
  test uses a real Markdown viewer or a tooltip under the pointer. The checklist's names are read
  back by the test's own copy of CommonMark's rule for code.

The page uses Stet's look, panes, data table, sortable list, code field, uploads, undo, icons,
dialogs, toasts, tabs, menus, tooltips, shortcuts and combobox. It leaves two parts that might have
drawn the grid. extra/data_table's grid sorts rows but doesn't move the columns with them, and has
nowhere to draw boxes or loops across cells. extra/zoomable would pan the names out of sight, so the
page uses only its buttons, and scrolls with the names pinned. It also leaves extra/tree_view for
the folders, since a tree keeps a folder's modules together, and the grid's rows go by layer.
