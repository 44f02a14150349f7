# Reviews

Since these were written, the second review's bug and its point 3 have been fixed. So have the first
review's points 1 and 4, and the wait after *Try all* in its point 7. README.md has what holds today.

## 2027-01-09, at f1c6a46

**No bug was found.** All of this was tried on the released page, in Chromium.

- About 2,900 random actions on up to 10 modules: pins, cuts, merges, folds, pastes, counts,
  removals, *Try all*, Undo, Redo and reloads. After each, the cells, pins, red marks, cards and steps
  matched a separate model, which found the cheapest cuts for itself. Over 400 cards had a pinned loop.
- 34 odd names through *Edit as text* and the CSV, which both read back the same. Some 30 pastes and
  files in other formats.
- Two tabs, a missed save, full storage, a save cut short, and replacing work and getting it back.
  Mouse, keys, and touch at a phone's width.
- 1,000 modules with 7,000 links, and 280 modules with every count at 9,999,999 and 91 pins.

### For the owner to decide

Each of these is a known gap or could be deliberate. The likeliest to hurt comes first.

1. **"The fewest found" can be several times the cheapest.** Paste these, with a new line for each
   slash. The card suggests k → l and o → a, 4 references. Cutting just e → f, 1 reference, untangles
   it, as the page itself says when that cell is selected. Of 400 random knots of 15 modules, 100 got
   dearer cuts than they needed, and 19 by more than half. With three pins each, it was 111 and 6.

       a b 4 / b c 15 / c d 2 / d e 26 / e f 1 / f g 3 / g h 5 / h i 15 / i j 3
       j k 7 / k l 1 / l m 20 / m n 6 / n o 11 / o a 3 / i o 5 / l d 5

2. **Some misread pastes hide a knot, with no warning.** Each of these pairs is a knot of 2, and shows
   none: `a: b` / `b: a`, `a->b:3` / `b->a:1`, and `a|b|3` / `b|a|1`. The first two make four modules.
   A grid's *Total* row and column join the knot, and turn its 4 references into 16.
3. **A tab that has missed a save can take a cut that's now pinned.** With the pin ticket's sample
   open, save a pin on cart → orders without that tab hearing of it. Its card still suggests that
   link, and *Cut* adds the step with no warning. README.md promises one only for a tangle's cuts.
4. ***Edit as text* overwrites a count that another tab saves while it's open.** Open it, change
   web → cart from 5 to 99 in a second tab, and choose *Show the grid* in the first. The count is 5
   again. The dialog says only its usual "They'll replace what's in the grid."
5. **In a tangle, a tie goes to the fewest cells, and not the fewest links.** Paste `a/1 -> b/1 1`,
   `a/2 -> b/1 1`, `a/3 -> b/1 1` and `b/1 -> a/1 3`, and *Fold all*. The card suggests a/ → b/, which
   is three links, though b/ → a/ is one link with the same 3 references.
6. **Pins can go unmentioned.** Removing a module takes its pins, and the notice names only its
   references. "Replace your work?" counts modules and steps, but not pins. Undo brings them back.
7. **Two waits at 1,000 modules.** One *Try all* added 685 steps, after which a cut, an Undo and a
   reload each took 6 seconds. With a pasted grid that has 0 in its empty cells, each key typed in the
   dialog took 5.6 seconds, against 0.3 with those cells blank.

## 2027-01-09, a second review, at 43d3ece

**One bug was found.** This looked where the review above didn't, on the released page, in Chromium.

- 152 random codebases of up to 30 modules, with 304 moves of a step by the keys. A separate model
  agreed on the checklist, the *Modules* tab, the layers, each "shrinks it to", the shortest loops, the
  forecasts of a cut, the shading, and the cell that a click selects, in both orders and zoomed in.
- Dragging a step during an Undo or another tab's save. Typing counts quickly, the *Record* form,
  shortcuts and pastes under an open dialog, blocked storage, and a failed save followed by another
  tab's. Names in Hebrew and Arabic, and 16 more pastes.
- At 1,000 modules: 110 changes in a row, which kept the heap at about 25 MB, a paste of 70,000 lines,
  a chain of 1,000 layers, and 100 merges. Also a knot of 200 with every cell filled. Nothing took
  over about 5 seconds.

### The bug

**Between two names in Hebrew or Arabic, the arrow points the wrong way, so a card shows the wrong
link to cut.** Let A be `עגלה` and B be `תשלום`. They're given apart, since a viewer may reorder a
line that has both. Paste these lines, with those names for the letters:

    A B 2
    B A 7

- **The right answer** is an arrow that points from A to B, beside "2 references". That's the cheapest
  cut, it's the red mark, and it's what the card shows when the names are the letters themselves.
- **The page draws B on the left, then `→`, then A,** beside "2 references · unties it". So the arrow
  points from B to A, which is the link of 7. Nothing warns of it.
- Now select that suggestion, and choose *Pin*. The card means the other link, but its arrow points
  from A to B. So it shows the pinned link as the one to cut, which README.md rules out.

The right-hand pane's heading and the work list's steps are reversed too, and the shortest loop of a
ring of three is drawn backwards through links that don't exist. It's the same with `سلة` and `دفع`.
The grid and the saved steps are right, so the harm is to someone who follows what she reads.

### For the owner to decide

1. **More misread pastes give no warning,** which README.md allows. A slash is a new line here.
   - A grid with numbered columns, as such matrices often have: `,1,2,3` / `web,,5,` / `cart,,,2` /
     `orders,,7,`. It makes six modules, and hides the knot of cart and orders.
   - A grid with `#` in its corner: `#,a,b` / `a,0,3` / `b,1,0`. It makes modules called 0 and 1, and
     hides the knot.
   - A list of numbered modules: `1,2,3` / `2,3,1` / `3,1,2`. It's read as a grid, so a knot of 3 with
     6 references becomes a knot of 2 with 7.
   - `cart orders 2` / `orders cart 7`, with a zero-width space (U+200B) before the second line. It
     makes two modules that look the same, and hides the knot.
2. **A pin is lost once its merge is made in the real code.** With the pin ticket's sample, pin
   pay → cart, and try merging cart into orders. Paste `web -> orders 5` / `orders -> pay 9` /
   `pay -> orders 4` / `orders -> db 30`. The dialog says that 1 pin will go, but not which, and the
   card then suggests pay → orders, which holds the call that had to stay.
3. **A count that was typed and never saved can pass for the recorded one.** With that sample, select
   orders → db, type 8, and paste the sample again with 44 for its 30. "Recorded count" shows 8, under
   a sentence that says 44. A digit typed on a merged cell, which has no field, also turns up there
   once the merge is undone.
