# Reviews

## 2027-01-09, at f1c6a46

**No bug was found.** All of this was tried on the released page, in Chromium.

- About 2,900 random actions on up to 10 modules: pins, cuts, merges, folds, pastes, counts,
  removals, *Try all*, Undo, Redo and reloads. After each, the cells, pins, red marks, cards and steps
  matched a separate model, which found the cheapest cuts for itself. Over 400 cards had a pinned loop.
- 34 odd names through *Edit as text* and the CSV, which both read back the same. Some 30 pastes and
  files in other formats.
- Two tabs, a missed save, full storage, a save cut short, and replacing work and getting it back.
  Mouse, keys, and touch at a phone's width.
- 1,000 modules with 7,000 links, and 280 modules with every count at 9,999,999 and 91 pins.

### For the owner to decide

Each of these is a known gap or could be deliberate. The likeliest to hurt comes first.

1. **"The fewest found" can be several times the cheapest.** Paste these, with a new line for each
   slash. The card suggests k → l and o → a, 4 references. Cutting just e → f, 1 reference, untangles
   it, as the page itself says when that cell is selected. Of 400 random knots of 15 modules, 100 got
   dearer cuts than they needed, and 19 by more than half. With three pins each, it was 111 and 6.

       a b 4 / b c 15 / c d 2 / d e 26 / e f 1 / f g 3 / g h 5 / h i 15 / i j 3
       j k 7 / k l 1 / l m 20 / m n 6 / n o 11 / o a 3 / i o 5 / l d 5

2. **Some misread pastes hide a knot, with no warning.** Each of these pairs is a knot of 2, and shows
   none: `a: b` / `b: a`, `a->b:3` / `b->a:1`, and `a|b|3` / `b|a|1`. The first two make four modules.
   A grid's *Total* row and column join the knot, and turn its 4 references into 16.
3. **A tab that has missed a save can take a cut that's now pinned.** With the pin ticket's sample
   open, save a pin on cart → orders without that tab hearing of it. Its card still suggests that
   link, and *Cut* adds the step with no warning. README.md promises one only for a tangle's cuts.
4. ***Edit as text* overwrites a count that another tab saves while it's open.** Open it, change
   web → cart from 5 to 99 in a second tab, and choose *Show the grid* in the first. The count is 5
   again. The dialog says only its usual "They'll replace what's in the grid."
5. **In a tangle, a tie goes to the fewest cells, and not the fewest links.** Paste `a/1 -> b/1 1`,
   `a/2 -> b/1 1`, `a/3 -> b/1 1` and `b/1 -> a/1 3`, and *Fold all*. The card suggests a/ → b/, which
   is three links, though b/ → a/ is one link with the same 3 references.
6. **Pins can go unmentioned.** Removing a module takes its pins, and the notice names only its
   references. "Replace your work?" counts modules and steps, but not pins. Undo brings them back.
7. **Two waits at 1,000 modules.** One *Try all* added 685 steps, after which a cut, an Undo and a
   reload each took 6 seconds. With a pasted grid that has 0 in its empty cells, each key typed in the
   dialog took 5.6 seconds, against 0.3 with those cells blank.
