# Reviews

## 2027-01-09, at 4564ee7
**No bug found in the program:** no wrong figure, wrong plan or panic. README.md understates which
platforms are slow, which is the first point for the owner below.

### What was tried
- 12,000 drawn descriptions against a separate model, which tries every combination and every set of
  upgrades, and finds a bottleneck by raising its capacity. They had loops, ties, chances of 0%,
  alternatives, shared new junctions, and amounts from a millionth to the limit. 3,638 had a plan
  with required upgrades, and 1,522 allowed no plan. Every report matched, rounded or exact, and so
  did every refusal.
- `required` misplaced, repeated, misspelled and with text after it. Budgets at the required total
  and a millionth under it, and a required total above the limit.
- Odd numbers, invisible and control characters in names, line endings and encodings. The same
  description twice, a report piped back in, a link, a folder, a pipe and a closed output.
- Sizes that each took under 5 s: 500 wells in a bank, 300 items in a row, 5,000 fixed items, 2,000
  states to an item, 60 required upgrades of 70, 2,000 alternatives and 500,000 plans.

### For the owner to decide
None of these breaks a rule of the program, but each could hurt a user. The worst are first.

1. **A tighter item behind the wells doesn't make them fast, though README.md suggests it does.** It
   calls routes side by side slow only "with nothing tighter before or behind them", and says that
   items that never change cost little. The thirty-wells ticket lets this shape be slow, but asks
   README.md to say which shapes are. Take these two lines for each N from 1 to 17, and then the
   separator, which is tighter than the wells' 85,000:

       item Well N: reservoir -> head N: 5000 at 90%, 3000 at 7%, 0 at 3%
       item Flowline N: head N -> manifold: 6000
       item Separator: manifold -> export: 60000 at 95%, 0 at 5%

   That took 212 s and 126,646,076 groups. With the flowlines left out, as README.md advises, the
   same report took 0.1 s and 60 groups. Four manifolds of five unequal wells, each with its own
   riser to that separator, hadn't finished after 300 s. Nor had 20 wells along a header of fixed,
   wide pipes after 40 s. Nothing is printed meanwhile. (Four runs shared the four cores.)
2. **An arrow that's backward at `export` can go unnoticed.** In examples/small.platform, write pump
   B as `export -> header`. Full production falls from 10,000 to 6,000 with no warning, since loops
   are allowed. Yet an item that leaves `export` or enters `reservoir` can never add anything.
3. **A comment after an upgrade's name is part of the name.** `upgrade Derate # required` is accepted
   and isn't required, so a derating written that way was left out of the plan.
4. **A misspelled junction between two upgrades gives the same warnings as the right spelling.** One
   adds a well `reservoir -> template`, and another a flowline `template -> deck`. Together they
   gain 3,000. With `templat` in the second, the plan is `nothing`. Both runs warn, in the same
   words, that each upgrade alone is cut off. README.md does say that misspellings can go unnoticed.
5. **Capitals outside A to Z split a junction with no warning,** as README.md says. With `Åsgard`
   twice and `åsgard` twice, a platform that makes 10,000 was reported as 4,000.
6. **A required upgrade shuts out every other change to its item, even one that would replace it.**
   With a required derating of the riser to 7,000, an affordable new riser written as
   `change Riser: 12000` is never chosen, and the report doesn't say why. That follows the tickets.
   Two required upgrades that give one item the very same capacities are refused too, which belongs
   with the open question in NOTES.md.
7. **A name with quotes can pass for two upgrades.** An upgrade named `A", "B` is shown as `"A", "B"`
   in the last table. NOTES.md says that quotes are shown as they are.
