# Reviews

## 2027-01-09, at 4564ee7
**No bug found in the program:** no wrong figure, wrong plan or panic. README.md understates which
platforms are slow, which is the first point for the owner below.

### What was tried
- 12,000 drawn descriptions against a separate model, which tries every combination and every set of
  upgrades, and finds a bottleneck by raising its capacity. They had loops, ties, chances of 0%,
  alternatives, shared new junctions, and amounts from a millionth to the limit. 3,638 had a plan
  with required upgrades, and 1,522 allowed no plan. Every report matched, rounded or exact, and so
  did every refusal.
- `required` misplaced, repeated, misspelled and with text after it. Budgets at the required total
  and a millionth under it, and a required total above the limit.
- Odd numbers, invisible and control characters in names, line endings and encodings. The same
  description twice, a report piped back in, a link, a folder, a pipe and a closed output.
- Sizes that each took under 5 s: 500 wells in a bank, 300 items in a row, 5,000 fixed items, 2,000
  states to an item, 60 required upgrades of 70, 2,000 alternatives and 500,000 plans.

### For the owner to decide
None of these breaks a rule of the program, but each could hurt a user. The worst are first.

1. **A tighter item behind the wells doesn't make them fast, though README.md suggests it does.** It
   calls routes side by side slow only "with nothing tighter before or behind them", and says that
   items that never change cost little. The thirty-wells ticket lets this shape be slow, but asks
   README.md to say which shapes are. Take these two lines for each N from 1 to 17, and then the
   separator, which is tighter than the wells' 85,000:

       item Well N: reservoir -> head N: 5000 at 90%, 3000 at 7%, 0 at 3%
       item Flowline N: head N -> manifold: 6000
       item Separator: manifold -> export: 60000 at 95%, 0 at 5%

   That took 212 s and 126,646,076 groups. With the flowlines left out, as README.md advises, the
   same report took 0.1 s and 60 groups. Four manifolds of five unequal wells, each with its own
   riser to that separator, hadn't finished after 300 s. Nor had 20 wells along a header of fixed,
   wide pipes after 40 s. Nothing is printed meanwhile. (Four runs shared the four cores.)
2. **An arrow that's backward at `export` can go unnoticed.** In examples/small.platform, write pump
   B as `export -> header`. Full production falls from 10,000 to 6,000 with no warning, since loops
   are allowed. Yet an item that leaves `export` or enters `reservoir` can never add anything.
3. **A comment after an upgrade's name is part of the name.** `upgrade Derate # required` is accepted
   and isn't required, so a derating written that way was left out of the plan.
4. **A misspelled junction between two upgrades gives the same warnings as the right spelling.** One
   adds a well `reservoir -> template`, and another a flowline `template -> deck`. Together they
   gain 3,000. With `templat` in the second, the plan is `nothing`. Both runs warn, in the same
   words, that each upgrade alone is cut off. README.md does say that misspellings can go unnoticed.
5. **Capitals outside A to Z split a junction with no warning,** as README.md says. With `Åsgard`
   twice and `åsgard` twice, a platform that makes 10,000 was reported as 4,000.
6. **A required upgrade shuts out every other change to its item, even one that would replace it.**
   With a required derating of the riser to 7,000, an affordable new riser written as
   `change Riser: 12000` is never chosen, and the report doesn't say why. That follows the tickets.
   Two required upgrades that give one item the very same capacities are refused too, which belongs
   with the open question in NOTES.md.
7. **A name with quotes can pass for two upgrades.** An upgrade named `A", "B` is shown as `"A", "B"`
   in the last table. NOTES.md says that quotes are shown as they are.

## 2027-01-09, a second review, at f8fd1f5
**No bug found:** no wrong figure, plan or warning, and no panic. The seven points above still stand.

### What was tried
- 24,000 drawn platforms of 12 to 45 items, in series and side by side, against a separate method
  that uses no flows or cuts. Every level, average and item's bottleneck row matched exactly.
- 465 drawn budgets with 15 to 18 upgrades, some required, against a model that tries every allowed
  plan. 364 had more than the 4,096 plans of one batch, and the largest had 160,944. Every row of
  what less money would buy matched, and so did every *Lost without it*.
- The warnings of 8,000 drawn descriptions, with and without a budget, against a separate model.
- 30,000 damaged descriptions: cut short, with lines moved or repeated, or with stray bytes. Each got
  a report or a one-line refusal.
- Odd, repeated and misplaced options, odd file names, and each standard stream closed.
- Shapes that each took under 5 s: `--exact` on 40 wells whose chances have 16 places, ten banks in
  a row, recycle lines, banks that are cut off, and a platform reversed or shuffled.

### For the owner to decide
The first three are slow because of routes side by side, which the thirty-wells ticket allows. But
the tickets ask README.md to say what's slow, and a user wouldn't expect these from reading it.

1. **A plan can take far longer than the platform, though README.md says it takes about as long.**
   Take the items of test/cases/thirty-wells.platform, and this upgrade for each N from 1 to 9:

       upgrade Satellite N
         cost 100
         add Sat N: reservoir -> head N: 5000 at 90%, 3000 at 7%, 0 at 3%
         add Line N: head N -> manifold: 6000

   The report and ranking take 0.03 s, but `--budget 1000` took 190 s for its 512 plans. Each
   further satellite multiplies that by four, and not by two. With the wells written straight to
   the manifold, the same report took 0.5 s.
2. **Shut-in wells double the time and the memory, if their flowlines can fail.** Add these two
   lines to the same items, for each N from 1 to 14:

       item Shut N: reservoir -> head N: 0
       item Line N: head N -> manifold: 6000 at 99%, 0 at 1%

   Nothing can flow there, yet the run went from 0.01 s and 1,489 groups to 61 s, 22 million groups
   and 1.3 GB. With fixed flowlines it stays fast. README.md says that, on drawn platforms, an item
   that can't bring anything to the export line adds no groups. That test draws only items that are
   cut off, leave `export` or enter `reservoir`. README.md warns of memory only for banks.
3. **Stages in a row multiply too, even with only two trains side by side.** Each stage had two
   trains of two items, with three capacities each, between common headers. Six stages took 1 s,
   seven took 8 s, and eight (32 items) took 52 s.
4. **Two decimal places are enough to make a bank very slow,** where README.md says "many". Thirty
   wells of 2,000 to 8,000, with three capacities each and straight to the export line, took 21 s
   with one place. With two, the run was stopped after 240 s, at 6.6 GB and with nothing printed.
5. **A slipped capital in an item's name lets a plan buy both of two alternatives, with no warning.**
   Give the items of examples/small.platform two vendors' offers for one pump, one with
   `add Pump C` and one with `add pump C`. The plan pays for both, and counts both pumps' flow. With
   one spelling it picks one. NOTES.md says that names are case-sensitive, but only junctions get a
   warning.
