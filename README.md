# Barrels Through Broken Equipment

`barrels` works out the exact chance of each production level of a platform whose equipment can run
at partial capacity. It also reports the usual bottlenecks, and ranks proposed upgrades by the
production that they recover.

    stet build -o tmp/barrels
    tmp/barrels examples/small.platform
    tmp/barrels --exact examples/north-field.platform

`--exact` prints every digit, and `-` in place of a file reads standard input. `--groups` also writes
a line such as `Groups calculated: 8.` on standard error. The exit code is 1 for a mistake in the
description, 2 for a wrong option or an unreadable file, and 3 if the report couldn't be written.
It's 141 if a reader such as `head` stops early.

## Describing a platform

    # One separator feeds two export pumps.
    item Separator: reservoir -> header: 10000 at 90%, 6000 at 10%
    item Pump A: header -> export: 6000 at 80%, 3000 at 10%, 0 at 10%
    item Pump B: header -> export: 5000 at 90%, 0 at 10%

    upgrade Overhaul pump A
      change Pump A: 6000

    upgrade Spare pump
      add Pump C: header -> export: 5000 at 90%, 0 at 10%

    upgrade Bigger export pumps
      change Pump A: 9000 at 80%, 4500 at 10%, 0 at 10%
      change Pump B: 7500 at 90%, 0 at 10%

| Line | Meaning |
|-|-|
| `item NAME: FROM -> TO: CAPACITIES` | Equipment that carries flow one way between two junctions. |
| `upgrade NAME` | Starts a proposal, which has one or more of the next two lines. Upgrades follow the items. |
| `add NAME: FROM -> TO: CAPACITIES` | The proposal adds this item. |
| `change NAME: CAPACITIES` | The proposal gives an item these capacities instead. |
| `unit NAME` | The label for rates, which is `bbl/d` unless you give one. |
| `# ...` | A comment, on a line of its own. |

Flow starts at the junction `reservoir`, and counts when it gets to `export`. Name the other
junctions as you like. CAPACITIES is one number for an item that never changes, or else a list whose
chances add up to exactly 100%. Numbers have no thousands separators. Items are independent of each
other.

Any new spelling makes a new junction. There's a warning on standard error if two junctions' names
differ only in capital and small letters from A to Z, or if an item is cut off from the reservoir or
the export line. **Other misspellings can go unnoticed,** and the report is then of a platform with
that junction split in two.

## Reading the report

    Combinations: 12.

    Full production       10,000  bbl/d
    Average production  8,574.00  bbl/d
    Average loss        1,426.00  bbl/d

    Level (bbl/d)    Chance  This or more
           10,000  64.8000%      64.8000%
            8,000   8.1000%      72.9000%
            6,000  16.1000%      89.0000%
            5,000   9.0000%      98.0000%
            3,000   1.0000%      99.0000%
                0   1.0000%     100.0000%

    Bottleneck          Chance  And below full
    Separator         72.9000%         8.1000%
    Pump A            26.3000%        26.3000%
    Pump B            26.3000%        26.3000%
    (no single item)   0.8000%         0.8000%

    Rank  Upgrade              Gain (bbl/d)  New average
       1  Spare pump                 865.80     9,439.80
       2  Overhaul pump A            666.00     9,240.00
       3  Bigger export pumps        604.50     9,178.50

- **Full production** is what flows with every item at its best.
- An item is a **bottleneck** when more capacity in it alone would raise production. Several can be
  at once, so the chances may add up to more than 100%. *And below full* is the chance that it's a
  bottleneck while production is being lost. *(no single item)* is a tie, as between two equally
  tight items in a row, and no item may have that name.
- An upgrade's **gain** is the change in average production if it's the only one made. To assess two
  together, put their lines in one upgrade.

## How large a platform can be

One flow calculation settles a whole group of combinations. Items that run from the same junction to
the same junction are taken together as a *bank*, so their work grows with the number of different
totals that they can make. Totals too high to make a difference aren't worked out. In these tables,
each well, separator and pump has three capacities.

| Platform | Combinations | Groups | Time |
|-|-:|-:|-:|
| 24 equal wells, straight to the export line | 282 billion | 115 | 0.004 s |
| 30 unequal wells, two trains and three pumps | 9 × 10¹⁷ | 1,489 | 0.01 s |
| The same with 40 wells, given to the nearest 100 | 5 × 10²² | 7,033 | 0.02 s |
| The same with 40 wells, given to the nearest 1 | 5 × 10²² | 674,000 | 3 s |

These shapes are still slow, and each further well or train multiplies the time:
- **Routes side by side that each have a junction of their own,** with nothing tighter before or
  behind them, such as wells on their own flowlines or trains of two separators. If a flowline never
  holds its well back, leave it out, and the wells make a bank.
- **A bank whose totals are nearly all different,** as when capacities have many decimal places.
  Each total may be a level of its own, which takes memory too: 2.5 GB for the 14 wells below.

| Platform | Combinations | Groups | Time |
|-|-:|-:|-:|
| 12 wells, each on its own flowline to the export line | 531,000 | 531,000 | 0.7 s |
| 15 such wells | 14 million | 14 million | 16 s |
| 8 trains of two separators | 43 million | 1.7 million | 1.3 s |
| 10 such trains | 3.5 billion | 60 million | 75 s |
| 12 wells given to 6 decimal places, straight to the export line | 531,000 | 531,000 | 2 s |
| 14 such wells | 4.8 million | 4.8 million | 24 s |

Banks that are side by side on different routes multiply their numbers of totals in the same way.
Each upgrade takes about as long again, though they share the machine's cores. Items that never
change cost little.

## What's proved, and what's tested

Proved, for every platform, before or after an upgrade, whenever the calculation finishes:
- No item carries more than its capacity or carries anything backward, and what enters a junction
  leaves it. The flow is worked out a bank at a time (src/flow.stet), and in each combination it can
  be shared out among the bank's items in that way (src/proofs/banks.stet).
- Every combination is in exactly one group (src/groups.stet).
- In each of a group's combinations, some flow brings the group's throughput to the export line, and
  no flow brings more. Its bottlenecks are just the items that every narrowest cut passes through.
  More capacity in one item alone raises production if it's one of those, and otherwise does
  nothing.
- Every level that can occur is listed once, from the highest down, and no other is. Its two chances
  are exactly what trying every combination would give, and the levels add up to 100%
  (src/distribution.stet).
- The average is what trying every combination would give. Full production is the flow with every
  item at its best, no combination does better, and the average loss is the difference.
- Each item that's ever a bottleneck has one row, with the likeliest first, and then so does
  *(no single item)* if it occurs. There are no other rows. Both of a row's chances are exact, and
  any shortfall at all is below full (src/bottlenecks.stet).
- An upgrade's gain is exactly the change in the average of the most that can reach the export line.
  Its new average is never more than the items on any cut could carry at their best
  (src/upgrades.stet).
- Each upgrade is listed once, in the order of the exact gains, with equal ones in the order that
  they were written. Its rank is one more than the number of upgrades that gain more.

Those claims are about the items as they were written, each with its own capacities. src/rules.stet
says what they mean by a flow and a bottleneck, and src/combinations.stet what they mean by trying
every combination.

The proofs start from the platforms that the description was read into, and stop at exact fractions.
They assume the claims of Stet's own libraries. So these are only tested:
- Reading the description, including making each upgrade's changes to a copy of the platform.
- Passing those platforms to the proved functions, putting each figure and name in its place in the
  report, and rounding and writing it.
- The counts of combinations and groups, the warnings and the exit codes.
- That grouping saves any work, since the claims would allow a group for each combination. On drawn
  platforms, no groups are added by a line that's too wide to matter, unless it divides a bank, or
  by an item that can't bring anything to the export line (src/groups.tests). Items side by side
  take no more groups than one item with their totals would (src/distribution.tests).
- That the calculation finishes, and doesn't crash. Indexes and overflow are checked at run time
  where they aren't proved, and a failed check stops the program.

Drawn descriptions, of up to six items and five upgrades, are run from their text to the printed
report, both rounded and exact. That's compared with the report of a model that tries every
combination and every cut (src/model_report.tests). On platforms of 20 and 53 items, the built
program's levels, average and a gain are compared with a different method (test/large.py).
