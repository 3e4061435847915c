# Barrels Through Broken Equipment

`barrels` is a command for engineers who want to know what an offshore platform will produce when
its wells, pumps and separators can weaken or fail. You describe the equipment, and it works out the
exact chance of each production level. It also finds the usual bottlenecks, ranks proposed upgrades
by the production that they recover, and chooses the best of them for a budget.

## Running it

In the project's folder, build the program and run it on the small example:

    stet build -o tmp/barrels
    tmp/barrels examples/small.platform

That file describes three items of equipment and three proposed upgrades:

    # One separator feeds two export pumps.
    item Separator: reservoir -> header: 10000 at 90%, 6000 at 10%
    item Pump A: header -> export: 6000 at 80%, 3000 at 10%, 0 at 10%
    item Pump B: header -> export: 5000 at 90%, 0 at 10%

    upgrade Overhaul pump A
      cost 300
      change Pump A: 6000

    upgrade Spare pump
      cost 700
      add Pump C: header -> export: 5000 at 90%, 0 at 10%

    upgrade Bigger export pumps
      cost 250
      change Pump A: 9000 at 80%, 4500 at 10%, 0 at 10%
      change Pump B: 7500 at 90%, 0 at 10%

The program prints this report:

    Combinations: 12.

    Full production       10,000  bbl/d
    Average production  8,574.00  bbl/d
    Average loss        1,426.00  bbl/d

    Level (bbl/d)    Chance  This or more
           10,000  64.8000%      64.8000%
            8,000   8.1000%      72.9000%
            6,000  16.1000%      89.0000%
            5,000   9.0000%      98.0000%
            3,000   1.0000%      99.0000%
                0   1.0000%     100.0000%

    Bottleneck          Chance  And below full
    Separator         72.9000%         8.1000%
    Pump A            26.3000%        26.3000%
    Pump B            26.3000%        26.3000%
    (no single item)   0.8000%         0.8000%

    Rank  Upgrade              Gain (bbl/d)  New average
       1  Spare pump                 865.80     9,439.80
       2  Overhaul pump A            666.00     9,240.00
       3  Bigger export pumps        604.50     9,178.50

- A **combination** is one capacity for each item. **Full production** has every item at its best.
- An item is a **bottleneck** when more capacity in it alone would raise production. Several can be
  at once, so the chances may add up to more than 100%. *And below full* is the chance that it's a
  bottleneck while production is being lost. *(no single item)* is a tie, as between two equally
  tight items in a row, and no item may have that name.
- An upgrade's **gain** is the change in average production if it's the only one made.

`--exact` prints every digit, and `-` in place of a file reads standard input. The exit code is 1
for a mistake in the description or a budget that allows no plan, 2 for a wrong option or an
unreadable file, 3 if the report couldn't be written, and 141 if a reader such as `head` stops
early.

## Describing a platform

Each item carries flow one way between two *junctions*. Flow starts at the junction `reservoir`, and
counts when it gets to `export`. You name the other junctions as you like.

| Line | Meaning |
|-|-|
| `item NAME: FROM -> TO: CAPACITIES` | The platform has this item. Items come before upgrades. |
| `upgrade NAME` | This starts a proposal, which has one or more `add` or `change` lines. |
| `add NAME: FROM -> TO: CAPACITIES` | The proposal adds this item. |
| `change NAME: CAPACITIES` | The proposal gives one of today's items these capacities instead. |
| `cost AMOUNT` | The proposal costs this much, which may be 0. Only `--budget` needs it. |
| `required` | The proposal has to be bought. This or a cost goes once, anywhere among its lines. |
| `unit NAME` | Rates have this label in place of `bbl/d`. |
| `# ...` | This is a comment, which needs a line of its own. |

CAPACITIES is one number for an item that never changes, or else a list whose chances add up to
exactly 100%. Items are independent of each other. Numbers have no thousands separators. No word of
an upgrade's name may start with `#`, unless a digit from 0 to 9 comes next, as in `Offer #1`.

Any new spelling makes a new junction or a different item. You get a warning on standard error if
two names differ only in capitals from A to Z, if an item is cut off from `reservoir` or `export`,
or if it points backward, out of `export` or into `reservoir`. **These slips can go unnoticed:**
- Any other misspelling splits a junction in two, with no warning if both halves are connected.
- A backward arrow anywhere else looks just like a recycle line.
- A comment after a unit's name becomes part of that name, which may have a `#` in it.

## Spending a budget

Gains don't add up, since two upgrades may recover the same barrels or be worthless apart. So a
budget tries every *plan*, or set of upgrades made together, that it allows. Every upgrade then
needs a cost. `tmp/barrels --budget 975 examples/small.platform` adds this to the report:

    Budget             975
    Cost of plan       950
    Gain            938.40  bbl/d
    New average   9,512.40  bbl/d

    In the plan          Cost  Lost without it (bbl/d)
    Spare pump            700                   333.90
    Bigger export pumps   250                    72.60

    Cost  Gain (bbl/d)  Best plan
       0          0.00  nothing
     250        604.50  "Bigger export pumps"
     300        666.00  "Overhaul pump A"
     700        865.80  "Spare pump"
     950        938.40  "Spare pump", "Bigger export pumps"

- Two upgrades are **alternatives** if they change the same item, or add items of exactly the same
  name. A plan is **allowed** if it costs no more than the budget, has every required upgrade and
  has no two alternatives. If none is allowed, the command says why and prints no report.
- The **best plan** has the highest exact average. Ties go to the lower cost, then to fewer
  upgrades, and then to the plan with the earliest-written upgrade that the other lacks.
- **Lost without it** is how far the plan's average falls if that upgrade alone is left out. It can
  be negative for required work, and so can the plan's gain, which is measured from today.
- The last table is **what less money would buy.** Each row is the best plan for any budget from its
  own cost up to the next row's.
- A plan's upgrades share the new junctions that they name, so one may lay a line for another's
  well. Each then gets a warning that it's cut off by itself, which is harmless. A warning that an
  item is cut off **in every plan** often means a misspelled junction.

## What's fast and what's slow

The program divides the combinations into *groups* that have the same production and bottlenecks,
and works out one flow for each group. `--groups` writes a line such as `Groups calculated: 8.` on
standard error.

Items that run from the same junction to the same junction make a *bank*, and only their total
matters. A *well* is any item that leaves `reservoir`. A line is *wide* if it's the only way out of
its junction, and even at its lowest is wider than all the wells behind it at their best. Its two
ends count as one junction, so wells on wide flowlines make a bank too. Thirty wells in a bank, with
two trains of separators and three pumps, have 9 × 10¹⁷ combinations, and take a hundredth of a
second.

These shapes are slow, and nothing is printed until the run ends. The times are rough, on four
cores.
- **Routes side by side that each have a junction of their own** multiply the time, even behind a
  tighter item. Fifteen wells on flowlines that aren't wide take 25 s. Ten trains of two separators
  take a minute, and so do eight stages in a row with two such trains each.
- **Flowlines stay slow where wells draw on a shared item that's wider than those lines.** That item
  is the one that leaves `reservoir`, so the lines are measured against it.
- **Flowlines that can fail** are never wide, even on wells that are shut in. Ten wells on such
  lines take 8 s, and twelve take minutes and over 1 GB.
- **A bank with very many totals** is slow and large. Thirty wells of 2,000 to 8,000 take 2 s if
  they're given to the nearest 1, but five minutes and 7 GB if they're given to two decimal places.
- **A budget that stretches to many upgrades** is slow, since each allowed plan is worked out in
  full. Twelve upgrades on a small platform take 1 s, and each further one can double that. A plan
  can also be far slower than today's platform, if its upgrades together make one of these shapes.

## What's proved, and what's only tested

`stet prove` checks the proofs, which cover the calculation for every platform, whenever it
finishes. They assume the claims of Stet's own libraries. Below, a *cut* is a line drawn across the
platform between the reservoir and the export line, and its width is the total capacity of the items
that cross it forward. These things are proved of the items as they were read:

- No item carries more than its capacity or carries anything backward, and what enters a junction
  leaves it. Banks and wide lines change no production and no bottleneck.
- Every combination is in exactly one group, whose production is the most that can reach the export
  line. Its bottlenecks are just the items in which more capacity would raise that.
- The levels, chances, averages and bottlenecks are exactly what trying every combination would
  give, with no row missing or extra, and the levels' chances add up to 100%. No average is more
  than any cut's width with its items at their best.
- An upgrade or a plan is worked out on today's items with its changes and additions, and nothing
  else. An upgrade's gain, and *Lost without it*, are exactly the change in the average, so they
  count only flow that reaches the export line. Upgrades are ranked by their exact gains.
- Every plan that's chosen is allowed, and has its true cost. No allowed plan is better than the
  best one, or than a row of what less money would buy at the budgets that the row covers. Once
  every upgrade has a cost, the check for a possible plan fails just when no plan is allowed.

`stet test --scripts` runs the tests, which also compare whole reports on random descriptions with
those of a model that tries every combination and every plan. These things are only tested:

- Reading the description is only tested, and so is passing what was read to the proved functions.
- It's only tested that a plan gives the same platform as one upgrade with all of its lines.
- Printing the report is only tested. That includes rounding, the counts of combinations and groups,
  and subtracting today's average to give a plan's gain.
- The warnings, the reasons for a refusal and the exit codes are only tested. So is the rule that a
  `required` line changes nothing without `--budget`.
- Speed is only tested: that groups, banks and wide lines save work, and that a budget's time
  follows the number of allowed plans. It isn't proved that a run finishes, or never stops on a
  failed check.

NOTES.md has the finer rules, such as the limits on numbers and the order of the warnings.
