# Barrels Through Broken Equipment

`barrels` works out the exact chance of each production level of a platform whose equipment can run
at partial capacity. It also reports the usual bottlenecks, ranks proposed upgrades by the
production that they recover, and chooses the best of them for a budget.

    stet build -o tmp/barrels
    tmp/barrels examples/small.platform
    tmp/barrels --exact examples/north-field.platform
    tmp/barrels --budget 975 examples/small.platform

`--exact` prints every digit, and `-` in place of a file reads standard input. `--groups` also
writes a line such as `Groups calculated: 8.` on standard error. The exit code is 1 for a mistake in
the description or a budget that allows no plan, 2 for a wrong option or an unreadable file, and 3
if the report couldn't be written. It's 141 if a reader such as `head` stops early.

## Describing a platform

    # One separator feeds two export pumps.
    item Separator: reservoir -> header: 10000 at 90%, 6000 at 10%
    item Pump A: header -> export: 6000 at 80%, 3000 at 10%, 0 at 10%
    item Pump B: header -> export: 5000 at 90%, 0 at 10%

    upgrade Overhaul pump A
      cost 300
      change Pump A: 6000

    upgrade Spare pump
      cost 700
      add Pump C: header -> export: 5000 at 90%, 0 at 10%

    upgrade Bigger export pumps
      cost 250
      change Pump A: 9000 at 80%, 4500 at 10%, 0 at 10%
      change Pump B: 7500 at 90%, 0 at 10%

| Line | Meaning |
|-|-|
| `item NAME: FROM -> TO: CAPACITIES` | Equipment that carries flow one way between two junctions. |
| `upgrade NAME` | Starts a proposal, which has one or more `add` or `change` lines. Upgrades follow the items. |
| `add NAME: FROM -> TO: CAPACITIES` | The proposal adds this item. |
| `change NAME: CAPACITIES` | The proposal gives an item these capacities instead. |
| `cost AMOUNT` | What the proposal costs, once, anywhere among its lines. Only `--budget` needs it. |
| `required` | Every plan for a budget has this proposal. It goes once, anywhere among its lines. |
| `unit NAME` | The label for rates, which is `bbl/d` unless you give one. |
| `# ...` | A comment, on a line of its own. |

Flow starts at the junction `reservoir`, and counts when it gets to `export`. Name the other
junctions as you like. CAPACITIES is one number for an item that never changes, or else a list whose
chances add up to exactly 100%. Numbers have no thousands separators. Items are independent of each
other.

So that a comment can't be taken for part of an upgrade's name, no word of that name may start with
`#`, unless a digit from 0 to 9 comes straight after it. `Offer #1` and `Lay a 600# line` are fine.

Any new spelling makes a new junction, or a different item. There's a warning on standard error if
two junctions' names, or two items', differ only in capital and small letters from A to Z. There's
also one if an item is cut off from the reservoir or the export line. **Other misspellings can go
unnoticed,** and the report is then of a platform with that junction split in two.

An item that leaves `export` or enters `reservoir` gets a warning that it's backward, in place of
any that it's cut off. **Backward arrows elsewhere can go unnoticed,** since a recycle line looks
just the same. A warning never changes the report or the exit code.

## Reading the report

    Combinations: 12.

    Full production       10,000  bbl/d
    Average production  8,574.00  bbl/d
    Average loss        1,426.00  bbl/d

    Level (bbl/d)    Chance  This or more
           10,000  64.8000%      64.8000%
            8,000   8.1000%      72.9000%
            6,000  16.1000%      89.0000%
            5,000   9.0000%      98.0000%
            3,000   1.0000%      99.0000%
                0   1.0000%     100.0000%

    Bottleneck          Chance  And below full
    Separator         72.9000%         8.1000%
    Pump A            26.3000%        26.3000%
    Pump B            26.3000%        26.3000%
    (no single item)   0.8000%         0.8000%

    Rank  Upgrade              Gain (bbl/d)  New average
       1  Spare pump                 865.80     9,439.80
       2  Overhaul pump A            666.00     9,240.00
       3  Bigger export pumps        604.50     9,178.50

- **Full production** is what flows with every item at its best.
- An item is a **bottleneck** when more capacity in it alone would raise production. Several can be
  at once, so the chances may add up to more than 100%. *And below full* is the chance that it's a
  bottleneck while production is being lost. *(no single item)* is a tie, as between two equally
  tight items in a row, and no item may have that name.
- An upgrade's **gain** is the change in average production if it's the only one made. To assess two
  together, put their lines in one upgrade, or give a budget.

## Spending a budget

Gains don't add up: two upgrades may recover the same barrels, or be worthless apart. So
`--budget AMOUNT` works out every *plan*, or set of upgrades made together, that the money allows.
Every upgrade then needs a cost. An amount is written as a capacity is, in any currency, and may be
0. With `--budget 975`, the report above goes on:

    Budget             975
    Cost of plan       950
    Gain            938.40  bbl/d
    New average   9,512.40  bbl/d

    In the plan          Cost  Lost without it (bbl/d)
    Spare pump            700                   333.90
    Bigger export pumps   250                    72.60

    Cost  Gain (bbl/d)  Best plan
       0          0.00  nothing
     250        604.50  "Bigger export pumps"
     300        666.00  "Overhaul pump A"
     700        865.80  "Spare pump"
     950        938.40  "Spare pump", "Bigger export pumps"

- The **best plan** has the highest exact average, and may cost the whole budget. Ties go to the
  lower cost, then to fewer upgrades, and then to the plan with the earliest-written upgrade that
  the other lacks.
- Two upgrades that change the same item, or add items of the same name, are **alternatives**, and
  no plan has both. Here, the overhaul and the bigger pumps both change pump A. `Pump C` and
  `pump C` get a warning, but they're different items, so a plan may buy both.
- A new junction that several of a plan's upgrades name is one junction, so one may lay a line that
  another's well uses. There's a warning if their spellings differ only in capitals. A `change` line
  can't name an item that another upgrade adds.
- An upgrade that needs another to connect it gets a warning that it's cut off by itself. An added
  item that's still cut off with every upgrade's added items in place gets one more, which says **in
  every plan.** That often means a misspelled junction.
- **Lost without it** is how far the plan's average falls if that upgrade alone is left out. That
  table is left out if the plan is empty.
- The last table is **what less money would buy.** Each row is the best plan for any budget from its
  own cost up to the next row's.

## Work that has to be done

Give an upgrade a `required` line if it isn't your choice. Here the riser has to be derated:

    item Well: reservoir -> deck: 8000 at 90%, 4000 at 10%
    item Riser: deck -> export: 9000

    upgrade Work over the well
      cost 500
      change Well: 9000 at 95%, 4000 at 5%

    upgrade Derate the riser
      change Riser: 7000
      cost 50
      required

    upgrade Second riser
      cost 900
      add Riser B: deck -> export: 3000 at 99%, 0 at 1%

The ranking still assesses each upgrade alone. With `--budget 600`, the report ends:

    Budget             600
    Cost of plan       550
    Gain           -750.00  bbl/d
    New average   6,850.00  bbl/d

    In the plan         Cost  Lost without it (bbl/d)
    Work over the well   500                   150.00
    Derate the riser      50                -1,900.00

    Cost  Gain (bbl/d)  Best plan
      50       -900.00  "Derate the riser"
     550       -750.00  "Work over the well", "Derate the riser"

- Every plan has the required upgrades and pays for them, so the last table starts at their total
  cost. An alternative to a required upgrade is never chosen.
- Gains are still measured from today's platform, so they may be negative. So may *Lost without it*:
  this plan would produce 1,900 bbl/d more without the derating.
- If the required upgrades cost more than the budget, or two of them are alternatives, **there's no
  plan.** The command says why, prints no report and exits with 1. Leave out `--budget` to get the
  rest of the report.

## How large a platform can be

One flow calculation settles a whole group of combinations. Items that run from the same junction to
the same junction are taken together as a *bank*, so their work grows with the number of different
totals that they can make. Totals too high to make a difference aren't worked out.

**A wide line costs almost nothing.** That's one that's the only way out of its junction, and even
at its lowest is wider than all the wells behind it at their best. Its two ends are taken as one
junction, so wells on such flowlines, or along such a header, make a bank. This is decided afresh
for each upgrade and each plan. A line that's only as wide as its wells, or tighter, counts in
full. A well here is any item that leaves `reservoir`.

In these tables, each well, pump and item of a train has three capacities, unless it's shut in.

| Platform | Combinations | Groups | Time |
|-|-:|-:|-:|
| 24 equal wells, straight to the export line | 282 billion | 115 | 0.003 s |
| 17 wells on wide flowlines to a separator | 258 million | 60 | 0.003 s |
| 20 wells along a wide header, and two on flowlines | 94 billion | 312 | 0.003 s |
| 30 unequal wells, two trains and three pumps | 9 × 10¹⁷ | 1,489 | 0.01 s |
| The same with 40 wells, given to the nearest 100 | 5 × 10²² | 7,033 | 0.02 s |
| The same with 40 wells, given to the nearest 1 | 5 × 10²² | 674,000 | 3 s |

These shapes are still slow, and nothing is printed until the run ends.

**Routes side by side that each have a junction of their own,** such as trains of two separators, or
wells on flowlines that aren't wide. They're slow even behind a tighter item, or in stages of just
two trains. Each further well, train or stage multiplies the time, and banks that are side by side
on different routes multiply their numbers of totals in the same way.

| Platform | Groups | Time |
|-|-:|-:|
| 12 wells, each on a flowline only as wide as it is, to the export line | 531,000 | 0.5 s |
| 15 such wells | 14 million | 23 s |
| Those 15, which make up to 75,000, behind a separator of 60,000 | 14 million | 29 s |
| 17 such wells behind that separator | | over 200 s |
| 8 trains of two separators | 1.7 million | 1.3 s |
| 10 such trains | 60 million | 51 s |
| 6 stages in a row, each of two such trains | 1.4 million | 1.3 s |
| 8 such stages | 77 million | 79 s |

**Flowlines that can fail,** even on shut-in wells, where nothing can flow. A line that can drop to
0 is never wide.

| Platform | Groups | Time | Memory |
|-|-:|-:|-:|
| 10 wells on flowlines that can fail, to a separator | 9.8 million | 8 s | 120 MB |
| 12 such wells | | over 150 s | over 1 GB |
| The 30 wells above, and 10 shut-in wells on such flowlines | 1.4 million | 3 s | 80 MB |
| The same with 14 shut-in wells | 22 million | 63 s | 1.3 GB |

**A bank with very many totals.** Each may be a level of its own, so just two decimal places can
make thirty wells take gigabytes. These wells make from 2,000 to 8,000, straight to the export line.

| Platform | Groups | Time | Memory |
|-|-:|-:|-:|
| 30 wells, given to the nearest 1 | 133,000 | 1.5 s | 95 MB |
| 30 wells, given to 1 decimal place | 1.3 million | 17 s | 780 MB |
| 30 wells, given to 2 decimal places | 12 million | 284 s | 7.4 GB |
| 14 wells, given to 6 decimal places | 4.8 million | 17 s | 2.5 GB |

Each upgrade is worked out as a platform of its own, though they share the machine's cores.

## How large a budget can be

Each allowed plan is worked out as a platform of its own, and the plans share the machine's cores.
Sets that cost too much, have two alternatives or lack a required upgrade aren't worked out. These
times are on four cores, for twelve-upgrades.platform (14 items) and forty-upgrades.platform (21) in
test/cases, with no upgrade required.

| Upgrades | Budget | Allowed plans | Time |
|-|-|-:|-:|
| 12 | 8,000 | 370 | 0.1 s |
| 12 | enough for all | 3,072 | 1 s |
| Those and 4 more wells | enough for all | 49,152 | 20 s |
| Those and 6 more wells | enough for all | 196,608 | 74 s |
| 40 | 399, enough for three | 6,399 | 0.3 s |
| 40 | 600 | 160,743 | 8 s |
| 40 | 700 | 659,280 | 35 s |
| 40 | 800 | 2.4 million | 106 s |

**It gets slow when the money stretches to many upgrades at once.** With enough for all, each
further upgrade doubles the time, and forty would never finish. A platform that's slow by itself is
that slow for every plan. Only the best plans so far are kept, so each of these runs takes under 20
MB. That grows with the rows of the last table: a million took 500 MB.

**A plan can be far slower than today's platform,** since its upgrades together may make one of the
slow shapes. Give the 30 wells above nine satellite wells as upgrades, each on a flowline only as
wide as it is. The report and the ranking take 0.02 s, but a budget for all nine takes 152 s for its
512 plans. With wide flowlines, that budget takes 0.4 s.

## What's proved, and what's tested

The proofs cover the calculation, for every platform and whenever it finishes. **Reading the
description and printing the report are only tested.** Below, a *combination* is one capacity for
each item. A *cut* is a line drawn across the platform, with the reservoir on one side and the
export line on the other. Its width is the total capacity of the items that cross it forward.

Proved of the flow, before or after an upgrade:
- No item carries more than its capacity or carries anything backward, and what enters a junction
  leaves it (src/flow.stet). That holds for each item of a bank too: the bank's flow can always be
  shared out among them in that way (src/proofs/banks.stet).
- Taking a wide line's ends as one junction changes no production and no bottleneck. The items as
  you wrote them, that line included, can always deliver the same production by those same rules
  (src/wide_lines.stet). So all that follows is proved of the items as you wrote them.
- Every combination is in exactly one group (src/groups.stet).
- A group's production is the most that can reach the export line, in each of its combinations.
- The bottlenecks are just the items that cross every narrowest cut forward. More capacity in one
  item alone raises production if it's a bottleneck, and otherwise does nothing.

Proved of the figures:
- Every level that can occur is listed once, from the highest down, and no other is. Its two chances
  are exactly what trying every combination would give, and the levels' chances add up to 100%
  (src/distribution.stet).
- The average is what trying every combination would give. Full production is the flow with every
  item at its best, no combination does better, and the average loss is the difference.
- No average, today or after an upgrade or a plan, is more than any cut could carry with its items
  at their best.
- The bottleneck table has one row for each item that's ever a bottleneck, likeliest first, and then
  one for *(no single item)* if that occurs. It has no others. Both of a row's chances are exact,
  and any shortfall at all is below full (src/bottlenecks.stet).
- An upgrade's gain is exactly the change in the average, so it counts only flow that reaches the
  export line (src/upgrades.stet).
- Each upgrade is listed once, in the order of the exact gains, with equal ones in the order that
  they were written. Its rank is one more than the number of upgrades that gain more.

Proved of a budget, where a plan is *allowed* if it's within the budget, has all of the required
upgrades and has no two alternatives (src/budget.stet):
- Every plan in the tables is allowed, and its cost is the exact sum of its upgrades' costs.
- No allowed plan is better than the best plan, by the average or by the rules for ties.
- Each row of what less money would buy is the best plan for every budget that covers its cost but
  not the next row's. The last row is the best up to your budget.
- Those rows start at the required upgrades' total cost, or at 0 if there are none. Each is dearer
  and better than those before it.
- The check for a possible plan says there's none when no plan is allowed, and only then.
- A plan is worked out on today's items, with its upgrades' changes and the items that they add, and
  nothing else. One name is one junction (src/plans.stet).
- A plan's average is exact, and counts only flow that reaches the export line. *Lost without it* is
  exactly the fall in that average when that upgrade alone is left out.

src/rules.stet says what the claims mean by a flow and a bottleneck, and src/combinations.stet what
they mean by trying every combination. The proofs assume the claims of Stet's own libraries.

These are only tested:
- Reading the description: the items and their chances, the platform after each upgrade alone, and
  each upgrade's cost and new junctions. That includes whether an upgrade is required, and which
  items it adds or changes, which decides what its alternatives are.
- That a plan gives the same platform as one upgrade with all of its lines (src/plans.tests).
- Passing what was read, and the budget, to the proved functions.
- Subtracting today's average from a plan's, to give the plan's gain.
- Putting each figure, name and plan in its place in the report, and rounding and writing the
  figures.
- The counts of combinations and groups, the warnings, the exit codes, and that a run with no plan
  is refused with the right reason.
- That a `required` line changes nothing without `--budget`.
- That grouping saves any work, since the claims would allow a group for each combination. On drawn
  platforms, no groups are added by a line that's too wide to matter, unless it divides a bank, or
  by an item that's cut off or backward. Wells behind wide lines take no more groups than they would
  if written straight to the far end (src/groups.tests). Items side by side take no more groups than
  one item with their totals would (src/distribution.tests).
- That a budget's time follows the number of allowed plans (src/budget.tests, test/budget.py).
- That the calculation finishes, and doesn't crash. Indexes and overflow are checked at run time
  where they aren't proved, and a failed check stops the program.

Drawn descriptions, of up to six items and five upgrades, are run from their text to the printed
report, both rounded and exact. That's compared with the report of a model that tries every
combination and every cut (src/model_report.tests). So are drawn budgets, with up to six upgrades,
required or not, for which the model also tries every set of them. On platforms of 20, 53 and 133
items, the built program's levels, average and a gain are compared with a different method
(test/large.py).
