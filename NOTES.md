# Notes

## Rules that must always hold
1. No item ever carries more than its capacity, or carries anything backward, and what enters a
   junction leaves it.
2. Every combination of capacities is in exactly one group. The group's throughput is the most that
   can reach the export line in each of its combinations, and its bottlenecks are theirs too.
3. The chances are exact: they're what trying every combination of the items as written would give,
   and they add up to 100%. Nothing is approximated.
4. An upgrade or a plan gets credit only for extra flow that reaches the export line. A plan's
   average is exactly that of one upgrade with all of its lines.
5. Every plan that's shown is allowed: it's within the budget, has all of the required upgrades and
   has no two alternatives. No allowed plan is better than the best plan, or than a row of what less
   money would buy at that row's own cost.
6. A `required` line changes nothing without `--budget`, and never changes the ranking.
7. A warning never changes the report or the exit code.
8. The work for items that run from the same junction to the same junction grows with the number of
   totals that they can make, and not with their combinations. Each keeps its own bottleneck row.
9. A line that's the only way out of its junction, and at its lowest is wider than all the wells
   behind it at their best, takes about the time that writing those wells straight to its far end
   would. That's decided afresh for each upgrade and each plan, and never changes a figure.
10. The time for a budget follows the number of allowed plans, and not of all sets of upgrades.

## Other rules

### The description
- A capacity, a cost or a budget has up to 6 decimal places and is at most 9223372036854.775807. A
  chance has up to 16 decimal places. Anything else is refused, and never rounded. Any of them may
  have an exponent, as in `1.2e4`.
- A state with a chance of 0% is ignored. Two states of an item may have the same capacity, and both
  count toward the number of combinations.
- Names may have spaces. Those of items and junctions can't have a colon. No two items of a platform
  share a name, and nor do two upgrades.
- In a name, any run of spaces of any kind is one space, invisible characters are dropped, and an
  accented letter is the same whether it's written whole or in parts. Control characters are
  refused. The rule for `#` in an upgrade's name applies to the name as it's left after that.
- Lines end with LF or CR LF. Any other line break inside a line is refused, even in a comment.
- Loops, such as a recycle line, are allowed. An item from a junction to itself is refused.
- An upgrade may give an item's capacities only once, and its cost only once, even if they're the
  same. To take an item out, change it to 0.
- A refusal names one mistake, and comes before any warning. The first wrong line is named first.
  Next comes the first upgrade that has no `add` or `change` line or, with `--budget`, no cost. Then
  comes the first required upgrade that's an alternative to an earlier one, with the first of those,
  and last a budget that's less than the required upgrades' total, which is given.

### Warnings
- An item is cut off if it has no route from the reservoir, or none to the export line. A route may
  pass through any item, even one that's shut in or backward. A backward item gets only the warning
  that it's backward. An upgrade gets such warnings only for the items that it adds.
- Each set of junctions whose names differ only in capitals from A to Z gets one warning, which
  quotes the spellings in the order that they were first written. `reservoir` and `export` count
  even if no item names them. An upgrade gets a warning for each set that it adds a spelling to,
  which quotes today's spellings too, and never another upgrade's. The same goes for items, where
  only an `add` line brings in a spelling. An item is never compared with a junction.
- With `--budget`, the warnings of items that are cut off in every plan follow those that a run
  without it gives, in written order. They ignore costs and alternatives.
- With `--budget`, a set of names gets one more warning, after all the others, if two or more
  upgrades bring in spellings of it and those aren't all the same. It quotes just the spellings that
  upgrades bring in, once each and in written order, whether or not a plan could have those upgrades
  together.

### The report
- An item that's never a bottleneck is left out of that table. The rest are in the order of their
  exact chances, with equal ones in the order that they were written, and *(no single item)* is
  last. Any shortfall at all, even a millionth, counts as below full.
- A gain takes no account of the upgrade's cost, or of downtime for the work, and is negative if the
  upgrade lowers the average. The ranking has every upgrade, affordable or not. Equal gains share a
  rank, and stay in the order that they were written.
- A `change` line makes its upgrade an alternative to others that change that item, even if it gives
  the capacities that the item already has.
- The table of what's in the plan is left out if the plan is empty.
- The first row of what less money would buy is the best plan that costs just what the required
  upgrades do, or 0 if there are none, so it may have free upgrades too. A double quote inside an
  upgrade's name is shown there as it is.
- Chances are shown to 4 places and averages to 2, with halves rounded away from 0. A figure that
  would wrongly look like 0 or 100% is shown with `<` or `>`. Ranking uses the exact figures.
- `--groups` counts the present platform's groups alone. Its line comes after any warnings, and has
  no `barrels:` before it.

### Wide lines
- The wells behind a line are the items that leave `reservoir` and have a route to it, but not by
  way of its own far end or `export`. Lines side by side are one way out, with their total capacity.
  A dead end or a line into the reservoir is no way out.
