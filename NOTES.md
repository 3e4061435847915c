# Notes

## Open questions
None.

## Rules that must always hold
1. No item ever carries more than its capacity, or carries anything backward.
2. What enters a junction leaves it.
3. Every combination of capacities is in exactly one group.
4. A group's throughput is the most that can reach the export line, in each of its combinations,
   and its bottlenecks are the bottlenecks of each of them.
5. The chances are exact: they're what trying every combination of the items as written would give,
   and they add up to 100%.
6. An upgrade gets credit only for extra flow that reaches the export line.
7. The work for items that run from the same junction to the same junction grows with the number of
   totals that they can make, and not with their combinations. Each keeps its own bottleneck row.
8. The plan for a budget is within it, has no two alternatives, and no other such plan that has the
   required upgrades is better. So is each row of what less money would buy, at its own cost.
9. A plan gets credit only for flow that reaches the export line: its average is exactly that of one
   upgrade with all of its lines.
10. The time for a budget follows the number of allowed plans, and not of all sets of upgrades.
    Nothing is approximated. A set that lacks a required upgrade isn't an allowed plan.
11. Every plan that's shown, in any of the tables, has all of the required upgrades.
12. A `required` line changes nothing without `--budget`, and never changes the ranking. A
    description that has none gets the report that it would if there were no such word.
13. A warning never changes the report or the exit code.
14. A line that's the only way out of its junction, and at its lowest is wider than all the wells
    behind it at their best, takes about the time that writing those wells straight to its far end
    would. That's decided afresh for each upgrade and each plan, and never changes a figure.

## Other rules
- `--groups` counts the present platform's groups alone. Its line comes after any warnings, and has
  no `barrels:` before it.
- The wells behind a line are the items that leave `reservoir` and have a route to it, but not by
  way of its own far end or `export`. Lines side by side are one way out, with their total capacity.
  A dead end or a line into the reservoir is no way out.
- A capacity has up to 6 decimal places and is at most 9223372036854.775807. A chance has up to 16
  decimal places. Anything else is refused, and never rounded. Either may have an exponent, as in
  `1.2e4`.
- A state with a chance of 0% is ignored. Two states of an item may have the same capacity, and both
  count toward the number of combinations.
- Names are case-sensitive and may have spaces. Those of items and junctions can't have a colon. No
  two items of a platform share a name, and nor do two upgrades.
- In a name, any run of spaces of any kind is one space, invisible characters are dropped, and an
  accented letter is the same whether it's written whole or in parts. Control characters are
  refused. The rule for `#` in an upgrade's name applies to the name as it's left after that.
- Lines end with LF or CR LF. Any other line break inside a line is refused, even in a comment.
- Loops, such as a recycle line, are allowed. An item from a junction to itself is refused.
- An upgrade may give an item's capacities only once. To take an item out, change it to 0.
- An item is cut off if it has no route from the reservoir, or none to the export line. A route may
  pass through any item, even one that's shut in or backward. An upgrade gets such warnings, and
  those for backward items, only for the items that it adds.
- A gain takes no account of the upgrade's cost, or of downtime for the work. The ranking has every
  upgrade, affordable or not.
- A cost or a budget has a capacity's form and limits. A second cost in an upgrade is refused even
  if it's the same, and a cost doesn't stand in for an `add` or `change` line.
- With `--budget`, the first upgrade that has no cost is named, before any warning is given. Next
  comes the first required upgrade that's an alternative to an earlier one, with the first of those,
  and then a budget that's less than the required upgrades' total, which is given.
- A `required` line can't have even a comment after the word, and doesn't stand in for an `add` or
  `change` line.
- A `change` line makes its upgrade an alternative to others that change that item, even if it gives
  the capacities that the item already has. It can't name an item that another upgrade adds.
- The first row of what less money would buy is the best plan that costs just what the required
  upgrades do, or 0 if there are none, so it may have free upgrades too. A double quote inside an
  upgrade's name is shown there as it is.
- Each set of junctions whose names differ only in capitals from A to Z gets one warning, which
  quotes the spellings in the order that they were first written. `reservoir` and `export` count
  even if no item names them. An upgrade gets a warning for each set that it adds a spelling to,
  which quotes today's spellings too, and never another upgrade's. The same goes for items, where
  only an `add` line brings in a spelling. An item is never compared with a junction.
- With `--budget`, the warnings of items that are cut off in every plan follow those that a run
  without it gives, in written order. They ignore costs and alternatives, and a backward item gets
  none.
- With `--budget`, a set of names gets one more warning, after all the others, if two or more
  upgrades bring in spellings of it and those aren't all the same. It quotes just the spellings that
  upgrades bring in, once each and in written order, whether or not a plan could have those upgrades
  together.
- An upgrade that lowers the average gets a negative gain. Equal gains share a rank, and stay in the
  order that they were written.
- An item that's never a bottleneck is left out of that table. The rest are in the order of their
  exact chances, with equal ones in the order that they were written, and *(no single item)* is
  last.
- Any shortfall at all, even a millionth, counts as below full.
- Chances are shown to 4 places and averages to 2, with halves rounded away from 0. A figure that
  would wrongly look like 0 or 100% is shown with `<` or `>`. Ranking uses the exact figures.
