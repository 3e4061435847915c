# Notes

## Open questions
None.

## Rules that must always hold
1. No item ever carries more than its capacity, or carries anything backward.
2. What enters a junction leaves it.
3. Every combination of capacities is in exactly one group.
4. A group's throughput is the most that can reach the export line, in each of its combinations,
   and its bottlenecks are the bottlenecks of each of them.
5. The chances are exact: they're what trying every combination of the items as written would give,
   and they add up to 100%.
6. An upgrade gets credit only for extra flow that reaches the export line.
7. The work for items that run from the same junction to the same junction grows with the number of
   totals that they can make, and not with their combinations. Each keeps its own bottleneck row.

## Other rules
- `--groups` counts the present platform's groups alone. Its line comes after any warnings, and has
  no `barrels:` before it.
- A capacity has up to 6 decimal places and is at most 9223372036854.775807. A chance has up to 16
  decimal places. Anything else is refused, and never rounded. Either may have an exponent, as in
  `1.2e4`.
- A state with a chance of 0% is ignored. Two states of an item may have the same capacity, and both
  count toward the number of combinations.
- Names are case-sensitive and may have spaces. Those of items and junctions can't have a colon. No
  two items of a platform share a name, and nor do two upgrades.
- In a name, any run of spaces of any kind is one space, invisible characters are dropped, and an
  accented letter is the same whether it's written whole or in parts. Control characters are
  refused.
- Lines end with LF or CR LF. Any other line break inside a line is refused, even in a comment.
- Loops, such as a recycle line, are allowed. An item from a junction to itself is refused.
- An upgrade may give an item's capacities only once. To take an item out, change it to 0.
- An item with no route from the reservoir or to the export line gets a warning on standard error,
  and the report is still printed.
- A gain takes no account of the upgrade's cost, or of downtime for the work.
- Each set of junctions whose names differ only in capitals from A to Z gets one warning, which
  quotes the spellings in the order that they were first written. `reservoir` and `export` count
  even if no item names them. An upgrade gets a warning for each set that it adds a spelling to,
  which quotes today's spellings too, and never another upgrade's.
- An upgrade that lowers the average gets a negative gain. Equal gains share a rank, and stay in the
  order that they were written.
- An item that's never a bottleneck is left out of that table. The rest are in the order of their
  exact chances, with equal ones in the order that they were written, and *(no single item)* is
  last.
- Any shortfall at all, even a millionth, counts as below full.
- Chances are shown to 4 places and averages to 2, with halves rounded away from 0. A figure that
  would wrongly look like 0 or 100% is shown with `<` or `>`. Ranking uses the exact figures.
