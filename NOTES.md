# Notes

## Open questions
- **What is a bottleneck?** SPEC.md doesn't say. Here it's an item that every narrowest cut across
  the platform passes through, so more capacity in that item alone would raise production. When two
  items in a row are equally tight, neither counts. Blaming the first of them would make the answer
  depend on which end one looks from.
- **What is production recovered?** Here it's the change in average throughput when one upgrade is
  made and the others aren't. Cost and downtime for the work aren't considered.

## Rules that must always hold
1. No item ever carries more than its capacity, or carries anything backward.
2. What enters a junction leaves it.
3. Every combination of capacities is in exactly one group.
4. A group's throughput is the most that can reach the export line, in each of its combinations,
   and its bottlenecks are the bottlenecks of each of them.
5. The chances are exact: they're what trying every combination would give, and they add up to 100%.
6. An upgrade gets credit only for extra flow that reaches the export line.
