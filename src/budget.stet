// Finds the best plans that a budget allows. Gains don't add up, so each allowed plan is worked out
// in full. A set that isn't allowed is never added to, so the other sets take no time.
import parallel
import ./description { Description }
import ./distribution { Distribution }
import ./fraction { Fraction }
import ./plans { are_alternatives, platform_after }
import ./platform { Amount, Upgrade }

// `chosen` has the positions of the plan's upgrades, in written order.
pub data Plan { chosen: List<Size>, cost: Amount }

// A plan, and the average throughput after it.
pub data Prospect { plan: Plan, average: Fraction }

// Each plan that's the best for some budget up to this one, cheapest first. There may be too many
// plans to keep, so they're worked out a batch at a time, and only the best so far are kept.
pub fn best_plans(
  described: Description,
  budget: Amount,
  batch_size: Size = 4096,
) -> List<Prospect> {
  require batch_size > 0
  require every upgrade in described.upgrades { upgrade.cost is not none }

  var best = List<Prospect>(), waiting: List<Plan> = [Plan { chosen: [], cost: 0 }]
  while not waiting.is_empty() {
    // The best so far are sorted again with each batch, so a batch is at least as large.
    batch = next_batch(described.upgrades, budget, edit waiting, max(batch_size, best.size))
    prospects =
      parallel.map(batch, plan => Prospect { plan, average: average_after(described, plan.chosen) })
    best = worth_buying(best + prospects)
  }

  best
}

// Takes some of the waiting plans, and puts their extensions in their place.
fn next_batch(
  upgrades: [Upgrade],
  budget: Amount,
  edit waiting: List<Plan>,
  most: Size,
) -> List<Plan> {
  var batch = List<Plan>()
  while batch.size < most and waiting.pop() is some(plan) {
    waiting.append(plan.extensions(upgrades, budget))
    batch.push(plan)
  }

  batch
}

// The allowed plans that have these upgrades and then one more that's written later.
fn Plan.extensions(self, upgrades: [Upgrade], budget: Amount) -> List<Plan> {
  var found = List<Plan>()
  first = if @chosen.last() is some(last) { last + 1 } else { 0 }
  for next in first..upgrades.size {
    cost = upgrades[next].known_cost()
    if cost > budget - @cost { continue }
    if @chosen.any(earlier => are_alternatives(upgrades[earlier], upgrades[next])) { continue }
    found.push(Plan { chosen: @chosen + [next], cost: @cost + cost })
  }

  found
}

// For each of a plan's upgrades, how far the average falls if that one alone is left out.
pub fn losses(described: Description, prospect: Prospect) -> List<Fraction> {
  chosen = prospect.plan.chosen
  parallel.filled_by(chosen.size, at => {
    prospect.average.minus(average_after(described, chosen[..at] + chosen[at + 1..]))
  })
}

fn average_after(described: Description, chosen: [Size]) -> Fraction {
  Distribution.of(platform_after(described, chosen)).average_throughput()
}

// Those that are better than all the others that cost no more, cheapest first.
fn worth_buying(take prospects: List<Prospect>) -> List<Prospect> {
  prospects.sort_by(prospect => prospect.plan.cost)
  var kept = List<Prospect>()
  for prospect in prospects {
    if kept.last() is some(last) {
      if not prospect.is_better_than(last) { continue }
      if prospect.plan.cost == last.plan.cost { _ = kept.pop() }
    }

    kept.push(prospect)
  }

  kept
}

fn Prospect.is_better_than(self, other: Prospect) -> Bool {
  order = @average.compare(other.average)
  if order != 0 { return order > 0 }
  (mine, theirs) = (@plan, other.plan)
  if mine.cost != theirs.cost { return mine.cost < theirs.cost }
  if mine.chosen.size != theirs.chosen.size { return mine.chosen.size < theirs.chosen.size }

  // Both are in written order, so the first difference is the earliest upgrade that just one has.
  mine.chosen < theirs.chosen
}
