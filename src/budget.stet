// Finds the best plans that a budget allows. Gains don't add up, so each allowed plan is worked out
// in full. A set that isn't allowed is never added to, so the other sets take no time.
part proofs/budget

import parallel
import ./description { Description }
import ./fraction { Fraction }
import ./plans { are_alternatives, average_after, can_be_combined, is_average_after, share_an_item }
import ./platform { Amount, Upgrade }

// `chosen` has the positions of the plan's upgrades, in written order.
pub data Plan { chosen: List<Size>, cost: Amount }

pub spec fn cost_of(upgrades: [Upgrade], chosen: [Size]) -> Int {
  claim result >= 0

  chosen.sum(position => Int(upgrades.get(position)?.cost else 0))
}

pub spec fn required_cost(upgrades: [Upgrade]) -> Int {
  upgrades.sum(upgrade => if upgrade.is_required { Int(upgrade.cost else 0) } else { 0 })
}

pub spec fn has_required(upgrades: [Upgrade], chosen: [Size]) -> Bool {
  opaque

  every position, upgrade in upgrades {
    if upgrade.is_required { chosen.has(position) }
  }
}

pub spec fn Plan.is_allowed(self, upgrades: [Upgrade], budget: Int) -> Bool {
  has_required(upgrades, @chosen)
    and can_be_combined(upgrades, @chosen)
    and @cost == cost_of(upgrades, @chosen)
    and @cost <= budget
}

pub spec fn are_costs_of(upgrades: [Upgrade], costs: [Amount]) -> Bool {
  costs.size == upgrades.size and every at, upgrade in upgrades { upgrade.cost == costs[at] }
}

// A budget that has been accepted for a description. Code that has one may rely on each upgrade
// having a cost, and on at least one plan being allowed.
pub type Budget {
  pub readonly described: read Description,
  pub readonly amount: Amount,
  pub readonly costs: List<Amount>,  // one for each upgrade
  required: Plan,                    // the plan that has the required upgrades and no others
}
  claim are_costs_of(@described.upgrades, @costs)
  claim @required.is_allowed(@described.upgrades, @amount)
  claim @required.cost == required_cost(@described.upgrades)
  claim every position in @required.chosen { @described.upgrades[position].is_required }

pub spec fn Budget.allows(self, plan: Plan) -> Bool {
  plan.is_allowed(@described.upgrades, @amount)
}

// Why no plan can have all of the required upgrades. Their total may be more than an Amount holds.
pub type NoPlan = alternatives(earlier: Size, later: Size) | too_dear(total: i128)

pub fn Budget.new(described: Description, costs: [Amount], amount: Amount) -> Budget fails NoPlan {
  proved require are_costs_of(described.upgrades, costs)
  claim if succeeds {
    identical(result.described, described) and result.amount == amount
  }

  // A budget is only refused if it allows no plan at all.
  claim every plan: Plan {
    if plan.is_allowed(described.upgrades, amount) { succeeds }
  }

  upgrades = described.upgrades
  var chosen = List<Size>(), total: i128 = 0
  for at, upgrade in upgrades {
    invariant has_required(upgrades[..at], chosen) and can_be_combined(upgrades, chosen)
    invariant every position in chosen { position < at and upgrades[position].is_required }
    invariant total == cost_of(upgrades, chosen) and total == required_cost(upgrades[..at])

    if not upgrade.is_required { continue }
    if chosen.first_where(earlier => are_alternatives(upgrades[earlier], upgrade)) is some(other) {
      fail NoPlan.alternatives(other, at)
    }

    chosen.push(at)
    total += costs[at]
  }

  prove every plan: Plan {
    if plan.is_allowed(upgrades, amount) { total <= plan.cost }
  } by {
    part_costs_no_more(upgrades, chosen, plan.chosen)
  }

  if total > amount { fail NoPlan.too_dear(total) }
  Budget { described, amount, costs, required: Plan { chosen, cost: Int(total) } }
}

// A plan, and the average throughput after it.
pub data Prospect { plan: Plan, average: Fraction }

pub spec fn Prospect.is_allowed(self, budget: Budget) -> Bool {
  budget.allows(@plan) and is_average_after(@average, budget.described, @plan.chosen)
}

// The higher average wins. Ties go to the lower cost, then to fewer upgrades, and then to the plan
// with the earliest-written upgrade that the other lacks.
pub spec fn Prospect.beats(self, other: Prospect) -> Bool {
  opaque

  (mine, theirs) = (@plan, other.plan)
  if @average.is_above(other.average) { return true }
  if other.average.is_above(@average) { return false }
  if mine.cost != theirs.cost { return mine.cost < theirs.cost }
  if mine.chosen.size != theirs.chosen.size { return mine.chosen.size < theirs.chosen.size }
  has_earliest(mine.chosen, theirs.chosen)
}

pub spec fn has_earliest(mine: [Size], theirs: [Size]) -> Bool {
  any position in mine {
    not theirs.has(position) and every other in theirs { position < other or mine.has(other) }
  }
}

// Each plan that's the best for some budget up to this one, cheapest first. There may be too many
// plans to keep, so they're worked out a batch at a time, and only the best so far are kept.
pub fn best_plans(budget: Budget, batch_size: Size = 4096) -> List<Prospect> {
  require batch_size > 0

  // Each has the required upgrades, is within the budget, has no two alternatives, and has its true
  // cost and average.
  claim every best in result { best.is_allowed(budget) }

  // Each is the best for every budget from its own cost up to the next one's, or up to this budget.
  claim result.size > 0 and is_cheapest_first(result)
  claim result[0].plan.cost == required_cost(budget.described.upgrades)
  claim every rival: Prospect {
    every at, best in result {
      if rival.is_allowed(budget)
          and (at == result.size - 1 or rival.plan.cost < result[at + 1].plan.cost) {
        not rival.beats(best)
      }
    }
  }

  described = budget.described
  start = budget.required
  prove every plan: Plan {
    if budget.allows(plan) {
      start.leads_to(plan, described.upgrades) and start.cost <= plan.cost
    }
  } by {
    part_costs_no_more(described.upgrades, start.chosen, plan.chosen)
  }

  var best = List<Prospect>(), waiting: List<Plan> = [start]
  spec at_first = waiting
  while not waiting.is_empty() {
    // Only allowed plans are ever worked out, and each allowed plan is matched or still to come.
    invariant every plan in waiting { budget.allows(plan) }
    invariant every kept in best { kept.is_allowed(budget) }
    invariant is_cheapest_first(best)
    invariant (any kept in best { kept.plan.cost == start.cost }) or waiting == at_first
    invariant every rival: Prospect {
      if rival.is_allowed(budget) {
        is_matched(rival, best) or is_ahead(rival.plan, waiting, described.upgrades)
      }
    }

    // The best so far are sorted again with each batch, so a batch is at least as large.
    batch = next_batch(budget, edit waiting, max(batch_size, best.size))
    prospects = prospects_of(described, batch)
    spec all = best + prospects
    prove every one in all { one.is_allowed(budget) }
    prove every rival: Prospect {
      if rival.is_allowed(budget) and batch.has(rival.plan) { is_matched(rival, all) }
    } by {
      prove every one in prospects {
        if one.plan == rival.plan { not rival.beats(one) }
      } by {
        same_plan_ties(budget, rival, one)
      }
    }

    // So no plan is lost on its way from the waiting ones to the batch.
    prove every rival: Prospect {
      if rival.is_allowed(budget) {
        is_matched(rival, all) or is_ahead(rival.plan, waiting, described.upgrades)
      }
    }

    // The first batch has the required plan, and no allowed plan is cheaper.
    prove any one in all { one.plan.cost == start.cost }
    prove every one in all { one.plan.cost >= start.cost }

    best = worth_buying(best + prospects)
    proof matches_carry_over(all, best)
  }

  prove every rival: Prospect {
    every at in 0..best.size {
      if rival.is_allowed(budget)
          and (at == best.size - 1 or rival.plan.cost < best[at + 1].plan.cost) {
        not rival.beats(best[at])
      }
    }
  } by {
    dearest_affordable_is_best(best, rival, at)
  }

  best
}

fn prospects_of(described: Description, batch: [Plan]) -> List<Prospect> {
  claim result.size == batch.size and every at, one in result {
    one.plan == batch[at] and is_average_after(one.average, described, one.plan.chosen)
  }

  parallel.map(batch, plan => Prospect { plan, average: average_after(described, plan.chosen) })
}

// Each costs more than those before it, and is better than them.
pub spec fn is_cheapest_first(prospects: [Prospect]) -> Bool {
  every later in 0..prospects.size {
    every earlier in 0..later {
      prospects[earlier].plan.cost < prospects[later].plan.cost
        and prospects[later].beats(prospects[earlier])
    }
  }
}

// Takes some of the waiting plans, and puts their extensions in their place.
fn next_batch(budget: Budget, edit waiting: List<Plan>, most: Size) -> List<Plan> {
  proved require every plan in waiting { budget.allows(plan) }
  claim every plan in waiting { budget.allows(plan) }
  claim every plan in result { budget.allows(plan) }
  claim if most > 0 and (old waiting).last() is some(first) { result.has(first) }
  claim every plan: Plan {
    if budget.allows(plan) and is_ahead(plan, old waiting, budget.described.upgrades) {
      result.has(plan) or is_ahead(plan, waiting, budget.described.upgrades)
    }
  }

  var batch = List<Plan>()
  while batch.size < most and waiting.pop() is some(plan) {
    invariant if batch.is_empty() {
      waiting == old waiting
    } else {
      (old waiting).last() == batch[0]
    }

    waiting.append(plan.extensions(budget))
    batch.push(plan)
  }

  batch
}

// The allowed plans that have these upgrades and one more, which is written after all of those that
// aren't required. So each plan is found just once.
fn Plan.extensions(self, budget: Budget) -> List<Plan> {
  proved require budget.allows(self)
  claim every plan in result { budget.allows(plan) }
  claim every plan: Plan {
    if budget.allows(plan) and @leads_to(plan, budget.described.upgrades) {
      plan == self or is_ahead(plan, result, budget.described.upgrades)
    }
  }

  upgrades = budget.described.upgrades
  var found = List<Plan>()
  last_choice = @chosen.last_where(position => not upgrades[position].is_required)
  first = if last_choice is some(last) { last + 1 } else { 0 }
  for next in first..upgrades.size {
    invariant every plan in found { budget.allows(plan) }
    invariant every plan: Plan {
      if budget.allows(plan) and @leads_to(plan, upgrades) {
        @has_all_before(next, plan) or is_ahead(plan, found, upgrades)
      }
    }

    if upgrades[next].is_required { continue }
    cost = budget.costs[next]
    prove not @chosen.has(next)

    // If an allowed plan goes on with this upgrade, then it isn't skipped.
    prove every plan: Plan {
      if budget.allows(plan) and @leads_to(plan, upgrades) and plan.chosen.has(next) {
        @cost + cost <= budget.amount
          and every other in @chosen { not share_an_item(upgrades[other], upgrades[next]) }
      }
    } by {
      one_more_costs_no_more(upgrades, @chosen, next, plan.chosen)
      no_two_share_an_item(upgrades, plan.chosen)
    }

    if cost > budget.amount - @cost { continue }
    if @chosen.any(other => are_alternatives(upgrades[other], upgrades[next])) { continue }
    chosen = with_position(@chosen, next)
    proof cost_of_one_more(upgrades, @chosen, next, chosen)
    found.push(Plan { chosen, cost: @cost + cost })
  }

  prove every plan: Plan {
    if budget.allows(plan) and @leads_to(plan, upgrades) and @has_all_before(upgrades.size, plan) {
      plan == self
    }
  } by {
    same_upgrades_are_equal(@chosen, plan.chosen)
  }

  found
}

// A required upgrade may be written after the new one, and the result stays in written order.
fn with_position(chosen: [Size], position: Size) -> List<Size> {
  claim is_inserted(result, chosen, position)
  claim every other: Size {
    result.has(other) == (other == position or chosen.has(other))
  }

  claim if is_ascending(chosen) and not chosen.has(position) { is_ascending(result) }

  place = chosen.find_where(other => other > position) else chosen.size
  chosen[..place] + [position] + chosen[place..]
}

// For each of a plan's upgrades, how far the average falls if that one alone is left out.
pub fn losses(described: Description, prospect: Prospect) -> List<Fraction> {
  claim result.size == prospect.plan.chosen.size
  claim every at, loss in result {
    any without: Fraction {
      is_average_after(without, described, prospect.plan.chosen.without(at))
        and loss.is_difference(prospect.average, without)
    }
  }

  chosen = prospect.plan.chosen
  parallel.filled_by(chosen.size, at => {
    prospect.average.minus(average_after(described, chosen[..at] + chosen[at + 1..]))
  })
}

// Those that are better than all the others that cost no more, cheapest first.
fn worth_buying(take prospects: List<Prospect>) -> List<Prospect> {
  proved require every one in prospects { is_ascending(one.plan.chosen) }
  claim every one in result { (old prospects).has(one) }
  claim is_cheapest_first(result)
  claim every one in old prospects { is_matched(one, result) }

  prospects.sort_by(prospect => prospect.plan.cost)
  var kept = List<Prospect>()
  for at, prospect in prospects {
    invariant every one in kept { prospects[..at].has(one) }

    // The last one that's kept is the best so far, so it's the only one to compare with.
    invariant is_cheapest_first(kept)
    invariant every one in prospects[..at] { is_matched(one, kept) }

    spec before = kept
    proof order_is_consistent(prospect, prospect, prospect)
    if kept.last() is some(last) {
      if not prospect.is_better_than(last) { continue }
      if prospect.plan.cost == last.plan.cost { _ = kept.pop() }
    }

    kept.push(prospect)
    prove is_cheapest_first(kept) and every one: Prospect {
      if is_matched(one, before) { is_matched(one, kept) }
    } by {
      if before.size > 0 { better_one_is_kept(before, prospect, kept) }
    }
  }

  kept
}

fn Prospect.is_better_than(self, other: Prospect) -> Bool {
  proved require is_ascending(@plan.chosen) and is_ascending(other.plan.chosen)
  claim result == @beats(other)

  order = @average.compare(other.average)
  if order != 0 { return order > 0 }
  (mine, theirs) = (@plan, other.plan)
  if mine.cost != theirs.cost { return mine.cost < theirs.cost }
  if mine.chosen.size != theirs.chosen.size { return mine.chosen.size < theirs.chosen.size }

  // Both are in written order, so the first difference is the earliest upgrade that just one has.
  mine.chosen < theirs.chosen
}
