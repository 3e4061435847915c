// Why the search misses no plan, and why a plan that's dropped could never be the best.
part of budget

// This plan is one of those that are waiting, or will be found by extending one of them.
spec fn is_ahead(plan: Plan, waiting: [Plan], upgrades: [Upgrade]) -> Bool {
  any start in waiting { start.leads_to(plan, upgrades) }
}

// The plan has these upgrades, and its others are written after all of these that aren't required.
spec fn Plan.leads_to(self, plan: Plan, upgrades: [Upgrade]) -> Bool {
  opaque

  (every mine in @chosen { plan.chosen.has(mine) }) and every position in plan.chosen {
    @chosen.has(position)
      or every mine in @chosen { upgrades.get(mine)?.is_required == true or mine < position }
  }
}

spec fn Plan.has_all_before(self, limit: Int, plan: Plan) -> Bool {
  every position in plan.chosen { position >= limit or @chosen.has(position) }
}

// One of those that are kept costs no more than this, and is no worse.
spec fn is_matched(prospect: Prospect, kept: [Prospect]) -> Bool {
  any one in kept {
    one.plan.cost <= prospect.plan.cost and not prospect.beats(one)
  }
}

spec fn is_ascending(chosen: [Size]) -> Bool {
  every later in 0..chosen.size {
    every earlier in 0..later { chosen[earlier] < chosen[later] }
  }
}

// Plans are in one order, so a plan that's beaten stays beaten.
proof fn order_is_consistent(a: Prospect, b: Prospect, c: Prospect) {
  claim not (a.beats(b) and b.beats(a))
  claim if a.beats(c) { a.beats(b) or b.beats(c) }

  fraction.order_is_consistent(a.average, b.average, c.average)
  fraction.order_is_consistent(b.average, a.average, c.average)
  fraction.order_is_consistent(b.average, c.average, a.average)
  fraction.order_is_consistent(c.average, a.average, b.average)
  fraction.order_is_consistent(c.average, b.average, a.average)
  fraction.order_is_consistent(a.average, c.average, b.average)
  earliest_is_consistent(a.plan.chosen, b.plan.chosen, c.plan.chosen)
}

proof fn earliest_is_consistent(a: [Size], b: [Size], c: [Size]) {
  claim not (has_earliest(a, b) and has_earliest(b, a))
  claim if has_earliest(a, c) { has_earliest(a, b) or has_earliest(b, c) }

  prove every position in a {
    is_tied_up_to(a, b, position) or has_earliest(a, b) or has_earliest(b, a)
  } by {
    first_difference_decides(a, b, position)
  }
}

spec fn is_tied_up_to(a: [Size], b: [Size], limit: Int) -> Bool {
  (every position in a { position > limit or b.has(position) })
    and every position in b { position > limit or a.has(position) }
}

proof fn first_difference_decides(a: [Size], b: [Size], limit: Int) {
  claim is_tied_up_to(a, b, limit) or has_earliest(a, b) or has_earliest(b, a)

  if limit >= 0 { first_difference_decides(a, b, limit - 1) }
}

// No cost is negative, so a set that's too dear can't become affordable by having more added.
proof fn part_costs_no_more(upgrades: [Upgrade], some_of: [Size], all: [Size]) {
  require is_ascending(some_of), is_ascending(all), every position in some_of { all.has(position) }
  claim cost_of(upgrades, some_of) <= cost_of(upgrades, all)

  if all.last() is some(last) {
    rest = if some_of.last() == last { some_of[..some_of.size - 1] } else { some_of }
    part_costs_no_more(upgrades, rest, all[..all.size - 1])
  }
}

proof fn one_more_costs_no_more(upgrades: [Upgrade], some_of: [Size], extra: Size, all: [Size]) {
  require is_ascending(some_of), is_ascending(all), every position in some_of { all.has(position) }
  require all.has(extra), not some_of.has(extra)
  claim cost_of(upgrades, some_of) + (upgrades.get(extra)?.cost else 0) <= cost_of(upgrades, all)

  last = all[all.size - 1]
  rest = if some_of.last() == last { some_of[..some_of.size - 1] } else { some_of }
  if last == extra {
    part_costs_no_more(upgrades, rest, all[..all.size - 1])
  } else {
    one_more_costs_no_more(upgrades, rest, extra, all[..all.size - 1])
  }
}

proof fn same_upgrades_are_equal(a: [Size], b: [Size]) {
  require is_ascending(a), is_ascending(b)
  require (every position in a { b.has(position) }) and every position in b { a.has(position) }
  claim a == b

  if a.size > 0 and b.size > 0 { same_upgrades_are_equal(a[..a.size - 1], b[..b.size - 1]) }
}

// Alternatives are alternatives whichever is written first.
proof fn no_two_share_an_item(upgrades: [Upgrade], chosen: [Size]) {
  require can_be_combined(upgrades, chosen)
  claim every one in chosen {
    every other in chosen {
      one == other or not share_an_item(upgrades[one], upgrades[other])
    }
  }
}

spec fn is_inserted(after: [Size], before: [Size], position: Size) -> Bool {
  any place in 0..=before.size { after == before[..place] + [position] + before[place..] }
}

proof fn cost_of_one_more(upgrades: [Upgrade], before: [Size], position: Size, after: [Size]) {
  require is_inserted(after, before, position)
  claim cost_of(upgrades, after)
    == cost_of(upgrades, before) + (upgrades.get(position)?.cost else 0)
}

// A plan that beats the last of those that are kept beats them all, and takes the last one's place
// if it costs the same.
proof fn better_one_is_kept(kept: [Prospect], better: Prospect, after: [Prospect]) {
  require kept.size > 0 and is_cheapest_first(kept)
  require better.plan.cost >= kept[kept.size - 1].plan.cost and better.beats(kept[kept.size - 1])
  require after
    == kept[..kept.size - Int(better.plan.cost == kept[kept.size - 1].plan.cost)] + [better]
  claim is_cheapest_first(after)
  claim every one: Prospect {
    if is_matched(one, kept) { is_matched(one, after) }
  }

  last = kept[kept.size - 1]
  prove every one in kept { better.beats(one) }
  prove every one: Prospect {
    if one.beats(better) { one.beats(last) }
  } by {
    order_is_consistent(better, one, last)
  }
}

proof fn same_plan_ties(budget: Budget, a: Prospect, b: Prospect) {
  require a.is_allowed(budget), b.is_allowed(budget), a.plan == b.plan
  claim not a.beats(b)
}

proof fn matches_carry_over(all: [Prospect], kept: [Prospect]) {
  require every one in all { is_matched(one, kept) }
  claim every rival: Prospect {
    if is_matched(rival, all) { is_matched(rival, kept) }
  }

  prove every rival: Prospect {
    every one in all {
      every best in kept {
        if rival.beats(best) { rival.beats(one) or one.beats(best) }
      }
    }
  } by {
    order_is_consistent(rival, one, best)
  }
}

proof fn dearest_affordable_is_best(kept: [Prospect], rival: Prospect, at: Int) {
  require is_cheapest_first(kept), is_matched(rival, kept), 0 <= at < kept.size
  require at == kept.size - 1 or rival.plan.cost < kept[at + 1].plan.cost
  claim not rival.beats(kept[at])

  prove every earlier in 0..at {
    if rival.beats(kept[at]) { rival.beats(kept[earlier]) }
  } by {
    order_is_consistent(kept[at], rival, kept[earlier])
  }
}
