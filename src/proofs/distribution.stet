// Why adding up groups gives the same weights as adding up combinations.
part of distribution

// The block allows each of these capacities, which may be those of just its first few items.
spec fn starts_within(capacities: [Rate], block: Block) -> Bool {
  capacities.size <= block.floor.size
    and every item, capacity in capacities { block.allows(item, capacity) }
}

spec fn weight_if_within(one: Combination, block: Block) -> Int {
  if starts_within(one.capacities, block) { one.weight } else { 0 }
}

spec fn weight_within(items: [Item], block: Block) -> Int {
  combinations(items).sum(one => weight_if_within(one, block))
}

spec fn allowed_weight(states: [State], block: Block, item: Int) -> Int {
  require 0 <= item < block.floor.size

  states.sum(state => if block.allows(item, state.capacity) { Int(state.weight) } else { 0 })
}

spec fn product_within(items: [Item], block: Block) -> Int {
  require items.size <= block.floor.size

  last = items.last() else return 1
  product_within(items[..items.size - 1], block)
    * allowed_weight(last.states, block, items.size - 1)
}

spec fn weight_of_groups(items: [Item], groups: [Group], outcome: Outcome) -> Int {
  groups.sum(group => if group.outcome == outcome { weight_within(items, group.block) } else { 0 })
}

proof fn combinations_are_possible(items: [Item]) {
  claim every one in combinations(items) { is_combination(items, one.capacities) }
  claim every one in combinations(items) { one.weight > 0 }

  if items.size > 0 { combinations_are_possible(items[..items.size - 1]) }
}

proof fn combination_is_listed(items: [Item], capacities: [Rate]) {
  require is_combination(items, capacities)
  claim any one in combinations(items) { one.capacities == capacities }

  if items.last() is some(last) {
    count = items.size - 1
    combination_is_listed(items[..count], capacities[..count])
    if combinations(items[..count]).first_where(one => one.capacities == capacities[..count])
          is some(earlier)
        and last.states.first_where(state => state.capacity == capacities[count]) is some(state) {
      prove combinations(items).has(earlier.and_then(state))
    }
  }
}

proof fn one_is_extended(earlier: Combination, states: [State], block: Block) {
  require earlier.capacities.size < block.floor.size
  claim states.map(state => earlier.and_then(state)).sum(one => weight_if_within(one, block))
    == weight_if_within(earlier, block) * allowed_weight(states, block, earlier.capacities.size)

  if states.last() is some(last) { one_is_extended(earlier, states[..states.size - 1], block) }
}

proof fn all_are_extended(all: [Combination], states: [State], block: Block, item: Int) {
  require 0 <= item < block.floor.size, every one in all { one.capacities.size == item }
  claim all
      .flat_map(earlier => states.map(state => earlier.and_then(state)))
      .sum(one => weight_if_within(one, block))
    == all.sum(one => weight_if_within(one, block)) * allowed_weight(states, block, item)

  if all.last() is some(last) {
    all_are_extended(all[..all.size - 1], states, block, item)
    one_is_extended(last, states, block)
  }
}

// Multiplying out the product gives one term for each combination in the block.
proof fn product_is_sum(items: [Item], block: Block) {
  require items.size <= block.floor.size
  claim product_within(items, block) == weight_within(items, block)

  if items.last() is some(last) {
    earlier = items[..items.size - 1]
    product_is_sum(earlier, block)
    combinations_are_possible(earlier)
    all_are_extended(combinations(earlier), last.states, block, earlier.size)
  }
}

proof fn outcome_is_unique(network: Network, capacities: [Rate], a: Outcome, b: Outcome) {
  require has_outcome(network, capacities, a), has_outcome(network, capacities, b)
  claim a == b
}

// The weight that these groups give to an outcome on account of one combination.
spec fn credit(one: Combination, groups: [Group], outcome: Outcome) -> Int {
  groups.sum(group => if group.outcome == outcome { weight_if_within(one, group.block) } else { 0 })
}

proof fn weight_by_combination(items: [Item], groups: [Group], outcome: Outcome) {
  claim weight_of_groups(items, groups, outcome)
    == combinations(items).sum(one => credit(one, groups, outcome))

  if groups.last() is some(last) {
    earlier = groups[..groups.size - 1]
    weight_by_combination(items, earlier, outcome)
    prove every one in combinations(items) {
      credit(one, groups, outcome)
        == credit(one, earlier, outcome)
          + if last.outcome == outcome { weight_if_within(one, last.block) } else { 0 }
    }
  }
}

// Each group that has a combination gives its weight to its own outcome, and to no other.
proof fn credit_is_right(platform: Platform, groups: [Group], one: Combination, outcome: Outcome) {
  require every group in groups { group.is_right(platform) }
  require is_combination(platform.items, one.capacities)
  claim credit(one, groups, outcome)
    == if has_outcome(platform.network, one.capacities, outcome) {
      one.weight * groups.count(group => group.block.has(one.capacities))
    } else {
      0
    }

  if groups.last() is some(last) {
    credit_is_right(platform, groups[..groups.size - 1], one, outcome)
    if last.block.has(one.capacities) {
      if has_outcome(platform.network, one.capacities, outcome) {
        outcome_is_unique(platform.network, one.capacities, outcome, last.outcome)
      }
    }
  }
}

proof fn groups_give_true_weight(platform: Platform, groups: [Group], outcome: Outcome) {
  require every group in groups { group.is_right(platform) }
  require covers_once(platform.items, groups)
  claim weight_of_groups(platform.items, groups, outcome) == true_weight(platform, outcome)

  weight_by_combination(platform.items, groups, outcome)
  combinations_are_possible(platform.items)
  prove every one in combinations(platform.items) {
    credit(one, groups, outcome)
      == if has_outcome(platform.network, one.capacities, outcome) { one.weight } else { 0 }
  } by {
    credit_is_right(platform, groups, one, outcome)
  }
}

proof fn product_is_positive(items: [Item], block: Block) {
  require items.size <= block.floor.size
  require every at, item in items { item.can_run_at(block.floor[at]) }
  claim product_within(items, block) > 0

  if items.last() is some(last) { product_is_positive(items[..items.size - 1], block) }
}

proof fn block_has_weight(items: [Item], block: Block) {
  require is_combination(items, block.floor)
  claim weight_within(items, block) > 0

  product_is_positive(items, block)
  product_is_sum(items, block)
}
