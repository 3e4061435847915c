// Why adding up groups gives the same weights as adding up combinations.
part of distribution

spec fn weight_of_groups(banks: Banks, groups: [Group], outcome: Outcome) -> Int {
  groups.sum(group => if group.outcome == outcome { weight_within(banks, group.block) } else { 0 })
}

proof fn combination_is_listed(items: [Item], capacities: [Rate]) {
  require is_combination(items, capacities)
  claim any one in combinations(items) { one.capacities == capacities }

  if items.last() is some(last) {
    count = items.size - 1
    combination_is_listed(items[..count], capacities[..count])
    if combinations(items[..count]).first_where(one => one.capacities == capacities[..count])
          is some(earlier)
        and last.states.first_where(state => state.capacity == capacities[count]) is some(state) {
      prove combinations(items).has(earlier.and_then(state))
    }
  }
}

proof fn outcome_is_unique(network: Network, capacities: [Rate], a: Outcome, b: Outcome) {
  require has_outcome(network, capacities, a), has_outcome(network, capacities, b)
  claim a == b
}

// The weight that these groups give to an outcome on account of one combination.
spec fn credit(banks: Banks, one: Combination, groups: [Group], outcome: Outcome) -> Int {
  groups.sum(group => if group.outcome == outcome {
    weight_if_within(one, banks, group.block)
  } else {
    0
  })
}

proof fn weight_by_combination(banks: Banks, groups: [Group], outcome: Outcome) {
  claim weight_of_groups(banks, groups, outcome)
    == combinations(banks.platform.items).sum(one => credit(banks, one, groups, outcome))

  if groups.last() is some(last) {
    earlier = groups[..groups.size - 1]
    weight_by_combination(banks, earlier, outcome)
    prove every one in combinations(banks.platform.items) {
      credit(banks, one, groups, outcome)
        == credit(banks, one, earlier, outcome)
          + if last.outcome == outcome { weight_if_within(one, banks, last.block) } else { 0 }
    }
  }
}

// Each group that has a combination gives its weight to its own outcome, and to no other.
proof fn credit_is_right(banks: Banks, groups: [Group], one: Combination, outcome: Outcome) {
  require every group in groups { group.is_right(banks) }
  require is_combination(banks.platform.items, one.capacities)
  claim credit(banks, one, groups, outcome)
    == if has_outcome(banks.platform.network, one.capacities, outcome) {
      one.weight * groups.count(group => group.block.has(banks, one.capacities))
    } else {
      0
    }

  if groups.last() is some(last) {
    credit_is_right(banks, groups[..groups.size - 1], one, outcome)
    if last.block.has(banks, one.capacities) {
      if has_outcome(banks.platform.network, one.capacities, outcome) {
        outcome_is_unique(banks.platform.network, one.capacities, outcome, last.outcome)
      }
    }
  }
}

proof fn groups_give_true_weight(banks: Banks, groups: [Group], outcome: Outcome) {
  require every group in groups { group.is_right(banks) }
  require covers_once(banks, groups)
  claim weight_of_groups(banks, groups, outcome) == true_weight(banks.platform, outcome)

  weight_by_combination(banks, groups, outcome)
  combinations_are_possible(banks.platform.items)
  prove every one in combinations(banks.platform.items) {
    credit(banks, one, groups, outcome)
      == if has_outcome(banks.platform.network, one.capacities, outcome) { one.weight } else { 0 }
  } by {
    credit_is_right(banks, groups, one, outcome)
  }
}
