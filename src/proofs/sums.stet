// Why a sum over a distribution's outcomes is the same as one over its platform's combinations.
part of distribution

pub proof fn flows_are_throughputs(platform: Platform) {
  claim every one in combinations(platform.items) {
    every outcome: Outcome {
      if has_outcome(platform.network, one.capacities, outcome) {
        outcome.throughput == one.flow(platform)
      }
    }
  } by {
    rules.maximum_is_max_flow(platform.network, one.capacities, outcome.throughput)
  }
}

// What a combination adds to a sum by way of one outcome.
spec fn share(network: Network, one: Combination, outcome: Outcome, amount: Int) -> Int {
  if has_outcome(network, one.capacities, outcome) { one.weight * amount } else { 0 }
}

// A combination has just one of the outcomes, so it's counted once.
proof fn counted_once(network: Network, outcomes: [Outcome], one: Combination, amount: Int) {
  require every i in 0..outcomes.size {
    every j in 0..i { outcomes[i] != outcomes[j] }
  }

  claim outcomes.sum(outcome => share(network, one, outcome, amount))
    == if any outcome in outcomes { has_outcome(network, one.capacities, outcome) } {
      one.weight * amount
    } else {
      0
    }

  if outcomes.last() is some(last) {
    earlier = outcomes[..outcomes.size - 1]
    counted_once(network, earlier, one, amount)
  }
}

// An amount can be averaged over the outcomes or over the combinations, with the same result.
proof fn sum_by_outcome(
  found: Distribution,
  of_outcome: fn(Outcome) -> Int,
  of_combination: fn(Combination) -> Int,
) {
  require every one in combinations(found.platform.items) {
    every outcome: Outcome {
      if has_outcome(found.platform.network, one.capacities, outcome) {
        of_outcome(outcome) == of_combination(one)
      }
    }
  }

  claim found.weights.entry_list().sum(entry => entry.value.value() * of_outcome(entry.key))
    == combinations(found.platform.items).sum(one => one.weight * of_combination(one))

  network = found.platform.network
  all = combinations(found.platform.items)
  outcomes = found.weights.keys()
  prove every outcome in outcomes {
    true_weight(found.platform, outcome) * of_outcome(outcome)
      == all.sum(one => share(network, one, outcome, of_combination(one)))
  } by {
    sum_scaled(
      all,
      of_outcome(outcome),
      one => if has_outcome(network, one.capacities, outcome) { one.weight } else { 0 },
      one => share(network, one, outcome, of_combination(one)),
    )
  }

  prove every one in all {
    one.weight * of_combination(one)
      == outcomes.sum(outcome => share(network, one, outcome, of_combination(one)))
  } by {
    counted_once(network, outcomes, one, of_combination(one))
  }

  sum_by_rows_or_columns(
    outcomes,
    all,
    (outcome, one) => share(network, one, outcome, of_combination(one)),
    outcome => true_weight(found.platform, outcome) * of_outcome(outcome),
    one => one.weight * of_combination(one),
  )

  entries = found.weights.entry_list()
  prove every entry in entries {
    entry.value.value() == true_weight(found.platform, entry.key)
  }

  prove entries.sum(entry => true_weight(found.platform, entry.key) * of_outcome(entry.key))
    == outcomes.sum(outcome => true_weight(found.platform, outcome) * of_outcome(outcome))
}

// The same goes for the chance that something holds.
pub proof fn weight_by_outcome(
  found: Distribution,
  of_outcome: fn(Outcome) -> Bool,
  of_combination: fn(Combination) -> Bool,
) {
  require every one in combinations(found.platform.items) {
    every outcome: Outcome {
      if has_outcome(found.platform.network, one.capacities, outcome) {
        of_outcome(outcome) == of_combination(one)
      }
    }
  }

  claim found.weight_that(of_outcome) == weight_where(found.platform, of_combination)

  sum_by_outcome(found, outcome => Int(of_outcome(outcome)), one => Int(of_combination(one)))
}

spec fn weight_at(entries: [MapEntry<Outcome, Integer>], throughput: Int) -> Int {
  entries.sum(entry => if entry.key.throughput == throughput { entry.value.value() } else { 0 })
}

// The throughputs run from the highest down, and each combination has one of them.
spec fn are_levels(platform: Platform, throughputs: [i128]) -> Bool {
  (every i in 0..throughputs.size {
    every j in 0..i { throughputs[j] > throughputs[i] }
  })
    and every one in combinations(platform.items) {
      any throughput in throughputs { throughput == one.flow(platform) }
    }
}

// The weight of the combinations at the first `count` levels.
spec fn weight_of_levels(platform: Platform, throughputs: [i128], count: Int) -> Int {
  if throughputs.get(count - 1) is some(lowest) {
    weight_where(platform, one => one.flow(platform) >= lowest)
  } else {
    0
  }
}

proof fn next_level_adds_its_weight(platform: Platform, throughputs: [i128], at: Int) {
  require are_levels(platform, throughputs), 0 <= at < throughputs.size
  claim weight_of_levels(platform, throughputs, at + 1)
    == weight_of_levels(platform, throughputs, at)
      + weight_where(platform, one => one.flow(platform) == throughputs[at])

  prove every one in combinations(platform.items) {
    (one.flow(platform) > throughputs[at]) == (at > 0 and one.flow(platform) >= throughputs[at - 1])
  }
}

proof fn levels_have_all_weight(platform: Platform, throughputs: [i128]) {
  require are_levels(platform, throughputs)
  claim weight_of_levels(platform, throughputs, throughputs.size) == total_weight(platform)
}

proof fn none_beats_best(found: Distribution, best: [Rate], outcome: Outcome) {
  require is_best(found.platform.items, best), found.weights.has(outcome)
  claim outcome.throughput <= max_flow(found.platform.network, best)

  (network, items) = (found.platform.network, found.platform.items)
  combinations_are_possible(items)
  combination_is_listed(items, best)
  flows_are_throughputs(found.platform)
  prove true_weight(found.platform, outcome) > 0
  prove any one in combinations(items) { has_outcome(network, one.capacities, outcome) }
  prove any at_best in found.weights.keys() { has_outcome(network, best, at_best) }
  if combinations(items).first_where(one => has_outcome(network, one.capacities, outcome))
        is some(one)
      and found.weights.keys().first_where(at_best => has_outcome(network, best, at_best))
        is some(at_best) {
    rules.more_capacity_never_hurts(
      network, one.capacities, best, outcome.throughput, at_best.throughput,
    )
    rules.maximum_is_max_flow(network, best, at_best.throughput)
  }
}

proof fn highest_is_at_best(found: Distribution, highest: Int) {
  require every outcome, _ in found.weights { outcome.throughput <= highest }
  require highest == 0 or any outcome in found.weights.keys() { outcome.throughput == highest }
  claim every one in combinations(found.platform.items) { one.flow(found.platform) <= highest }

  claim every best: List<Rate> {
    if is_best(found.platform.items, best) { highest == max_flow(found.platform.network, best) }
  } by {
    combination_is_listed(found.platform.items, best)
    prove every outcome in found.weights.keys() {
      outcome.throughput <= max_flow(found.platform.network, best)
    } by {
      none_beats_best(found, best, outcome)
    }
  }
}

proof fn average_fits_cut(found: Distribution, best: [Rate], cut: [Side]) {
  require is_best(found.platform.items, best), is_cut(found.platform.network, cut)
  claim weighted_flow(found.platform)
    <= width(found.platform.network.links, best, cut) * total_weight(found.platform)

  platform = found.platform
  most = width(platform.network.links, best, cut)
  combination_is_listed(platform.items, best)
  combinations_are_possible(platform.items)
  prove every outcome in found.weights.keys() {
    if has_outcome(platform.network, best, outcome) { max_flow(platform.network, best) <= most }
  } by {
    rules.cut_limits_maximum(platform.network, best, outcome.throughput, cut)
  }

  prove every outcome in found.weights.keys() { outcome.throughput <= most } by {
    none_beats_best(found, best, outcome)
  }

  sum_le(
    combinations(platform.items),
    one => one.weight * one.flow(platform),
    one => most * one.weight,
  )
}

proof fn average_can_be_carried(found: Distribution, average: Fraction) {
  require average.numerator.value() == weighted_flow(found.platform)
  require average.denominator.value() == total_weight(found.platform)
  claim found.platform.can_carry(average)

  prove every best: List<Rate> {
    every cut: List<Side> {
      if is_best(found.platform.items, best) and is_cut(found.platform.network, cut) {
        weighted_flow(found.platform)
          <= width(found.platform.network.links, best, cut) * total_weight(found.platform)
      }
    }
  } by {
    average_fits_cut(found, best, cut)
  }
}
