// Why a sum over a distribution's outcomes is the same as one over its platform's combinations.
part of distribution

proof fn flows_are_throughputs(platform: Platform) {
  claim every one in combinations(platform.items) {
    every outcome: Outcome {
      if has_outcome(platform.network, one.capacities, outcome) {
        outcome.throughput == one.flow(platform)
      }
    }
  } by {
    rules.maximum_is_max_flow(platform.network, one.capacities, outcome.throughput)
  }
}

// What a combination adds to a sum by way of one outcome.
spec fn share(network: Network, one: Combination, outcome: Outcome, amount: Int) -> Int {
  if has_outcome(network, one.capacities, outcome) { one.weight * amount } else { 0 }
}

// A combination has just one of the outcomes, so it's counted once.
proof fn counted_once(network: Network, outcomes: [Outcome], one: Combination, amount: Int) {
  require every i in 0..outcomes.size {
    every j in 0..i { outcomes[i] != outcomes[j] }
  }

  claim outcomes.sum(outcome => share(network, one, outcome, amount))
    == if any outcome in outcomes { has_outcome(network, one.capacities, outcome) } {
      one.weight * amount
    } else {
      0
    }

  if outcomes.last() is some(last) {
    earlier = outcomes[..outcomes.size - 1]
    counted_once(network, earlier, one, amount)
    prove every outcome in earlier {
      if has_outcome(network, one.capacities, outcome)
          and has_outcome(network, one.capacities, last) {
        outcome == last
      }
    } by {
      outcome_is_unique(network, one.capacities, outcome, last)
    }
  }
}

// An amount can be averaged over the outcomes or over the combinations, with the same result.
proof fn sum_by_outcome(
  found: Distribution,
  of_outcome: fn(Outcome) -> Int,
  of_combination: fn(Combination) -> Int,
) {
  require every one in combinations(found.platform.items) {
    every outcome: Outcome {
      if has_outcome(found.platform.network, one.capacities, outcome) {
        of_outcome(outcome) == of_combination(one)
      }
    }
  }

  claim found.weights.entry_list().sum(entry => entry.value.value() * of_outcome(entry.key))
    == combinations(found.platform.items).sum(one => one.weight * of_combination(one))

  network = found.platform.network
  all = combinations(found.platform.items)
  outcomes = found.weights.keys()
  prove every outcome in outcomes {
    true_weight(found.platform, outcome) * of_outcome(outcome)
      == all.sum(one => share(network, one, outcome, of_combination(one)))
  } by {
    sum_scaled(
      all,
      of_outcome(outcome),
      one => if has_outcome(network, one.capacities, outcome) { one.weight } else { 0 },
      one => share(network, one, outcome, of_combination(one)),
    )
  }

  prove every one in all {
    one.weight * of_combination(one)
      == outcomes.sum(outcome => share(network, one, outcome, of_combination(one)))
  } by {
    counted_once(network, outcomes, one, of_combination(one))
  }

  sum_by_rows_or_columns(
    outcomes,
    all,
    (outcome, one) => share(network, one, outcome, of_combination(one)),
    outcome => true_weight(found.platform, outcome) * of_outcome(outcome),
    one => one.weight * of_combination(one),
  )
}
