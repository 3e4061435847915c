// How the weights of different totals are related.
part of totals

// A combination that makes a total or more makes either just that, or at least one more.
pub proof fn exactly_or_more(items: [Item], total: Int) {
  claim weight_of(items, total, false)
    == weight_of(items, total, true) + weight_of(items, total + 1, false)

  if items.last() is some(last) {
    earlier = items[..items.size - 1]
    prove every state in last.states {
      state.weight * weight_of(earlier, total - state.capacity, false)
        == state.weight * weight_of(earlier, total - state.capacity, true)
          + state.weight * weight_of(earlier, total + 1 - state.capacity, false)
    } by {
      exactly_or_more(earlier, total - state.capacity)
    }
  }
}

// Passing over totals that can't be made loses no weight.
proof fn gap_has_no_weight(items: [Item], from: Rate, to: Rate) {
  require from <= to
  require every total: Rate {
    if from <= total < to { not can_make(items, total) }
  }

  claim weight_of(items, from, false) == weight_of(items, to, false)
  decreases to - from

  if from < to {
    exactly_or_more(items, from)
    gap_has_no_weight(items, from + 1, to)
  }
}

proof fn higher_total_is_included(items: [Item], from: Int, total: Int) {
  require from <= total
  claim weight_of(items, total, true) <= weight_of(items, from, false)
  decreases total - from

  exactly_or_more(items, from)
  if from < total { higher_total_is_included(items, from + 1, total) }
}

proof fn none_below_zero(items: [Item], total: Int) {
  require total < 0
  claim not can_make(items, total)

  if items.last() is some(last) {
    prove every state in last.states {
      not can_make(items[..items.size - 1], total - state.capacity)
    } by {
      none_below_zero(items[..items.size - 1], total - state.capacity)
    }
  }
}

spec fn product_of_weights(items: [Item]) -> Int {
  last = items.last() else return 1
  product_of_weights(items[..items.size - 1]) * last.states.sum(state => Int(state.weight))
}

proof fn all_are_extended(all: [Combination], states: [State]) {
  claim all.flat_map(earlier => states.map(state => earlier.and_then(state))).sum(one => one.weight)
    == all.sum(one => one.weight) * states.sum(state => Int(state.weight))

  if all.last() is some(last) {
    all_are_extended(all[..all.size - 1], states)
    sum_scaled(
      states,
      last.weight,
      state => Int(state.weight),
      state => last.and_then(state).weight,
    )
  }
}

proof fn product_is_sum(items: [Item]) {
  claim product_of_weights(items) == combinations(items).sum(one => one.weight)

  if items.last() is some(last) {
    product_is_sum(items[..items.size - 1])
    all_are_extended(combinations(items[..items.size - 1]), last.states)
  }
}

proof fn all_reach_zero(items: [Item], total: Int) {
  require total <= 0
  claim weight_of(items, total, false) == product_of_weights(items)

  if items.last() is some(last) {
    earlier = items[..items.size - 1]
    prove every state in last.states {
      weight_of(earlier, total - state.capacity, false) == product_of_weights(earlier)
    } by {
      all_reach_zero(earlier, total - state.capacity)
    }

    sum_scaled(
      last.states,
      product_of_weights(earlier),
      state => Int(state.weight),
      state => state.weight * weight_of(earlier, total - state.capacity, false),
    )
  }
}

proof fn lowest_adds_up(items: [Item], lowest: Rate, capacity: Rate) {
  require items.size > 0, is_lowest(items[..items.size - 1], lowest)
  require items[items.size - 1].can_run_at(capacity)
  require every state in items[items.size - 1].states { state.capacity >= capacity }
  claim is_lowest(items, lowest + capacity)

  earlier = items[..items.size - 1]
  prove every other: Rate {
    if can_make(items, other) { lowest + capacity <= other }
  } by {
    if items[items.size - 1].states.first_where(state => can_make(earlier, other - state.capacity))
        is some(state) {
      if other < state.capacity { none_below_zero(earlier, other - state.capacity) }
    }
  }
}

spec fn weight_in(weights: Map<Rate, Integer>, total: Int) -> Int {
  if Rate.of(total) is some(key) and weights.get(key) is some(weight) { weight.value() } else { 0 }
}

// These are the weights of all the totals that the items can make, up to the limit.
spec fn are_weights(weights: Map<Rate, Integer>, items: [Item], limit: Rate) -> Bool {
  (every total, weight in weights { total <= limit and weight.value() > 0 }) and every total: Rate {
    if total <= limit { weight_in(weights, total) == weight_of(items, total, true) }
  }
}

proof fn one_more_item(weights: Map<Rate, Integer>, items: [Item], limit: Rate, total: Rate) {
  require items.size > 0, are_weights(weights, items[..items.size - 1], limit)
  require every state in items[items.size - 1].states { total - state.capacity <= limit }
  claim weight_of(items, total, true) == items[items.size - 1].states.sum(state => {
    state.weight * weight_in(weights, total - state.capacity)
  })

  earlier = items[..items.size - 1]
  prove every state in items[items.size - 1].states {
    weight_in(weights, total - state.capacity) == weight_of(earlier, total - state.capacity, true)
  } by {
    if total < state.capacity { none_below_zero(earlier, total - state.capacity) }
  }
}
