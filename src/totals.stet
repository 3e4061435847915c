// The totals that some items' capacities can add up to, and the weight of each.
//
// Unlike items can make as many totals as combinations, and behind a tight separator only the
// lowest few matter. So totals are found from the lowest up, and only as far as they're asked for.
part proofs/totals

import big { Integer }
import ./combinations { Combination, combinations }
import ./network { Rate }
import ./platform { Item, State }

// The weight of the items' combinations that come to this total or, if it needn't be exact, to
// more.
pub spec fn weight_of(items: [Item], total: Int, is_exact: Bool) -> Int {
  claim result >= 0

  last = items.last() else return Int(total == 0 or (total < 0 and not is_exact))
  last.states.sum(state => {
    state.weight * weight_of(items[..items.size - 1], total - state.capacity, is_exact)
  })
}

pub spec fn can_make(items: [Item], total: Int) -> Bool { weight_of(items, total, true) > 0 }

pub spec fn is_lowest(items: [Item], total: Int) -> Bool {
  can_make(items, total) and every other: Rate {
    if can_make(items, other) { total <= other }
  }
}

// This is the lowest total above the given one, or none if the items can't make more.
pub spec fn is_next(items: [Item], total: Int, next: Rate?) -> Bool {
  (next is not some(above) or (above > total and can_make(items, above))) and every other: Rate {
    if other > total and can_make(items, other) { next is some(above) and above <= other }
  }
}

pub data Step { total: Rate, weight: Integer, weight_or_more: Integer, next: Rate? }

pub spec fn Step.is_right(self, items: [Item]) -> Bool {
  @weight.value() == weight_of(items, @total, true)
    and @weight_or_more.value() == weight_of(items, @total, false)
    and is_next(items, @total, @next)
}

pub type Totals {
  pub readonly items: List<Item>,
  pub readonly lowest: Rate,
  pub readonly highest: Rate,
  // Those of the lowest totals, in order.
  pub readonly steps: List<Step>,
  last_found: Size = 0,
}
  claim is_lowest(@items, @lowest)
  claim every step in @steps { step.is_right(@items) }

pub fn Totals.of(take items: List<Item>) -> Totals {
  claim result.items == old items

  var lowest: Rate = 0, highest: Rate = 0
  for at, item in items {
    // The lowest total so far has each item at its worst.
    invariant is_lowest(items[..at], lowest)

    proof lowest_adds_up(items[..at + 1], lowest, item.lowest_capacity())
    lowest += item.lowest_capacity()
    highest += item.highest_capacity()
  }

  Totals { items, lowest, highest, steps: [] }
}

// Returns the position of this total's step, and first works it out if need be.
pub inline fn Totals.find(edit self, total: Rate) -> Size {
  proved require can_make(@items, total)
  claim @items == old @items
  claim result < @steps.size and @steps[result].total == total

  // Most banks have the same floor as in the group before.
  while not (@last_found < @steps.size and @steps[@last_found].total == total) { @search(total) }
  @last_found
}

fn Totals.search(edit self, total: Rate) {
  claim @items == old @items

  // This starts again from the lowest, so it goes several times as far as before.
  if @steps.last() is not some(last) or last.total < total {
    @steps = lowest_steps(@items, @highest, count: 4 * @steps.size + 4)
  }

  @last_found = @steps.partition_point(step => step.total < total)
}

// The steps of the `count` lowest totals, or of all of them if there are no more than that.
fn lowest_steps(items: [Item], highest: Rate, count: Size) -> List<Step> {
  claim every step in result { step.is_right(items) }

  // One more is needed, as the last one's next.
  (weights, limit) = lowest_weights(items, highest, count + 1)
  totals = weights.keys().sorted()
  prove every i in 0..totals.size {
    every j in 0..i { totals[j] < totals[i] }
  }

  prove every total in totals { total <= limit and can_make(items, total) }
  prove every total: Rate {
    if total <= limit and can_make(items, total) { totals.has(total) }
  }

  var steps = List<Step>(), left = whole_weight(items)
  prove if totals.size > 0 { left.value() == weight_of(items, totals[0], false) } by {
    gap_has_no_weight(items, 0, totals[0])
  }

  for at, total in totals {
    invariant every step in steps { step.is_right(items) }
    invariant if at < totals.size { left.value() == weight_of(items, totals[at], false) }

    above = left.sub(weights[total])
    next = totals.get(at + 1)
    if next is none and not above.is_zero() { break }
    proof exactly_or_more(items, total)
    prove if at + 1 < totals.size {
      is_next(items, total, next) and above.value() == weight_of(items, totals[at + 1], false)
    } by {
      gap_has_no_weight(items, total + 1, totals[at + 1])
    }

    prove every other: Rate {
      if next is none and other > total { not can_make(items, other) }
    } by {
      higher_total_is_included(items, total + 1, other)
    }

    steps.push(Step { total, weight: weights[total], weight_or_more: left, next })
    left = above
  }

  steps
}

pub fn whole_weight(items: [Item]) -> Integer {
  claim result.value() == weight_of(items, 0, false)
  claim result.value() == combinations(items).sum(one => one.weight)

  var product = Integer.from_int(1)
  for at, item in items {
    invariant product.value() == product_of_weights(items[..at])

    product = product.mul_int(item.states.sum(state => state.weight))
  }

  proof all_reach_zero(items, 0)
  proof product_is_sum(items)
  product
}

// Adds one item at a time, and keeps the weights of the `count` lowest totals so far. It also
// returns the limit up to which no total is missing.
fn lowest_weights(items: [Item], highest: Rate, count: Size) -> (Map<Rate, Integer>, Rate) {
  claim are_weights(result.0, items, result.1)

  var weights = Map<Rate, Integer>(), limit = highest
  weights[0] = Integer.from_int(1)
  for at, item in items {
    invariant are_weights(weights, items[..at], limit)

    var sums = Map<Rate, Integer>()
    for done, state in item.states {
      invariant every _, sum in sums { sum.value() > 0 }
      invariant every total: Rate {
        weight_in(sums, total)
          == item.states[..done].sum(one => one.weight * weight_in(weights, total - one.capacity))
      }

      add_state(edit sums, weights, state)
    }

    // A total that has been dropped could only have led to one above the limit.
    spec earlier_limit = limit
    limit += item.lowest_capacity()
    prove every total: Rate {
      if total <= limit {
        weight_in(sums, total) == weight_of(items[..at + 1], total, true)
      }
    } by {
      one_more_item(weights, items[..at + 1], earlier_limit, total)
    }

    if sums.size > count { limit = min(limit, sums.keys().sorted()[count - 1]) }
    sums.retain((total, _) => total <= limit)
    weights = sums
  }

  (weights, limit)
}

fn add_state(edit sums: Map<Rate, Integer>, weights: Map<Rate, Integer>, state: State) {
  proved require every _, weight in weights { weight.value() > 0 }
  proved require every _, sum in sums { sum.value() > 0 }
  claim every _, sum in sums { sum.value() > 0 }
  claim every total: Rate {
    weight_in(sums, total)
      == weight_in(old sums, total) + state.weight * weight_in(weights, total - state.capacity)
  }

  for total, weight in weights {
    invariant every _, sum in sums { sum.value() > 0 }
    invariant every other: Rate {
      weight_in(sums, other)
        == weight_in(old sums, other)
          + if other >= state.capacity and not _rest.has(other - state.capacity) {
            state.weight * weight_in(weights, other - state.capacity)
          } else {
            0
          }
    }

    edit sum = sums.get_or_insert(total + state.capacity, Integer.from_int(0))
    sum = sum.add(weight.mul_int(state.weight))
  }
}
