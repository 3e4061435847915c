// Adds up the chances of a platform's groups, and answers questions about the result.
part proofs/distribution, proofs/sums

import big { Integer }
import ./combinations { Combination, combinations, total_weight, weighted_flow }
import ./fraction { Fraction }
import ./groups { Block, Group, Groups, Outcome, covers_once, has_outcome }
import ./network { Network, Rate }
import ./platform { Item, Platform, State, is_combination }
import ./rules

// An outcome's chance is its weight divided by the total.
pub type Distribution {
  pub readonly platform: Platform,
  weights: Map<Outcome, Integer>,
  total: Integer,
  pub readonly group_count: Int,
}
  // Each outcome's chance is exactly what trying every combination would give.
  claim every outcome: Outcome {
    weight_in(@weights, outcome) == true_weight(@platform, outcome)
  }
  claim @total.value() == total_weight(@platform)

  // It has the outcome of every combination, and no outcome that can't occur.
  claim every one in combinations(@platform.items) {
    any outcome in @weights.keys() { has_outcome(@platform.network, one.capacities, outcome) }
  }
  claim every _, weight in @weights { weight.value() > 0 }

// The weight that an outcome would get if each combination were tried in turn.
spec fn true_weight(platform: Platform, outcome: Outcome) -> Int {
  combinations(platform.items)
    .sum(one => if has_outcome(platform.network, one.capacities, outcome) { one.weight } else { 0 })
}

spec fn weight_in(weights: Map<Outcome, Integer>, outcome: Outcome) -> Int {
  if weights.get(outcome) is some(weight) { weight.value() } else { 0 }
}

pub fn Distribution.of(platform: Platform) -> Distribution {
  claim result.platform == platform

  var weights = Map<Outcome, Integer>(), group_count = 0
  var groups = Groups.of(platform)
  while groups.next() is some(group) {
    invariant groups.platform == platform
    invariant every given in groups.given { given.is_right(platform) }
    invariant every outcome: Outcome {
      weight_in(weights, outcome) == weight_of_groups(platform.items, groups.given, outcome)
    }

    invariant every given in groups.given { weights.has(given.outcome) }
    invariant every _, weight in weights { weight.value() > 0 }

    proof block_has_weight(platform.items, group.block)
    edit weight = weights.get_or_insert(group.outcome, Integer.from_int(0))
    weight = weight.add(block_weight(platform.items, group.block))
    group_count += 1
  }

  prove every outcome: Outcome {
    weight_of_groups(platform.items, groups.given, outcome) == true_weight(platform, outcome)
  } by {
    groups_give_true_weight(platform, groups.given, outcome)
  }

  everything = Block.everything(platform.items)
  proof combinations_are_possible(platform.items)
  Distribution { platform, weights, total: block_weight(platform.items, everything), group_count }
}

// Items are independent, so this is the product of what the block allows of each item.
fn block_weight(items: [Item], block: Block) -> Integer {
  proved require block.floor.size == items.size
  claim result.value() == weight_within(items, block)

  // Big multiplications are slow, so factors are gathered in an Int for as long as they fit.
  var product = Integer.from_int(1), gathered = 1
  for at, item in items {
    invariant product.value() * gathered == product_within(items[..at], block)

    factor =
      item.states.sum(state => if block.allows(at, state.capacity) { state.weight } else { 0 })
    if gathered.checked_mul(factor) is some(more) {
      gathered = more
    } else {
      product = product.mul_int(gathered)
      gathered = factor
    }
  }

  proof product_is_sum(items, block)
  product.mul_int(gathered)
}

pub fn Distribution.chance_that(self, holds: fn(Outcome) -> Bool) -> Fraction {
  var sum = Integer.from_int(0)
  for outcome, weight in @weights {
    if holds(outcome) { sum = sum.add(weight) }
  }

  Fraction { numerator: sum, denominator: @total }
}

// In millionths of the engineer's unit, as a Rate is.
pub fn Distribution.average_throughput(self) -> Fraction {
  // Only what reaches the export line counts toward the average.
  claim result.numerator.value() == weighted_flow(@platform)
  claim result.denominator.value() == total_weight(@platform)

  var sum = Integer.from_int(0)
  for outcome, weight in @weights {
    sum = sum.add(weight.mul(Integer.from_i128(outcome.throughput)))
  }

  prove sum.value()
    == @weights.entry_list().sum(entry => entry.value.value() * entry.key.throughput)
  proof flows_are_throughputs(@platform)
  proof sum_by_outcome(self, outcome => outcome.throughput, one => one.flow(@platform))
  Fraction { numerator: sum, denominator: @total }
}

pub data Level { throughput: i128, chance: Fraction, chance_of_at_least: Fraction }

// Each throughput that can occur, from the highest down.
pub fn Distribution.levels(self) -> List<Level> {
  var by_throughput = Map<i128, Integer>()
  for outcome, weight in @weights {
    edit sum = by_throughput.get_or_insert(outcome.throughput, Integer.from_int(0))
    sum = sum.add(weight)
  }

  var levels = List<Level>(), at_least = Integer.from_int(0)
  for throughput in reverse by_throughput.keys().sorted() {
    at_least = at_least.add(by_throughput[throughput])
    levels.push(Level {
      throughput,
      chance: Fraction { numerator: by_throughput[throughput], denominator: @total },
      chance_of_at_least: Fraction { numerator: at_least, denominator: @total },
    })
  }

  levels
}
