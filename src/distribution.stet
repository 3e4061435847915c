// Adds up the chances of a platform's groups, and answers questions about the result.
part proofs/distribution, proofs/sums

import big { Integer }
import ./banks { Banks }
import ./blocks { combinations_are_possible, weight_if_within, weight_within }
import ./combinations {
  Combination, combinations, is_chance, total_weight, weight_where, weighted_flow,
}
import ./fraction { Fraction }
import ./groups { Group, Groups, covers_once }
import ./network { Network, Outcome, Rate, Side }
import ./platform { Item, Platform, State, is_best, is_combination }
import ./rules { has_outcome, is_cut, max_flow, width }
import ./totals { whole_weight }

// An outcome's chance is its weight divided by the total.
pub type Distribution {
  pub readonly platform: Platform,
  weights: Map<Outcome, Integer>,
  total: Integer,
  pub readonly group_count: Int,
}
  // Each outcome's chance is exactly what trying every combination would give.
  claim every outcome: Outcome {
    weight_in(@weights, outcome) == true_weight(@platform, outcome)
  }
  claim @total.value() == total_weight(@platform)

  // It has the outcome of every combination, and no outcome that can't occur.
  claim every one in combinations(@platform.items) {
    any outcome in @weights.keys() { has_outcome(@platform.network, one.capacities, outcome) }
  }
  claim every _, weight in @weights { weight.value() > 0 }

// The weight that an outcome would get if each combination were tried in turn.
spec fn true_weight(platform: Platform, outcome: Outcome) -> Int {
  combinations(platform.items)
    .sum(one => if has_outcome(platform.network, one.capacities, outcome) { one.weight } else { 0 })
}

spec fn weight_in(weights: Map<Outcome, Integer>, outcome: Outcome) -> Int {
  if weights.get(outcome) is some(weight) { weight.value() } else { 0 }
}

pub fn Distribution.of(platform: Platform) -> Distribution {
  claim result.platform == platform

  var weights = Map<Outcome, Integer>(), group_count = 0
  var groups = Groups.of(platform)
  spec banks = groups.banks
  while groups.next() is some(group) {
    invariant every given in groups.given { given.is_right(banks) }
    invariant every outcome: Outcome {
      weight_in(weights, outcome) == weight_of_groups(banks, groups.given, outcome)
    }

    invariant every given in groups.given { weights.has(given.outcome) }
    invariant every _, weight in weights { weight.value() > 0 }

    edit weight = weights.get_or_insert(group.outcome, Integer.from_int(0))
    weight = weight.add(groups.weigh(group.block))
    group_count += 1
  }

  prove every outcome: Outcome {
    weight_of_groups(banks, groups.given, outcome) == true_weight(platform, outcome)
  } by {
    groups_give_true_weight(banks, groups.given, outcome)
  }

  proof combinations_are_possible(platform.items)
  Distribution { platform, weights, total: whole_weight(platform.items), group_count }
}

pub spec fn Distribution.weight_that(self, holds: fn(Outcome) -> Bool) -> Int {
  @weights.entry_list().sum(entry => if holds(entry.key) { entry.value.value() } else { 0 })
}

pub fn Distribution.chance_that(self, holds: fn(Outcome) -> Bool) -> Fraction {
  claim result.numerator.value() == @weight_that(holds)
  claim result.denominator.value() == total_weight(@platform)

  var sum = Integer.from_int(0)
  for outcome, weight in @weights {
    if holds(outcome) { sum = sum.add(weight) }
  }

  Fraction { numerator: sum, denominator: @total }
}

// In millionths of the engineer's unit, as a Rate is.
pub fn Distribution.average_throughput(self) -> Fraction {
  // Only what reaches the export line counts toward the average.
  claim result.numerator.value() == weighted_flow(@platform)
  claim result.denominator.value() == total_weight(@platform)

  // No engineer is promised more than the equipment could carry at its best.
  claim @platform.can_carry(result)

  var sum = Integer.from_int(0)
  for outcome, weight in @weights {
    sum = sum.add(weight.mul(Integer.from_i128(outcome.throughput)))
  }

  prove sum.value()
    == @weights.entry_list().sum(entry => entry.value.value() * entry.key.throughput)
  proof sum_by_outcome(self, outcome => outcome.throughput, one => one.flow(@platform))
  average = Fraction { numerator: sum, denominator: @total }
  proof average_can_be_carried(self, average)
  average
}

// What flows with every item at its best.
pub fn Distribution.full_production(self) -> i128 {
  claim every capacities: List<Rate> {
    if is_best(@platform.items, capacities) { result == max_flow(@platform.network, capacities) }
  }

  // No combination does better, so no loss is ever negative.
  claim every one in combinations(@platform.items) { one.flow(@platform) <= result }

  var full: i128 = 0
  for outcome, _ in @weights { full = max(full, outcome.throughput) }
  proof highest_is_at_best(self, full)
  full
}

// How far the average falls short of full production.
pub fn Distribution.average_loss(self) -> Fraction {
  claim result.numerator.value()
    == @full_production() * total_weight(@platform) - weighted_flow(@platform)
  claim result.denominator.value() == total_weight(@platform)

  Fraction {
    numerator: Integer.from_i128(@full_production()),
    denominator: Integer.from_int(1),
  }.minus(@average_throughput())
}

pub data Level { throughput: i128, chance: Fraction, chance_of_at_least: Fraction }

pub spec fn Level.is_right(self, platform: Platform) -> Bool {
  is_chance(@chance, platform, one => one.flow(platform) == @throughput)
    and is_chance(@chance_of_at_least, platform, one => one.flow(platform) >= @throughput)
}

// Each throughput that can occur, from the highest down.
pub fn Distribution.levels(self) -> List<Level> {
  claim every level in result {
    level.is_right(@platform) and level.chance.numerator.value() > 0
  }

  claim every at in 1..result.size { result[at - 1].throughput > result[at].throughput }
  claim every one in combinations(@platform.items) {
    any level in result { level.throughput == one.flow(@platform) }
  }

  // The chances add up to 100%.
  claim result.sum(level => level.chance.numerator.value()) == total_weight(@platform)

  by_throughput = @weights_by_throughput()
  throughputs = by_throughput.keys().sorted().reversed()
  prove every i in 0..throughputs.size {
    every j in 0..i { throughputs[j] > throughputs[i] }
  }

  prove every one in combinations(@platform.items) {
    any throughput in throughputs { throughput == one.flow(@platform) }
  }

  var levels = List<Level>(), at_least = Integer.from_int(0)
  for at, throughput in throughputs {
    invariant levels.size == at and every i, level in levels { level.throughput == throughputs[i] }
    invariant every level in levels {
      level.is_right(@platform) and level.chance.numerator.value() > 0
    }

    invariant at_least.value() == levels.sum(level => level.chance.numerator.value())
    invariant at_least.value() == weight_of_levels(@platform, throughputs, at)

    proof next_level_adds_its_weight(@platform, throughputs, at)
    at_least = at_least.add(by_throughput[throughput])
    levels.push(Level {
      throughput,
      chance: Fraction { numerator: by_throughput[throughput], denominator: @total },
      chance_of_at_least: Fraction { numerator: at_least, denominator: @total },
    })
  }

  proof levels_have_all_weight(@platform, throughputs)
  levels
}

fn Distribution.weights_by_throughput(self) -> Map<i128, Integer> {
  claim every throughput, weight in result {
    weight.value() > 0
      and weight.value() == weight_where(@platform, one => one.flow(@platform) == throughput)
  }

  claim every one in combinations(@platform.items) {
    any throughput in result.keys() { throughput == one.flow(@platform) }
  }

  var sums = Map<i128, Integer>()
  spec entries = @weights.entry_list()
  spec var done = 0
  for outcome, weight in @weights {
    invariant done + _rest.size() == entries.size and done >= 0
    invariant every throughput: i128 {
      (if sums.get(throughput) is some(sum) { sum.value() } else { 0 })
        == weight_at(entries[..done], throughput)
    }

    invariant every _, sum in sums { sum.value() > 0 }
    invariant every entry in entries[..done] { sums.has(entry.key.throughput) }

    edit sum = sums.get_or_insert(outcome.throughput, Integer.from_int(0))
    sum = sum.add(weight)
    spec done += 1
  }

  proof flows_are_throughputs(@platform)
  prove every throughput: i128 {
    weight_at(entries, throughput)
      == weight_where(@platform, one => one.flow(@platform) == throughput)
  } by {
    weight_by_outcome(
      self,
      outcome => outcome.throughput == throughput,
      one => one.flow(@platform) == throughput,
    )
  }

  sums
}
