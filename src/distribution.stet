// Adds up the chances of a platform's groups, and answers questions about the result.
import big { Integer }
import ./fraction { Fraction }
import ./groups { Block, Groups, Outcome }
import ./platform { Item, Platform }

// An outcome's chance is its weight divided by the total.
pub type Distribution {
  weights: Map<Outcome, Integer>,
  total: Integer,
  pub readonly group_count: Int,
}

pub fn Distribution.of(platform: Platform) -> Distribution {
  var weights = Map<Outcome, Integer>(), group_count = 0
  for group in Groups.of(platform) {
    edit weight = weights.get_or_insert(group.outcome, Integer.from_int(0))
    weight = weight.add(block_weight(platform.items, group.block))
    group_count += 1
  }

  total = block_weight(platform.items, Block.everything(platform.items))
  Distribution { weights, total, group_count }
}

// Items are independent, so this is the product of what the block allows of each item.
fn block_weight(items: [Item], block: Block) -> Integer {
  // Big multiplications are slow, so factors are gathered in an Int for as long as they fit.
  var product = Integer.from_int(1), gathered = 1
  for at, item in items {
    factor =
      item.states.sum(state => if block.allows(at, state.capacity) { state.weight } else { 0 })
    if gathered.checked_mul(factor) is some(more) {
      gathered = more
    } else {
      product = product.mul_int(gathered)
      gathered = factor
    }
  }

  product.mul_int(gathered)
}

pub fn Distribution.chance_that(self, holds: fn(Outcome) -> Bool) -> Fraction {
  var sum = Integer.from_int(0)
  for outcome, weight in @weights {
    if holds(outcome) { sum = sum.add(weight) }
  }

  Fraction { numerator: sum, denominator: @total }
}

// In millionths of the engineer's unit, as a Rate is.
pub fn Distribution.average_throughput(self) -> Fraction {
  var sum = Integer.from_int(0)
  for outcome, weight in @weights {
    sum = sum.add(weight.mul(Integer.from_i128(outcome.throughput)))
  }

  Fraction { numerator: sum, denominator: @total }
}

pub data Level { throughput: i128, chance: Fraction, chance_of_at_least: Fraction }

// Each throughput that can occur, from the highest down.
pub fn Distribution.levels(self) -> List<Level> {
  var by_throughput = Map<i128, Integer>()
  for outcome, weight in @weights {
    edit sum = by_throughput.get_or_insert(outcome.throughput, Integer.from_int(0))
    sum = sum.add(weight)
  }

  var levels = List<Level>(), at_least = Integer.from_int(0)
  for throughput in reverse by_throughput.keys().sorted() {
    at_least = at_least.add(by_throughput[throughput])
    levels.push(Level {
      throughput,
      chance: Fraction { numerator: by_throughput[throughput], denominator: @total },
      chance_of_at_least: Fraction { numerator: at_least, denominator: @total },
    })
  }

  levels
}
