// What trying every combination in turn would give. The claims elsewhere use these definitions, and
// no code does.
import ./fraction { Fraction }
import ./network { Rate }
import ./platform { Item, Platform, State }
import ./rules { is_bottleneck, max_flow }

// One state of each item. They're independent, so their weights multiply.
pub spec data Combination { capacities: List<Rate>, weight: Int }

pub spec fn combinations(items: [Item]) -> [Combination] {
  last = items.last() else return [Combination { capacities: [], weight: 1 }]
  combinations(items[..items.size - 1])
    .flat_map(earlier => last.states.map(state => earlier.and_then(state)))
}

pub spec fn Combination.and_then(self, state: State) -> Combination {
  Combination { capacities: @capacities + [state.capacity], weight: @weight * state.weight }
}

// The most that can reach the export line in this combination.
pub spec fn Combination.flow(self, platform: Platform) -> Int {
  max_flow(platform.network, @capacities)
}

// This item is a bottleneck in this combination.
pub spec fn Combination.is_held_back_by(self, platform: Platform, item: Int) -> Bool {
  @capacities.size == platform.network.links.size
    and platform.network.links.get(item) is some(link)
    and is_bottleneck(platform.network, @capacities, @flow(platform), link)
}

// A combination's chance is its weight divided by this.
pub spec fn total_weight(platform: Platform) -> Int {
  combinations(platform.items).sum(one => one.weight)
}

pub spec fn weight_where(platform: Platform, holds: fn(Combination) -> Bool) -> Int {
  combinations(platform.items).sum(one => if holds(one) { one.weight } else { 0 })
}

// This is the chance that the platform is in a combination for which the condition holds.
pub spec fn is_chance(
  chance: Fraction,
  platform: Platform,
  holds: fn(Combination) -> Bool,
) -> Bool {
  chance.numerator.value() == weight_where(platform, holds)
    and chance.denominator.value() == total_weight(platform)
}

// The average throughput is this divided by the total weight.
pub spec fn weighted_flow(platform: Platform) -> Int {
  combinations(platform.items).sum(one => one.weight * one.flow(platform))
}
