// A platform: its network, and the capacities at which each item may be running.
import ./fraction { Fraction }
import ./network { Capacity, Link, Network, Rate, Side }
import ./rules { is_cut, width }

// A state's chance is its share of the weights of all the item's states.
pub type Weight = Int where it > 0
pub data State { capacity: Capacity, weight: Weight }
pub type States = List<State> where it.size > 0

pub data Item { name: Text, states: States }

// The report has this in place of an item's name when no one item is to blame.
pub const tie_name = "(no single item)"

pub spec fn Item.can_run_at(self, capacity: Rate) -> Bool {
  any state in @states { state.capacity == capacity }
}

pub fn Item.lowest_capacity(self) -> Rate {
  claim @can_run_at(result)
  claim every state in @states { state.capacity >= result }

  @states.map(state => state.capacity).min() else panic("an item has a state")
}

pub fn Item.highest_capacity(self) -> Rate {
  claim every state in @states { state.capacity <= result }

  @states.map(state => state.capacity).max() else panic("an item has a state")
}

// Each item has the same position as its link in the network.
pub type Platform { pub readonly network: Network, pub readonly items: List<Item> }
  claim @items.size == @network.links.size

// A combination has one capacity for each item.
pub spec fn is_combination(items: [Item], capacities: [Rate]) -> Bool {
  capacities.size == items.size and every at, item in items { item.can_run_at(capacities[at]) }
}

// Every item is at its best.
pub spec fn is_best(items: [Item], capacities: [Rate]) -> Bool {
  is_combination(items, capacities) and every at, item in items {
    every state in item.states { state.capacity <= capacities[at] }
  }
}

// Wherever a line is drawn across the platform, the equipment on it could carry this average.
pub spec fn Platform.can_carry(self, average: Fraction) -> Bool {
  every best: List<Rate> {
    every cut: List<Side> {
      if is_best(@items, best) and is_cut(@network, cut) {
        average.numerator.value() <= width(@network.links, best, cut) * average.denominator.value()
      }
    }
  }
}

pub fn Platform.new() -> Platform { Platform { network: Network.new(), items: [] } }

pub fn Platform.add(edit self, link: Link, take item: Item) {
  @network.add(link)
  @items.push(item)
}

pub fn Platform.find_item(self, name: Str) -> Size? { @items.find_where(item => item.name == name) }

pub fn Platform.change_states(edit self, item: Size, take states: States) {
  @items[item].states = states
}

// An amount of money, in millionths as a capacity is.
pub type Amount = Int where it >= 0

// What a line says of a new item, apart from its name. Its junctions are still names, since their
// numbers depend on which other upgrades are made.
pub data Addition { from: Text, to: Text, states: States }

// A proposal, as it was written. plans.stet works out the platform after it.
pub data Upgrade {
  name: Text,
  additions: Map<Text, Addition> = Map(),  // its new items, by name and in written order
  changes: Map<Text, States> = Map(),      // its capacities for some of today's items, by name
  cost: Amount? = none,
  is_required: Bool = false,
}
