// Divides a platform's combinations of capacities into groups that have one maximum flow.
//
// It starts with every item at its worst, and finds the narrowest cuts. An item on neither cut
// could be any better and nothing would change, so all of its capacities stay in the group. An item
// on a cut is fixed where it is, and the combinations in which it's better are set aside, to be
// divided in the same way.
import ./flow { Flow, NarrowestCuts, crosses, maximize }
import ./network { Rate }
import ./platform { Item, Platform }

// The combinations in which each item is at its floor or, if it isn't fixed, anywhere above that.
pub data Block { floor: List<Rate>, is_fixed: List<Bool> }

pub fn Block.everything(items: [Item]) -> Block {
  Block {
    floor: items.map(item => item.lowest_capacity()),
    is_fixed: List.filled(items.size, false),
  }
}

pub fn Block.allows(self, item: Size, capacity: Rate) -> Bool {
  if @is_fixed[item] { capacity == @floor[item] } else { capacity >= @floor[item] }
}

// Combinations that all have the same throughput and the same bottlenecks.
pub data Group { block: Block, throughput: i128, is_bottleneck: List<Bool> }

// A block that hasn't been divided yet, with a flow that fits its floor to carry on from.
data Pending { block: Block, flow: Flow }

// Gives out the groups one at a time, since there may be too many to keep.
pub type Groups { platform: Platform, pending: List<Pending> }

pub fn Groups.of(take platform: Platform) -> Groups {
  first = Pending { block: Block.everything(platform.items), flow: Flow.stopped(platform.network) }
  Groups { platform, pending: [first] }
}

pub Groups is Iterator {
  fn next(edit self) -> Group? {
    var current = try @pending.pop()
    cuts = maximize(@platform.network, current.block.floor, edit current.flow)
    for item in items_to_fix(@platform, current.block, cuts) {
      if @platform.items[item].capacity_above(current.block.floor[item]) is some(capacity) {
        var better = copy current
        better.block.floor[item] = capacity
        @pending.push(better)
      }

      current.block.is_fixed[item] = true
    }

    is_bottleneck =
      @platform.network.links.map(link => crosses(link, cuts.first) and crosses(link, cuts.last))
    Group { block: current.block, throughput: current.flow.throughput, is_bottleneck }
  }
}

// The items on either cut that aren't fixed yet. Any order would be right, but there are fewer
// groups if those with the most to gain come first.
fn items_to_fix(platform: Platform, block: Block, cuts: NarrowestCuts) -> List<Size> {
  var items = List<Size>()
  for item, link in platform.network.links {
    if not block.is_fixed[item] and (crosses(link, cuts.first) or crosses(link, cuts.last)) {
      items.push(item)
    }
  }

  items.sort_by(item => block.floor[item] - platform.items[item].highest_capacity())
  items
}
