// Divides a platform's combinations of capacities into groups that have one maximum flow.
//
// It starts with every item at its worst, and finds the narrowest cuts. An item on neither cut
// could be any better and nothing would change, so all of its capacities stay in the group. An item
// on a cut is fixed where it is, and the combinations in which it's better are set aside, to be
// divided in the same way.
import ./flow { Flow, NarrowestCuts, maximize }
import ./network { Network, Rate, Side, crosses }
import ./platform { Item, Platform, is_combination }
import ./rules { delivers, fills_a_cut, is_bottleneck, is_cut, is_maximum, leads_over, width }

// The combinations in which each item is at its floor or, if it isn't fixed, anywhere above that.
pub data Block { floor: List<Rate>, is_fixed: List<Bool> } where floor.size == is_fixed.size

pub fn Block.everything(items: [Item]) -> Block {
  claim is_combination(items, result.floor)
  claim every capacities: List<Rate> {
    if is_combination(items, capacities) { result.has(capacities) }
  }

  Block {
    floor: items.map(item => item.lowest_capacity()),
    is_fixed: List.filled(items.size, false),
  }
}

pub fn Block.allows(self, item: Size, capacity: Rate) -> Bool {
  require item < @floor.size

  if @is_fixed[item] { capacity == @floor[item] } else { capacity >= @floor[item] }
}

pub spec fn Block.has(self, capacities: [Rate]) -> Bool {
  capacities.size == @floor.size and every item, capacity in capacities { @allows(item, capacity) }
}

// What an engineer would see in one combination.
pub data Outcome { throughput: i128, is_bottleneck: List<Bool> }

pub spec fn has_outcome(network: Network, capacities: [Rate], outcome: Outcome) -> Bool {
  capacities.size == network.links.size
    and outcome.is_bottleneck.size == network.links.size
    and is_maximum(network, capacities, outcome.throughput)
    and fills_a_cut(network, capacities, outcome.throughput)
    and every at, link in network.links {
      outcome.is_bottleneck[at] == is_bottleneck(network, capacities, outcome.throughput, link)
    }
}

// More capacity in one item alone raises production if that item is a bottleneck, and otherwise
// does nothing, however much is added. Production never rises by more than what was added.
pub proof fn only_a_bottleneck_repays_capacity(
  network: Network,
  capacities: [Rate],
  item: Size,
  raised: Rate,
  before: Outcome,
  after: Outcome,
) {
  require item < capacities.size, raised > capacities[item]
  require has_outcome(network, capacities, before)
  require has_outcome(network, capacities.with_item_at(item, raised), after)
  claim before.is_bottleneck[item] == (after.throughput > before.throughput)
  claim 0 <= after.throughput - before.throughput <= raised - capacities[item]

  // Each throughput is the width of a narrowest cut, and only cuts through the item get wider.
  more = capacities.with_item_at(item, raised)
  rules.more_capacity_never_hurts(network, capacities, more, before.throughput, after.throughput)
  prove every cut: List<Side> {
    if is_cut(network, cut) {
      before.throughput <= width(network.links, capacities, cut)
        and after.throughput <= width(network.links, more, cut)
        and width(network.links, more, cut)
          == width(network.links, capacities, cut)
            + if leads_over(network.links[item], cut) { raised - capacities[item] } else { 0 }
    }
  } by {
    rules.cut_limits_maximum(network, capacities, before.throughput, cut)
    rules.cut_limits_maximum(network, more, after.throughput, cut)
    rules.width_after_change(network.links, capacities, item, raised, cut)
  }
}

pub data Group { block: Block, outcome: Outcome }

// Every combination in the group has its outcome, and there's at least one.
pub spec fn Group.is_right(self, platform: Platform) -> Bool {
  is_combination(platform.items, @block.floor) and every capacities: List<Rate> {
    if @block.has(capacities) { has_outcome(platform.network, capacities, @outcome) }
  }
}

// A block that hasn't been divided yet, with a flow that fits its floor to carry on from.
data Pending { block: Block, flow: Flow }

spec fn Pending.is_ready(self, platform: Platform) -> Bool {
  is_combination(platform.items, @block.floor)
    and delivers(platform.network, @block.floor, @flow.rates, @flow.throughput)
}

// Gives out the groups one at a time, since there may be too many to keep.
pub type Groups {
  pub readonly platform: Platform,
  pending: List<Pending>,
  pub readonly given: ProofOnly<List<Group>> = proof_only([]),
}
  claim every waiting in @pending { waiting.is_ready(@platform) }
  claim every capacities: List<Rate> {
    if is_combination(@platform.items, capacities) {
      @given.count(group => group.block.has(capacities))
          + @pending.count(waiting => waiting.block.has(capacities))
        == 1
    }
  }

pub spec fn covers_once(items: [Item], groups: [Group]) -> Bool {
  every capacities: List<Rate> {
    if is_combination(items, capacities) { groups.count(group => group.block.has(capacities)) == 1 }
  }
}

pub fn Groups.of(take platform: Platform) -> Groups {
  claim result.platform == old platform and result.given == []

  first = Pending { block: Block.everything(platform.items), flow: Flow.stopped(platform.network) }
  Groups { platform, pending: [first] }
}

pub Groups is Iterator {
  fn next(edit self) -> Group? {
    claim @platform == old @platform

    // Each combination in a group has the group's throughput and bottlenecks.
    claim if result is some(group) { group.is_right(@platform) and @given == old @given + [group] }

    // When the groups run out, they've covered every combination exactly once.
    claim if result is none {
      covers_once(@platform.items, @given) and @given == old @given
    }

    var current = try @pending.pop()
    spec whole = current.block
    spec others = @pending
    var cuts = maximize(@platform.network, current.block.floor, edit current.flow)
    spec solved = current.flow
    spec outermost = cuts
    if is_worth_trimming(@platform.network, current.block, cuts) {
      cuts = cuts.trimmed(@platform.network)
    }

    to_fix = items_to_fix(@platform, current.block, cuts)
    for at, item in to_fix {
      invariant current.block.floor == whole.floor and current.flow == solved
      invariant every other in 0..whole.floor.size {
        current.block.is_fixed[other] == (whole.is_fixed[other] or to_fix[..at].has(other))
      }

      // Each combination that leaves the block is set aside once.
      invariant every waiting in @pending { waiting.is_ready(@platform) }
      invariant every capacities: List<Rate> {
        if is_combination(@platform.items, capacities) {
          @pending.count(waiting => waiting.block.has(capacities))
              + Int(current.block.has(capacities))
            == others.count(waiting => waiting.block.has(capacities)) + Int(whole.has(capacities))
        }
      }

      if current.fix(@platform, item) is some(better) { @pending.push(better) }
    }

    on_both_cuts =
      @platform.network.links.map(link => crosses(link, cuts.first) and crosses(link, cuts.last))
    outcome = Outcome { throughput: current.flow.throughput, is_bottleneck: on_both_cuts }
    group = Group { block: current.block, outcome }
    prove every capacities: List<Rate> {
      if group.block.has(capacities) { has_outcome(@platform.network, capacities, group.outcome) }
    } by {
      flow.cuts_decide(@platform.network, whole.floor, capacities, solved, outermost, cuts)
    }

    @given = proof_only(@given + [group])
    group
  }
}

// Fixes an item at its floor, and returns the combinations that this leaves out, if there are any.
fn Pending.fix(edit self, platform: Platform, item: Size) -> Pending? {
  proved require @is_ready(platform) and item < @block.floor.size
  claim @flow == old @flow and @block.floor == old @block.floor
  claim @block.is_fixed == (old @block.is_fixed).with_item_at(item, true)
  claim if result is some(better) { better.is_ready(platform) }
  claim every capacities: List<Rate> {
    if is_combination(platform.items, capacities) {
      Int((old @block).has(capacities))
        == Int(@block.has(capacities))
          + Int(result is some(better) and better.block.has(capacities))
    }
  }

  if @block.is_fixed[item] { return none }
  var better: Pending? = none
  if platform.items[item].capacity_above(@block.floor[item]) is some(capacity) {
    var raised = copy self
    raised.block.floor[item] = capacity
    better = raised
  }

  @block.is_fixed[item] = true
  better
}

// Trimming takes two more searches, and can only spare an item that's at 0 and on just one cut.
fn is_worth_trimming(network: Network, block: Block, cuts: NarrowestCuts) -> Bool {
  for item, link in network.links {
    if block.is_fixed[item] or block.floor[item] > 0 { continue }
    if crosses(link, cuts.first) != crosses(link, cuts.last) { return true }
  }

  false
}

// The items on either cut that aren't fixed yet. Any order would be right, but there are fewer
// groups if those with the most to gain come first.
fn items_to_fix(platform: Platform, block: Block, cuts: NarrowestCuts) -> List<Size> {
  proved require block.floor.size == platform.items.size
  claim every item in result { item < platform.items.size }
  claim every item, link in platform.network.links {
    if leads_over(link, cuts.first) or leads_over(link, cuts.last) {
      block.is_fixed[item] or result.has(item)
    }
  }

  var items = List<Size>()
  for item, link in platform.network.links {
    if not block.is_fixed[item] and (crosses(link, cuts.first) or crosses(link, cuts.last)) {
      items.push(item)
    }
  }

  items.sort_by(item => block.floor[item] - platform.items[item].highest_capacity())
  items
}
