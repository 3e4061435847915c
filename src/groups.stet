// Divides a platform's combinations of capacities into groups that have one maximum flow.
//
// It takes the items a bank at a time. It starts with every bank at its worst, and finds the
// narrowest cuts. A bank on neither cut could be any better and nothing would change, so all of its
// totals stay in the group. A bank on a cut is fixed at its total, and the combinations in which it
// makes more are set aside, to be divided in the same way.
part proofs/groups

import big { Integer }
import ./banks { Banks, cut_is_as_wide, flow_is_shared_out, total_in }
import ./blocks { Block, are_totals_of, weight_within }
import ./flow { Flow, NarrowestCuts, is_outermost, is_part_of, maximize }
import ./network { Network, Outcome, Rate, Side, crosses, export_line }
import ./platform { Item, Platform, is_combination }
import ./rules {
  delivers, fills_a_cut, has_outcome, is_bottleneck, is_cut, is_flow, is_maximum, leads_over,
  surplus, width,
}
import ./totals { Totals, is_next }

pub data Group { block: Block, outcome: Outcome }

// Every combination in the group has its outcome, on the platform as it was written.
pub spec fn Group.is_right(self, banks: Banks) -> Bool {
  @block.is_possible(banks) and every capacities: List<Rate> {
    if is_combination(banks.platform.items, capacities) and @block.has(banks, capacities) {
      has_outcome(banks.platform.network, capacities, @outcome)
    }
  }
}

// A block that hasn't been divided yet, with a flow that fits its floor to carry on from.
data Pending { block: Block, flow: Flow }

spec fn Pending.is_ready(self, banks: Banks) -> Bool {
  @block.is_possible(banks)
    and delivers(banks.bank_network, @block.floor, @flow.rates, @flow.throughput)
}

// Gives out the groups one at a time, since there may be too many to keep.
pub type Groups {
  pub readonly banks: Banks,
  totals: List<Totals>,
  pending: List<Pending>,
  pub readonly given: ProofOnly<List<Group>> = proof_only([]),
}
  claim are_totals_of(@banks, @totals)
  claim every waiting in @pending { waiting.is_ready(@banks) }
  claim every capacities: List<Rate> {
    if is_combination(@banks.platform.items, capacities) {
      @given.count(group => group.block.has(@banks, capacities))
          + @pending.count(waiting => waiting.block.has(@banks, capacities))
        == 1
    }
  }

pub spec fn covers_once(banks: Banks, groups: [Group]) -> Bool {
  every capacities: List<Rate> {
    if is_combination(banks.platform.items, capacities) {
      groups.count(group => group.block.has(banks, capacities)) == 1
    }
  }
}

pub fn Groups.of(take platform: Platform) -> Groups {
  claim result.banks.platform == old platform and result.given == []

  banks = Banks.of(platform)
  totals = banks.items_by_bank().map(items => Totals.of(items))
  first = Pending { block: Block.everything(banks, totals), flow: Flow.stopped(banks.bank_network) }
  Groups { banks, totals, pending: [first] }
}

pub fn Groups.weigh(edit self, block: Block) -> Integer {
  proved require block.is_possible(@banks)
  claim @banks == old @banks and @given == old @given
  claim result.value() == weight_within(@banks, block) and result.value() > 0

  block.weight(@banks, edit @totals)
}

pub Groups is Iterator {
  fn next(edit self) -> Group? {
    claim @banks == old @banks

    // Each combination in a group has the group's throughput and bottlenecks.
    claim if result is some(group) { group.is_right(@banks) and @given == old @given + [group] }

    // When the groups run out, they've covered every combination exactly once.
    claim if result is none { covers_once(@banks, @given) and @given == old @given }

    var current = try @pending.pop()
    spec whole = current.block
    spec others = @pending
    var cuts = maximize(@banks.bank_network, current.block.floor, edit current.flow)
    spec solved = current.flow
    spec outermost = cuts
    if is_worth_trimming(@banks.bank_network, current.block, cuts) {
      cuts = cuts.trimmed(@banks.bank_network)
    }

    to_fix = banks_to_fix(@banks.bank_network, @totals, current.block, cuts)
    for at, bank in to_fix {
      invariant are_totals_of(@banks, @totals)
      invariant current.block.floor == whole.floor and current.flow == solved
      invariant every other in 0..whole.floor.size {
        current.block.is_fixed[other] == (whole.is_fixed[other] or to_fix[..at].has(other))
      }

      // Each combination that leaves the block is set aside once.
      invariant every waiting in @pending { waiting.is_ready(@banks) }
      invariant every capacities: List<Rate> {
        if is_combination(@banks.platform.items, capacities) {
          @pending.count(waiting => waiting.block.has(@banks, capacities))
              + Int(current.block.has(@banks, capacities))
            == others.count(waiting => waiting.block.has(@banks, capacities))
              + Int(whole.has(@banks, capacities))
        }
      }

      step = @totals[bank].find(current.block.floor[bank])
      if current.fix(@banks, bank, @totals[bank].steps[step].next) is some(better) {
        @pending.push(better)
      }
    }

    // Each item of a bank is on the cuts that the bank is on.
    on_both_cuts =
      @banks.merged.links.map(link => crosses(link, cuts.first) and crosses(link, cuts.last))
    outcome = Outcome { throughput: current.flow.throughput, is_bottleneck: on_both_cuts }
    group = Group { block: current.block, outcome }
    prove every capacities: List<Rate> {
      if is_combination(@banks.platform.items, capacities) and group.block.has(@banks, capacities) {
        has_outcome(@banks.platform.network, capacities, group.outcome)
      }
    } by {
      combination_has_outcome(@banks, group, capacities, solved, outermost, cuts)
    }

    @given = proof_only(@given + [group])
    group
  }
}

// Fixes a bank at its floor, and returns the combinations that this leaves out, if there are any.
fn Pending.fix(edit self, banks: Banks, bank: Size, next_total: Rate?) -> Pending? {
  proved require @is_ready(banks) and bank < @block.floor.size
  proved require is_next(banks.items(bank), @block.floor[bank], next_total)
  claim @flow == old @flow and @block.floor == old @block.floor
  claim @block.is_fixed == (old @block.is_fixed).with_item_at(bank, true)
  claim if result is some(better) { better.is_ready(banks) }
  claim every capacities: List<Rate> {
    if is_combination(banks.platform.items, capacities) {
      Int((old @block).has(banks, capacities))
        == Int(@block.has(banks, capacities))
          + Int(result is some(better) and better.block.has(banks, capacities))
    }
  }

  if @block.is_fixed[bank] { return none }

  // No combination has a total between the floor and the next one.
  prove every capacities: List<Rate> {
    if is_combination(banks.platform.items, capacities)
        and total_in(capacities, banks.bank_of, bank) > @block.floor[bank] {
      next_total is some(total) and total <= total_in(capacities, banks.bank_of, bank)
    }
  } by {
    banks.total_is_possible(capacities, bank)
  }

  var better: Pending? = none
  if next_total is some(total) {
    var raised = copy self
    raised.block.floor[bank] = total
    better = raised
  }

  @block.is_fixed[bank] = true
  better
}

// Trimming takes two more searches, and can only spare a bank that's at 0 and on just one cut.
fn is_worth_trimming(network: Network, block: Block, cuts: NarrowestCuts) -> Bool {
  for bank, link in network.links {
    if block.is_fixed[bank] or block.floor[bank] > 0 { continue }
    if crosses(link, cuts.first) != crosses(link, cuts.last) { return true }
  }

  false
}

// The banks on either cut that aren't fixed yet. Any order would be right, but there are fewer
// groups if those with the most to gain come first.
fn banks_to_fix(
  network: Network,
  totals: [Totals],
  block: Block,
  cuts: NarrowestCuts,
) -> List<Size> {
  proved require block.floor.size == network.links.size
  claim every bank in result { bank < network.links.size }
  claim every bank, link in network.links {
    if leads_over(link, cuts.first) or leads_over(link, cuts.last) {
      block.is_fixed[bank] or result.has(bank)
    }
  }

  var found = List<Size>()
  for bank, link in network.links {
    if not block.is_fixed[bank] and (crosses(link, cuts.first) or crosses(link, cuts.last)) {
      found.push(bank)
    }
  }

  found.sort_by(bank => block.floor[bank] - totals[bank].highest)
  found
}
