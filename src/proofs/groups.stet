// Why what's found for the banks holds for the items as they were written.
part of groups

// With wide lines merged, the items have the banks' maximum flow and narrowest cuts.
proof fn items_match_banks(banks: Banks, capacities: [Rate], totals: [Rate], throughput: Int) {
  require banks.adds_up(capacities, totals)
  require is_maximum(banks.bank_network, totals, throughput)
  require fills_a_cut(banks.bank_network, totals, throughput)
  claim is_maximum(banks.merged, capacities, throughput)
  claim fills_a_cut(banks.merged, capacities, throughput)
  claim every link in banks.merged.links {
    is_bottleneck(banks.merged, capacities, throughput, link)
      == is_bottleneck(banks.bank_network, totals, throughput, link)
  }

  merged = banks.merged
  prove every cut: List<Side> {
    is_cut(merged, cut) == is_cut(banks.bank_network, cut)
      and width(merged.links, capacities, cut) == width(banks.bank_network.links, totals, cut)
  } by {
    cut_is_as_wide(banks, capacities, totals, cut)
  }

  prove every flows: List<Rate> {
    if delivers(banks.bank_network, totals, flows, throughput) {
      any rates: List<Rate> { delivers(merged, capacities, rates, throughput) }
    }
  } by {
    flow_is_shared_out(banks, capacities, totals, flows, throughput)
  }

  // No flow through the items could deliver more than a cut's width.
  prove every cut: List<Side> {
    every rates: List<Rate> {
      if is_cut(merged, cut) and is_flow(merged, capacities, rates) {
        surplus(merged.links, rates, export_line) <= width(merged.links, capacities, cut)
      }
    }
  } by {
    rules.cut_limits_flow(merged, capacities, rates, cut)
  }
}

proof fn combination_has_outcome(
  banks: Banks,
  group: Group,
  capacities: [Rate],
  solved: Flow,
  outermost: NarrowestCuts,
  cuts: NarrowestCuts,
) {
  require is_combination(banks.platform.items, capacities), group.block.has(banks, capacities)
  require delivers(banks.bank_network, group.block.floor, solved.rates, solved.throughput)
  require is_cut(banks.bank_network, outermost.first),
    is_outermost(banks.bank_network, group.block.floor, solved.rates, outermost.first, :upstream)
  require is_cut(banks.bank_network, outermost.last),
    is_outermost(banks.bank_network, group.block.floor, solved.rates, outermost.last, :downstream)
  require is_part_of(banks.bank_network, cuts.first, outermost.first),
    is_part_of(banks.bank_network, cuts.last, outermost.last)
  require every bank, link in banks.bank_network.links {
    if leads_over(link, cuts.first) or leads_over(link, cuts.last) { group.block.is_fixed[bank] }
  }

  require group.outcome.throughput == solved.throughput
  require group.outcome.is_bottleneck.size == banks.merged.links.size
  require every item, link in banks.merged.links {
    group.outcome.is_bottleneck[item]
      == (leads_over(link, cuts.first) and leads_over(link, cuts.last))
  }

  claim has_outcome(banks.platform.network, capacities, group.outcome)

  all_banks = range_list(0, banks.bank_network.links.size)
  totals = all_banks.map(bank => Rate.of(total_in(capacities, banks.bank_of, bank)) else 0)
  prove every bank in 0..totals.size {
    totals[bank] == total_in(capacities, banks.bank_of, bank)
  } by {
    banks.total_is_possible(capacities, bank)
  }

  flow.cuts_decide(banks.bank_network, group.block.floor, totals, solved, outermost, cuts)
  items_match_banks(banks, capacities, totals, solved.throughput)
  prove has_outcome(banks.merged, capacities, group.outcome)
}
