// What it means to be a flow, a maximum flow and a bottleneck. The claims elsewhere use these
// definitions, and no code does.
part proofs/cuts, proofs/rules

import ./network { Link, Network, Outcome, Rate, Side, export_line, reservoir }

// What a link at this rate brings to a junction, less what it takes away.
pub spec fn brought_to(junction: Int, link: Link, rate: Int) -> Int {
  (if link.to == junction { rate } else { 0 }) - (if link.from == junction { rate } else { 0 })
}

// What enters a junction, less what leaves it.
pub spec fn surplus(links: [Link], rates: [Rate], junction: Int) -> Int {
  require rates.size == links.size

  range_list(0, links.size).sum(at => brought_to(junction, links[at], rates[at]))
}

// No link carries more than its capacity, and what enters a junction leaves it. A Rate is never
// negative, so nothing flows backward.
pub spec fn is_flow(network: Network, capacities: [Rate], rates: [Rate]) -> Bool {
  capacities.size == network.links.size
    and rates.size == network.links.size
    and (every at in 0..rates.size { rates[at] <= capacities[at] })
    and every junction in 0..network.links_at.size {
      junction == reservoir
        or junction == export_line
        or surplus(network.links, rates, junction) == 0
    }
}

// These rates are a flow that brings this much to the export line.
pub spec fn delivers(network: Network, capacities: [Rate], rates: [Rate], amount: Int) -> Bool {
  is_flow(network, capacities, rates) and surplus(network.links, rates, export_line) == amount
}

// Some flow brings this much to the export line, and none brings more.
pub spec fn is_maximum(network: Network, capacities: [Rate], throughput: Int) -> Bool {
  (any rates: List<Rate> { delivers(network, capacities, rates, throughput) })
    and every rates: List<Rate> {
      if is_flow(network, capacities, rates) {
        surplus(network.links, rates, export_line) <= throughput
      }
    }
}

// The most that can reach the export line. That's never more than all the capacities together.
pub spec fn max_flow(network: Network, capacities: [Rate]) -> Int {
  opaque

  claim result >= 0

  most_delivered(network, capacities, capacities.sum())
}

// The largest amount, up to the limit, that some flow brings to the export line.
spec fn most_delivered(network: Network, capacities: [Rate], limit: Int) -> Int {
  claim result >= 0

  if limit <= 0 { return 0 }
  if any rates: List<Rate> { delivers(network, capacities, rates, limit) } { return limit }
  most_delivered(network, capacities, limit - 1)
}

pub spec fn is_cut(network: Network, cut: [Side]) -> Bool {
  cut.size == network.links_at.size
    and cut[reservoir] == :upstream
    and cut[export_line] == :downstream
}

pub spec fn leads_over(link: Link, cut: [Side]) -> Bool {
  link.from < cut.size
    and link.to < cut.size
    and cut[link.from] == :upstream
    and cut[link.to] == :downstream
}

// The total capacity of the links that lead over a cut.
pub spec fn width(links: [Link], capacities: [Rate], cut: [Side]) -> Int {
  require capacities.size == links.size

  range_list(0, links.size)
    .sum(at => if leads_over(links[at], cut) { Int(capacities[at]) } else { 0 })
}

pub spec fn is_narrowest(network: Network, capacities: [Rate], cut: [Side]) -> Bool {
  capacities.size == network.links.size and is_cut(network, cut) and every other: List<Side> {
    if is_cut(network, other) {
      width(network.links, capacities, cut) <= width(network.links, capacities, other)
    }
  }
}

// Some cut is just wide enough for this throughput.
pub spec fn fills_a_cut(network: Network, capacities: [Rate], throughput: Int) -> Bool {
  require capacities.size == network.links.size

  any cut: List<Side> {
    is_cut(network, cut) and width(network.links, capacities, cut) == throughput
  }
}

// Every cut that holds the flow down to `throughput` passes through this link.
pub spec fn is_bottleneck(
  network: Network,
  capacities: [Rate],
  throughput: Int,
  link: Link,
) -> Bool {
  require capacities.size == network.links.size

  every cut: List<Side> {
    if is_cut(network, cut) and width(network.links, capacities, cut) == throughput {
      leads_over(link, cut)
    }
  }
}

pub spec fn has_outcome(network: Network, capacities: [Rate], outcome: Outcome) -> Bool {
  capacities.size == network.links.size
    and outcome.is_bottleneck.size == network.links.size
    and is_maximum(network, capacities, outcome.throughput)
    and fills_a_cut(network, capacities, outcome.throughput)
    and every at, link in network.links {
      outcome.is_bottleneck[at] == is_bottleneck(network, capacities, outcome.throughput, link)
    }
}

// More capacity in one item alone raises production if that item is a bottleneck, and otherwise
// does nothing, however much is added. Production never rises by more than what was added.
pub proof fn only_a_bottleneck_repays_capacity(
  network: Network,
  capacities: [Rate],
  item: Size,
  raised: Rate,
  before: Outcome,
  after: Outcome,
) {
  require item < capacities.size, raised > capacities[item]
  require has_outcome(network, capacities, before)
  require has_outcome(network, capacities.with_item_at(item, raised), after)
  claim before.is_bottleneck[item] == (after.throughput > before.throughput)
  claim 0 <= after.throughput - before.throughput <= raised - capacities[item]

  // Each throughput is the width of a narrowest cut, and only cuts through the item get wider.
  more = capacities.with_item_at(item, raised)
  more_capacity_never_hurts(network, capacities, more, before.throughput, after.throughput)
  prove every cut: List<Side> {
    if is_cut(network, cut) {
      before.throughput <= width(network.links, capacities, cut)
        and after.throughput <= width(network.links, more, cut)
        and width(network.links, more, cut)
          == width(network.links, capacities, cut)
            + if leads_over(network.links[item], cut) { raised - capacities[item] } else { 0 }
    }
  } by {
    cut_limits_maximum(network, capacities, before.throughput, cut)
    cut_limits_maximum(network, more, after.throughput, cut)
    width_after_change(network.links, capacities, item, raised, cut)
  }
}
