// The terms that a search's invariants use, and what the narrowest cuts show.
part of flow

// The link that the search arrived by comes from an earlier junction, and has the room that's
// noted.
spec fn leads_back(
  links: [Link],
  capacities: [Rate],
  rates: [Rate],
  cut: [Side],
  arrivals: [Arrival],
  junction: Size,
) -> Bool {
  arrivals.get(junction) is some(arrival)
    and links.get(arrival.link) is some(link)
    and capacities.get(arrival.link) is some(capacity)
    and rates.get(arrival.link) is some(rate)
    and (link.from == junction or link.to == junction)
    and cut.get(link.other_end(junction)) == :upstream
    and arrivals.get(link.other_end(junction)) is some(earlier)
    and earlier.order < arrival.order
    and arrival.room <= earlier.room
    and arrival.room <= if link.to == junction { capacity - rate } else { rate }
}

spec fn has_routes(
  links: [Link],
  capacities: [Rate],
  rates: [Rate],
  cut: [Side],
  arrivals: [Arrival],
) -> Bool {
  every junction in 0..cut.size {
    junction == reservoir
      or cut[junction] == :downstream
      or leads_back(links, capacities, rates, cut, arrivals, junction)
  }
}

// The queue has just the junctions that are on this side.
spec fn is_queued(cut: [Side], side: Side, arrivals: [Arrival], queue: [Size]) -> Bool {
  arrivals.size == cut.size
    and (every junction in queue { cut.get(junction) == side })
    and every junction in 0..cut.size {
      cut[junction] != side or queue.get(arrivals[junction].order) == junction
    }
}

// A link with room over the cut starts at a junction that's still waiting in the queue.
spec fn is_full_so_far(
  links: [Link],
  capacities: [Rate],
  rates: [Rate],
  cut: [Side],
  side: Side,
  arrivals: [Arrival],
  done: Int,
) -> Bool {
  require capacities.size == links.size, rates.size == links.size

  every at, link in links {
    near_end = if cut.get(link.from) == side { link.from } else { link.to }
    spare_over(cut, link, capacities[at], rates[at]) == 0
      or (arrivals.get(near_end) is some(arrival) and arrival.order >= done)
  }
}

// Leaving out links can't widen a cut, and no cut is narrower than a full one.
proof fn part_of_full_cut_is_full(
  network: Network,
  capacities: [Rate],
  rates: [Rate],
  cut: [Side],
  full: [Side],
) {
  require is_flow(network, capacities, rates), is_part_of(network, cut, full)
  require is_cut(network, full), is_full(network.links, capacities, rates, full)
  claim is_full(network.links, capacities, rates, cut)

  rules.cut_limits_flow(network, capacities, rates, full)
  rules.cut_limits_flow(network, capacities, rates, cut)
}

// Raising links that are on neither cut changes neither the maximum flow nor the bottlenecks.
pub proof fn cuts_decide(
  network: Network,
  floor: [Rate],
  raised: [Rate],
  flow: Flow,
  outermost: NarrowestCuts,
  cuts: NarrowestCuts,
) {
  require delivers(network, floor, flow.rates, flow.throughput)
  require is_cut(network, outermost.first),
    is_outermost(network, floor, flow.rates, outermost.first, :upstream)
  require is_cut(network, outermost.last),
    is_outermost(network, floor, flow.rates, outermost.last, :downstream)
  require is_part_of(network, cuts.first, outermost.first),
    is_part_of(network, cuts.last, outermost.last)
  require raised.size == floor.size
  require every at, link in network.links {
    if leads_over(link, cuts.first) or leads_over(link, cuts.last) {
      raised[at] == floor[at]
    } else {
      raised[at] >= floor[at]
    }
  }

  claim is_maximum(network, raised, flow.throughput)
  claim fills_a_cut(network, raised, flow.throughput)
  claim every link in network.links {
    is_bottleneck(network, raised, flow.throughput, link)
      == (leads_over(link, cuts.first) and leads_over(link, cuts.last))
  }

  links = network.links

  // Both cuts are as narrow as those that they're part of.
  part_of_full_cut_is_full(network, floor, flow.rates, cuts.first, outermost.first)
  part_of_full_cut_is_full(network, floor, flow.rates, cuts.last, outermost.last)

  // The same flow still fits, and still fills the cuts, since nothing on them was raised.
  prove delivers(network, raised, flow.rates, flow.throughput)
    and is_full(links, raised, flow.rates, cuts.first)
    and is_full(links, raised, flow.rates, cuts.last)
  rules.full_cut_gives_maximum(network, raised, flow.rates, cuts.first, flow.throughput)
  rules.cut_limits_flow(network, raised, flow.rates, cuts.first)
  rules.cut_limits_flow(network, raised, flow.rates, cuts.last)
  prove every cut: List<Side> {
    if is_cut(network, cut) and width(links, raised, cut) == flow.throughput {
      is_full(links, floor, flow.rates, cut)
    }
  } by {
    rules.cut_limits_flow(network, raised, flow.rates, cut)
  }
}
