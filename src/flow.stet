// Finds the most that a network can deliver, and the narrowest cuts that stop it delivering more.
part proofs/flow

import ./network { Link, Network, Rate, Side, crosses, export_line, reservoir }
import ./rules {
  brought_to, delivers, fills_a_cut, is_bottleneck, is_cut, is_flow, is_full, is_maximum,
  leads_over, spare_over, surplus, width,
}

// The rate through each link, and the total that reaches the export line.
pub data Flow { rates: List<Rate>, throughput: i128 }

pub fn Flow.stopped(network: Network) -> Flow {
  claim result.throughput == 0 and result.rates.size == network.links.size
  claim every rate in result.rates { rate == 0 }

  Flow { rates: List.filled(network.links.size, 0), throughput: 0 }
}

// Several cuts may be equally narrow. The links that are on both of these are on all of them.
pub data NarrowestCuts { first: List<Side>, last: List<Side> }

pub fn own_end(side: Side) -> Size {
  if side == :upstream { reservoir } else { export_line }
}

// Whatever this cut has on this side, every full cut has there too.
pub spec fn is_forced(
  network: Network,
  capacities: [Rate],
  rates: [Rate],
  cut: [Side],
  side: Side,
) -> Bool {
  every other: List<Side> {
    if other.size == cut.size
        and other.get(own_end(side)) == side
        and is_full(network.links, capacities, rates, other) {
      every junction in 0..cut.size { cut[junction] != side or other[junction] == side }
    }
  }
}

// The full cut that has the least on this side.
pub spec fn is_outermost(
  network: Network,
  capacities: [Rate],
  rates: [Rate],
  cut: [Side],
  side: Side,
) -> Bool {
  is_full(network.links, capacities, rates, cut)
    and is_forced(network, capacities, rates, cut, side)
}

// Adds to `flow` until nothing more can reach the export line, by the method of Edmonds and Karp.
pub fn maximize(network: Network, capacities: [Rate], edit flow: Flow) -> NarrowestCuts {
  proved require delivers(network, capacities, flow.rates, flow.throughput)

  // No link carries more than its capacity, and what enters a junction leaves it.
  claim delivers(network, capacities, flow.rates, flow.throughput)

  // Both cuts are full, so no flow could deliver more.
  claim is_cut(network, result.first)
    and is_outermost(network, capacities, flow.rates, result.first, :upstream)
  claim is_cut(network, result.last)
    and is_outermost(network, capacities, flow.rates, result.last, :downstream)

  loop {
    // The flow is a possible one after every route, and not only at the end.
    invariant delivers(network, capacities, flow.rates, flow.throughput)

    from_reservoir = search(network, capacities, flow.rates, :upstream)
    if from_reservoir.cut[export_line] == :downstream {
      from_export_line = search(network, capacities, flow.rates, :downstream)
      return NarrowestCuts { first: from_reservoir.cut, last: from_export_line.cut }
    }

    send_more(network, proof_only(capacities), from_reservoir, edit flow)
  }
}

// This is a cut, and it has no link that the other hasn't.
pub spec fn is_part_of(network: Network, cut: [Side], other: [Side]) -> Bool {
  is_cut(network, cut) and every link in network.links {
    if leads_over(link, cut) { leads_over(link, other) }
  }
}

// A link with no capacity widens no cut, so these two may have some that hold nothing back, such as
// a shut well whose flowline only leads back to the upstream side. This leaves those out.
pub fn NarrowestCuts.trimmed(self, network: Network) -> NarrowestCuts {
  proved require is_cut(network, @first) and is_cut(network, @last)
  claim is_part_of(network, result.first, @first) and is_part_of(network, result.last, @last)

  NarrowestCuts { first: trim(network, @first, :downstream), last: trim(network, @last, :upstream) }
}

// Keeps just the links of a cut that have a route to this side's end, without crossing it again.
fn trim(network: Network, cut: [Side], side: Side) -> List<Side> {
  proved require is_cut(network, cut)
  claim is_part_of(network, result, cut)

  // With nothing flowing, a search passes every link but those that have no capacity.
  capacities = network.links.map(link => Rate(if crosses(link, cut) { 0 } else { 1 }))
  search(network, capacities, Flow.stopped(network).rates, side).cut
}

// How much more a link could move downstream over a cut, by carrying more or by carrying less back.
fn room_over_cut(link: Link, capacity: Rate, rate: Rate, cut: [Side]) -> i128 {
  claim result == spare_over(cut, link, capacity, rate)

  match (cut[link.from], cut[link.to]) {
    (:upstream, :downstream) => capacity - rate
    (:downstream, :upstream) => rate
    else => 0
  }
}

// How a search got to a junction: the last link, and the least room on any link along the way.
// `order` is the junction's place in the search's queue.
data Arrival { link: Size, room: Rate, order: ProofOnly<Size> }

data Search { cut: List<Side>, arrivals: List<Arrival> }

// Grows one side of a cut from its own end of the network, breadth first, until no link has room
// over the cut.
fn search(network: Network, capacities: [Rate], rates: [Rate], side: Side) -> Search {
  proved require capacities.size == network.links.size and rates.size == network.links.size
  proved require every at in 0..rates.size { rates[at] <= capacities[at] }
  claim result.cut.size == network.links_at.size and result.arrivals.size == result.cut.size
  claim result.cut[own_end(side)] == side
  claim is_outermost(network, capacities, rates, result.cut, side)
  claim if side == :upstream {
    has_routes(network.links, capacities, rates, result.cut, result.arrivals)
  }

  start = own_end(side)
  other_side: Side = if side == :upstream { :downstream } else { :upstream }
  at_start = Arrival { link: 0, room: i128.max_value(), order: proof_only(0) }
  var cut = List.filled(network.junction_count(), other_side)
  var arrivals = List.filled(network.junction_count(), at_start)
  var queue: List<Size> = [start], done: Size = 0
  cut[start] = side

  while done < queue.size {
    invariant is_queued(cut, side, arrivals, queue)

    // So once the queue has run out, the cut is full.
    invariant is_full_so_far(network.links, capacities, rates, cut, side, arrivals, done)

    junction = queue[done]
    for tried, link in network.links_at[junction] {
      invariant is_full_so_far(network.links, capacities, rates, cut, side, arrivals, done)
      invariant every at in network.links_at[junction][..tried] {
        spare_over(cut, network.links[at], capacities[at], rates[at]) == 0
      }

      invariant is_forced(network, capacities, rates, cut, side)
      invariant if side == :upstream { has_routes(network.links, capacities, rates, cut, arrivals) }

      room = room_over_cut(network.links[link], capacities[link], rates[link], cut)
      if room > 0 {
        next = network.links[link].other_end(junction)
        cut[next] = side
        arrivals[next] = Arrival {
          link,
          room: min(room, arrivals[junction].room),
          order: proof_only(queue.size),
        }

        queue.push(next)
      }
    }

    done += 1
  }

  Search { cut, arrivals }
}

// Fills the route by which a search from the reservoir got to the export line.
fn send_more(network: Network, capacities: ProofOnly<List<Rate>>, found: Search, edit flow: Flow) {
  proved require delivers(network, capacities, flow.rates, flow.throughput)
  proved require found.cut.size == network.links_at.size and found.arrivals.size == found.cut.size
  proved require found.cut[export_line] == :upstream
  proved require has_routes(network.links, capacities, flow.rates, found.cut, found.arrivals)
  claim delivers(network, capacities, flow.rates, flow.throughput)

  spec links = network.links
  spec at_first = flow.rates
  amount = found.arrivals[export_line].room
  var junction: Size = export_line
  while junction != reservoir {
    invariant junction < found.cut.size
      and found.cut[junction] == :upstream
      and amount <= found.arrivals[junction].room
    invariant flow.rates.size == links.size and flow.throughput == old flow.throughput
    invariant every at in 0..links.size { flow.rates[at] <= capacities[at] }

    // The part of the route that's left hasn't been changed.
    invariant every at, link in links {
      flow.rates[at] == at_first[at]
        or max(found.arrivals[link.from].order, found.arrivals[link.to].order)
          > found.arrivals[junction].order
    }

    // So far, the amount has been moved from this junction to the export line.
    invariant every other in 0..found.cut.size {
      surplus(links, flow.rates, other)
        == surplus(links, at_first, other)
          + brought_to(other, Link { from: junction, to: export_line }, amount)
    }

    link = found.arrivals[junction].link
    spec before = flow.rates
    flow.rates[link] += if network.links[link].to == junction { amount } else { -amount }
    prove every other in 0..found.cut.size {
      surplus(links, flow.rates, other)
        == surplus(links, before, other)
          + brought_to(other, links[link], flow.rates[link] - before[link])
    } by {
      rules.surplus_after_change(links, before, flow.rates, link, other)
    }

    junction = network.links[link].other_end(junction)
  }

  flow.throughput += amount
}
