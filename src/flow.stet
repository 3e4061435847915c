// Finds the most that a network can deliver, and the narrowest cuts that stop it delivering more.
import ./network { Link, Network, Rate, export_line, reservoir }

// The rate through each link, and the total that reaches the export line.
pub data Flow { rates: List<Rate>, throughput: i128 }

pub fn Flow.stopped(network: Network) -> Flow {
  Flow { rates: List.filled(network.links.size, 0), throughput: 0 }
}

// A cut puts each junction on the side of the reservoir or on that of the export line.
pub type Side = upstream | downstream

// Whether this link leads from the upstream side of a cut to the downstream side.
pub fn crosses(link: Link, cut: [Side]) -> Bool {
  cut[link.from] == :upstream and cut[link.to] == :downstream
}

// Several cuts may be equally narrow. All of them lie between these two.
pub data NarrowestCuts { first: List<Side>, last: List<Side> }

// Adds to `flow` until nothing more can reach the export line, by the method of Edmonds and Karp.
pub fn maximize(network: Network, capacities: [Rate], edit flow: Flow) -> NarrowestCuts {
  loop {
    from_reservoir = search(network, capacities, flow.rates, :upstream)
    if from_reservoir.cut[export_line] == :downstream {
      from_export_line = search(network, capacities, flow.rates, :downstream)
      return NarrowestCuts { first: from_reservoir.cut, last: from_export_line.cut }
    }

    send_more(network, from_reservoir, edit flow)
  }
}

// How much more a link could move downstream over a cut, by carrying more or by carrying less back.
fn room_over_cut(link: Link, capacity: Rate, rate: Rate, cut: [Side]) -> Int {
  match (cut[link.from], cut[link.to]) {
    (:upstream, :downstream) => capacity - rate
    (:downstream, :upstream) => rate
    else => 0
  }
}

// How a search got to a junction: the last link, and the least room on any link along the way.
data Arrival { link: Size, room: Rate }

data Search { cut: List<Side>, arrivals: List<Arrival> }

// Grows one side of a cut from its own end of the network, breadth first, until no link has room
// over the cut.
fn search(network: Network, capacities: [Rate], rates: [Rate], side: Side) -> Search {
  start: Size = if side == :upstream { reservoir } else { export_line }
  other_side: Side = if side == :upstream { :downstream } else { :upstream }
  var cut = List.filled(network.junction_count(), other_side)
  var arrivals = List.filled(network.junction_count(), Arrival { link: 0, room: Int.max_value() })
  var queue: List<Size> = [start], done: Size = 0
  cut[start] = side

  while done < queue.size {
    junction = queue[done]
    for link in network.links_at[junction] {
      room = room_over_cut(network.links[link], capacities[link], rates[link], cut)
      if room > 0 {
        next = network.links[link].other_end(junction)
        cut[next] = side
        arrivals[next] = Arrival { link, room: min(room, arrivals[junction].room) }
        queue.push(next)
      }
    }

    done += 1
  }

  Search { cut, arrivals }
}

// Fills the route by which a search from the reservoir got to the export line.
fn send_more(network: Network, found: Search, edit flow: Flow) {
  amount = found.arrivals[export_line].room
  var junction: Size = export_line
  while junction != reservoir {
    link = found.arrivals[junction].link
    flow.rates[link] += if network.links[link].to == junction { amount } else { -amount }
    junction = network.links[link].other_end(junction)
  }

  flow.throughput += amount
}
