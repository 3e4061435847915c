// The shape of a platform: junctions, and the one-way links between them.

// A rate of flow, in millionths of the engineer's unit. One item's capacity fits in an Int, but
// those of several together may not.
pub type Rate = i128 where it >= 0
pub type Capacity = Int where it >= 0
pub const rate_places = 6

// Junctions are numbered from 0. Flow starts at the first, and is sold at the second.
pub const reservoir = 0
pub const export_line = 1

// Where one item of equipment takes its flow from, and where it sends it.
pub data Link { from: Size, to: Size }

pub fn Link.other_end(self, junction: Size) -> Size {
  if junction == @from { @to } else { @from }
}

// A cut puts each junction on the side of the reservoir or on that of the export line.
pub type Side = upstream | downstream

// Whether this link leads from the upstream side of a cut to the downstream side.
pub fn crosses(link: Link, cut: [Side]) -> Bool {
  cut[link.from] == :upstream and cut[link.to] == :downstream
}

// What an engineer would see in one combination of capacities. It has a Bool for each link.
pub data Outcome { throughput: i128, is_bottleneck: List<Bool> }

pub type Network {
  pub readonly links: List<Link>,
  // For each junction, the positions of the links that enter or leave it.
  pub readonly links_at: List<List<Size>>,
}
  claim @links_at.size >= 2
  claim every at, link in @links {
    link.from < @links_at.size
      and link.to < @links_at.size
      and @links_at[link.from].has(at)
      and @links_at[link.to].has(at)
  }
  claim every junction, positions in @links_at {
    every at in positions {
      at < @links.size and (@links[at].from == junction or @links[at].to == junction)
    }
  }

pub fn Network.new() -> Network { Network { links: [], links_at: [[], []] } }

pub fn Network.without_links(self) -> Network {
  Network { links: [], links_at: List.filled(@links_at.size, List<Size>()) }
}

pub fn Network.junction_count(self) -> Size { @links_at.size }

// Adds a link, along with any junctions up to its ends that the network doesn't have yet.
pub fn Network.add(edit self, link: Link) {
  claim @links == old @links + [link]
  claim @links_at.size == max(old @links_at.size, max(link.from, link.to) + 1)

  while @links_at.size <= max(link.from, link.to) { @links_at.push([]) }
  @links_at[link.from].push(@links.size)
  @links_at[link.to].push(@links.size)
  @links.push(link)
}

// Whether each junction can be reached from `start`. `far_end` gives the junction that the link at
// a position leads to, or none if it isn't to be followed.
pub fn Network.reachable(self, start: Size, far_end: fn(Size) -> Size?) -> List<Bool> {
  claim result.size == @links_at.size and result[start]

  // Every link that's to be followed has been, and nothing else was reached.
  claim every junction, links in @links_at {
    every link in links {
      if result[junction] and far_end(link) is some(next) { result.get(next) == true }
    }
  }

  claim every junction in 0..result.size {
    not result[junction]
      or junction == start
      or any link in 0..@links.size { far_end(Size(link)) == Size(junction) }
  }

  var is_reached = List.filled(@junction_count(), false), waiting: List<Size> = [start]
  is_reached[start] = true
  while waiting.pop() is some(junction) {
    invariant every other, links in @links_at {
      every link in links {
        if is_reached[other] and not waiting.has(Size(other)) and far_end(link) is some(next) {
          is_reached.get(next) == true
        }
      }
    }

    spec was_reached = is_reached
    spec was_waiting = waiting
    for tried, link in @links_at[junction] {
      invariant every other in was_waiting { waiting.has(other) }
      invariant is_reached.size == was_reached.size and every other in 0..is_reached.size {
        if was_reached[other] {
          is_reached[other]
        } else {
          not is_reached[other] or waiting.has(Size(other))
        }
      }

      invariant every earlier in @links_at[junction][..tried] {
        if far_end(earlier) is some(next) { is_reached.get(next) == true }
      }

      if far_end(link) is some(next) and not is_reached[next] {
        is_reached[next] = true
        waiting.push(next)
      }
    }
  }

  is_reached
}
