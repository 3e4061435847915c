// A line that's the only way out of its junction, and is always wider than whatever can get to it,
// holds nothing back. So its junction can be merged with the one that it leads to, and then wells
// on such flowlines, or along such a header, make one bank.
import ./network { Link, Network, Rate, export_line, reservoir }
import ./platform { Platform }

// Each item keeps its position. A wide line now runs from its far end to itself, and crosses no
// cut.
pub fn merged_network(platform: Platform) -> Network {
  ends = far_ends(platform)
  var merged = platform.network.without_links()
  for link in platform.network.links {
    merged.add(Link { from: ends[link.from], to: ends[link.to] })
  }

  merged
}

// For each junction, the one that it's merged with, or else itself.
fn far_ends(platform: Platform) -> List<Size> {
  network = platform.network
  best = platform.items.map(item => item.highest_capacity())

  // A dead end is no way out, any more than a line into the reservoir is, so it's merged with that.
  is_drained = network.reachable(export_line, at => {
    if network.links[at].to == reservoir { none } else { network.links[at].from }
  })

  var ends =
    List.filled_by(is_drained.size, at => Size(if is_drained[at] { at } else { reservoir }))
  for junction in export_line + 1..ends.size {
    line = only_way_out(platform, ends, junction) else continue
    if not is_wide(network, best, network.links[line], platform.items[line].lowest_capacity()) {
      continue
    }

    far_end = ends[network.links[line].to]
    ends = ends.map(end => if end == junction { far_end } else { end })
  }

  ends
}

// Lines side by side are one way out, and it's enough if one of them is wide.
fn only_way_out(platform: Platform, ends: [Size], junction: Size) -> Size? {
  links = platform.network.links
  exits = platform.network.links_at[junction].filter(
    at => links[at].from == junction and ends[links[at].to] != reservoir
  )
  widest = try exits.max_by(at => platform.items[at].lowest_capacity())
  if exits.all(at => links[at].to == links[widest].to) { widest } else { none }
}

// Whether all that can enter the junctions behind a line is less than its lowest capacity.
fn is_wide(network: Network, best: [Rate], line: Link, lowest: Rate) -> Bool {
  if lowest == 0 { return false }

  // What comes back from the line's far end, or from the export line, never needs this line.
  links = network.links
  feeds = List.filled_by(links.size, at => {
    if links[at].from == line.to or links[at].from == export_line { Rate(0) } else { best[at] }
  })

  // The wells start where the supply is too large for the line, which is usually at the reservoir.
  is_flooded =
    network.reachable(reservoir, at => if feeds[at] >= lowest { links[at].to } else { none })
  if is_flooded[line.from] { return false }
  is_behind = network.reachable(line.from, at => {
    if feeds[at] > 0 and not is_flooded[links[at].from] { links[at].from } else { none }
  })

  var entering: Rate = 0
  for at, link in links {
    if is_behind[link.to] and not is_behind[link.from] { entering += feeds[at] }
  }

  entering < lowest
}
