// A line that's the only way out of its junction, and is always wider than all the wells behind it,
// holds nothing back. So its junction can be merged with the one that it leads to, and then wells
// on such flowlines, or along such a header, make one bank.
part proofs/wide_lines

import ./network { Link, Network, Outcome, Rate, Side, export_line, reservoir }
import ./platform { Item, Platform, is_combination }
import ./rules {
  fills_a_cut, has_outcome, is_bottleneck, is_cut, is_maximum, is_narrowest, leads_over, width,
}

// In each combination, the items as they were written have this network's flow and bottlenecks.
pub spec fn stands_in_for(merged: Network, platform: Platform) -> Bool {
  merged.links.size == platform.items.size and every capacities: List<Rate> {
    every outcome: Outcome {
      if is_combination(platform.items, capacities) and has_outcome(merged, capacities, outcome) {
        has_outcome(platform.network, capacities, outcome)
      }
    }
  }
}

// Each item keeps its position. A wide line now runs from its far end to itself, and crosses no
// cut.
pub fn merged_network(platform: Platform) -> Network {
  claim stands_in_for(result, platform)

  ends = far_ends(platform)
  var merged = platform.network.without_links()
  for link in platform.network.links {
    merged.add(Link { from: ends[link.from], to: ends[link.to] })
  }

  prove every capacities: List<Rate> {
    every outcome: Outcome {
      if is_combination(platform.items, capacities) and has_outcome(merged, capacities, outcome) {
        has_outcome(platform.network, capacities, outcome)
      }
    }
  } by {
    merging_keeps_outcome(platform, merged, ends, capacities, outcome)
  }

  merged
}

// For each junction, the one that it's merged with, or else itself.
fn far_ends(platform: Platform) -> List<Size> {
  claim are_far_ends(platform, result)

  network = platform.network
  highest = platform.items.map(item => item.highest_capacity())

  // A dead end is no way out, any more than a line into the reservoir is, so it's merged with that.
  is_drained = network.reachable(export_line, at => {
    if network.links[at].to == reservoir { none } else { network.links[at].from }
  })

  var ends =
    List.filled_by(is_drained.size, at => Size(if is_drained[at] { at } else { reservoir }))
  for junction in export_line + 1..ends.size {
    // Each merge is safe by itself, so their order doesn't matter.
    invariant are_far_ends(platform, ends)

    line = only_way_out(network, ends, junction) else continue
    if not is_wide(platform, highest, line) { continue }
    far_end = ends[line.to]
    ends = ends.map(end => if end == junction { far_end } else { end })
  }

  ends
}

// Items side by side are one way out.
fn only_way_out(network: Network, ends: [Size], junction: Size) -> Link? {
  proved require ends.size == network.links_at.size and junction < ends.size
  claim if result is some(line) {
    line.from == junction and line.to < ends.size and every link in network.links {
      link.from != junction or link == line or ends[link.to] == reservoir
    }
  }

  links = network.links
  exits = network.links_at[junction].filter(
    at => links[at].from == junction and ends[links[at].to] != reservoir
  )
  line = links[try exits.first()]
  if exits.all(at => links[at] == line) { line } else { none }
}

// Whether the wells behind a line make less at their best than the line carries at its lowest.
// `highest` has each item's highest capacity.
fn is_wide(platform: Platform, highest: [Rate], line: Link) -> Bool {
  proved require are_ceilings(platform.items, highest)
  proved require line.from != reservoir and max(line.from, line.to) < platform.network.links_at.size
  claim if result { pulls_upstream(platform, line.from, line.to) }

  // A line that can drop to 0 is never wide, whatever is behind it. Stopping here spares a search
  // of the network for each flowline that can fail.
  line_total = line_at_lowest(platform, line)
  if line_total == 0 { return false }

  network = platform.network
  is_behind = junctions_behind(network, highest, line)
  wells_total = wells_at_best(network, highest, is_behind)
  prove every capacities: List<Rate> {
    every cut: List<Side> {
      if wells_total < line_total
          and is_combination(platform.items, capacities)
          and is_narrowest(network, capacities, cut) {
        not leads_over(line, cut)
      }
    }
  } by {
    wide_line_is_not_cut(network, capacities, cut, line, highest, is_behind)
  }

  wells_total < line_total
}

// A line may be several items side by side.
fn line_at_lowest(platform: Platform, line: Link) -> Rate {
  claim every capacities: List<Rate> {
    if is_combination(platform.items, capacities) {
      result <= line_capacity(platform.network.links, capacities, line)
    }
  }

  var total: Rate = 0
  for at, link in platform.network.links {
    invariant every capacities: List<Rate> {
      if is_combination(platform.items, capacities) {
        total <= range_list(0, at).sum(other => if platform.network.links[other] == line {
          Int(capacities[other])
        } else {
          0
        })
      }
    }

    if link == line { total += platform.items[at].lowest_capacity() }
  }

  total
}

// Whether flow can come from each junction to the line, not counting the reservoir itself.
fn junctions_behind(network: Network, highest: [Rate], line: Link) -> List<Bool> {
  proved require highest.size == network.links.size
  proved require line.from != reservoir and line.from < network.links_at.size
  claim are_behind(network, highest, line, result)

  network.reachable(line.from, at => {
    from = network.links[at].from

    // What comes back from the line's far end, or from the export line, never needs this line.
    comes_back = from == line.to or from == export_line
    if highest[at] == 0 or from == reservoir or comes_back { none } else { from }
  })
}

// The most that the wells can bring to these junctions. A well is an item that leaves the
// reservoir.
fn wells_at_best(network: Network, highest: [Rate], is_behind: [Bool]) -> Rate {
  proved require highest.size == network.links.size and is_behind.size == network.links_at.size
  claim result == brought_by_wells(network.links, highest, is_behind)

  var total: Rate = 0
  for at, link in network.links {
    if link.from == reservoir and is_behind[link.to] { total += highest[at] }
  }

  total
}
