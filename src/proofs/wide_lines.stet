// Why merging a wide line's ends changes neither the maximum flow nor the bottlenecks.
part of wide_lines

// In any combination, a narrowest cut that has the one junction upstream has the other there too.
spec fn pulls_upstream(platform: Platform, one: Size, other: Size) -> Bool {
  every capacities: List<Rate> {
    every cut: List<Side> {
      if is_combination(platform.items, capacities)
          and is_narrowest(platform.network, capacities, cut)
          and cut.get(one) == :upstream {
        cut.get(other) == :upstream
      }
    }
  }
}

spec fn are_ceilings(items: [Item], highest: [Rate]) -> Bool {
  highest.size == items.size and every at, item in items {
    every state in item.states { state.capacity <= highest[at] }
  }
}

spec fn line_capacity(links: [Link], capacities: [Rate], line: Link) -> Int {
  require capacities.size == links.size

  range_list(0, links.size).sum(at => if links[at] == line { Int(capacities[at]) } else { 0 })
}

// Flow can only enter these junctions from the reservoir, the line's far end or the export line.
spec fn are_behind(network: Network, highest: [Rate], line: Link, is_behind: [Bool]) -> Bool {
  highest.size == network.links.size
    and is_behind.size == network.links_at.size
    and is_behind.get(line.from) == true
    and not is_behind[reservoir]
    and every at, link in network.links {
      if is_behind[link.to] and not is_behind[link.from] and highest[at] > 0 {
        link.from == reservoir or link.from == line.to or link.from == export_line
      }
    }
}

spec fn brought_by_wells(links: [Link], highest: [Rate], is_behind: [Bool]) -> Int {
  require highest.size == links.size

  range_list(0, links.size).sum(at => {
    is_well_behind = links[at].from == reservoir and is_behind.get(links[at].to) == true
    if is_well_behind { Int(highest[at]) } else { 0 }
  })
}

// A cut across the line gets narrower if the junctions behind the line are moved downstream.
proof fn wide_line_is_not_cut(
  network: Network,
  capacities: [Rate],
  cut: [Side],
  line: Link,
  highest: [Rate],
  is_behind: [Bool],
) {
  require is_narrowest(network, capacities, cut), are_behind(network, highest, line, is_behind)
  require every at, capacity in capacities { capacity <= highest[at] }
  require brought_by_wells(network.links, highest, is_behind)
    < line_capacity(network.links, capacities, line)
  claim not leads_over(line, cut)

  links = network.links
  moved = range_list(0, cut.size).map(at => if is_behind[at] { Side.downstream } else { cut[at] })
  if leads_over(line, cut) {
    // The cut loses the line, and gains only the wells behind it.
    prove width(links, capacities, moved) + line_capacity(links, capacities, line)
      <= width(links, capacities, cut) + brought_by_wells(links, highest, is_behind)
  }
}

// Each junction's end is upstream whenever it is. A link from a junction that has been merged leads
// to the same end, or to a dead end.
spec fn are_far_ends(platform: Platform, ends: [Size]) -> Bool {
  ends.size == platform.network.links_at.size
    and ends[reservoir] == reservoir
    and ends[export_line] == export_line
    and (every junction, end in ends {
      end < ends.size and pulls_upstream(platform, Size(junction), end)
    })
    and every link in platform.network.links {
      ends[link.from] == link.from or ends[link.to] == ends[link.from] or ends[link.to] == reservoir
    }
}

spec fn is_merged(merged: Network, written: Network, ends: [Size]) -> Bool {
  merged.links_at.size == written.links_at.size
    and ends.size == written.links_at.size
    and merged.links.size == written.links.size
    and every at, link in written.links {
      merged.links[at] == Link { from: ends[link.from], to: ends[link.to] }
    }
}

// The cut of the platform as written that has each junction on the same side as its end.
spec fn as_written(cut: [Side], ends: [Size]) -> [Side] {
  ends.map(end => cut.get(end) else Side.upstream)
}

proof fn merged_cut_is_written(
  platform: Platform,
  merged: Network,
  ends: [Size],
  capacities: [Rate],
  cut: [Side],
) {
  require are_far_ends(platform, ends), is_merged(merged, platform.network, ends)
  require is_cut(merged, cut), capacities.size == merged.links.size
  claim is_cut(platform.network, as_written(cut, ends))
  claim every at, link in platform.network.links {
    leads_over(link, as_written(cut, ends)) == leads_over(merged.links[at], cut)
  }

  claim width(platform.network.links, capacities, as_written(cut, ends))
    == width(merged.links, capacities, cut)
}

proof fn merging_adds_nothing_to_narrowest_cut(
  platform: Platform,
  merged: Network,
  ends: [Size],
  capacities: [Rate],
  cut: [Side],
) {
  require are_far_ends(platform, ends), is_merged(merged, platform.network, ends)
  require is_combination(platform.items, capacities),
    is_narrowest(platform.network, capacities, cut)
  claim every at, link in platform.network.links {
    if leads_over(merged.links[at], cut) { leads_over(link, cut) }
  }

  claim width(merged.links, capacities, cut) <= width(platform.network.links, capacities, cut)
}

// Going from each cut to a narrower one ends at a narrowest cut, which merging doesn't widen.
proof fn no_written_cut_is_narrower(
  platform: Platform,
  merged: Network,
  ends: [Size],
  capacities: [Rate],
  throughput: Int,
  cut: [Side],
) {
  require are_far_ends(platform, ends), is_merged(merged, platform.network, ends)
  require is_combination(platform.items, capacities), is_maximum(merged, capacities, throughput)
  require is_cut(platform.network, cut)
  claim throughput <= width(platform.network.links, capacities, cut)
  decreases width(platform.network.links, capacities, cut)

  links = platform.network.links
  if is_narrowest(platform.network, capacities, cut) {
    merging_adds_nothing_to_narrowest_cut(platform, merged, ends, capacities, cut)
    rules.cut_limits_maximum(merged, capacities, throughput, cut)
  } else {
    prove every other: List<Side> {
      if is_cut(platform.network, other)
          and width(links, capacities, other) < width(links, capacities, cut) {
        throughput <= width(links, capacities, other)
      }
    } by {
      no_written_cut_is_narrower(platform, merged, ends, capacities, throughput, other)
    }
  }
}

proof fn merging_keeps_outcome(
  platform: Platform,
  merged: Network,
  ends: [Size],
  capacities: [Rate],
  outcome: Outcome,
) {
  require are_far_ends(platform, ends), is_merged(merged, platform.network, ends)
  require is_combination(platform.items, capacities), has_outcome(merged, capacities, outcome)
  claim has_outcome(platform.network, capacities, outcome)

  (written, throughput) = (platform.network, outcome.throughput)
  prove every cut: List<Side> {
    if is_cut(written, cut) { throughput <= width(written.links, capacities, cut) }
  } by {
    no_written_cut_is_narrower(platform, merged, ends, capacities, throughput, cut)
  }

  // Each narrowest cut of the merged network is one of the platform's, with the same items.
  prove every cut: List<Side> {
    if is_cut(merged, cut) and width(merged.links, capacities, cut) == throughput {
      is_maximum(written, capacities, throughput)
        and fills_a_cut(written, capacities, throughput)
        and every at, link in written.links {
          if is_bottleneck(written, capacities, throughput, link) {
            leads_over(merged.links[at], cut)
          }
        }
    }
  } by {
    merged_cut_is_written(platform, merged, ends, capacities, cut)
    rules.narrowest_cut_gives_maximum(written, capacities, as_written(cut, ends))
  }

  // Each of the platform's is one of the merged network's, and has all of the items that it does.
  prove every cut: List<Side> {
    if is_cut(written, cut) and width(written.links, capacities, cut) == throughput {
      every at, link in written.links {
        if is_bottleneck(merged, capacities, throughput, merged.links[at]) { leads_over(link, cut) }
      }
    }
  } by {
    merging_adds_nothing_to_narrowest_cut(platform, merged, ends, capacities, cut)
  }
}
