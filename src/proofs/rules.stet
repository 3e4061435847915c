// How flows and cuts are related.
part of rules

// What a link at this rate moves downstream over a cut, less what it moves back.
spec fn moved_over(cut: [Side], link: Link, rate: Int) -> Int {
  if leads_over(link, cut) { return rate }
  if leads_over(Link { from: link.to, to: link.from }, cut) { -rate } else { 0 }
}

// How much more a link could move downstream over a cut.
pub spec fn spare_over(cut: [Side], link: Link, capacity: Int, rate: Int) -> Int {
  (if leads_over(link, cut) { capacity } else { 0 }) - moved_over(cut, link, rate)
}

// No link could move any more over this cut.
pub spec fn is_full(links: [Link], capacities: [Rate], rates: [Rate], cut: [Side]) -> Bool {
  capacities.size == links.size
    and rates.size == links.size
    and every at in 0..links.size { spare_over(cut, links[at], capacities[at], rates[at]) == 0 }
}

spec fn brought_downstream(cut: [Side], junction: Int, link: Link, rate: Int) -> Int {
  if cut.get(junction) == :downstream { brought_to(junction, link, rate) } else { 0 }
}

proof fn link_feeds_downstream_side(cut: [Side], link: Link, rate: Int, count: Int) {
  require 0 <= count <= cut.size
  claim range_list(0, count).sum(junction => brought_downstream(cut, junction, link, rate))
    == (if link.to < count and cut[link.to] == :downstream { rate } else { 0 })
      - (if link.from < count and cut[link.from] == :downstream { rate } else { 0 })

  if count > 0 { link_feeds_downstream_side(cut, link, rate, count - 1) }
}

// What the first `count` links leave at a junction, if it's downstream of the cut.
spec fn kept_downstream(
  links: [Link],
  rates: [Rate],
  cut: [Side],
  junction: Int,
  count: Int,
) -> Int {
  require 0 <= count <= links.size, rates.size == links.size

  if cut.get(junction) != :downstream { return 0 }
  range_list(0, count).sum(at => brought_to(junction, links[at], rates[at]))
}

// The downstream side keeps whatever is moved over the cut.
proof fn downstream_side_keeps_all(links: [Link], rates: [Rate], cut: [Side], count: Int) {
  require 0 <= count <= links.size, rates.size == links.size
  require every link in links { link.from < cut.size and link.to < cut.size }
  claim range_list(0, cut.size).sum(junction => kept_downstream(links, rates, cut, junction, count))
    == range_list(0, count).sum(at => moved_over(cut, links[at], rates[at]))

  if count > 0 {
    last = count - 1
    downstream_side_keeps_all(links, rates, cut, last)
    link_feeds_downstream_side(cut, links[last], rates[last], cut.size)
    prove every junction in 0..cut.size {
      kept_downstream(links, rates, cut, junction, count)
        == kept_downstream(links, rates, cut, junction, last)
          + brought_downstream(cut, junction, links[last], rates[last])
    }
  }
}

// All that reaches the export line has come over the cut, since no other junction keeps any.
proof fn delivery_passes_cut(network: Network, capacities: [Rate], rates: [Rate], cut: [Side]) {
  require is_flow(network, capacities, rates), is_cut(network, cut)
  claim surplus(network.links, rates, export_line)
    == range_list(0, rates.size).sum(at => moved_over(cut, network.links[at], rates[at]))

  downstream_side_keeps_all(network.links, rates, cut, rates.size)
  sum_differs_at(
    range_list(0, cut.size),
    export_line,
    junction => kept_downstream(network.links, rates, cut, junction, rates.size),
    _ => 0,
  )
}

// No flow delivers more than a cut's width, and it delivers that much just when the cut is full.
pub proof fn cut_limits_flow(network: Network, capacities: [Rate], rates: [Rate], cut: [Side]) {
  require is_flow(network, capacities, rates), is_cut(network, cut)
  claim surplus(network.links, rates, export_line) <= width(network.links, capacities, cut)
  claim is_full(network.links, capacities, rates, cut)
    == (surplus(network.links, rates, export_line) == width(network.links, capacities, cut))

  links = network.links
  delivery_passes_cut(network, capacities, rates, cut)
  spare = range_list(0, links.size).sum(at => spare_over(cut, links[at], capacities[at], rates[at]))
  prove spare == width(links, capacities, cut) - surplus(links, rates, export_line)
  prove every at in 0..links.size {
    0 <= spare_over(cut, links[at], capacities[at], rates[at]) <= spare
  }
}

// A flow that fills a cut is a maximum flow.
pub proof fn full_cut_gives_maximum(
  network: Network,
  capacities: [Rate],
  rates: List<Rate>,
  cut: [Side],
  throughput: Int,
) {
  require delivers(network, capacities, rates, throughput)
  require is_cut(network, cut), is_full(network.links, capacities, rates, cut)
  claim is_maximum(network, capacities, throughput)

  cut_limits_flow(network, capacities, rates, cut)
  prove every other: List<Rate> {
    if is_flow(network, capacities, other) {
      surplus(network.links, other, export_line) <= throughput
    }
  } by {
    cut_limits_flow(network, capacities, other, cut)
  }
}

// Changing one link's rate changes the surplus only at its ends.
pub proof fn surplus_after_change(
  links: [Link],
  before: [Rate],
  after: [Rate],
  changed: Int,
  junction: Int,
) {
  require before.size == links.size, after.size == links.size, 0 <= changed < links.size
  require every at in 0..links.size { at == changed or after[at] == before[at] }
  claim surplus(links, after, junction)
    == surplus(links, before, junction)
      + brought_to(junction, links[changed], after[changed] - before[changed])

  sum_differs_at(
    range_list(0, links.size),
    changed,
    at => brought_to(junction, links[at], before[at]),
    at => brought_to(junction, links[at], after[at]),
  )
}

proof fn maximum_is_found(network: Network, capacities: [Rate], throughput: Int, limit: Int) {
  require is_maximum(network, capacities, throughput), 0 <= throughput <= limit
  claim most_delivered(network, capacities, limit) == throughput

  if throughput < limit { maximum_is_found(network, capacities, throughput, limit - 1) }
}

pub proof fn maximum_is_max_flow(network: Network, capacities: [Rate], throughput: Int) {
  require is_maximum(network, capacities, throughput)
  claim max_flow(network, capacities) == throughput and throughput >= 0

  stopped = network.links.map(_ => Rate(0))
  prove delivers(network, capacities, stopped, 0)

  maximum_is_found(network, capacities, throughput, capacities.sum())
}

// More capacity never lowers the flow, since the same rates still fit.
pub proof fn more_capacity_never_hurts(
  network: Network,
  less: [Rate],
  more: [Rate],
  low: Int,
  high: Int,
) {
  require is_maximum(network, less, low), is_maximum(network, more, high)
  require less.size == more.size, every at in 0..less.size { less[at] <= more[at] }
  claim low <= high
}

pub proof fn cut_limits_maximum(
  network: Network,
  capacities: [Rate],
  throughput: Int,
  cut: [Side],
) {
  require is_maximum(network, capacities, throughput), is_cut(network, cut)
  claim throughput <= width(network.links, capacities, cut)

  prove every rates: List<Rate> {
    if delivers(network, capacities, rates, throughput) {
      throughput <= width(network.links, capacities, cut)
    }
  } by {
    cut_limits_flow(network, capacities, rates, cut)
  }
}

// Changing one link's capacity changes only the cuts that it leads over.
pub proof fn width_after_change(
  links: [Link],
  capacities: [Rate],
  changed: Int,
  capacity: Rate,
  cut: [Side],
) {
  require capacities.size == links.size, 0 <= changed < links.size
  claim width(links, capacities.with_item_at(changed, capacity), cut)
    == width(links, capacities, cut)
      + if leads_over(links[changed], cut) { capacity - capacities[changed] } else { 0 }

  after = capacities.with_item_at(changed, capacity)
  sum_differs_at(
    range_list(0, links.size),
    changed,
    at => if leads_over(links[at], cut) { Int(capacities[at]) } else { 0 },
    at => if leads_over(links[at], cut) { Int(after[at]) } else { 0 },
  )
}
