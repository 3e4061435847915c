// Why some flow always fills some cut, so that the narrowest cuts alone decide the maximum flow.
part of rules

// These rates take one unit more than the flow does from the reservoir to the junction, and only
// change links that lie upstream of the cut.
spec fn is_detour(
  network: Network,
  capacities: [Rate],
  rates: [Rate],
  cut: [Side],
  junction: Size,
  detour: [Rate],
) -> Bool {
  links = network.links
  capacities.size == links.size
    and rates.size == links.size
    and detour.size == links.size
    and (every at, link in links {
      detour[at] <= capacities[at]
        and (detour[at] == rates[at]
          or (cut.get(link.from) == :upstream and cut.get(link.to) == :upstream))
    })
    and every other in 0..network.links_at.size {
      surplus(links, detour, other)
        == surplus(links, rates, other)
          + brought_to(other, Link { from: reservoir, to: junction }, 1)
    }
}

// A link with room over the cut takes the detour to its near end on to its far end.
proof fn detour_goes_on(
  network: Network,
  capacities: [Rate],
  rates: [Rate],
  cut: [Side],
  at: Int,
  near: Size,
  far: Size,
  detour: [Rate],
) {
  require is_flow(network, capacities, rates), is_cut(network, cut), 0 <= at < rates.size
  require spare_over(cut, network.links[at], capacities[at], rates[at]) != 0
  require network.links[at] == Link { from: near, to: far }
    or network.links[at] == Link { from: far, to: near }
  require cut[near] == :upstream, is_detour(network, capacities, rates, cut, near, detour)
  claim any longer: List<Rate> {
    is_detour(network, capacities, rates, cut.with_item_at(far, :upstream), far, longer)
  }

  links = network.links
  longer = detour.with_item_at(at, Rate(rates[at] + if links[at].to == far { 1 } else { -1 }))
  prove every other in 0..cut.size {
    surplus(links, longer, other)
      == surplus(links, detour, other) + brought_to(other, Link { from: near, to: far }, 1)
  } by {
    surplus_after_change(links, detour, longer, at, other)
  }

  prove is_detour(network, capacities, rates, cut.with_item_at(far, :upstream), far, longer)
}

// The upstream side grows a junction at a time, until the cut is full or a detour gets to the
// export line.
proof fn fills_a_cut_or_grows(network: Network, capacities: [Rate], rates: [Rate], cut: [Side]) {
  require is_flow(network, capacities, rates), is_cut(network, cut)
  require every junction in 0..cut.size {
    cut[junction] == :downstream or any detour: List<Rate> {
      is_detour(network, capacities, rates, cut, Size(junction), detour)
    }
  }

  claim fills_a_cut(network, capacities, surplus(network.links, rates, export_line))
    or any more: List<Rate> {
      delivers(network, capacities, more, surplus(network.links, rates, export_line) + 1)
    }

  decreases cut.count(side => side == :downstream)

  links = network.links
  cut_limits_flow(network, capacities, rates, cut)
  if range_list(0, links.size)
        .first_where(at => spare_over(cut, links[at], capacities[at], rates[at]) != 0)
      is some(at) {
    near = if cut[links[at].from] == :upstream { links[at].from } else { links[at].to }
    far = links[at].other_end(near)
    grown = cut.with_item_at(far, :upstream)
    prove every detour: List<Rate> {
      if is_detour(network, capacities, rates, cut, near, detour) {
        any longer: List<Rate> { is_detour(network, capacities, rates, grown, far, longer) }
      }
    } by {
      detour_goes_on(network, capacities, rates, cut, at, near, far, detour)
    }

    if far == export_line {
      prove every longer: List<Rate> {
        if is_detour(network, capacities, rates, grown, far, longer) {
          delivers(network, capacities, longer, surplus(links, rates, export_line) + 1)
        }
      }
    } else {
      fills_a_cut_or_grows(network, capacities, rates, grown)
    }
  }
}

// Any amount up to the width of the narrowest cut can be delivered.
pub proof fn cuts_allow_delivery(network: Network, capacities: [Rate], amount: Int) {
  require capacities.size == network.links.size, amount >= 0
  require every cut: List<Side> {
    if is_cut(network, cut) { amount <= width(network.links, capacities, cut) }
  }

  claim any rates: List<Rate> { delivers(network, capacities, rates, amount) }

  if amount == 0 {
    prove delivers(network, capacities, network.links.map(_ => Rate(0)), 0)
  } else {
    cuts_allow_delivery(network, capacities, amount - 1)
    first = network.links_at.map(_ => Side.downstream).with_item_at(reservoir, :upstream)
    prove every rates: List<Rate> {
      if delivers(network, capacities, rates, amount - 1) {
        any more: List<Rate> { delivers(network, capacities, more, amount) }
      }
    } by {
      fills_a_cut_or_grows(network, capacities, rates, first)
    }
  }
}

pub proof fn narrowest_cut_gives_maximum(network: Network, capacities: [Rate], cut: [Side]) {
  require is_narrowest(network, capacities, cut)
  claim is_maximum(network, capacities, width(network.links, capacities, cut))

  cuts_allow_delivery(network, capacities, width(network.links, capacities, cut))
  prove every rates: List<Rate> {
    if is_flow(network, capacities, rates) {
      surplus(network.links, rates, export_line) <= width(network.links, capacities, cut)
    }
  } by {
    cut_limits_flow(network, capacities, rates, cut)
  }
}
