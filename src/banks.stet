// Items that run from the same junction to the same junction make a bank, and so do those that only
// wide lines keep apart. To the flow, a bank is one link with the total of their capacities. An
// item with no other beside it is a bank of one.
part proofs/banks

import ./network { Link, Network, Rate, Side }
import ./platform { Item, Platform, is_combination }
import ./rules { delivers, leads_over, surplus, width }
import ./totals { can_make }
import ./wide_lines { merged_network, stands_in_for }

// Each of its networks is made from the one before, and they all have the same junctions.
pub type Banks {
  // The platform as it was written, whose network has a link for each item.
  pub readonly platform: Platform,
  // Each item's link once the two ends of each wide line are one junction. Bottlenecks are read
  // from this.
  pub readonly merged: Network,
  // One link for each bank, in place of its items' equal links. Flows are worked out on this.
  pub readonly bank_network: Network,
  // For each item, the position of its bank.
  pub readonly bank_of: List<Size>,
}
  claim stands_in_for(@merged, @platform)
  claim @bank_network.links_at.size == @merged.links_at.size
  claim @bank_of.size == @platform.items.size and @bank_of.size == @merged.links.size
  claim every item, bank in @bank_of {
    bank < @bank_network.links.size and @bank_network.links[bank] == @merged.links[item]
  }

pub fn Banks.of(take platform: Platform) -> Banks {
  claim result.platform == old platform

  merged = merged_network(platform)
  var bank_network = merged.without_links()
  var bank_of = List<Size>(), positions = Map<Link, Size>()
  for at, link in merged.links {
    invariant bank_network.links_at.size == merged.links_at.size and bank_of.size == at
    invariant every known, bank in positions { bank_network.links.get(bank) == known }

    if not positions.has(link) {
      positions[link] = bank_network.links.size
      bank_network.add(link)
    }

    bank_of.push(positions[link])
  }

  Banks { platform, merged, bank_network, bank_of }
}

// Those of these items that are in the bank. They may be just the platform's first few.
pub spec fn items_in(items: [Item], bank_of: [Size], bank: Int) -> [Item] {
  last = items.last() else return []
  earlier = items_in(items[..items.size - 1], bank_of, bank)
  if bank_of.get(items.size - 1) is some(its_bank) and its_bank == bank {
    earlier + [last]
  } else {
    earlier
  }
}

pub spec fn Banks.items(self, bank: Int) -> [Item] { items_in(@platform.items, @bank_of, bank) }

// The total of those of these capacities that are in the bank.
pub spec fn total_in(capacities: [Rate], bank_of: [Size], bank: Int) -> Int {
  range_list(0, capacities.size).sum(at => {
    if bank_of.get(at) is some(its_bank) and its_bank == bank { Int(capacities[at]) } else { 0 }
  })
}

// There's a rate for each item, and these are the banks' totals of them.
pub spec fn Banks.adds_up(self, rates: [Rate], totals: [Rate]) -> Bool {
  rates.size == @bank_of.size
    and totals.size == @bank_network.links.size
    and every bank in 0..totals.size { totals[bank] == total_in(rates, @bank_of, bank) }
}

pub fn Banks.items_by_bank(self) -> List<List<Item>> {
  claim result.size == @bank_network.links.size
  claim every bank, items in result { items == @items(bank) }

  var found = List.filled(@bank_network.links.size, List<Item>())
  for at, item in @platform.items {
    invariant every bank, items in found {
      items == items_in(@platform.items[..at], @bank_of, bank)
    }

    found[@bank_of[at]].push(item)
  }

  found
}
