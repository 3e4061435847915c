// Why a bank can stand in for its items.
part of banks

spec fn rate_if(links: [Link], rates: [Rate], at: Int, holds: fn(Link) -> Bool) -> Int {
  if links.get(at) is some(link) and rates.get(at) is some(rate) and holds(link) { rate } else { 0 }
}

// The total of the rates of those links for which the condition holds.
spec fn total_where(links: [Link], rates: [Rate], holds: fn(Link) -> Bool) -> Int {
  range_list(0, links.size).sum(at => rate_if(links, rates, at, holds))
}

spec fn if_in_bank(bank_of: [Size], item: Int, bank: Int, amount: Int) -> Int {
  if bank_of.get(item) is some(its_bank) and its_bank == bank { amount } else { 0 }
}

// Adding up some items is the same as adding up their banks.
proof fn adds_up_by_bank(banks: Banks, rates: [Rate], totals: [Rate], holds: fn(Link) -> Bool) {
  require banks.adds_up(rates, totals)
  claim total_where(banks.merged.links, rates, holds)
    == total_where(banks.bank_network.links, totals, holds)

  (links, bank_of) = (banks.merged.links, banks.bank_of)
  (items, all_banks) = (range_list(0, rates.size), range_list(0, totals.size))
  prove every item in items {
    rate_if(links, rates, item, holds)
      == all_banks.sum(bank => if_in_bank(bank_of, item, bank, rate_if(links, rates, item, holds)))
  } by {
    sum_differs_at(
      all_banks,
      bank_of[item],
      bank => if_in_bank(bank_of, item, bank, rate_if(links, rates, item, holds)),
      _ => 0,
    )
  }

  prove every bank in all_banks {
    rate_if(banks.bank_network.links, totals, bank, holds)
      == items.sum(item => if_in_bank(bank_of, item, bank, rate_if(links, rates, item, holds)))
  } by {
    cases holds(banks.bank_network.links[bank])
  }

  sum_by_rows_or_columns(
    items,
    all_banks,
    (item, bank) => if_in_bank(bank_of, item, bank, rate_if(links, rates, item, holds)),
    item => rate_if(links, rates, item, holds),
    bank => rate_if(banks.bank_network.links, totals, bank, holds),
  )
}

pub proof fn cut_is_as_wide(banks: Banks, capacities: [Rate], totals: [Rate], cut: [Side]) {
  require banks.adds_up(capacities, totals)
  claim width(banks.merged.links, capacities, cut) == width(banks.bank_network.links, totals, cut)

  adds_up_by_bank(banks, capacities, totals, link => leads_over(link, cut))
}

proof fn surplus_is_in_less_out(links: [Link], rates: [Rate], junction: Int) {
  require rates.size == links.size
  claim surplus(links, rates, junction)
    == total_where(links, rates, link => link.to == junction)
      - total_where(links, rates, link => link.from == junction)
}

proof fn surplus_is_the_same(banks: Banks, rates: [Rate], totals: [Rate], junction: Int) {
  require banks.adds_up(rates, totals)
  claim surplus(banks.merged.links, rates, junction)
    == surplus(banks.bank_network.links, totals, junction)

  // What enters the junction is the same for items as for banks, and so is what leaves.
  surplus_is_in_less_out(banks.merged.links, rates, junction)
  surplus_is_in_less_out(banks.bank_network.links, totals, junction)
  adds_up_by_bank(banks, rates, totals, link => link.to == junction)
  adds_up_by_bank(banks, rates, totals, link => link.from == junction)
}

pub proof fn total_with_last(rates: [Rate], bank_of: [Size], bank: Int) {
  require 0 < rates.size <= bank_of.size
  claim total_in(rates, bank_of, bank)
    == total_in(rates[..rates.size - 1], bank_of, bank)
      + if bank_of[rates.size - 1] == bank { Int(rates[rates.size - 1]) } else { 0 }
}

// Each item in turn carries as much as it can of what's left of its bank's flow.
spec fn shares(capacities: [Rate], bank_of: [Size], flows: [Rate]) -> [Rate] {
  require capacities.size <= bank_of.size, every bank in bank_of { bank < flows.size }
  claim result.size == capacities.size
  claim every at in 0..result.size { result[at] <= capacities[at] }

  last = capacities.last() else return []
  (earlier, bank) = (capacities[..capacities.size - 1], bank_of[capacities.size - 1])
  left = max(flows[bank] - total_in(earlier, bank_of, bank), 0)
  shares(earlier, bank_of, flows) + [Rate(min(Int(last), left))]
}

proof fn shares_add_up(capacities: [Rate], bank_of: [Size], flows: [Rate], bank: Int) {
  require capacities.size <= bank_of.size, every one in bank_of { one < flows.size }
  require 0 <= bank < flows.size
  claim total_in(shares(capacities, bank_of, flows), bank_of, bank)
    == min(Int(flows[bank]), total_in(capacities, bank_of, bank))

  if capacities.size > 0 {
    earlier = capacities[..capacities.size - 1]
    shares_add_up(earlier, bank_of, flows, bank)
    total_with_last(capacities, bank_of, bank)
  }
}

// Whatever flows through the banks can be shared out among their items, so that none carries more
// than its own capacity, and what enters a junction still leaves it.
pub proof fn flow_is_shared_out(
  banks: Banks,
  capacities: [Rate],
  totals: [Rate],
  flows: [Rate],
  amount: Int,
) {
  require banks.adds_up(capacities, totals), delivers(banks.bank_network, totals, flows, amount)
  claim any rates: List<Rate> { delivers(banks.merged, capacities, rates, amount) }

  rates = shares(capacities, banks.bank_of, flows)
  prove every bank in 0..flows.size { flows[bank] == total_in(rates, banks.bank_of, bank) } by {
    shares_add_up(capacities, banks.bank_of, flows, bank)
  }

  prove every junction in 0..banks.bank_network.links_at.size {
    surplus(banks.merged.links, rates, junction)
      == surplus(banks.bank_network.links, flows, junction)
  } by {
    surplus_is_the_same(banks, rates, flows, junction)
  }

  prove delivers(banks.merged, capacities, rates, amount)
}

// In any combination, each bank's total is one that its items can make, and is a Rate.
pub proof fn Banks.total_is_possible(self, capacities: [Rate], bank: Int) {
  require is_combination(@platform.items, capacities)
  claim can_make(@items(bank), total_in(capacities, @bank_of, bank))
  claim Rate.of(total_in(capacities, @bank_of, bank)) is not none

  total_can_be_made(@platform.items, capacities, @bank_of, bank)
}

proof fn total_can_be_made(items: [Item], capacities: [Rate], bank_of: [Size], bank: Int) {
  require is_combination(items, capacities), items.size <= bank_of.size
  claim can_make(items_in(items, bank_of, bank), total_in(capacities, bank_of, bank))
  claim 0 <= total_in(capacities, bank_of, bank) <= items.size * Int.max_value()

  if items.size > 0 {
    count = items.size - 1
    total_can_be_made(items[..count], capacities[..count], bank_of, bank)
    total_with_last(capacities, bank_of, bank)
  }
}
