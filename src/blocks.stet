// A set of combinations that's easy to divide and to weigh.
part proofs/blocks

import big { Integer }
import ./banks { Banks, items_in, total_in }
import ./combinations { Combination, combinations }
import ./network { Rate }
import ./platform { Item, State, is_combination }
import ./totals { Totals, can_make, exactly_or_more, weight_of }

// The combinations in which each bank's total is at its floor or, if it isn't fixed, anywhere above
// that.
pub data Block { floor: List<Rate>, is_fixed: List<Bool> } where floor.size == is_fixed.size

pub spec fn Block.allows(self, bank: Size, total: Int) -> Bool {
  require bank < @floor.size

  if @is_fixed[bank] { total == @floor[bank] } else { total >= @floor[bank] }
}

pub spec fn Block.has(self, banks: Banks, capacities: [Rate]) -> Bool {
  every bank in 0..@floor.size { @allows(bank, total_in(capacities, banks.bank_of, bank)) }
}

// Each bank can be at its floor.
pub spec fn Block.is_possible(self, banks: Banks) -> Bool {
  @floor.size == banks.bank_network.links.size
    and every bank, total in @floor { can_make(banks.items(bank), total) }
}

pub spec fn are_totals_of(banks: Banks, totals: [Totals]) -> Bool {
  totals.size == banks.bank_network.links.size
    and every bank in 0..totals.size { totals[bank].items == banks.items(bank) }
}

pub fn Block.everything(banks: Banks, totals: [Totals]) -> Block {
  proved require are_totals_of(banks, totals)
  claim result.is_possible(banks)
  claim every capacities: List<Rate> {
    if is_combination(banks.platform.items, capacities) { result.has(banks, capacities) }
  }

  prove every capacities: List<Rate> {
    every bank in 0..totals.size {
      if is_combination(banks.platform.items, capacities) {
        total_in(capacities, banks.bank_of, bank) >= totals[bank].lowest
      }
    }
  } by {
    banks.total_is_possible(capacities, bank)
  }

  Block { floor: totals.map(bank => bank.lowest), is_fixed: List.filled(totals.size, false) }
}

pub spec fn weight_if_within(one: Combination, banks: Banks, block: Block) -> Int {
  if block.has(banks, one.capacities) { one.weight } else { 0 }
}

pub spec fn weight_within(banks: Banks, block: Block) -> Int {
  combinations(banks.platform.items).sum(one => weight_if_within(one, banks, block))
}

// Items are independent, so this is the product of what the block allows of each bank.
pub fn Block.weight(self, banks: Banks, edit totals: [Totals]) -> Integer {
  proved require are_totals_of(banks, totals) and @is_possible(banks)
  claim are_totals_of(banks, totals)
  claim result.value() == weight_within(banks, self) and result.value() > 0

  // Big multiplications are slow, so factors are gathered in an Int for as long as they fit.
  var product = Integer.from_int(1), gathered = 1
  for bank, floor in @floor {
    invariant are_totals_of(banks, totals)
    invariant product.value() * gathered
      == bounds_of(banks, self).product(banks.platform.items, bank)
    invariant product.value() > 0 and gathered > 0

    at = totals[bank].find(floor)
    step = totals[bank].steps[at]
    factor = if @is_fixed[bank] { step.weight } else { step.weight_or_more }
    proof exactly_or_more(banks.items(bank), floor)
    if factor.to_int() is not some(small) {
      product = product.mul(factor)
    } else if gathered.checked_mul(small) is some(more) {
      gathered = more
    } else {
      product = product.mul_int(gathered)
      gathered = small
    }
  }

  proof product_is_weight(banks, self)
  product.mul_int(gathered)
}
