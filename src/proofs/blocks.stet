// Why multiplying the banks' weights gives the weight of a block's combinations. The proof takes
// off one item at a time, and lowers its bank's floor by each of that item's capacities.
part of blocks

// A block whose floors may be any numbers, for the platform's first few items.
spec data Bounds { bank_of: List<Size>, floor: List<Int>, is_fixed: List<Bool> }

spec fn Bounds.covers(self, count: Int) -> Bool {
  count <= @bank_of.size
    and @is_fixed.size == @floor.size
    and every bank in @bank_of { bank < @floor.size }
}

spec fn Bounds.has(self, capacities: [Rate]) -> Bool {
  every bank, floor in @floor {
    total = total_in(capacities, @bank_of, bank)
    if @is_fixed.get(bank) == true { total == floor } else { total >= floor }
  }
}

// What's left for the earlier items to make, if this item is in this state.
spec fn Bounds.less(self, item: Int, state: State) -> Bounds {
  bank = @bank_of.get(item) else return self
  floor = @floor.get(bank) else return self
  Bounds { ..self, floor: @floor.with_item_at(bank, floor - state.capacity) }
}

spec fn Bounds.weight(self, all: [Combination]) -> Int {
  all.sum(one => if @has(one.capacities) { one.weight } else { 0 })
}

spec fn Bounds.factor(self, items: [Item], bank: Int) -> Int {
  weight_of(items_in(items, @bank_of, bank), @floor.get(bank) else 0, @is_fixed.get(bank) == true)
}

// The product for the first `count` banks.
spec fn Bounds.product(self, items: [Item], count: Int) -> Int {
  if count <= 0 { 1 } else { @product(items, count - 1) * @factor(items, count - 1) }
}

spec fn bounds_of(banks: Banks, block: Block) -> Bounds {
  Bounds {
    bank_of: banks.bank_of,
    floor: block.floor.map(total => Int(total)),
    is_fixed: block.is_fixed,
  }
}

proof fn state_lowers_floor(bounds: Bounds, earlier: Combination, state: State) {
  require bounds.covers(earlier.capacities.size + 1)
  claim bounds.has(earlier.and_then(state).capacities)
    == bounds.less(earlier.capacities.size, state).has(earlier.capacities)

  item = earlier.capacities.size
  capacities = earlier.and_then(state).capacities
  prove every bank in 0..bounds.floor.size {
    total_in(capacities, bounds.bank_of, bank) - bounds.floor[bank]
      == total_in(earlier.capacities, bounds.bank_of, bank) - bounds.less(item, state).floor[bank]
  } by {
    banks.total_with_last(capacities, bounds.bank_of, bank)
  }
}

proof fn one_is_extended(bounds: Bounds, earlier: Combination, states: [State]) {
  require bounds.covers(earlier.capacities.size + 1)
  claim bounds.weight(states.map(state => earlier.and_then(state))) == states.sum(
    state => state.weight * bounds.less(earlier.capacities.size, state).weight([earlier])
  )

  if states.last() is some(last) {
    one_is_extended(bounds, earlier, states[..states.size - 1])
    state_lowers_floor(bounds, earlier, last)
  }
}

proof fn all_are_extended(bounds: Bounds, all: [Combination], states: [State], item: Int) {
  require bounds.covers(item + 1), every one in all { one.capacities.size == item }
  claim bounds.weight(all.flat_map(earlier => states.map(state => earlier.and_then(state))))
    == states.sum(state => state.weight * bounds.less(item, state).weight(all))

  if all.last() is some(last) {
    rest = all[..all.size - 1]
    all_are_extended(bounds, rest, states, item)
    one_is_extended(bounds, last, states)
    prove every state in states {
      state.weight * bounds.less(item, state).weight(all)
        == state.weight * bounds.less(item, state).weight(rest)
          + state.weight * bounds.less(item, state).weight([last])
    }
  }
}

// The last item changes only its own bank's factor.
proof fn product_by_state(bounds: Bounds, items: [Item], state: State, count: Int) {
  require items.size > 0, bounds.covers(items.size), 0 <= count <= bounds.floor.size
  claim bounds.less(items.size - 1, state).product(items[..items.size - 1], count)
    == others(bounds, items, count)
      * if bounds.bank_of[items.size - 1] < count {
        bounds.less(items.size - 1, state)
          .factor(items[..items.size - 1], bounds.bank_of[items.size - 1])
      } else {
        1
      }

  if count > 0 { product_by_state(bounds, items, state, count - 1) }
}

// The product for those of the first `count` banks that the last item isn't in.
spec fn others(bounds: Bounds, items: [Item], count: Int) -> Int {
  if count <= 0 { return 1 }
  is_its_bank = bounds.bank_of.get(items.size - 1) is some(bank) and bank == count - 1
  others(bounds, items, count - 1) * if is_its_bank { 1 } else { bounds.factor(items, count - 1) }
}

proof fn product_by_bank(bounds: Bounds, items: [Item], count: Int) {
  require items.size > 0, bounds.covers(items.size), 0 <= count
  claim bounds.product(items, count)
    == others(bounds, items, count)
      * if bounds.bank_of[items.size - 1] < count {
        bounds.factor(items, bounds.bank_of[items.size - 1])
      } else {
        1
      }

  if count > 0 { product_by_bank(bounds, items, count - 1) }
}

proof fn factor_by_state(bounds: Bounds, items: [Item]) {
  require items.size > 0, bounds.covers(items.size)
  claim bounds.factor(items, bounds.bank_of[items.size - 1])
    == items[items.size - 1].states.sum(state => {
      state.weight * bounds.less(items.size - 1, state)
        .factor(items[..items.size - 1], bounds.bank_of[items.size - 1])
    })
}

proof fn product_of_none(bounds: Bounds, items: [Item], count: Int) {
  require items.size == 0, bounds.covers(0), 0 <= count <= bounds.floor.size
  claim bounds.product(items, count) == Int(every bank in 0..count {
    bounds.floor[bank] == 0 or (bounds.floor[bank] < 0 and not bounds.is_fixed[bank])
  })

  if count > 0 { product_of_none(bounds, items, count - 1) }
}

// Multiplying out the product gives one term for each combination within the bounds.
proof fn product_is_sum(bounds: Bounds, items: [Item]) {
  require bounds.covers(items.size)
  claim bounds.product(items, bounds.floor.size) == bounds.weight(combinations(items))
  decreases items.size

  count = bounds.floor.size
  if items.last() is some(last) {
    item = items.size - 1
    (earlier, bank) = (items[..item], bounds.bank_of[item])
    prove every state in last.states {
      state.weight * bounds.less(item, state).weight(combinations(earlier))
        == others(bounds, items, count)
          * (state.weight * bounds.less(item, state).factor(earlier, bank))
    } by {
      product_is_sum(bounds.less(item, state), earlier)
      product_by_state(bounds, items, state, count)
    }

    sum_scaled(
      last.states,
      others(bounds, items, count),
      state => state.weight * bounds.less(item, state).factor(earlier, bank),
      state => state.weight * bounds.less(item, state).weight(combinations(earlier)),
    )
    factor_by_state(bounds, items)
    product_by_bank(bounds, items, count)
    combinations_are_possible(earlier)
    all_are_extended(bounds, combinations(earlier), last.states, item)
  } else {
    product_of_none(bounds, items, count)
  }
}

proof fn product_is_weight(banks: Banks, block: Block) {
  require block.is_possible(banks)
  claim bounds_of(banks, block).product(banks.platform.items, block.floor.size)
    == weight_within(banks, block)

  bounds = bounds_of(banks, block)
  product_is_sum(bounds, banks.platform.items)
  prove every one in combinations(banks.platform.items) {
    bounds.has(one.capacities) == block.has(banks, one.capacities)
  }
}

pub proof fn combinations_are_possible(items: [Item]) {
  claim every one in combinations(items) { is_combination(items, one.capacities) }
  claim every one in combinations(items) { one.weight > 0 }

  if items.size > 0 { combinations_are_possible(items[..items.size - 1]) }
}
