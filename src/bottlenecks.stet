// Finds how often each item is the one that holds production back.
part proofs/bottlenecks

import ./combinations { Combination, combinations, is_chance, weight_where }
import ./distribution { Distribution }
import ./fraction { Fraction }
import ./network { Outcome }
import ./platform { Platform }
import ./ranking { comes_before, largest_first }
import ./rules { has_outcome }

// `item` is a position in the platform, or none for a tie, in which no single item is to blame.
pub data Bottleneck { item: Size?, chance: Fraction, chance_below_full: Fraction }

pub spec fn is_blamed_on(one: Combination, platform: Platform, item: Size?) -> Bool {
  if item is some(at) { return one.is_held_back_by(platform, at) }
  every at in 0..platform.items.size { not one.is_held_back_by(platform, at) }
}

pub spec fn can_be_blamed(platform: Platform, item: Size?) -> Bool {
  weight_where(platform, one => is_blamed_on(one, platform, item)) != 0
}

// Any shortfall at all is below full.
pub spec fn Bottleneck.is_right(self, platform: Platform, full: Int) -> Bool {
  is_chance(@chance, platform, one => is_blamed_on(one, platform, @item))
    and is_chance(
      @chance_below_full,
      platform,
      one => one.flow(platform) < full and is_blamed_on(one, platform, @item),
    )
}

// The likelier item comes first, and a tie comes after all the items.
pub spec fn Bottleneck.comes_before(self, other: Bottleneck) -> Bool {
  first = @item else return false
  second = other.item else return true
  comes_before(@chance, first, other.chance, second)
}

pub fn usual_bottlenecks(today: Distribution) -> List<Bottleneck> {
  claim every row in result { row.is_right(today.platform, today.full_production()) }
  claim every at in 1..result.size { result[at - 1].comes_before(result[at]) }

  // There's a row for whatever is ever to blame, even if only at full production, and no other.
  claim every row in result { can_be_blamed(today.platform, row.item) }
  claim every item in 0..today.platform.items.size {
    if can_be_blamed(today.platform, Size(item)) {
      any row in result { row.item == Size(item) }
    }
  }

  claim if can_be_blamed(today.platform, none) {
    any row in result { row.item is none }
  }

  full = today.full_production()
  var found = List<Bottleneck>()
  for item in 0..today.platform.items.size {
    invariant every row in found {
      row.is_right(today.platform, full) and can_be_blamed(today.platform, row.item)
    }

    invariant every row in found { row.item is some(at) and at < item }
    invariant every i in 0..found.size {
      every j in 0..i { (found[j].item else 0) < (found[i].item else 0) }
    }

    invariant every earlier in 0..item {
      if can_be_blamed(today.platform, Size(earlier)) {
        any row in found { row.item == Size(earlier) }
      }
    }

    if Bottleneck.of(today, full, Size(item)) is some(row) { found.push(row) }
  }

  var rows = largest_first(found.map(row => row.chance)).map(at => found[at])
  prove every row in found { rows.has(row) }
  if Bottleneck.of(today, full, none) is some(row) { rows.push(row) }
  rows
}

// Returns none if it never happens.
fn Bottleneck.of(today: Distribution, full: i128, item: Size?) -> Bottleneck? {
  claim (result is not none) == can_be_blamed(today.platform, item)
  claim if result is some(row) { row.item == item and row.is_right(today.platform, full) }

  proof blame_by_outcome(today, full, item)
  chance = today.chance_that(outcome => blames(outcome, item))
  if chance.sign() == 0 { return none }
  chance_below_full =
    today.chance_that(outcome => outcome.throughput < full and blames(outcome, item))
  Bottleneck { item, chance, chance_below_full }
}

fn blames(outcome: Outcome, item: Size?) -> Bool {
  if item is some(at) {
    outcome.is_bottleneck.get(at) == true
  } else {
    not outcome.is_bottleneck.has(true)
  }
}
