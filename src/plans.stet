// Works out the platform after one upgrade, or after several that are made together. Upgrades are
// given by their positions in the description, in written order.
import ./combinations { total_weight, weighted_flow }
import ./description { Description }
import ./distribution { Distribution }
import ./fraction { Fraction }
import ./junctions { is_named }
import ./platform { Addition, Item, Platform, Upgrade }

// Whether they change the same item, or add items of the same name.
pub inline fn are_alternatives(one: Upgrade, other: Upgrade) -> Bool {
  claim result == share_an_item(one, other)

  other.changes.any((name, _) => one.changes.has(name))
    or other.additions.any((name, _) => one.additions.has(name))
}

pub spec fn share_an_item(one: Upgrade, other: Upgrade) -> Bool {
  (any name, _ in other.changes { one.changes.has(name) })
    or any name, _ in other.additions { one.additions.has(name) }
}

// These are upgrades in written order, and no two of them are alternatives.
pub spec fn can_be_combined(upgrades: [Upgrade], chosen: [Size]) -> Bool {
  (every position in chosen { position < upgrades.size }) and every later in 0..chosen.size {
    every earlier in 0..later {
      chosen[earlier] < chosen[later]
        and not share_an_item(upgrades[chosen[earlier]], upgrades[chosen[later]])
    }
  }
}

// Today's items stay where they are. Each has the capacities that one of these upgrades gives it,
// or else its own.
pub spec fn has_changes(after: Platform, described: Description, chosen: [Size]) -> Bool {
  today = described.platform
  after.items.size >= today.items.size and every at, item in today.items {
    changers =
      chosen.filter(position => described.upgrades.get(position)?.changes.has(item.name) == true)
    after.network.links[at] == today.network.links[at]
      and if changers.last() is some(position) {
        described.upgrades.get(position)?.changes.get(item.name) == after.items[at].states
      } else {
        after.items[at] == item
      }
  }
}

// The add lines of these upgrades, in written order.
pub spec fn additions_of(described: Description, chosen: [Size]) -> [MapEntry<Text, Addition>] {
  chosen.flat_map(position => {
    if described.upgrades.get(position) is some(upgrade) {
      upgrade.additions.entry_list()
    } else {
      []
    }
  })
}

// After today's items come these and no others, between the junctions that they name.
pub spec fn has_additions(
  after: Platform,
  described: Description,
  added: [MapEntry<Text, Addition>],
  junctions: [Text],
) -> Bool {
  first = described.platform.items.size
  described.junctions.names.keys().is_prefix_of(junctions)
    and after.items.size == first + added.size
    and every at, entry in added {
      after.items[first + at] == Item { name: entry.key, states: entry.value.states }
        and is_named(after.network.links[first + at].from, entry.value.from, junctions)
        and is_named(after.network.links[first + at].to, entry.value.to, junctions)
    }
}

// The platform after all of these upgrades. If some are alternatives, it has all that they add, and
// the last one's changes.
pub fn platform_after(described: Description, chosen: [Size]) -> Platform {
  claim has_changes(result, described, chosen)
  claim any junctions: List<Text> {
    has_additions(result, described, additions_of(described, chosen), junctions)
  }

  today = described.platform
  var platform = today, junctions = copy described.junctions
  for done, position in chosen {
    invariant has_changes(platform, described, chosen[..done])

    spec before = platform
    upgrade = described.upgrades[position]
    for at, item in today.items {
      invariant every other, now in platform.items {
        if other < at and upgrade.changes.get(today.items[other].name) is some(states) {
          now.states == states
        } else {
          now == before.items[other]
        }
      }

      if upgrade.changes.get(item.name) is some(states) { platform.change_states(at, states) }
    }

    spec lines = upgrade.additions.entry_list()
    for name, addition in upgrade.additions {
      invariant has_additions(
        platform,
        described,
        additions_of(described, chosen[..done]) + lines[..lines.size - _rest.size()],
        junctions.names.keys(),
      )

      link = junctions.link(addition.from, addition.to)
      platform.add(link, Item { name, states: addition.states })
    }
  }

  platform
}

// This is the average of the most that can reach the export line after these upgrades.
pub spec fn is_average_after(average: Fraction, described: Description, chosen: [Size]) -> Bool {
  opaque

  platform_after(described, chosen) returns _
    and if platform_after(described, chosen) returns after {
      average.numerator.value() == weighted_flow(after)
        and average.denominator.value() == total_weight(after)
        and after.can_carry(average)
    }
}

pub fn average_after(described: Description, chosen: [Size]) -> Fraction {
  claim is_average_after(result, described, chosen)

  Distribution.of(platform_after(described, chosen)).average_throughput()
}
