// Makes several upgrades together. A plan's upgrades are given by their positions in the
// description, in written order.
import ./description { Description }
import ./network { Link }
import ./platform { Item, Platform, Upgrade }

// Whether they change the same item, or add items of the same name. An upgrade can only change
// today's items, and can't add one of their names, so a name in common is one or the other.
pub fn are_alternatives(one: Upgrade, other: Upgrade) -> Bool {
  claim result == share_an_item(one, other)

  one.touched.has_any(other.touched)
}

pub spec fn share_an_item(one: Upgrade, other: Upgrade) -> Bool {
  any name in other.touched { one.touched.has(name) }
}

// These are upgrades in written order, and no two of them are alternatives.
pub spec fn can_be_combined(upgrades: [Upgrade], chosen: [Size]) -> Bool {
  (every position in chosen { position < upgrades.size }) and every later in 0..chosen.size {
    every earlier in 0..later {
      chosen[earlier] < chosen[later]
        and not share_an_item(upgrades[chosen[earlier]], upgrades[chosen[later]])
    }
  }
}

// Today's items stay where they are. Each has the capacities that one of these upgrades gives it,
// or else its own.
pub spec fn has_changes(after: Platform, described: Description, chosen: [Size]) -> Bool {
  today = described.platform
  after.items.size >= today.items.size and every at, item in today.items {
    changers =
      chosen.filter(position => described.upgrades.get(position)?.touched.has(item.name) == true)
    after.network.links[at] == today.network.links[at]
      and if changers.last() is some(position) {
        described.upgrades.get(position)?.platform.items.get(at)?.states == after.items[at].states
      } else {
        after.items[at] == item
      }
  }
}

// What an add line says.
pub spec data Addition { item: Item, from: Text?, to: Text? }

pub spec fn additions(described: Description, position: Size) -> [Addition] {
  upgrade = described.upgrades.get(position) else return []
  (alone, names) = (upgrade.platform, described.junctions + upgrade.new_junctions)
  range_list(described.platform.items.size, alone.items.size).map(at => Addition {
    item: alone.items[at],
    from: names.get(alone.network.links[at].from),
    to: names.get(alone.network.links[at].to),
  })
}

// After today's items come these and no others, between the junctions that they name.
pub spec fn has_additions(
  after: Platform,
  described: Description,
  added: [Addition],
  junctions: [Text],
) -> Bool {
  first = described.platform.items.size
  described.junctions.is_prefix_of(junctions)
    and after.items.size == first + added.size
    and every at, addition in added {
      after.items[first + at] == addition.item
        and is_named(after.network.links[first + at].from, addition.from, junctions)
        and is_named(after.network.links[first + at].to, addition.to, junctions)
    }
}

// This is the first junction of that name, so one name never stands for two.
pub spec fn is_named(junction: Size, name: Text?, junctions: [Text]) -> Bool {
  junction < junctions.size
    and name == junctions[junction]
    and every earlier in 0..junction { name != junctions[earlier] }
}

// The platform after all of these upgrades. If some are alternatives, it has all that they add, and
// the last one's changes.
pub fn platform_after(described: Description, chosen: [Size]) -> Platform {
  claim has_changes(result, described, chosen)
  claim any junctions: List<Text> {
    has_additions(
      result,
      described,
      chosen.flat_map(position => additions(described, position)),
      junctions,
    )
  }

  today = described.platform
  var platform = today, junctions = copy described.junctions
  for done, position in chosen {
    invariant has_changes(platform, described, chosen[..done])
    invariant has_additions(
      platform,
      described,
      chosen[..done].flat_map(earlier => additions(described, earlier)),
      junctions,
    )

    spec before = platform
    spec added = chosen[..done].flat_map(earlier => additions(described, earlier))
    upgrade = described.upgrades[position]
    alone = upgrade.platform
    for at, item in today.items {
      invariant platform.network == before.network and platform.items.size == before.items.size
      invariant every other, now in platform.items {
        if other < at and upgrade.touched.has(today.items[other].name) {
          alone.items.get(other)?.states == now.states
        } else {
          now == before.items[other]
        }
      }

      if upgrade.touched.has(item.name) { platform.change_states(at, alone.items[at].states) }
    }

    // Each upgrade has its own numbers for its new junctions, so they're matched by name.
    for at in today.items.size..alone.items.size {
      invariant has_changes(platform, described, chosen[..done + 1])
      invariant has_additions(
        platform,
        described,
        added + additions(described, position)[..at - today.items.size],
        junctions,
      )

      link = alone.network.links[at]
      from = number_of(name_of(link.from, described.junctions, upgrade), edit junctions)
      to = number_of(name_of(link.to, described.junctions, upgrade), edit junctions)
      platform.add(Link { from, to }, alone.items[at])
    }
  }

  platform
}

// An upgrade's new junctions are numbered after today's.
fn name_of(junction: Size, todays: [Text], upgrade: Upgrade) -> Str {
  if junction < todays.size {
    todays[junction]
  } else {
    upgrade.new_junctions[junction - todays.size]
  }
}

// A junction gets its number when it's first mentioned.
fn number_of(name: Str, edit junctions: List<Text>) -> Size {
  claim (old junctions).is_prefix_of(junctions) and is_named(result, name, junctions)

  if junctions.find_where(known => known == name) is some(number) { return number }
  junctions.push(name)
  junctions.size - 1
}
