// Makes several upgrades together. A plan's upgrades are given by their positions in the
// description, in written order.
import ./description { Description }
import ./network { Link }
import ./platform { Platform, Upgrade }

// Whether they change the same item, or add items of the same name. An upgrade can only change
// today's items, and can't add one of their names, so a name in common is one or the other.
pub fn are_alternatives(one: Upgrade, other: Upgrade) -> Bool {
  claim result == share_an_item(one, other)

  one.touched.has_any(other.touched)
}

pub spec fn share_an_item(one: Upgrade, other: Upgrade) -> Bool {
  any name in other.touched { one.touched.has(name) }
}

// These are upgrades in written order, and no two of them are alternatives.
pub spec fn can_be_combined(upgrades: [Upgrade], chosen: [Size]) -> Bool {
  (every position in chosen { position < upgrades.size }) and every later in 0..chosen.size {
    every earlier in 0..later {
      chosen[earlier] < chosen[later]
        and not share_an_item(upgrades[chosen[earlier]], upgrades[chosen[later]])
    }
  }
}

// The platform after all of these upgrades, of which no two are alternatives.
pub fn platform_after(described: Description, chosen: [Size]) -> Platform {
  today = described.platform
  var platform = today, junctions = copy described.junctions
  for position in chosen {
    upgrade = described.upgrades[position]
    alone = upgrade.platform
    for at, item in today.items {
      if upgrade.touched.has(item.name) { platform.change_states(at, alone.items[at].states) }
    }

    // Each upgrade has its own numbers for its new junctions, so they're matched by name.
    for at in today.items.size..alone.items.size {
      link = alone.network.links[at]
      from = number_of(name_of(link.from, described.junctions, upgrade), edit junctions)
      to = number_of(name_of(link.to, described.junctions, upgrade), edit junctions)
      platform.add(Link { from, to }, alone.items[at])
    }
  }

  platform
}

// An upgrade's new junctions are numbered after today's.
fn name_of(junction: Size, todays: [Text], upgrade: Upgrade) -> Str {
  if junction < todays.size {
    todays[junction]
  } else {
    upgrade.new_junctions[junction - todays.size]
  }
}

// A junction gets its number when it's first mentioned.
fn number_of(name: Str, edit junctions: List<Text>) -> Size {
  if junctions.find_where(known => known == name) is some(number) { return number }
  junctions.push(name)
  junctions.size - 1
}
