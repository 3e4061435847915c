// Points out equipment that's cut off, which is often a misspelled junction. That isn't an error,
// since a well may be waiting for the upgrade that connects it.
import ./description { Description }
import ./network { Link, Network, export_line, reservoir }
import ./platform { Platform }

pub fn warnings(description: Description) -> List<Text> {
  today = description.platform
  var found = cut_off(today, from_item: 0)
  for upgrade in description.upgrades {
    for warning in cut_off(upgrade.platform, from_item: today.items.size) {
      found.push("in the upgrade \"{upgrade.name}\", {warning}")
    }
  }

  found
}

fn cut_off(platform: Platform, from_item: Size) -> List<Text> {
  is_fed = reachable(platform.network, reservoir, link => link.to)
  is_drained = reachable(platform.network, export_line, link => link.from)
  var found = List<Text>()
  for item in from_item..platform.items.size {
    (link, name) = (platform.network.links[item], platform.items[item].name)
    if not is_fed[link.from] {
      found.push("nothing leads from the reservoir to \"{name}\"")
    } else if not is_drained[link.to] {
      found.push("nothing leads from \"{name}\" to the export line")
    }
  }

  found
}

// Whether each junction can be reached from `start`, by following links to their `far_end`.
fn reachable(network: Network, start: Size, far_end: fn(Link) -> Size) -> List<Bool> {
  var is_reached = List.filled(network.junction_count(), false), waiting: List<Size> = [start]
  while waiting.pop() is some(junction) {
    if is_reached[junction] { continue }
    is_reached[junction] = true
    for link in network.links_at[junction] { waiting.push(far_end(network.links[link])) }
  }

  is_reached
}
