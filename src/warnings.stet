// Points out equipment that's cut off, and junctions that differ only in capitals. Either is often
// a misspelling. Neither is an error, since a well may be waiting for the upgrade that connects it.
import ./description { Description }
import ./network { Link, Network, export_line, reservoir }
import ./platform { Platform, Upgrade }

pub fn warnings(description: Description) -> List<Text> {
  today = description.platform
  spellings = by_small_letters(description.junctions)
  var found = spellings.filter_map((_, names) => clash(names)) + cut_off(today, from_item: 0)
  for upgrade in description.upgrades {
    clashes = by_small_letters(upgrade.new_junctions).filter_map((key, added) => {
      clash(if spellings.get(key) is some(known) { known + added } else { added })
    })

    for warning in clashes + cut_off(upgrade.platform, from_item: today.items.size) {
      found.push("in the upgrade \"{upgrade.name}\", {warning}")
    }
  }

  found
}

// Upgrades only meet in a plan, where one may be meant to use a junction that another brings in.
pub fn between_upgrades(upgrades: [Upgrade]) -> List<Text> {
  var spellings = Map<Text, List<Text>>(), upgrade_counts = Map<Text, Int>()
  for upgrade in upgrades {
    for key, added in by_small_letters(upgrade.new_junctions) {
      upgrade_counts.increment(key)
      for name in added { spellings.get_or_insert(key, []).push_unique(name) }
    }
  }

  spellings
    .filter_map((key, names) => if upgrade_counts[key] > 1 { clash(names) } else { none })
    .map(warning => "between upgrades, {warning}")
}

fn by_small_letters(names: [Text]) -> Map<Text, List<Text>> {
  names.group_by(name => name.lower_ascii())
}

// The warning for these spellings of one name, if there are several.
fn clash(spellings: [Text]) -> Text? {
  if spellings.size < 2 { return none }
  quoted = spellings.map(name => "\"{name}\"")
  listed = "{quoted[..quoted.size - 1].join(", ")} and {quoted[quoted.size - 1]}"
  "{listed} are different junctions, and differ only in capitals"
}

fn cut_off(platform: Platform, from_item: Size) -> List<Text> {
  is_fed = reachable(platform.network, reservoir, link => link.to)
  is_drained = reachable(platform.network, export_line, link => link.from)
  var found = List<Text>()
  for item in from_item..platform.items.size {
    (link, name) = (platform.network.links[item], platform.items[item].name)
    if not is_fed[link.from] {
      found.push("nothing leads from the reservoir to \"{name}\"")
    } else if not is_drained[link.to] {
      found.push("nothing leads from \"{name}\" to the export line")
    }
  }

  found
}

// Whether each junction can be reached from `start`, by following links to their `far_end`.
fn reachable(network: Network, start: Size, far_end: fn(Link) -> Size) -> List<Bool> {
  var is_reached = List.filled(network.junction_count(), false), waiting: List<Size> = [start]
  while waiting.pop() is some(junction) {
    if is_reached[junction] { continue }
    is_reached[junction] = true
    for link in network.links_at[junction] { waiting.push(far_end(network.links[link])) }
  }

  is_reached
}
