// Points out equipment that's backward or cut off, and names that differ only in capitals. Each is
// often a slip. None is an error, since a well may be waiting for the upgrade that connects it.
import ./description { Description }
import ./network { Network, export_line, reservoir }
import ./plans { platform_after }
import ./platform { Platform, Upgrade }

pub fn warnings(description: Description) -> List<Text> {
  today = description.platform
  spellings = by_small_letters(
    labels_of(description.junctions.names.keys(), today.items.map(item => item.name))
  )
  var found = spellings.filter_map((key, names) => clash(key.kind, names))
  found += route_warnings(today, from_item: 0)
  for at, upgrade in description.upgrades {
    clashes = by_small_letters(new_labels(upgrade, description)).filter_map((key, added) => {
      clash(key.kind, if spellings.get(key) is some(known) { known + added } else { added })
    })

    for warning in clashes
        + route_warnings(platform_after(description, [at]), from_item: today.items.size) {
      found.push(in_upgrade(upgrade, warning))
    }
  }

  found
}

// One upgrade may be waiting for another to connect it. These items are cut off even with all of
// them made, which no budget or choice of alternatives could improve on.
pub fn in_every_plan(description: Description) -> List<Text> {
  everything =
    platform_after(description, List.filled_by(description.upgrades.size, at => Size(at)))
  reasons = misroutes(everything.network)
  var found = List<Text>(), at = description.platform.items.size
  for upgrade in description.upgrades {
    for name, _ in upgrade.additions {
      if reasons[at] is some(:unfed | :undrained) {
        end = if reasons[at] is some(:unfed) { "the reservoir" } else { "the export line" }
        found.push(in_upgrade(upgrade, "\"{name}\" is cut off from {end} in every plan"))
      }

      at += 1
    }
  }

  found
}

fn in_upgrade(upgrade: Upgrade, warning: Str) -> Text {
  "in the upgrade \"{upgrade.name}\", {warning}"
}

// Upgrades only meet in a plan, where one may be meant to use a junction that another brings in, or
// to be another offer for the same item.
pub fn between_upgrades(description: Description) -> List<Text> {
  var spellings = Map<Label, List<Text>>(), upgrade_counts = Map<Label, Int>()
  for upgrade in description.upgrades {
    for key, added in by_small_letters(new_labels(upgrade, description)) {
      upgrade_counts.increment(key)
      for name in added { spellings.get_or_insert(key, []).push_unique(name) }
    }
  }

  spellings
    .filter_map((key, names) => if upgrade_counts[key] > 1 { clash(key.kind, names) } else { none })
    .map(warning => "between upgrades, {warning}")
}

// A name is only compared with others of its kind.
type Kind = junctions | items
data Label { kind: Kind, name: Text }

fn labels_of(junctions: [Text], items: [Text]) -> List<Label> {
  junctions.map(name => Label { kind: :junctions, name })
    + items.map(name => Label { kind: :items, name })
}

fn new_labels(upgrade: Upgrade, description: Description) -> List<Label> {
  named = Set.of(upgrade.additions.values().flat_map(addition => [addition.from, addition.to]))
  labels_of(named.difference(description.junctions.names).keys(), upgrade.additions.keys())
}

fn by_small_letters(labels: [Label]) -> Map<Label, List<Text>> {
  var spellings = Map<Label, List<Text>>()
  for label in labels {
    spellings.get_or_insert(Label { ..label, name: label.name.lower_ascii() }, []).push(label.name)
  }

  spellings
}

// The warning for these spellings of one name, if there are several.
fn clash(kind: Kind, spellings: [Text]) -> Text? {
  if spellings.size < 2 { return none }
  quoted = spellings.map(name => "\"{name}\"")
  listed = "{quoted[..quoted.size - 1].join(", ")} and {quoted[quoted.size - 1]}"
  "{listed} are different {kind.name}, and differ only in capitals"
}

// Why an item can't bring anything to the export line.
type Misroute = out_of_export | into_reservoir | unfed | undrained

// There's one for each item, which is none if its route looks right.
fn misroutes(network: Network) -> List<Misroute?> {
  is_fed = network.reachable(reservoir, at => network.links[at].to)
  is_drained = network.reachable(export_line, at => network.links[at].from)
  network.links.map(link => {
    if link.from == export_line { return Misroute.out_of_export }
    if link.to == reservoir { return Misroute.into_reservoir }
    if not is_fed[link.from] { return Misroute.unfed }
    if is_drained[link.to] { none } else { Misroute.undrained }
  })
}

fn route_warnings(platform: Platform, from_item: Size) -> List<Text> {
  var found = List<Text>()
  for at, misroute in misroutes(platform.network)[from_item..] {
    name = platform.items[from_item + at].name
    reason = misroute else continue
    found.push(match reason {
      :out_of_export => "\"{name}\" points backward, out of the export line"
      :into_reservoir => "\"{name}\" points backward, into the reservoir"
      :unfed => "nothing leads from the reservoir to \"{name}\""
      :undrained => "nothing leads from \"{name}\" to the export line"
    })
  }

  found
}
