// Warns of junctions, or items, whose names differ only in capitals.
import ./description { Description }
import ./platform { Upgrade }

// What the spellings of one name have in common. A name is only compared with others of its kind.
data Key { kind: Kind, in_small_letters: Text }
type Kind = junctions | items

// The spellings of some names, once each and in written order. Junctions come before items.
pub type Spellings { by_key: Map<Key, List<Text>> = Map() }

fn Spellings.add(edit self, kind: Kind, spelling: Text) {
  key = Key { kind, in_small_letters: spelling.lower_ascii() }
  @by_key.get_or_insert(key, []).push_unique(spelling)
}

pub fn Spellings.of_today(described: Description) -> Spellings {
  var spellings = Spellings {}
  for name in described.junctions.names { spellings.add(:junctions, name) }
  for item in described.platform.items { spellings.add(:items, item.name) }
  spellings
}

// Those that the upgrade has and today's platform doesn't.
pub fn Spellings.brought_in_by(upgrade: Upgrade, described: Description) -> Spellings {
  var spellings = Spellings {}
  for _, addition in upgrade.additions {
    for name in [addition.from, addition.to] {
      if not described.junctions.names.has(name) { spellings.add(:junctions, name) }
    }
  }

  for name, _ in upgrade.additions { spellings.add(:items, name) }
  spellings
}

pub fn Spellings.clashes(self) -> List<Text> {
  @by_key.filter_map((key, spellings) => clash(key.kind, spellings))
}

// The clashes of these names, counting their earlier spellings too.
pub fn Spellings.clashes_with(self, earlier: Spellings) -> List<Text> {
  @by_key.filter_map((key, added) => {
    clash(key.kind, if earlier.by_key.get(key) is some(known) { known + added } else { added })
  })
}

// The clashes of names that several upgrades bring in. One upgrade may be meant to use another's
// junction, or to be another offer for the same item.
pub fn between_upgrades(described: Description) -> List<Text> {
  var all = Spellings {}, upgrade_counts = Map<Key, Int>()
  for upgrade in described.upgrades {
    for key, added in Spellings.brought_in_by(upgrade, described).by_key {
      upgrade_counts.increment(key)
      for spelling in added { all.add(key.kind, spelling) }
    }
  }

  all.by_key.retain((key, _) => upgrade_counts[key] > 1)
  all.clashes()
}

// The warning for these spellings of one name, if there are several.
fn clash(kind: Kind, spellings: [Text]) -> Text? {
  if spellings.size < 2 { return none }
  quoted = spellings.map(name => "\"{name}\"")
  listed = "{quoted[..quoted.size - 1].join(", ")} and {quoted[quoted.size - 1]}"
  "{listed} are different {kind.name}, and differ only in capitals"
}
