// Puts the warnings in order. Each points out what's often a slip. None is an error, since a well
// may be waiting for the upgrade that connects it.
import ./description { Description }
import ./platform { Upgrade }
import ./routes
import ./spellings { Spellings }

pub fn warnings(described: Description, has_budget: Bool) -> List<Text> {
  todays_spellings = Spellings.of_today(described)
  var found = todays_spellings.clashes() + routes.of_today(described.platform)
  for upgrade in described.upgrades {
    brought_in = Spellings.brought_in_by(upgrade, described)
    found += in_upgrade(upgrade, brought_in.clashes_with(todays_spellings))
    found += in_upgrade(upgrade, routes.of_upgrade_alone(upgrade, described))
  }

  // Upgrades only meet in a plan, so the rest are given only with a budget.
  if has_budget {
    for at, cut_off in routes.cut_off_in_every_plan(described) {
      found += in_upgrade(described.upgrades[at], cut_off)
    }

    found += spellings.between_upgrades(described).map(text => "between upgrades, {text}")
  }

  found
}

fn in_upgrade(upgrade: Upgrade, texts: [Text]) -> List<Text> {
  texts.map(text => "in the upgrade \"{upgrade.name}\", {text}")
}
