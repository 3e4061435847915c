// Lays out the results for a terminal.
import big { Integer }
import unicode
import ./description { Description }
import ./distribution { Distribution, Level }
import ./figures { Precision, average_text, chance_text, level_text }
import ./fraction { Fraction }
import ./groups { Outcome }
import ./platform { Platform }
import ./upgrades { Assessment }

pub fn report(description: Description, precision: Precision) -> Text {
  today = Distribution.of(description.platform)
  full = today.full_production()
  var sections: List<Text> = [
    summary(description, today, full, precision),
    level_table(today.levels(), description.unit, precision),
    bottleneck_table(description.platform, today, full, precision),
  ]

  if not description.upgrades.is_empty() {
    ranked = upgrades.rank(description.upgrades, today)
    sections.push(upgrade_table(ranked, description.unit, precision))
  }

  sections.join("\n")
}

fn summary(
  description: Description,
  today: Distribution,
  full: i128,
  precision: Precision,
) -> Text {
  rows: List<List<Text>> = [
    ["Full production", level_text(full), description.unit],
    ["Average production", average_text(today.average_throughput(), precision), description.unit],
    ["Average loss", average_text(today.average_loss(), precision), description.unit],
  ]

  combinations = combination_count(description.platform).decimal().with_commas()
  "Combinations: {combinations}. Groups calculated: {today.group_count.with_commas()}.\n\n"
    + unicode.format_table(rows, [:left, :right])
}

fn combination_count(platform: Platform) -> Integer {
  var count = Integer.from_int(1)
  for item in platform.items { count = count.mul_int(item.states.size) }
  count
}

fn level_table(levels: [Level], unit: Str, precision: Precision) -> Text {
  var rows: List<List<Text>> = [["Level ({unit})", "Chance", "This or more"]]
  for level in levels {
    rows.push([
      level_text(level.throughput),
      chance_text(level.chance, precision),
      chance_text(level.chance_of_at_least, precision),
    ])
  }

  unicode.format_table(rows, [:right, :right, :right])
}

data Bottleneck { name: Text, chance: Fraction, chance_below_full: Fraction }

fn Bottleneck.of(
  name: Str,
  today: Distribution,
  full: i128,
  holds: fn(Outcome) -> Bool,
) -> Bottleneck {
  Bottleneck {
    name,
    chance: today.chance_that(holds),
    chance_below_full: today.chance_that(outcome => outcome.throughput < full and holds(outcome)),
  }
}

fn bottleneck_table(
  platform: Platform,
  today: Distribution,
  full: i128,
  precision: Precision,
) -> Text {
  var bottlenecks = List<Bottleneck>()
  for at, item in platform.items {
    bottlenecks.push(Bottleneck.of(item.name, today, full, outcome => outcome.is_bottleneck[at]))
  }

  bottlenecks.sort_with((a, b) => a.chance.compare(b.chance) > 0)
  bottlenecks.push(
    Bottleneck.of("(no single item)", today, full, outcome => not outcome.is_bottleneck.has(true))
  )

  var rows: List<List<Text>> = [["Bottleneck", "Chance", "And below full"]]
  for bottleneck in bottlenecks {
    if bottleneck.chance.sign() == 0 { continue }
    rows.push([
      bottleneck.name,
      chance_text(bottleneck.chance, precision),
      chance_text(bottleneck.chance_below_full, precision),
    ])
  }

  unicode.format_table(rows, [:left, :right, :right])
}

fn upgrade_table(ranked: [Assessment], unit: Str, precision: Precision) -> Text {
  var rows: List<List<Text>> = [["Rank", "Upgrade", "Gain ({unit})", "New average"]]
  for upgrade in ranked {
    rows.push([
      "{upgrade.rank}",
      upgrade.name,
      average_text(upgrade.gain, precision),
      average_text(upgrade.average, precision),
    ])
  }

  unicode.format_table(rows, [:right, :left, :right, :right])
}
