// Lays out the results for a terminal.
import big { Integer }
import unicode
import ./bottlenecks { usual_bottlenecks }
import ./description { Description }
import ./distribution { Distribution, Level }
import ./figures { Precision, average_text, chance_text, level_text }
import ./platform { Platform, tie_name }
import ./upgrades { Assessment }

// The count of the present platform's groups describes the method, so it's no part of the text.
pub data Report { text: Text, group_count: Int }

pub fn report(description: Description, precision: Precision) -> Report {
  today = Distribution.of(description.platform)
  var sections: List<Text> = [
    summary(today, description.unit, precision),
    level_table(today.levels(), description.unit, precision),
    bottleneck_table(today, precision),
  ]

  if not description.upgrades.is_empty() {
    ranked = upgrades.rank(description.upgrades, today)
    sections.push(upgrade_table(ranked, description.unit, precision))
  }

  Report { text: sections.join("\n"), group_count: today.group_count }
}

fn summary(today: Distribution, unit: Str, precision: Precision) -> Text {
  rows: List<List<Text>> = [
    ["Full production", level_text(today.full_production()), unit],
    ["Average production", average_text(today.average_throughput(), precision), unit],
    ["Average loss", average_text(today.average_loss(), precision), unit],
  ]

  combinations = combination_count(today.platform).decimal().with_commas()
  "Combinations: {combinations}.\n\n" + unicode.format_table(rows, [:left, :right])
}

fn combination_count(platform: Platform) -> Integer {
  var count = Integer.from_int(1)
  for item in platform.items { count = count.mul_int(item.states.size) }
  count
}

fn level_table(levels: [Level], unit: Str, precision: Precision) -> Text {
  var rows: List<List<Text>> = [["Level ({unit})", "Chance", "This or more"]]
  for level in levels {
    rows.push([
      level_text(level.throughput),
      chance_text(level.chance, precision),
      chance_text(level.chance_of_at_least, precision),
    ])
  }

  unicode.format_table(rows, [:right, :right, :right])
}

fn bottleneck_table(today: Distribution, precision: Precision) -> Text {
  var rows: List<List<Text>> = [["Bottleneck", "Chance", "And below full"]]
  for bottleneck in usual_bottlenecks(today) {
    rows.push([
      if bottleneck.item is some(at) { today.platform.items[at].name } else { tie_name },
      chance_text(bottleneck.chance, precision),
      chance_text(bottleneck.chance_below_full, precision),
    ])
  }

  unicode.format_table(rows, [:left, :right, :right])
}

fn upgrade_table(ranked: [Assessment], unit: Str, precision: Precision) -> Text {
  var rows: List<List<Text>> = [["Rank", "Upgrade", "Gain ({unit})", "New average"]]
  for upgrade in ranked {
    rows.push([
      "{upgrade.rank}",
      upgrade.name,
      average_text(upgrade.gain, precision),
      average_text(upgrade.average, precision),
    ])
  }

  unicode.format_table(rows, [:right, :left, :right, :right])
}
