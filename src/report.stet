// Lays out the results for a terminal.
import big { Integer }
import decimal
import unicode
import ./description { Description }
import ./distribution { Distribution, Level, Outcome }
import ./fraction { Fraction }
import ./network { rate_places }
import ./platform { Platform }
import ./upgrades { Assessment }

pub fn report(description: Description) -> Text {
  today = Distribution.of(description.platform)
  levels = today.levels()
  full = levels[0].throughput
  var sections: List<Text> = [
    summary(description, today, full),
    level_table(levels, description.unit),
    bottleneck_table(description.platform, today, full),
  ]

  if not description.upgrades.is_empty() {
    ranked = upgrades.rank(description.upgrades, today.average_throughput())
    sections.push(upgrade_table(ranked, description.unit))
  }

  sections.join("\n")
}

fn summary(description: Description, today: Distribution, full: i128) -> Text {
  average = today.average_throughput()
  lost =
    Fraction { numerator: Integer.from_i128(full), denominator: Integer.from_int(1) }.minus(average)
  rows: List<List<Text>> = [
    ["Full production", level_text(full), description.unit],
    ["Average production", average_text(average), description.unit],
    ["Average loss", average_text(lost), description.unit],
    ["Combinations", combination_count(description.platform).decimal().with_commas()],
    ["Groups calculated", today.group_count.with_commas()],
  ]

  unicode.format_table(rows, [:left, :right])
}

fn combination_count(platform: Platform) -> Integer {
  var count = Integer.from_int(1)
  for item in platform.items { count = count.mul_int(item.states.size) }
  count
}

fn level_table(levels: [Level], unit: Str) -> Text {
  var rows: List<List<Text>> = [["Level ({unit})", "Chance", "This or more"]]
  for level in levels {
    rows.push([
      level_text(level.throughput),
      chance_text(level.chance),
      chance_text(level.chance_of_at_least),
    ])
  }

  unicode.format_table(rows, [:right, :right, :right])
}

data Bottleneck { name: Text, chance: Fraction, chance_below_full: Fraction }

fn Bottleneck.of(
  name: Str,
  today: Distribution,
  full: i128,
  holds: fn(Outcome) -> Bool,
) -> Bottleneck {
  Bottleneck {
    name,
    chance: today.chance_that(holds),
    chance_below_full: today.chance_that(outcome => outcome.throughput < full and holds(outcome)),
  }
}

fn bottleneck_table(platform: Platform, today: Distribution, full: i128) -> Text {
  var bottlenecks = List<Bottleneck>()
  for at, item in platform.items {
    bottlenecks.push(Bottleneck.of(item.name, today, full, outcome => outcome.is_bottleneck[at]))
  }

  bottlenecks.sort_with((a, b) => a.chance.compare(b.chance) > 0)
  bottlenecks.push(
    Bottleneck.of("(no single item)", today, full, outcome => not outcome.is_bottleneck.has(true))
  )

  var rows: List<List<Text>> = [["Bottleneck", "Chance", "And below full"]]
  for bottleneck in bottlenecks {
    if bottleneck.chance.sign() == 0 { continue }
    rows.push([
      bottleneck.name,
      chance_text(bottleneck.chance),
      chance_text(bottleneck.chance_below_full),
    ])
  }

  unicode.format_table(rows, [:left, :right, :right])
}

fn upgrade_table(ranked: [Assessment], unit: Str) -> Text {
  var rows: List<List<Text>> = [["Rank", "Upgrade", "Gain ({unit})", "New average"]], rank = 1
  for at, upgrade in ranked {
    // Equal gains share a rank.
    if at > 0 and upgrade.gain.compare(ranked[at - 1].gain) != 0 { rank = at + 1 }
    rows.push(["{rank}", upgrade.name, average_text(upgrade.gain), average_text(upgrade.average)])
  }

  unicode.format_table(rows, [:right, :left, :right, :right])
}

fn level_text(throughput: i128) -> Text {
  decimal.text(throughput, rate_places).without_trailing_zeros().with_commas()
}

// Rounding never makes a small gain or loss look like none at all.
fn average_text(rate: Fraction) -> Text {
  rounded = rate.times(Fraction.of(1, 10.pow(rate_places))).to_fixed(2)
  if rounded == "0.00" and rate.sign() != 0 {
    return if rate.sign() > 0 { "<0.01" } else { ">-0.01" }
  }

  rounded.with_commas()
}

// Rounding never makes something look impossible or certain.
fn chance_text(chance: Fraction) -> Text {
  rounded = chance.times(Fraction.of(100, 1)).to_fixed(4)
  if rounded == "0.0000" and chance.sign() > 0 { return "<0.0001%" }
  if rounded == "100.0000" and chance.compare(Fraction.of(1, 1)) < 0 { return ">99.9999%" }
  "{rounded}%"
}
