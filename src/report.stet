// Lays out the results for a terminal.
import big { Integer }
import unicode
import ./bottlenecks { usual_bottlenecks }
import ./budget { NoPlan, Prospect, best_plans, losses }
import ./description { Description }
import ./distribution { Distribution, Level }
import ./figures { Precision, amount_text, average_text, chance_text, level_text }
import ./fraction { Fraction }
import ./platform { Amount, Platform, Upgrade, tie_name }
import ./upgrades { Assessment }

// The count of the present platform's groups describes the method, so it's no part of the text.
pub data Report { text: Text, group_count: Int }

pub fn report(description: Description, precision: Precision, budget: Amount? = none) -> Report {
  today = Distribution.of(description.platform)
  var sections: List<Text> = [
    summary(today, description.unit, precision),
    level_table(today.levels(), description.unit, precision),
    bottleneck_table(today, precision),
  ]

  if not description.upgrades.is_empty() {
    ranked = upgrades.rank(description, today)
    sections.push(upgrade_table(ranked, description.unit, precision))
  }

  if budget is some(amount) {
    sections += budget_tables(description, amount, today.average_throughput(), precision)
  }

  Report { text: sections.join("\n"), group_count: today.group_count }
}

// What's said in place of the report.
pub fn refusal(reason: NoPlan, proposals: [Upgrade]) -> Text {
  match reason {
    :alternatives(earlier, later) => {
      names = "\"{proposals[earlier].name}\" and \"{proposals[later].name}\""
      "the required upgrades {names} are alternatives, so no plan can have both"
    }
    :too_dear(total) =>
      "the required upgrades cost {amount_text(total)} in all, which is more than the budget"
  }
}

fn summary(today: Distribution, unit: Str, precision: Precision) -> Text {
  rows: List<List<Text>> = [
    ["Full production", level_text(today.full_production()), unit],
    ["Average production", average_text(today.average_throughput(), precision), unit],
    ["Average loss", average_text(today.average_loss(), precision), unit],
  ]

  combinations = combination_count(today.platform).decimal().with_commas()
  "Combinations: {combinations}.\n\n" + unicode.format_table(rows, [:left, :right])
}

fn combination_count(platform: Platform) -> Integer {
  var count = Integer.from_int(1)
  for item in platform.items { count = count.mul_int(item.states.size) }
  count
}

fn level_table(levels: [Level], unit: Str, precision: Precision) -> Text {
  var rows: List<List<Text>> = [["Level ({unit})", "Chance", "This or more"]]
  for level in levels {
    rows.push([
      level_text(level.throughput),
      chance_text(level.chance, precision),
      chance_text(level.chance_of_at_least, precision),
    ])
  }

  unicode.format_table(rows, [:right, :right, :right])
}

fn bottleneck_table(today: Distribution, precision: Precision) -> Text {
  var rows: List<List<Text>> = [["Bottleneck", "Chance", "And below full"]]
  for bottleneck in usual_bottlenecks(today) {
    rows.push([
      if bottleneck.item is some(at) { today.platform.items[at].name } else { tie_name },
      chance_text(bottleneck.chance, precision),
      chance_text(bottleneck.chance_below_full, precision),
    ])
  }

  unicode.format_table(rows, [:left, :right, :right])
}

fn upgrade_table(ranked: [Assessment], unit: Str, precision: Precision) -> Text {
  var rows: List<List<Text>> = [["Rank", "Upgrade", "Gain ({unit})", "New average"]]
  for upgrade in ranked {
    rows.push([
      "{upgrade.rank}",
      upgrade.name,
      average_text(upgrade.gain, precision),
      average_text(upgrade.average, precision),
    ])
  }

  unicode.format_table(rows, [:right, :left, :right, :right])
}

fn budget_tables(
  description: Description,
  budget: Amount,
  average_today: Fraction,
  precision: Precision,
) -> List<Text> {
  prospects = best_plans(description, budget)
  best = prospects.last() else panic("a budget that allows no plan is refused")
  rows: List<List<Text>> = [
    ["Budget", amount_text(budget)],
    ["Cost of plan", amount_text(best.plan.cost)],
    ["Gain", average_text(best.average.minus(average_today), precision), description.unit],
    ["New average", average_text(best.average, precision), description.unit],
  ]

  var tables: List<Text> = [unicode.format_table(rows, [:left, :right])]
  if not best.plan.chosen.is_empty() { tables.push(plan_table(description, best, precision)) }
  tables.push(less_money_table(description, prospects, average_today, precision))
  tables
}

fn plan_table(description: Description, best: Prospect, precision: Precision) -> Text {
  var rows: List<List<Text>> = [["In the plan", "Cost", "Lost without it ({description.unit})"]]
  for at, loss in losses(description, best) {
    upgrade = description.upgrades[best.plan.chosen[at]]
    rows.push([upgrade.name, amount_text(upgrade.known_cost()), average_text(loss, precision)])
  }

  unicode.format_table(rows, [:left, :right, :right])
}

fn less_money_table(
  description: Description,
  prospects: [Prospect],
  average_today: Fraction,
  precision: Precision,
) -> Text {
  var rows: List<List<Text>> = [["Cost", "Gain ({description.unit})", "Best plan"]]
  for prospect in prospects {
    names = prospect.plan.chosen.map(at => "\"{description.upgrades[at].name}\"")
    rows.push([
      amount_text(prospect.plan.cost),
      average_text(prospect.average.minus(average_today), precision),
      if names.is_empty() { "nothing" } else { names.join(", ") },
    ])
  }

  unicode.format_table(rows, [:right, :right, :left])
}
