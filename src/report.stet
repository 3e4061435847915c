// Lays out the results for a terminal.
import big { Integer }
import unicode
import ./bottlenecks { usual_bottlenecks }
import ./budget { Budget, Prospect, best_plans, losses }
import ./description { Description }
import ./distribution { Distribution, Level }
import ./figures { Precision, amount_text, average_text, chance_text, level_text }
import ./fraction { Fraction }
import ./platform { Platform, tie_name }
import ./upgrades { Assessment }

// The count of the present platform's groups describes the method, so it's no part of the text.
pub data Report { text: Text, group_count: Int }

pub fn report(description: Description, precision: Precision, budget: Budget? = none) -> Report {
  today = Distribution.of(description.platform)
  var sections: List<Text> = [
    summary(today, description.unit, precision),
    level_table(today.levels(), description.unit, precision),
    bottleneck_table(today, precision),
  ]

  if not description.upgrades.is_empty() {
    ranked = upgrades.rank(description, today)
    sections.push(upgrade_table(ranked, description.unit, precision))
  }

  if budget is some(accepted) {
    sections += budget_tables(accepted, today.average_throughput(), precision)
  }

  Report { text: sections.join("\n"), group_count: today.group_count }
}

fn summary(today: Distribution, unit: Str, precision: Precision) -> Text {
  rows: List<List<Text>> = [
    ["Full production", level_text(today.full_production()), unit],
    ["Average production", average_text(today.average_throughput(), precision), unit],
    ["Average loss", average_text(today.average_loss(), precision), unit],
  ]

  combinations = combination_count(today.platform).decimal().with_commas()
  "Combinations: {combinations}.\n\n" + unicode.format_table(rows, [:left, :right])
}

fn combination_count(platform: Platform) -> Integer {
  var count = Integer.from_int(1)
  for item in platform.items { count = count.mul_int(item.states.size) }
  count
}

fn level_table(levels: [Level], unit: Str, precision: Precision) -> Text {
  var rows: List<List<Text>> = [["Level ({unit})", "Chance", "This or more"]]
  for level in levels {
    rows.push([
      level_text(level.throughput),
      chance_text(level.chance, precision),
      chance_text(level.chance_of_at_least, precision),
    ])
  }

  unicode.format_table(rows, [:right, :right, :right])
}

fn bottleneck_table(today: Distribution, precision: Precision) -> Text {
  var rows: List<List<Text>> = [["Bottleneck", "Chance", "And below full"]]
  for bottleneck in usual_bottlenecks(today) {
    rows.push([
      if bottleneck.item is some(at) { today.platform.items[at].name } else { tie_name },
      chance_text(bottleneck.chance, precision),
      chance_text(bottleneck.chance_below_full, precision),
    ])
  }

  unicode.format_table(rows, [:left, :right, :right])
}

fn upgrade_table(ranked: [Assessment], unit: Str, precision: Precision) -> Text {
  var rows: List<List<Text>> = [["Rank", "Upgrade", "Gain ({unit})", "New average"]]
  for upgrade in ranked {
    rows.push([
      "{upgrade.rank}",
      upgrade.name,
      average_text(upgrade.gain, precision),
      average_text(upgrade.average, precision),
    ])
  }

  unicode.format_table(rows, [:right, :left, :right, :right])
}

fn budget_tables(budget: Budget, average_today: Fraction, precision: Precision) -> List<Text> {
  description = budget.described
  prospects = best_plans(budget)
  best = prospects[prospects.size - 1]
  rows: List<List<Text>> = [
    ["Budget", amount_text(budget.amount)],
    ["Cost of plan", amount_text(best.plan.cost)],
    ["Gain", average_text(best.average.minus(average_today), precision), description.unit],
    ["New average", average_text(best.average, precision), description.unit],
  ]

  var tables: List<Text> = [unicode.format_table(rows, [:left, :right])]
  if not best.plan.chosen.is_empty() { tables.push(plan_table(budget, best, precision)) }
  tables.push(less_money_table(description, prospects, average_today, precision))
  tables
}

fn plan_table(budget: Budget, best: Prospect, precision: Precision) -> Text {
  description = budget.described
  var rows: List<List<Text>> = [["In the plan", "Cost", "Lost without it ({description.unit})"]]
  for at, loss in losses(description, best) {
    position = best.plan.chosen[at]
    cost = amount_text(budget.costs[position])
    rows.push([description.upgrades[position].name, cost, average_text(loss, precision)])
  }

  unicode.format_table(rows, [:left, :right, :right])
}

fn less_money_table(
  description: Description,
  prospects: [Prospect],
  average_today: Fraction,
  precision: Precision,
) -> Text {
  var rows: List<List<Text>> = [["Cost", "Gain ({description.unit})", "Best plan"]]
  for prospect in prospects {
    names = prospect.plan.chosen.map(at => "\"{description.upgrades[at].name}\"")
    rows.push([
      amount_text(prospect.plan.cost),
      average_text(prospect.average.minus(average_today), precision),
      if names.is_empty() { "nothing" } else { names.join(", ") },
    ])
  }

  unicode.format_table(rows, [:right, :right, :left])
}
