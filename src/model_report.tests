// The report that README.md and NOTES.md ask for, from trying every combination and every cut. It
// calls nothing of the program's. Its lines have one space between their words.
import big { Integer }
import ./drafts { Draft, Proposal }
import ./equipment { Equipment, chance_places }
import ./model { Pipe }
import ./offers { Tender, offer_name, tenths }

// Every chance is a count of 10^-63, which is exact for up to nine items.
const most_items = 9
const weight_places = chance_places * most_items

fn ten_to(power: Int) -> Integer { Integer.from_int(10).pow(power) }

data Case { pipes: List<Pipe>, weight: Integer, flow: Int = 0 }

// The combinations that can occur.
fn cases_of(items: [Equipment]) -> List<Case> {
  var all: List<Case> = [
    Case { pipes: [], weight: ten_to(chance_places * (most_items - items.size)) },
  ]
  for item in items {
    possible = item.modes.filter(mode => mode.chance > 0)
    all = all.flat_map(so_far => possible.map(mode => Case {
      pipes: so_far.pipes + [Pipe { from: item.from, to: item.to, capacity: mode.rate }],
      weight: so_far.weight.mul_int(mode.chance),
    }))
  }

  all.map(case => Case { ..case, flow: model.max_flow(case.pipes) })
}

fn weighted_sum(cases: [Case], amount: fn(Case) -> Int) -> Integer {
  var sum = Integer.from_int(0)
  for case in cases { sum = sum.add(case.weight.mul_int(amount(case))) }
  sum
}

fn chance(cases: [Case], holds: fn(Case) -> Bool) -> Integer {
  weighted_sum(cases, case => Int(holds(case)))
}

// Writes a count of 10^-places, with all of those places.
fn fixed(count: Integer, places: Int) -> Text {
  digits = count.abs().decimal().pad_start(places + 1, '0')
  point = digits.size - places
  var text = if count.negative { "-" } else { "" }
  for at in 0..point {
    if at > 0 and (point - at) % 3 == 0 { text.add(",") }
    text.add(digits[at..at + 1])
  }

  "{text}.{digits[point..]}"
}

fn in_full(count: Integer, places: Int) -> Text {
  var text = fixed(count, places)
  while text.ends_with("0") { _ = text.pop() }
  text.trim_suffix(".")
}

// Adds a half to the size, and drops the digits that aren't shown.
fn rounded(count: Integer, places: Int, shown: Int) -> Text {
  dropped = places - shown
  digits = count.abs().add(ten_to(dropped - 1).mul_int(5)).decimal().pad_start(places + 1, '0')
  size = Integer.parse_decimal(digits[..digits.size - dropped]) else panic("they're digits")
  fixed(if count.negative { size.neg() } else { size }, shown)
}

fn level(flow: Int) -> Text { in_full(Integer.from_int(flow), 6) }

fn percent(weight: Integer, is_exact: Bool) -> Text {
  if is_exact { return "{in_full(weight, weight_places - 2)}%" }
  text = rounded(weight, weight_places - 2, 4)
  if text == "0.0000" and not weight.is_zero() { return "<0.0001%" }
  if text == "100.0000" and weight != ten_to(weight_places) { return ">99.9999%" }
  "{text}%"
}

fn rate(amount: Integer, is_exact: Bool) -> Text {
  if is_exact { return in_full(amount, weight_places + 6) }
  text = rounded(amount, weight_places + 6, 2)
  if text != "0.00" or amount.is_zero() { return text }
  if amount.negative { ">-0.01" } else { "<0.01" }
}

// The positions of these amounts, with the largest first and equal ones in their own order.
fn largest_first(amounts: [Integer]) -> List<Int> {
  var positions = List.filled_by(amounts.size, at => at)
  positions.sort_by(at => (count_above(amounts, amounts[at]), at))
  positions
}

fn count_above(amounts: [Integer], amount: Integer) -> Int {
  amounts.count(other => other.compare(amount) > 0)
}

// What flows with every item at its best.
fn full_production(items: [Equipment]) -> Int {
  model.max_flow(items.map(item => Pipe {
    from: item.from,
    to: item.to,
    capacity: item.modes.filter(mode => mode.chance > 0).map(mode => mode.rate).max() else 0,
  }))
}

fn summary(cases: [Case], full: Int, is_exact: Bool) -> List<Text> {
  [
    "Full production {level(full)} bbl/d",
    "Average production {rate(weighted_sum(cases, case => case.flow), is_exact)} bbl/d",
    "Average loss {rate(weighted_sum(cases, case => full - case.flow), is_exact)} bbl/d",
  ]
}

fn level_table(cases: [Case], is_exact: Bool) -> List<Text> {
  var lines: List<Text> = ["Level (bbl/d) Chance This or more"]
  for flow in reverse Set.of(cases.map(case => case.flow)).keys().sorted() {
    just_this = percent(chance(cases, case => case.flow == flow), is_exact)
    or_more = percent(chance(cases, case => case.flow >= flow), is_exact)
    lines.push("{level(flow)} {just_this} {or_more}")
  }

  lines
}

fn bottleneck_table(items: [Equipment], cases: [Case], full: Int, is_exact: Bool) -> List<Text> {
  // The cases to blame on each item, and then those to blame on none.
  var blamed = List.filled(items.size + 1, List<Case>())
  for case in cases {
    culprits =
      List.filled_by(items.size, at => at).filter(at => model.is_bottleneck(case.pipes, at))
    for at in culprits { blamed[at].push(case) }
    if culprits.is_empty() { blamed[items.size].push(case) }
  }

  names = items.map(item => item.name) + ["(no single item)"]
  chances = blamed.map(its_cases => chance(its_cases, _ => true))
  var lines: List<Text> = ["Bottleneck Chance And below full"]
  for at in largest_first(chances[..items.size]) + [items.size] {
    if blamed[at].is_empty() { continue }
    below_full = chance(blamed[at], case => case.flow != full)
    lines.push("{names[at]} {percent(chances[at], is_exact)} {percent(below_full, is_exact)}")
  }

  lines
}

fn upgrade_table(proposals: [Proposal], today: [Case], is_exact: Bool) -> List<Text> {
  averages = proposals.map(one => weighted_sum(cases_of(one.items), case => case.flow))
  gains = averages.map(average => average.sub(weighted_sum(today, case => case.flow)))
  var lines: List<Text> = ["Rank Upgrade Gain (bbl/d) New average"]
  for at in largest_first(gains) {
    rank = 1 + count_above(gains, gains[at])
    figures = "{rate(gains[at], is_exact)} {rate(averages[at], is_exact)}"
    lines.push("{rank} {proposals[at].name} {figures}")
  }

  lines
}

pub fn combination_count(draft: Draft) -> Int { cases_of(draft.today()).size }

// The sections after the line of counts.
pub fn sections(draft: Draft, is_exact: Bool) -> List<List<Text>> {
  items = draft.today()
  (cases, full) = (cases_of(items), full_production(items))
  var all: List<List<Text>> = [
    summary(cases, full, is_exact),
    level_table(cases, is_exact),
    bottleneck_table(items, cases, full, is_exact),
  ]

  if not draft.edits.is_empty() { all.push(upgrade_table(draft.proposals(), cases, is_exact)) }
  all
}

// A set of upgrades that has the required ones and no two alternatives. Its cost is in tenths.
pub data Candidate { chosen: List<Size>, cost: Int, average: Integer }

fn average_after(tender: Tender, chosen: [Size]) -> Integer {
  weighted_sum(cases_of(tender.items_after(chosen)), case => case.flow)
}

// Narrows the field by one rule at a time.
fn best_for(all: [Candidate], funds: Int) -> Candidate {
  var field = all.filter(one => one.cost <= funds)
  field = field.filter(one => field.all(other => other.average.compare(one.average) <= 0))
  field = field.filter(one => field.all(other => other.cost >= one.cost))
  field = field.filter(one => field.all(other => other.chosen.size >= one.chosen.size))
  for position in field.flat_map(one => one.chosen).sorted() {
    if field.any(one => one.chosen.has(position)) { field.retain(one => one.chosen.has(position)) }
  }

  [winner] = field else panic("the rules leave no tie")
  winner
}

// Tries every set of upgrades at every budget up to this one. It's empty if there's no plan.
pub fn best_by_budget(tender: Tender, funds: Int) -> List<Candidate> {
  var sets = tender.every_set().filter(chosen => not tender.has_alternatives(chosen))
  for at, offer in tender.offers {
    if offer.is_required { sets.retain(chosen => chosen.has(at)) }
  }

  all = sets.map(chosen => {
    cost = chosen.sum(at => Int(tender.offers[at].cost))
    Candidate { chosen, cost, average: average_after(tender, chosen) }
  })

  budgets = List.filled_by(funds + 1, less => less).filter(less => all.any(one => one.cost <= less))
  var winners = budgets.map(less => best_for(all, less))
  winners.dedup()
  winners
}

// The sections that a budget adds.
pub fn budget_sections(tender: Tender, funds: Int, is_exact: Bool) -> List<List<Text>> {
  (winners, today) = (best_by_budget(tender, funds), average_after(tender, []))
  best = winners[winners.size - 1]
  totals: List<Text> = [
    "Budget {tenths(funds)}",
    "Cost of plan {tenths(best.cost)}",
    "Gain {rate(best.average.sub(today), is_exact)} bbl/d",
    "New average {rate(best.average, is_exact)} bbl/d",
  ]

  var in_plan: List<Text> = ["In the plan Cost Lost without it (bbl/d)"]
  for left_out in best.chosen {
    lost = best.average.sub(average_after(tender, best.chosen.filter(at => at != left_out)))
    cost = tenths(tender.offers[left_out].cost)
    in_plan.push("{offer_name(left_out)} {cost} {rate(lost, is_exact)}")
  }

  var for_less: List<Text> = ["Cost Gain (bbl/d) Best plan"]
  for winner in winners {
    names = winner.chosen.map(at => "\"{offer_name(at)}\"").join(", ")
    gain = rate(winner.average.sub(today), is_exact)
    for_less.push("{tenths(winner.cost)} {gain} {if names == "" { "nothing" } else { names }}")
  }

  if best.chosen.is_empty() { [totals, for_less] } else { [totals, in_plan, for_less] }
}

// No route needs more steps than there are items.
fn has_route(items: [Equipment], from: Size, to: Size) -> Bool {
  var reached: List<Size> = [from]
  for _ in items {
    for item in items {
      if reached.has(item.from) { reached.push_unique(item.to) }
    }
  }

  reached.has(to)
}

fn warning(items: [Equipment], item: Equipment) -> Text? {
  if item.from == 1 {
    return "\"{item.name}\" points backward, out of the export line"
  }

  if item.to == 0 { return "\"{item.name}\" points backward, into the reservoir" }
  if not has_route(items, 0, item.from) {
    return "nothing leads from the reservoir to \"{item.name}\""
  }

  if has_route(items, item.to, 1) { return none }
  "nothing leads from \"{item.name}\" to the export line"
}

pub fn warnings(draft: Draft) -> List<Text> {
  today = draft.today()
  today.filter_map(item => warning(today, item)) + draft.proposals().flat_map(proposal => {
    proposal.items[today.size..]
      .filter_map(item => warning(proposal.items, item))
      .map(text => "in the upgrade \"{proposal.name}\", {text}")
  })
}

// The added items that have no route, though every upgrade's items are in place.
pub fn stranded_warnings(tender: Tender) -> List<Text> {
  all = tender.items_after(List.filled_by(tender.offers.size, at => Size(at)))
  var found = List<Text>()
  for at, _ in tender.offers {
    for item in tender.items_after([at])[tender.today.size..] {
      is_fed = has_route(all, 0, item.from)
      if item.from == 1 or item.to == 0 or (is_fed and has_route(all, item.to, 1)) { continue }
      end = if is_fed { "the export line" } else { "the reservoir" }
      found.push(
        "in the upgrade \"{offer_name(at)}\", \"{item.name}\" is cut off from {end} in every plan"
      )
    }
  }

  found
}
