import ./offers { Funds, Tender }

// Each best plan's upgrades, for a platform whose one well has a wide line to the export.
fn best_for(budget: Amount, upgrades: [Str]) -> List<Text> {
  described = description.parse(
    "item Well: reservoir -> deck: 5\nitem Line: deck -> export: 9\n"
      + upgrades.map(lines => "upgrade {lines}\n").join("")
  )
  best_plans(described, budget)
    .map(best => best.plan.chosen.map(at => described.upgrades[at].name).join(""))
}

// An upgrade that adds a well of its own. Its cost is in millionths.
fn well(name: Str, cost: Int, capacity: Int) -> Text {
  "{name}\ncost {cost}e-6\nadd {name}: reservoir -> deck: {capacity}"
}

test "a plan may cost all of the budget, and no more" {
  upgrades = [well("A", 2, 1), well("B", 3, 2)]
  expect best_for(4, upgrades) == ["", "A", "B"]
  expect best_for(5, upgrades) == ["", "A", "B", "AB"]
}

test "costs that add up to more than any budget can hold are just too much" {
  most = Int.max_value()
  expect best_for(most, [well("A", most, 1), well("B", most, 2), well("C", 0, 1)]) == ["C", "BC"]
}

test "two upgrades that are worthless apart are bought together" {
  expect best_for(9, [
    "A\ncost 1e-6\nadd Satellite: reservoir -> template: 1",
    "B\ncost 1e-6\nadd Flowline: template -> deck: 1",
  ]) == ["", "AB"]
}

test "an upgrade that gains nothing or loses isn't taken, even for free" {
  expect best_for(9, ["A\ncost 0\nchange Line: 20", "B\ncost 0\nchange Well: 4"]) == [""]
}

test "ties go to the lower cost, then to fewer upgrades, then to the earliest written" {
  expect best_for(9, [well("A", 3, 4), well("B", 1, 2), well("C", 1, 2)]) == ["", "B", "BC"]
  expect best_for(9, [well("A", 1, 2), well("B", 1, 2), well("C", 2, 4)]) == ["", "A", "C"]
  expect best_for(4, [well("A", 1, 1), well("B", 2, 2), well("C", 2, 2), well("D", 3, 3)])
    == ["", "A", "B", "D", "AD"]
}

test "a hundred upgrades take little time if money or alternatives allow few plans" {
  wells = List.filled_by(100, n => well("{n}", 10, 1))
  expect best_for(19, wells) == ["", "0"]
  workovers = List.filled_by(100, n => "{n}\ncost 0\nchange Well: {n}")
  expect best_for(0, workovers) == ["9"]
}

// A set of upgrades, assessed as one upgrade with all of their lines. Its cost is in tenths.
data Candidate { chosen: List<Size>, cost: Int, average: Fraction }

fn candidates(tender: Tender) -> List<Candidate> {
  tender.every_set().filter(chosen => not tender.has_alternatives(chosen)).map(chosen => {
    as_one = description.parse(tender.text_as_one(chosen))
    after = as_one.upgrades.first()?.platform else as_one.platform
    cost = chosen.sum(at => Int(tender.offers[at].cost))
    Candidate { chosen, cost, average: Distribution.of(after).average_throughput() }
  })
}

// The ticket's rule, which narrows the field one step at a time.
fn model_best(all: [Candidate], funds: Int) -> Candidate {
  var field = all.filter(one => one.cost <= funds)
  field = field.filter(one => field.all(other => other.average.compare(one.average) <= 0))
  field = field.filter(one => field.all(other => other.cost >= one.cost))
  field = field.filter(one => field.all(other => other.chosen.size >= one.chosen.size))
  for position in 0..6 {
    if field.any(one => one.chosen.has(position)) { field.retain(one => one.chosen.has(position)) }
  }

  [winner] = field else panic("the rule leaves no tie")
  winner
}

type BatchSize = Int where 1 <= it <= 70

test "the best plans are those that trying every set at every budget gives" (
  tender: Tender,
  funds: Funds,
  batch_size: BatchSize,
) {
  all = candidates(tender)
  var expected = List.filled_by(funds + 1, less => model_best(all, less))
  expected.dedup()
  found = best_plans(description.parse(tender.text()), funds * 100_000, batch_size)
  expect found == expected.map(one => Prospect {
    plan: Plan { chosen: one.chosen, cost: one.cost * 100_000 },
    average: one.average,
  })
}
