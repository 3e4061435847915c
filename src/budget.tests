import ./model_report
import ./offers { Funds, Tender }

// A platform whose one well has a wide line to the export.
fn with_one_well(upgrades: [Str]) -> Description {
  description.parse(
    "item Well: reservoir -> deck: 5\nitem Line: deck -> export: 9\n"
      + upgrades.map(lines => "upgrade {lines}\n").join("")
  )
}

fn budget_for(described: Description, amount: Amount) -> Budget {
  Budget.new(described, described.upgrades.filter_map(upgrade => upgrade.cost), amount)
}

// Each best plan's upgrades.
fn best_for(budget: Amount, upgrades: [Str]) -> List<Text> {
  described = with_one_well(upgrades)
  best_plans(budget_for(described, budget))
    .map(best => best.plan.chosen.map(at => described.upgrades[at].name).join(""))
}

// An upgrade that adds a well of its own. Its cost is in millionths.
fn well(name: Str, cost: Int, capacity: Int) -> Text {
  "{name}\ncost {cost}e-6\nadd {name}: reservoir -> deck: {capacity}"
}

test "a plan may cost all of the budget, and no more" {
  upgrades = [well("A", 2, 1), well("B", 3, 2)]
  expect best_for(4, upgrades) == ["", "A", "B"]
  expect best_for(5, upgrades) == ["", "A", "B", "AB"]
}

test "costs that add up to more than any budget can hold are just too much" {
  most = Int.max_value()
  expect best_for(most, [well("A", most, 1), well("B", most, 2), well("C", 0, 1)]) == ["C", "BC"]
}

test "two upgrades that are worthless apart are bought together" {
  expect best_for(9, [
    "A\ncost 1e-6\nadd Satellite: reservoir -> template: 1",
    "B\ncost 1e-6\nadd Flowline: template -> deck: 1",
  ]) == ["", "AB"]
}

test "an upgrade that gains nothing or loses isn't taken, even for free" {
  expect best_for(9, ["A\ncost 0\nchange Line: 20", "B\ncost 0\nchange Well: 4"]) == [""]
}

test "ties go to the lower cost, then to fewer upgrades, then to the earliest written" {
  expect best_for(9, [well("A", 3, 4), well("B", 1, 2), well("C", 1, 2)]) == ["", "B", "BC"]
  expect best_for(9, [well("A", 1, 2), well("B", 1, 2), well("C", 2, 4)]) == ["", "A", "C"]
  expect best_for(4, [well("A", 1, 1), well("B", 2, 2), well("C", 2, 2), well("D", 3, 3)])
    == ["", "A", "B", "D", "AD"]
}

test "a hundred upgrades take little time if money or alternatives allow few plans" {
  wells = List.filled_by(100, n => well("{n}", 10, 1))
  expect best_for(19, wells) == ["", "0"]
  workovers = List.filled_by(100, n => "{n}\ncost 0\nchange Well: {n}")
  expect best_for(0, workovers) == ["9"]
}

fn required(upgrade: Str) -> Text { "{upgrade}\nrequired" }

test "the required upgrades may cost all of the budget, and no more" {
  described = with_one_well([required(well("A", 2, 1)), well("B", 1, 1), required(well("C", 3, 1))])
  expect budget_for(described, 5).required == Plan { chosen: [0, 2], cost: 5 }
  expect budget_for(described, 4) fails :too_dear(5)
}

test "required upgrades that are alternatives allow no plan, whatever the budget" {
  line = each("change Well: 6", "add Spare: deck -> export: 1")
  described = with_one_well([
    "A\ncost 1\n{line}",
    required("B\ncost 1\n{line}"),
    required(well("C", 1, 1)),
    required("D\ncost 1\n{line}"),
  ])
  expect budget_for(described, each(0, Int.max_value())) fails :alternatives(1, 3)
}

test "a required upgrade is in every plan, in its written place, even if it loses" {
  derate = required("B\ncost 2e-6\nchange Well: 1")
  expect best_for(2, [well("A", 1, 1), derate, well("C", 1, 2)]) == ["B"]
  expect best_for(4, [well("A", 1, 1), derate, well("C", 1, 2)]) == ["B", "BC", "ABC"]
}

test "the first plan has the free upgrades that help the required ones" {
  expect best_for(9, [
    "A\ncost 0\nadd Satellite: reservoir -> template: 1",
    "B\ncost 0\nchange Line: 20",
    required("C\ncost 3e-6\nadd Flowline: template -> deck: 1"),
  ]) == ["AC"]
}

test "an alternative to a required upgrade is never taken, however good it is" {
  (better, ordered) = ("A\ncost 0\nchange Well: 9", required("B\ncost 1e-6\nchange Well: 4"))
  expect best_for(9, each([better, ordered], [ordered, better])) == ["B"]
}

test "ties go to the earliest written, wherever the required upgrade is" {
  upgrades = [well("A", 1, 1), required(well("B", 1, 0)), well("C", 1, 1)]
  expect best_for(2, upgrades) == ["B", "AB"]
}

test "a hundred upgrades take little time if the required ones leave few plans" {
  wells = List.filled_by(100, n => well("{n}", 1, 1))
  all = List.filled_by(100, n => "{n}").join("")
  ordered = wells.map(one => required(one))
  expect best_for(100, ordered) == [all]
  expect best_for(101, wells + [required(well("Z", 100, 1))]) == ["Z", "0Z"]
  workovers = List.filled_by(100, n => "{n}\ncost 0\nchange Well: {n}")
  expect best_for(0, workovers + [required("Z\ncost 0\nchange Well: 1")]) == ["Z"]
}

type BatchSize = Int where 1 <= it <= 70

test "the best plans are the model's, however they fall into batches" (
  drawn: Tender,
  funds: Funds,
  batch_size: BatchSize,
) {
  for tender in drawn.with_and_without_required() {
    (described, budget) = (description.parse(tender.text()), funds * 100_000)
    expected = model_report.best_by_budget(tender, funds)
      .map(best => Plan { chosen: best.chosen, cost: best.cost * 100_000 })
    if expected.is_empty() {
      expect budget_for(described, budget) fails :alternatives(_, _) | :too_dear(_)
    } else {
      expect best_plans(budget_for(described, budget), batch_size).map(best => best.plan)
        == expected
    }
  }
}
