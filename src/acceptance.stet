// Decides whether a description that has been read can be answered, with the budget if there's one.
// No later code refuses a run.
import ./budget { Budget, NoPlan, are_costs_of }
import ./description { Description }
import ./figures { amount_text }
import ./platform { Amount, Upgrade }

// What's said in place of the report.
pub data Refusal { message: Text }

// Returns the accepted budget, or none if no amount was given.
pub fn accept(described: Description, amount: Amount?) -> Budget? fails Refusal {
  claim if succeeds and amount is some(given) {
    result is some(budget) and budget.amount == given and identical(budget.described, described)
  }

  // These checks share a loop so that the first upgrade to fail either is the one that's named.
  var costs = List<Amount>()
  for upgrade in described.upgrades {
    if upgrade.additions.is_empty() and upgrade.changes.is_empty() {
      fail lacking(upgrade, "add or change lines")
    }

    if amount is not none {
      costs.push(upgrade.cost else fail lacking(upgrade, "cost, and --budget needs one"))
    }
  }

  Budget.new(described, costs, try amount) catch reason { fail no_plan(reason, described.upgrades) }
}

fn lacking(upgrade: Upgrade, what: Str) -> Refusal {
  Refusal { message: "the upgrade \"{upgrade.name}\" has no {what}" }
}

fn no_plan(reason: NoPlan, upgrades: [Upgrade]) -> Refusal {
  message = match reason {
    :alternatives(earlier, later) => {
      names = "\"{upgrades[earlier].name}\" and \"{upgrades[later].name}\""
      "the required upgrades {names} are alternatives, so no plan can have both"
    }
    :too_dear(total) =>
      "the required upgrades cost {amount_text(total)} in all, which is more than the budget"
  }

  Refusal { message }
}
