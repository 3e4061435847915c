// The tables that --budget adds, and what costs and required lines do without it.
import server/scenarios { CommandResult, run_command }
import ../main { case_file, sections_of, with_tool }
import ../model_report
import ../offers { Funds, Tender, tenths }

test "a plan joins upgrades at the new junctions that they share, though each alone is cut off"
    with scenarios {
  warnings = [
    `"Offer #1", nothing leads from the reservoir to "Spool"`,
    `"Offer #1", nothing leads from the reservoir to "Flowline"`,
    `"East well", nothing leads from "East" to the export line`,
    `"West well", nothing leads from "Jumper" to the export line`,
    `"West well", nothing leads from "West" to the export line`,
    `"Offer #2", nothing leads from the reservoir to "Flowline"`,
  ]
  with_tool(() => {
    expect run_command("--budget 125 -", input: case_file("shared-template.platform"))
      == CommandResult {
        stdout: case_file("shared-template.report"),
        stderr: warnings.map(text => "barrels: warning: in the upgrade {text}\n").join(""),
      }
  })
}

test "costs alone change nothing in the report" with scenarios {
  with_tool(() => {
    expect run_command("-", input: case_file("some-costs.platform"))
      == CommandResult { stdout: case_file("some-costs.report") }
  })
}

test "a required line changes nothing without a budget, and needs a cost with one" with scenarios {
  text = case_file("required-no-costs.platform")
  with_tool(() => {
    expect run_command("-", input: text)
      == CommandResult { stdout: case_file("required-no-costs.report") }
    expect run_command("--budget 9 -", input: text.replace("Spare pump", "Spare pump\ncost 1"))
      == CommandResult {
        exit_code: 1,
        stderr: "barrels: the upgrade \"Recertify pump B\" has no cost, and --budget needs one\n",
      }
  })
}

test "a budget gets today's report and then the best plan" with scenarios {
  (name, arguments) = each(
    ("pumps-budget", "--budget 1000 -"),  // gains that don't add up
    ("satellite", "--budget 70 -"),  // a well and a flowline that are worthless apart
    ("tied-plans", "--budget 0.3 --exact -"),  // the rules for ties, and costs in tenths
    ("nothing-gains", "--budget 100 -"),  // the empty plan is the best
    ("required-pump", "--budget 1000 -"),  // required work leaves too little for the best upgrade
    ("required-loss", "--budget 600 -"),  // required work that lowers production
    ("required-flowline", "--exact --budget 20 -"),  // required work that needs other upgrades
  )
  with_tool(() => {
    ran = run_command(arguments, input: case_file("{name}.platform"))
    expect ran.exit_code == 0 and ran.stdout == case_file("{name}.report")
  })
}

test "a drawn budget adds the model's tables to today's report, or is refused if it has no plan" (
  drawn: Tender,
  funds: Funds,
) with scenarios {
  with_tool(() => {
    for is_exact in [false, true] {
      arguments = if is_exact { "--exact -" } else { "-" }
      today = run_command(arguments, input: drawn.text().replace("required\n", ""))
      expect run_command(arguments, input: drawn.text()) == today
      for tender in drawn.with_and_without_required() {
        ran = run_command("--budget {tenths(funds)} {arguments}", input: tender.text())
        if model_report.best_by_budget(tender, funds).is_empty() {
          expect ran.exit_code == 1 and ran.stdout == ""
          expect ran.stderr.starts_with("barrels: the required upgrades ")
          continue
        }

        expect ran.exit_code == 0 and ran.stdout.starts_with("{today.stdout}\n")
        expect sections_of(ran.stdout[today.stdout.size + 1..])
          == model_report.budget_sections(tender, funds, is_exact)
      }
    }
  })
}

test "a description with no upgrades gets the empty plan" with scenarios {
  text = "item P: reservoir -> export: 5"
  with_tool(() => {
    expect run_command("--budget 1.2345678e3 -", input: text) == CommandResult {
      stdout: run_command("-", input: text).stdout + """

        Budget        1,234.5678
        Cost of plan           0
        Gain                0.00  bbl/d
        New average         5.00  bbl/d

        Cost  Gain (bbl/d)  Best plan
           0          0.00  nothing

        """,
    }
  })
}

test "--groups still counts today's platform with a budget" with scenarios {
  with_tool(() => {
    expect run_command("--groups --budget 1000 -", input: case_file("pumps-budget.platform"))
      == CommandResult {
        stdout: case_file("pumps-budget.report"),
        stderr: "Groups calculated: 8.\n",
      }
  })
}
