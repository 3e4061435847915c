// The descriptions and budgets that the command refuses, with their messages and exit codes.
import server/scenarios { CommandResult, run_command, write_file }
import ../main { case_file, with_tool }

test "a wrong required line is a mistake on that line, with or without a budget" with scenarios {
  (lines, message) = each(
    (
      "upgrade Overhaul\n  cost 300\n  required no\n  change Pump: 5000\n",
      `line 4: expected nothing after required, but found "no"`,
    ),
    (
      "upgrade Overhaul\n  required\n  change Pump: 5000\n  required\n",
      "line 5: this upgrade is already required",
    ),
    (
      "required\nupgrade Overhaul\n  cost 300\n  change Pump: 5000\n",
      "line 2: required comes after an upgrade line",
    ),
  )
  text = "item Pump: reservoir -> export: 5000 at 90%, 0 at 10%\n{lines}"
  with_tool(() => {
    expect run_command(each("-", "--budget 500 -"), input: text)
      == CommandResult { exit_code: 1, stderr: "barrels: {message}\n" }
  })
}

test "a comment after an upgrade's name is a mistake, with or without a budget" with scenarios {
  with_tool(() => {
    expect run_command(each("-", "--budget 600 -"), input: case_file("commented-upgrade.platform"))
      == CommandResult {
        exit_code: 1,
        stderr: "barrels: line 6: comments need their own lines, but the upgrade's name has \"#\"\n",
      }
  })
}

test "with a budget, even of 0, an upgrade without a cost is a mistake" with scenarios {
  with_tool(() => {
    expect run_command("--budget {each(0, 1000)} -", input: case_file("some-costs.platform"))
      == CommandResult {
        exit_code: 1,
        stderr: "barrels: the upgrade \"Spare pump\" has no cost, and --budget needs one\n",
      }
  })
}

test "a budget that allows no plan exits with 1 before any warning, and only that run is refused"
    with scenarios {
  most = "9223372036854.775807"
  too_dear = "in all, which is more than the budget"
  (budget, cost, item, message) = each(
    ("0", "0.000001", "Q", "cost 0.000002 {too_dear}"),
    ("999.999999", "500", "Q", "cost 1,000 {too_dear}"),
    (most, most, "Q", "cost 18,446,744,073,709.551614 {too_dear}"),
    (most, "0", "P", "\"A\" and \"B\" are alternatives, so no plan can have both"),
  )
  text = "item P: reservoir -> export: 5\nitem Q: reservoir -> nowhere: 5\n"
    + "upgrade A\nrequired\ncost {cost}\nchange P: 6\n"
    + "upgrade B\nrequired\ncost {cost}\nchange {item}: 7\n"
  with_tool(() => {
    expect run_command("--budget {budget} -", input: text)
      == CommandResult { exit_code: 1, stderr: "barrels: the required upgrades {message}\n" }
    ran = run_command("-", input: text)
    expect ran.exit_code == 0 and ran == run_command("-", input: text.replace("required\n", ""))
  })
}

test "a budget just short of the required upgrades is refused with their total" with scenarios {
  with_tool(() => {
    expect run_command("--budget 124 -", input: case_file("required-too-dear.platform"))
      == CommandResult {
        exit_code: 1,
        stderr: "barrels: the required upgrades cost 125 in all, which is more than the budget\n",
      }
  })
}

test "of several reasons to refuse a budget, the one that NOTES.md puts first is given"
    with scenarios {
  rivals = "upgrade Derate\nrequired\ncost 50\nchange Riser: 7000\n"
    + "upgrade Reline\nrequired\ncost 75\nchange Riser: 8500\n"
  (unpriced, empty) = ("upgrade Workover\nchange Well: 9000\n", "upgrade Paint\n")
  spares = "upgrade Spare\ncost 10\nadd Riser B: deck -> export: 1000\n"
    + "upgrade Bigger spare\ncost 10\nchange Riser B: 2000\n"
  no_cost = `the upgrade "Workover" has no cost, and --budget needs one`
  no_lines = `the upgrade "Paint" has no add or change lines`
  (upgrades, message) = each(
    (
      "{rivals}",
      `the required upgrades "Derate" and "Reline" are alternatives, so no plan can have both`,
    ),
    ("{rivals}{unpriced}", no_cost),
    ("{rivals}{empty}", no_lines),
    ("{unpriced}{empty}", no_cost),
    ("{empty}{unpriced}", no_lines),
    ("{spares}", `line 8: there's no item named "Riser B"`),
    ("{unpriced}{empty}{spares}", `line 11: there's no item named "Riser B"`),
  )
  text = "item Well: reservoir -> deck: 8000\nitem Riser: deck -> export: 9000\n{upgrades}"
  with_tool(() => {
    expect run_command("--budget {each(10, 100)} -", input: text)
      == CommandResult { exit_code: 1, stderr: "barrels: {message}\n" }
  })
}

test "a bad budget exits with 2, whatever the description has" with scenarios {
  budget = each("-1", "0.0000001", "9223372036854.775808", "1,000", "lots")
  with_tool(() => {
    write_file("wrong", "item Pump: reservoir -> export: 5000 at 90%\n")
    expect run_command("--budget {budget} {each("small", "wrong")}") == CommandResult {
      exit_code: 2,
      stderr: "barrels: expected a budget from 0 to 9223372036854.775807, with up to 6 decimal "
        + "places, but found \"{budget}\"\n",
    }

    expect run_command("small --budget").exit_code == 2
  })
}

test "a mistake in the description exits with 1, and prints no figures" with scenarios {
  with_tool(() => {
    expect run_command("-", input: "\nitem P: reservoir -> export: 5 at 90%") == CommandResult {
      exit_code: 1,
      stderr: "barrels: line 2: the chances add up to 90%, and not to 100%\n",
    }

    expect run_command("-", input: "")
      == CommandResult { exit_code: 1, stderr: "barrels: there are no items\n" }
    write_file("binary", [u8(0xff)])
    expect run_command("binary")
      == CommandResult { exit_code: 1, stderr: "barrels: the description isn't UTF-8 text\n" }
  })
}

test "an item can't be named as the tie's row is" with scenarios {
  text = "item B: a -> export: 10\nitem (no single item): reservoir -> a: 10 at 50%, 5 at 50%\n"
  with_tool(() => {
    expect run_command("-", input: text) == CommandResult {
      exit_code: 1,
      stderr: "barrels: line 2: an item can't be named \"(no single item)\", which stands for a tie\n",
    }
  })
}
