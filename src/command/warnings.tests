// The warnings that the command gives, and that it still prints the report.
import server/scenarios { CommandResult, run_command }
import ../main { case_file, with_tool }
import ../model_report
import ../offers { Funds, Tender, tenths }

test "a drawn budget keeps today's warnings, and adds one for each item that no plan connects" (
  drawn: Tender,
  funds: Funds,
) with scenarios {
  text = drawn.text().replace("required\n", "")
  stranded = model_report.stranded_warnings(drawn).map(warning => "barrels: warning: {warning}\n")
  with_tool(() => {
    printed = run_command("--budget {tenths(funds)} -", input: text).stderr
    expect printed.cut_text("barrels: warning: between upgrades, ").0
      == run_command("-", input: text).stderr + stranded.join("")
  })
}

test "an item that's cut off gets a warning, and the report is still printed" with scenarios {
  with_tool(() => {
    ran = run_command("-", input: "item P: reservoir -> exprot: 5")
    expect ran.stderr == "barrels: warning: nothing leads from \"P\" to the export line\n"
    expect ran.exit_code == 0
      and ran.stdout.starts_with("Combinations: 1.\n\nFull production        0  bbl/d\n")
  })
}

test "a backward pump gets a warning, and is still worked out as it's written" with scenarios {
  with_tool(() => {
    expect run_command("-", input: case_file("backward-pump.platform")) == CommandResult {
      stdout: case_file("backward-pump.report"),
      stderr: "barrels: warning: \"Pump B\" points backward, out of the export line\n",
    }
  })
}

test "a slipped capital gets a warning, and the junctions stay apart" with scenarios {
  with_tool(() => {
    expect run_command("-", input: case_file("slipped-capital.platform")) == CommandResult {
      stdout: case_file("slipped-capital.report"),
      stderr: "barrels: warning: \"train A\" and \"Train A\" are different junctions, and differ "
        + "only in capitals\n",
    }
  })
}

test "the warning names an upgrade that brings in a new spelling" with scenarios {
  with_tool(() => {
    expect run_command("-", input: case_file("tie-in.platform")) == CommandResult {
      stdout: case_file("tie-in.report"),
      stderr: "barrels: warning: in the upgrade \"Tie-in\", \"header\" and \"Header\" are different "
        + "junctions, and differ only in capitals\n",
    }
  })
}

test "a budget keeps today's warnings, and adds one for spellings in different upgrades"
    with scenarios {
  with_tool(() => {
    today = run_command("-", input: case_file("nothing-gains.platform")).stderr
    expect today.lines().size == 2 and not today.contains("Template")
    expect run_command("--budget 0 -", input: case_file("nothing-gains.platform")).stderr
      == "{today}barrels: warning: in the upgrade \"Drill the satellite\", \"Well 2\" is cut off "
        + "from the export line in every plan\n"
        + "barrels: warning: in the upgrade \"Lay the line\", \"Flowline\" is cut off from the "
        + "reservoir in every plan\n"
        + "barrels: warning: between upgrades, \"Template\" and \"template\" are different "
        + "junctions, and differ only in capitals\n"
  })
}

test "a budget warns of two offers whose pumps differ only in capitals, and may still buy both"
    with scenarios {
  with_tool(() => {
    expect run_command("-", input: case_file("two-offers.platform")).stderr == ""
    expect run_command("--budget 1000 -", input: case_file("two-offers.platform"))
      == CommandResult {
        stdout: case_file("two-offers.report"),
        stderr: "barrels: warning: between upgrades, \"Pump C\" and \"pump C\" are different items, "
          + "and differ only in capitals\n",
      }
  })
}

test "a budget tells a misspelling between upgrades from the right spelling" with scenarios {
  text = case_file("misspelled-template.platform")
  corrected = text.replace("templat ", "template ")
  with_tool(() => {
    alone = run_command("-", input: text).stderr
    expect alone.lines().size == 2
    expect run_command("--budget 1000 -", input: corrected).stderr == alone
    expect run_command("--budget 1000 -", input: text) == CommandResult {
      stdout: case_file("misspelled-template.report"),
      stderr: alone
        + "barrels: warning: in the upgrade \"Satellite well\", \"Satellite\" is cut off from the "
        + "export line in every plan\n"
        + "barrels: warning: in the upgrade \"Lay a 600# line\", \"Flowline\" is cut off from the "
        + "reservoir in every plan\n",
    }
  })
}
