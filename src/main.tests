// These tests run the real main on a simulated machine.
import server/scenarios { CommandResult, run_command, start_command, write_file }
import ./drafts { Draft }
import ./groups { Groups }
import ./model_report
import ./offers { Funds, Tender, tenths }

const small: [u8] = embed "../examples/small.platform"
const north_field: [u8] = embed "../examples/north-field.platform"
const cases = embed "../test/cases/"

fn with_tool(scene: fn()) {
  scenarios.run(main, autostart: false, () => {
    write_file("small", small)
    scene()
  })
}

// These figures come from trying each combination, apart from the program.
const small_report = """
  Combinations: 12.

  Full production       10,000  bbl/d
  Average production  8,574.00  bbl/d
  Average loss        1,426.00  bbl/d

  Level (bbl/d)    Chance  This or more
         10,000  64.8000%      64.8000%
          8,000   8.1000%      72.9000%
          6,000  16.1000%      89.0000%
          5,000   9.0000%      98.0000%
          3,000   1.0000%      99.0000%
              0   1.0000%     100.0000%

  Bottleneck          Chance  And below full
  Separator         72.9000%         8.1000%
  Pump A            26.3000%        26.3000%
  Pump B            26.3000%        26.3000%
  (no single item)   0.8000%         0.8000%

  Rank  Upgrade              Gain (bbl/d)  New average
     1  Spare pump                 865.80     9,439.80
     2  Overhaul pump A            666.00     9,240.00
     3  Bigger export pumps        604.50     9,178.50

  """

test "the report on the small example, from a file or standard input" with scenarios {
  with_tool(() => {
    expect run_command("small") == CommandResult { stdout: small_report }
    expect run_command("-", input: small) == CommandResult { stdout: small_report }
  })
}

test "--groups counts today's groups on standard error, and leaves the report alone"
    with scenarios {
  // Each pump has its own line, and each of the 2^10 combinations has its own level.
  pumps = List.filled_by(10, n => {
    "item P{n}: reservoir -> {n}: {1 << n} at 50%, 0 at 50%\nitem L{n}: {n} -> export: 999\n"
  })

  with_tool(() => {
    expect run_command("--groups small")
      == CommandResult { stdout: small_report, stderr: "Groups calculated: 8.\n" }
    expect run_command("--groups -", input: pumps.join("")).stderr == "Groups calculated: 1,024.\n"
    expect run_command(
      "--groups -",
      input: "item Pump: reservoir -> export: 6000 at 90%, 0 at 10%",
    ).stderr == "Groups calculated: 2.\n"
  })
}

// Each section's lines, with one space between their words.
fn sections_of(report: Str) -> List<List<Text>> {
  report.split_text("\n\n")
    .map(section => section.lines().map(line => line.words().list().join(" ")))
}

test "a drawn description gets the model's report and warnings" (draft: Draft) with scenarios {
  combinations = model_report.combination_count(draft)

  // The model has no groups, so this only shows that each one is counted once.
  groups = Groups.of(description.parse(draft.text()).platform).count()
  expect 1 <= groups <= combinations
  with_tool(() => {
    for is_exact in [false, true] {
      ran = run_command(if is_exact { "--exact --groups -" } else { "-" }, input: draft.text())
      sections = sections_of(ran.stdout)
      expect ran.exit_code == 0
      expect ran.stderr
        == model_report.warnings(draft).map(text => "barrels: warning: {text}\n").join("")
          + if is_exact { "Groups calculated: {groups}.\n" } else { "" }
      expect sections[1..] == model_report.sections(draft, is_exact)
      expect sections[0] == ["Combinations: {combinations}."]
    }
  })
}

test "the larger example has no warnings, and a wider pipeline recovers nothing" with scenarios {
  with_tool(() => {
    ran = run_command("-", input: north_field)
    expect ran.exit_code == 0 and ran.stderr == ""
    expect ran.stdout.words().list().join(" ").ends_with("5 Wider pipeline 0.00 42,782.33")
  })
}

fn case_file(name: Str) -> Text {
  (_, contents) = cases.first_where(file => file.0 == name) else panic("there's no such case")
  contents.utf8() else panic("a case is text")
}

// The owner gave these reports.
test "platforms with many items side by side get their reports" with scenarios {
  backward = "barrels: warning: \"Back\" points backward, into the reservoir\n"
  (name, arguments, stderr) = each(
    ("equal-wells", "-", ""),
    ("thirty-wells", "-", ""),
    ("pumps-behind-separator", "-", ""),
    ("scattered-bank", "--exact -", backward),
    ("wide-flowlines", "-", ""),
    ("wide-header", "-", ""),
    ("twin-flowlines", "-", "barrels: warning: nothing leads from \"Drain\" to the export line\n"),
  )
  with_tool(() => {
    ran = run_command(arguments, input: case_file("{name}.platform"))
    expect ran == CommandResult { stdout: case_file("{name}.report"), stderr }
  })
}

// The owner gave this case. Its last few wells are enough to show how the work grows.
test "wells on wide flowlines take no more groups than without them" with scenarios {
  lines = case_file("wide-flowlines.platform").lines().last_items(2 * 6 + 1).map(line => "{line}\n")
  straight = lines.filter(line => not line.starts_with("item Flowline")).map(line => {
    if line.cut_text("head ") is (before, some(rest)) {
      "{before}manifold{rest[rest.find_or_end(':')..]}"
    } else {
      line
    }
  })

  with_tool(() => {
    expect run_command("--groups -", input: lines.join(""))
      == run_command("--groups -", input: straight.join(""))
  })
}

test "gains that are too small to show keep their signs and their ranks" with scenarios {
  with_tool(() => {
    expect run_command("-", input: case_file("tiny-gains.platform"))
      == CommandResult { stdout: case_file("tiny-gains.report") }
  })
}

test "text from a spreadsheet is read, with its marks, odd spaces and exponents" with scenarios {
  with_tool(() => {
    expect run_command("--budget 1.5e3 -", input: case_file("pasted.platform"))
      == CommandResult { stdout: case_file("pasted.report") }
  })
}

test "a plan joins upgrades at the new junctions that they share, though each alone is cut off"
    with scenarios {
  warnings = [
    `"Offer #1", nothing leads from the reservoir to "Spool"`,
    `"Offer #1", nothing leads from the reservoir to "Flowline"`,
    `"East well", nothing leads from "East" to the export line`,
    `"West well", nothing leads from "Jumper" to the export line`,
    `"West well", nothing leads from "West" to the export line`,
    `"Offer #2", nothing leads from the reservoir to "Flowline"`,
  ]
  with_tool(() => {
    expect run_command("--budget 125 -", input: case_file("shared-template.platform"))
      == CommandResult {
        stdout: case_file("shared-template.report"),
        stderr: warnings.map(text => "barrels: warning: in the upgrade {text}\n").join(""),
      }
  })
}

test "costs alone change nothing in the report" with scenarios {
  with_tool(() => {
    expect run_command("-", input: case_file("some-costs.platform"))
      == CommandResult { stdout: case_file("some-costs.report") }
  })
}

test "a required line changes nothing without a budget, and needs a cost with one" with scenarios {
  text = case_file("required-no-costs.platform")
  with_tool(() => {
    expect run_command("-", input: text)
      == CommandResult { stdout: case_file("required-no-costs.report") }
    expect run_command("--budget 9 -", input: text.replace("Spare pump", "Spare pump\ncost 1"))
      == CommandResult {
        exit_code: 1,
        stderr: "barrels: the upgrade \"Recertify pump B\" has no cost, and --budget needs one\n",
      }
  })
}

// The owner gave these three.
test "a wrong required line is a mistake on that line, with or without a budget" with scenarios {
  (lines, message) = each(
    (
      "upgrade Overhaul\n  cost 300\n  required no\n  change Pump: 5000\n",
      `line 4: expected nothing after required, but found "no"`,
    ),
    (
      "upgrade Overhaul\n  required\n  change Pump: 5000\n  required\n",
      "line 5: this upgrade is already required",
    ),
    (
      "required\nupgrade Overhaul\n  cost 300\n  change Pump: 5000\n",
      "line 2: required comes after an upgrade line",
    ),
  )
  text = "item Pump: reservoir -> export: 5000 at 90%, 0 at 10%\n{lines}"
  with_tool(() => {
    expect run_command(each("-", "--budget 500 -"), input: text)
      == CommandResult { exit_code: 1, stderr: "barrels: {message}\n" }
  })
}

// The owner gave this case.
test "a comment after an upgrade's name is a mistake, with or without a budget" with scenarios {
  with_tool(() => {
    expect run_command(each("-", "--budget 600 -"), input: case_file("commented-upgrade.platform"))
      == CommandResult {
        exit_code: 1,
        stderr: "barrels: line 6: comments need their own lines, but the upgrade's name has \"#\"\n",
      }
  })
}

// The owner gave these reports too.
test "a budget gets today's report and then the best plan" with scenarios {
  (name, arguments) = each(
    ("pumps-budget", "--budget 1000 -"),
    ("satellite", "--budget 70 -"),
    ("tied-plans", "--budget 0.3 --exact -"),
    ("nothing-gains", "--budget 100 -"),
    ("required-pump", "--budget 1000 -"),
    ("required-loss", "--budget 600 -"),
    ("required-flowline", "--exact --budget 20 -"),
  )
  with_tool(() => {
    ran = run_command(arguments, input: case_file("{name}.platform"))
    expect ran.exit_code == 0 and ran.stdout == case_file("{name}.report")
  })
}

test "a drawn budget adds the model's tables to today's report, or is refused if it has no plan" (
  drawn: Tender,
  funds: Funds,
) with scenarios {
  with_tool(() => {
    for is_exact in [false, true] {
      arguments = if is_exact { "--exact -" } else { "-" }
      today = run_command(arguments, input: drawn.text().replace("required\n", ""))
      expect run_command(arguments, input: drawn.text()) == today
      for tender in drawn.with_and_without_required() {
        ran = run_command("--budget {tenths(funds)} {arguments}", input: tender.text())
        if model_report.best_by_budget(tender, funds).is_empty() {
          expect ran.exit_code == 1 and ran.stdout == ""
          expect ran.stderr.starts_with("barrels: the required upgrades ")
          continue
        }

        expect ran.exit_code == 0 and ran.stdout.starts_with("{today.stdout}\n")
        expect sections_of(ran.stdout[today.stdout.size + 1..])
          == model_report.budget_sections(tender, funds, is_exact)
      }
    }
  })
}

test "a drawn budget keeps today's warnings, and adds one for each item that no plan connects" (
  drawn: Tender,
  funds: Funds,
) with scenarios {
  text = drawn.text().replace("required\n", "")
  stranded = model_report.stranded_warnings(drawn).map(warning => "barrels: warning: {warning}\n")
  with_tool(() => {
    printed = run_command("--budget {tenths(funds)} -", input: text).stderr
    expect printed.cut_text("barrels: warning: between upgrades, ").0
      == run_command("-", input: text).stderr + stranded.join("")
  })
}

test "a description with no upgrades gets the empty plan" with scenarios {
  text = "item P: reservoir -> export: 5"
  with_tool(() => {
    expect run_command("--budget 1.2345678e3 -", input: text) == CommandResult {
      stdout: run_command("-", input: text).stdout + """

        Budget        1,234.5678
        Cost of plan           0
        Gain                0.00  bbl/d
        New average         5.00  bbl/d

        Cost  Gain (bbl/d)  Best plan
           0          0.00  nothing

        """,
    }
  })
}

test "--groups still counts today's platform with a budget" with scenarios {
  with_tool(() => {
    expect run_command("--groups --budget 1000 -", input: case_file("pumps-budget.platform"))
      == CommandResult {
        stdout: case_file("pumps-budget.report"),
        stderr: "Groups calculated: 8.\n",
      }
  })
}

test "with a budget, even of 0, an upgrade without a cost is a mistake" with scenarios {
  with_tool(() => {
    expect run_command("--budget {each(0, 1000)} -", input: case_file("some-costs.platform"))
      == CommandResult {
        exit_code: 1,
        stderr: "barrels: the upgrade \"Spare pump\" has no cost, and --budget needs one\n",
      }
  })
}

test "a budget that allows no plan exits with 1 before any warning, and only that run is refused"
    with scenarios {
  most = "9223372036854.775807"
  too_dear = "in all, which is more than the budget"
  (budget, cost, item, message) = each(
    ("0", "0.000001", "Q", "cost 0.000002 {too_dear}"),
    ("999.999999", "500", "Q", "cost 1,000 {too_dear}"),
    (most, most, "Q", "cost 18,446,744,073,709.551614 {too_dear}"),
    (most, "0", "P", "\"A\" and \"B\" are alternatives, so no plan can have both"),
  )
  text = "item P: reservoir -> export: 5\nitem Q: reservoir -> nowhere: 5\n"
    + "upgrade A\nrequired\ncost {cost}\nchange P: 6\n"
    + "upgrade B\nrequired\ncost {cost}\nchange {item}: 7\n"
  with_tool(() => {
    expect run_command("--budget {budget} -", input: text)
      == CommandResult { exit_code: 1, stderr: "barrels: the required upgrades {message}\n" }
    ran = run_command("-", input: text)
    expect ran.exit_code == 0 and ran == run_command("-", input: text.replace("required\n", ""))
  })
}

// The owner gave this case.
test "a budget just short of the required upgrades is refused with their total" with scenarios {
  with_tool(() => {
    expect run_command("--budget 124 -", input: case_file("required-too-dear.platform"))
      == CommandResult {
        exit_code: 1,
        stderr: "barrels: the required upgrades cost 125 in all, which is more than the budget\n",
      }
  })
}

test "of several reasons to refuse a budget, the one that NOTES.md puts first is given"
    with scenarios {
  rivals = "upgrade Derate\nrequired\ncost 50\nchange Riser: 7000\n"
    + "upgrade Reline\nrequired\ncost 75\nchange Riser: 8500\n"
  (unpriced, empty) = ("upgrade Workover\nchange Well: 9000\n", "upgrade Paint\n")
  spares = "upgrade Spare\ncost 10\nadd Riser B: deck -> export: 1000\n"
    + "upgrade Bigger spare\ncost 10\nchange Riser B: 2000\n"
  no_cost = `the upgrade "Workover" has no cost, and --budget needs one`
  no_lines = `the upgrade "Paint" has no add or change lines`
  (upgrades, message) = each(
    (
      "{rivals}",
      `the required upgrades "Derate" and "Reline" are alternatives, so no plan can have both`,
    ),
    ("{rivals}{unpriced}", no_cost),
    ("{rivals}{empty}", no_lines),
    ("{unpriced}{empty}", no_cost),
    ("{empty}{unpriced}", no_lines),
    ("{spares}", `line 8: there's no item named "Riser B"`),
    ("{unpriced}{empty}{spares}", `line 11: there's no item named "Riser B"`),
  )
  text = "item Well: reservoir -> deck: 8000\nitem Riser: deck -> export: 9000\n{upgrades}"
  with_tool(() => {
    expect run_command("--budget {each(10, 100)} -", input: text)
      == CommandResult { exit_code: 1, stderr: "barrels: {message}\n" }
  })
}

test "a bad budget exits with 2, whatever the description has" with scenarios {
  budget = each("-1", "0.0000001", "9223372036854.775808", "1,000", "lots")
  with_tool(() => {
    write_file("wrong", "item Pump: reservoir -> export: 5000 at 90%\n")
    expect run_command("--budget {budget} {each("small", "wrong")}") == CommandResult {
      exit_code: 2,
      stderr: "barrels: expected a budget from 0 to 9223372036854.775807, with up to 6 decimal "
        + "places, but found \"{budget}\"\n",
    }

    expect run_command("small --budget").exit_code == 2
  })
}

test "--exact prints every digit" with scenarios {
  pumps = List.filled_by(12, n => "item P{n}: reservoir -> export: 1 at 99.9%, 0 at 0.1%")
  with_tool(() => {
    printed = run_command("--exact -", input: pumps.join("\n")).stdout
    expect printed.contains(" 11.988  bbl/d")
    expect printed.contains(" 98.8065780494208923208494780065988001% ")  // 0.999^12
    expect printed.contains(" 0.0000000000000000000000000000000001% ")   // 0.001^12
  })
}

test "an item that's cut off gets a warning, and the report is still printed" with scenarios {
  with_tool(() => {
    ran = run_command("-", input: "item P: reservoir -> exprot: 5")
    expect ran.stderr == "barrels: warning: nothing leads from \"P\" to the export line\n"
    expect ran.exit_code == 0
      and ran.stdout.starts_with("Combinations: 1.\n\nFull production        0  bbl/d\n")
  })
}

// The owner gave this case.
test "a backward pump gets a warning, and is still worked out as it's written" with scenarios {
  with_tool(() => {
    expect run_command("-", input: case_file("backward-pump.platform")) == CommandResult {
      stdout: case_file("backward-pump.report"),
      stderr: "barrels: warning: \"Pump B\" points backward, out of the export line\n",
    }
  })
}

test "a slipped capital gets a warning, and the junctions stay apart" with scenarios {
  with_tool(() => {
    expect run_command("-", input: case_file("slipped-capital.platform")) == CommandResult {
      stdout: case_file("slipped-capital.report"),
      stderr: "barrels: warning: \"train A\" and \"Train A\" are different junctions, and differ "
        + "only in capitals\n",
    }
  })
}

test "the warning names an upgrade that brings in a new spelling" with scenarios {
  with_tool(() => {
    expect run_command("-", input: case_file("tie-in.platform")) == CommandResult {
      stdout: case_file("tie-in.report"),
      stderr: "barrels: warning: in the upgrade \"Tie-in\", \"header\" and \"Header\" are different "
        + "junctions, and differ only in capitals\n",
    }
  })
}

test "a budget keeps today's warnings, and adds one for spellings in different upgrades"
    with scenarios {
  with_tool(() => {
    today = run_command("-", input: case_file("nothing-gains.platform")).stderr
    expect today.lines().size == 2 and not today.contains("Template")
    expect run_command("--budget 0 -", input: case_file("nothing-gains.platform")).stderr
      == "{today}barrels: warning: in the upgrade \"Drill the satellite\", \"Well 2\" is cut off "
        + "from the export line in every plan\n"
        + "barrels: warning: in the upgrade \"Lay the line\", \"Flowline\" is cut off from the "
        + "reservoir in every plan\n"
        + "barrels: warning: between upgrades, \"Template\" and \"template\" are different "
        + "junctions, and differ only in capitals\n"
  })
}

// The owner gave this case.
test "a budget warns of two offers whose pumps differ only in capitals, and may still buy both"
    with scenarios {
  with_tool(() => {
    expect run_command("-", input: case_file("two-offers.platform")).stderr == ""
    expect run_command("--budget 1000 -", input: case_file("two-offers.platform"))
      == CommandResult {
        stdout: case_file("two-offers.report"),
        stderr: "barrels: warning: between upgrades, \"Pump C\" and \"pump C\" are different items, "
          + "and differ only in capitals\n",
      }
  })
}

// The owner gave this case.
test "a budget tells a misspelling between upgrades from the right spelling" with scenarios {
  text = case_file("misspelled-template.platform")
  corrected = text.replace("templat ", "template ")
  with_tool(() => {
    alone = run_command("-", input: text).stderr
    expect alone.lines().size == 2
    expect run_command("--budget 1000 -", input: corrected).stderr == alone
    expect run_command("--budget 1000 -", input: text) == CommandResult {
      stdout: case_file("misspelled-template.report"),
      stderr: alone
        + "barrels: warning: in the upgrade \"Satellite well\", \"Satellite\" is cut off from the "
        + "export line in every plan\n"
        + "barrels: warning: in the upgrade \"Lay a 600# line\", \"Flowline\" is cut off from the "
        + "reservoir in every plan\n",
    }
  })
}

test "a mistake in the description exits with 1, and prints no figures" with scenarios {
  with_tool(() => {
    expect run_command("-", input: "\nitem P: reservoir -> export: 5 at 90%") == CommandResult {
      exit_code: 1,
      stderr: "barrels: line 2: the chances add up to 90%, and not to 100%\n",
    }

    expect run_command("-", input: "")
      == CommandResult { exit_code: 1, stderr: "barrels: there are no items\n" }
    write_file("binary", [u8(0xff)])
    expect run_command("binary")
      == CommandResult { exit_code: 1, stderr: "barrels: the description isn't UTF-8 text\n" }
  })
}

test "an item can't be named as the tie's row is" with scenarios {
  text = "item B: a -> export: 10\nitem (no single item): reservoir -> a: 10 at 50%, 5 at 50%\n"
  with_tool(() => {
    expect run_command("-", input: text) == CommandResult {
      exit_code: 1,
      stderr: "barrels: line 2: an item can't be named \"(no single item)\", which stands for a tie\n",
    }
  })
}

test "a wrong command line or a missing file exits with 2" with scenarios {
  with_tool(() => {
    expect run_command("x")
      == CommandResult { exit_code: 2, stderr: "barrels: \"x\": no such file or folder\n" }
    expect run_command("").exit_code == 2
    expect run_command("--help").stdout.contains("usage")
  })
}

test "a reader that goes away ends the tool with 141" with scenarios {
  with_tool(() => {
    process = start_command("small")
    process.close_output()
    expect process.wait_for_exit(1m) == 141
  })
}
