// The report that the command prints without a budget.
import server/scenarios { CommandResult, run_command }
import ../description
import ../drafts { Draft }
import ../groups { Groups }
import ../main { case_file, sections_of, small, with_tool }
import ../model_report

const north_field: [u8] = embed "../../examples/north-field.platform"

// These figures come from trying each combination, apart from the program.
const small_report = """
  Combinations: 12.

  Full production       10,000  bbl/d
  Average production  8,574.00  bbl/d
  Average loss        1,426.00  bbl/d

  Level (bbl/d)    Chance  This or more
         10,000  64.8000%      64.8000%
          8,000   8.1000%      72.9000%
          6,000  16.1000%      89.0000%
          5,000   9.0000%      98.0000%
          3,000   1.0000%      99.0000%
              0   1.0000%     100.0000%

  Bottleneck          Chance  And below full
  Separator         72.9000%         8.1000%
  Pump A            26.3000%        26.3000%
  Pump B            26.3000%        26.3000%
  (no single item)   0.8000%         0.8000%

  Rank  Upgrade              Gain (bbl/d)  New average
     1  Spare pump                 865.80     9,439.80
     2  Overhaul pump A            666.00     9,240.00
     3  Bigger export pumps        604.50     9,178.50

  """

test "the report on the small example, from a file or standard input" with scenarios {
  with_tool(() => {
    expect run_command("small") == CommandResult { stdout: small_report }
    expect run_command("-", input: small) == CommandResult { stdout: small_report }
  })
}

test "--groups counts today's groups on standard error, and leaves the report alone"
    with scenarios {
  // Each pump has its own line, and each of the 2^10 combinations has its own level.
  pumps = List.filled_by(10, n => {
    "item P{n}: reservoir -> {n}: {1 << n} at 50%, 0 at 50%\nitem L{n}: {n} -> export: 999\n"
  })

  with_tool(() => {
    expect run_command("--groups small")
      == CommandResult { stdout: small_report, stderr: "Groups calculated: 8.\n" }
    expect run_command("--groups -", input: pumps.join("")).stderr == "Groups calculated: 1,024.\n"
    expect run_command(
      "--groups -",
      input: "item Pump: reservoir -> export: 6000 at 90%, 0 at 10%",
    ).stderr == "Groups calculated: 2.\n"
  })
}

test "a drawn description gets the model's report and warnings" (draft: Draft) with scenarios {
  combinations = model_report.combination_count(draft)

  // The model has no groups, so this only shows that each one is counted once.
  groups = Groups.of(description.parse(draft.text()).platform).count()
  expect 1 <= groups <= combinations
  with_tool(() => {
    for is_exact in [false, true] {
      ran = run_command(if is_exact { "--exact --groups -" } else { "-" }, input: draft.text())
      sections = sections_of(ran.stdout)
      expect ran.exit_code == 0
      expect ran.stderr
        == model_report.warnings(draft).map(text => "barrels: warning: {text}\n").join("")
          + if is_exact { "Groups calculated: {groups}.\n" } else { "" }
      expect sections[1..] == model_report.sections(draft, is_exact)
      expect sections[0] == ["Combinations: {combinations}."]
    }
  })
}

test "the larger example has no warnings, and a wider pipeline recovers nothing" with scenarios {
  with_tool(() => {
    ran = run_command("-", input: north_field)
    expect ran.exit_code == 0 and ran.stderr == ""
    expect ran.stdout.words().list().join(" ").ends_with("5 Wider pipeline 0.00 42,782.33")
  })
}

test "platforms with many items side by side get their reports" with scenarios {
  backward = "barrels: warning: \"Back\" points backward, into the reservoir\n"
  dead_end = "barrels: warning: nothing leads from \"Drain\" to the export line\n"
  (name, arguments, stderr) = each(
    ("equal-wells", "-", ""),                   // 24 wells, straight to the export line
    ("thirty-wells", "-", ""),                  // unequal wells, then two trains and three pumps
    ("pumps-behind-separator", "-", ""),        // a bank that shares one tighter item
    ("scattered-bank", "--exact -", backward),  // a bank whose items aren't written together
    ("wide-flowlines", "-", ""),                // each well on a wide line of its own
    ("wide-header", "-", ""),                   // wells along a header of wide lines
    ("twin-flowlines", "-", dead_end),          // pairs of lines that are only wide together
  )
  with_tool(() => {
    ran = run_command(arguments, input: case_file("{name}.platform"))
    expect ran == CommandResult { stdout: case_file("{name}.report"), stderr }
  })
}

// The case's last few wells are enough to show how the work grows.
test "wells on wide flowlines take no more groups than without them" with scenarios {
  lines = case_file("wide-flowlines.platform").lines().last_items(2 * 6 + 1).map(line => "{line}\n")
  straight = lines.filter(line => not line.starts_with("item Flowline")).map(line => {
    if line.cut_text("head ") is (before, some(rest)) {
      "{before}manifold{rest[rest.find_or_end(':')..]}"
    } else {
      line
    }
  })

  with_tool(() => {
    expect run_command("--groups -", input: lines.join(""))
      == run_command("--groups -", input: straight.join(""))
  })
}

test "gains that are too small to show keep their signs and their ranks" with scenarios {
  with_tool(() => {
    expect run_command("-", input: case_file("tiny-gains.platform"))
      == CommandResult { stdout: case_file("tiny-gains.report") }
  })
}

test "text from a spreadsheet is read, with its marks, odd spaces and exponents" with scenarios {
  with_tool(() => {
    expect run_command("--budget 1.5e3 -", input: case_file("pasted.platform"))
      == CommandResult { stdout: case_file("pasted.report") }
  })
}

test "--exact prints every digit" with scenarios {
  pumps = List.filled_by(12, n => "item P{n}: reservoir -> export: 1 at 99.9%, 0 at 0.1%")
  with_tool(() => {
    printed = run_command("--exact -", input: pumps.join("\n")).stdout
    expect printed.contains(" 11.988  bbl/d")
    expect printed.contains(" 98.8065780494208923208494780065988001% ")  // 0.999^12
    expect printed.contains(" 0.0000000000000000000000000000000001% ")   // 0.001^12
  })
}
