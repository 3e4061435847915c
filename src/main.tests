// Runs the real main on a simulated machine. The tests in command/ use these helpers too.
import server/scenarios { CommandResult, run_command, start_command, write_file }

pub const small: [u8] = embed "../examples/small.platform"
const cases = embed "../test/cases/"

// Runs the scene on a machine that has the small example in the file "small".
pub fn with_tool(scene: fn()) {
  scenarios.run(main, autostart: false, () => {
    write_file("small", small)
    scene()
  })
}

// Each section's lines, with one space between their words.
pub fn sections_of(report: Str) -> List<List<Text>> {
  report.split_text("\n\n")
    .map(section => section.lines().map(line => line.words().list().join(" ")))
}

// A file in test/cases. Each report there is the expected output for the platform of its name.
pub fn case_file(name: Str) -> Text {
  (_, contents) = cases.first_where(file => file.0 == name) else panic("there's no such case")
  contents.utf8() else panic("a case is text")
}

test "a wrong command line or a missing file exits with 2" with scenarios {
  with_tool(() => {
    expect run_command("x")
      == CommandResult { exit_code: 2, stderr: "barrels: \"x\": no such file or folder\n" }
    expect run_command("").exit_code == 2
    expect run_command("--help").stdout.contains("usage")
  })
}

test "a reader that goes away ends the tool with 141" with scenarios {
  with_tool(() => {
    process = start_command("small")
    process.close_output()
    expect process.wait_for_exit(1m) == 141
  })
}
