// barrels [--exact] [--groups] [--budget AMOUNT] FILE
//
// Reads the description of a platform, and prints a report on its production.
import cli
import io
import system
import ./acceptance
import ./description
import ./report
import ./warnings

// Works out the chance of each production level of a platform whose equipment can weaken or fail.
data Options {
  file: cli.FileOrDash,  // the platform's description, or - for standard input
  exact: Bool,           // print every digit, without rounding
  groups: Bool,          // also write the number of groups calculated, on standard error
  budget: Text?,         // also choose the best upgrades that this much money buys
}

Options is cli.Cli { file as "FILE", budget as "--budget AMOUNT" }

// Prints the message on standard error, and returns the code.
fn report_error(exit_code: u8, message: Str) -> u8 {
  io.report(exit_code, "barrels: {system.unquoted_line(message)}")
}

fn main() -> u8 {
  options = cli.read<Options>("barrels") catch e { return cli.report(e) }
  amount = options.budget.map(text => description.parse_budget(text)) catch mistake {
    return report_error(2, mistake.message)
  }

  input = io.reader_or_stdin(options.file.path()).read_all() catch e {
    return report_error(2, "{e}")
  }

  text = input.utf8() else return report_error(1, "the description isn't UTF-8 text")
  described = description.parse(text) catch mistake {
    place = if mistake.line_number is some(number) { "line {number}: " } else { "" }
    return report_error(1, "{place}{mistake.message}")
  }

  budget = acceptance.accept(described, amount) catch refusal {
    return report_error(1, refusal.message)
  }

  for warning in warnings.warnings(described, has_budget: budget is not none) {
    Log.line("barrels: warning: {system.unquoted_line(warning)}")
  }

  output = report.report(described, if options.exact { :exact } else { :rounded }, budget)
  if options.groups {
    io.print_error("Groups calculated: {output.group_count.with_commas()}.")
  }

  io.with_stdout(print => print(output.text)) catch e {
    return report_error(3, "the report is incomplete: {e.text()}")
  }

  0
}
