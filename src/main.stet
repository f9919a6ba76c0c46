// trainsets FOLDER MONTH
//
// Reads the sheets in FOLDER, and prints a plan for the month. Only this module uses ports.
import cli
import io
import system
import time
import ./fleet { Fleet }
import ./input
import ./outcome { Outcome }
import ./planner
import ./report
import ./rules { Plan }
import ./sheets { Sheet, Sheets }

const exit_shortfall: u8 = 1
const exit_bad_input: u8 = 2
const exit_lost_output: u8 = 3

type Effort = Int where 0 <= it <= 1_000_000

// Assigns trainsets to a month's duties, so that they reach the workshop in turn.
data Options {
  folder: cli.File,  // CSVs of workshop, lines, inspections, trains, counters, duties, any pins
  month: time.YearMonth,  // the month to plan, such as 2027-02
  effort: Effort = 200,  // thousands of changes to try for each train
} where month.year < 9998, "MONTH must be before 9998, since the plan looks past its end"

Options is cli.Cli { folder as "FOLDER", month as "MONTH" }

fn main() -> u8 {
  // Whatever the input and the effort, the planner's plan passes the check.
  claim Plan.new never failed

  options = cli.read<Options>("trainsets") catch e { return cli.report(e) }
  fleet = read_input(options.folder.path(), options.month) catch e {
    return complain(exit_bad_input, "{e}")
  }

  plan = planner.plan_for(fleet, options.effort * 1000)
  outcome = Outcome(plan)
  io.with_stdout(print => print(report.text(plan, outcome))) catch e {
    return complain(exit_lost_output, "the output is incomplete: {e}")
  }

  if outcome.has_shortfall() { exit_shortfall } else { 0 }
}

// Prints the warnings last, since input that's refused gets only its error.
fn read_input(folder: Path, month: time.YearMonth) -> Fleet {
  claim if succeeds { result.is_sound() }

  source = Sheets(sheet => read_sheet(folder, sheet))
  fleet = input.read_fleet(source, month)
  for warning in input.warnings(source, fleet.trains) {
    Log.line("trainsets: warning: {system.unquoted_line(warning)}")
  }

  fleet
}

// A link exists even if its target is missing, so it's read, and refused.
fn read_sheet(folder: Path, sheet: Sheet) -> Text {
  path: Path = "{folder}/{sheet.file_name()}"
  if sheet is :pins and not io.exists(path) { return input.no_pins }
  io.read_text(path)
}

fn complain(exit_code: u8, message: Str) -> u8 {
  io.report(exit_code, "trainsets: {system.unquoted_line(message)}")
}
