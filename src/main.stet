// The command: reads a description, runs each dispatch rule on it, and reports the waits.
import cli
import io
import system
import ./comparison
import ./description
import ./report

// Runs three dispatch rules on a hotel's guests, and prints a table of their waits.
data Options {
  hotel: cli.File,  // the description of the hotel and its guests
}

Options is cli.Cli { hotel as "HOTEL" }

data Failure { exit_code: u8, message: Text }

fn run(options: Options) {
  text = io.read_text(options.hotel.path()) catch e {
    fail Failure { exit_code: 2, message: "{e}" }
  }

  compared = comparison.compare(description.parse(text)) catch mistake {
    place = if mistake.line is some(number) { ":{number}" } else { "" }
    fail Failure { exit_code: 1, message: "{options.hotel.text()}{place}: {mistake.message}" }
  }

  io.with_stdout(print => print(report.text(compared))) catch e {
    fail Failure { exit_code: 3, message: "the table is incomplete: {e.text()}" }
  }
}

fn main() -> u8 {
  options = cli.read<Options>("elevators") catch e { return cli.report(e) }
  run(options) catch failure {
    return io.report(failure.exit_code, "elevators: {system.unquoted_line(failure.message)}")
  }

  0
}
