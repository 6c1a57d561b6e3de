// The command: reads a description, runs each dispatch rule on it, and reports the waits.
import cli
import file_details
import io
import system
import ./clock
import ./comparison { Comparison }
import ./description
import ./picture
import ./report

// The command only writes under a name that ends in .svg. If that's a link, so does the file's own.
claim before io.save(path, _, _) { ends_in_svg(path.display().bytes) }

claim before io.save(path, _, _) {
  last file_details.resolve_link(path) returned target and ends_in_svg(target.display().bytes)
}

claim never uses files except [files.read, io.save]

spec fn ends_in_svg(name: [u8]) -> Bool {
  name.size >= 4 and name[name.size - 4..] is ['.', 's' | 'S', 'v' | 'V', 'g' | 'G']
}

type Speed = Int where 1 <= it <= 1_000_000
type ClockTime = Text where clock.parse(it) is not none, "has to be a time such as 45 or 1:30"

// Runs three dispatch rules on a hotel's guests, saves an animation of them, and prints a table of
// the waits. The picture replaces any file of that name, unless it's the description.
data Options {
  hotel: cli.File,    // the description of the hotel and its guests
  picture: cli.File,  // the file to write, whose name has to end in .svg
  speed: Speed = 5,   // how many times faster than life it plays
  still: ClockTime?,  // draw only this moment, such as 1:30
}

Options is cli.Cli {
  hotel as "HOTEL", picture as "PICTURE", still as "--still TIME"
}

data Failure { exit_code: u8, message: Text }

fn load(file: cli.File) -> Comparison {
  text = io.read_text(file.path()) catch e { fail Failure { exit_code: 2, message: "{e}" } }
  comparison.compare(description.parse(text)) catch mistake {
    place = if mistake.line is some(number) { ":{number}" } else { "" }
    fail Failure { exit_code: 1, message: "{file.text()}{place}: {mistake.message}" }
  }
}

fn is_svg(path: Path) -> Bool { path.display().lower_ascii().ends_with(".svg") }

fn save_picture(compared: Comparison, options: Options) {
  if io.is_same_file(options.hotel.path(), options.picture.path()) {
    fail Failure { exit_code: 2, message: "the picture would replace the description" }
  }

  if not is_svg(file_details.resolve_link(options.picture.path())) {
    fail Failure {
      exit_code: 2,
      message: "the picture is a link to a file whose name doesn't end in .svg",
    }
  }

  still = options.still.map(text => clock.parse(text) else panic("a ClockTime is a time"))
  io.save(
    options.picture.path(),
    picture.svg(compared, picture.Options { speed: options.speed, still }),
  )
}

fn run(options: Options) {
  if not is_svg(options.picture.path()) {
    fail Failure { exit_code: 2, message: "the picture's name has to end in .svg" }
  }

  compared = load(options.hotel)
  save_picture(compared, options) catch io.Error(e) {
    fail Failure { exit_code: 3, message: "the picture wasn't saved: {e}" }
  }

  io.with_stdout(print => print(report.text(compared))) catch e {
    fail Failure { exit_code: 3, message: "the table is incomplete: {e.text()}" }
  }
}

fn main() -> u8 {
  options = cli.read<Options>("elevators") catch e { return cli.report(e) }
  run(options) catch failure {
    return io.report(failure.exit_code, "elevators: {system.unquoted_line(failure.message)}")
  }

  0
}
