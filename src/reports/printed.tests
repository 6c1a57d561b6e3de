// Runs the real command on a hotel, and compares all that it prints with a file in expected/. A
// test then goes on to pick out the figure that it's about.
import codec
import sha256
import server/scenarios { CommandResult, read_file, run_command, write_file }
import ../dispatch { Rule }
import ../main

const expected_files = embed "expected/"

pub fn expected(name: Str) -> Text {
  (_, bytes) = expected_files.first_where(file => file.0 == "{name}.txt") else panic("no such file")
  bytes.utf8_lossy()
}

pub data Report { text: Text, picture: Text }

pub fn expect_report(name: Str, hotel: Str, options: Str = "") -> Report {
  var report = Report { text: expected(name), picture: "" }
  scenarios.run(main.main, autostart: false, () => {
    write_file("hotel.txt", hotel)
    expect run_command("hotel.txt hotel.svg {options}") == CommandResult { stdout: report.text }
    report.picture = read_file("hotel.svg") else panic("no picture was saved")
  })

  report
}

// This is for showing that a picture hasn't changed at all. If you mean to change one, look at the
// new file, and take its hash from sha256sum.
pub fn Report.picture_hash(self) -> Text { codec.hex(sha256.sha256(@picture)) }

// Returns a row's cells, for nearest-car, keep-sweeping and group-by-destination.
pub fn Report.row(self, label: Str) -> List<Text> {
  @line_after("{label}  ").words().map(cell => "{cell}")
}

// Returns the story of whoever waited longest under the rule.
pub fn Report.longest(self, rule: Rule) -> Text { @line_after("{rule.title}: ") }

fn Report.line_after(self, start: Str) -> Text {
  [rest] = @text.lines().filter_map(line => line.trim().strip_prefix(start))
    else panic("just one line begins so")
  rest
}
