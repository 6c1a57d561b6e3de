// These tests run the real main on a simulated machine. They're about the command line, and those
// in reports/ are about the figures that it prints.
import server/scenarios { CommandResult, read_file, run_command, start_command, write_file }
import ./reports/printed

const inn = """
  hotel The Inn
  floors 3
  car 4
  times travel 1 open 1 hold 1 close 1 guest 1 bag 0
  party 5 at 0 to 3 bags 1 named the choir
  guests 1 at 2 from 2 to 1 named Ann
  """

fn with_tool(scene: fn()) {
  scenarios.run(main, autostart: false, files: [("inn", inn)], scene)
}

test "the table, the longest waits and the split party are printed" with scenarios {
  expected = """
    The Inn: 3 floors, 1 car, 6 guests with 1 bag

                             Nearest car  Keep sweeping  Group by destination
    Typical wait                    0:01           0:01                  0:01
    9 in 10 wait at most            0:22           0:22                  0:22
    Worst wait                      0:22           0:22                  0:22
    Typical wait and ride           0:12           0:12                  0:12
    Worst wait and ride             0:31           0:31                  0:31
    Last guest delivered at         0:31           0:31                  0:31

    Guests passed by                   3              3                     3
      going the other way              1              1                     1
      car full                         2              2                     2
      no room for bags                 0              0                     0
      party won't split                0              0                     0
      doors closing                    0              0                     0
      not their car                    0              0                     0

    Who waited longest
      Nearest car: the choir (2 guests), from floor 1 to 3, waited 0:22. Passed by: car full (1).
      Keep sweeping: the choir (2 guests), from floor 1 to 3, waited 0:22. Passed by: car full (1).
      Group by destination: the choir (2 guests), from floor 1 to 3, waited 0:22. Passed by: car full (1).

    Parties too large for any car
      the choir (5 guests with 1 bag) would need 6 spaces, and had to split into 3 + 2.

    """
  with_tool(() => {
    expect run_command("inn out.svg") == CommandResult { stdout: expected }
  })
}

test "a name can't send control characters to the terminal" with scenarios {
  with_tool(() => {
    write_file("odd", inn.replace("choir", "\u{1b}[2J"))
    result = run_command("odd out.svg")
    expect result.exit_code == 0 and not result.stdout.contains("\u{1b}")
  })
}

test "each failure has its message and exit code" with scenarios {
  with_tool(() => {
    write_file("bad", "floors 3\ncar 4\nparty 2 to 3")
    expect run_command("bad out.svg")
      == CommandResult { exit_code: 1, stderr: "elevators: bad:3: `at` is missing\n" }

    write_file("empty", each("floors 3\ncar 4", "floors 5\ncar 4\n"))
    expect run_command("empty out.svg")
      == CommandResult { exit_code: 1, stderr: "elevators: empty: no guests arrive\n" }
    expect run_command("x out.svg")
      == CommandResult { exit_code: 2, stderr: "elevators: \"x\": no such file or folder\n" }
    expect run_command("").exit_code == 2
    expect run_command("--help").stdout.contains("usage")
    expect run_command("--help").stdout.contains("has to end in .svg")
  })
}

// `message` begins with the line's number.
fn expect_mistake(hotel: Str, message: Str) {
  with_tool(() => {
    write_file("hotel.txt", hotel)
    expect run_command("hotel.txt hotel.svg")
      == CommandResult { exit_code: 1, stderr: "elevators: hotel.txt:{message}\n" }
    expect read_file("hotel.svg") is none
  })
}

test "a setting after `named` is a mistake in the description" with scenarios {
  (lines, word) = each(
    ("party 4 at 0 to 6 named the Okafors bags 4\nparty 2 at 0 to 4 named the Lees", "bags"),
    ("guests 2 at 0 to 3 named a late diner from 5", "from"),
    ("bus 20 at 0:15 bags 12 named Alpine Tours over 2:00", "over"),
  )

  expect_mistake(
    "floors 6\ncar 8\n{lines}\n",
    "3: `named` has to come last, but `{word}` follows it",
  )
}

test "a mistake about porters is reported with its line" with scenarios {
  (lines, message) = each(
    ("car 8\nparty 2 at 0 to 3 checked 2", "3: checked bags need a `porters` line"),
    (
      "car 12\nservice 6\nporters 1\nparty 2 at 0 to 3 checked 2",
      "4: a porter needs 7 spaces with a full trolley, but the biggest service car has 6",
    ),
    (
      "car 8\nporters 1\nparty 2 at 0 to 3 checked 2\nparty 2 at 0 from 4 to 1 checked 2",
      "5: bags can only be checked in the lobby, not on floor 4",
    ),
    (
      "car 8\nporters 1\nparty 2 at 0 to 3 named the Lees checked 2",
      "4: `named` has to come last, but `checked` follows it",
    ),
  )

  expect_mistake("floors 4\n{lines}\n", message)
}

test "a mistake in a block is reported with its line" with scenarios {
  rule = "`to` has to be a whole number from 2 to 6, or two with a hyphen and the lower first"
  (lines, message) = each(
    ("bus 10 at 0 to 1-3", "3: {rule}, not `1-3`"),
    ("bus 10 at 0 to 4-6\nbus 10 at 0 to 4-7", "4: {rule}, not `4-7`"),
    ("bus 10 at 0 to 5\nbus 10 at 0 to 5-3", "4: {rule}, not `5-3`"),
    (
      "bus 10 at 0 to 3-4\nparty 4 at 0 to 3-4",
      "4: `to` has to be a whole number from 1 to 6, not `3-4`",
    ),
  )

  expect_mistake("floors 6\ncar 8\n{lines}\n", message)
}

test "a guest whose own bags fit no car is reported with their line" with scenarios {
  expect_mistake(
    "floors 5\ncar 4\nparty 2 at 0 to 3 bags 7\n",
    "3: one guest needs 5 spaces with their bags, but the biggest car has 4",
  )
}

test "porters with no bags to take don't show in the report" with scenarios {
  with_tool(() => {
    write_file("idle", "{inn}\nporters 2 trolley 3{each("", "\nservice 9")}")
    expect run_command("idle out.svg") == run_command("inn out.svg")
  })
}

test "a reader that goes away ends the tool with 141" with scenarios {
  with_tool(() => {
    process = start_command("inn out.svg")
    process.close_output()
    expect process.wait_for_exit(1m) == 141
  })
}

fn picture() -> Text { read_file("out.svg") else panic("no picture was saved") }

test "the picture is animated, unless a still is asked for" with scenarios {
  with_tool(() => {
    expect run_command("inn out.svg --speed 2").exit_code == 0
    expect picture().contains("<animate") and picture().contains("Shown at 2× speed")
    expect run_command("inn out.svg --still 0:07").exit_code == 0
    expect not picture().contains("<animate") and picture().contains("At 0:07")
    expect run_command("inn out.svg {each("--still soon", "--speed 0")}").exit_code == 2
  })
}

test "a still's moment has to be written as a time" with scenarios {
  with_tool(() => {
    write_file("hotel.txt", "floors 5\ncar 4\nguests 1 at 0 to 3\n")
    expect run_command("hotel.txt hotel.svg --still 1:60") == CommandResult {
      exit_code: 2,
      stderr: "elevators: --still: has to be a time such as 45 or 1:30 (see --help)\n",
    }
  })
}

test "a run that fails leaves the files as they were" with scenarios {
  with_tool(() => {
    write_file("inn.svg", inn)
    expect run_command("inn.svg ./inn.svg") == CommandResult {
      exit_code: 2,
      stderr: "elevators: the picture would replace the description\n",
    }

    expect read_file("inn.svg") == inn
    expect run_command("inn ./inn").exit_code == 2 and read_file("inn") == inn

    write_file("out.svg", "old")
    write_file("bad", "floors 0")
    expect run_command("bad out.svg").exit_code == 1 and picture() == "old"
    expect run_command("inn missing/out.svg").exit_code == 3
  })
}

const before = """
  floors 6
  car 8
  party 4 at 0 to 6 bags 4 named the Okafors
  party 2 at 0 to 4 named the Lees
  """

test "a second description isn't taken for the picture" with scenarios {
  after = before.replace("car 8", "car 12")
  with_tool(() => {
    write_file("before.txt", before)
    write_file("after.txt", after)
    result = run_command("before.txt after.txt")
    expect read_file("after.txt") == after
    expect result.exit_code == 2 and result.stdout == "" and result.stderr.contains(".svg")
  })
}

test "any name that ends in .svg takes the picture, whether or not it exists" with scenarios {
  name = "{each("after", "after.txt", "")}.{each("s", "S")}{each("v", "V")}{each("g", "G")}"
  expected = printed.expected("two-parties")
  with_tool(() => {
    write_file("after.txt", before.replace("car 8", "car 12"))
    if each(false, true) { write_file(name, "old") }
    expect run_command("after.txt {name}") == CommandResult { stdout: expected }
    expect read_file(name) is some(saved) and saved.starts_with("<svg")
  })
}

test "any other name is a wrong command line, whatever the description is like" with scenarios {
  name = each(
    "out",
    "svg",
    "outsvg",
    "out.sv",
    "out.svgz",
    "out.svg.txt",
    "out.svg.",
    "a.svg/out",
    "öö.ſvg",
  )
  contents: Text? = each(none, "mine")
  with_tool(() => {
    write_file("bad", "floors 0")
    if contents is some(text) { write_file(name, text) }
    expect run_command("{each("inn", "bad", "missing")} {name}") == CommandResult {
      exit_code: 2,
      stderr: "elevators: the picture's name has to end in .svg\n",
    }

    expect read_file(name) == contents
  })
}

test "the picture reports the split party, and escapes names" with scenarios {
  with_tool(() => {
    write_file("odd", inn.replace("the choir", "<b>Tom & Jo</b>"))
    expect run_command("odd out.svg").exit_code == 0
    expect picture()
      .contains("Too large for any car:</tspan> &lt;b&gt;Tom &amp; Jo&lt;/b&gt; (5 guests")
    expect not picture().contains("<b>")
  })
}
