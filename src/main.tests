// These tests run the real main on a simulated machine.
import server/scenarios { CommandResult, read_file, run_command, start_command, write_file }

const inn = """
  hotel The Inn
  floors 3
  car 4
  times travel 1 open 1 hold 1 close 1 guest 1 bag 0
  party 5 at 0 to 3 bags 1 named the choir
  guests 1 at 2 from 2 to 1 named Ann
  """

fn with_tool(scene: fn()) {
  scenarios.run(main, autostart: false, files: [("inn", inn)], scene)
}

fn expect_table(hotel: Str, expected: Str) {
  with_tool(() => {
    write_file("hotel.txt", hotel)
    expect run_command("hotel.txt hotel.svg") == CommandResult { stdout: expected }
  })
}

test "the table, the longest waits and the split party are printed" with scenarios {
  expected = """
    The Inn: 3 floors, 1 car, 6 guests with 1 bag

                             Nearest car  Keep sweeping  Group by destination
    Typical wait                    0:01           0:01                  0:01
    9 in 10 wait at most            0:22           0:22                  0:22
    Worst wait                      0:22           0:22                  0:22
    Typical wait and ride           0:12           0:12                  0:12
    Worst wait and ride             0:31           0:31                  0:31
    Last guest delivered at         0:31           0:31                  0:31

    Guests passed by                   3              3                     3
      going the other way              1              1                     1
      car full                         2              2                     2
      no room for bags                 0              0                     0
      party won't split                0              0                     0
      doors closing                    0              0                     0
      not their car                    0              0                     0

    Who waited longest
      Nearest car: the choir (2 guests), from floor 1 to 3, waited 0:22. Passed by: car full (1).
      Keep sweeping: the choir (2 guests), from floor 1 to 3, waited 0:22. Passed by: car full (1).
      Group by destination: the choir (2 guests), from floor 1 to 3, waited 0:22. Passed by: car full (1).

    Parties too large for any car
      the choir (5 guests with 1 bag) would need 6 spaces, and had to split into 3 + 2.

    """
  with_tool(() => {
    expect run_command("inn out.svg") == CommandResult { stdout: expected }
  })
}

test "a name can't send control characters to the terminal" with scenarios {
  with_tool(() => {
    write_file("odd", inn.replace("choir", "\u{1b}[2J"))
    result = run_command("odd out.svg")
    expect result.exit_code == 0 and not result.stdout.contains("\u{1b}")
  })
}

test "each failure has its message and exit code" with scenarios {
  with_tool(() => {
    write_file("bad", "floors 3\ncar 4\nparty 2 to 3")
    expect run_command("bad out.svg")
      == CommandResult { exit_code: 1, stderr: "elevators: bad:3: `at` is missing\n" }

    write_file("empty", "floors 3\ncar 4")
    expect run_command("empty out.svg")
      == CommandResult { exit_code: 1, stderr: "elevators: empty: no guests arrive\n" }
    expect run_command("x out.svg")
      == CommandResult { exit_code: 2, stderr: "elevators: \"x\": no such file or folder\n" }
    expect run_command("").exit_code == 2
    expect run_command("--help").stdout.contains("usage")
    expect run_command("--help").stdout.contains("has to end in .svg")
  })
}

test "a setting after `named` is a mistake in the description" with scenarios {
  (lines, word) = each(
    ("party 4 at 0 to 6 named the Okafors bags 4\nparty 2 at 0 to 4 named the Lees", "bags"),
    ("guests 2 at 0 to 3 named a late diner from 5", "from"),
    ("bus 20 at 0:15 bags 12 named Alpine Tours over 2:00", "over"),
  )

  with_tool(() => {
    write_file("late", "floors 6\ncar 8\n{lines}\n")
    expect run_command("late out.svg") == CommandResult {
      exit_code: 1,
      stderr: "elevators: late:3: `named` has to come last, but `{word}` follows it\n",
    }

    expect read_file("out.svg") is none
  })
}

test "a mistake about porters is reported with its line" with scenarios {
  (lines, message) = each(
    ("car 8\nparty 2 at 0 to 3 checked 2", "3: checked bags need a `porters` line"),
    (
      "car 12\nservice 6\nporters 1\nparty 2 at 0 to 3 checked 2",
      "4: a porter needs 7 spaces with a full trolley, but the biggest service car has 6",
    ),
    (
      "car 8\nporters 1\nparty 2 at 0 to 3 checked 2\nparty 2 at 0 from 4 to 1 checked 2",
      "5: bags can only be checked in the lobby, not on floor 4",
    ),
    (
      "car 8\nporters 1\nparty 2 at 0 to 3 named the Lees checked 2",
      "4: `named` has to come last, but `checked` follows it",
    ),
  )

  with_tool(() => {
    write_file("hotel.txt", "floors 4\n{lines}\n")
    expect run_command("hotel.txt hotel.svg")
      == CommandResult { exit_code: 1, stderr: "elevators: hotel.txt:{message}\n" }
  })
}

test "names that only look like settings are kept" with scenarios {
  hotel = """
    floors 5
    car 2
    party 2 at 0 to 3 named the party from 3M
    party 2 at 0 from 4 to 1 named the couple from 412
    guests 1 at 0 to 2 named top seed 2 From 9
    party 3 at 0 to 5 named dinner at 7:30
    """

  expected = """
    The hotel: 5 floors, 1 car, 8 guests

                             Nearest car  Keep sweeping  Group by destination
    Typical wait                    0:26           0:26                  0:26
    9 in 10 wait at most            1:24           1:24                  1:24
    Worst wait                      1:24           1:24                  1:24
    Typical wait and ride           0:43           0:43                  0:43
    Worst wait and ride             1:43           1:43                  1:43
    Last guest delivered at         1:43           1:43                  1:43

    Guests passed by                   4              4                     4
      going the other way              0              0                     0
      car full                         4              4                     4
      no room for bags                 0              0                     0
      party won't split                0              0                     0
      doors closing                    0              0                     0
      not their car                    0              0                     0

    Who waited longest
      Nearest car: dinner at 7:30 (2 guests), from floor 1 to 5, waited 1:24. Passed by: car full (2).
      Keep sweeping: dinner at 7:30 (2 guests), from floor 1 to 5, waited 1:24. Passed by: car full (2).
      Group by destination: dinner at 7:30 (2 guests), from floor 1 to 5, waited 1:24. Passed by: car full (2).

    Parties too large for any car
      dinner at 7:30 (3 guests) would need 3 spaces, and had to split into 2 + 1.

    """
  expect_table(hotel, expected)
}

test "spare room goes to the closest floor, though it's below the car's stop" with scenarios {
  hotel = """
    floors 9
    car 2
    guests 1 at 0 to 5 named Ann
    guests 1 at 0 to 9 named Ben
    guests 1 at 0 to 4 named Cy
    """

  expected = """
    The hotel: 9 floors, 1 car, 3 guests

                             Nearest car  Keep sweeping  Group by destination
    Typical wait                    0:03           0:03                  0:03
    9 in 10 wait at most            0:59           0:59                  0:43
    Worst wait                      0:59           0:59                  0:43
    Typical wait and ride           0:36           0:36                  0:28
    Worst wait and ride             1:14           1:14                  1:08
    Last guest delivered at         1:14           1:14                  1:08

    Guests passed by                   1              1                     1
      going the other way              0              0                     0
      car full                         1              1                     1
      no room for bags                 0              0                     0
      party won't split                0              0                     0
      doors closing                    0              0                     0
      not their car                    0              0                     0

    Who waited longest
      Nearest car: Cy (1 guest), from floor 1 to 4, waited 0:59. Passed by: car full (1).
      Keep sweeping: Cy (1 guest), from floor 1 to 4, waited 0:59. Passed by: car full (1).
      Group by destination: Ben (1 guest), from floor 1 to 9, waited 0:43. Passed by: car full (1).

    """
  expect_table(hotel, expected)
}

test "spare room goes to the floor that's closest to any of the car's stops" with scenarios {
  hotel = """
    floors 9
    car 3
    guests 1 at 0 to 2 named Ann
    guests 1 at 0 to 9 named Ben
    guests 1 at 1 to 5 named Cy
    guests 1 at 1 to 8 named Di
    """

  expected = """
    The hotel: 9 floors, 1 car, 4 guests

                             Nearest car  Keep sweeping  Group by destination
    Typical wait                    0:03           0:03                  0:03
    9 in 10 wait at most            1:07           1:07                  1:07
    Worst wait                      1:07           1:07                  1:07
    Typical wait and ride           0:28           0:28                  0:34
    Worst wait and ride             1:30           1:30                  1:24
    Last guest delivered at         1:31           1:31                  1:25

    Guests passed by                   1              1                     1
      going the other way              0              0                     0
      car full                         1              1                     1
      no room for bags                 0              0                     0
      party won't split                0              0                     0
      doors closing                    0              0                     0
      not their car                    0              0                     0

    Who waited longest
      Nearest car: Di (1 guest), from floor 1 to 8, waited 1:07. Passed by: car full (1).
      Keep sweeping: Di (1 guest), from floor 1 to 8, waited 1:07. Passed by: car full (1).
      Group by destination: Cy (1 guest), from floor 1 to 5, waited 1:07. Passed by: car full (1).

    """
  expect_table(hotel, expected)
}

test "a car turns at its furthest caller, though a nearer one called first" with scenarios {
  hotel = """
    floors 40
    car 14
    car 8 floor 17
    car 14 floor 40
    guests 1 at 0 from 17 to 18 named Ann
    party 4 at 0 from 18 to 1 bags 4 named the Okafors
    guests 1 at 0 from 12 to 1 named Bo
    guests 1 at 0 from 16 to 1 named Cy
    guests 1 at 15 from 14 to 1 named Di
    """

  expected = """
    The hotel: 40 floors, 3 cars, 8 guests with 4 bags

                             Nearest car  Keep sweeping  Group by destination
    Typical wait                    0:13           0:13                  0:36
    9 in 10 wait at most            0:56           0:56                  1:17
    Worst wait                      0:56           0:56                  1:17
    Typical wait and ride           1:06           1:06                  1:53
    Worst wait and ride             1:29           1:29                  1:56
    Last guest delivered at         1:29           1:29                  1:56

    Guests passed by                   3              3                     3
      going the other way              2              2                     3
      car full                         3              3                     0
      no room for bags                 0              0                     0
      party won't split                0              0                     0
      doors closing                    0              0                     0
      not their car                    0              0                     0

    Who waited longest
      Nearest car: Bo (1 guest), from floor 12 to 1, waited 0:56. Passed by: going the other way (1), car full (1).
      Keep sweeping: Bo (1 guest), from floor 12 to 1, waited 0:56. Passed by: going the other way (1), car full (1).
      Group by destination: Bo (1 guest), from floor 12 to 1, waited 1:17. Passed by: going the other way (1).

    """
  expect_table(hotel, expected)
}

test "a guest isn't given a car that's going away from them" with scenarios {
  hotel = """
    floors 20
    car 10 floor 15
    car 10 floor 19
    guests 1 at 0 to 20 named Ann
    guests 1 at 1 from 16 to 20 named Bo
    """

  expected = """
    The hotel: 20 floors, 2 cars, 2 guests

                             Nearest car  Keep sweeping  Group by destination
    Typical wait                    0:08           0:30                  0:08
    9 in 10 wait at most            0:30           0:55                  0:30
    Worst wait                      0:30           0:55                  0:30
    Typical wait and ride           0:25           1:12                  0:25
    Worst wait and ride             1:17           1:17                  1:17
    Last guest delivered at         1:17           1:17                  1:17

    Guests passed by                   0              1                     0
      going the other way              0              1                     0
      car full                         0              0                     0
      no room for bags                 0              0                     0
      party won't split                0              0                     0
      doors closing                    0              0                     0
      not their car                    0              0                     0

    Who waited longest
      Nearest car: Ann (1 guest), from floor 1 to 20, waited 0:30. Never passed by.
      Keep sweeping: Bo (1 guest), from floor 16 to 20, waited 0:55. Passed by: going the other way (1).
      Group by destination: Ann (1 guest), from floor 1 to 20, waited 0:30. Never passed by.

    """
  expect_table(hotel, expected)
}

test "a car that's leaving to fetch someone isn't given a guest on its own floor" with scenarios {
  hotel = """
    floors 12
    car 10 floor 6
    car 10 floor 2
    guests 1 at 0 from 11 to 1 named Ann
    guests 1 at 0 from 6 to 1 named Bo
    guests 1 at 0 from 7 to 1 named Cy
    """

  expected = """
    The hotel: 12 floors, 2 cars, 3 guests

                             Nearest car  Keep sweeping  Group by destination
    Typical wait                    0:12           0:20                  0:12
    9 in 10 wait at most            0:28           0:36                  0:28
    Worst wait                      0:28           0:36                  0:28
    Typical wait and ride           0:49           0:57                  0:49
    Worst wait and ride             0:50           0:58                  0:50
    Last guest delivered at         0:50           0:58                  0:50

    Guests passed by                   2              1                     2
      going the other way              2              1                     2
      car full                         0              0                     0
      no room for bags                 0              0                     0
      party won't split                0              0                     0
      doors closing                    0              0                     0
      not their car                    0              0                     0

    Who waited longest
      Nearest car: Cy (1 guest), from floor 7 to 1, waited 0:28. Passed by: going the other way (1).
      Keep sweeping: Cy (1 guest), from floor 7 to 1, waited 0:36. Passed by: going the other way (1).
      Group by destination: Cy (1 guest), from floor 7 to 1, waited 0:28. Passed by: going the other way (1).

    """
  expect_table(hotel, expected)
}

test "a porter isn't given a service car that's going away from them" with scenarios {
  hotel = """
    floors 10
    car 8
    service 8 floor 8
    service 8 floor 8
    porters 2 trolley 2
    party 2 at 10 to 6 checked 1 named the Lees
    party 2 at 10 to 5 checked 1 named the Okafors
    party 2 at 60 to 2 checked 2 named the Bergs
    """

  expected = """
    The hotel: 10 floors, 1 car, 6 guests
    2 porters, 4 checked bags, 2 service cars

                             Nearest car  Keep sweeping  Group by destination
    Typical wait                    0:04           0:04                  0:04
    9 in 10 wait at most            0:12           0:12                  0:12
    Worst wait                      0:12           0:12                  0:12
    Typical wait and ride           0:25           0:25                  0:25
    Worst wait and ride             0:34           0:34                  0:34
    Last guest delivered at         1:25           1:25                  1:25

    Guests passed by                   0              0                     0
      going the other way              0              0                     0
      car full                         0              0                     0
      no room for bags                 0              0                     0
      party won't split                0              0                     0
      doors closing                    0              0                     0
      not their car                    0              0                     0

    Typical wait for a bag          1:01           1:01                  1:01
    Worst wait for a bag            1:41           1:39                  1:41
    Last bag delivered at           2:09           2:01                  2:09

    Who waited longest
      Nearest car: the Bergs (2 guests), from floor 1 to 2, waited 0:12. Never passed by.
      Keep sweeping: the Bergs (2 guests), from floor 1 to 2, waited 0:12. Never passed by.
      Group by destination: the Bergs (2 guests), from floor 1 to 2, waited 0:12. Never passed by.

    """
  expect_table(hotel, expected)
}

test "a car that has to turn counts the floors to its turn and back" with scenarios {
  hotel = """
    floors 20
    car 10 floor 15
    car 10 floor 19
    guests 1 at 0 to 20 named Ann
    guests 1 at 1 from 12 to 20 named Bo
    """

  expected = """
    The hotel: 20 floors, 2 cars, 2 guests

                             Nearest car  Keep sweeping  Group by destination
    Typical wait                    0:16           0:30                  0:30
    9 in 10 wait at most            0:30           0:47                  0:59
    Worst wait                      0:30           0:47                  0:59
    Typical wait and ride           0:41           1:12                  1:25
    Worst wait and ride             1:17           1:17                  1:25
    Last guest delivered at         1:17           1:17                  1:26

    Guests passed by                   1              1                     1
      going the other way              1              1                     1
      car full                         0              0                     0
      no room for bags                 0              0                     0
      party won't split                0              0                     0
      doors closing                    0              0                     0
      not their car                    0              0                     0

    Who waited longest
      Nearest car: Ann (1 guest), from floor 1 to 20, waited 0:30. Never passed by.
      Keep sweeping: Bo (1 guest), from floor 12 to 20, waited 0:47. Passed by: going the other way (2).
      Group by destination: Bo (1 guest), from floor 12 to 20, waited 0:59. Passed by: going the other way (1).

    """
  expect_table(hotel, expected)
}

test "a car that has to turn wins a tie if it's the earlier" with scenarios {
  hotel = """
    floors 12
    car 10 floor 5
    car 10 floor 11
    guests 1 at 0 to 9 named Ann
    guests 1 at 0 from 4 to 8 named Bo
    """

  expected = """
    The hotel: 12 floors, 2 cars, 2 guests

                             Nearest car  Keep sweeping  Group by destination
    Typical wait                    0:10           0:10                  0:10
    9 in 10 wait at most            0:24           0:16                  0:16
    Worst wait                      0:24           0:16                  0:16
    Typical wait and ride           0:41           0:33                  0:33
    Worst wait and ride             0:51           0:35                  0:35
    Last guest delivered at         0:51           0:35                  0:35

    Guests passed by                   1              1                     1
      going the other way              1              1                     1
      car full                         0              0                     0
      no room for bags                 0              0                     0
      party won't split                0              0                     0
      doors closing                    0              0                     0
      not their car                    0              0                     0

    Who waited longest
      Nearest car: Bo (1 guest), from floor 4 to 8, waited 0:24. Passed by: going the other way (1).
      Keep sweeping: Bo (1 guest), from floor 4 to 8, waited 0:16. Passed by: going the other way (1).
      Group by destination: Bo (1 guest), from floor 4 to 8, waited 0:16. Passed by: going the other way (1).

    """
  expect_table(hotel, expected)
}

test "a car that has to turn loses a tie if it's the later" with scenarios {
  hotel = """
    floors 12
    car 10 floor 11
    car 10 floor 5
    guests 1 at 0 to 9 named Ann
    guests 1 at 0 from 4 to 8 named Bo
    """

  expected = """
    The hotel: 12 floors, 2 cars, 2 guests

                             Nearest car  Keep sweeping  Group by destination
    Typical wait                    0:10           0:10                  0:10
    9 in 10 wait at most            0:16           0:16                  0:16
    Worst wait                      0:16           0:16                  0:16
    Typical wait and ride           0:33           0:33                  0:33
    Worst wait and ride             0:35           0:35                  0:35
    Last guest delivered at         0:35           0:35                  0:35

    Guests passed by                   1              1                     1
      going the other way              1              1                     1
      car full                         0              0                     0
      no room for bags                 0              0                     0
      party won't split                0              0                     0
      doors closing                    0              0                     0
      not their car                    0              0                     0

    Who waited longest
      Nearest car: Bo (1 guest), from floor 4 to 8, waited 0:16. Passed by: going the other way (1).
      Keep sweeping: Bo (1 guest), from floor 4 to 8, waited 0:16. Passed by: going the other way (1).
      Group by destination: Bo (1 guest), from floor 4 to 8, waited 0:16. Passed by: going the other way (1).

    """
  expect_table(hotel, expected)
}

test "a call doesn't move to a closer car that comes free later" with scenarios {
  hotel = """
    floors 30
    car 8
    car 8 floor 30
    guests 1 at 0 to 2 named Ann
    guests 1 at 6 to 5 named Bo
    """

  expected = """
    The hotel: 30 floors, 2 cars, 2 guests

                             Nearest car  Keep sweeping  Group by destination
    Typical wait                    0:02           0:02                  0:02
    9 in 10 wait at most            1:00           0:16                  1:00
    Worst wait                      1:00           0:16                  1:00
    Typical wait and ride           0:13           0:13                  0:13
    Worst wait and ride             1:17           0:33                  1:17
    Last guest delivered at         1:23           0:39                  1:23

    Guests passed by                   1              1                     1
      going the other way              0              0                     0
      car full                         0              0                     0
      no room for bags                 0              0                     0
      party won't split                0              0                     0
      doors closing                    1              1                     1
      not their car                    0              0                     0

    Who waited longest
      Nearest car: Bo (1 guest), from floor 1 to 5, waited 1:00. Passed by: doors closing (1).
      Keep sweeping: Bo (1 guest), from floor 1 to 5, waited 0:16. Passed by: doors closing (1).
      Group by destination: Bo (1 guest), from floor 1 to 5, waited 1:00. Passed by: doors closing (1).

    """
  expect_table(hotel, expected)
}

test "a porter takes a party's bags up" with scenarios {
  hotel = """
    floors 4
    car 8
    porters 1
    party 2 at 0 to 3 checked 2 named the Lees
    """

  expected = """
    The hotel: 4 floors, 1 car, 2 guests
    1 porter, 2 checked bags, 0 service cars

                             Nearest car  Keep sweeping  Group by destination
    Typical wait                    0:02           0:02                  0:02
    9 in 10 wait at most            0:02           0:02                  0:02
    Worst wait                      0:02           0:02                  0:02
    Typical wait and ride           0:21           0:21                  0:21
    Worst wait and ride             0:21           0:21                  0:21
    Last guest delivered at         0:21           0:21                  0:21

    Guests passed by                   0              0                     0
      going the other way              0              0                     0
      car full                         0              0                     0
      no room for bags                 0              0                     0
      party won't split                0              0                     0
      doors closing                    0              0                     0
      not their car                    0              0                     0

    Typical wait for a bag          0:43           0:43                  0:43
    Worst wait for a bag            1:03           1:03                  1:03
    Last bag delivered at           1:03           1:03                  1:03

    Who waited longest
      Nearest car: the Lees (2 guests), from floor 1 to 3, waited 0:02. Never passed by.
      Keep sweeping: the Lees (2 guests), from floor 1 to 3, waited 0:02. Never passed by.
      Group by destination: the Lees (2 guests), from floor 1 to 3, waited 0:02. Never passed by.

    """
  expect_table(hotel, expected)
}

test "porters share the guests' cars" with scenarios {
  hotel = """
    floors 6
    car 6
    car 6 floor 4
    porters 2 trolley 4 load 2 drop 10
    party 7 at 0 to 6 bags 1 checked 4 named the choir
    party 2 at 0 to 3 checked 3 named the Lees
    guests 2 at 0:10 to 2 checked 3 named a sales rep
    party 3 at 0:14 to 5 bags 2 named the Okafors
    guests 1 at 0:40 from 4 to 1 named Dr. Lindqvist
    party 2 at 1:10 from 2 to 6 named the swimmers
    """

  expected = """
    The hotel: 6 floors, 2 cars, 17 guests with 3 bags
    2 porters, 10 checked bags, 0 service cars

                             Nearest car  Keep sweeping  Group by destination
    Typical wait                    0:10           0:08                  0:08
    9 in 10 wait at most            1:33           1:12                  1:12
    Worst wait                      1:33           1:12                  1:12
    Typical wait and ride           0:33           0:36                  0:36
    Worst wait and ride             1:56           1:35                  1:35
    Last guest delivered at         2:10           2:02                  2:02

    Guests passed by                   8              7                     7
      going the other way              3              3                     3
      car full                         5              4                     4
      no room for bags                 0              0                     0
      party won't split                3              5                     5
      doors closing                    0              0                     0
      not their car                    0              0                     0

    Typical wait for a bag          1:56           1:54                  1:54
    Worst wait for a bag            2:59           2:59                  2:59
    Last bag delivered at           3:09           3:09                  3:09

    Who waited longest
      Nearest car: the Okafors (3 guests with 2 bags), from floor 1 to 5, waited 1:33. Passed by: car full (1), party won't split (2).
      Keep sweeping: the Okafors (3 guests with 2 bags), from floor 1 to 5, waited 1:12. Passed by: car full (1), party won't split (2).
      Group by destination: the Okafors (3 guests with 2 bags), from floor 1 to 5, waited 1:12. Passed by: car full (1), party won't split (2).

    Parties too large for any car
      the choir (7 guests with 1 bag) would need 8 spaces, and had to split into 5 + 2.

    """
  expect_table(hotel, expected)
}

test "porters ride a service car" with scenarios {
  hotel = """
    floors 6
    car 6
    service 12 floor 3
    car 6 floor 4
    porters 2 trolley 4 load 2 drop 10
    party 7 at 0 to 6 bags 1 checked 4 named the choir
    party 2 at 0 to 3 checked 3 named the Lees
    guests 2 at 0:10 to 2 checked 3 named a sales rep
    party 3 at 0:14 to 5 bags 2 named the Okafors
    guests 1 at 0:40 from 4 to 1 named Dr. Lindqvist
    party 2 at 1:10 from 2 to 6 named the swimmers
    """

  expected = """
    The hotel: 6 floors, 2 cars, 17 guests with 3 bags
    2 porters, 10 checked bags, 1 service car

                             Nearest car  Keep sweeping  Group by destination
    Typical wait                    0:10           0:08                  0:08
    9 in 10 wait at most            0:33           0:33                  0:33
    Worst wait                      0:33           0:33                  0:33
    Typical wait and ride           0:32           0:32                  0:32
    Worst wait and ride             0:56           0:56                  0:56
    Last guest delivered at         1:42           1:42                  1:42

    Guests passed by                   8              7                     7
      going the other way              3              3                     3
      car full                         5              4                     4
      no room for bags                 0              0                     0
      party won't split                0              0                     0
      doors closing                    0              0                     0
      not their car                    0              0                     0

    Typical wait for a bag          1:07           1:07                  1:07
    Worst wait for a bag            2:55           2:55                  2:55
    Last bag delivered at           3:05           3:05                  3:05

    Who waited longest
      Nearest car: the Okafors (3 guests with 2 bags), from floor 1 to 5, waited 0:33. Passed by: car full (1).
      Keep sweeping: the Okafors (3 guests with 2 bags), from floor 1 to 5, waited 0:33. Passed by: car full (1).
      Group by destination: the Okafors (3 guests with 2 bags), from floor 1 to 5, waited 0:33. Passed by: car full (1).

    Parties too large for any car
      the choir (7 guests with 1 bag) would need 8 spaces, and had to split into 5 + 2.

    """
  expect_table(hotel, expected)
}

test "a bus's checked bags are all at the desk as it arrives" with scenarios {
  hotel = """
    floors 2
    car 4
    porters 1 trolley 3 drop 0:15
    bus 4 at 0:10 over 2:00 checked 4 parties 1 named Alpine Tours
    """

  expected = """
    The hotel: 2 floors, 1 car, 4 guests
    1 porter, 4 checked bags, 0 service cars

                             Nearest car  Keep sweeping  Group by destination
    Typical wait                    0:04           0:04                  0:04
    9 in 10 wait at most            0:15           0:15                  0:15
    Worst wait                      0:15           0:15                  0:15
    Typical wait and ride           0:16           0:16                  0:16
    Worst wait and ride             0:26           0:26                  0:26
    Last guest delivered at         1:59           1:59                  1:59

    Guests passed by                   0              0                     0
      going the other way              0              0                     0
      car full                         0              0                     0
      no room for bags                 0              0                     0
      party won't split                0              0                     0
      doors closing                    0              0                     0
      not their car                    0              0                     0

    Typical wait for a bag          1:06           1:06                  1:06
    Worst wait for a bag            2:05           2:05                  2:05
    Last bag delivered at           2:15           2:15                  2:15

    Who waited longest
      Nearest car: Alpine Tours, party 2 (1 guest), from floor 1 to 2, waited 0:15. Never passed by.
      Keep sweeping: Alpine Tours, party 2 (1 guest), from floor 1 to 2, waited 0:15. Never passed by.
      Group by destination: Alpine Tours, party 2 (1 guest), from floor 1 to 2, waited 0:15. Never passed by.

    """
  expect_table(hotel, expected)
}

test "porters with no bags to take don't show in the report" with scenarios {
  with_tool(() => {
    write_file("idle", "{inn}\nporters 2 trolley 3{each("", "\nservice 9")}")
    expect run_command("idle out.svg") == run_command("inn out.svg")
  })
}

test "a bus's parties take its block's floors in turn" with scenarios {
  hotel = """
    floors 8
    car 4
    bus 7 at 0 over 14 parties 1 to 5-7
    """

  expected = """
    The hotel: 8 floors, 1 car, 7 guests

                             Nearest car  Keep sweeping  Group by destination
    Typical wait                    0:02           0:02                  0:02
    9 in 10 wait at most            0:55           0:55                  0:55
    Worst wait                      0:55           0:55                  0:55
    Typical wait and ride           0:40           0:40                  0:40
    Worst wait and ride             1:32           1:32                  1:32
    Last guest delivered at         1:42           1:42                  1:42

    Guests passed by                   3              3                     3
      going the other way              0              0                     0
      car full                         3              3                     3
      no room for bags                 0              0                     0
      party won't split                0              0                     0
      doors closing                    0              0                     0
      not their car                    0              0                     0

    Who waited longest
      Nearest car: the bus on line 3, party 5 (1 guest), from floor 1 to 6, waited 0:55. Passed by: car full (1).
      Keep sweeping: the bus on line 3, party 5 (1 guest), from floor 1 to 6, waited 0:55. Passed by: car full (1).
      Group by destination: the bus on line 3, party 5 (1 guest), from floor 1 to 6, waited 0:55. Passed by: car full (1).

    """
  expect_table(hotel, expected)
}

test "buses with blocks that overlap arrive beside one without" with scenarios {
  hotel = """
    floors 9
    car 10
    car 8 floor 5
    bus 9 at 0 bags 6 seed 3 to 8-9 named Alpine Tours
    bus 6 to 9 at 0:10 parties 2 named Nordic Coaches
    bus 8 at 0:20 seed 5 named Lakeside Travel
    """

  expected = """
    The hotel: 9 floors, 2 cars, 23 guests with 6 bags

                             Nearest car  Keep sweeping  Group by destination
    Typical wait                    0:10           0:08                  0:10
    9 in 10 wait at most            0:56           0:54                  0:56
    Worst wait                      0:59           0:57                  0:59
    Typical wait and ride           0:53           0:51                  0:53
    Worst wait and ride             1:39           1:37                  1:39
    Last guest delivered at         2:11           2:09                  2:11

    Guests passed by                  12             12                    12
      going the other way              0              0                     0
      car full                         7              7                     7
      no room for bags                 0              0                     0
      party won't split                6              6                     6
      doors closing                    1              1                     1
      not their car                    0              0                     0

    Who waited longest
      Nearest car: Nordic Coaches, party 4 (2 guests), from floor 1 to 9, waited 0:59. Passed by: car full (1), party won't split (1).
      Keep sweeping: Nordic Coaches, party 4 (2 guests), from floor 1 to 9, waited 0:57. Passed by: car full (1), party won't split (1).
      Group by destination: Nordic Coaches, party 4 (2 guests), from floor 1 to 9, waited 0:59. Passed by: car full (1), party won't split (1).

    """
  expect_table(hotel, expected)
}

test "a bus's checked bags go to its block" with scenarios {
  hotel = """
    floors 7
    car 8
    porters 2 trolley 4
    bus 10 at 5 checked 7 parties 3 seed 2 to 2-4 named Alpine Tours
    bus 3 at 1:00 checked 3 to 4-4
    """

  expected = """
    The hotel: 7 floors, 1 car, 13 guests
    2 porters, 10 checked bags, 0 service cars

                             Nearest car  Keep sweeping  Group by destination
    Typical wait                    0:17           0:17                  0:17
    9 in 10 wait at most            1:09           1:09                  1:09
    Worst wait                      1:09           1:09                  1:09
    Typical wait and ride           0:45           0:45                  0:45
    Worst wait and ride             1:34           1:34                  1:34
    Last guest delivered at         2:28           2:28                  2:28

    Guests passed by                   8              8                     8
      going the other way              0              0                     0
      car full                         6              6                     6
      no room for bags                 0              0                     0
      party won't split                0              0                     0
      doors closing                    2              2                     2
      not their car                    0              0                     0

    Typical wait for a bag          2:26           2:26                  2:26
    Worst wait for a bag            3:57           3:57                  3:57
    Last bag delivered at           4:57           4:57                  4:57

    Who waited longest
      Nearest car: the bus on line 5, party 1 (3 guests), from floor 1 to 4, waited 1:09. Passed by: car full (1).
      Keep sweeping: the bus on line 5, party 1 (3 guests), from floor 1 to 4, waited 1:09. Passed by: car full (1).
      Group by destination: the bus on line 5, party 1 (3 guests), from floor 1 to 4, waited 1:09. Passed by: car full (1).

    """
  expect_table(hotel, expected)
}

test "a party from a bus with a block is split and reported" with scenarios {
  hotel = """
    bus 14 at 0 bags 7 parties 7 seed 4 to 3-12 named the choir
    floors 12
    car 6
    """

  expected = """
    The hotel: 12 floors, 1 car, 14 guests with 7 bags

                             Nearest car  Keep sweeping  Group by destination
    Typical wait                    0:33           0:33                  0:33
    9 in 10 wait at most            1:31           1:31                  1:31
    Worst wait                      1:31           1:31                  1:31
    Typical wait and ride           0:53           0:53                  0:53
    Worst wait and ride             1:58           1:58                  1:58
    Last guest delivered at         2:19           2:19                  2:19

    Guests passed by                  11             11                    11
      going the other way              0              0                     0
      car full                        11             11                    11
      no room for bags                 0              0                     0
      party won't split                4              4                     4
      doors closing                    0              0                     0
      not their car                    0              0                     0

    Who waited longest
      Nearest car: the choir, party 4 (4 guests with 2 bags), from floor 1 to 6, waited 1:31. Passed by: car full (1), party won't split (1).
      Keep sweeping: the choir, party 4 (4 guests with 2 bags), from floor 1 to 6, waited 1:31. Passed by: car full (1), party won't split (1).
      Group by destination: the choir, party 4 (4 guests with 2 bags), from floor 1 to 6, waited 1:31. Passed by: car full (1), party won't split (1).

    Parties too large for any car
      the choir, party 1 (5 guests with 3 bags) would need 8 spaces, and had to split into 3 + 2.

    """
  expect_table(hotel, expected)
}

test "a mistake in a block is reported with its line" with scenarios {
  (lines, number) = each(
    ("bus 10 at 0 to 1-3", 3),
    ("bus 10 at 0 to 4-6\nbus 10 at 0 to 4-7", 4),
    ("bus 10 at 0 to 5\nbus 10 at 0 to 5-3", 4),
    ("bus 10 at 0 to 3-4\nparty 4 at 0 to 3-4", 4),
  )

  with_tool(() => {
    write_file("hotel.txt", "floors 6\ncar 8\n{lines}\n")
    result = run_command("hotel.txt hotel.svg")
    expect result.exit_code == 1 and result.stdout == "" and read_file("hotel.svg") is none
    expect result.stderr.starts_with("elevators: hotel.txt:{number}: `to` has to be ")
  })
}

test "a reader that goes away ends the tool with 141" with scenarios {
  with_tool(() => {
    process = start_command("inn out.svg")
    process.close_output()
    expect process.wait_for_exit(1m) == 141
  })
}

fn picture() -> Text { read_file("out.svg") else panic("no picture was saved") }

test "the picture is animated, unless a still is asked for" with scenarios {
  with_tool(() => {
    expect run_command("inn out.svg --speed 2").exit_code == 0
    expect picture().contains("<animate") and picture().contains("Shown at 2× speed")
    expect run_command("inn out.svg --still 0:07").exit_code == 0
    expect not picture().contains("<animate") and picture().contains("At 0:07")
    expect run_command("inn out.svg {each("--still soon", "--speed 0")}").exit_code == 2
  })
}

test "a run that fails leaves the files as they were" with scenarios {
  with_tool(() => {
    write_file("inn.svg", inn)
    expect run_command("inn.svg ./inn.svg") == CommandResult {
      exit_code: 2,
      stderr: "elevators: the picture would replace the description\n",
    }

    expect read_file("inn.svg") == inn
    expect run_command("inn ./inn").exit_code == 2 and read_file("inn") == inn

    write_file("out.svg", "old")
    write_file("bad", "floors 0")
    expect run_command("bad out.svg").exit_code == 1 and picture() == "old"
    expect run_command("inn missing/out.svg").exit_code == 3
  })
}

const before = """
  floors 6
  car 8
  party 4 at 0 to 6 bags 4 named the Okafors
  party 2 at 0 to 4 named the Lees
  """

test "a second description isn't taken for the picture" with scenarios {
  after = before.replace("car 8", "car 12")
  with_tool(() => {
    write_file("before.txt", before)
    write_file("after.txt", after)
    result = run_command("before.txt after.txt")
    expect read_file("after.txt") == after
    expect result.exit_code == 2 and result.stdout == "" and result.stderr.contains(".svg")
  })
}

test "any name that ends in .svg takes the picture, whether or not it exists" with scenarios {
  name = "{each("after", "after.txt", "")}.{each("s", "S")}{each("v", "V")}{each("g", "G")}"
  expected = """
    The hotel: 6 floors, 1 car, 6 guests with 4 bags

                             Nearest car  Keep sweeping  Group by destination
    Typical wait                    0:02           0:02                  0:02
    9 in 10 wait at most            0:08           0:08                  0:08
    Worst wait                      0:08           0:08                  0:08
    Typical wait and ride           0:42           0:42                  0:42
    Worst wait and ride             0:42           0:42                  0:42
    Last guest delivered at         0:42           0:42                  0:42

    Guests passed by                   0              0                     0
      going the other way              0              0                     0
      car full                         0              0                     0
      no room for bags                 0              0                     0
      party won't split                0              0                     0
      doors closing                    0              0                     0
      not their car                    0              0                     0

    Who waited longest
      Nearest car: the Lees (2 guests), from floor 1 to 4, waited 0:08. Never passed by.
      Keep sweeping: the Lees (2 guests), from floor 1 to 4, waited 0:08. Never passed by.
      Group by destination: the Lees (2 guests), from floor 1 to 4, waited 0:08. Never passed by.

    """
  with_tool(() => {
    write_file("after.txt", before.replace("car 8", "car 12"))
    if each(false, true) { write_file(name, "old") }
    expect run_command("after.txt {name}") == CommandResult { stdout: expected }
    expect read_file(name) is some(saved) and saved.starts_with("<svg")
  })
}

test "any other name is a wrong command line, whatever the description is like" with scenarios {
  name = each(
    "out",
    "svg",
    "outsvg",
    "out.sv",
    "out.svgz",
    "out.svg.txt",
    "out.svg.",
    "a.svg/out",
    "öö.ſvg",
  )
  contents: Text? = each(none, "mine")
  with_tool(() => {
    write_file("bad", "floors 0")
    if contents is some(text) { write_file(name, text) }
    expect run_command("{each("inn", "bad", "missing")} {name}") == CommandResult {
      exit_code: 2,
      stderr: "elevators: the picture's name has to end in .svg\n",
    }

    expect read_file(name) == contents
  })
}

test "the picture reports the split party, and escapes names" with scenarios {
  with_tool(() => {
    write_file("odd", inn.replace("the choir", "<b>Tom & Jo</b>"))
    expect run_command("odd out.svg").exit_code == 0
    expect picture()
      .contains("Too large for any car:</tspan> &lt;b&gt;Tom &amp; Jo&lt;/b&gt; (5 guests")
    expect not picture().contains("<b>")
  })
}
