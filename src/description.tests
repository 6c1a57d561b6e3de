test "every kind of line is read, in any order" {
  text = """
    # The guests come first here.
    party 4 at 1:30 to 6 bags 3 named the Okafors
    guests 2 from 6 to 1 at 5

    car 8
    car 12 floor 6
    times close 4.5 travel 1 open 1.5 hold 0 guest 2 bag 0.25
    floors 6
    hotel Sea & Sky
    """

  expect parse(text) == Hotel {
    name: "Sea & Sky",
    floors: 6,
    cars: [CarPlan { spaces: 8, floor: 1 }, CarPlan { spaces: 12, floor: 6 }],
    times: Times { travel: 1s, open: 1.5s, hold: 0s, close: 4.5s, guest: 2s, bag: 250ms },
    arrivals: [
      Arrival {
        name: "the Okafors",
        at: 90s,
        from: 1,
        to: 6,
        load: Load { guests: 4, bags: 3 },
        is_party: true,
      },
      Arrival {
        name: "a guest on line 3",
        at: 5s,
        from: 6,
        to: 1,
        load: Load { guests: 2, bags: 0 },
        is_party: false,
      },
    ],
  }
}

test "a bus becomes its passengers" {
  hotel = parse("floors 9\ncar 8\nbus 20 at 5 over 1:00 bags 12 parties 3 seed 7 named Alpine")
  load = Load { guests: 20, bags: 12 }
  expect hotel.arrivals
    == Bus { name: "Alpine", at: 5s, over: 1m, load, largest_party: 3, seed: 7 }.unload(9)
}

test "a file from a Windows editor is read" {
  expect parse("\u{feff}floors 2\r\ncar 1\r\n") == parse("floors 2\ncar 1")
}

expect parse("car 4") fails Mistake { line: none, message: "there's no `floors` line" }
expect parse("floors 4") fails Mistake { line: none, message: "there's no `car` line" }

// Returns what's wrong with a third line.
fn mistake_in(third: Str) -> Text {
  _ = parse("floors 5\ncar 4\n{third}") catch mistake {
    expect mistake.line == 3
    return mistake.message
  }

  "nothing"
}

test "a mistake is refused, with its line" {
  expect mistake_in("lift 4").starts_with("a line can't begin with `lift`")
  expect mistake_in("floors 6") == "there's already a `floors` line"
  expect mistake_in("car 0") == "`car` has to be a whole number from 1 to 1000000, not `0`"
  expect mistake_in("car 4 floor 6") == "`floor` has to be a whole number from 1 to 5, not `6`"
  expect mistake_in("times travel 0") == "`travel` has to be more than 0"
  expect mistake_in("times open 3601")
    == "`open` has to be a time such as 2.5 or 1:30, up to 1:00:00, not `3601`"
  expect mistake_in("party 2 to 3") == "`at` is missing"
  expect mistake_in("party 2 at 0") == "`to` is missing"
  expect mistake_in("party 2 at 0 to 1") == "these guests are already on floor 1"
  expect mistake_in("party 2 at 0 to 3 bgs 1") == "a `party` line has no `bgs`"
}

test "a guest whose own bags fit no car is refused" {
  expect mistake_in("party 2 at 0 to 3 bags 6") == "nothing"
  expect mistake_in("party 2 at 0 to 3 bags 7")
    == "one guest needs 5 spaces with their bags, but the biggest car has 4"
}

test "a damaged description is read or refused, and never panics" (position: u16, new_byte: u8?) {
  var bytes = copy "floors 5\ncar 4 floor 2\ntimes open 1.5\nparty 5 at 1:30 to 3 bags 9".bytes
  index = Int(position) % bytes.size
  if new_byte is some(byte) { bytes[index] = byte } else { bytes.truncate(index) }
  _ = (parse(bytes.utf8_lossy()) catch _ { return }).guest_list()
}
