import random

test "every kind of line is read, in any order" {
  text = """
    # The guests come first here.
    party 4 at 1:30 to 6 bags 3 named the Okafors
    guests 2 from 6 to 1 at 5

    car 8
    car 12 floor 6
    times close 4.5 travel 1 open 1.5 hold 0 guest 2 bag 0.25
    floors 6
    hotel Sea & Sky
    """

  expect parse(text) == Hotel {
    name: "Sea & Sky",
    floors: 6,
    cars: [CarPlan { spaces: 8, floor: 1 }, CarPlan { spaces: 12, floor: 6 }],
    times: Times { travel: 1s, open: 1.5s, hold: 0s, close: 4.5s, guest: 2s, bag: 250ms },
    arrivals: [
      Arrival {
        name: "the Okafors",
        at: 90s,
        from: 1,
        to: 6,
        load: Load { guests: 4, bags: 3 },
        is_party: true,
      },
      Arrival {
        name: "a guest on line 3",
        at: 5s,
        from: 6,
        to: 1,
        load: Load { guests: 2, bags: 0 },
        is_party: false,
      },
    ],
  }
}

test "a bus becomes its passengers" {
  hotel = parse("floors 9\ncar 8\nbus 20 at 5 over 1:00 bags 12 parties 3 seed 7 named Alpine")
  load = Load { guests: 20, bags: 12 }
  expect hotel.arrivals
    == Bus { name: "Alpine", at: 5s, over: 1m, load, largest_party: 3, seed: 7 }.unload(9)
}

// Returns the floor of each party, in a hotel of 9 floors with these buses.
fn floors_of(buses: Str) -> List<Int> {
  parse("floors 9\ncar 8\n{buses}").arrivals.map(party => party.to)
}

test "a block is one floor or a range of them, and each bus takes its own turns" {
  expect floors_of("bus 4 at 0 parties 1 to {each("5-7", "05-+7")}") == [5, 6, 7, 5]
  expect floors_of("bus 2 at 0 parties 1 to {each("9", "9-9")}") == [9, 9]
  expect floors_of("bus 2 at 0 parties 1 to 2-9\nbus 3 at 0 parties 1 to 2-3") == [2, 3, 2, 3, 2]
}

test "a party that has to split takes one turn" {
  list = parse("floors 12\ncar 6\nbus 14 at 0 bags 7 parties 7 seed 4 to 3-12").guest_list()
  expect list.splits.map(split => split.party.name) == ["the bus on line 3, party 1"]
  expect list.groups.map(group => group.to)[..3] == [3, 3, 4]
}

test "porters, service cars and checked bags are read" {
  hotel = parse("""
    party 2 at 9 to 3 bags 1 checked 2
    service 12 floor 3
    car 4
    service 2
    guests 2 at 5 to 2 checked 1
    bus 1 at 7 checked 1 parties 1
    porters 2 drop 0:15 trolley 11 load 0.5
    floors 3
    """)

  expect hotel.porters == Porters { count: 2, trolley: 11, load: 500ms, drop: 15s }
  expect hotel.cars == [CarPlan { spaces: 4, floor: 1 }]
  expect hotel.service_cars == [
    ServiceCar { plan: CarPlan { spaces: 12, floor: 3 }, cars_before: 0 },
    ServiceCar { plan: CarPlan { spaces: 2, floor: 1 }, cars_before: 2 },
  ]

  expect hotel.arrivals.map(arrival => arrival.load.bags) == [1, 0, 0]
  expect hotel.checked.map(bag => (bag.at, bag.to))
    == [(9s, 3), (9s, 3), (5s, 2), (7s, hotel.arrivals[2].to)]
}

expect parse("floors 2\ncar 7\nporters 1").porters
  == Porters { count: 1, trolley: 6, load: 3s, drop: 20s }

test "a file from a Windows editor is read" {
  expect parse("\u{feff}floors 2\r\ncar 1\r\n") == parse("floors 2\ncar 1")
}

expect parse("car 4") fails Mistake { line: none, message: "there's no `floors` line" }
expect parse("floors 4") fails Mistake { line: none, message: "there's no `car` line" }

// Returns what's wrong with a third line.
fn mistake_in(third: Str) -> Text {
  _ = parse("floors 5\ncar 4\n{third}") catch mistake {
    expect mistake.line == 3
    return mistake.message
  }

  "nothing"
}

test "a mistake is refused, with its line" {
  expect mistake_in("lift 4").starts_with("a line can't begin with `lift`")
  expect mistake_in("floors 6") == "there's already a `floors` line"
  expect mistake_in("car 0") == "`car` has to be a whole number from 1 to 1000000, not `0`"
  expect mistake_in("car 4 floor 6") == "`floor` has to be a whole number from 1 to 5, not `6`"
  expect mistake_in("times travel 0") == "`travel` has to be more than 0"
  expect mistake_in("times open 3601")
    == "`open` has to be a time such as 2.5 or 1:30, up to 1:00:00, not `3601`"
  expect mistake_in("party 2 to 3") == "`at` is missing"
  expect mistake_in("party 2 at 0") == "`to` is missing"
  expect mistake_in("party 2 at 0 to 1") == "these guests are already on floor 1"
  expect mistake_in("party 2 at 0 to 3 bgs 1") == "a `party` line has no `bgs`"
}

test "of several mistakes on a line, a setting in the name is reported first" {
  keyword = each("guests", "party", "bus")
  expect mistake_in("{keyword} 0 at soon foo 1 named Ann checked 1 bags 2") == misplaced("checked")
  expect mistake_in("{keyword} 2 foo 1 to 9 at soon").starts_with("`at` has to be a time")
}

test "a block has to be above the lobby, in the hotel and in order" {
  (first, last) = (each(0..=6), each(0..=6))
  expect (mistake_in("bus 2 at 0 to {first}-{last}") == "nothing") == (2 <= first <= last <= 5)
  expect (mistake_in("bus 2 at 0 to {first}") == "nothing") == (2 <= first <= 5)
}

test "a block of any other form is refused" {
  block = each(
    "3-",
    "-3",
    "-",
    "2-3-4",
    "2--3",
    "-2-3",
    "2,3",
    "2–3",
    "2.0",
    "top",
    "2-99999999999999999999",
  )
  expect mistake_in("bus 2 at 0 to {block}")
    == "`to` has to be a whole number from 2 to 5, or two with a hyphen and the lower first, not `{block}`"
  expect mistake_in("bus 2 at 0 to {each("2 - 3", "2 -3", "2- 3")}") != "nothing"
}

test "only a bus takes a block" {
  expect mistake_in("{each("guests", "party")} 2 at 0 to 3-3")
    == "`to` has to be a whole number from 1 to 5, not `3-3`"
}

test "a mistake about porters is refused, with its line" {
  expect mistake_in("party 2 at 0 to 3 checked 1") == "checked bags need a `porters` line"
  expect mistake_in("bus 2 at 0 checked 1") == "checked bags need a `porters` line"
  expect mistake_in("service 9") == "a service car needs a `porters` line"
  expect mistake_in("guests 2 at 0 from 2 to 3 checked 1\nporters 1 trolley 1")
    == "bags can only be checked in the lobby, not on floor 2"
  expect mistake_in("guests 2 at 0 from 2 to 3 checked 0") == "nothing"
  expect mistake_in("porters 0").starts_with("`porters` has to be a whole number from 1 ")
  expect mistake_in("porters 1 trolley 0").starts_with("`trolley` has to be a whole number from 1 ")
  expect parse("porters 1\nporters 1\nfloors 2\ncar 9") fails Mistake { line: 2, .. }
  expect parse("porters 1\nfloors 2\nservice 9") fails Mistake { line: none, .. }

  step = each("load", "drop")
  expect mistake_in("porters 1 {step} 0") == "`{step}` has to be more than 0"
  expect mistake_in("porters 1 {step} 3600.001").starts_with("`{step}` has to be a time")
  expect mistake_in("porters 1 trolley 1 {step} 1:00:00") == "nothing"
}

test "a full trolley and its porter have to fit a car that porters may use" {
  expect mistake_in("porters 1 trolley 3") == "nothing"
  expect mistake_in("porters 1 trolley 4")
    == "a porter needs 5 spaces with a full trolley, but the biggest car has 4"
  expect mistake_in("porters 1 trolley 4\nservice 1\nservice 5") == "nothing"
  expect mistake_in("porters 1 trolley 3\nservice 3")
    == "a porter needs 4 spaces with a full trolley, but the biggest service car has 3"
}

test "a service car makes no room for guests" {
  expect mistake_in("guests 1 at 0 to 3 bags 4\nporters 1\nservice 9")
    == "one guest needs 5 spaces with their bags, but the biggest car has 4"
}

test "a guest whose own bags fit no car is refused" {
  expect mistake_in("party 2 at 0 to 3 bags 6") == "nothing"
  expect mistake_in("party 2 at 0 to 3 bags 7")
    == "one guest needs 5 spaces with their bags, but the biggest car has 4"
}

test "a damaged description is read or refused, and never panics" (position: u16, new_byte: u8?) {
  var bytes = copy "floors 5\ncar 4 floor 2\ntimes open 1.5\nparty 5 at 1:30 to 3 bags 9".bytes
  index = Int(position) % bytes.size
  if new_byte is some(byte) { bytes[index] = byte } else { bytes.truncate(index) }
  _ = (parse(bytes.utf8_lossy()) catch _ { return }).guest_list()
}

// Every setting that a line with a name can have.
fn settings_of(keyword: Str) -> List<Text> {
  if keyword == "bus" {
    return ["at 0:15", "over 2:00", "to 3-4", "bags 3", "checked 0", "parties 2", "seed 7"]
  }

  ["at 0:15", "from 2", "to 4", "bags 3", "checked 0"]
}

fn misplaced(word: Str) -> Text { "`named` has to come last, but `{word}` follows it" }

test "wherever `named` is among the settings, none of them is lost" (seed: Int) {
  keyword = each("guests", "party", "bus")
  var settings = settings_of(keyword), rng = random.new(seed)
  rng.shuffle(edit settings)
  for place in 0..=settings.size {
    (before, after) = (settings[..place].join(" "), settings[place..].join(" "))
    expected = if after.is_empty() { "nothing" } else { misplaced(after.cut(' ').0) }
    expect mistake_in("{keyword} 2 {before} named the Lees {after}") == expected
  }
}

// Returns the name that a third line gives, without the number that a bus adds for each party.
fn name_in(third: Str) -> Text {
  parse("floors 5\ncar 4\n{third}").arrivals[0].name.trim_suffix(", party 1")
}

const values: List<Text> = [
  "4", "0", "007", "+4", "-4", "1000001", "99999999999999999999", "-99999999999999999999", "2.5",
  "7:30", "1:02:03.5", "1001:00:00", "99999999999999999999:00", "99999999999999999999.5",
]

const other_words: List<Text> = ["3M", "four", "4,", "4.", "1,000", "7:30pm", "1:5", "1:60", "-"]

test "a name is kept as it is, unless it has a value for a setting that its line hasn't given" {
  keyword = each("guests", "party", "bus")
  word = each(
    "at",
    "from",
    "to",
    "bags",
    "checked",
    "over",
    "parties",
    "seed",
    "Bags",
    "handbags",
    "party",
    "floor",
  )
  is_its_setting = settings_of(keyword).any(setting => setting.starts_with("{word} "))
  full = "{keyword} 2 {settings_of(keyword).join(" ")}"
  short =
    "{keyword} 2 {settings_of(keyword).filter(setting => not setting.starts_with(word)).join(" ")}"
  for next in values + other_words {
    for name in ["{word} {next}", "the {word} {word} {next} club"] {
      expect name_in("{full} named {name}") == name
      if is_its_setting and values.has(next) {
        expect mistake_in("{short} named {name}") == misplaced(word)
      } else if is_its_setting and (word == "at" or (word == "to" and keyword != "bus")) {
        expect mistake_in("{short} named {name}") == "`{word}` is missing"
      } else {
        expect name_in("{short} named {name}") == name
      }
    }
  }
}

test "a block isn't lost in a bus's name, in range or not" {
  block = each("3-4", "4-3", "1-99", "+3-04", "-3--4", "3-99999999999999999999")
  expect mistake_in("bus 2 at 0 named Alpine to {block} Tours") == misplaced("to")
  expect name_in("bus 2 at 0 to 2 named Alpine to {block}") == "Alpine to {block}"
}

test "a range only counts after a bus's `to`" {
  name = each("to 3-", "to 2-3-4", "to 3-D", "to é-4", "open at 9-5", "bags 3-4", "To 3-4")
  expect name_in("bus 2 at 0 named {name}") == name
  expect mistake_in("party 2 at 0 named the Lees to 3-4") == "`to` is missing"
}

test "a setting's word needs its value directly after it to count" {
  name = each("4 bags", "bags of 4", "bags")
  expect name_in("party 2 at 0 to 3 named {name}") == name
}

test "a line that has run into a name stays in it" {
  expect name_in("guests 1 at 0 to 2 named Ann bus 40 at 0:30") == "Ann bus 40 at 0:30"
}

test "the hotel's name may have any words" {
  expect parse("floors 2\ncar 1\nhotel Inn named at 5 floors 9").name == "Inn named at 5 floors 9"
}
