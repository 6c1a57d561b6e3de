// Whole reports on hotels with porters.
import server/scenarios
import ./printed { expect_report }

test "a porter takes a party's bags up" with scenarios {
  hotel = """
    floors 4
    car 8
    porters 1
    party 2 at 0 to 3 checked 2 named the Lees
    """
  report = expect_report("one-porter", hotel)

  // The porter is out of the car at 0:23, and each bag takes 20 seconds to drop.
  expect report.row("Typical wait for a bag") == ["0:43", "0:43", "0:43"]
  expect report.row("Worst wait for a bag") == ["1:03", "1:03", "1:03"]
}

test "porters share the guests' cars" with scenarios {
  hotel = """
    floors 6
    car 6
    car 6 floor 4
    porters 2 trolley 4 load 2 drop 10
    party 7 at 0 to 6 bags 1 checked 4 named the choir
    party 2 at 0 to 3 checked 3 named the Lees
    guests 2 at 0:10 to 2 checked 3 named a sales rep
    party 3 at 0:14 to 5 bags 2 named the Okafors
    guests 1 at 0:40 from 4 to 1 named Dr. Lindqvist
    party 2 at 1:10 from 2 to 6 named the swimmers
    """
  report = expect_report("shared-cars", hotel)

  // The porters take room that the Okafors need.
  expect report.row("Worst wait") == ["1:33", "1:12", "1:12"]
}

test "porters ride a service car" with scenarios {
  hotel = """
    floors 6
    car 6
    service 12 floor 3
    car 6 floor 4
    porters 2 trolley 4 load 2 drop 10
    party 7 at 0 to 6 bags 1 checked 4 named the choir
    party 2 at 0 to 3 checked 3 named the Lees
    guests 2 at 0:10 to 2 checked 3 named a sales rep
    party 3 at 0:14 to 5 bags 2 named the Okafors
    guests 1 at 0:40 from 4 to 1 named Dr. Lindqvist
    party 2 at 1:10 from 2 to 6 named the swimmers
    """
  report = expect_report("service-car", hotel)

  // These are the same guests, but the porters are out of their way.
  expect report.row("Worst wait") == ["0:33", "0:33", "0:33"]
}

test "a bus's checked bags are all at the desk as it arrives" with scenarios {
  hotel = """
    floors 2
    car 4
    porters 1 trolley 3 drop 0:15
    bus 4 at 0:10 over 2:00 checked 4 parties 1 named Alpine Tours
    """
  report = expect_report("bus-bags-at-desk", hotel)

  // The last bag has waited since 0:10, though its owner got off at 1:40.
  expect report.row("Last bag delivered at") == ["2:15", "2:15", "2:15"]
  expect report.row("Worst wait for a bag") == ["2:05", "2:05", "2:05"]
}

test "a porter isn't given a service car that's going away from them" with scenarios {
  hotel = """
    floors 10
    car 8
    service 8 floor 8
    service 8 floor 8
    porters 2 trolley 2
    party 2 at 10 to 6 checked 1 named the Lees
    party 2 at 10 to 5 checked 1 named the Okafors
    party 2 at 60 to 2 checked 2 named the Bergs
    """
  report = expect_report("service-car-going-away", hotel)
  expect report.row("Last bag delivered at") == ["2:09", "2:01", "2:09"]
}
