// Whole reports that turn on which car a guest is given.
import server/scenarios
import ./printed { expect_report }

test "spare room goes to the closest floor, though it's below the car's stop" with scenarios {
  hotel = """
    floors 9
    car 2
    guests 1 at 0 to 5 named Ann
    guests 1 at 0 to 9 named Ben
    guests 1 at 0 to 4 named Cy
    """
  report = expect_report("spare-room-below", hotel)

  // Cy rides with Ann, so Ben is the one who's left.
  expect report.longest(:by_destination).starts_with("Ben ")
}

test "spare room goes to the floor that's closest to any of the car's stops" with scenarios {
  hotel = """
    floors 9
    car 3
    guests 1 at 0 to 2 named Ann
    guests 1 at 0 to 9 named Ben
    guests 1 at 1 to 5 named Cy
    guests 1 at 1 to 8 named Di
    """
  report = expect_report("spare-room-any-stop", hotel)

  // Di's floor is next to Ben's, so Cy is the one who's left.
  expect report.longest(:by_destination).starts_with("Cy ")
}

test "a car turns at its furthest caller, though a nearer one called first" with scenarios {
  hotel = """
    floors 40
    car 14
    car 8 floor 17
    car 14 floor 40
    guests 1 at 0 from 17 to 18 named Ann
    party 4 at 0 from 18 to 1 bags 4 named the Okafors
    guests 1 at 0 from 12 to 1 named Bo
    guests 1 at 0 from 16 to 1 named Cy
    guests 1 at 15 from 14 to 1 named Di
    """
  report = expect_report("turn-at-furthest-caller", hotel)

  // Nearest-car gives Di car A, which turns at Cy. Sending C would end at 1:44.
  expect report.row("Last guest delivered at") == ["1:29", "1:29", "1:56"]
}

test "a guest isn't given a car that's going away from them" with scenarios {
  hotel = """
    floors 20
    car 10 floor 15
    car 10 floor 19
    guests 1 at 0 to 20 named Ann
    guests 1 at 1 from 16 to 20 named Bo
    """
  report = expect_report("car-going-away", hotel)

  // Bo gets car B, except under keep-sweeping, where both cars go down for Ann.
  expect report.row("Typical wait") == ["0:08", "0:30", "0:08"]
}

test "a car that's leaving to fetch someone isn't given a guest on its own floor" with scenarios {
  hotel = """
    floors 12
    car 10 floor 6
    car 10 floor 2
    guests 1 at 0 from 11 to 1 named Ann
    guests 1 at 0 from 6 to 1 named Bo
    guests 1 at 0 from 7 to 1 named Cy
    """
  report = expect_report("car-leaving-own-floor", hotel)

  // Car A sets off up for Ann, so Bo gets car B, and it isn't he who waits longest.
  expect report.longest(:nearest_car).starts_with("Cy (1 guest), from floor 7 to 1, waited 0:28.")
}

test "a car that has to turn counts the floors to its turn and back" with scenarios {
  hotel = """
    floors 20
    car 10 floor 15
    car 10 floor 19
    guests 1 at 0 to 20 named Ann
    guests 1 at 1 from 12 to 20 named Bo
    """
  report = expect_report("floors-to-turn-and-back", hotel)

  // Car A has 24 floors to go and B has 7, so nearest-car gives Bo car B.
  expect report.row("Typical wait") == ["0:16", "0:30", "0:30"]
}

test "a car that has to turn wins a tie if it's the earlier" with scenarios {
  hotel = """
    floors 12
    car 10 floor 5
    car 10 floor 11
    guests 1 at 0 to 9 named Ann
    guests 1 at 0 from 4 to 8 named Bo
    """
  report = expect_report("turning-car-wins-tie", hotel)

  // Both cars have 7 floors to go to Bo. He gets the one that fetches Ann first.
  expect report.longest(:nearest_car).starts_with("Bo (1 guest), from floor 4 to 8, waited 0:24.")
}

test "a car that has to turn loses a tie if it's the later" with scenarios {
  hotel = """
    floors 12
    car 10 floor 11
    car 10 floor 5
    guests 1 at 0 to 9 named Ann
    guests 1 at 0 from 4 to 8 named Bo
    """
  report = expect_report("turning-car-loses-tie", hotel)

  // With the cars swapped, he gets the free one.
  expect report.longest(:nearest_car).starts_with("Bo (1 guest), from floor 4 to 8, waited 0:16.")
}

test "a call doesn't move to a closer car that comes free later" with scenarios {
  hotel = """
    floors 30
    car 8
    car 8 floor 30
    guests 1 at 0 to 2 named Ann
    guests 1 at 6 to 5 named Bo
    """
  report = expect_report("call-stays", hotel)

  // Bo waits for car B to come from the top, except under keep-sweeping.
  expect report.row("Worst wait") == ["1:00", "0:16", "1:00"]
}

test "nearest-car sets room aside only for the first group behind a button" with scenarios {
  hotel = """
    floors 12
    car 4
    car 4 floor 12
    guests 1 at 0 from 3 to 8 named Ann
    party 4 at 0 from 3 to 8 named the Okafors
    guests 1 at 0 from 5 to 8 named Bo
    """
  report = expect_report("lone-guest-first", hotel)

  // Only Ann's space counts, so Bo is given car A too, and car B is called once it has left.
  expect report.longest(:nearest_car)
    .starts_with("the Okafors (4 guests), from floor 3 to 8, waited 0:26.")
}

test "so if a party is first, its car has no room for a guest on another floor" with scenarios {
  hotel = """
    floors 12
    car 4
    car 4 floor 12
    party 4 at 0 from 3 to 8 named the Okafors
    guests 1 at 0 from 3 to 8 named Ann
    guests 1 at 0 from 5 to 8 named Bo
    """
  report = expect_report("party-first", hotel)

  // The Okafors fill car A, so Bo is given car B, which then can't come for Ann until he's out.
  expect report.longest(:nearest_car).starts_with("Ann (1 guest), from floor 3 to 8, waited 0:48.")
}
