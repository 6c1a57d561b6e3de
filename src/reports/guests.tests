// Whole reports on guests and their parties.
import server/scenarios
import ./printed { expect_report }

test "names that only look like settings are kept" with scenarios {
  hotel = """
    floors 5
    car 2
    party 2 at 0 to 3 named the party from 3M
    party 2 at 0 from 4 to 1 named the couple from 412
    guests 1 at 0 to 2 named top seed 2 From 9
    party 3 at 0 to 5 named dinner at 7:30
    """
  report = expect_report("names-like-settings", hotel)
  expect report.longest(:nearest_car).starts_with("dinner at 7:30 (2 guests)")
}

test "lines may come in any order, and times are shown by the clock" with scenarios {
  hotel = """
    # Breakfast, with the lines in no order.
    party 2 at 7:30:00 from 4 to 1 bags 1 named the Lees
    guests 1 at 7:30:02.5 to 3 checked 0

    times travel 1.5 open 1 hold 0 close 2 guest 0.5 bag 0.25
    porters 2 trolley 3
    car 4 floor 2
    floors 4
    hotel Sea & Sky
    """
  report = expect_report("lines-in-no-order", hotel, options: "--speed 10")
  expect report.row("Last guest delivered at") == ["7:30:21", "7:30:21", "7:30:21"]
  expect report.picture_hash() == "330b584eebb2ebb2efde2012f5ecd1ab8cc1e1b33cb85b48a2f1d0ede3f7d80f"
}

test "one guest is passed by for her bags, and another as the doors close" with scenarios {
  hotel = """
    floors 5
    car 4
    party 2 at 0 to 5 named the Lees
    guests 1 at 1 to 3 bags 2 named Ann
    guests 1 at 7 to 2 named Bo
    """
  report = expect_report("passed-for-bags-and-doors", hotel, options: "--still 0:08")
  expect report.row("no room for bags") == ["1", "1", "1"]
  expect report.row("doors closing") == ["1", "1", "1"]
  expect report.picture_hash() == "4cd494eb4ecd3242ee092274c2e9c625fd2bc98ef2da4a9480ab5ba916473d63"
}

test "a party that fits only the biggest car waits for it" with scenarios {
  hotel = """
    floors 6
    car 2
    car 5 floor 6
    party 3 at 0 to 4 bags 2 named the Bergs
    guests 1 at 0 from 5 to 2 named Ann
    """
  report = expect_report("only-the-biggest-car", hotel)
  expect report.row("party won't split") == ["3", "3", "3"]
}
