// Whole reports on buses whose rooms are in a block of floors.
import server/scenarios
import ./printed { expect_report }

test "a bus's parties take its block's floors in turn" with scenarios {
  hotel = """
    floors 8
    car 4
    bus 7 at 0 over 14 parties 1 to 5-7
    """
  report = expect_report("block-in-turn", hotel)

  // The first five go to 5, 6, 7, 5 and 6.
  expect report.longest(:nearest_car).contains("party 5 (1 guest), from floor 1 to 6,")
}

test "buses with blocks that overlap arrive beside one without" with scenarios {
  hotel = """
    floors 9
    car 10
    car 8 floor 5
    bus 9 at 0 bags 6 seed 3 to 8-9 named Alpine Tours
    bus 6 to 9 at 0:10 parties 2 named Nordic Coaches
    bus 8 at 0:20 seed 5 named Lakeside Travel
    """
  report = expect_report("blocks-overlap", hotel)
  expect report.longest(:nearest_car)
    .starts_with("Nordic Coaches, party 4 (2 guests), from floor 1 to 9,")
}

test "a bus's checked bags go to its block" with scenarios {
  hotel = """
    floors 7
    car 8
    porters 2 trolley 4
    bus 10 at 5 checked 7 parties 3 seed 2 to 2-4 named Alpine Tours
    bus 3 at 1:00 checked 3 to 4-4
    """
  report = expect_report("block-bags", hotel)

  // The report doesn't name the bags' floors, but how long they take depends on them.
  expect report.row("Last bag delivered at") == ["4:57", "4:57", "4:57"]
}

test "a party from a bus with a block is split and reported" with scenarios {
  hotel = """
    bus 14 at 0 bags 7 parties 7 seed 4 to 3-12 named the choir
    floors 12
    car 6
    """
  report = expect_report("block-split-party", hotel)

  // The first party takes one turn though it splits, so the fourth goes to floor 6.
  expect report.text.contains("party 1 (5 guests with 3 bags) would need 8 spaces")
  expect report.longest(:nearest_car).contains("party 4 (4 guests with 2 bags), from floor 1 to 6,")
}
