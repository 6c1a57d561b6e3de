// Whole reports on guests and their parties.
import server/scenarios
import ./printed { expect_report }

test "names that only look like settings are kept" with scenarios {
  hotel = """
    floors 5
    car 2
    party 2 at 0 to 3 named the party from 3M
    party 2 at 0 from 4 to 1 named the couple from 412
    guests 1 at 0 to 2 named top seed 2 From 9
    party 3 at 0 to 5 named dinner at 7:30
    """
  report = expect_report("names-like-settings", hotel)
  expect report.longest(:nearest_car).starts_with("dinner at 7:30 (2 guests)")
}
