import ./description
import ./hotels { Sample }

test "any hotel can be drawn, as a film or at any moment" (sample: Sample, moment: u8?) {
  compared = comparison.compare(sample.hotel()) catch _ { return }
  picture = svg(compared, Options { speed: 5, still: moment.map(seconds => 1s * seconds) })
  expect picture.contains("<animate") == (moment is none)
  expect not picture.contains("NaN")

  if moment is none {
    guests = compared.hotel.arrivals.sum(arrival => arrival.load.guests)
    expect picture.count(`<use href="#guest"/>`) == 3 * guests
  }
}

test "so can any hotel with porters" (sample: Sample, seed: u32, has_service: Bool, moment: u8?) {
  staffed = hotels.with_porters(sample.hotel(), seed)
  hotel = if has_service { hotels.with_service_cars(staffed, seed) } else { staffed }
  compared = comparison.compare(hotel) catch _ { return }
  picture = svg(compared, Options { speed: 5, still: moment.map(seconds => 1s * seconds) })
  expect picture.count(`<use href="#porter"/>`) == 3 * hotel.porter_count()
  if moment is none {
    expect picture.count(`<use href="#checked"/>`) == 3 * hotel.checked.size
  }
}

test "the picture has the porters' line and rows, and marks service cars among the others" {
  compared = comparison.compare(description.parse("""
    floors 3
    service 7
    car 2
    porters 2
    guests 3 at 0 to 3 checked 1
    """))
  picture = svg(compared, Options { speed: 5, still: none })
  expect picture.count(">2 porters, 1 checked bag, 1 service car<") == 1
  expect picture.count(">{each(compared.bag_rows().map(row => row.label))}<") == 3
  expect picture.contains(">A · 7<") and picture.contains(">B · 2<")
  expect picture.count(">SERVICE<") == 3 and picture.count(`class="service-car"`) == 3
  expect picture.contains("B passed: ") and not picture.contains("A passed: ")
}

fn still_of(porters: Int, time: Duration) -> Text {
  text = "floors 2\ncar 7\nporters {porters}\nguests 1 at 1:00 to 2 checked 19"
  svg(comparison.compare(description.parse(text)), Options { speed: 5, still: time })
}

test "a still shows one count of the bags at the desk, even outside the film" {
  (time, bags) = each((0s, "0 bags"), (1m, "13 bags"), (1h, "0 bags"))
  picture = still_of(1, time)
  expect picture.count(" at the desk<") == 3 and picture.count(">{bags} at the desk<") == 3
}

test "of the porters who are never needed, ten are drawn and the rest are counted" {
  picture = still_of(1_000_000, 1m)
  expect picture.count(`<use href="#porter"/>`) == 3 * (4 + 10)
  expect picture.count(">+ 999,986 free porters<") == 3
}
