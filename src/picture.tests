import ./hotels { Sample }

test "any hotel can be drawn, as a film or at any moment" (sample: Sample, moment: u8?) {
  compared = comparison.compare(sample.hotel()) catch _ { return }
  picture = svg(compared, Options { speed: 5, still: moment.map(seconds => 1s * seconds) })
  expect picture.contains("<animate") == (moment is none)
  expect not picture.contains("NaN")

  if moment is none {
    guests = compared.hotel.arrivals.sum(arrival => arrival.load.guests)
    expect picture.count(`<use href="#guest"/>`) == 3 * guests
  }
}
