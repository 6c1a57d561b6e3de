// A chart of how many guests are waiting, with a line that sweeps across it as the film plays.
import markup
import ./clock
import ./crowd { Headcount }
import ./film { Film }
import ./track { Track, short }

pub const height = 92
const plot_top = 20
const plot_bottom = 70
const max_ticks = 8

// `scale` is the number of guests at the top of the chart. Charts that share it can be compared.
pub fn draw(counts: [Headcount], scale: Int, width: Int, film: Film) -> Html {
  var outline = "M0 {plot_bottom}"
  for count in counts {
    y = F64(plot_bottom) - F64((plot_bottom - plot_top) * count.guests) / F64(max(scale, 1))
    outline.add("H{x_of(count.at, width, film)}V{short(y, 1)}")
  }

  labels: List<Html> = ticks(film.start, film.end).map(time => {
    x = x_of(time, width, film)
    "<path class=\"axis\" d=\"M{x} {plot_bottom}v4\"/><text class=\"tick\" x=\"{x}\" y=\"{plot_bottom + 14}\">{clock.show(time)}</text>"
  })

  var playhead = Track(film.start, track.position(0, 0))
  playhead.glide(film.start, film.end, track.position(width, 0))
  line = film.follow(playhead, "<path class=\"playhead\" d=\"M0 {plot_top - 3}V{plot_bottom}\"/>")
  most = counts.map(count => count.guests).max() else 0
  """
    <text class="note" y="12">Guests waiting, at most {most.with_commas()} at once</text>
    <path class="area" d="{outline}z"/><path class="axis" d="M0 {plot_bottom}h{width}"/>{labels}{line}
    """
}

fn x_of(time: Duration, width: Int, film: Film) -> Text {
  short(
    F64(width) * (time - film.start).float_seconds() / (film.end - film.start).float_seconds(),
    1,
  )
}

// Returns a few round times between these two, and none before 0:00.
fn ticks(start: Duration, end: Duration) -> List<Duration> {
  shortest = (end - start) / max_ticks
  step = [5s, 10s, 30s, 1m, 2m, 5m, 10m, 30m].first_where(round => round >= shortest)
    else shortest.round_up(1h)

  var times = List<Duration>(), time = max(start, 0s).round_up(step)
  while time <= end {
    times.push(time)
    time += step
  }

  times
}

expect ticks(-3s, 200s) == [0s, 30s, 60s, 90s, 120s, 150s, 180s]
expect ticks(9h - 3s, 19h) == [10h, 12h, 14h, 16h, 18h]

test "the chart steps up and down with the crowd" {
  film = Film { start: 0s, end: 100s, speed: 1, poster: 25s, is_still: true }
  chart = draw([Headcount { at: 10s, guests: 2 }, Headcount { at: 50s, guests: 0 }], 4, 200, film)
  expect chart.text().contains(`d="M0 70H20V45H100V70z"`)
  expect chart.text().contains("translate(50 0)")
}
