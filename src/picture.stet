// The whole picture: a building for each rule, side by side.
import markup
import ./comparison { Comparison, Outcome }
import ./film { Film }
import ./layout { Layout }
import ./scoreboard { Scoreboard }
import ./cutaway
import ./clock
import ./report
import ./crowd
import ./figures
import ./marks
import ./chart

const style: Html = embed "style.html"

const margin = 28
const gutter = 36
const heading_height = 116
const rule_heading_height = 40
const section_gap = 14
const notice_height = 18

// The film starts a little before the first guest, and lingers on the end.
const lead_in = 3s
const lead_out = 10s

pub data Options { speed: Int, still: Duration? }

// What the buildings' panels have in common.
data Page {
  comparison: read Comparison,
  layout: Layout,
  film: Film,
  board: Scoreboard,
  largest_crowd: Int,
}

pub fn svg(comparison: Comparison, options: Options) -> Text {
  busiest = comparison.outcomes
      .flat_map(outcome => crowd.headcounts(outcome.journeys))
      .max_by(count => count.guests)
    else panic("a comparison has guests")
  film = Film {
    start: comparison.guests.groups[0].arrives - lead_in,
    end: last_movement(comparison) + lead_out,
    speed: options.speed,
    poster: options.still else busiest.at,
    is_still: options.still is not none,
  }

  board = Scoreboard { times: comparison.time_rows(), passing: comparison.passing_rows() }
  Page { comparison, layout: Layout(comparison), film, board, largest_crowd: busiest.guests }.draw()
    .xml()
}

fn last_movement(comparison: Comparison) -> Duration {
  var last = 0s
  for outcome in comparison.outcomes {
    for event in outcome.run.events { last = max(last, event.end) }
  }

  last
}

fn Page.panel_width(self) -> Int { max(@layout.width, scoreboard.min_width) }

fn Page.chart_top(self) -> Int { rule_heading_height + @layout.ground() + section_gap }

fn Page.board_top(self) -> Int { @chart_top() + chart.height }

fn Page.draw(self) -> Html {
  hotel = @comparison.hotel
  var parts = List<Html>(), right = margin - gutter
  for rule in 0..@comparison.outcomes.size {
    parts.push(
      "<g class=\"panel\" transform=\"translate({right + gutter} {heading_height})\">{@panel(rule)}</g>\n"
    )
    right += gutter + @panel_width()
  }

  var bottom = heading_height + @board_top() + @board.height() + section_gap
  for split in @comparison.guests.splits {
    bottom += notice_height
    parts.push(
      "<text x=\"{margin}\" y=\"{bottom}\"><tspan class=\"warning\">Too large for any car:</tspan> {report.describe_split(split)}</text>\n"
    )
  }

  pace = if @film.is_still {
    "At {clock.show(@film.poster)}"
  } else {
    "Shown at {@film.speed}× speed"
  }

  """
    <svg xmlns="http://www.w3.org/2000/svg" viewBox="0 0 {right + margin} {bottom + margin}">
    <title>{hotel.name}</title>
    {style}<defs>{figures.symbols}<g id="shell">{cutaway.shell(hotel, @layout)}</g></defs>
    <rect class="paper" width="{right + margin}" height="{bottom + margin}"/>
    <text class="title" x="{margin}" y="42">{hotel.name}</text>
    <text class="note" x="{margin}" y="62">{report.overview(@comparison)}. {pace}.</text>
    <g transform="translate({margin} 92)">{scoreboard.legend()}</g>
    {parts}</svg>

    """
}

fn Page.panel(self, rule: Size) -> Html {
  outcome = @comparison.outcomes[rule]
  width = @panel_width()
  finish = outcome.finish()
  done = @film.during(
    finish,
    @film.end,
    "<text class=\"cell done\" x=\"{width}\" y=\"14\">All delivered at {clock.show(finish)}</text>",
  )
  waiting = chart.draw(crowd.headcounts(outcome.journeys), @largest_crowd, width, @film)
  """
    <text class="rule" y="14">{outcome.run.rule.title}</text>{done}
    <text class="note" y="31">{outcome.run.rule.summary}</text>
    <g transform="translate({(width - @layout.width) / 2} {rule_heading_height})">{@building(outcome)}</g>
    <g transform="translate(0 {@chart_top()})">{waiting}</g>
    <g class="table" transform="translate(0 {@board_top()})">{@board.draw(rule, width)}</g>
    """
}

fn Page.building(self, outcome: Outcome) -> Html {
  Outcome { run, journeys, service: _ } = outcome
  times = @comparison.hotel.times
  cars = cutaway.cars(@comparison.hotel, run, @layout, @film)
  spots = crowd.spots(journeys, @layout.columns, times)
  stage = figures.Stage { layout: @layout, film: @film, times, journeys, spots }
  names = @comparison.guests.names
  stories = journeys.map(journey => report.describe_journey(names[journey.group.id], journey))
  """
    <use href="#shell"/>
    <g class="cars">{cars.backs}</g>
    <g class="guests">{figures.draw(stage, run.events, stories)}</g>
    <g class="dots">{journeys.map(journey => marks.dots(stage, journey))}</g>
    <g class="captions">{marks.captions(stage, run.events)}</g>
    <g class="doors">{cars.doors}</g>
    """
}
