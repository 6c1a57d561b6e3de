// The whole picture: a building for each rule, side by side.
import markup
import ./comparison { Comparison }
import ./film { Film }
import ./layout { Layout }
import ./scoreboard { Scoreboard }
import ./stage { Stage }
import ./cutaway
import ./clock
import ./report
import ./crowd
import ./figures
import ./marks
import ./chart
import ./desk
import ./trolleys

const style: Html = embed "style.html"

const margin = 28
const gutter = 36
const subtitle_level = 62
const legend_drop = 30  // from the last line below the title
const legend_gap = 24
const rule_heading_height = 40
const section_gap = 14
const notice_height = 18

// The film starts a little before the first guest, and lingers on the end.
const lead_in = 3s
const lead_out = 10s

pub data Options { speed: Int, still: Duration? }

// What the buildings' panels have in common.
data Page {
  comparison: read Comparison,
  layout: Layout,
  film: Film,
  board: Scoreboard,
  largest_crowd: Int,
  porters_line: Text?,
}

pub fn svg(comparison: Comparison, options: Options) -> Text {
  busiest = comparison.outcomes
      .flat_map(outcome => crowd.headcounts(outcome.journeys))
      .max_by(count => count.guests)
    else panic("a comparison has guests")
  film = Film {
    start: comparison.guests.groups[0].arrives - lead_in,
    end: last_movement(comparison) + lead_out,
    speed: options.speed,
    poster: options.still else busiest.at,
    is_still: options.still is not none,
  }

  board = Scoreboard {
    times: comparison.time_rows(),
    passing: comparison.passing_rows(),
    bags: comparison.bag_rows(),
  }

  page = Page {
    comparison,
    layout: Layout(comparison),
    film,
    board,
    largest_crowd: busiest.guests,
    porters_line: report.porters_overview(comparison.hotel),
  }

  page.draw().xml()
}

fn last_movement(comparison: Comparison) -> Duration {
  var last = 0s
  for outcome in comparison.outcomes {
    for event in outcome.run.events { last = max(last, event.end) }
    for event in outcome.porters_run().events { last = max(last, event.end) }
  }

  last
}

fn Page.panel_width(self) -> Int { max(@layout.width, scoreboard.min_width) }

fn Page.chart_top(self) -> Int { rule_heading_height + @layout.ground() + section_gap }

fn Page.board_top(self) -> Int { @chart_top() + chart.height }

fn Page.draw(self) -> Html {
  hotel = @comparison.hotel
  var porters_line: Html = "", legend_level = subtitle_level + legend_drop
  if @porters_line is some(line) {
    porters_line =
      "<text class=\"note\" x=\"{margin}\" y=\"{subtitle_level + notice_height}\">{line}</text>"
    legend_level += notice_height
  }

  heading_height = legend_level + legend_gap
  var parts = List<Html>(), right = margin - gutter
  for rule in 0..@comparison.outcomes.size {
    parts.push(
      "<g class=\"panel\" transform=\"translate({right + gutter} {heading_height})\">{@panel(rule)}</g>\n"
    )
    right += gutter + @panel_width()
  }

  var bottom = heading_height + @board_top() + @board.height() + section_gap
  for split in @comparison.guests.splits {
    bottom += notice_height
    parts.push(
      "<text x=\"{margin}\" y=\"{bottom}\"><tspan class=\"warning\">Too large for any car:</tspan> {report.describe_split(split)}</text>\n"
    )
  }

  pace = if @film.is_still {
    "At {clock.show(@film.poster)}"
  } else {
    "Shown at {@film.speed}× speed"
  }

  """
    <svg xmlns="http://www.w3.org/2000/svg" viewBox="0 0 {right + margin} {bottom + margin}">
    <title>{hotel.name}</title>
    {style}<defs>{figures.symbols}{trolleys.symbols}<g id="shell">{cutaway.shell(hotel, @layout)}</g></defs>
    <rect class="paper" width="{right + margin}" height="{bottom + margin}"/>
    <text class="title" x="{margin}" y="42">{hotel.name}</text>
    <text class="note" x="{margin}" y="{subtitle_level}">{report.overview(@comparison)}. {pace}.</text>{porters_line}
    <g transform="translate({margin} {legend_level})">{scoreboard.legend(has_porters: hotel.porters is not none)}</g>
    {parts}</svg>

    """
}

fn Page.panel(self, rule: Size) -> Html {
  outcome = @comparison.outcomes[rule]
  stage = Stage(@comparison, rule, @layout, @film)
  width = @panel_width()
  finish = outcome.finish()

  // Checked bags may still be on their way.
  who = if @comparison.hotel.checked.is_empty() { "All" } else { "Guests" }
  done = @film.during(
    finish,
    @film.end,
    "<text class=\"cell done\" x=\"{width}\" y=\"14\">{who} delivered at {clock.show(finish)}</text>",
  )
  waiting = chart.draw(crowd.headcounts(outcome.journeys), @largest_crowd, width, @film)
  """
    <text class="rule" y="14">{outcome.run.rule.title}</text>{done}
    <text class="note" y="31">{outcome.run.rule.summary}</text>
    <g transform="translate({(width - @layout.width) / 2} {rule_heading_height})">{building(stage)}</g>
    <g transform="translate(0 {@chart_top()})">{waiting}</g>
    <g class="table" transform="translate(0 {@board_top()})">{@board.draw(rule, width)}</g>
    """
}

// Each layer is in front of those before it.
fn building(stage: Stage) -> Html {
  cars = cutaway.cars(stage)
  """
    <use href="#shell"/>{desk.draw(stage)}
    <g class="cars">{cars.backs}</g>
    <g class="guests">{figures.draw(stage)}</g>
    <g class="porters">{trolleys.draw(stage)}</g>
    <g class="dots">{stage.outcome.journeys.map(journey => marks.dots(stage, journey))}</g>
    <g class="captions">{marks.captions(stage)}</g>
    <g class="doors">{cars.doors}</g>
    """
}
