// The whole picture: a building for each rule, side by side.
import markup
import ./comparison { Comparison, Outcome }
import ./film { Film }
import ./layout { Layout }
import ./cutaway
import ./clock
import ./report
import ./crowd
import ./figures
import ./marks

const style: Html = embed "style.html"

const margin = 28
const gutter = 36
const heading_height = 92
const rule_heading_height = 40

// The film starts a little before the first guest, and lingers on the end.
const lead_in = 3s
const lead_out = 10s

pub data Options { speed: Int, still: Duration? }

pub fn svg(comparison: Comparison, options: Options) -> Text {
  layout = Layout(comparison)
  film = film_of(comparison, options)
  shell = cutaway.shell(comparison.hotel, layout)

  var panels = List<Html>()
  for position, outcome in comparison.outcomes {
    left = margin + position * (layout.width + gutter)
    content = panel(comparison, outcome, layout, film)
    panels.push(
      "<g class=\"panel\" transform=\"translate({left} {heading_height})\">{content}</g>\n"
    )
  }

  width = 2 * margin + panels.size * (layout.width + gutter) - gutter
  height = heading_height + rule_heading_height + layout.ground() + margin
  pace = if film.is_still { "At {clock.show(film.poster)}" } else { "Shown at {film.speed}× speed" }
  page: Html = """
    <svg xmlns="http://www.w3.org/2000/svg" viewBox="0 0 {width} {height}">
    <title>{comparison.hotel.name}</title>
    {style}<defs>{figures.symbols}<g id="shell">{shell}</g></defs>
    <rect class="paper" width="{width}" height="{height}"/>
    <text class="title" x="{margin}" y="42">{comparison.hotel.name}</text>
    <text class="note" x="{margin}" y="62">{report.overview(comparison)}. {pace}.</text>
    {panels}</svg>

    """
  page.xml()
}

fn film_of(comparison: Comparison, options: Options) -> Film {
  var finish = 0s, busiest = crowd.Headcount { at: 0s, guests: -1 }
  for outcome in comparison.outcomes {
    for event in outcome.run.events { finish = max(finish, event.end) }
    for count in crowd.headcounts(outcome.journeys) {
      if count.guests > busiest.guests { busiest = count }
    }
  }

  Film {
    start: comparison.guests.groups[0].arrives - lead_in,
    end: finish + lead_out,
    speed: options.speed,
    poster: options.still else busiest.at,
    is_still: options.still is not none,
  }
}

fn panel(comparison: Comparison, outcome: Outcome, layout: Layout, film: Film) -> Html {
  rule = outcome.run.rule
  cars = cutaway.cars(comparison.hotel, outcome.run, layout, film)
  times = comparison.hotel.times
  spots = crowd.spots(outcome.journeys, layout.columns, times)
  stage = figures.Stage { layout, film, times, journeys: outcome.journeys, spots }
  captions = outcome.journeys.map(
    journey => report.describe_journey(comparison.guests.names[journey.group.id], journey)
  )
  """
    <text class="rule" y="14">{rule.title}</text>
    <text class="note" y="31">{rule.summary}</text>
    <g transform="translate(0 {rule_heading_height})"><use href="#shell"/>
    <g class="cars">{cars.backs}</g>
    <g class="guests">{figures.draw(stage, outcome.run.events, captions)}</g>
    <g class="dots">{outcome.journeys.map(journey => marks.dots(stage, journey))}</g>
    <g class="captions">{marks.captions(stage, outcome.run.events)}</g>
    <g class="doors">{cars.doors}</g></g>
    """
}
