// Draws the lobby desk, with the bags that are waiting there for a porter.
import markup
import ./group { lobby }
import ./hotel { Bag }
import ./layout { cell_width, row_depth }
import ./porter { Porter }
import ./stage { Stage }
import ./track { Track, absent, present }

// The desk has room to show this many. The number above it counts them all.
const max_piled = 10

data Pile { at: Duration, bags: Int }

// Returns the number of bags at the desk, after each moment at which that changes.
fn piles(checked: [Bag], porters: [Porter]) -> List<Pile> {
  var changes = Map<Duration, Int>()
  for bag in checked { changes.increment(bag.at) }
  for porter in porters {
    for loading in porter.loadings { changes.get_or_insert(loading.at, 0) -= loading.bags }
  }

  var result = List<Pile>(), bags = 0
  for change in changes.entry_list().sorted_by(change => change.key) {
    bags += change.value
    if change.value != 0 { result.push(Pile { at: change.key, bags }) }
  }

  result
}

// The desk is in the back row of the lobby's corridor. A hotel with no porters has none.
pub fn draw(stage: Stage) -> Html {
  Stage { hotel, layout, film, porters, .. } = stage
  plan = hotel.porters else return ""
  place = layout.floor(lobby)
  counts = piles(hotel.checked, porters)
  var at_first = Track(film.start, present)
  if counts.first() is some(first) { at_first.jump(first.at, absent) }

  var shown: List<Html> = [film.follow(at_first, pile(0))]
  for number, count in counts {
    shown.push(film.during(count.at, counts.get(number + 1)?.at else film.end, pile(count.bags)))
  }

  unseen = plan.count - porters.size
  others: Html = if unseen == 0 {
    ""
  } else {
    "<text y=\"-30\">+ {unseen.with_noun("free porter", "free porters")}</text>"
  }

  """
    <g class="desk" transform="translate({layout.corridor_left + 6} {place.level - 4 - (place.rows - 1) * row_depth})">
    <rect class="room" y="-8" width="{max_piled * cell_width + 4}" height="8" rx="1"/>{others}{shown}</g>
    """
}

fn pile(bags: Int) -> Html {
  shapes: List<Html> = List.filled_by(
    min(bags, max_piled),
    cell => "<use href=\"#checked\" x=\"{6 + cell * cell_width}\" y=\"-7\"/>",
  )
  "<text y=\"-21\">{bags.with_noun("bag", "bags")} at the desk</text>{shapes}"
}
