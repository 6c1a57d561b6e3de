// Draws one building, with its cars and their doors.
import markup
import ./film { Film }
import ./group { lobby }
import ./hotel { Hotel }
import ./layout { Layout, Shaft, car_height, label_width, roof_height, row_depth }
import ./simulation { Run }
import ./stage { Stage }
import ./track { Track }

// Cars are A to Z, and then A2 and so on.
pub fn car_name(car: Size) -> Text {
  letter = Char(u8(65 + car % 26))
  if car < 26 { "{letter}" } else { "{letter}{car / 26 + 1}" }
}

// The walls, floors and shafts, which are the same under every rule.
pub fn shell(hotel: Hotel, layout: Layout) -> Html {
  width = layout.width
  inside = layout.ground() - roof_height
  var parts = List<Html>()
  for number in lobby..=hotel.floors { parts.push(floor(number, layout)) }
  for shaft in layout.shafts {
    middle = shaft.left + shaft.width / 2
    trim = if shaft.is_service { "trim service" } else { "trim" }
    parts.push("""
      <rect class="shaft" x="{shaft.left - 1}" y="{roof_height}" width="{shaft.width + 2}" height="{inside}"/>
      <path class="cable" d="M{middle} {roof_height}v{inside}"/>
      <rect class="{trim}" x="{shaft.left - 1}" y="2" width="{shaft.width + 2}" height="{roof_height}" rx="4"/>
      <text class="plate" x="{middle}" y="14">{car_name(shaft.number)} · {shaft.car.spaces}</text>

      """)
    if not shaft.is_service { continue }
    for number in lobby..=hotel.floors {
      parts.push(service_sign(shaft, layout.floor(number).level))
    }
  }

  """
    {parts}<rect class="outline" y="{roof_height}" width="{width}" height="{inside}"/>
    <rect class="trim" x="-5" y="{roof_height - 4}" width="{width + 10}" height="5"/>
    <rect class="trim" x="-8" y="{layout.ground()}" width="{width + 16}" height="6"/>
    """
}

fn service_sign(shaft: Shaft, level: Int) -> Html {
  "<text class=\"sign\" transform=\"translate({shaft.left + 10} {level - 5}) rotate(-90)\">SERVICE</text>\n"
}

fn floor(number: Int, layout: Layout) -> Html {
  place = layout.floor(number)
  height = place.level - place.top
  carpet = (place.rows - 1) * row_depth + 9
  """
    <rect class="wall" y="{place.top}" width="{layout.width}" height="{height}"/>
    <rect class="carpet" y="{place.level - carpet}" width="{layout.width}" height="{carpet}"/>
    <rect class="room" x="{layout.width - 22}" y="{place.level - 35}" width="14" height="26" rx="1"/>
    <rect class="pillar" y="{place.top}" width="{label_width - 2}" height="{height}"/>
    <path class="slab" d="M0 {place.level - 1}h{layout.width}"/>
    <text class="floor" x="{label_width / 2 - 1}" y="{place.level - 20}">{number}</text>

    """
}

// Riders are drawn between these two. The doors are glass, so that they can still be seen.
pub data Cars { backs: List<Html> = [], doors: List<Html> = [] }

pub fn cars(stage: Stage) -> Cars {
  Stage { outcome, layout, film, .. } = stage
  var result = Cars {}
  result.add(outcome.run, layout.bank(is_service: false), layout, film)
  if outcome.service is some(run) { result.add(run, layout.bank(is_service: true), layout, film) }
  result
}

fn Cars.add(edit self, run: Run, shafts: [Shaft], layout: Layout, film: Film) {
  for car, shaft in shafts {
    var place = Track(film.start, car_position(layout, shaft, shaft.car.floor))
    var door = Track(film.start, track.width(1.0))
    for event in run.events {
      if event.car != car { continue }
      match event.what {
        :opened => door.glide(event.start, event.end, track.width(0.0))
        :closed => door.glide(event.start, event.end, track.width(1.0))
        :moved(to) => place.glide(event.start, event.end, car_position(layout, shaft, to))
        :boarded(_) | :alighted(_) => {}
      }
    }

    kind = if shaft.is_service { "service-car" } else { "car" }
    box: Html = "<rect class=\"{kind}\" width=\"{shaft.width}\" height=\"{car_height}\" rx=\"2\"/>"
    half = film.follow(
      door,
      "<rect class=\"door\" width=\"{F64(shaft.width) / 2.0}\" height=\"{car_height}\"/>",
    )
    @backs.push(film.follow(place, box))
    @doors.push(
      film.follow(place, "{half}<g transform=\"translate({shaft.width} 0) scale(-1 1)\">{half}</g>")
    )
  }
}

fn car_position(layout: Layout, shaft: Shaft, floor: Int) -> track.Value {
  track.position(shaft.left, layout.floor(floor).level - car_height - 1)
}

expect [0, 25, 26].map(car => car_name(car)) == ["A", "Z", "A2"]
