// Shows who is passed by, and why: a dot over each guest's head, and a caption on the landing.
import markup
import ./comparison { Outcome }
import ./cutaway
import ./journey { Journey }
import ./layout { label_width }
import ./passing { Reason }
import ./stage { Stage }
import ./track { Track }

// None of these is red, which is kept for long waits.
pub fn color_of(reason: Reason) -> track.Value {
  match reason {
    :other_way => track.color(22, 110, 230)
    :full => track.color(30, 30, 36)
    :bags => track.color(190, 130, 0)
    :party => track.color(150, 50, 200)
    :just_missed => track.color(16, 150, 72)
    :not_their_car => track.color(0, 160, 176)
  }
}

// From the first time that a guest is passed by, their dot has the color of the latest reason.
pub fn dots(stage: Stage, journey: Journey) -> Html {
  first = journey.passes.first() else return ""
  var color = Track(first.at, color_of(first.reason))
  for pass in journey.passes { color.jump(pass.at, color_of(pass.reason)) }

  group = journey.group
  var circles = List<Html>(), cell = 0
  for guest in group.load.one_by_one() {
    feet = stage.layout.on_landing(group.from, stage.spots.guests[group.id], cell)
    circles.push("<circle cx=\"{feet.x + 3}\" cy=\"{feet.y - 17}\" r=\"2.6\"/>")
    cell += guest.spaces()
  }

  stage.film.during(first.at, journey.boards, stage.film.follow(color, "{circles}"))
}

data Caption { floor: Int, car: Size, from: Duration, until: Duration, reasons: List<Reason> }

// This is in the viewer's time, so that a caption can be read at any speed.
const reading_time = 2s
const reasons_shown = 2

pub fn captions(stage: Stage) -> List<Html> {
  shafts = stage.layout.bank(is_service: false)
  schedule(stage.outcome, reading_time * stage.film.speed).map(caption => {
    var reasons = List<Html>()
    for position, reason in caption.reasons.first_items(reasons_shown) {
      comma = if position > 0 { ", " } else { "" }
      reasons.push("{comma}<tspan fill=\"{color_of(reason).text()}\">{reason.label}</tspan>")
    }

    more = if caption.reasons.size > reasons_shown { " …" } else { "" }
    top = stage.layout.floor(caption.floor).top
    name = cutaway.car_name(shafts[caption.car].number)
    text: Html =
      "<text x=\"{label_width + 3}\" y=\"{top + 14}\">{name} passed: {reasons}{more}</text>"
    stage.film.during(caption.from, caption.until, text)
  })
}

// A landing shows one caption at a time, and the reason that holds for the most guests is first.
fn schedule(outcome: Outcome, shown_for: Duration) -> List<Caption> {
  var result = List<Caption>(), latest = Map<Int, Size>()
  for event in outcome.run.events {
    var guests = Map<Reason, Int>(), landing: Int? = none
    for passed in event.passed {
      journey = outcome.journey_of(passed.group) else continue  // A porter gets no caption.
      guests.get_or_insert(passed.reason, 0) += journey.group.load.guests
      landing = journey.group.from
    }

    floor = landing else continue
    if latest.get(floor) is some(earlier) {
      result[earlier].until = min(result[earlier].until, event.start)
    }

    reasons = guests.entry_list().sorted_by(entry => -entry.value).map(entry => entry.key)
    latest[floor] = result.size
    result.push(Caption {
      floor,
      car: event.car,
      from: event.start,
      until: event.start + shown_for,
      reasons,
    })
  }

  result
}
