// Turns tracks into SVG animation, which browsers play with no script.
import markup
import ./track { Key, Track, absent, present, short }

pub data Film {
  start: Duration,
  end: Duration,
  speed: Int,        // how many of the hotel's seconds pass in one of the viewer's
  poster: Duration,  // the moment that's shown where the animation doesn't play
  is_still: Bool,    // There's nothing but the poster.
} where start < end, speed >= 1

// Wraps `content` in a group that follows the track.
pub fn Film.follow(self, track: Track, content: Html) -> Html {
  value = track.value_at(@poster)
  if @is_still and value == absent { return "" }

  shown = value.text()
  animation: Html = if @is_still or track.keys.size == 1 { "" } else { @animation(track) }
  match value.property {
    :position => "<g transform=\"translate({shown})\">{animation}{content}</g>"
    :width => "<g transform=\"scale({shown})\">{animation}{content}</g>"
    :opacity => "<g opacity=\"{shown}\">{animation}{content}</g>"
    :presence if value == absent => "<g display=\"none\">{animation}{content}</g>"
    :presence => "<g display=\"inline\">{animation}{content}</g>"
    :color => "<g fill=\"{shown}\">{animation}{content}</g>"
  }
}

pub fn Film.during(self, from: Duration, until: Duration, content: Html) -> Html {
  var shown = Track(@start, absent)
  shown.jump(from, present)
  if until < @end { shown.jump(until, absent) }
  @follow(shown, content)
}

// Every animation lasts for the whole film, so that they all stay in step as it loops.
fn Film.animation(self, track: Track) -> Html {
  require @start <= track.keys[0].at, track.last().at <= @end

  var keys = copy track.keys
  if keys[0].at > @start { keys.insert(0, Key { at: @start, value: keys[0].value }) }
  if track.last().at < @end { keys.push(Key { at: @end, value: track.last().value }) }

  length = (@end - @start).float_seconds()
  times = keys.map(key => short((key.at - @start).float_seconds() / length, 8)).join(";")
  values = keys.map(key => key.value.text()).join(";")
  element = match track.last().value.property {
    :position => `animateTransform attributeName="transform" type="translate"`
    :width => `animateTransform attributeName="transform" type="scale"`
    :opacity => `animate attributeName="opacity"`
    :presence => `animate attributeName="display" calcMode="discrete"`
    :color => `animate attributeName="fill"`
  }

  // A template can't fill in an animation's values. Only numbers and fixed words go into this one.
  timing = "dur=\"{short(length / F64(@speed), 9)}s\" repeatCount=\"indefinite\""
  markup.any_html("<{element} {timing} keyTimes=\"{times}\" values=\"{values}\"/>")
}
