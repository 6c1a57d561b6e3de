import ./comparison
import ./film { Film }
import ./group { Group }
import ./hotels { Sample }
import ./layout { Layout, Point, car_height }

fn point_at(path: Track, time: Duration) -> Point {
  [x, y, _] = path.value_at(time).numbers
  Point { x: x.to_int() else panic("x is finite"), y: y.to_int() else panic("y is finite") }
}

fn paths_of(stage: Stage, group: Group) -> List<Track> {
  route = stage.guests_route(group)
  List.filled_by(route.figures.size, cell => path_of(stage, route, cell))
}

test "riders travel inside their car, each in a cell of their own" (sample: Sample) {
  compared = comparison.compare(sample.hotel()) catch _ { return }
  layout = Layout(compared)
  film = Film { start: -1m, end: 1000h, speed: 1, poster: 0s, is_still: false }
  for rule, outcome in compared.outcomes {
    stage = Stage(compared, rule, layout, film)
    var riders = layout.shafts.map(_ => List<Group>())
    for event in outcome.run.events {
      match event.what {
        :boarded(group) => riders[event.car].push(group)
        :alighted(group) => riders[event.car].retain(rider => rider != group)
        :moved(to) => {
          shaft = layout.shafts[event.car]
          level = layout.floor(to).level
          points = riders[event.car].flat_map(
            rider => paths_of(stage, rider).map(path => point_at(path, event.end - 1us))
          )
          expect Set.of(points).size == riders[event.car].sum(rider => rider.load.spaces())
          for point in points {
            expect shaft.left < point.x < shaft.left + shaft.width
              and level - car_height < point.y < level
          }
        }
        :opened | :closed => {}
      }
    }
  }
}

test "a guest only ever gets redder while waiting" {
  color = reddening(10s)
  redness = List.filled_by(131, second => {
    [red, green, blue] = color.value_at(1s * second).numbers
    red - (green + blue) / 2.0
  })

  expect redness[0] == redness[10]
  for second in 10..130 { expect redness[second] < redness[second + 1] }
}
