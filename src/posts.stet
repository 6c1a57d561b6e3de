// Where porters stand between rides. They keep to the corridors, which are grids like the landings.
import ./crowd { Spot, Stay }
import ./group { lobby }
import ./history { Event }
import ./porter { Porter }
import ./simulation { Run }

// There may be a million porters who are never needed, so only a few of those are drawn.
const max_idle_shown = 10

// This is longer than any run.
const for_good = Duration.from_seconds(Int.max_value())

// Returns the porters who are drawn, by number. The hotel has `count` in all.
pub fn shown(run: Run, count: Size) -> List<Porter> {
  run.porters + List.filled(min(count - run.porters.size, max_idle_shown), Porter())
}

// Each porter has a stay before every ride, and a last one in the lobby.
pub fn stays(porters: [Porter], events: [Event]) -> List<List<Stay>> {
  var stepped_in = Map<Size, Duration>(), steps_out = Map<Size, Duration>()
  for event in events {
    if event.what is :boarded(group) { stepped_in[group.id] = event.end }
    if event.what is :alighted(group) { steps_out[group.id] = event.start }
  }

  porters.map(porter => {
    var result = List<Stay>(), stay = Stay { floor: lobby, cells: 1, from: 0s, until: for_good }
    for ride in porter.rides {
      cells = ride.load.spaces()
      until = stepped_in.get(ride.id) else panic("every ride begins")
      result.push(Stay { ..stay, cells: max(stay.cells, cells), until })

      from = steps_out.get(ride.id) else panic("every ride ends")
      stay = Stay { floor: ride.to, cells, from, until: for_good }
    }

    result + [stay]
  })
}

// Returns a spot for each of each porter's stays.
pub fn spots(stays: [List<Stay>], columns: Size) -> List<List<Spot>> {
  var in_order = List<(Size, Stay)>()
  for porter, own in stays {
    for stay in own { in_order.push((porter, stay)) }
  }

  in_order.sort_by(((_, stay)) => stay.from)
  var result = stays.map(_ => List<Spot>())
  for at, spot in crowd.place(in_order.map(((_, stay)) => stay), columns) {
    result[in_order[at].0].push(spot)
  }

  result
}
