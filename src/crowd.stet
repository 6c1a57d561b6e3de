// How many guests are waiting, and where each of them stands.
import ./hotel { Times }
import ./journey { Journey }

pub data Headcount { at: Duration, guests: Int }

// Returns the number of waiting guests after each moment at which someone arrives or boards.
pub fn headcounts(journeys: [Journey]) -> List<Headcount> {
  var changes = List<(Duration, Int)>()
  for journey in journeys {
    changes.push((journey.group.arrives, journey.group.load.guests))
    changes.push((journey.boards, -journey.group.load.guests))
  }

  var counts = List<Headcount>(), guests = 0
  for (at, change) in changes.sorted() {
    guests += change
    if counts.last()?.at == at { _ = counts.pop() }
    counts.push(Headcount { at, guests })
  }

  counts
}

// A landing is a grid with a cell for each guest or bag. Row 0 is at the front, and column 0 is by
// the cars.
pub data Spot { row: Size, column: Size }

// Someone needs this many cells side by side on a floor, for this long.
pub data Stay { floor: Int, cells: Int, from: Duration, until: Duration }

// Returns a spot for each group. It keeps its cells until all of it has stepped into a car.
pub fn spots(journeys: [Journey], columns: Size, times: Times) -> List<Spot> {
  stays = journeys.map(journey => Stay {
    floor: journey.group.from,
    cells: journey.group.load.spaces(),
    from: journey.group.arrives,
    until: journey.boards + times.to_step_through(journey.group.load),
  })

  place(stays, columns)
}

// Gives each stay the first run of free cells in one row, and returns where each run starts. The
// stays are in the order that they begin.
pub fn place(stays: [Stay], columns: Size) -> List<Spot> {
  var floors = Map<Int, List<Duration>>()  // For each floor, this says when each cell is free.
  var result = List<Spot>()
  for stay in stays {
    edit free_at = floors.get_or_insert(stay.floor, [])
    first = first_free_run(free_at, stay.cells, columns, stay.from)
    free_at.grow_to(first + stay.cells, 0s)
    for cell in first..first + stay.cells { free_at[cell] = stay.until }
    result.push(Spot { row: first / columns, column: first % columns })
  }

  result
}

// The cells past the end of `free_at` have never been used.
fn first_free_run(free_at: [Duration], cells: Int, columns: Size, now: Duration) -> Size {
  require 1 <= cells <= columns

  var first = 0, next = 0
  while next - first < cells {
    if next % columns == 0 { first = next }
    if free_at.get(next) is some(time) and time > now { first = next + 1 }
    next += 1
  }

  first
}
