// One porter, and the record of their rounds. Only this module can change a porter.
import ./group { Group, lobby }
import ./hotel { Bag }
import ./load { Load }

// The porter took this many bags from the desk, and began to load them.
pub data Loading { at: Duration, bags: Size }

// `at` is when the drop ended.
pub data Delivery { bag: Bag, floor: Int, at: Duration }

pub fn Delivery.wait(self) -> Duration { @at - @bag.at }

pub type Porter {
  pub readonly trolley: List<Bag>,  // The oldest is first.
  pub readonly is_riding: Bool,     // from calling a car until they start to step out of it
  pub readonly busy_until: Duration,
  pub readonly loadings: List<Loading>,
  pub readonly rides: List<Group>,  // On each ride, a porter is a lone guest with the bags aboard.
  pub readonly deliveries: List<Delivery>,
}

pub fn Porter.new() -> Porter {
  Porter { trolley: [], is_riding: false, busy_until: 0s, loadings: [], rides: [], deliveries: [] }
}

// While they're riding, this is the one that they're bound for.
pub fn Porter.floor(self) -> Int { @rides.last()?.to else lobby }

pub fn Porter.is_between_rounds(self) -> Bool {
  not @is_riding and @floor() == lobby and @trolley.is_empty()
}

pub fn Porter.is_free(self, now: Duration) -> Bool { @is_between_rounds() and @busy_until <= now }

pub fn Porter.needs_car(self, now: Duration) -> Bool {
  not @is_riding and not @is_between_rounds() and @busy_until <= now
}

// `each` is the time to load one bag.
pub fn Porter.load(edit self, bags: [Bag], now: Duration, each: Duration) {
  @loadings.push(Loading { at: now, bags: bags.size })
  @busy_until = now
  for bag in bags {
    @trolley.push(bag)
    @busy_until = later(@busy_until, each)
  }
}

// Calls a car for the lowest floor that has a bag left, or else for the lobby.
pub fn Porter.call(edit self, id: Size, now: Duration) -> Group {
  ride = Group {
    id,
    arrives: now,
    from: @floor(),
    to: @trolley.map(bag => bag.to).min() else lobby,
    load: Load { guests: 1, bags: @trolley.size },
  }

  @rides.push(ride)
  @is_riding = true
  ride
}

pub fn Porter.is_on(self, ride: Group) -> Bool { @is_riding and @rides.last()?.id == ride.id }

// Ends the ride, and drops this floor's bags. `out_at` is when they'll have stepped out, and `each`
// is the time to drop one bag.
pub fn Porter.step_out(edit self, out_at: Duration, each: Duration) {
  floor = @floor()
  @is_riding = false
  @busy_until = out_at
  for bag in @trolley.filter(bag => bag.to == floor) {
    @busy_until = later(@busy_until, each)
    @deliveries.push(Delivery { bag, floor, at: @busy_until })
  }

  @trolley.retain(bag => bag.to != floor)
}

// A plain sum would stop at the clock's limit, and make the work take no time.
fn later(time: Duration, step: Duration) -> Duration {
  Duration.checked_from_micros(time.micros() + step.micros())
    else panic("a run is shorter than 36,000 years")
}
