// One porter, and the record of their rounds. Only this module can change a porter.
import ./group { Group, lobby }
import ./hotel { Bag }
import ./load { Load }

// The porter took this many bags from the desk, and began to load them.
pub data Loading { at: Duration, bags: Size }

// `at` is when the drop ended.
pub data Delivery { bag: Bag, floor: Int, at: Duration }

pub fn Delivery.wait(self) -> Duration { @at - @bag.at }

pub type Porter {
  pub readonly trolley: List<Bag>,  // The oldest is first.
  pub readonly is_riding: Bool,     // from calling a car until they start to step out of it
  pub readonly busy_until: Duration,
  pub readonly loadings: List<Loading>,
  pub readonly rides: List<Group>,  // On each ride, a porter is a lone guest with the bags aboard.
  pub readonly deliveries: List<Delivery>,
}
  // The first ride begins in the lobby, and each other where the one before it ended.
  claim every at, ride in @rides {
    ride.from == if at == 0 { lobby } else { @rides[at - 1].to }
  }

  // A bag is only dropped on its owner's floor, and the porter rode there.
  claim every delivery in @deliveries {
    delivery.floor == delivery.bag.to and any ride in @rides { ride.to == delivery.floor }
  }

  // They only ride up with a bag for that floor, only come back with none, and drop all that they
  // can.
  claim every bag in @trolley { bag.to != lobby and (@is_riding or bag.to != @floor()) }
  claim if @is_riding {
    not @rides.is_empty()
      and if @floor() == lobby {
        @trolley.is_empty()
      } else {
        any bag in @trolley { bag.to == @floor() }
      }
  }

  // So they never wander: a bag costs at most a ride to its floor, and one back.
  claim @rides.size + (if @floor() == lobby { 0 } else if @is_riding { -1 } else { 1 })
    <= 2 * @deliveries.size

// How many bags like this one they have on the trolley, or have delivered.
pub spec fn Porter.accounts_for(self, bag: Bag) -> Int {
  @trolley.count(each => each == bag) + @deliveries.count(delivery => delivery.bag == bag)
}

pub fn Porter.new() -> Porter {
  Porter { trolley: [], is_riding: false, busy_until: 0s, loadings: [], rides: [], deliveries: [] }
}

// While they're riding, this is the one that they're bound for.
pub fn Porter.floor(self) -> Int { @rides.last()?.to else lobby }

pub fn Porter.is_between_rounds(self) -> Bool {
  not @is_riding and @floor() == lobby and @trolley.is_empty()
}

pub fn Porter.is_free(self, now: Duration) -> Bool { @is_between_rounds() and @busy_until <= now }

pub fn Porter.needs_car(self, now: Duration) -> Bool {
  not @is_riding and not @is_between_rounds() and @busy_until <= now
}

// `each` is the time to load one bag.
pub fn Porter.load(edit self, bags: [Bag], now: Duration, each: Duration) {
  proved require @is_free(now) and each > 0s and every bag in bags { bag.to != lobby }
  claim @trolley == bags and (bags.is_empty() or @busy_until > now)
  claim not @is_riding and @rides == old @rides and @deliveries == old @deliveries

  @loadings.push(Loading { at: now, bags: bags.size })
  @busy_until = now
  for bag in bags {
    @trolley.push(bag)
    @busy_until = later(@busy_until, each)
  }
}

// Calls a car for the lowest floor that has a bag left, or else for the lobby.
pub fn Porter.call(edit self, id: Size, now: Duration) -> Group {
  proved require @needs_car(now)
  claim result.id == id and result.arrives == now and result.from == (old self).floor()
  claim result.load.guests == 1 and result.load.bags == @trolley.size
  claim result.to == lobby or any bag in @trolley { bag.to == result.to }
  claim @is_riding and @rides == old @rides + [result]
  claim @trolley == old @trolley and @deliveries == old @deliveries

  ride = Group {
    id,
    arrives: now,
    from: @floor(),
    to: @trolley.map(bag => bag.to).min() else lobby,
    load: Load { guests: 1, bags: @trolley.size },
  }

  @rides.push(ride)
  @is_riding = true
  ride
}

pub fn Porter.is_on(self, ride: Group) -> Bool { @is_riding and @rides.last()?.id == ride.id }

// Ends the ride, and drops this floor's bags. `out_at` is when they'll have stepped out, and `each`
// is the time to drop one bag.
pub fn Porter.step_out(edit self, out_at: Duration, each: Duration) {
  proved require @is_riding and each > 0s
  claim every bag: Bag { @accounts_for(bag) == (old self).accounts_for(bag) }
  claim @trolley == (old @trolley).filter(bag => bag.to != @floor())
  claim not @is_riding and @rides == old @rides
  claim @is_between_rounds() or @busy_until > out_at

  floor = @floor()
  @is_riding = false
  @busy_until = out_at
  dropped = @trolley.filter(bag => bag.to == floor)
  for done, bag in dropped {
    invariant @busy_until >= out_at and (done == 0 or @busy_until > out_at)
    invariant every like: Bag {
      @deliveries.count(delivery => delivery.bag == like)
        == (old @deliveries).count(delivery => delivery.bag == like)
          + dropped[..done].count(one => one == like)
    }

    @busy_until = later(@busy_until, each)
    @deliveries.push(Delivery { bag, floor, at: @busy_until })
  }

  @trolley.retain(bag => bag.to != floor)
}

// A plain sum would stop at the clock's limit, and make the work take no time.
fn later(time: Duration, step: Duration) -> Duration {
  Duration.checked_from_micros(time.micros() + step.micros())
    else panic("a run is shorter than 36,000 years")
}
