// The lobby desk and its porters. They know nothing of cars, except that one has let them out.
import ./group { Group, lobby }
import ./history { Event }
import ./hotel { Bag, Hotel }
import ./porter { Porter }

pub type Crew {
  pub readonly hotel: read Hotel,
  bags: List<Bag>,  // These are in the order that they're taken.
  taken: Size,
  // Those who have had any work, by number. The others are still free in the lobby.
  pub readonly porters: List<Porter>,
  pub readonly next_id: Size,
}
  // Every checked bag is in exactly one place: not yet taken, on a trolley, or delivered.
  claim @taken <= @bags.size
  claim every bag: Bag {
    @bags[@taken..].count(each => each == bag) + @porters.sum(porter => porter.accounts_for(bag))
      == @hotel.checked.count(each => each == bag)
  }

  // The porters and their bags keep to the description.
  claim @hotel.is_staffed() and @hotel.service_cars.is_empty()
  claim every bag in @bags {
    lobby < bag.to <= @hotel.floors and not @hotel.checked.is_empty()
  }
  claim @porters.size <= @hotel.porter_count()
  claim every porter in @porters { is_within(porter, @hotel) }

spec fn is_within(porter: Porter, hotel: Hotel) -> Bool {
  not hotel.checked.is_empty()
    and lobby <= porter.floor() <= hotel.floors
    and hotel.porters is some(plan)
    and porter.trolley.size <= plan.trolley
    and every bag in porter.trolley { lobby < bag.to <= hotel.floors }
}

// Each bag has been delivered once, on its owner's floor, and every porter is back in the lobby.
pub spec fn have_delivered(porters: [Porter], bags: [Bag]) -> Bool {
  every bag: Bag {
    porters.sum(porter => porter.deliveries.count(delivery => delivery.bag == bag))
      == bags.count(each => each == bag)
  }
    and every porter in porters {
      every delivery in porter.deliveries { delivery.floor == delivery.bag.to }
        and porter.trolley.is_empty()
        and (porter.rides.last()?.to else lobby) == lobby
    }
}

pub spec fn has_ride(porters: [Porter], ride: Group) -> Bool {
  any porter in porters { porter.rides.has(ride) }
}

// A porter has called this ride, and hasn't stepped out of it.
pub spec fn Crew.awaits(self, id: Int) -> Bool {
  any porter in @porters {
    porter.is_riding and porter.rides.last() is some(ride) and ride.id == id
  }
}

pub spec fn Crew.has_no_calls(self, now: Duration) -> Bool {
  every porter in @porters { not porter.needs_car(now) }
}

// No bag is left at the desk while a porter is free.
pub spec fn Crew.leaves_no_bags(self, now: Duration) -> Bool {
  not (@bags.get(@taken) is some(bag) and bag.at <= now)
    or (@porters.size == @hotel.porter_count()
      and every porter in @porters { not porter.is_free(now) })
}

pub spec fn Crew.has_same_rides(self, before: Crew) -> Bool {
  @hotel == before.hotel
    and @next_id == before.next_id
    and every ride: Group { has_ride(@porters, ride) == has_ride(before.porters, ride) }
}

// The porters' rides are numbered from `first_id`.
pub fn Crew.new(hotel: Hotel, first_id: Size) -> Crew {
  proved require hotel.is_staffed() and hotel.service_cars.is_empty()

  oldest_first = hotel.checked.sorted_by(bag => (bag.at, bag.to))
  Crew { hotel, bags: oldest_first, taken: 0, porters: [], next_id: first_id }
}

// Each free porter in turn takes as many of the bags at the desk as the trolley holds.
pub fn Crew.take_bags(edit self, now: Duration) {
  proved require @has_no_calls(now)
  claim @has_no_calls(now) and @leaves_no_bags(now) and @has_same_rides(old self)
  claim every id: Int { not @awaits(id) or (old self).awaits(id) }

  plan = @hotel.porters else return
  for number in 0..plan.count {
    invariant number <= @porters.size
      and every porter in @porters[..number] { not porter.is_free(now) }

    if not @has_bags_at_desk(now) { return }
    if number == @porters.size { @porters.push(Porter()) }
    if not @porters[number].is_free(now) { continue }

    next = @bags[@taken..].first_items(plan.trolley)
    count = next.find_where(bag => bag.at > now) else next.size
    @porters[number].load(next[..count], now, plan.load)
    @taken += count
  }
}

fn Crew.has_bags_at_desk(self, now: Duration) -> Bool {
  @bags.get(@taken) is some(bag) and bag.at <= now
}

// Returns the rides of those who call a car now, by porter's number.
pub fn Crew.calls(edit self, now: Duration) -> List<Group> {
  claim @hotel == old @hotel and @has_no_calls(now) and @next_id == old @next_id + result.size
  claim every at, ride in result {
    ride.id == old @next_id + at
      and ride.arrives == now
      and @hotel.can_serve(ride.from, ride.to, ride.load)
  }

  claim every ride: Group {
    has_ride(@porters, ride) == (has_ride(old @porters, ride) or result.has(ride))
  }

  claim every id: Int {
    not @awaits(id) or (old self).awaits(id) or old @next_id <= id < @next_id
  }

  var rides = List<Group>()
  for edit porter in @porters {
    if porter.needs_car(now) {
      rides.push(porter.call(@next_id, now))
      @next_id += 1
    }
  }

  rides
}

// Sets a porter to work, if this is them stepping out.
pub fn Crew.note(edit self, event: Event) {
  claim @has_same_rides(old self)
  claim every now: Duration {
    if now <= event.end and (old self).has_no_calls(now) { @has_no_calls(now) }
  }

  claim every id: Int {
    if @awaits(id) {
      (old self).awaits(id) and not (event.what is :alighted(ride) and ride.id == id)
    }
  }

  :alighted(ride) = event.what else return
  plan = @hotel.porters else return
  for done, edit porter in @porters {
    invariant @porters.size == old @porters.size
    invariant every at, was in old @porters {
      now = @porters[at]
      if at < done and was.is_on(ride) {
        not now.is_riding
          and now.rides == was.rides
          and (now.is_between_rounds() or now.busy_until > event.end)
      } else {
        now == was
      }
    }

    if porter.is_on(ride) { porter.step_out(event.end, plan.drop) }
  }
}

// Returns when a porter next finishes something, or bags next reach an empty desk.
pub fn Crew.next_moment(self, now: Duration) -> Duration? {
  proved require @has_no_calls(now) and @leaves_no_bags(now)
  claim if result is some(moment) { moment > now }

  // The porters never come to rest with work undone, unless one is waiting on a car.
  claim if result is none and every id: Int { not @awaits(id) } {
    have_delivered(@porters, @hotel.checked)
  }

  proof if every porter in @porters { porter.busy_until <= now }
      and not (@bags.get(@taken) is some(bag) and bag.at > now)
      and every id: Int { not @awaits(id) } {
    rests_only_when_done(self, now)
  }

  var moments = @porters.map(porter => porter.busy_until)
  if @bags.get(@taken) is some(bag) { moments.push(bag.at) }
  moments.filter(moment => moment > now).min()
}

proof fn rests_only_when_done(crew: Crew, now: Duration) {
  require crew.has_no_calls(now), crew.leaves_no_bags(now), every id: Int { not crew.awaits(id) }
  require every porter in crew.porters { porter.busy_until <= now }
  require not (crew.bags.get(crew.taken) is some(bag) and bag.at > now)
  claim have_delivered(crew.porters, crew.hotel.checked)

  prove every porter in crew.porters {
    porter.rides.last() is none or not crew.awaits(porter.rides.last()?.id else 0)
  }
}
