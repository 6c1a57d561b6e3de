// Derives what the manager relies on from the guest list's tickets.
part of hotel

// Dividing it into loads succeeds. A lemma can only use the claims of a call that returns.
spec fn Arrival.is_divided(self, room: Size) -> Bool {
  if not @is_party { return @load.one_by_one() returns _ }
  @load.first_guest().exact_spaces() <= room and @load.carloads(room) returns _
}

proof fn loses_nobody(list: GuestList, arrivals: [Arrival], room: Size) {
  require every arrival in arrivals { arrival.is_divided(room) }
  require list.names.size == list.groups.size
  require list.tickets() == arrivals.flat_map(arrival => arrival.tickets(room))
  claim list.groups.sum(group => group.load.guests) == arrivals.sum(each => each.load.guests)
  claim list.groups.sum(group => group.load.bags) == arrivals.sum(each => each.load.bags)

  tickets_add_up(arrivals, room)
  prove list.tickets().map(ticket => ticket.load) == list.groups.map(group => group.load)
}

proof fn tickets_add_up(arrivals: [Arrival], room: Size) {
  require every arrival in arrivals { arrival.is_divided(room) }

  spec tickets = arrivals.flat_map(arrival => arrival.tickets(room))
  claim tickets.sum(ticket => ticket.load.guests) == arrivals.sum(each => each.load.guests)
  claim tickets.sum(ticket => ticket.load.bags) == arrivals.sum(each => each.load.bags)

  if arrivals.last() is some(last) {
    tickets_add_up(arrivals[..arrivals.size - 1], room)
    prove last.tickets(room).map(ticket => ticket.load) == last.loads(room)
    prove last.loads(room).sum(load => load.bags) == last.load.bags
    prove last.tickets(room).sum(ticket => ticket.load.bags) == last.load.bags
  }
}

proof fn keeps_parties_whole(list: GuestList, arrivals: [Arrival], room: Size) {
  require every arrival in arrivals { arrival.is_divided(room) }
  require list.names.size == list.groups.size
  require list.tickets() == arrivals.flat_map(arrival => arrival.tickets(room))
  claim every party in arrivals {
    if party.is_party and not party.is_too_large(room) { rides_whole(party, list.groups) }
  }

  prove every party in arrivals {
    if party.is_party and not party.is_too_large(room) {
      list.tickets().has(Ticket {
        name: party.name,
        at: party.at,
        from: party.from,
        to: party.to,
        load: party.load,
      })
    }
  }
}

spec fn is_kept_or_reported(party: Arrival, room: Int, list: GuestList) -> Bool {
  if party.load.exact_spaces() <= room {
    rides_whole(party, list.groups)
  } else {
    any split in list.splits { split.party == party }
  }
}

spec fn rides_whole(party: Arrival, groups: [Group]) -> Bool {
  any group in groups {
    group.load == party.load
      and group.arrives == party.at
      and group.from == party.from
      and group.to == party.to
  }
}
