// The guests as the elevators see them.
import ./load { Load }

// Floors are counted from the lobby.
pub const lobby = 1

pub table Direction | step: Int {
  up                | 1
  down              | -1
}

pub fn Direction.opposite(self) -> Direction {
  if self is :up { :down } else { :up }
}

// How many floors `to` lies beyond `from` in this direction. It's negative if `to` is behind.
pub fn Direction.distance(self, from: Int, to: Int) -> Int {
  if self is :up { to - from } else { from - to }
}

pub fn toward(from: Int, to: Int) -> Direction {
  if to > from { :up } else { :down }
}

// Guests who step in and out together: one guest, a party, or a part of a party that was too
// large. Nothing in a building can take a Group apart.
pub data Group { id: Size, arrives: Duration, from: Int, to: Int, load: Load } where from != to

pub fn Group.direction(self) -> Direction { toward(@from, @to) }

pub spec fn all_but(groups: [Group], gone: Group) -> [Group] {
  groups.filter(group => group.id != gone.id)
}

pub spec fn spaces_taken(riders: [Group]) -> Int { riders.sum(rider => rider.load.exact_spaces()) }
