// Why a car leaves a floor without someone who is waiting there.
import ./load { Load }

// If several apply, the first is the one that's given.
pub table Reason | label: Str {
  other_way      | "going the other way"
  full           | "car full"
  bags           | "no room for bags"
  party          | "party won't split"
  just_missed    | "doors closing"
  not_their_car  | "not their car"
}

pub data Passed { group: Size, reason: Reason }

// `room` is the car's free spaces. `came_too_late` says that its doors had begun to shut on its
// riders when these guests arrived.
pub fn reason(load: Load, room: Int, is_their_way: Bool, came_too_late: Bool) -> Reason {
  if not is_their_way { return :other_way }
  if room == 0 { return :full }
  if load.guests > room { return :party }
  if load.spaces() > room { return :bags }
  if came_too_late { :just_missed } else { :not_their_car }
}
