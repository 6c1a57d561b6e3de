// Makes groups for tests. Unless a test says more, it's a lone guest with no bags.
import ./group { Group }
import ./load { Load }

pub fn group_of(
  from: Int,
  to: Int,
  guests: Int = 1,
  bags: Int = 0,
  id: Size = 0,
  arrives: Duration = 0s,
) -> Group {
  Group { id, arrives, from, to, load: Load { guests, bags } }
}
