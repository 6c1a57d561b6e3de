import ./load { Load }

const ann = Group { id: 0, arrives: 0s, from: 1, to: 2, load: Load { guests: 1, bags: 1 } }
const bob = Group { id: 1, arrives: 0s, from: 1, to: 3, load: Load { guests: 1, bags: 0 } }

fn lobby_with_two_guests() -> Building {
  var building = Building([Car(2, 1), Car(2, 1)])
  building.arrive(ann)
  building.arrive(bob)
  building
}

fn Building.run(edit self, car: Size, actions: [Action]) {
  for action in actions { @act(car, action) }
}

test "a group goes from the landing, through a car, to its floor" {
  var building = lobby_with_two_guests()
  building.run(1, [:open, :board(0)])
  expect building.waiting == [bob] and building.cars[1].riders == [ann]

  building.run(1, [:close, :move(:up), :open, :alight(0)])
  expect building.cars[1].riders.is_empty() and building.delivered == [ann]
}

test "unsafe actions aren't allowed" {
  var building = lobby_with_two_guests()
  building.run(0, [:open, :board(0)])
  claim not building.allows(0, :board(0))
  claim not building.allows(0, :move(:up))
  claim not building.allows(0, :alight(0))
  claim not building.allows(1, :board(0))
}
