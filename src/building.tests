import ./groups { group_of }

const ann = group_of(1, 2, bags: 1, id: 0)
const bob = group_of(1, 3, id: 1)

fn lobby_with_two_guests() -> Building {
  var building = Building([Car(2, 1), Car(2, 1)])
  building.arrive(ann)
  building.arrive(bob)
  building
}

fn Building.run(edit self, car: Size, actions: [Action]) {
  for action in actions { @act(car, action) }
}

test "a group goes from the landing, through a car, to its floor" {
  var building = lobby_with_two_guests()
  building.run(1, [:open, :board(0)])
  expect building.waiting == [bob] and building.cars[1].riders == [ann]

  building.run(1, [:close, :move(:up), :open, :alight(0)])
  expect building.cars[1].riders.is_empty() and building.delivered == [ann]
}

test "unsafe actions aren't allowed" {
  var building = lobby_with_two_guests()
  building.run(0, [:open, :board(0)])
  claim not building.allows(0, :board(0))
  claim not building.allows(0, :move(:up))
  claim not building.allows(0, :alight(0))
  claim not building.allows(1, :board(0))
}
