import ./load { Load }

fn group(from: Int, to: Int, guests: Int, bags: Int) -> Group {
  Group { id: 0, arrives: 0s, from, to, load: Load { guests, bags } }
}

fn car_with_rider() -> Car {
  var car = Car(6, 2)
  car.open()
  car.board(group(2, 3, 2, 1))
  car
}

test "a group boards only on its own floor, through open doors, if its bags fit too" {
  var car = car_with_rider()
  claim car.can_board(group(2, 5, 2, 1))
  claim not car.can_board(group(2, 5, 2, 2))
  claim not car.can_board(group(1, 5, 1, 0))
  car.close()
  claim not car.can_board(group(2, 5, 1, 0))
}

test "nobody boards against the way that the riders are going" {
  claim not car_with_rider().can_board(group(2, 1, 1, 0))
}

test "a car moves only when it's shut, and only toward its rider's floor" {
  var car = car_with_rider()
  claim not car.can_move(:up)
  car.close()
  claim car.can_move(:up) and not car.can_move(:down)
  car.move(:up)
  claim not car.can_move(:up) and not car.can_move(:down)
}

test "a rider steps out on their own floor, and frees the car" {
  var car = car_with_rider()
  claim car.arrived_rider() is none and not car.can_alight(0)
  car.close()
  car.move(:up)
  car.open()
  expect car.arrived_rider() == 0
  expect car.alight(0) == group(2, 3, 2, 1)
  expect car.room() == 6
}
