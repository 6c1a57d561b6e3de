import ./groups { group_of }

fn car_with_rider() -> Car {
  var car = Car(6, 2)
  car.open()
  car.board(group_of(2, 3, guests: 2, bags: 1))
  car
}

test "a group boards only on its own floor, through open doors, if its bags fit too" {
  var car = car_with_rider()
  claim car.can_board(group_of(2, 5, guests: 2, bags: 1))
  claim not car.can_board(group_of(2, 5, guests: 2, bags: 2))
  claim not car.can_board(group_of(1, 5))
  car.close()
  claim not car.can_board(group_of(2, 5))
}

test "nobody boards against the way that the riders are going" {
  claim not car_with_rider().can_board(group_of(2, 1))
}

test "a car moves only when it's shut, and only toward its rider's floor" {
  var car = car_with_rider()
  claim not car.can_move(:up)
  car.close()
  claim car.can_move(:up) and not car.can_move(:down)
  car.move(:up)
  claim not car.can_move(:up) and not car.can_move(:down)
}

test "a rider steps out on their own floor, and frees the car" {
  var car = car_with_rider()
  claim car.arrived_rider() is none and not car.can_alight(0)
  car.close()
  car.move(:up)
  car.open()
  expect car.arrived_rider() == 0
  expect car.alight(0) == group_of(2, 3, guests: 2, bags: 1)
  expect car.room() == 6
}
