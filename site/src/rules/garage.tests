// Cars 0 to 9 are on their way, and the cars from 10 on were parked overnight.
fn garage_with(parked: Size) -> Garage {
  Garage(List.filled(10, Visit { arrives: 1 }) + List.filled(parked, Visit { arrives: none }))
}

fn events(garage: Garage) -> List<Event> { garage.log.map(entry => entry.event) }

fn counter_and_inside(garage: Garage) -> (Int, Int) {
  (garage.figures.counter, garage.figures.inside)
}

test "a tailgater is missed only behind a car at the same gate, in the same minute" {
  var garage = garage_with(5)
  garage.apply(1, :leaves(10, true), 200)
  garage.apply(1, :arrives(0, true), 200)
  garage.apply(1, :arrives(1, true), 200)
  garage.apply(1, :arrives(2, false), 200)
  garage.apply(2, :arrives(3, true), 200)
  expect garage.log.map(entry => entry.counter) == [4, 5, 5, 6, 7]
  expect garage.log.map(entry => entry.inside) == [4, 5, 6, 7, 8]
}

test "a raised barrier misses every car at its own gate until it's lowered" {
  var garage = garage_with(5)
  garage.set_barriers(1, Raised { entry: false, exit: true })
  garage.apply(2, :leaves(10, false), 200)
  garage.apply(2, :arrives(0, false), 200)
  expect counter_and_inside(garage) == (6, 5)
  garage.set_barriers(3, Raised { entry: false, exit: false })
  garage.apply(3, :leaves(11, false), 200)
  expect counter_and_inside(garage) == (5, 4)
  garage.count_by_hand(3)
  expect counter_and_inside(garage) == (4, 4)
}

test "a car turned away doesn't leave when its visit would have ended" {
  var garage = garage_with(190)
  garage.apply(1, :arrives(0, false), 190)
  garage.apply(11, :loses_patience(0), 190)
  garage.apply(60, :leaves(0, false), 190)
  expect events(garage) == [:turned_away(0, 10)]
  expect garage.figures.wrong_refusals == 1
}

test "turning a driver away from a garage that's really full isn't an error" {
  var garage = garage_with(200)
  garage.apply(1, :arrives(0, false), 200)
  expect events(garage) == [:turned_away(0, 0)]
  expect garage.figures.misled() == 0
}

test "a freed space goes to the driver who has circled longest, and the other gives up" {
  var garage = garage_with(199)
  for car in 0..3 { garage.apply(1, :arrives(car, false), 210) }
  garage.apply(5, :leaves(10, false), 210)
  for car in 0..3 { garage.apply(11, :loses_patience(car), 210) }
  garage.apply(60, :leaves(2, false), 210)
  expect events(garage) == [
    :entered(0, none, true),
    :entered(1, none, false),
    :entered(2, none, false),
    :left(10, none, false),
    :left(2, none, true),
  ]
}

test "the counter stops at zero" {
  var garage = garage_with(0)
  garage.set_barriers(1, Raised { entry: true, exit: false })
  garage.apply(1, :arrives(0, false), 200)
  garage.apply(9, :leaves(0, false), 200)
  expect events(garage)[2] == :left(0, :counter_at_zero, false)
  expect counter_and_inside(garage) == (0, 0)
}
