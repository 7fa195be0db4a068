test "no more cars are parked overnight than there are spaces" {
  full = List.filled(200, Visit { arrives: none })
  expect Visits.of(full + [Visit { arrives: 0 }]) is not none
  expect Visits.of(full + [Visit { arrives: none }]) is none
}
