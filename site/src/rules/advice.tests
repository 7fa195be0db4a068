import ./barriers { RaisedBarrier }
import ./busy_times { all_free }
import ./day { Visit }

// A full garage loses three cars unseen at 06:40. One driver comes at 07:10, and two at 07:40.
fn stuck_on_full() -> Day {
  var visits = List.filled(197, Visit { arrives: none })
  visits += List.filled(3, Visit { arrives: none, leaves: 40 })
  for arrives in [70, 100, 100] { visits.push(Visit { arrives }) }
  Day(visits, barriers: [RaisedBarrier { gate: :exit, from: 35, until: 45 }])
}

test "a count helps only after the fault, and only the drivers who are still to come" {
  found = gains(stuck_on_full(), Plan(200, []), all_free)
  expect found.map(gain => gain.spared) == [0, 3, 2] + List.filled(28, 0)
  expect best(found) == Gain { time: 60, spared: 3 }
}

test "a count gets no credit for drivers whom the plan already spares" {
  found = gains(stuck_on_full(), Plan(200, [90]), all_free)
  expect best(found) == Gain { time: 60, spared: 1 }
  expect found.all(gain => gain.time != 90)
}

test "the advice leaves out a busy time, and chooses among the others" {
  found = gains(stuck_on_full(), Plan(200, []), Busy { times: Set.of([60]) })
  expect found.size == 30 and best(found) == Gain { time: 90, spared: 2 }
}

expect best(gains(stuck_on_full(), Plan(200, [60]), all_free)) is none
expect gains(stuck_on_full(), Plan(200, [120, 150, 180, 210]), all_free).is_empty()
expect best([Gain { time: 30, spared: 2 }, Gain { time: 60, spared: 2 }])?.time == 30
expect best([Gain { time: 30, spared: -2 }]) is none
expect spared_text(1) == "1 fewer driver misled" and spared_text(-2) == "2 more drivers misled"
