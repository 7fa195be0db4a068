import ./barriers { RaisedBarrier }
import ./day { Visit }
import ./log { Event }

// Three of five overnight cars leave under a raised barrier, one before 07:00, one at it and one
// after.
fn leaky_day() -> Day {
  var visits = List.filled(2, Visit { arrives: none })
  for leaves in [50, 60, 70] { visits.push(Visit { arrives: none, leaves }) }
  visits.push(Visit { arrives: 40, leaves: 80 })
  Day(visits, barriers: [RaisedBarrier { gate: :exit, from: 50, until: 80 }])
}

fn counter_at(replay: Replay, minutes: [Minute]) -> List<Int> {
  minutes.map(minute => replay.at(minute).counter)
}

test "without a hand count, missed exits stay on the counter all day" {
  replay = Replay(leaky_day(), Plan(200, []))
  expect counter_at(replay, [0, 40, 59, 60, 70, 80, 960]) == [5, 6, 6, 6, 6, 5, 5]
  expect replay.at_closing().inside == 2
}

test "a hand count covers its own minute, and the counter goes on from there" {
  replay = Replay(leaky_day(), Plan(200, [60]))
  expect counter_at(replay, [0, 40, 59, 60, 70, 80, 960]) == [5, 6, 6, 4, 4, 3, 3]
  expect replay.at(59).latest_count is none and replay.at(60).latest_count == 60
}

test "a driver with nowhere to park gives up after ten minutes" {
  visits = List.filled(200, Visit { arrives: none }) + [Visit { arrives: 5, leaves: 90 }]
  replay = Replay(Day(visits), Plan(201, []))
  expect [4, 5, 14, 15, 90].map(minute => replay.at(minute).inside) == [200, 201, 201, 200, 200]
}

test "a day with no cars has only its hand counts" {
  replay = Replay(Day([]), Plan(200, [90, 30]))
  expect replay.log.map(entry => entry.minute) == [30, 90]
  expect replay.at_closing().misled() == 0
}

// One car leaves at minute 70, while the exit is up for these spells.
fn log_with_exit_up(spells: [(Minute, Minute)]) -> List<(Minute, Event)> {
  barriers = spells.map(((from, until)) => RaisedBarrier { gate: :exit, from, until })
  timed_events(Day([Visit { arrives: none, leaves: 70 }], barriers: barriers))
}

fn timed_events(day: Day) -> List<(Minute, Event)> {
  Replay(day, Plan(200, [])).log.map(entry => (entry.minute, entry.event))
}

test "spells that overlap, touch, nest or repeat keep the barrier up until the last one ends" {
  spells: List<(Minute, Minute)> = each(
    [(10, 60), (30, 90)],
    [(60, 90), (30, 60)],
    [(30, 60), (60, 90)],
    [(10, 90), (30, 60)],
    [(0, 90), (0, 90)],
  )
  expect log_with_exit_up(spells) == [
    (min(spells[0].0, spells[1].0), :barrier(:exit, true)),
    (70, :left(0, :barrier_raised, false)),
    (90, :barrier(:exit, false)),
  ]
}

test "a visit that ends in the minute that it began leaves after that minute's arrivals" {
  day = Day([
    Visit { arrives: 50, leaves: 50 },
    Visit { arrives: 50 },
    Visit { arrives: none, leaves: 50 },
  ])
  expect timed_events(day) == [
    (50, :left(2, none, false)),
    (50, :entered(0, none, true)),
    (50, :entered(1, none, true)),
    (50, :left(0, none, false)),
  ]
}
