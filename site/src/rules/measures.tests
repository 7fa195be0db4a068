import ./barriers { RaisedBarrier }
import ./day { Day, Visit }
import ./plan { Plan }

// A full garage loses three cars unseen at minute 40, turns two drivers away, and is counted at 60.
// Four cars come in unseen at 70, and the last of them gives up. It's counted again at 120.
fn bad_morning() -> Replay {
  var visits = List.filled(197, Visit { arrives: none })
  visits += List.filled(3, Visit { arrives: none, leaves: 40 })
  for arrives in [50, 55, 70, 70, 70, 70] { visits.push(Visit { arrives }) }
  exit = RaisedBarrier { gate: :exit, from: 35, until: 45 }
  entry = RaisedBarrier { gate: :entry, from: 65, until: 75 }
  Replay(Day(visits, barriers: [exit, entry]), Plan(200, [60, 120]))
}

test "each measure covers the day up to the given minute" {
  replay = bad_morning()
  expect Measure.all.map(measure => measure.up_to(replay, 50)) == [1, 0, 1, 11, 0, 3, 0, 0]
  expect Measure.all.map(measure => measure.up_to(replay, 120)) == [2, 1, 3, 20, 50, 4, 4, 2]
}

test "the bands cover the day in order" {
  expect bands(bad_morning()) == [
    Band { from: 0, minutes: 40, truth: :rightly_full },
    Band { from: 40, minutes: 20, truth: :wrongly_full },
    Band { from: 60, minutes: 10, truth: :rightly_open },
    Band { from: 70, minutes: 50, truth: :wrongly_open },
    Band { from: 120, minutes: 841, truth: :rightly_full },
  ]
}

// Three drivers come at 07:00 for the last space. All are admitted, which closes the sign, and all
// leave unseen in the same minute.
test "a minute that's wrong both ways counts once in each row, and is drawn as wrongly FULL" {
  visits =
    List.filled(199, Visit { arrives: none }) + List.filled(3, Visit { arrives: 60, leaves: 60 })
  exit = RaisedBarrier { gate: :exit, from: 60, until: 61 }
  replay = Replay(Day(visits, barriers: [exit]), Plan(202, [90]))
  expect Measure.all[..5].map(measure => measure.up_to(replay, 60)) == [0, 2, 2, 1, 1]
  expect bands(replay)[1] == Band { from: 60, minutes: 30, truth: :wrongly_full }
}
