import ./model { expect_same_as_model }
import ./plan { Plan, Threshold, count_times, current_practice }
import ./plot { most_cars }
import ./replay { Replay }

test "a day has the same cars every time, each with a plate of its own" (scenario: Scenario) {
  day = scenario.day()
  expect day == scenario.day()
  expect Set.of(day.visits.map(visit => visit.plate)).size == day.visits.size
}

test "on Tuesday the sign says FULL while the 40 spaces on the roof are empty" {
  replay = Replay(tuesday(), current_practice)
  expect replay.moments.any(moment => moment.counter >= 200 and moment.inside <= 160)
}

test "every minute matches a plain model under current practice" {
  for scenario in Scenario.all { expect_same_as_model(scenario.day(), current_practice) }
}

test "every minute matches a plain model under any plan" (
  scenario: Scenario,
  closes_at: Threshold,
  picks: List<u8>,
) {
  set_time_limit(120s)
  counts = picks.map(pick => count_times[Int(pick) % count_times.size])
  for has_timers in [false, true] {
    expect_same_as_model(scenario.day(), Plan(closes_at, counts, has_timers: has_timers))
  }
}

test "the lines stay on the chart when the sign closes as late as it can" (scenario: Scenario) {
  replay = Replay(scenario.day(), Plan(240, [], has_timers: each(false, true)))
  expect replay.moments.all(moment => max(moment.inside, moment.counter) <= most_cars)
}

test "every plan that Tuesday's advice tries matches a plain model" {
  for time in count_times {
    expect_same_as_model(tuesday(), Plan(200, [at(15, 0), time]))
  }
}

test "timers change nothing until the first one lowers a barrier" {
  (scenario, lowered) = each(
    (Scenario.tuesday, at(6, 55)),
    (Scenario.friday, at(16, 30)),
    (Scenario.saturday, at(6, 50)),
  )
  plain = Replay(scenario.day(), current_practice)
  timed = Replay(scenario.day(), Plan(200, [at(15, 0)], has_timers: true))
  expect timed.moments[..lowered] == plain.moments[..lowered]
  earlier = plain.log.count(entry => entry.minute < lowered)
  expect timed.log[..earlier] == plain.log[..earlier]
  expect timed.log[earlier].minute == lowered and timed.log[earlier].event is :barrier(_, false)
}
