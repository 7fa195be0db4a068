import ./clock { last_minute }
import ./day { Gate }
import ./plan { Plan, Threshold, count_times, current_practice }
import ./plot { most_cars }
import ./replay { Replay }

test "a day has the same cars every time, each with a plate of its own" (scenario: Scenario) {
  day = scenario.day()
  expect day == scenario.day()
  expect Set.of(day.visits.map(visit => visit.plate)).size == day.visits.size
}

test "on Tuesday the sign says FULL while the 40 spaces on the roof are empty" {
  replay = Replay(tuesday(), current_practice)
  expect replay.moments.any(moment => moment.counter >= 200 and moment.inside <= 160)
}

// A slow, plain garage that works from the visits, and shares no code with the real one.
data Model {
  // These are in the order that they came in, so the first 200 are parked.
  cars: List<Int>,
  counter: Int,
  refused: Int = 0,
  stranded: Int = 0,
}

fn is_up(day: Day, gate: Gate, minute: Int) -> Bool {
  day.barriers.any(barrier => barrier.gate == gate and barrier.from <= minute < barrier.until)
}

fn Model.run_exits(edit self, day: Day, minute: Int) {
  var passed = 0, seen = 0
  for car, visit in day.visits {
    if (visit.leaves else -1) != minute or not @cars.has(car) { continue }
    @cars.retain(other => other != car)
    if passed == 0 or not visit.tailgates_out { seen += 1 }
    passed += 1
  }

  while @cars.size > 200 and (day.visits[@cars[200]].arrives else 0) + 10 == minute {
    _ = @cars.remove(200)
    seen += 1
  }

  if not is_up(day, :exit, minute) { @counter = max(0, @counter - seen) }
}

fn Model.run_arrivals(edit self, day: Day, minute: Int, closes_at: Int) {
  var passed = 0
  for car, visit in day.visits {
    if (visit.arrives else -1) != minute { continue }
    if @counter >= closes_at {
      if @cars.size < 200 { @refused += 1 }
      continue
    }

    @cars.push(car)
    if @cars.size > 200 { @stranded += 1 }
    if not is_up(day, :entry, minute) and (passed == 0 or not visit.tailgates_in) { @counter += 1 }
    passed += 1
  }
}

fn expect_same_as_model(day: Day, plan: Plan) {
  replay = Replay(day, plan)
  var model = Model { cars: [], counter: 0 }
  for car, visit in day.visits {
    if visit.arrives is none { model.cars.push(car) }
  }

  model.counter = model.cars.size
  for minute in 0..=last_minute {
    model.run_exits(day, minute)
    model.run_arrivals(day, minute, plan.closes_at)
    if plan.counts.any(time => time == minute) { model.counter = model.cars.size }
    real = replay.at(minute)
    expect (real.inside, real.counter) == (model.cars.size, model.counter)
    expect (real.wrong_refusals, real.wrong_admissions) == (model.refused, model.stranded)
  }
}

test "every minute matches a plain model under current practice" {
  for scenario in Scenario.all { expect_same_as_model(scenario.day(), current_practice) }
}

test "every minute matches a plain model under any plan" (
  scenario: Scenario,
  closes_at: Threshold,
  picks: List<u8>,
) {
  set_time_limit(120s)
  counts = picks.map(pick => count_times[Int(pick) % count_times.size])
  expect_same_as_model(scenario.day(), Plan(closes_at, counts))
}

test "the lines stay on the chart when the sign closes as late as it can" (scenario: Scenario) {
  replay = Replay(scenario.day(), Plan(240, []))
  expect replay.moments.all(moment => max(moment.inside, moment.counter) <= most_cars)
}

test "every plan that Tuesday's advice tries matches a plain model" {
  for time in count_times {
    expect_same_as_model(tuesday(), Plan(200, [at(15, 0), time]))
  }
}
