// A slow, plain garage that works from the visits, and shares no code with the real one.
import ./barriers { Gate, RaisedBarrier }
import ./clock { Minute, last_minute }
import ./day { Car, Day, Visit, Visits }
import ./figures { Figures }
import ./log { Entry, Event, Miss }
import ./plan { Plan }
import ./replay { Replay }

pub data Model {
  // These are in the order that they came in, so the first 200 are parked.
  cars: List<Car>,
  now: Figures,
  moments: List<Figures> = [],
  log: List<Entry> = [],
  used_this_minute: List<Gate> = [],
  raised: List<Gate> = [],
  // How long each gate's spell has lasted, counting this minute.
  spell_minutes: [Int; 2] = [0, 0],
}

fn is_up(day: Day, gate: Gate, minute: Int) -> Bool {
  day.barriers.any(barrier => barrier.gate == gate and barrier.from <= minute < barrier.until)
}

fn Model.note(edit self, minute: Minute, event: Event) {
  @now.inside = @cars.size
  @log.push(Entry { minute, event, counter: @now.counter, inside: @cars.size })
}

fn Model.pass(edit self, gate: Gate, tailgates: Bool) -> Miss? {
  slips_through = tailgates and @used_this_minute.has(gate)
  @used_this_minute.push(gate)
  if @raised.has(gate) { :barrier_raised } else if slips_through { :tailgated } else { none }
}

fn Model.leave(edit self, minute: Minute, car: Car, tailgates: Bool) {
  position = @cars.find(car) else return
  _ = @cars.remove(position)
  var miss = @pass(:exit, tailgates)
  if miss is none and @now.counter == 0 { miss = :counter_at_zero }
  if miss is none { @now.counter -= 1 } else { @now.missed_exits += 1 }
  @now.exits += 1
  @note(minute, :left(car, miss, position >= 200))
}

fn Model.arrive(edit self, day: Day, minute: Minute, car: Car, closes_at: Int) {
  free = max(0, 200 - @cars.size)
  if @now.counter >= closes_at {
    if free > 0 { @now.wrong_refusals += 1 }
    @note(minute, :turned_away(car, free))
    return
  }

  @cars.push(car)
  if free == 0 { @now.wrong_admissions += 1 }
  miss = @pass(:entry, day.visits[car].tailgates_in)
  if miss is none { @now.counter += 1 } else { @now.missed_entries += 1 }
  @now.entries += 1
  @note(minute, :entered(car, miss, free > 0))
}

fn Model.run_exits(edit self, day: Day, minute: Minute) {
  for car, visit in day.visits {
    if visit.leaves == minute { @leave(minute, car, visit.tailgates_out) }
  }
}

fn Model.run_minute(edit self, day: Day, plan: Plan, minute: Minute) {
  @used_this_minute = []
  were_raised = replace(edit @raised, [])
  for i, gate in [Gate.entry, :exit] {
    @spell_minutes[i] = if is_up(day, gate, minute) { @spell_minutes[i] + 1 } else { 0 }
    is_raised = @spell_minutes[i] > 0 and not (plan.has_timers and @spell_minutes[i] > 10)
    if is_raised { @raised.push(gate) }
    if is_raised != were_raised.has(gate) { @note(minute, :barrier(gate, is_raised)) }
  }

  @run_exits(day, minute)
  while @cars.size > 200 and (day.visits[@cars[200]].arrives else 0) + 10 == minute {
    @leave(minute, @cars[200], false)
  }

  for car, visit in day.visits {
    if visit.arrives == minute { @arrive(day, minute, car, plan.closes_at) }
  }

  @run_exits(day, minute)
  if plan.counts.any(time => time == minute) {
    before = @now.counter
    @now = Figures {
      ..@now,
      counter: @cars.size,
      missed_entries: 0,
      missed_exits: 0,
      latest_count: minute,
    }

    @note(minute, :hand_count(before))
  }

  @moments.push(@now)
}

pub fn run(day: Day, plan: Plan) -> Model {
  var cars = List<Car>()
  for car, visit in day.visits {
    if visit.arrives is none { cars.push(car) }
  }

  opening = cars.size
  var model = Model { cars, now: Figures { opening, inside: opening, counter: opening } }
  for minute in 0..=last_minute { model.run_minute(day, plan, minute) }
  model
}

// Compares every figure of every minute, and every entry of the log.
pub fn expect_same_as_model(day: Day, plan: Plan) {
  (replay, model) = (Replay(day, plan), run(day, plan))
  for minute in 0..=last_minute { expect replay.at(minute) == model.moments[minute] }
  expect replay.at_closing() == model.now
  expect replay.log == model.log
}

// A rush packs all of a day's traffic into 25 minutes, so that its happenings often coincide.
type Offset = Int where 0 <= it <= 24
type Few = Int where 0 <= it <= 4

data Caller { times: (Offset?, Offset?), tailgates_in: Bool, tailgates_out: Bool }

table Start | minute: Int {
  opening   | 0
  // This one has the 07:00 count in its middle.
  morning   | 48
  closing   | 936
}

data Rush {
  start: Start,
  is_nearly_full: Bool,
  margin: Few,
  callers: List<Caller>,
  spells: List<(Gate, Offset, Offset)>,
}

fn Rush.minute(self, offset: Offset) -> Minute { @start.minute + offset }

fn Rush.visit(self, caller: Caller) -> Visit {
  (first, second) = caller.times
  (arrives, leaves) = if (first else 0) <= (second else 24) {
    (first, second)
  } else {
    (second, first)
  }

  Visit {
    arrives: arrives.map(offset => @minute(offset)),
    leaves: leaves.map(offset => @minute(offset)),
    tailgates_in: caller.tailgates_in,
    tailgates_out: caller.tailgates_out,
  }
}

// This is none if more cars would be parked overnight than the garage holds.
fn Rush.day(self) -> Day? {
  var visits = @callers.map(caller => @visit(caller))
  if @is_nearly_full {
    overnight = visits.count(visit => visit.arrives is none)
    for _ in overnight..200 - @margin { visits.push(Visit { arrives: none }) }
  }

  var barriers = List<RaisedBarrier>()
  for (gate, a, b) in @spells {
    if a != b {
      barriers.push(RaisedBarrier { gate, from: @minute(min(a, b)), until: @minute(max(a, b)) })
    }
  }

  Day(try Visits.of(visits), barriers: barriers)
}

test "a generated rush matches the plain model" (rush: Rush, leeway: Few) {
  set_time_limit(120s)
  day = rush.day() else return
  for has_timers in [false, true] {
    expect_same_as_model(day, Plan([197, 200, 201, 204, 240][leeway], [60], has_timers: has_timers))
  }
}
