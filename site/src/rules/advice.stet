// Finds when a hand count would help most, by replaying the day once for each free time.
import ./busy_times { Busy }
import ./clock { last_minute }
import ./day { Day }
import ./plan { CountTime, Plan, max_hand_counts }
import ./replay { Replay }

// How many fewer drivers are misled in the whole day if a count is added at this time. It can be
// negative, as when the count removes a drift that would have offset a later one.
pub data Gain { key time: CountTime, spared: Int }

// There are none if the attendant has no time for another count.
pub fn gains(day: Day, plan: Plan, busy: Busy) -> List<Gain> {
  claim every time: CountTime {
    result.any(gain => gain.time == time)
      == (plan.counts.size < max_hand_counts and not plan.counts.has(time) and not busy.has(time))
  }

  claim every i in 1..result.size { result[i - 1].time < result[i].time }

  // Adding the count spares just as many drivers as its bar promised.
  claim every gain in result {
    every changed: Plan {
      if adds_count(changed, plan, gain.time) {
        gain.spared == misled_under(day, plan) - misled_under(day, changed)
      }
    }
  }

  if not plan.has_room() { return [] }
  misled = Replay(day, plan).at_closing().misled()
  plan.free_times(busy)
    .map(time => Gain { time, spared: misled - misled_with_count(day, copy plan, time, busy) })
}

fn misled_with_count(day: Day, take plan: Plan, time: CountTime, busy: Busy) -> Int {
  claim every changed: Plan {
    if not busy.has(time) and adds_count(changed, old plan, time) {
      result == misled_under(day, changed)
    }
  }

  plan.add_count(time, busy)
  Replay(day, plan).at_closing().misled()
}

spec fn adds_count(changed: Plan, plan: Plan, time: CountTime) -> Bool {
  changed.closes_at == plan.closes_at
    and changed.has_timers == plan.has_timers
    and changed.counts == plan.counts + [time]
}

spec fn misled_under(day: Day, plan: Plan) -> Int {
  closing = Replay(day, plan).moments[last_minute]
  closing.wrong_refusals + closing.wrong_admissions
}

// The gains for moving a count are those of the plan without it. The moved plan lists its counts in
// another order than adding one would, but it spares just as many.
pub proof fn a_move_spares_its_gain(day: Day, plan: Plan, busy: Busy, from: CountTime, gain: Gain) {
  require plan.counts.has(from) and gains(day, without(plan, from), busy).has(gain)
  claim gain.spared
    == misled_under(day, without(plan, from))
      - misled_under(day, moved(plan, from, gain.time, busy))

  added = with_count(without(plan, from), gain.time, busy)
  replay.hand_counts_leave_earlier_history_alone(
    day,
    added,
    moved(plan, from, gain.time, busy),
    last_minute,
  )
}

spec fn with_count(plan: Plan, time: CountTime, busy: Busy) -> Plan {
  var changed = plan
  changed.add_count(time, busy)
  changed
}

spec fn without(plan: Plan, time: CountTime) -> Plan {
  var changed = plan
  changed.remove_count(time)
  changed
}

spec fn moved(plan: Plan, from: CountTime, to: CountTime, busy: Busy) -> Plan {
  var changed = plan
  changed.move_count(from, to, busy)
  changed
}

// A tie goes to the first in the list.
pub fn best(options: [Gain]) -> Gain? {
  // The attendant is never sent on a count that does no good.
  claim (result is none) == options.all(gain => gain.spared <= 0)
  claim if result is some(chosen) {
    options.has(chosen) and options.all(gain => gain.spared <= chosen.spared)
  }

  claim if result is some(chosen) {
    options.first_where(gain => gain.spared >= chosen.spared) == chosen
  }

  var leader: Gain? = none
  for gain in options {
    if gain.spared > (leader?.spared else 0) { leader = gain }
  }

  leader
}

pub fn spared_text(spared: Int) -> Text {
  if spared > 0 {
    return "{spared.with_noun("fewer driver", "fewer drivers")} misled"
  }

  if spared < 0 {
    return "{(-spared).with_noun("more driver", "more drivers")} misled"
  }

  "no change in drivers misled"
}
