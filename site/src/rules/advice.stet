// Finds when a hand count would help most, by replaying the day once for each free time.
import ./day { Day }
import ./plan { CountTime, Plan }
import ./replay { Replay }

// How many fewer drivers are misled in the whole day if a count is added at this time. It can be
// negative, as when the count removes a drift that would have offset a later one.
pub data Gain { key time: CountTime, spared: Int }

// There are none if the attendant has no time for another count.
pub fn gains(day: Day, plan: Plan) -> List<Gain> {
  if not plan.has_room() { return [] }
  misled = Replay(day, plan).at_closing().misled()
  plan.free_times()
    .map(time => Gain { time, spared: misled - misled_with_count(day, copy plan, time) })
}

fn misled_with_count(day: Day, take plan: Plan, time: CountTime) -> Int {
  plan.add_count(time)
  Replay(day, plan).at_closing().misled()
}

// A tie goes to the first in the list.
pub fn best(options: [Gain]) -> Gain? {
  // The attendant is never sent on a count that does no good.
  claim (result is none) == options.all(gain => gain.spared <= 0)
  claim if result is some(chosen) {
    options.has(chosen) and options.all(gain => gain.spared <= chosen.spared)
  }

  var leader: Gain? = none
  for gain in options {
    if gain.spared > (leader?.spared else 0) { leader = gain }
  }

  leader
}

pub fn spared_text(spared: Int) -> Text {
  if spared > 0 {
    return "{spared.with_noun("fewer driver", "fewer drivers")} misled"
  }

  if spared < 0 {
    return "{(-spared).with_noun("more driver", "more drivers")} misled"
  }

  "no change in drivers misled"
}
