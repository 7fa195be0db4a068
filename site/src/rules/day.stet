// A day is what the drivers and the barriers mean to do. No plan changes it, so every plan is
// replayed against the same arrivals.
import ./barriers { Gate, RaisedBarrier, is_covered }
import ./clock { Minute, last_minute }
import ./plan { Plan, capacity }
import ./timers { are_timed, cut_short }

// A driver who has found no space after this many minutes gives up and drives out.
pub const patience = 10

// A car is known by the position of its visit in the day's list.
pub type Car = Size

pub data Visit {
  plate: Text = "",
  // This is none for a car that was parked overnight.
  arrives: Minute?,
  // This is none for a car that stays past closing.
  leaves: Minute? = none,
  // Such a driver slips through with the car in front, if there is one.
  tailgates_in: Bool = false,
  tailgates_out: Bool = false,
} where (arrives else 0) <= (leaves else last_minute)

// Every car that was parked overnight has a space.
pub type Visits = List<Visit> where it.count(visit => visit.arrives is none) <= capacity

pub type Happening =
  | arrives(car: Car, tailgates: Bool)
  | loses_patience(car: Car)
  | leaves(car: Car, tailgates: Bool)

// The order of things within a minute. A brief visit is one that ends in the minute that it began.
pub type Turn = exits | giving_up | arrivals | brief_exits

pub type Day {
  pub readonly visits: Visits,
  pub readonly barriers: List<RaisedBarrier>,
  // What timers would leave of those spells.
  pub readonly timed_barriers: List<RaisedBarrier>,
  // For each minute, this has what the drivers do in it, in order.
  pub readonly schedule: List<List<Happening>>,
}
  claim are_timed(@timed_barriers, @barriers)
  claim @schedule.size == last_minute + 1
  // The schedule has all that's due, and nothing else.
  claim every minute, happenings in @schedule {
    every happening in happenings { is_due(@visits, happening, minute) }
  }
  claim every minute, happenings in @schedule {
    every happening: Happening {
      if is_due(@visits, happening, minute) { happenings.has(happening) }
    }
  }
  claim every happenings in @schedule { is_in_turn(@visits, happenings) }

pub spec fn is_due(visits: [Visit], happening: Happening, minute: Int) -> Bool {
  match happening {
    :arrives(car, tailgates) => visits.get(car) is some(visit)
      and is_at(visit.arrives, minute)
      and tailgates == visit.tailgates_in
    :loses_patience(car) =>
      visits.get(car) is some(visit) and is_at(visit.arrives, minute - patience)
    :leaves(car, tailgates) => visits.get(car) is some(visit)
      and is_at(visit.leaves, minute)
      and tailgates == visit.tailgates_out
  }
}

pub spec fn is_at(time: Minute?, minute: Int) -> Bool { time is some(known) and known == minute }

pub spec fn turn_of(visits: [Visit], happening: Happening) -> Turn {
  match happening {
    :leaves(car, _) if visits.get(car) is some(visit) and visit.arrives != visit.leaves => :exits
    :loses_patience(_) => :giving_up
    :arrives(_, _) => :arrivals
    :leaves(_, _) => :brief_exits
  }
}

pub spec fn is_in_turn(visits: [Visit], happenings: [Happening]) -> Bool {
  every later in 0..happenings.size {
    every earlier in 0..later {
      Int(turn_of(visits, happenings[earlier])) <= Int(turn_of(visits, happenings[later]))
    }
  }
}

pub fn Day.new(take visits: Visits, take barriers: List<RaisedBarrier> = []) -> Day {
  claim never panics
  claim result.visits == old visits and result.barriers == old barriers

  var schedule = List.filled(last_minute + 1, List<Happening>())
  for round, turn in Turn.all {
    for car, visit in visits {
      invariant is_filled_to(schedule, visits, round, car)

      if visit.happening(car, turn) is some((minute, happening)) {
        schedule[minute].push(happening)
      }
    }
  }

  timed_barriers = cut_short(barriers)
  Day { visits, barriers, timed_barriers, schedule }
}

// What this visit adds to the schedule in one of the turns, and when.
fn Visit.happening(self, car: Car, turn: Turn) -> (Minute, Happening)? {
  is_brief = @arrives == @leaves
  match turn {
    :exits if not is_brief => (try @leaves, :leaves(car, @tailgates_out))
    :giving_up => (try Minute.of((try @arrives) + patience), :loses_patience(car))
    :arrivals => (try @arrives, :arrives(car, @tailgates_in))
    :brief_exits if is_brief => (try @leaves, :leaves(car, @tailgates_out))
    else => none
  }
}

// Day.new has added the turns before `round`, and in that one, the first `cars` cars.
spec fn is_filled_to(schedule: [List<Happening>], visits: [Visit], round: Int, cars: Int) -> Bool {
  schedule.size == last_minute + 1 and every minute, happenings in schedule {
    is_in_turn(visits, happenings)
      and (every happening in happenings {
        is_due(visits, happening, minute) and is_before(visits, happening, round, cars)
      })
      and every happening: Happening {
        if is_due(visits, happening, minute) and is_before(visits, happening, round, cars) {
          happenings.has(happening)
        }
      }
  }
}

spec fn is_before(visits: [Visit], happening: Happening, round: Int, cars: Int) -> Bool {
  turn = Int(turn_of(visits, happening))
  match happening {
    :arrives(car, _) | :loses_patience(car) | :leaves(car, _) =>
      turn < round or (turn == round and car < cars)
  }
}

pub fn Day.barriers_under(self, plan: Plan) -> [RaisedBarrier] {
  claim if plan.has_timers { are_timed(result, @barriers) } else { result == @barriers }

  // With timers, no barrier is up for eleven minutes running.
  claim every gate: Gate {
    every from: Int {
      if plan.has_timers {
        any minute in from..from + 11 { not is_covered(result, gate, minute) }
      }
    }
  }

  if plan.has_timers { @timed_barriers } else { @barriers }
}
