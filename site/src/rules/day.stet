// A day is what the drivers and the barriers mean to do. No plan changes it, so every plan is
// replayed against the same arrivals.
import ./clock { Minute, last_minute }
import ./plan { capacity }

// A driver who has found no space after this many minutes gives up and drives out.
pub const patience = 10

pub table Gate | title: Str {
  entry        | "Entry"
  exit         | "Exit"
}

// A car is known by the position of its visit in the day's list.
pub type Car = Size

pub data Visit {
  plate: Text = "",
  // This is none for a car that was parked overnight.
  arrives: Minute?,
  // This is none for a car that stays past closing.
  leaves: Minute? = none,
  // Such a driver slips through with the car in front, if there is one.
  tailgates_in: Bool = false,
  tailgates_out: Bool = false,
} where (arrives else 0) <= (leaves else last_minute)

// Every car that was parked overnight has a space.
pub type Visits = List<Visit> where it.count(visit => visit.arrives is none) <= capacity

// The barrier is up from the start of one minute until the start of another.
pub data RaisedBarrier { gate: Gate, from: Minute, until: Minute } where from < until

pub type Happening =
  | barrier(gate: Gate, is_raised: Bool)
  | arrives(car: Car, tailgates: Bool)
  | loses_patience(car: Car)
  | leaves(car: Car, tailgates: Bool)

pub type Day {
  pub readonly visits: Visits,
  pub readonly barriers: List<RaisedBarrier>,
  // For each minute, this has what happens in it, in order.
  pub readonly schedule: List<List<Happening>>,
}
  claim @schedule.size == last_minute + 1
  claim every happenings in @schedule {
    every happening in happenings { is_about_known_car(happening, @visits.size) }
  }

spec fn is_about_known_car(happening: Happening, cars: Int) -> Bool {
  match happening {
    :arrives(car, _) | :loses_patience(car) | :leaves(car, _) => car < cars
    :barrier(_, _) => true
  }
}

// Within a minute the barriers move first, then cars leave, and then cars arrive. A car that leaves
// in the minute that it arrives has to wait until after that.
pub fn Day.new(take visits: Visits, take barriers: List<RaisedBarrier> = []) -> Day {
  var schedule = List.filled_by(last_minute + 1, minute => barrier_moves(barriers, minute))
  for car, visit in visits {
    minute = visit.leaves else continue
    if visit.arrives != minute { schedule[minute].push(:leaves(car, visit.tailgates_out)) }
  }

  for car, visit in visits {
    minute = visit.arrives else continue
    if minute + patience <= last_minute { schedule[minute + patience].push(:loses_patience(car)) }
  }

  for car, visit in visits {
    if visit.arrives is some(minute) { schedule[minute].push(:arrives(car, visit.tailgates_in)) }
  }

  for car, visit in visits {
    minute = visit.leaves else continue
    if visit.arrives == minute { schedule[minute].push(:leaves(car, visit.tailgates_out)) }
  }

  Day { visits, barriers, schedule }
}

pub fn Day.is_raised(self, gate: Gate, minute: Minute) -> Bool { is_up(@barriers, gate, minute) }

fn is_up(barriers: [RaisedBarrier], gate: Gate, minute: Int) -> Bool {
  barriers.any(barrier => barrier.gate == gate and barrier.from <= minute < barrier.until)
}

// Spells at one gate may overlap or touch, so the end of one doesn't always lower the barrier.
fn barrier_moves(barriers: [RaisedBarrier], minute: Minute) -> List<Happening> {
  var moves = List<Happening>()
  for gate in Gate.all {
    is_raised = is_up(barriers, gate, minute)
    if is_raised != is_up(barriers, gate, minute - 1) { moves.push(:barrier(gate, is_raised)) }
  }

  moves
}
