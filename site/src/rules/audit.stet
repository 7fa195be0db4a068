// What an auditor would check, given a log, its day and its plan. The claims about a replay are
// made in these terms. None of this runs, and it calls no code that does, so a slip there can't
// change it too.
import ./barriers { Gate, Raised, RaisedBarrier, raised_by }
import ./clock { Minute }
import ./day { Day, is_at }
import ./figures { Figures }
import ./log { Entry }
import ./plan { capacity }

// The figures that the events add up to.
pub spec data Tally {
  inside: Int,
  counter: Int,
  entries: Int = 0,
  exits: Int = 0,
  wrong_refusals: Int = 0,
  wrong_admissions: Int = 0,
  missed_entries: Int = 0,
  missed_exits: Int = 0,
  latest_count: Minute? = none,
}

pub spec fn tally(opening: Int, log: [Entry]) -> Tally {
  last = log.last() else return Tally { inside: opening, counter: opening }
  after(tally(opening, log[..log.size - 1]), last)
}

// The counter moves only for a car that it saw, or at a hand count.
spec fn after(before: Tally, entry: Entry) -> Tally {
  match entry.event {
    :entered(_, miss, _) => Tally {
      ..before,
      inside: before.inside + 1,
      entries: before.entries + 1,
      counter: before.counter + Int(miss is none),
      missed_entries: before.missed_entries + Int(miss is not none),
      wrong_admissions: before.wrong_admissions + Int(before.inside >= capacity),
    }
    :left(_, miss, _) => Tally {
      ..before,
      inside: before.inside - 1,
      exits: before.exits + 1,
      counter: before.counter - Int(miss is none),
      missed_exits: before.missed_exits + Int(miss is not none),
    }
    :turned_away(_, _) => Tally {
      ..before,
      wrong_refusals: before.wrong_refusals + Int(before.inside < capacity),
    }
    :hand_count(_) => Tally {
      ..before,
      counter: before.inside,
      missed_entries: 0,
      missed_exits: 0,
      latest_count: entry.minute,
    }
    :barrier(_, _) => before
  }
}

// Every figure is what these events add up to.
pub spec fn adds_up(figures: Figures, log: [Entry]) -> Bool {
  tally(figures.opening, log) == Tally {
    inside: figures.inside,
    counter: figures.counter,
    entries: figures.entries,
    exits: figures.exits,
    wrong_refusals: figures.wrong_refusals,
    wrong_admissions: figures.wrong_admissions,
    missed_entries: figures.missed_entries,
    missed_exits: figures.missed_exits,
    latest_count: figures.latest_count,
  }
}

// Every number in the log is what the events up to there add up to.
pub spec fn is_truthful(opening: Int, log: [Entry]) -> Bool {
  last = log.last() else return true
  earlier = log[..log.size - 1]
  is_truthful(opening, earlier) and tells_truth(tally(opening, earlier), last)
}

spec fn tells_truth(before: Tally, entry: Entry) -> Bool {
  now = after(before, entry)
  entry.counter == now.counter and entry.inside == now.inside and match entry.event {
    :entered(_, _, has_space) => has_space == (before.inside < capacity)
    :turned_away(_, free_spaces) => free_spaces == max(0, capacity - before.inside)
    :hand_count(counter_before) => counter_before == before.counter
    :left(_, _, _) | :barrier(_, _) => true
  }
}

// A driver is turned away exactly when the counter has reached the sign's setting.
pub spec fn obeys_sign(opening: Int, log: [Entry], closes_at: Int) -> Bool {
  last = log.last() else return true
  earlier = log[..log.size - 1]
  says_full = tally(opening, earlier).counter >= closes_at
  obeys_sign(opening, earlier, closes_at) and match last.event {
    :turned_away(_, _) => says_full
    :entered(_, _, _) => not says_full
    else => true
  }
}

pub spec fn hand_counts_at(log: [Entry], minute: Int) -> Int {
  log.count(entry => entry.minute == minute and entry.event is :hand_count(_))
}

// A car came or went when the day said that it would. Any miss that's not put down to a barrier has
// a true reason.
pub spec fn belongs_to(day: Day, entry: Entry) -> Bool {
  minute = entry.minute
  match entry.event {
    :entered(car, miss, _) => day.visits.get(car) is some(visit)
      and is_at(visit.arrives, minute)
      and (miss is not some(:tailgated) or visit.tailgates_in)
      and miss is not some(:counter_at_zero)
    :left(car, miss, gave_up) => day.visits.get(car) is some(visit)
      and (is_at(visit.leaves, minute) or (gave_up and is_at(visit.arrives, minute - 10)))
      and minute <= (visit.leaves else minute)
      and (miss is not some(:tailgated) or visit.tailgates_out)
      and (miss is not some(:counter_at_zero) or entry.counter == 0)
    :turned_away(car, _) => day.visits.get(car) is some(visit) and is_at(visit.arrives, minute)
    :barrier(_, _) | :hand_count(_) => true
  }
}

// The event's minute had the barriers that these spells give it.
pub spec fn follows_spells(barriers: [RaisedBarrier], entry: Entry) -> Bool {
  fits_barriers(entry, raised_by(barriers, entry.minute - 1), raised_by(barriers, entry.minute))
}

// A raised barrier misses every car, and a lowered one none. A move that's logged really was one.
pub spec fn fits_barriers(entry: Entry, before: Raised, now: Raised) -> Bool {
  match entry.event {
    :entered(_, miss, _) => (miss is some(:barrier_raised)) == now.entry
    :left(_, miss, _) => (miss is some(:barrier_raised)) == now.exit
    :barrier(:entry, is_raised) => is_raised == now.entry and is_raised != before.entry
    :barrier(:exit, is_raised) => is_raised == now.exit and is_raised != before.exit
    :turned_away(_, _) | :hand_count(_) => true
  }
}

// Each barrier that moved in this minute has a line in the log.
pub spec fn has_moves(log: [Entry], minute: Int, before: Raised, now: Raised) -> Bool {
  (now.entry == before.entry or has_move(log, minute, :entry, now.entry))
    and (now.exit == before.exit or has_move(log, minute, :exit, now.exit))
}

spec fn has_move(log: [Entry], minute: Int, gate: Gate, is_raised: Bool) -> Bool {
  any entry in log {
    entry.minute == minute and entry.event == :barrier(gate, is_raised)
  }
}

// Every move that these spells make before `end` has a line in the log.
pub spec fn has_all_moves(log: [Entry], barriers: [RaisedBarrier], end: Int) -> Bool {
  every minute in 0..end {
    has_moves(log, minute, raised_by(barriers, minute - 1), raised_by(barriers, minute))
  }
}

// A tailgater had a car in front, and a driver who gave up had come in with nowhere to park.
pub spec fn has_causes(log: [Entry]) -> Bool {
  last = log.last() else return true
  earlier = log[..log.size - 1]
  has_causes(earlier) and match last.event {
    :entered(_, some(:tailgated), _) => has_entry_at(earlier, last.minute)
    :left(car, miss, gave_up) => (miss is not some(:tailgated) or has_exit_at(earlier, last.minute))
      and (not gave_up or found_no_space(earlier, car))
    else => true
  }
}

pub spec fn has_entry_at(log: [Entry], minute: Int) -> Bool {
  any entry in log { entry.minute == minute and entry.event is :entered(_, _, _) }
}

pub spec fn has_exit_at(log: [Entry], minute: Int) -> Bool {
  any entry in log { entry.minute == minute and entry.event is :left(_, _, _) }
}

pub spec fn found_no_space(log: [Entry], car: Int) -> Bool {
  any entry in log { entry.event is :entered(other, _, false) and other == car }
}

// How often this car came to the entry, whether or not it was let in.
pub spec fn arrivals(log: [Entry], car: Int) -> Int {
  log.count(entry => match entry.event {
    :entered(other, _, _) | :turned_away(other, _) => other == car
    else => false
  })
}

// How often this car drove off, from the exit or from the entry.
pub spec fn departures(log: [Entry], car: Int) -> Int {
  log.count(entry => match entry.event {
    :left(other, _, _) | :turned_away(other, _) => other == car
    else => false
  })
}

pub spec fn is_in_order(log: [Entry]) -> Bool {
  every later in 0..log.size {
    every earlier in 0..later { log[earlier].minute <= log[later].minute }
  }
}

// The log as it stood at the end of a minute.
pub spec fn up_to(log: [Entry], minute: Int) -> [Entry] {
  log.filter(entry => entry.minute <= minute)
}

// `longer` is `log` with one more minute's entries at its end.
pub spec fn continues(longer: [Entry], log: [Entry], minute: Int) -> Bool {
  longer.size >= log.size and every i, entry in longer {
    if i < log.size { entry == log[i] } else { entry.minute == minute }
  }
}

pub proof fn a_minute_leaves_the_past_alone(longer: [Entry], log: [Entry], minute: Int) {
  require continues(longer, log, minute)
  claim every past in 0..minute { up_to(longer, past) == up_to(log, past) }
}
