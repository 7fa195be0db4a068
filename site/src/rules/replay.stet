// A replay works out the whole day at once. The page only looks moments up in it, so a moment is
// the same whether it's reached by playing, scrubbing or jumping.
import ./audit
import ./barriers { Gate, Raised, raised_at, raised_by }
import ./clock { Minute, last_minute }
import ./day { Day }
import ./figures { Figures }
import ./garage { Garage }
import ./log { Entry }
import ./plan { Plan, Threshold }
import ./timers { is_overdue }

pub type Replay {
  // The figures at the end of each minute.
  pub readonly moments: List<Figures>,
  pub readonly log: List<Entry>,
  pub readonly plan: Plan,
}
  claim @moments.size == last_minute + 1
  claim every moment in @moments {
    moment.inside == moment.opening + moment.entries - moment.exits
  }
  claim every moment in @moments {
    moment.counter - moment.inside == moment.missed_exits - moment.missed_entries
  }
  claim every minute, moment in @moments {
    if @plan.counts_at(minute) { is_corrected(moment) }
  }
  // Each moment's figures, and each entry's, are what the log up to there adds up to.
  claim every moment in @moments { moment.opening == @moments[0].opening }
  claim every minute, moment in @moments { audit.adds_up(moment, audit.up_to(@log, minute)) }
  claim audit.is_truthful(@moments[0].opening, @log)
  claim audit.is_in_order(@log)
  claim audit.has_causes(@log)
  // The sign closes at the plan's number, and the attendant counts once at each of its times, and
  // at no other.
  claim audit.obeys_sign(@moments[0].opening, @log, @plan.closes_at)
  claim every minute: Minute {
    audit.hand_counts_at(@log, minute) == Int(@plan.counts_at(minute))
  }
  // A car turned away never leaves.
  claim every refusal in @log {
    every exit in @log {
      if refusal.event is :turned_away(car, _) and exit.event is :left(other, _, _) { car != other }
    }
  }

spec fn is_corrected(moment: Figures) -> Bool {
  moment.counter == moment.inside and moment.missed_entries == 0 and moment.missed_exits == 0
}

pub fn Replay.new(day: Day, plan: Plan) -> Replay {
  claim never panics
  claim terminates
  claim result.plan == plan and result.log == garage_after(day, plan, last_minute + 1).log
  claim every minute, moment in result.moments {
    moment == garage_after(day, plan, minute + 1).figures
  }

  claim every minute: Minute {
    audit.up_to(result.log, minute) == garage_after(day, plan, minute + 1).log
  }

  claim every minutes in 1..=last_minute + 1 {
    garage_after(day, plan, minutes).misled() <= misled_in_all(day, plan)
  }

  claim result.moments[0].opening == day.visits.count(visit => visit.arrives is none)

  // Nothing is logged that wasn't due, and no driver is forgotten, repeated or left inside.
  claim every entry in result.log { audit.belongs_to(day, entry) }
  claim every entry in result.log { audit.follows_spells(day.barriers_under(plan), entry) }
  claim audit.has_all_moves(result.log, day.barriers_under(plan), last_minute + 1)
  claim every car, visit in day.visits {
    audit.arrivals(result.log, car) == Int(visit.arrives is not none)
      and Int(visit.leaves is not none) <= audit.departures(result.log, car) <= 1
  }

  var garage = Garage(day.visits)
  var moments = List<Figures>()
  for minute in 0..last_minute + 1 {
    invariant identical(garage, garage_after(day, plan, minute))
    invariant every entry in garage.log { entry.minute < minute }
    invariant audit.is_in_order(garage.log)
    invariant garage.is_replaying(day) and garage.is_ready_for(day, minute)
    invariant garage.raised() == raised_by(day.barriers_under(plan), minute - 1)
    invariant every entry in garage.log { audit.follows_spells(day.barriers_under(plan), entry) }
    invariant audit.has_all_moves(garage.log, day.barriers_under(plan), minute)
    invariant every past in 0..minute {
      audit.up_to(garage.log, past) == garage_after(day, plan, past + 1).log
    }

    invariant every past in 1..=minute { garage_after(day, plan, past).misled() <= garage.misled() }
    invariant garage.obeys_sign(plan.closes_at)
    invariant every time: Minute {
      audit.hand_counts_at(garage.log, time) == Int(time < minute and plan.counts_at(time))
    }

    invariant every past, moment in moments { audit.adds_up(moment, audit.up_to(garage.log, past)) }

    spec earlier = garage.log
    raised = raised_at(day.barriers_under(plan), minute)
    garage = run_minute(garage, day, minute, raised, plan.closes_at, plan.counts_at(minute))
    proof audit.a_minute_leaves_the_past_alone(garage.log, earlier, minute)
    prove audit.up_to(garage.log, minute) == garage.log
    moments.push(garage.figures)
  }

  Replay { moments, log: garage.log, plan }
}

pub fn Replay.at(self, minute: Minute) -> Figures {
  claim result == @moments[minute]
  claim audit.adds_up(result, audit.up_to(@log, minute))

  @moments[minute]
}

pub fn Replay.at_closing(self) -> Figures {
  claim result == @moments[last_minute]

  @moments[last_minute]
}

// Replays part of a day, so that plans which begin alike can share that work.
pub fn run_on(take garage: Garage, day: Day, plan: Plan, from: Int, until: Int) -> Garage {
  proved require 0 <= from <= until <= last_minute + 1 and has_run(garage, day, plan, from)
  claim has_run(result, day, plan, until)

  barriers = day.barriers_under(plan)
  for minute in from..until {
    raised = raised_at(barriers, minute)
    garage = run_minute(garage, day, minute, raised, plan.closes_at, plan.counts_at(minute))
  }

  garage
}

pub spec fn has_run(garage: Garage, day: Day, plan: Plan, minutes: Int) -> Bool {
  identical(garage, garage_after(day, plan, minutes))
    and garage.is_replaying(day)
    and garage.is_ready_for(day, minutes)
}

// The barriers move first. A hand count comes last, so the figures for its minute show no drift.
fn run_minute(
  take garage: Garage,
  day: Day,
  minute: Minute,
  raised: Raised,
  closes_at: Threshold,
  has_count: Bool,
) -> Garage {
  proved require garage.is_replaying(day) and garage.is_ready_for(day, minute)
  claim never panics
  claim result.is_replaying(day) and result.is_ready_for(day, minute + 1)

  // What's in the log already is never rewritten.
  claim audit.continues(result.log, old garage.log, minute)
  claim result.raised() == raised
  claim audit.has_moves(result.log, minute, old garage.raised(), raised)
  claim every i in old garage.log.size..result.log.size {
    audit.fits_barriers(result.log[i], old garage.raised(), raised)
  }

  claim result.figures.opening == old garage.figures.opening
  claim result.misled() >= old garage.misled()
  claim if has_count { is_corrected(result.figures) }
  claim if old garage.obeys_sign(closes_at) { result.obeys_sign(closes_at) }
  claim every time: Minute {
    audit.hand_counts_at(result.log, time)
      == audit.hand_counts_at(old garage.log, time) + Int(has_count and time == minute)
  }

  spec earlier = garage.log
  garage.set_barriers(minute, raised)
  for step in 0..day.schedule[minute].size {
    invariant garage.is_replaying(day) and garage.is_at_step(day, minute, step)
    invariant every time: Minute {
      audit.hand_counts_at(garage.log, time) == audit.hand_counts_at(earlier, time)
    }

    garage.run_step(day, minute, step, closes_at)
  }

  if has_count { garage.count_by_hand(minute) }
  garage
}

// The whole garage, with its log, once this many minutes have been run.
spec fn garage_after(day: Day, plan: Plan, minutes: Int) -> Garage {
  if minutes <= 0 or minutes > last_minute + 1 { return Garage(day.visits) }
  minute = minutes - 1
  garage = garage_after(day, plan, minute)

  // Replay.new shows that this never returns early.
  if not (garage.is_replaying(day) and garage.is_ready_for(day, minute)) { return garage }
  raised = raised_by(day.barriers_under(plan), minute)
  run_minute(garage, day, minute, raised, plan.closes_at, plan.counts_at(minute))
}

pub spec fn agree_before(a: Plan, b: Plan, end: Int) -> Bool {
  a.closes_at == b.closes_at
    and a.has_timers == b.has_timers
    and every minute in 0..end { a.counts_at(minute) == b.counts_at(minute) }
}

// Adding, moving or removing hand counts changes nothing before the first of those changes.
pub proof fn hand_counts_leave_earlier_history_alone(day: Day, a: Plan, b: Plan, minute: Minute) {
  require agree_before(a, b, minute + 1)
  claim Replay(day, a).at(minute) == Replay(day, b).at(minute)
  claim audit.up_to(Replay(day, a).log, minute) == audit.up_to(Replay(day, b).log, minute)

  // Up to there the two garages are the same throughout, and not only in what they show.
  garages_agree(day, a, b, minute + 1)
}

// Timers change nothing before the first minute in which one lowers a barrier.
pub proof fn timers_leave_earlier_history_alone(day: Day, a: Plan, b: Plan, minute: Minute) {
  require a.closes_at == b.closes_at and a.counts == b.counts
  require every gate: Gate {
    every past in 0..=minute { not is_overdue(day.barriers, gate, past) }
  }

  claim Replay(day, a).at(minute) == Replay(day, b).at(minute)
  claim audit.up_to(Replay(day, a).log, minute) == audit.up_to(Replay(day, b).log, minute)

  garages_agree(day, a, b, minute + 1)
}

proof fn garages_agree(day: Day, a: Plan, b: Plan, minutes: Int) {
  require a.closes_at == b.closes_at
  require every minute in 0..minutes {
    a.counts_at(minute) == b.counts_at(minute)
      and raised_by(day.barriers_under(a), minute) == raised_by(day.barriers_under(b), minute)
  }

  claim identical(garage_after(day, a, minutes), garage_after(day, b, minutes))

  if minutes > 0 { garages_agree(day, a, b, minutes - 1) }
}

pub spec fn misled_in_all(day: Day, plan: Plan) -> Int {
  garage_after(day, plan, last_minute + 1).misled()
}

// Only running out of memory could make this false.
pub spec fn can_replay(day: Day, plan: Plan) -> Bool { Replay(day, plan) returns _ }

// Part of one plan's day is also part of the day of any plan that begins alike, which can't end
// with fewer drivers misled.
pub proof fn a_shared_start(garage: Garage, day: Day, plan: Plan, other: Plan, minutes: Int) {
  require 0 < minutes <= last_minute + 1
  require has_run(garage, day, plan, minutes) and agree_before(plan, other, minutes)
  claim has_run(garage, day, other, minutes)
  claim if can_replay(day, other) { garage.misled() <= misled_in_all(day, other) }

  // Up to here, the two plans have one and the same garage.
  garages_agree(day, plan, other, minutes)
  if can_replay(day, other) { misled_only_rises(day, other, minutes) }
}

proof fn misled_only_rises(day: Day, plan: Plan, minutes: Int) {
  require 0 < minutes <= last_minute + 1 and can_replay(day, plan)
  claim garage_after(day, plan, minutes).misled() <= misled_in_all(day, plan)

  prove Replay(day, plan).moments[minutes - 1] == garage_after(day, plan, minutes).figures
}
