// Finds the rota of each size that misleads the fewest drivers in the week.
import ./busy_times { Busy }
import ./clock { last_minute }
import ./day { Day }
import ./garage { Garage }
import ./plan { CountTime, Plan, Threshold, count_step, count_times, max_hand_counts }
import ./replay { agree_before, has_run, misled_in_all, run_on }
import ./week { ByDay, Week, are_figures_of, can_replay_all, misled_by_day }

// All that a search depends on.
pub data Terms { closes_at: Threshold, has_timers: Bool, week: Week, busy: Busy }

pub data Rota { plan: Plan, misled: ByDay<Int> }

pub type Finding = best(Rota) | too_few_times | no_better(than: Rota)

// The findings for one count, two counts and so on.
pub fn search(days: ByDay<Day>, terms: Terms) -> List<Finding> {
  claim result.size == 4
  claim every i, finding in result { finding.is_right(days, terms, i + 1) }

  no_counts = Plan(terms.closes_at, [], has_timers: terms.has_timers)
  free_times = count_times.count(time => not terms.busy.has(time))
  var leader = Rota { plan: no_counts, misled: misled_by_day(days, no_counts) }
  var findings = List<Finding>()
  prove every rival: Plan {
    if terms.allow(rival) and rival.counts.is_empty() { identical(rival, no_counts) }
  }

  for size in 1..max_hand_counts + 1 {
    invariant findings.size == size - 1
    invariant every i, finding in findings { finding.is_right(days, terms, i + 1) }
    invariant leader.is_sound(days, terms) and leader.plan.counts.size < size
    invariant is_unbeaten(days, terms, leader.plan, size - 1)

    explore(days, terms, size, no_counts, at_opening(days), 0, edit leader)
    findings.push(
      if free_times < size {
        :too_few_times
      } else if leader.plan.counts.size == size {
        :best(leader)
      } else {
        :no_better(leader)
      }
    )
  }

  findings
}

// Tries the rotas of this size that add only later counts to `plan`, whose days have been run up to
// `start`. The earliest go first, so a tie leaves the leader in place. There are too many to replay
// one by one, so those that begin alike share that part of the days.
fn explore(
  days: ByDay<Day>,
  terms: Terms,
  size: Int,
  plan: Plan,
  take garages: ByDay<Garage>,
  start: Int,
  edit leader: Rota,
) {
  proved require 0 <= start < last_minute and start % count_step == 0
  proved require plan.counts.size <= size <= max_hand_counts
    and every time in plan.counts { time <= start }
  proved require terms.allow(plan) and have_run(garages, days, plan, start)
  proved require leader.is_sound(days, terms)
  claim leader.is_sound(days, terms)
  claim identical(leader, old leader)
    or takes_lead(days, terms, size, plan, start, leader.plan, old leader.plan)
  claim every rival: Plan {
    if can_replay_all(days, rival) and completes(rival, terms, size, plan, start) {
      in_week(days, terms, leader.plan) <= in_week(days, terms, rival)
    }
  }

  var now = start
  while now + count_step < last_minute {
    invariant start <= now < last_minute and now % count_step == 0
    invariant have_run(garages, days, plan, now) and leader.is_sound(days, terms)
    invariant identical(leader, old leader)
      or takes_lead(days, terms, size, plan, start, leader.plan, old leader.plan)
    invariant every rival: Plan {
      if can_replay_all(days, rival)
          and completes(rival, terms, size, plan, start)
          and not agree_before(plan, rival, now + 1) {
        in_week(days, terms, leader.plan) <= in_week(days, terms, rival)
      }
    }

    garages = run_days(garages, days, plan, now, now + count_step)
    prove every rival: Plan {
      if agree_before(plan, rival, now + 1) { agree_before(plan, rival, now + count_step) }
    }

    now += count_step

    // These garages stand for every rota that begins as `plan` does.
    prove every rival: Plan {
      if agree_before(plan, rival, now) {
        have_run(garages, days, rival, now)
          and if can_replay_all(days, rival) {
            so_far(garages, terms) <= in_week(days, terms, rival)
          }
      }
    } by {
      shared_starts(garages, days, terms, plan, rival, now)
    }

    // One of those that has a count now is longer than `plan`.
    prove every rival: Plan {
      if agree_before(plan, rival, now) and rival.counts_at(now) {
        plan.counts.size < rival.counts.size
      }
    } by {
      more_counts(plan, rival)
    }

    // No later count helps a driver who has been misled already.
    if terms.week.total(misled_in(garages)) >= terms.week.total(leader.misled) { return }
    if plan.counts.size < size and not terms.busy.has(now) {
      var longer = copy plan
      longer.add_count(now, terms.busy)
      explore(days, terms, size, longer, copy garages, now, edit leader)
    }
  }

  // Past the last count time, the only rota left is `plan`, with its counts in any order.
  prove every rival: Plan {
    if agree_before(plan, rival, now + 1) {
      agree_before(plan, rival, last_minute + 1) and plan.counts.size == rival.counts.size
    }
  } by {
    more_counts(plan, rival)
    more_counts(rival, plan)
  }

  if plan.counts.size < size { return }
  garages = run_days(garages, days, plan, now, last_minute + 1)
  prove every rival: Plan {
    if agree_before(plan, rival, last_minute + 1) {
      so_far(garages, terms) == in_week(days, terms, rival)
    }
  } by {
    shared_starts(garages, days, terms, plan, rival, last_minute + 1)
  }

  proof shared_starts(garages, days, terms, plan, plan, last_minute + 1)
  misled = misled_in(garages)
  if terms.week.total(misled) < terms.week.total(leader.misled) { leader = Rota { plan, misled } }
}

fn at_opening(days: ByDay<Day>) -> ByDay<Garage> {
  claim every plan: Plan { have_run(result, days, plan, 0) }

  ByDay {
    tuesday: Garage(days.tuesday.visits),
    friday: Garage(days.friday.visits),
    saturday: Garage(days.saturday.visits),
  }
}

fn run_days(
  take garages: ByDay<Garage>,
  days: ByDay<Day>,
  plan: Plan,
  from: Int,
  until: Int,
) -> ByDay<Garage> {
  proved require 0 <= from <= until <= last_minute + 1 and have_run(garages, days, plan, from)
  claim have_run(result, days, plan, until)

  ByDay { tuesday, friday, saturday } = take garages
  ByDay {
    tuesday: run_on(tuesday, days.tuesday, plan, from, until),
    friday: run_on(friday, days.friday, plan, from, until),
    saturday: run_on(saturday, days.saturday, plan, from, until),
  }
}

fn misled_in(garages: ByDay<Garage>) -> ByDay<Int> {
  ByDay {
    tuesday: garages.tuesday.figures.misled(),
    friday: garages.friday.figures.misled(),
    saturday: garages.saturday.figures.misled(),
  }
}

// The rest is only for proofs.

// Once she has used a rota, the page works out her plan's figures just as its row showed them. No
// plan of as many counts or fewer, at free times, would show fewer for her week.
pub proof fn a_rota_keeps_its_promise(
  days: ByDay<Day>,
  terms: Terms,
  rota: Rota,
  hers: Plan,
  rival: Plan,
) {
  require search(days, terms).has(:best(rota))
  require hers.closes_at == terms.closes_at and hers.has_timers == terms.has_timers
  require terms.allow(rival) and rival.counts.size <= rota.plan.counts.size
  claim misled_by_day(days, with_rota(hers, rota, terms.busy)) == rota.misled
  claim terms.week.total(rota.misled) <= terms.week.total(misled_by_day(days, rival))

  prove Finding.best(rota).is_right(days, terms, rota.plan.counts.size)
  prove terms.week.total(misled_by_day(days, rival)) == in_week(days, terms, rival)
}

spec fn with_rota(plan: Plan, rota: Rota, busy: Busy) -> Plan {
  var changed = plan
  _ = changed.use_rota(rota.plan, busy)
  changed
}

spec fn Finding.is_right(self, days: ByDay<Day>, terms: Terms, size: Int) -> Bool {
  has_times = count_times.count(time => not terms.busy.times.has(time)) >= size
  match self {
    :too_few_times => not has_times
    :no_better(fewer) => has_times
      and fewer.is_sound(days, terms)
      and fewer.plan.counts.size < size
      and is_unbeaten(days, terms, fewer.plan, size)
    :best(rota) => has_times
      and rota.is_sound(days, terms)
      and rota.plan.counts.size == size
      and is_unbeaten(days, terms, rota.plan, size)
      and every rival: Plan {
        if can_replay_all(days, rival) and terms.allow(rival) and wins_tie(rival, rota.plan) {
          in_week(days, terms, rota.plan) < in_week(days, terms, rival)
        }
      }
  }
}

spec fn Terms.allow(self, plan: Plan) -> Bool {
  plan.closes_at == @closes_at
    and plan.has_timers == @has_timers
    and every time in plan.counts { not @busy.times.has(time) }
}

spec fn Rota.is_sound(self, days: ByDay<Day>, terms: Terms) -> Bool {
  terms.allow(@plan) and are_figures_of(@misled, days, @plan)
}

spec fn in_week(days: ByDay<Day>, terms: Terms, plan: Plan) -> Int {
  terms.week.tuesdays * misled_in_all(days.tuesday, plan)
    + terms.week.fridays * misled_in_all(days.friday, plan)
    + terms.week.saturdays * misled_in_all(days.saturday, plan)
}

spec fn is_unbeaten(days: ByDay<Day>, terms: Terms, plan: Plan, size: Int) -> Bool {
  every rival: Plan {
    if can_replay_all(days, rival) and terms.allow(rival) and rival.counts.size <= size {
      in_week(days, terms, plan) <= in_week(days, terms, rival)
    }
  }
}

spec fn wins_tie(plan: Plan, other: Plan) -> Bool {
  plan.counts.size < other.counts.size
    or (plan.counts.size == other.counts.size and is_earlier(plan, other))
}

// At the first time when they differ, it's `plan` that has the count.
spec fn is_earlier(plan: Plan, other: Plan) -> Bool {
  any time in plan.counts {
    not other.counts_at(time) and agree_before(plan, other, time)
  }
}

// It's one of the rotas that `explore` has to try.
spec fn completes(rota: Plan, terms: Terms, size: Int, plan: Plan, start: Int) -> Bool {
  terms.allow(rota) and rota.counts.size == size and agree_before(plan, rota, start + 1)
}

// It's one of those rotas, and beats both the last leader and all the earlier ones among them.
spec fn takes_lead(
  days: ByDay<Day>,
  terms: Terms,
  size: Int,
  plan: Plan,
  start: Int,
  leader: Plan,
  last: Plan,
) -> Bool {
  completes(leader, terms, size, plan, start)
    and in_week(days, terms, leader) < in_week(days, terms, last)
    and every rival: Plan {
      if can_replay_all(days, rival)
          and completes(rival, terms, size, plan, start)
          and is_earlier(rival, leader) {
        in_week(days, terms, leader) < in_week(days, terms, rival)
      }
    }
}

spec fn have_run(garages: ByDay<Garage>, days: ByDay<Day>, plan: Plan, minutes: Int) -> Bool {
  has_run(garages.tuesday, days.tuesday, plan, minutes)
    and has_run(garages.friday, days.friday, plan, minutes)
    and has_run(garages.saturday, days.saturday, plan, minutes)
}

spec fn so_far(garages: ByDay<Garage>, terms: Terms) -> Int {
  terms.week.tuesdays * garages.tuesday.misled()
    + terms.week.fridays * garages.friday.misled()
    + terms.week.saturdays * garages.saturday.misled()
}

proof fn shared_starts(
  garages: ByDay<Garage>,
  days: ByDay<Day>,
  terms: Terms,
  plan: Plan,
  other: Plan,
  minutes: Int,
) {
  require 0 < minutes <= last_minute + 1
  require have_run(garages, days, plan, minutes) and agree_before(plan, other, minutes)
  claim have_run(garages, days, other, minutes)
  claim if can_replay_all(days, other) { so_far(garages, terms) <= in_week(days, terms, other) }
  claim if minutes > last_minute {
    garages.tuesday.misled() == misled_in_all(days.tuesday, other)
      and garages.friday.misled() == misled_in_all(days.friday, other)
      and garages.saturday.misled() == misled_in_all(days.saturday, other)
  }

  replay.a_shared_start(garages.tuesday, days.tuesday, plan, other, minutes)
  replay.a_shared_start(garages.friday, days.friday, plan, other, minutes)
  replay.a_shared_start(garages.saturday, days.saturday, plan, other, minutes)
}

proof fn more_counts(plan: Plan, other: Plan) {
  require every time in plan.counts { other.counts_at(time) }
  claim plan.counts.size <= other.counts.size
  claim if any time in other.counts { not plan.counts_at(time) } {
    plan.counts.size < other.counts.size
  }
}
