// Finds the rota of each size that misleads the fewest drivers in the week.
import ./busy_times { Busy }
import ./clock { last_minute }
import ./day { Day }
import ./garage { Garage }
import ./plan { Plan, Threshold, count_step, max_hand_counts }
import ./replay { run_on }
import ./week { ByDay, Week, misled_by_day }

// All that a search depends on.
pub data Terms { closes_at: Threshold, week: Week, busy: Busy }

pub data Rota { plan: Plan, misled: ByDay<Int> }

pub type Finding = best(Rota) | too_few_times | no_better(than: Rota)

// The findings for one count, two counts and so on.
pub fn search(days: ByDay<Day>, terms: Terms) -> List<Finding> {
  no_counts = Plan(terms.closes_at, [])
  free_times = no_counts.free_times(terms.busy).size
  var leader = Rota { plan: no_counts, misled: misled_by_day(days, no_counts) }
  var findings = List<Finding>()
  for size in 1..max_hand_counts + 1 {
    explore(days, terms, size, no_counts, at_opening(days), 0, edit leader)
    findings.push(
      if free_times < size {
        :too_few_times
      } else if leader.plan.counts.size == size {
        :best(leader)
      } else {
        :no_better(leader)
      }
    )
  }

  findings
}

// Tries the rotas of this size that add only later counts to `plan`, whose days have been run up to
// `start`. The earliest go first, so a tie leaves the leader in place. There are too many to replay
// one by one, so those that begin alike share that part of the days.
fn explore(
  days: ByDay<Day>,
  terms: Terms,
  size: Int,
  plan: Plan,
  take garages: ByDay<Garage>,
  start: Int,
  edit leader: Rota,
) {
  var now = start
  while now + count_step < last_minute {
    garages = run_days(garages, days, plan, now, now + count_step)
    now += count_step

    // No later count helps a driver who has been misled already.
    if terms.week.total(misled_in(garages)) >= terms.week.total(leader.misled) { return }
    if plan.counts.size < size and not terms.busy.has(now) {
      var longer = copy plan
      longer.add_count(now, terms.busy)
      explore(days, terms, size, longer, copy garages, now, edit leader)
    }
  }

  if plan.counts.size < size { return }
  misled = misled_in(run_days(garages, days, plan, now, last_minute + 1))
  if terms.week.total(misled) < terms.week.total(leader.misled) { leader = Rota { plan, misled } }
}

fn at_opening(days: ByDay<Day>) -> ByDay<Garage> {
  ByDay {
    tuesday: Garage(days.tuesday.visits),
    friday: Garage(days.friday.visits),
    saturday: Garage(days.saturday.visits),
  }
}

fn run_days(
  take garages: ByDay<Garage>,
  days: ByDay<Day>,
  plan: Plan,
  from: Int,
  until: Int,
) -> ByDay<Garage> {
  ByDay { tuesday, friday, saturday } = take garages
  ByDay {
    tuesday: run_on(tuesday, days.tuesday, plan, from, until),
    friday: run_on(friday, days.friday, plan, from, until),
    saturday: run_on(saturday, days.saturday, plan, from, until),
  }
}

fn misled_in(garages: ByDay<Garage>) -> ByDay<Int> {
  ByDay {
    tuesday: garages.tuesday.figures.misled(),
    friday: garages.friday.figures.misled(),
    saturday: garages.saturday.figures.misled(),
  }
}
