// The four settings that the browser keeps and its tabs share: her plan, the baseline to compare it
// with, the week that they're judged by, and the attendant's busy times.
import storage
import ../rules/busy_times { Busy, all_free }
import ../rules/plan { CountTime, Plan, Threshold, current_practice }
import ../rules/rotas { Terms }
import ../rules/scenarios { Scenario }
import ../rules/week { Refusal, usual_week }
import ./drag { with_drag }
import ./saved_setting { saved_setting }

// Another tab's change ends a drag in this one, since it may have moved that count.
const plan_key = "plan"
live plan_slot = storage.slot(plan_key, current_practice, on.outside_change: drag.end())
live saved_plan = saved_setting(@plan_slot, plan_key, current_practice)

const baseline_key = "baseline"
live baseline_slot = storage.slot(baseline_key, current_practice)
live saved_baseline = saved_setting(@baseline_slot, baseline_key, current_practice)

const week_key = "week"
live week_slot = storage.slot(week_key, usual_week)
live saved_week = saved_setting(@week_slot, week_key, usual_week)

const busy_key = "busy"
live busy_slot = storage.slot(busy_key, all_free, on.outside_change: drag.end_if_over(@busy))
live saved_busy = saved_setting(@busy_slot, busy_key, all_free)

pub live plan_before_drag = @saved_plan.value
pub live plan = with_drag(@plan_before_drag, drag.held, @busy)
pub live baseline = @saved_baseline.value
pub live her_week = @saved_week.value
pub live busy: Busy = @saved_busy.value

pub live terms = Terms {
  closes_at: @plan.closes_at,
  has_timers: @plan.has_timers,
  week: @her_week,
  busy: @busy,
}

// Each is none while that setting can be read. The plan's doesn't follow a drag, since a change in
// the notice's height would move the pins' track.
pub live plan_stand_in = @saved_plan.stand_in
pub live baseline_stand_in = @saved_baseline.stand_in
pub live week_stand_in = @saved_week.stand_in
pub live busy_stand_in = @saved_busy.stand_in

pub live is_untouched = @plan == current_practice
  and not @saved_plan.is_unreadable
  and @saved_baseline.is_untouched
  and @saved_week.is_untouched
  and @saved_busy.is_untouched

// A tab that was asleep may not have heard of it.
pub fn newest_baseline() -> Plan {
  @saved_baseline.read_again()
  @baseline
}

pub fn newest_terms() -> Terms {
  @saved_plan.read_again()
  @saved_week.read_again()
  @saved_busy.read_again()
  @terms
}

pub fn set_baseline(chosen: Plan) { @saved_baseline.set(chosen) }

pub fn set_days_like(like: Scenario, typed: Str) {
  count = typed.trim().to_int() else fail Refusal.not_a_count
  @saved_week.change(it => it.set(like, count))

  // An entry such as "04" can leave the week as it was, but she has still chosen it.
  @saved_week.save_stand_in()
}

pub fn mark_time(time: CountTime, is_busy: Bool) {
  @saved_busy.change(it => it.mark(time, is_busy))
  drag.end_if_over(@busy)
}

pub fn start_over() {
  @saved_plan.set(current_practice)
  @saved_baseline.set(current_practice)
  @saved_week.set(usual_week)
  @saved_busy.set(all_free)
  drag.end()
}

pub fn close_sign_at(cars: Threshold) { change_plan((it, _) => it.close_at(cars)) }

pub fn set_timers(is_on: Bool) { change_plan((it, _) => it.set_timers(is_on)) }

pub fn add_count(time: CountTime) { change_plan((it, marked) => it.add_count(time, marked)) }

pub fn remove_count(time: CountTime) { change_plan((it, _) => it.remove_count(time)) }

pub fn move_count(from: CountTime, to: CountTime) {
  change_plan((it, marked) => it.move_count(from, to, marked))
}

// Returns false, and leaves the plan alone, if the terms that the rota was found for have changed.
pub fn use_rota(rota: Plan, searched: Terms) -> Bool {
  if newest_terms() != searched { return false }
  drag.end()
  @saved_plan.change(it => it.use_rota(rota, searched.busy))
}

pub fn drop_count() {
  dropped = copy (drag.held else return)
  drag.end()
  move_count(dropped.from, dropped.to)
}

// Drops any count that's being dragged, and then makes the change. Both go to the newest saved
// plan, and by the newest busy times, which a tab that was asleep may not have heard of.
fn change_plan(change: pure fn(edit Plan, Busy)) {
  @saved_busy.read_again()
  (held, marked) = (drag.held, @busy)
  @saved_plan.change(it => {
    it = with_drag(it, held, marked)
    change(edit it, marked)
  })

  drag.end()
}
