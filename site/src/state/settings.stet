// The day that's being replayed, the plan that it's replayed under, and the baseline to compare
// with.
import ../rules/plan { CountTime, Plan, Threshold, current_practice }
import ../rules/replay { Replay }
import ../rules/scenarios { Scenario }

// A hand count that's being dragged. The page follows it, but it isn't kept until it's dropped.
pub data Drag { from: CountTime, to: CountTime }

pub var scenario = Scenario.tuesday
pub var drag: Drag? = none
var kept_plan = current_practice
pub var baseline = current_practice

pub live plan = with_drag(@kept_plan, @drag)
pub live plan_without_dragged = without_count(@kept_plan, @drag?.from)
pub live day = @scenario.day()
pub live replay = Replay(@day, @plan)
pub live baseline_replay = Replay(@day, @baseline)

fn with_drag(take kept: Plan, held: Drag?) -> Plan {
  if held is some(count) { kept.move_count(count.from, count.to) }
  kept
}

fn without_count(take kept: Plan, time: CountTime?) -> Plan {
  if time is some(removed) { kept.remove_count(removed) }
  kept
}

pub fn choose_day(chosen: Scenario) { @scenario = chosen }

pub fn keep_as_baseline() { @baseline = @plan }

pub fn close_sign_at(cars: Threshold) { change_plan(it => it.close_at(cars)) }

pub fn add_count(time: CountTime) { change_plan(it => it.add_count(time)) }

pub fn remove_count(time: CountTime) { change_plan(it => it.remove_count(time)) }

pub fn move_count(from: CountTime, to: CountTime) { change_plan(it => it.move_count(from, to)) }

pub fn pick_up_count(time: CountTime) { @drag = Drag { from: time, to: time } }

pub fn drag_count_to(time: CountTime) {
  if @plan.counts_at(time) { return }
  if edit @drag is some(held) { held.to = time }
}

pub fn drop_count() {
  if @drag is not none { keep(@plan) }
}

pub fn cancel_drag() { @drag = none }

fn change_plan(change: fn(edit Plan)) {
  var changed = @plan
  change(edit changed)
  keep(changed)
}

fn keep(take changed: Plan) {
  @kept_plan = changed
  @drag = none
}
