// The day that's being replayed, and the plan that it's replayed under.
import ../rules/plan { CountTime, Threshold, current_practice }
import ../rules/replay { Replay }
import ../rules/scenarios { Scenario }

pub var scenario = Scenario.tuesday
pub var plan = current_practice

pub live day = @scenario.day()
pub live replay = Replay(@day, @plan)

pub fn choose_day(chosen: Scenario) { @scenario = chosen }

pub fn close_sign_at(cars: Threshold) { @plan.close_at(cars) }

pub fn add_count(time: CountTime) { @plan.add_count(time) }

pub fn remove_count(time: CountTime) { @plan.remove_count(time) }

pub fn move_count(from: CountTime, to: CountTime) { @plan.move_count(from, to) }
