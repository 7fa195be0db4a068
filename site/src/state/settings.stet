// The day that's being replayed, and the plan that it's replayed under.
import ../rules/plan { current_practice }
import ../rules/replay { Replay }
import ../rules/scenarios { Scenario }

pub var scenario = Scenario.tuesday
pub var plan = current_practice

pub live day = @scenario.day()
pub live replay = Replay(@day, @plan)

pub fn choose_day(chosen: Scenario) { @scenario = chosen }
