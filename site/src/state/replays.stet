// The day that's on show, and what her plan and the baseline make of it and of the other days.
import ../rules/replay { Replay }
import ../rules/scenarios { Scenario }
import ../rules/week { invented_days, misled_by_day }
import ./settings

pub var scenario = Scenario.tuesday

pub live day = @scenario.day()
pub live barriers = @day.barriers_under(settings.plan)
pub live yours = Replay(@day, settings.plan)
pub live baseline = Replay(@day, settings.baseline)

live days = invented_days()
pub live your_misled = misled_by_day(@days, settings.plan)
pub live baseline_misled = misled_by_day(@days, settings.baseline)

pub fn choose_day(chosen: Scenario) { @scenario = chosen }
