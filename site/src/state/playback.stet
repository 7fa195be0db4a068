// The moment that's on show. Nothing else is kept about how the supervisor got there.
import ../rules/clock { Minute, last_minute }
import ./settings

pub var minute: Minute = settings.scenario.complaint

pub live figures = settings.replay.at(@minute)

pub fn go_to(target: Int) { @minute = target.clamp(0, last_minute) }
