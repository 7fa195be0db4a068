// A hand count that's being dragged. The page follows it, but it isn't saved until it's dropped,
// which settings.stet does.
import ../rules/busy_times { Busy }
import ../rules/plan { CountTime, Plan }

pub data Drag { from: CountTime, to: CountTime }

pub var held: Drag? = none

pub fn pick_up(time: CountTime) { @held = Drag { from: time, to: time } }

// The count stays at the last free time that it crossed.
pub fn move_to(time: CountTime, shown: Plan, busy: Busy) {
  if not shown.is_free_at(time, busy) { return }
  if edit @held is some(count) { count.to = time }
}

pub fn end() { @held = none }

pub fn end_if_over(busy: Busy) {
  if @held is some(count) and busy.has(count.to) { end() }
}

pub fn with_drag(take saved: Plan, dragged: Drag?, busy: Busy) -> Plan {
  if dragged is some(count) { saved.move_count(count.from, count.to, busy) }
  saved
}
