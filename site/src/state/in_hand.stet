// The count that the advice is about moving. That's the one being dragged, or else the one whose
// pin she has reached by keyboard.
import ../rules/plan { CountTime, Plan }
import ./drag
import ./settings

// The place in the plan of the count whose pin has the focus, if she reached it by keyboard.
var keyboard_pin: Int? = none

pub live keyboard_count = if drag.held is none and @keyboard_pin is some(place) {
  settings.plan.counts.get(place)
} else {
  none
}

pub live count = if drag.held is some(held) { some(held.to) } else { @keyboard_count }
pub live rest_of_plan = without_count(settings.plan, @count)

fn without_count(take kept: Plan, time: CountTime?) -> Plan {
  if time is some(removed) { kept.remove_count(removed) }
  kept
}

pub fn set_keyboard_pin(place: Int?) { @keyboard_pin = place }

// A pin gets no blur event when another tab removes its count.
task forget_removed_pin {
  restart on settings.plan.counts.size

  if @keyboard_pin is some(place) and place >= settings.plan.counts.size { @keyboard_pin = none }
}
