// Each hand count has a pin under the chart, which moves by dragging or by the arrow keys.
import icons { Icon }
import ../rules/clock { last_minute, time_text }
import ../rules/plan { CountTime, count_step, count_times }
import ../rules/plot { minute_under, percent_across }
import ../rules/stagger
import ../state/drag
import ../state/in_hand
import ../state/settings
import ./gains

// The pointer that took a pin, and how many pixels to the right of the pin's middle it did so.
data Grip { pointer: Int = 0, offset: F64 = 0.0 }

// On a phone, a pin is nearly this many minutes wide.
const pin_minutes = 90

var grip = Grip {}

pub view CountPins() {
  // No pin changes its row during a drag, so the one in hand stays under the pointer.
  live counts = settings.plan_before_drag.counts
  live rows = stagger.rows(@counts, pin_minutes)

  <div
    id="pins"
    style.--last-row={@rows.values().max() else 0}
    on.pointermove={
      if event.id != @grip.pointer { return }
      minute = minute_under(event.x - @grip.offset, event.width, step: count_step)
      time = minute.clamp(count_step, last_minute - count_step)
      drag.move_to(time, settings.plan, settings.busy)
    }
    on.pointerup={if event.id == @grip.pointer { settings.drop_count() }}
    on.pointercancel={if event.id == @grip.pointer { drag.end() }}
  >
    for time in count_times.filter(time => settings.busy.has(time)) {
      <span
        class="busy"
        role="img"
        aria-label="{time_text(time)} is busy"
        style.left="{percent_across(time)}%"
      ></span>
    }
    for i, time in settings.plan.counts key i {
      <Pin place={i} time={time} row={@rows[@counts[i]]}/>
    }
    if settings.plan.counts.is_empty() {
      <small class="muted">"None, so the counter is never corrected."</small>
    }
  </div>
}

view Pin(place: Int, time: CountTime, row: Int) {
  var was_clicked = false

  fn move_to(target: CountTime?) {
    if target is some(free) { settings.move_count(time, free) }
  }

  // The empty on.pointermove makes the pin hold on to the pointer.
  <div
    class="pin"
    role="slider"
    tabindex="0"
    aria-label="Hand count {place + 1}"
    aria-valuemin={count_step}
    aria-valuemax={last_minute - count_step}
    aria-valuenow={time}
    aria-valuetext={time_text(time)}
    style.left="{percent_across(time)}%"
    style.--row={row}
    on.pointerdown={
      if event.button != 0 or drag.held is not none { return }
      @grip = Grip { pointer: event.id, offset: event.x - event.width / 2.0 }
      drag.pick_up(time)
    }
    on.pointermove={}
    on.mousedown={@was_clicked = true}
    on.focus={if not @was_clicked { in_hand.set_keyboard_pin(place) }}
    on.blur={
      // If she only left the window, the click that brings her back mustn't change the bars.
      if Window.find(".pin", "").any(((_, has_focus)) => has_focus) { return }
      @was_clicked = false
      in_hand.set_keyboard_pin(none)
    }
    on.keydown.tab={
      // The button that adds a count has to be back before the browser looks for the next stop.
      in_hand.set_keyboard_pin(none)
    }
    on.keydown.enter={if in_hand.keyboard_count == time { move_to(gains.best?.time) }}
    on.keydown.left.prevent={move_to(settings.plan.free_time_before(time, settings.busy))}
    on.keydown.right.prevent={move_to(settings.plan.free_time_after(time, settings.busy))}
    on.keydown.escape={drag.end()}
  >
    <Icon name={icons.chevrons_left_right}/>
  </div>
}
