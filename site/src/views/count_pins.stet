// Each hand count has a pin under the chart, which moves by dragging or by the arrow keys.
import icons { Icon }
import ../rules/clock { last_minute, time_text }
import ../rules/plan { CountTime, count_step }
import ../rules/plot { minute_under, percent_across }
import ../state/settings

pub view CountPins() {
  <div
    id="pins"
    on.pointermove={
      time = CountTime.of(minute_under(event.x, event.width, step: count_step)) else return
      settings.drag_count_to(time)
    }
    on.pointerup={settings.drop_count()}
    on.pointercancel={settings.cancel_drag()}
  >
    for i, time in settings.plan.counts key i { <Pin number={i + 1} time={time}/> }
    if settings.plan.counts.is_empty() {
      <small class="muted">"None, so the counter is never corrected."</small>
    }
  </div>
}

view Pin(number: Int, time: CountTime) {
  fn move_to(target: CountTime?) {
    if target is some(free) { settings.move_count(time, free) }
  }

  // The empty on.pointermove makes the pin hold on to the pointer.
  <div
    class="pin"
    role="slider"
    tabindex="0"
    aria-label="Hand count {number}"
    aria-valuemin={count_step}
    aria-valuemax={last_minute - count_step}
    aria-valuenow={time}
    aria-valuetext={time_text(time)}
    style.left="{percent_across(time)}%"
    on.pointerdown={if event.button == 0 { settings.pick_up_count(time) }}
    on.pointermove={}
    on.keydown.left.prevent={move_to(settings.plan.free_time_before(time))}
    on.keydown.right.prevent={move_to(settings.plan.free_time_after(time))}
    on.keydown.escape={settings.cancel_drag()}
  >
    <Icon name={icons.chevrons_left_right}/>
  </div>
}
