// The drawing stretches to any size, so its labels are HTML, which doesn't stretch with it.
import ../rules/clock { last_minute, time_text }
import ../rules/plan { capacity }
import ../rules/plot { most_cars, percent_across, percent_up }
import ../rules/stagger
import ../state/playback
import ../state/replays
import ../state/settings
import ./press { sideways_press }

// On a phone, a count's label needs this many minutes, since it's pushed inward at the chart's
// ends.
const label_minutes = 150

pub view Chart() {
  // A mouse has scrubbed as it went down, unless that press was dropped as a stray.
  live press = sideways_press(on.slide: scrub(value), on.tap: if value.touch { scrub(value) })

  <div
    id="chart"
    role="img"
    aria-label="Cars counted and cars really inside, from 06:00 to 22:00"
    on.pointerdown={if event.button == 0 { @press.land(event) }}
    on.mousedown={@press.slide_at_once(event)}
    on.pointermove={@press.move(event)}
    on.pointerup={@press.lift(event)}
    on.pointercancel={@press.cancel()}
    on.touchstart={@press.cancel_if_mid_scroll(event.handle)}
  >
    <Backdrop/>
    <Lines/>
    <div class="future" style.left="{percent_across(playback.minute)}%"></div>
    <Labels/>
    <Dot cars={playback.figures.inside}/>
    <Dot cars={playback.figures.counter} class="counted"/>
  </div>
}

fn scrub(pointer: PointerEvent) { playback.go_to(plot.minute_under(pointer.x, pointer.width)) }

view Backdrop() {
  for cars in [0, 50, 100, 150, 200] {
    <div class="gridline" style.bottom="{percent_up(cars)}%"><span>"{cars}"</span></div>
  }
  for i, barrier in replays.barriers key i {
    <div
      class="raised"
      class.timed={settings.plan.has_timers}
      style.left="{percent_across(barrier.from)}%"
      style.width="{percent_across(barrier.until - barrier.from)}%"
    ></div>
  }
}

view Lines() {
  <svg viewBox="0 {-most_cars} {last_minute} {most_cars}" preserveAspectRatio="none">
    <g transform="scale(1 -1)">
      <polygon class="high" points={plot.high_gap(replays.yours.moments)}/>
      <polygon class="low" points={plot.low_gap(replays.yours.moments)}/>
      <line class="capacity" x2={last_minute} y1={capacity} y2={capacity}/>
      <line
        class="closing"
        x2={last_minute}
        y1={settings.plan.closes_at}
        y2={settings.plan.closes_at}
      />
      <polyline class="inside" points={plot.inside_line(replays.yours.moments)}/>
      <polyline class="counted" points={plot.counted_line(replays.yours.moments)}/>
    </g>
  </svg>
}

view Labels() {
  live rows = stagger.rows(settings.plan.counts, label_minutes)

  <span class="level" style.bottom="{percent_up(capacity)}%">"{capacity} spaces"</span>
  for time in settings.plan.counts {
    <span class="count-mark" style.--percent={percent_across(time)} style.--row={@rows[time]}>
      <span class="count-label"><span class="sr-only">"Hand count "</span>{time_text(time)}</span>
    </span>
  }
  for i, barrier in replays.barriers key i {
    <span class="fault" style.left="{percent_across((barrier.from + barrier.until) / 2)}%">
      <b>"{barrier.gate.title} barrier up "</b>
      "{time_text(barrier.from)}–{time_text(barrier.until)}"
    </span>
  }
}

view Dot(cars: Int, ...span) {
  <span
    class="dot"
    style.left="{percent_across(playback.minute)}%"
    style.bottom="{percent_up(cars)}%"
    ...
  ></span>
}

pub view Legend() {
  <ul class="legend">
    <li><i class="inside"></i>"Really inside"</li>
    <li><i class="counted"></i>"Counted"</li>
    <li><i class="high"></i>"Counter too high"</li>
    <li><i class="low"></i>"Counter too low"</li>
    <li><i class="closing"></i>"Sign closes"</li>
  </ul>
}
