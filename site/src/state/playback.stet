// The moment that's on show. Nothing else is kept about how the supervisor got there.
import ../rules/clock { Minute, last_minute }
import ./replays

pub table Speed | title: Str | minutes_a_second: Int {
  slow          | "Slow"     | 4
  normal        | "Normal"   | 20
  fast          | "Fast"     | 60
}

pub var minute: Minute = replays.scenario.complaint
pub var is_playing = false
pub var speed = Speed.normal

pub live figures = replays.yours.at(@minute)

// Going to a moment pauses there, so that it can be read.
pub fn go_to(target: Int) {
  @minute = target.clamp(0, last_minute)
  @is_playing = false
}

pub fn play_or_pause() {
  if @minute == last_minute { play_from_opening() } else { @is_playing = not @is_playing }
}

pub fn play_from_opening() {
  @minute = 0
  @is_playing = true
}

pub fn set_speed(chosen: Speed) { @speed = chosen }

task run_clock {
  run while @is_playing

  var last_frame = await Window.next_frame()
  var minutes_due = 0.0
  loop {
    now = await Window.next_frame()

    // A hidden tab gets no frames, and the day shouldn't go by unseen.
    minutes_due += min(now - last_frame, 250.0) / 1000.0 * F64(@speed.minutes_a_second)
    last_frame = now
    step = minutes_due.floor().to_int_clamped(0, last_minute - @minute)
    minutes_due -= F64(step)
    @minute += step
    if @minute == last_minute { @is_playing = false }
  }
}
