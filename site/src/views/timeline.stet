import ../rules/clock { last_minute, time_text }
import ../state/playback

pub view Timeline() {
  <section class="card panel timeline" aria-label="The day">
    <p id="clock">{time_text(playback.minute)}</p>
    <Scrubber/>
  </section>
}

view Scrubber() {
  <input
    type="range"
    class="scrubber"
    aria-label="Time of day"
    aria-valuetext={time_text(playback.minute)}
    min="0"
    max={last_minute}
    value={playback.minute}
    on.input={playback.go_to(value)}
  />
}
