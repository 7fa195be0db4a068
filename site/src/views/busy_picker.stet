import ../rules/clock { time_text }
import ../rules/plan { count_times }
import ../state/settings
import ../state/steady

pub view BusyPicker() {
  <div role="group" class="stack" aria-labelledby="busy-title">
    <h3 id="busy-title">"Times when the attendant is busy"</h3>
    <div class="times">
      for time in count_times {
        <label>
          <input
            type="checkbox"
            aria-label="Busy at {time_text(time)}"
            checked={settings.busy.has(time)}
            on.change={
              steady.hold(".times")
              settings.mark_time(time, checked)
            }
          />
          {time_text(time)}
        </label>
      }
    </div>
    <small class="muted">
      "They apply to every day, and are hatched on the track of hand counts under the chart."
    </small>
  </div>
}
