// Shows what one more hand count would do at each time. During a drag, that's the count in hand.
import ../rules/advice { Gain }
import ../rules/clock { time_text }
import ../rules/plan { max_hand_counts }
import ../rules/plot { percent_across }
import ../state/settings

// A gain of a driver or two shouldn't fill the track.
const least_scale = 20

live gains = advice.gains(settings.day, settings.plan_without_dragged)
live best = advice.best(@gains)

pub view GainBars() {
  live lowest = min(0, @gains.map(gain => gain.spared).min() else 0)
  live highest = max(least_scale, @best?.spared else 0)

  // The rest of the track's height is for the number over the tallest bar.
  live percent_per_driver = 72.0 / F64(@highest - @lowest)

  <div class="gains">
    <div class="zero" style.bottom="{F64(-@lowest) * @percent_per_driver}%"></div>
    for gain in @gains {
      // The keyboard can add a count in the plan's panel, so these aren't thirty more tab stops.
      <button
        class="plain gain"
        class.best={gain == @best}
        class.harmful={gain.spared < 0}
        tabindex="-1"
        aria-label={describe(gain)}
        data-tip={describe(gain)}
        style.left="{percent_across(gain.time)}%"
        on.click={settings.add_count(gain.time)}
      >
        if gain.spared != 0 { <span>"{gain.spared}"</span> }
        <i style.height="{F64(gain.spared.abs()) * @percent_per_driver}%"></i>
        <b style.height="{F64(min(0, gain.spared) - @lowest) * @percent_per_driver}%"></b>
      </button>
    }
  </div>
}

fn describe(gain: Gain) -> Text {
  "Add a count at {time_text(gain.time)}: {advice.spared_text(gain.spared)}"
}

pub view Suggestion() {
  <div id="suggestion">
    if @best is some(best) {
      time = time_text(best.time)
      <p>
        <b>"A count at {time} would help most: "</b>
        "{advice.spared_text(best.spared)} over the day."
      </p>
      // The second half of a double click would accept the next suggestion unread.
      <button class="small" on.click={if event.click_count < 2 { settings.add_count(best.time) }}>
        "Add this count"
      </button>
    } else if settings.plan_without_dragged.has_room() {
      <p>"One more count wouldn’t lower the number of drivers misled."</p>
    } else {
      <p>
        "The attendant has time for {max_hand_counts} counts. Drag one to see where it helps most."
      </p>
    }
  </div>
}
