import icons { Icon }
import widgets/dialog
import ../rules/clock { time_text }
import ../rules/plan {
  CountTime, Threshold, capacity, count_times, current_practice, highest_threshold,
  lowest_threshold, max_hand_counts,
}
import ../rules/week { usual_week }
import ../state/playback
import ../state/replays
import ../state/settings
import ./slider { Slider }

pub view PlanEditor() {
  <section class="card panel plan" aria-labelledby="plan-title" tabindex="-1">
    <header>
      <h2 id="plan-title">"Your plan"</h2>
      <button class="ghost small" disabled={settings.is_untouched} on.click={start_over()}>
        "Start over"
      </button>
    </header>
    <SignSetting/>
    <TimerSwitch/>
    <h3>"Hand counts"</h3>
    <div class="counts">
      for (time, i) in settings.plan.counts_by_time() key i {
        <CountField number={i + 1} time={time}/>
      }
      if settings.plan.has_room()
          and settings.plan.free_time_near(playback.minute, settings.busy) is some(time) {
        <button on.click={settings.add_count(time)}>
          <Icon name={icons.plus}/>"Add at {time_text(time)}"
        </button>
      }
    </div>
    <BusyWarning/>
    <small class="muted">"The attendant has time for {max_hand_counts} a day."</small>
    <button class="link to-week" on.click={go_to_week()}>
      "Plan the rota for your week " <Icon name={icons.arrow_down}/>
    </button>
    <Outcome/>
  </section>
}

fn go_to_week() {
  Window.focus("week")
  Window.scroll_to("week")
}

action start_over() {
  skip if running

  detail = "Your plan and the baseline both go back to: {current_practice.summary()}. "
    + "Your week goes back to {usual_week.summary()}, and all busy times are freed."
  if await dialog.confirm("Go back to current practice?", detail: detail, accept: "Reset all") {
    settings.start_over()
  }
}

view BusyWarning() {
  // It waits for the drop, since a change in this panel's height would move the pins' track.
  live clashes = settings.plan_before_drag.counts.filter(time => settings.busy.has(time)).sorted()

  if not @clashes.is_empty() {
    <p id="busy-warning" class="alert warning" role="alert">
      "The attendant is busy at {@clashes.map(time => time_text(time)).join(", ")}. "
      if @clashes.size == 1 {
        "That count is still made until you move or remove it."
      } else {
        "Those counts are still made until you move or remove them."
      }
    </p>
  }
}

view Outcome() {
  live baseline = replays.baseline.at_closing().misled()
  live yours = replays.yours.at_closing().misled()

  <div id="outcome">
    <h3>"Drivers misled over the whole day"</h3>
    <dl>
      <div><dt>"Baseline"</dt><dd>"{@baseline}"</dd></div>
      <div>
        <dt>"Your plan"</dt>
        <dd class.success={@yours < @baseline} class.danger={@yours > @baseline}>"{@yours}"</dd>
      </div>
    </dl>
  </div>
}

view SignSetting() {
  live closes_at = settings.plan.closes_at

  <div class="threshold">
    <p>"Sign says FULL at " <b>"{@closes_at}"</b> " cars counted"</p>
    <Slider
      class="sign-slider"
      aria-label="Sign says FULL at"
      min={lowest_threshold}
      max={highest_threshold}
      shown={@closes_at}
      on.choose={settings.close_sign_at(value)}
    />
    <small class="muted">{margin_text(capacity - @closes_at)}</small>
  </div>
}

fn margin_text(held_back: Int) -> Text {
  if held_back > 0 {
    return "That holds back {held_back} of the {capacity} spaces."
  }

  if held_back < 0 { return "That’s {-held_back} more than the garage holds." }
  "That’s one car for every space."
}

view TimerSwitch() {
  <div class="timers">
    <label>
      <input
        type="checkbox"
        role="switch"
        aria-describedby="timers-hint"
        checked={settings.plan.has_timers}
        on.change={settings.set_timers(checked)}
      />
      "Barrier timers"
    </label>
    <small id="timers-hint" class="muted">"A raised barrier comes down after ten minutes."</small>
  </div>
}

view CountField(number: Int, time: CountTime) {
  <div class="count">
    <select
      aria-label="Time of hand count {number}"
      value={time}
      on.change={settings.move_count(time, value)}
    >
      for choice in count_times {
        <option
          value={choice}
          disabled={choice != time and not settings.plan.is_free_at(choice, settings.busy)}
        >
          {time_text(choice)}
        </option>
      }
    </select>
    // Fields are keyed by their place in the plan, so this same button may then stand for the next
    // count. double_press.stet lets a second half through to it, which would remove that one too.
    <button
      class="ghost icon"
      aria-label="Remove the {time_text(time)} count"
      on.click={if event.click_count < 2 { settings.remove_count(time) }}
    >
      <Icon name={icons.x}/>
    </button>
  </div>
}
