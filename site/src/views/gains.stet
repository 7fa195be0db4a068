// Shows what a hand count would do at each time. That's the count in hand, or else one more.
import ../rules/advice { Gain }
import ../rules/clock { time_text }
import ../rules/plan { CountTime, max_hand_counts }
import ../rules/plot { percent_across }
import ../rules/replay { Replay }
import ../state/in_hand
import ../state/replays
import ../state/settings

// A gain of a driver or two shouldn't fill the track.
const least_scale = 20

live gains = advice.gains(replays.day, in_hand.rest_of_plan, settings.busy)
pub live best = advice.best(@gains)

// A count might still help at a time that's busy.
live at_a_free_time: Text = if settings.busy.times.is_empty() { "" } else { " at a free time" }

pub view GainBars() {
  live lowest = min(0, @gains.map(gain => gain.spared).min() else 0)
  live highest = max(least_scale, @best?.spared else 0)

  // The rest of the track's height is for the number over the tallest bar.
  live percent_per_driver = 72.0 / F64(@highest - @lowest)

  <div class="gains">
    <div class="zero" style.bottom="{F64(-@lowest) * @percent_per_driver}%"></div>
    for gain in @gains {
      // The keyboard can add a count in the plan's panel, so these aren't thirty more tab stops.
      <OfferButton
        time={gain.time}
        class="plain gain"
        class.best={gain == @best}
        class.harmful={gain.spared < 0}
        tabindex="-1"
        aria-label={describe(gain)}
        data-tip={describe(gain)}
        style.left="{percent_across(gain.time)}%"
      >
        if gain.spared != 0 { <span>"{gain.spared}"</span> }
        <i style.height="{F64(gain.spared.abs()) * @percent_per_driver}%"></i>
        <b style.height="{F64(min(0, gain.spared) - @lowest) * @percent_per_driver}%"></b>
      </OfferButton>
    }
  </div>
}

fn describe(gain: Gain) -> Text {
  (time, spared) = (time_text(gain.time), advice.spared_text(gain.spared))
  from = in_hand.count else return "Add a count at {time}: {spared}"
  if from == gain.time {
    return "Keep this count at {time}: {spared}, compared with leaving it out"
  }

  "Move the {time_text(from)} count to {time}: {spared}, compared with leaving it out"
}

pub view Suggestion() {
  <div id="suggestion">
    if in_hand.count is some(from) {
      <SuggestedMove from={from}/>
    } else {
      <SuggestedCount/>
    }
  </div>
}

view SuggestedCount() {
  if @best is some(best) {
    <p>
      <b>"A count at {time_text(best.time)} would help most: "</b>
      "{advice.spared_text(best.spared)} over the day."
    </p>
    <OfferButton time={best.time} class="small">"Add this count"</OfferButton>
  } else if not @gains.is_empty() {
    <p>"One more count{@at_a_free_time} wouldn’t lower the number of drivers misled."</p>
  } else if settings.plan.has_room() {
    <p>"No time is free for another count."</p>
  } else {
    <p>
      "The attendant has time for {max_hand_counts} counts. Drag one, or tab to it with the "
      "keyboard, to see where it helps most."
    </p>
  }
}

view SuggestedMove(from: CountTime) {
  live misled_now = replays.yours.at_closing().misled().with_noun("driver", "drivers")
  live misled_without = Replay(replays.day, in_hand.rest_of_plan).at_closing().misled()

  if @best is some(best) {
    if best.time == from {
      <p>
        <b>"This count helps most where it is, at {time_text(from)}: "</b>
        "{@misled_now} misled over the day."
      </p>
    } else {
      <p>
        <b>"Move the {time_text(from)} count to {time_text(best.time)}: "</b>
        "from {@misled_now} misled to {@misled_without - best.spared} over the day."
      </p>
      // Tabbing here would take the focus from the pin, so the pin hears Enter instead.
      <OfferButton time={best.time} class="small" tabindex="-1">
        "Move it"
        if in_hand.keyboard_count is not none { " (Enter)" }
      </OfferButton>
    }
  } else if @gains.is_empty() {
    <p>"No time is free to move the {time_text(from)} count to."</p>
  } else {
    <p>"The {time_text(from)} count spares no drivers{@at_a_free_time}, wherever it’s moved."</p>
  }
}

// A count to move, or a new one if `from` is none.
data Offer { from: CountTime?, to: CountTime }

// What's on offer can change while the button is held down, so it does what it showed at the press.
view OfferButton(time: CountTime, children: view(), ...button) {
  var pressed: Offer? = none

  live shown = Offer { from: in_hand.count, to: time }

  fn accept(offer: Offer) {
    if offer.from is some(from) {
      settings.move_count(from, offer.to)
    } else {
      settings.add_count(offer.to)
    }
  }

  <button
    on.pointerdown={@pressed = @shown}
    on.mousedown={
      // The pin keeps the focus, and so the bars stay as they are.
      if @shown.from is not none { event.prevent_default() }
    }
    on.click={
      offer = @pressed else @shown
      @pressed = none

      // A key makes no clicks. This same button goes on to show the next offer, so
      // double_press.stet lets a second half through, which would accept that offer unread.
      if event.click_count == 0 { accept(@shown) } else if event.click_count == 1 { accept(offer) }
    }
    ...
  >
    children()
  </button>
}
