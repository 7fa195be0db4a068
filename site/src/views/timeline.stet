// Everything here is drawn against the same hours, one track above another.
import ../rules/clock { last_minute, time_text }
import ../rules/plot { percent_across }
import ../state/in_hand
import ../state/playback
import ../state/replays
import ./chart { Chart, Legend }
import ./count_pins { CountPins }
import ./gains { GainBars, Suggestion }
import ./sign_ribbon { RibbonLegend, SignRibbon }
import ./slider { Slider }
import ./transport { Transport }

pub view Timeline() {
  <section class="card panel timeline" aria-label="The day">
    <header>
      <Transport/>
      <Legend/>
    </header>
    <Track label="Cars" class="tall"><Chart/></Track>
    <Track label="Time of day"><Scrubber/><Hours/></Track>
    <Track label="Hand counts" hint="Drag to move"><CountPins/></Track>
    <Track
      label="Drivers spared"
      hint={
        if in_hand.count is none {
          "by one more count at each time"
        } else {
          "by this count, moved to each time"
        }
      }
    >
      <GainBars/>
      <Suggestion/>
    </Track>
    <Track label="Your sign"><SignRibbon id="your-sign" replay={replays.yours}/></Track>
    <Track label="Baseline sign">
      <SignRibbon id="baseline-sign" replay={replays.baseline}/>
      <RibbonLegend/>
    </Track>
  </section>
}

view Track(label: Str, hint: Str = "", children: view(), ...div) {
  <div class="track" ...>
    <span class="track-label">"{label} " <small>{hint}</small></span>
    <div>children()</div>
  </div>
}

view Scrubber() {
  <Slider
    class="scrubber"
    aria-label="Time of day"
    aria-valuetext={time_text(playback.minute)}
    min="0"
    max={last_minute}
    shown={playback.minute}
    on.choose={playback.go_to(value)}
  />
}

view Hours() {
  <div class="hours" aria-hidden="true">
    for hour in 0..=last_minute / 60 {
      <span style.left="{percent_across(hour * 60)}%">{time_text(hour * 60)}</span>
    }
  </div>
}
