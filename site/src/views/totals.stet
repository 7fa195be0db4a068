import ../rules/clock { time_text }
import ../state/playback

pub view Totals() {
  live now = playback.figures
  live since = if @now.latest_count is some(time) {
    "the {time_text(time)} count"
  } else {
    "opening"
  }

  <dl class="totals">
    <div id="inside" class="card">
      <dt>"Cars really inside"</dt>
      <dd class="figure">"{@now.inside}"</dd>
      <dd>"{@now.opening} at opening + {@now.entries} in − {@now.exits} out"</dd>
    </div>
    <div id="counted" class="card">
      <dt>"Cars counted"</dt>
      <dd class="figure">"{@now.counter} " <small>{drift_text(@now.drift())}</small></dd>
      <dd>"Missed {@now.missed_entries} in, {@now.missed_exits} out since {@since}"</dd>
    </div>
    <div id="refused" class="card">
      <dt>"Turned away despite free spaces"</dt>
      <dd class="figure">"{@now.wrong_refusals}"</dd>
      <dd>"Drivers since opening"</dd>
    </div>
    <div id="stranded" class="card">
      <dt>"Admitted with nowhere to park"</dt>
      <dd class="figure">"{@now.wrong_admissions}"</dd>
      <dd>"Drivers since opening"</dd>
    </div>
  </dl>
}

fn drift_text(drift: Int) -> Text {
  if drift > 0 { "{drift} too high" } else if drift < 0 { "{-drift} too low" } else { "no drift" }
}
