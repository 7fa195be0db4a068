import icons { Icon }
import widgets/dialog
import widgets/shortcuts
import widgets/tabs
import widgets/tooltips
import ./rules/scenarios { Scenario }
import ./state/double_press
import ./state/playback
import ./state/replays
import ./state/steady
import ./views/building { Building }
import ./views/comparison { Comparison }
import ./views/event_log { EventLog, LatestEvent }
import ./views/help { Help, Shortcut }
import ./views/plan_editor { PlanEditor }
import ./views/press
import ./views/street_sign { StreetSign }
import ./views/timeline { Timeline }
import ./views/totals { Totals }
import ./views/unreadable_notice { UnreadableNotice }
import ./views/week_panel { WeekPanel }

var shows_help = false

fn run(shortcut: Shortcut) {
  match shortcut {
    :play_or_pause => playback.play_or_pause()
    :replay => playback.play_from_opening()
    :step(minutes) => playback.go_to(playback.minute + minutes)
    :help => @shows_help = true
  }
}

view Page() {
  var listener = shortcuts.Listener()

  <div
    on.keydown={if @listener.press(event, help.commands) is some(shortcut) { run(shortcut) }}
    on.touchstart={press.keep_touches_cancelable()}
    on.mount={double_press.drop_stray_halves()}
  >
    <header class="masthead">
      <hgroup>
        <p>"City of Harwick · Parking Services · Alder Street Garage"</p>
        <h1>"Garage Count Drift Monitor"</h1>
      </hgroup>
      <button on.click={@shows_help = true}><Icon name={icons.info}/>"How it works"</button>
    </header>
    <main>
      <UnreadableNotice/>
      <DayPicker/>
      <tabs.Panel id="days"><Dashboard/></tabs.Panel>
    </main>
    if @shows_help { <Help on.close={@shows_help = false}/> }
    <dialog.ConfirmDialog/>
    <tooltips.Tooltips/>
  </div>
}

view DayPicker() {
  fn open(scenario: Scenario) {
    if scenario == replays.scenario { return }
    replays.choose_day(scenario)
    playback.go_to(scenario.complaint)
  }

  <div class="day-picker">
    <tabs.Tabs
      id="days"
      aria-label="Day to replay"
      items={Scenario.all}
      selected={replays.scenario}
      on.select={open(value)}
    >
      view label(scenario) { {scenario.title} }
    </tabs.Tabs>
    <p class="muted">{replays.scenario.story()}</p>
  </div>
}

view Dashboard() {
  <div
    class="dashboard"
    style.--room-above="{steady.room_above}px"
    style.padding-bottom="{steady.room_below}px"
  >
    <section class="card panel street" aria-label="The sign and the garage">
      <StreetSign/>
      <Building/>
      <LatestEvent/>
    </section>
    <Totals/>
    <Timeline/>
    <PlanEditor/>
    <WeekPanel/>
    <div class="details"><EventLog/><Comparison/></div>
  </div>
}
