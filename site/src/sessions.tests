// However the supervisor reaches a moment, the page has to show what the plain model works out from
// the day, the plan and the minute alone.
import random { Rng }
import test_tabs { BrowserTab, css, open_tab, wait }
import ./helpers { baseline_week, comparison_rows, log_rows, scrub_to, text, your_week }
import ./rules/clock { Minute, time_text }
import ./rules/figures { Figures }
import ./rules/model
import ./rules/plan { CountTime, Plan, Threshold }
import ./rules/scenarios { Scenario }

with test_tabs

type Step =
  | choose(Scenario)
  | scrub(Minute)
  | play
  | close_at(Threshold)
  | switch_timers
  | add_count(CountTime)
  | move_first_count(CountTime)
  | remove_first_count
  | keep_as_baseline
  | reload

data Settings {
  closes_at: Threshold = 200,
  counts: List<CountTime> = [540],
  has_timers: Bool = false,
}

fn Settings.plan(self) -> Plan { Plan(@closes_at, @counts, has_timers: @has_timers) }

// What she has asked for, kept apart from what the page believes.
data Session {
  scenario: Scenario = :tuesday,
  minute: Minute = 440,
  yours: Settings = Settings {},
  baseline: Settings = Settings {},
}

fn Session.take_step(edit self, tab: BrowserTab, step: Step) {
  match step {
    :choose(scenario) => {
      tab.click(scenario.title)
      if scenario != @scenario { @minute = scenario.complaint }
      @scenario = scenario
    }
    :scrub(minute) => {
      scrub_to(tab, minute)
      @minute = minute
    }
    :play => {
      tab.click("Play")
      wait(300ms)
      if tab.is_visible("Pause") { tab.click("Pause") }
      @minute = tab.value("Time of day").to_int() else panic("The scrubber has no value.")
    }
    :close_at(cars) => {
      tab.type("Sign says FULL at", "{cars}")
      @yours.closes_at = cars
    }
    :switch_timers => {
      tab.click("Barrier timers")
      @yours.has_timers = not @yours.has_timers
    }
    :add_count(time) => if @yours.counts.size < 4 and not @yours.counts.has(time) {
      tab.click(css("[aria-label^='Add a count at {time_text(time)}']"))
      @yours.counts.push(time)
    }
    :move_first_count(time) => {
      if @yours.counts.is_empty() or @yours.counts.has(time) { return }
      tab.type("Time of hand count 1", time_text(time))
      @yours.counts[0] = time
    }
    :remove_first_count => if not @yours.counts.is_empty() {
      tab.click("Remove the {time_text(@yours.counts.remove(0))} count")
    }
    :keep_as_baseline => {
      button = "Make your plan the baseline"
      if not tab.is_disabled(button) {
        tab.click(button)
        tab.click("Replace it")
      }

      @baseline = @yours
    }
    :reload => {
      tab.reload()
      self = Session { yours: @yours, baseline: @baseline }
    }
  }
}

fn Session.expect_shown(self, tab: BrowserTab) {
  day = @scenario.day()
  yours = model.run(day, @yours.plan())
  baseline = model.run(day, @baseline.plan())
  now = yours.moments[@minute]
  expect text(tab, "#clock") == time_text(@minute)
  expect_totals(tab, now)

  spaces = @yours.closes_at - now.counter
  expect text(tab, "#sign") == if spaces > 0 { "{spaces}" } else { "FULL" }

  newest = yours.log.filter(entry => entry.minute <= @minute).reversed()
  expect log_rows(tab).map(row => "{row.time} {row.counter} {row.inside}")
    == newest[..min(10, newest.size)].map(
      entry => "{time_text(entry.minute)} {entry.counter} {entry.inside}"
    )

  compared = comparison_rows(tab)
  expect compared.map(row => row.baseline) == measures(baseline, @baseline)
  expect compared.map(row => row.yours) == measures(yours, @yours)

  (before, after) = (baseline.now.misled(), yours.now.misled())
  expect baseline_week(tab).split_text(" | ").list()[Int(@scenario)] == "{before}"
  expect your_week(tab).split_text(" | ").list()[Int(@scenario)]
    == if after > before { "{after} worse than the baseline" } else { "{after}" }
}

fn expect_totals(tab: BrowserTab, now: Figures) {
  expect text(tab, "#inside dd")
    == "{now.inside} | {now.opening} at opening + {now.entries} in − {now.exits} out"
  expect text(tab, "#counted .figure").starts_with("{now.counter} ")
  since = if now.latest_count is some(time) { "the {time_text(time)} count" } else { "opening" }
  expect text(tab, "#counted dd:last-child")
    == "Missed {now.missed_entries} in, {now.missed_exits} out since {since}"
  expect text(tab, "#refused .figure, #stranded .figure")
    == "{now.wrong_refusals} | {now.wrong_admissions}"
}

// One plan's column of the comparison, for the whole day.
fn measures(garage: model.Model, settings: Settings) -> List<Text> {
  var wrongly_full = Set<Int>(), wrongly_open = Set<Int>()
  for minute, now in garage.moments {
    if now.counter >= settings.closes_at and now.inside < 200 { wrongly_full.add(minute) }
    if now.counter < settings.closes_at and now.inside >= 200 { wrongly_open.add(minute) }
  }

  for entry in garage.log {
    if entry.event is :turned_away(_, _) and entry.inside < 200 { wrongly_full.add(entry.minute) }
    if entry.event is :entered(_, _, _) and entry.inside > 200 { wrongly_open.add(entry.minute) }
  }

  closing = garage.moments[960]
  [
    closing.wrong_refusals,
    closing.wrong_admissions,
    closing.wrong_refusals + closing.wrong_admissions,
    wrongly_full.size,
    wrongly_open.size,
    garage.log.map(entry => (entry.counter - entry.inside).abs()).max() else 0,
    closing.entries,
    settings.counts.size,
  ].map(number => "{number}")
}

fn expect_page_follows(steps: [Step]) {
  tab = open_tab("/")
  var session = Session {}
  for step in steps {
    session.take_step(tab, step)
    session.expect_shown(tab)
  }
}

test "the page matches the plain model through a session with every kind of step" {
  set_time_limit(120s)
  expect_page_follows([
    :add_count(150), :close_at(215), :keep_as_baseline, :move_first_count(780), :scrub(778), :play,
    :choose(:saturday), :close_at(170), :remove_first_count, :reload, :scrub(960), :play,
    :choose(:friday), :scrub(0), :switch_timers, :scrub(700), :keep_as_baseline, :switch_timers,
  ])
}

fn random_step(edit rng: Rng) -> Step {
  match rng.below(12) {
    0 => :choose(Scenario.all[rng.below(Scenario.all.size)])
    1 => :play
    2 => :close_at(160 + rng.below(81))
    3 | 4 => :add_count(30 + 30 * rng.below(31))
    5 => :move_first_count(30 + 30 * rng.below(31))
    6 => :remove_first_count
    7 => :keep_as_baseline
    8 => :reload
    9 => :switch_timers
    else => :scrub(rng.below(961))
  }
}

// The seed is fixed, since a test with parameters opens 200 sessions, and that takes minutes.
test "the page matches the plain model through a long random session" {
  set_time_limit(120s)
  var rng = random.new(1), steps = List<Step>()
  for _ in 0..50 { steps.push(random_step(edit rng)) }
  expect_page_follows(steps)
}
