// What the page tests share. Any time is in minutes since opening, so write it as `at(13, 20)`.
import json
import test_tabs { BrowserTab, css, open_blank_tab, wait }
import ./rules/busy_times { Busy }
import ./rules/clock { Minute, at }
import ./rules/plan { CountTime, Plan }
import ./rules/week { Week }

// Reading the page.

pub fn text(tab: BrowserTab, selector: Str) -> Text { tab.texts(css(selector)).join(" | ") }

// Cars inside, cars counted, drivers wrongly turned away and drivers wrongly admitted.
pub fn figures(tab: BrowserTab) -> Text { text(tab, ".totals .figure") }

// These are as the comparison describes them.
pub fn your_plan(tab: BrowserTab) -> Text { text(tab, ".plans dd:last-child") }

pub fn baseline_plan(tab: BrowserTab) -> Text { text(tab, ".plans dd:nth-of-type(1)") }

pub fn both_plans(tab: BrowserTab) -> Text { "{baseline_plan(tab)} | {your_plan(tab)}" }

// Drivers misled on Tuesday, Friday and Saturday, and then in the week.
pub fn baseline_week(tab: BrowserTab) -> Text { week_row(tab, 0) }

pub fn your_week(tab: BrowserTab) -> Text { week_row(tab, 1) }

fn week_row(tab: BrowserTab, row: Int) -> Text {
  tab.texts(css("#week-totals td"))[row * 5 + 1..row * 5 + 5].join(" | ")
}

pub fn rota_rows(tab: BrowserTab) -> List<Text> {
  List.filled_by(tab.count(css("#rotas tbody tr")), i => {
    text(tab, "#rotas tbody tr:nth-child({i + 1}) td:not(:has(.use))")
      .replace(" than the baseline", "")
  })
}

pub data LogRow { time: Text, plate: Text, words: Text, counter: Text, inside: Text }

// The page of the log that's on show, with the newest first.
pub fn log_rows(tab: BrowserTab) -> List<LogRow> {
  cells = tab.texts(css(".events tr:has(button.link) td"))
  cells.chunks(5)
    .map(row => LogRow {
      time: row[0],
      plate: row[1],
      words: row[2],
      counter: row[3],
      inside: row[4],
    })
    .list()
}

pub data ComparisonRow { measure: Text, baseline: Text, yours: Text, change: Text }

pub fn comparison_rows(tab: BrowserTab) -> List<ComparisonRow> {
  cells = tab.texts(css(".comparison td"))
  cells.chunks(4)
    .map(row => ComparisonRow { measure: row[0], baseline: row[1], yours: row[2], change: row[3] })
    .list()
}

pub fn comparison_line(tab: BrowserTab, index: Int) -> Text {
  row = comparison_rows(tab)[index]
  "{row.measure} | {row.baseline} | {row.yours} | {row.change}"
}

// All that she has chosen: what's saved, the day, the clock, whether it runs, and where the
// sliders' thumbs are.
pub fn choices(tab: BrowserTab) -> List<Text> {
  ["plan", "baseline", "week", "busy"].map(key => tab.stored(:local, key) else "")
    + tab.texts(css("#clock, .transport .primary, [aria-selected=true], [aria-pressed=true]"))
    + [tab.value("Time of day"), tab.value("Sign says FULL at")]
}

// Using its controls.

pub fn scrub_to(tab: BrowserTab, time: Minute) { tab.type("Time of day", "{time}") }

pub fn enter(tab: BrowserTab, field: Str, typed: Str) {
  tab.type(field, typed)
  tab.press_in(field, "enter")
}

// A test's steps take no time. So without this, a press on whatever the last one put in its place
// is dropped, as the second half of a double press.
pub fn pause_between_presses() { wait(1s) }

// Saved settings. Write their text by hand only if it's meant to be damaged or old.

// These save a setting, as another tab would. A tab that's asleep doesn't hear of it.
pub fn store_plan(tab: BrowserTab, plan: Plan, is_heard: Bool = true) {
  tab.store(:local, "plan", json.encode(plan), is_heard: is_heard)
}

pub fn store_baseline(tab: BrowserTab, baseline: Plan, is_heard: Bool = true) {
  tab.store(:local, "baseline", json.encode(baseline), is_heard: is_heard)
}

pub fn store_week(tab: BrowserTab, week: Week, is_heard: Bool = true) {
  tab.store(:local, "week", json.encode(week), is_heard: is_heard)
}

pub fn store_busy(tab: BrowserTab, times: [CountTime], is_heard: Bool = true) {
  tab.store(:local, "busy", json.encode(Busy { times: Set.of(times) }), is_heard: is_heard)
}

// Makes a setting's saved text unreadable.
pub fn damage(tab: BrowserTab, key: Str) { tab.store(:local, key, "\{") }

pub fn stored_plan(tab: BrowserTab) -> Plan? {
  tab.stored(:local, "plan").map(saved => json.decode<Plan>(saved))
}

pub fn stored_baseline(tab: BrowserTab) -> Plan? {
  tab.stored(:local, "baseline").map(saved => json.decode<Plan>(saved))
}

pub const own_plan = "FULL at 190, hand counts at 08:00, 15:00, barrier timers"

pub fn store_own_plan(tab: BrowserTab) {
  store_plan(tab, Plan(190, [at(8, 0), at(15, 0)], has_timers: true))
}

pub const one_day_each = Week { tuesdays: 1, fridays: 1, saturdays: 1 }

// These are 07:30 to 09:30, and 16:30 to 18:30.
pub const rush_hours: List<CountTime> = [90, 120, 150, 180, 210, 630, 660, 690, 720, 750]

// Places on the screen. A test that uses these runs in Chromium.

// The window is as given from the start, and so is the touch screen, which makes controls larger.
pub fn open_sized(width: Int, height: Int, is_touch: Bool = false) -> BrowserTab {
  tab = open_blank_tab()
  if is_touch { tab.add_touch_screen() }
  tab.resize(width, height)
  tab.visit("/")
  tab
}

pub fn middle(tab: BrowserTab, target: Str) -> (F64, F64) {
  box = tab.bounding_box(target)
  (box.x + box.width / 2.0, box.y + box.height / 2.0)
}

pub fn scrolled(tab: BrowserTab) -> F64 { -tab.bounding_box(css(".masthead")).y }

// Scrolls until the target's middle is `y` pixels from the window's top, or as near as it goes.
pub fn scroll_until(tab: BrowserTab, target: Str, y: F64) {
  tab.scroll_by(css("html"), 0.0, middle(tab, target).1 - y)
}

// Clicks or taps whatever is at a point of the window, without scrolling to it.
pub fn press_at(tab: BrowserTab, point: (F64, F64), is_touch: Bool = false) {
  surface = css(if tab.count(css("dialog")) > 0 { "dialog" } else { "html" })
  box = tab.bounding_box(surface)
  (x, y) = (point.0 - box.x, point.1 - box.y)
  if is_touch {
    tab.finger_down(surface, x, y)
    tab.finger_up()
  } else {
    tab.point_at(surface, x, y)
    tab.pointer_down()
    tab.pointer_up()
  }
}

// The minutes on the chart that line up with an element's left edge, middle and right edge.
pub fn minutes_spanned(tab: BrowserTab, selector: Str) -> List<Int> {
  chart = tab.bounding_box(css("#chart"))
  box = tab.bounding_box(css(selector))
  [0.0, 0.5, 1.0].map(part => {
    across = (box.x + box.width * part - chart.x) / chart.width
    (across * 960.0).round().to_int_clamped(-999, 9999)
  })
}

// A time is at `track_x` and `track_y` on the pins' track, in the middle of the first row of pins.
pub fn track_x(tab: BrowserTab, time: Minute) -> F64 {
  tab.bounding_box(css("#pins")).width * F64(time) / 960.0
}

pub const track_y = 13.0

pub fn point_at_time(tab: BrowserTab, time: Minute) {
  tab.point_at(css("#pins"), track_x(tab, time), track_y)
}

// The mouse's button is left down.
pub fn start_dragging(tab: BrowserTab, from: Minute, to: Minute) {
  point_at_time(tab, from)
  tab.pointer_down()
  point_at_time(tab, to)
}
