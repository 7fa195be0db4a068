// Scrolling never changes her plan, the baseline, her week, the busy times or the clock.
import test_tabs { BrowserTab, css, wait }
import ./helpers { open_sized, own_plan, scroll_until, scrolled, store_own_plan, text, your_week }

with test_tabs

const sign = "Sign says FULL at"
const time = "Time of day"

// Moves a finger through these points of the window, and lifts it.
fn touch(tab: BrowserTab, points: [(F64, F64)]) {
  html = css("html")
  tab.finger_down(html, points[0].0, points[0].1 + scrolled(tab))
  for (x, y) in points[1..] { tab.finger_move(html, x, y + scrolled(tab)) }
  tab.finger_up()
}

fn swipe_up_from(tab: BrowserTab, slider: Str, below: F64 = 0.0, drift: F64 = 0.0) {
  scroll_until(tab, slider, 500.0)
  before = scrolled(tab)
  touch(tab, [(300.0, 500.0 + below), (300.0 + drift, 300.0 + below)])
  expect scrolled(tab) > before + 150.0
}

test "a swipe up from the sign's slider leaves her plan and her rotas, and a tap sets it" {
  set_time_limit(120s)
  tab = open_sized(390, 800, is_touch: true)
  store_own_plan(tab)
  tab.tap("Find the best rotas")
  wait(1s)
  for (below, drift) in [(0.0, 0.0), (20.0, 0.0), (0.0, 15.0)] {
    swipe_up_from(tab, sign, below: below, drift: drift)
    expect text(tab, ".plans dd:last-child") == own_plan and tab.value(sign) == "190"
    expect tab.count(css("#rotas tbody tr")) == 4
  }

  tab.reload()
  expect your_week(tab) == "50 | 33 | 76 | 309"
  scroll_until(tab, sign, 500.0)
  touch(tab, [(300.0, 500.0)])
  expect tab.value(sign) == "227" and your_week(tab) == "30 | 0 | 148 | 268"
}

fn minute(tab: BrowserTab) -> Int { tab.value(time).to_int() else panic("It has no value.") }

test "a swipe up from the time slider neither moves nor pauses the clock, and a drag scrubs" {
  set_time_limit(120s)
  tab = open_sized(390, 800, is_touch: true)
  swipe_up_from(tab, time)
  expect text(tab, "#clock") == "13:20" and minute(tab) == 440

  tab.tap("Slow")
  tab.tap("Play")
  swipe_up_from(tab, time)
  wait(2.6s)
  expect text(tab, "#clock") == "13:30" and minute(tab) == 450 and tab.is_visible("Pause")

  scroll_until(tab, time, 500.0)
  before = scrolled(tab)
  touch(tab, [(300.0, 500.0), (201.0, 505.0)])
  expect text(tab, "#clock") == "14:00" and tab.is_visible("Play") and scrolled(tab) == before
}
