// The second half of a double click or double tap never acts on a control that the first half
// uncovered or moved there.
import test_tabs { BrowserTab, css, open_tab, wait }
import ./helpers {
  baseline_week, both_plans, choices, middle, open_sized, own_plan, pause_between_presses, press_at,
  scroll_until, scrolled, store_baseline, store_own_plan, stored_baseline, text, your_plan,
  your_week,
}
import ./rules/clock { at }
import ./rules/plan { Plan }

with test_tabs

const sign = "Sign says FULL at"
const link = "Plan the rota for your week"

fn press_twice(tab: BrowserTab, point: (F64, F64), is_touch: Bool = false) {
  press_at(tab, point, is_touch: is_touch)
  wait(150ms)
  press_at(tab, point, is_touch: is_touch)
  wait(1s)
}

fn ask(tab: BrowserTab, button: Str) {
  tab.click(button)
  wait(1s)
}

// Returns where the answer is.
fn ask_over_the_sign(tab: BrowserTab, answer: Str) -> (F64, F64) {
  ask(tab, "Start over")
  point = middle(tab, answer)
  tab.press("escape")
  scroll_until(tab, sign, point.1)
  ask(tab, "Start over")
  expect tab.bounding_box(answer).overlaps(tab.bounding_box(sign))
  point
}

test "a double press on Start over's answers leaves the sign's slider behind them alone" {
  set_time_limit(120s)
  is_touch = each(false, true)
  tab = open_sized(390, 800, is_touch: is_touch)
  store_own_plan(tab)
  press_twice(tab, ask_over_the_sign(tab, "Cancel"), is_touch: is_touch)
  expect your_plan(tab) == own_plan and your_week(tab).ends_with(" 309")

  point = ask_over_the_sign(tab, "Reset all")
  press_twice(tab, point, is_touch: is_touch)
  for _ in 0..2 {
    expect both_plans(tab) == "FULL at 200, hand count at 15:00 | FULL at 200, hand count at 15:00"
    expect baseline_week(tab).ends_with(" 750") and your_week(tab).ends_with(" 750")
    tab.reload()
  }
}

test "a press on the slider a second after a double press on an answer sets it" {
  set_time_limit(120s)
  is_touch = each(false, true)
  tab = open_sized(390, 800, is_touch: is_touch)
  store_own_plan(tab)
  point = ask_over_the_sign(tab, "Cancel")
  press_twice(tab, point, is_touch: is_touch)
  press_at(tab, point, is_touch: is_touch)
  track = tab.bounding_box(sign)

  // The thumb is 16 pixels wide.
  cars = 160.0 + 80.0 * (point.0 - track.x - 8.0) / (track.width - 16.0)
  expect text(tab, ".threshold b") == cars.to_fixed(0)
}

test "a double click on Reset all leaves the time slider behind it alone" {
  set_time_limit(120s)
  tab = open_sized(1920, 1080)
  tab.click("Barrier timers")
  ask(tab, "Start over")
  expect tab.bounding_box("Reset all").overlaps(tab.bounding_box("Time of day"))
  press_twice(tab, middle(tab, "Reset all"))
  expect not tab.is_checked("Barrier timers") and text(tab, "#clock") == "13:20"
}

test "a double click on a dialog's button doesn't scrub the chart behind it" {
  tab = open_tab("/")
  tab.click("Add at 13:30")
  chart = tab.bounding_box(css("#chart"))
  tab.click("Start over")
  expect tab.bounding_box("Cancel").overlaps(chart)
  tab.double_click("Cancel")
  expect text(tab, "#clock") == "13:20"
}

test "a double press on Replace it doesn't answer the question that it brings up" {
  set_time_limit(120s)
  is_touch = each(false, true)
  tab = open_sized(390, 800, is_touch: is_touch)
  store_own_plan(tab)
  ask(tab, "Make your plan the baseline")
  others = Plan(180, [at(15, 0)])
  store_baseline(tab, others)
  press_twice(tab, middle(tab, "Replace it"), is_touch: is_touch)
  expect text(tab, "dialog").contains("will be lost: FULL at 180")
  expect stored_baseline(tab) == others
}

test "a double click on the link to her week only goes there, and quick clicks on an arrow count" {
  set_time_limit(120s)
  tab = open_sized(1920, 1080)
  for level in [250.0, 260.0] {
    scroll_until(tab, link, level)
    point = middle(tab, link)
    press_twice(tab, point)
    expect tab.value("Tuesdays") == "4" and your_week(tab).ends_with(" 750")
    expect tab.is_focused(css("#week")) and tab.bounding_box(css("#week")).y < 200.0
  }

  field = tab.bounding_box("Tuesdays")
  press_twice(tab, (field.x + field.width - 18.0, field.y + field.height / 2.0 + 4.0))
  expect tab.value("Tuesdays") == "2" and your_week(tab).ends_with(" 498")
}

test "a double click adds or removes one count, though another takes its place under the pointer" {
  tab = open_tab("/")
  tab.double_click("Add this count")
  expect text(tab, ".count-mark") == "Hand count 15:00 | Hand count 08:30"
  tab.click("Add at 13:30")
  tab.double_click("Remove the 13:30 count")
  expect text(tab, ".count-mark") == "Hand count 15:00 | Hand count 08:30"
  pause_between_presses()
  tab.double_click("Remove the 15:00 count")
  expect text(tab, ".count-mark") == "Hand count 08:30"
  expect tab.value("Time of hand count 1") == "150"
}

fn outcome(tab: BrowserTab) -> List<Text> {
  focused = tab.count(css(":is(input, select, .pin):focus"))
  choices(tab) + tab.texts(css("dialog")) + ["{focused} focused", "scrolled by {scrolled(tab)}"]
}

// The first half has to take its control from under the pointer. The second lands a little aside.
fn expect_second_half_does_nothing(tab: BrowserTab, point: (F64, F64), is_touch: Bool) {
  press_at(tab, point, is_touch: is_touch)
  wait(150ms)
  after_one = outcome(tab)
  press_at(tab, (point.0 + 2.0, point.1 - 1.0), is_touch: is_touch)
  wait(1s)
  expect outcome(tab) == after_one
}

// Between them, these have each kind of control in line with the answers, on a phone.
const behind = [
  "#chart", ".scrubber", "#pins", ".gains", ".threshold input", ".counts", ".day-counts input",
  ".times label", ".event-log input",
]

table Answer    | question: Str                 | label: Str {
  keep_plan     | "Start over"                  | "Cancel"
  reset         | "Start over"                  | "Reset all"
  keep_baseline | "Make your plan the baseline" | "Cancel"
  replace       | "Make your plan the baseline" | "Replace it"
  close_help    | "How it works"                | "Close"
}

test "the second half of a press that closes a dialog does nothing, whatever is behind it" {
  set_time_limit(5m)
  (answer, is_touch) = (each(Answer.all), each(false, true))
  tab = open_sized(390, 800, is_touch: is_touch)
  store_own_plan(tab)
  ask(tab, answer.question)
  tab.focus(answer.label)
  point = middle(tab, answer.label)
  tab.press("escape")
  for selector in behind {
    tab.store(:local, "baseline", none)
    store_own_plan(tab)
    box = tab.bounding_boxes(css(selector))[0]
    tab.scroll_by(css("html"), 0.0, box.y + box.height / 2.0 - point.1)

    // A click would scroll to the button.
    tab.fire_event(answer.question, "click")
    wait(1s)
    tab.focus(answer.label)
    expect tab.bounding_boxes(css(selector))[0].y < point.1
    expect tab.bounding_boxes(css(selector))[0].y + box.height > point.1
    expect_second_half_does_nothing(tab, point, is_touch)
  }
}

test "the second half of a press that moves the page does nothing, whatever comes under it" {
  set_time_limit(5m)
  (width, is_touch) = each((390, true), (1920, false))
  tab = open_sized(width, 1080, is_touch: is_touch)
  for level in 40..=460 by 30 {
    scroll_until(tab, link, F64(level))
    expect_second_half_does_nothing(tab, middle(tab, link), is_touch)
  }

  // Each of these puts a count's menu where it was.
  for button in ["Add at 13:30", "Add at 13:00"] {
    scroll_until(tab, button, 400.0)
    expect_second_half_does_nothing(tab, middle(tab, button), is_touch)
  }
}

test "a quick press on a neighbor, or on what she has scrolled there, still counts" {
  set_time_limit(120s)
  tab = open_sized(390, 800)
  scroll_until(tab, "Busy at 06:30", 400.0)
  for time in ["06:30", "08:30"] {
    press_at(tab, middle(tab, "Busy at {time}"))
    wait(150ms)
  }

  scroll_until(tab, "Busy at 12:30", middle(tab, "Busy at 08:30").1)
  press_at(tab, (middle(tab, "Busy at 12:30").0 + 9.0, middle(tab, "Busy at 12:30").1))
  expect text(tab, ".times label:has(:checked)") == "06:30 | 08:30 | 12:30"
}

test "a swipe that follows a tap on an answer still scrolls, and a key still presses" {
  set_time_limit(120s)
  tab = open_sized(390, 800, is_touch: true)
  store_own_plan(tab)
  (x, y) = ask_over_the_sign(tab, "Cancel")
  press_at(tab, (x, y), is_touch: true)
  wait(150ms)
  before = scrolled(tab)
  tab.finger_down(css("html"), x, y + before)
  tab.finger_move(css("html"), x, y + before - 100.0)
  tab.finger_up()
  expect scrolled(tab) > before + 50.0
  tab.press_in("Barrier timers", "space")
  expect your_plan(tab) == "FULL at 190, hand counts at 08:00, 15:00"
}
