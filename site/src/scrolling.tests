// Scrolling never changes her plan, the baseline, her week, the busy times or the clock.
import random { Rng }
import test_tabs { BoundingBox, BrowserTab, css, open_tab, wait }
import ./helpers {
  choices, middle, open_sized, own_plan, scroll_until, scrolled, scrub_to, store_own_plan, text,
  your_plan, your_week,
}
import ./rules/clock { at }

with test_tabs

const sign = "Sign says FULL at"
const time = "Time of day"

// Moves a finger through these points of the window, and lifts it.
fn touch(tab: BrowserTab, points: [(F64, F64)]) {
  html = css("html")
  tab.finger_down(html, points[0].0, points[0].1 + scrolled(tab))
  for (x, y) in points[1..] { tab.finger_move(html, x, y + scrolled(tab)) }
  tab.finger_up()
}

fn swipe_up_from(tab: BrowserTab, slider: Str, below: F64 = 0.0, drift: F64 = 0.0) {
  scroll_until(tab, slider, 500.0)
  before = scrolled(tab)
  touch(tab, [(300.0, 500.0 + below), (300.0 + drift, 300.0 + below)])
  expect scrolled(tab) > before + 150.0
}

test "a swipe up from the sign's slider leaves her plan and her rotas, and a tap sets it" {
  set_time_limit(120s)
  tab = open_sized(390, 800, is_touch: true)
  store_own_plan(tab)
  tab.tap("Find the best rotas")
  wait(1s)
  for (below, drift) in [(0.0, 0.0), (20.0, 0.0), (0.0, 15.0)] {
    swipe_up_from(tab, sign, below: below, drift: drift)
    expect your_plan(tab) == own_plan and tab.value(sign) == "190"
    expect tab.count(css("#rotas tbody tr")) == 4
  }

  tab.reload()
  expect your_week(tab) == "50 | 33 | 76 | 309"
  scroll_until(tab, sign, 500.0)
  touch(tab, [(300.0, 500.0)])
  expect tab.value(sign) == "227" and your_week(tab) == "30 | 0 | 148 | 268"
}

fn minute(tab: BrowserTab) -> Int { tab.value(time).to_int() else panic("It has no value.") }

test "a swipe up from the time slider neither moves nor pauses the clock, and a drag scrubs" {
  set_time_limit(120s)
  tab = open_sized(390, 800, is_touch: true)
  swipe_up_from(tab, time)
  expect text(tab, "#clock") == "13:20" and minute(tab) == 440

  tab.tap("Slow")
  tab.tap("Play")
  swipe_up_from(tab, time)
  wait(2.6s)
  expect text(tab, "#clock") == "13:30" and minute(tab) == 450 and tab.is_visible("Pause")

  scroll_until(tab, time, 500.0)
  before = scrolled(tab)
  touch(tab, [(300.0, 500.0), (201.0, 505.0)])
  expect text(tab, "#clock") == "14:00" and tab.is_visible("Play") and scrolled(tab) == before
}

test "a slider is still set by a tap on it or just off it, a drag, the mouse and the keys" {
  set_time_limit(120s)
  tab = open_sized(390, 800, is_touch: true)
  for (slider, left, right, next) in [(sign, "176", "227", "228"), (time, "161", "793", "794")] {
    swipe_up_from(tab, slider)
    scroll_until(tab, slider, 500.0)
    box = tab.bounding_box(slider)
    touch(tab, [(300.0, box.y + box.height + 4.0)])
    expect tab.value(slider) == right
    touch(tab, [(300.0, 500.0), (200.0, 510.0), (100.0, 400.0)])
    expect tab.value(slider) == left

    tab.point_at(slider, 200.0 - box.x, 8.0)
    tab.pointer_down()
    tab.point_at(slider, 300.0 - box.x, 200.0)
    expect tab.value(slider) == right
    tab.pointer_up()
    swipe_up_from(tab, slider)
    tab.press_in(slider, "right")
    expect tab.value(slider) == next
  }

  expect text(tab, "#clock, .threshold b") == "19:14 | 228"
}

test "a finger that scrolls the page from the chart leaves the moment alone" {
  tab = open_tab("/")
  tab.finger_down(css("#chart"), 100.0, 250.0)
  tab.finger_move(css("#chart"), 102.0, 20.0)
  tab.finger_up()
  expect text(tab, "#clock") == "13:20"
}

type Gesture = tap | sideways | up_or_down

test "on the chart, a tap or a sideways swipe goes where it lifts, and a scroll goes nowhere" {
  set_time_limit(120s)
  gesture = each(Gesture.all)
  var rng = random.new(Int(gesture))
  tab = open_tab("/")
  tab.resize(390, 1400)
  chart = css("#chart")
  pixels_a_minute = tab.bounding_box(chart).width / 960.0
  for _ in 0..6 {
    from = rng.between(300, 660)
    far = rng.between(150, 300) * [-1, 1][rng.below(2)]
    slant = rng.between(-20, 20)
    (minutes, pixels_down) = match gesture {
      :tap => (0, 0)
      :sideways => (far, slant)
      :up_or_down => (slant * 3, far / 2)
    }

    scrub_to(tab, at(7, 0))
    tab.finger_down(chart, F64(from) * pixels_a_minute, 150.0)
    if gesture != :tap {
      tab.finger_move(chart, F64(from + minutes) * pixels_a_minute, F64(150 + pixels_down))
    }

    tab.finger_up()
    expected = if gesture == :up_or_down { 60 } else { from + minutes }
    expect tab.value("Time of day") == "{expected}"
  }
}

test "a swipe up from a pin neither scrolls the page nor moves its count" {
  set_time_limit(120s)
  tab = open_sized(390, 800, is_touch: true)
  scroll_until(tab, "Hand count 1", 500.0)
  before = scrolled(tab)
  (x, y) = middle(tab, "Hand count 1")
  touch(tab, [(x, y), (x, y - 200.0)])
  expect scrolled(tab) == before
  expect your_plan(tab) == "FULL at 200, hand count at 15:00"
}

// A pin is left out, since a finger on it drags it and never scrolls.
const controls = "main :is(input, select, button, #chart, [role=slider]:not(.pin))"

// The number of one control from each run of those that have the same size, such as the busy times.
fn kinds_of_control(tab: BrowserTab) -> List<Int> {
  boxes = tab.bounding_boxes(css(controls))
  List.filled_by(boxes.size, i => i).filter(i => {
    i == 0 or (boxes[i].width, boxes[i].height) != (boxes[i - 1].width, boxes[i - 1].height)
  })
}

type Scroll = straight | hooked | two_fingers

// Scrolls from a point of a control. `down` is 1.0 or -1.0, for the way that a finger goes.
fn Scroll.make(self, tab: BrowserTab, box: BoundingBox, down: F64, edit rng: Rng) {
  (x, y) = (box.x + box.width * (0.1 + 0.8 * rng.float()), box.y + box.height / 2.0)
  html = css("html")
  match self {
    :straight => touch(tab, [(x, y), (x + F64(rng.between(-30, 30)), y + down * 60.0)])
    :hooked => {
      aside = x + F64(rng.between(9, 10) * [-1, 1][rng.below(2)])
      touch(tab, [(x, y), (aside, y), (aside, y + down * 20.0), (aside, y + down * 60.0)])
    }
    :two_fingers => {
      // The second finger lands on the control once the first is scrolling, from the margin.
      before = scrolled(tab)
      tab.finger_down(html, 8.0, y + before)
      tab.finger_move(html, 8.0, y + down * 60.0 + before)
      tab.finger_down(html, x, y + before, finger: 2)
      tab.finger_up(finger: 2)
      tab.finger_up()
    }
  }
}

test "no scroll by touch, from any kind of control, changes anything that she has chosen" {
  set_time_limit(5m)
  scroll = each(Scroll.all)
  var rng = random.new(Int(scroll))
  tab = open_sized(390, 800, is_touch: true)
  store_own_plan(tab)
  chosen = choices(tab)
  for i in kinds_of_control(tab) {
    tab.scroll_by(css("html"), 0.0, tab.bounding_boxes(css(controls))[i].y - 400.0)
    before = scrolled(tab)
    box = tab.bounding_boxes(css(controls))[i]
    scroll.make(tab, box, if before < 200.0 { -1.0 } else { 1.0 }, edit rng)
    expect (scrolled(tab) - before).abs() > 20.0
    expect choices(tab) == chosen
  }
}

test "the wheel only scrolls, even over a field that has the focus" {
  set_time_limit(120s)
  tab = open_sized(1366, 700)
  chosen = choices(tab)
  for field in [sign, time, "Tuesdays", "Time of hand count 1", "Hand count 1"] {
    tab.focus(field)
    scroll_until(tab, field, 350.0)
    before = scrolled(tab)
    tab.scroll_by(field, 0.0, 100.0)
    expect scrolled(tab) > before
    tab.focus("Find a plate")
    expect choices(tab) == chosen
  }
}
