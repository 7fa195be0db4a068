import random
import test_tabs { BrowserTab, css, open_blank_tab, open_tab }
import ../helpers {
  pause_between_presses, point_at_time, start_dragging, store_plan, stored_plan, text, track_x,
  track_y, your_week,
}
import ../rules/clock { at, time_text }
import ../rules/plan { CountTime, Plan }

with test_tabs

test "the page follows a pin as it's dragged, and the pin stays where it's dropped" {
  tab = open_tab("/")
  start_dragging(tab, at(15, 0), at(9, 0))
  expect text(tab, ".count-mark") == "Hand count 09:00" and text(tab, "#refused .figure") == "0"
  tab.pointer_up()
  point_at_time(tab, at(12, 0))
  expect text(tab, ".count-mark") == "Hand count 09:00"
}

test "Escape puts a dragged pin back" {
  tab = open_tab("/")
  start_dragging(tab, at(15, 0), at(9, 0))
  tab.press("escape")
  point_at_time(tab, at(10, 0))
  tab.pointer_up()
  expect text(tab, ".count-mark") == "Hand count 15:00"
}

test "a touch that the browser cancels puts the pin back" {
  tab = open_blank_tab()
  tab.add_touch_screen()
  tab.visit("/")
  tab.finger_down(css("#pins"), track_x(tab, at(15, 0)), track_y)
  tab.finger_move(css("#pins"), track_x(tab, at(9, 0)), track_y)
  expect text(tab, ".count-mark") == "Hand count 09:00"
  tab.cancel_touch()
  expect text(tab, ".count-mark") == "Hand count 15:00"
}

test "a pin that's dropped on another stays at the last free time that it crossed" {
  tab = open_tab("/")
  tab.click("Add at 13:30")
  tab.type("Time of hand count 2", "09:00")
  start_dragging(tab, at(9, 0), at(14, 0))
  point_at_time(tab, at(15, 0))
  tab.pointer_up()
  expect text(tab, ".count-mark") == "Hand count 15:00 | Hand count 14:00"
}

test "a shaky click near a pin's edge leaves its count alone" {
  tab = open_tab("/")
  tab.resize(1100, 800)
  tab.point_at("Hand count 1", 23.0, 13.0)
  tab.pointer_down()
  tab.point_at("Hand count 1", 23.0, 14.0)
  tab.pointer_up()
  expect text(tab, ".count-mark") == "Hand count 15:00"
}

test "a pin that's flung to the end of the track lands on the last time" {
  tab = open_tab("/")
  start_dragging(tab, at(15, 0), at(19, 0))
  point_at_time(tab, at(22, 0))
  tab.pointer_up()
  expect text(tab, ".count-mark") == "Hand count 21:30"
}

test "a finger keeps its own pin when a second finger touches another" {
  tab = open_tab("/")
  store_plan(tab, Plan(200, [at(15, 0), at(9, 0)]))
  tab.finger_down(css("#pins"), track_x(tab, at(15, 0)), track_y)
  tab.finger_down(css("#pins"), track_x(tab, at(9, 0)), track_y, finger: 2)
  tab.finger_move(css("#pins"), track_x(tab, at(19, 0)), track_y)
  tab.finger_up()
  tab.finger_up(finger: 2)
  expect text(tab, ".count-mark") == "Hand count 19:00 | Hand count 09:00"
}

test "a pin goes as far as the pointer that took it, within the day, and no other pin moves" {
  set_time_limit(120s)
  width = each(390, 1280)
  var rng = random.new(width)
  tab = open_tab("/")
  tab.resize(width, 800)
  track = css("#pins")
  for _ in 0..10 {
    // These are in half hours since opening, and the other pin is always well clear.
    from = rng.between(1, 31)
    to = [0, 32, from, rng.between(1, 31)][rng.below(4)]
    other = [4, 12, 20, 28].first_where(place => (place - from).abs() > 3 and place != to)
      else panic("At most three places are ruled out.")
    off_center = F64(rng.between(-11, 11))
    store_plan(tab, Plan(200, [from * 30, other * 30]))

    tab.point_at(track, track_x(tab, from * 30) + off_center, track_y)
    tab.pointer_down()
    if rng.below(2) == 0 {
      tab.finger_down(track, track_x(tab, other * 30), track_y)
      tab.finger_move(track, track_x(tab, rng.between(1, 31) * 30), track_y)
      if rng.below(2) == 0 { tab.finger_up() } else { tab.cancel_touch() }
    }

    tab.point_at(track, track_x(tab, to * 30) + off_center, track_y + 1.0)
    tab.pointer_up()
    expect stored_plan(tab) == Plan(200, [to.clamp(1, 31) * 30, other * 30])
    pause_between_presses()
  }
}

test "the arrow keys step a pin over other counts, and stop at the end of the day" {
  tab = open_tab("/")
  tab.click("Add at 13:30")
  for _ in 0..3 { tab.press_in("Hand count 1", "left") }
  expect text(tab, ".count-mark") == "Hand count 13:00 | Hand count 13:30"
  expect tab.is_focused("Hand count 1")
  tab.type("Time of hand count 1", "21:00")
  for _ in 0..2 { tab.press_in("Hand count 1", "right") }
  expect text(tab, ".count-mark") == "Hand count 21:30 | Hand count 13:30"
}

test "a change from another tab ends a drag, and isn't overwritten by the drop" {
  tab = open_tab("/")
  start_dragging(tab, at(15, 0), at(9, 0))
  store_plan(tab, Plan(200, [at(15, 0), at(7, 0)]))
  tab.pointer_up()
  expect text(tab, ".count-mark") == "Hand count 15:00 | Hand count 07:00"
}

test "with no counts, the track says that the counter is never corrected" {
  tab = open_tab("/")
  expect text(tab, "#pins") == ""
  tab.click("Remove the 15:00 count")
  expect text(tab, "#pins") == "None, so the counter is never corrected."
  expect your_week(tab).replace(" worse than the baseline", "") == "157 | 69 | 184 | 881"
}

fn expect_apart(tab: BrowserTab, selector: Str) {
  boxes = tab.bounding_boxes(css(selector))
  expect boxes.size == 4
  for i, box in boxes { expect boxes[..i].all(other => not box.overlaps(other)) }
}

fn expect_all_clear(tab: BrowserTab) {
  expect_apart(tab, ".pin")
  expect_apart(tab, ".count-label")
  chart = tab.bounding_box(css("#chart"))
  for label in tab.bounding_boxes(css(".count-label")) {
    expect chart.x <= label.x.round() and (label.x + label.width).round() <= chart.x + chart.width
  }

  track = tab.bounding_box(css("#pins"))
  for pin in tab.bounding_boxes(css(".pin")) {
    expect track.y <= pin.y and pin.y + pin.height <= track.y + track.height
  }
}

test "counts at 20:30, 21:00 and 21:30 can each be read, and dragged without moving another" {
  set_time_limit(120s)
  counts: List<CountTime> = [at(15, 0), at(21, 30), at(21, 0), at(20, 30)]
  tab = open_tab("/")
  tab.resize(each(390, 820, 1366), 1400)
  tab.click("Concert Friday")
  for i, taken in counts {
    store_plan(tab, Plan(200, counts))
    expect_all_clear(tab)
    tab.point_at("Hand count {i + 1}", 13.0, 13.0)
    tab.pointer_down()
    point_at_time(tab, at(17, 0))
    tab.pointer_up()
    expect tab.texts(css(".count-mark"))
      == counts.map(time => "Hand count {time_text(if time == taken { at(17, 0) } else { time })}")
  }
}

test "no pin or label covers another on a phone, at any spacing and at either end of the day" {
  set_time_limit(120s)
  tab = open_tab("/")

  // The narrower is what's left of the window beside a scroll bar.
  tab.resize(each(375, 390), 800)
  for gap in 30..=180 by 30 {
    for first in [30, 300, 930 - 3 * gap] {
      store_plan(tab, Plan(200, [first + gap, first + 3 * gap, first, first + 2 * gap]))
      expect_all_clear(tab)
    }
  }
}

test "a dragged pin stays in its row until it's dropped" {
  tab = open_tab("/")
  store_plan(tab, Plan(200, [at(15, 0), at(9, 0)]))
  before = tab.bounding_box("Hand count 1").y
  start_dragging(tab, at(15, 0), at(10, 0))
  expect tab.bounding_box("Hand count 1").y == before
  tab.pointer_up()
  expect tab.bounding_box("Hand count 1").y > tab.bounding_box("Hand count 2").y
}
