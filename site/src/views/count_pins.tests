import test_tabs { BrowserTab, css, open_blank_tab, open_tab }
import ../helpers { text }

with test_tabs

fn x_of(tab: BrowserTab, hour: Int) -> F64 {
  tab.bounding_box(css("#pins")).width * F64(hour - 6) / 16.0
}

fn point_at_hour(tab: BrowserTab, hour: Int) { tab.point_at(css("#pins"), x_of(tab, hour), 13.0) }

fn start_dragging(tab: BrowserTab, from: Int, to: Int) {
  point_at_hour(tab, from)
  tab.pointer_down()
  point_at_hour(tab, to)
}

test "the page follows a pin as it's dragged, and the pin stays where it's dropped" {
  tab = open_tab("/")
  start_dragging(tab, 15, 9)
  expect text(tab, ".count-mark") == "Hand count 09:00" and text(tab, "#refused .figure") == "0"
  tab.pointer_up()
  point_at_hour(tab, 12)
  expect text(tab, ".count-mark") == "Hand count 09:00"
}

test "Escape puts a dragged pin back" {
  tab = open_tab("/")
  start_dragging(tab, 15, 9)
  tab.press("escape")
  point_at_hour(tab, 10)
  tab.pointer_up()
  expect text(tab, ".count-mark") == "Hand count 15:00"
}

test "a touch that the browser cancels puts the pin back" {
  tab = open_blank_tab()
  tab.add_touch_screen()
  tab.visit("/")
  tab.finger_down(css("#pins"), x_of(tab, 15), 13.0)
  tab.finger_move(css("#pins"), x_of(tab, 9), 13.0)
  expect text(tab, ".count-mark") == "Hand count 09:00"
  tab.cancel_touch()
  expect text(tab, ".count-mark") == "Hand count 15:00"
}

test "a pin that's dropped on another stays at the last free time that it crossed" {
  tab = open_tab("/")
  tab.click("Add at 13:30")
  tab.type("Time of hand count 2", "09:00")
  start_dragging(tab, 9, 14)
  point_at_hour(tab, 15)
  tab.pointer_up()
  expect text(tab, ".count-mark") == "Hand count 15:00 | Hand count 14:00"
}

test "a shaky click near a pin's edge leaves its count alone" {
  tab = open_tab("/")
  tab.resize(1100, 800)
  tab.point_at("Hand count 1", 23.0, 13.0)
  tab.pointer_down()
  tab.point_at("Hand count 1", 23.0, 14.0)
  tab.pointer_up()
  expect text(tab, ".count-mark") == "Hand count 15:00"
}

test "a pin that's flung to the end of the track lands on the last time" {
  tab = open_tab("/")
  start_dragging(tab, 15, 19)
  point_at_hour(tab, 22)
  tab.pointer_up()
  expect text(tab, ".count-mark") == "Hand count 21:30"
}

test "a finger keeps its own pin when a second finger touches another" {
  tab = open_tab("/")
  tab.store(:local, "plan", `{"closes_at":200,"counts":[540,180]}`)
  tab.finger_down(css("#pins"), x_of(tab, 15), 13.0)
  tab.finger_down(css("#pins"), x_of(tab, 9), 13.0, finger: 2)
  tab.finger_move(css("#pins"), x_of(tab, 19), 13.0)
  tab.finger_up()
  tab.finger_up(finger: 2)
  expect text(tab, ".count-mark") == "Hand count 19:00 | Hand count 09:00"
}

test "the arrow keys step a pin over other counts, and stop at the end of the day" {
  tab = open_tab("/")
  tab.click("Add at 13:30")
  for _ in 0..3 { tab.press_in("Hand count 1", "left") }
  expect text(tab, ".count-mark") == "Hand count 13:00 | Hand count 13:30"
  expect tab.is_focused("Hand count 1")
  tab.type("Time of hand count 1", "21:00")
  for _ in 0..2 { tab.press_in("Hand count 1", "right") }
  expect text(tab, ".count-mark") == "Hand count 21:30 | Hand count 13:30"
}

test "a change from another tab ends a drag, and isn't overwritten by the drop" {
  tab = open_tab("/")
  start_dragging(tab, 15, 9)
  tab.store(:local, "plan", `{"closes_at":200,"counts":[540,60]}`)
  tab.pointer_up()
  expect text(tab, ".count-mark") == "Hand count 15:00 | Hand count 07:00"
}
