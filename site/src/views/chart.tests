import random
import test_tabs { BrowserTab, css, open_tab }
import ../helpers { minutes_spanned, scrub_to, text }
import ../rules/clock { at }

with test_tabs

fn passes_through(tab: BrowserTab, shape: Str, point: Str) -> Bool {
  (tab.attribute(css(shape), "points") else "").contains(" {point} ")
}

test "the lines and the gaps are drawn from the figures that the totals show" {
  tab = open_tab("/")
  for point in ["440,153", "820,208"] { expect passes_through(tab, "polyline.inside", point) }
  for point in ["440,200", "820,186"] { expect passes_through(tab, "polyline.counted", point) }
  expect passes_through(tab, "polygon.high", "440,200")
    and not passes_through(tab, "polygon.low", "440,200")
  expect passes_through(tab, "polygon.low", "820,186")
    and not passes_through(tab, "polygon.high", "820,186")
  expect text(tab, ".fault") == "Exit barrier up 06:45–08:30 | Entry barrier up 17:50–18:20"
}

test "dragging on the chart scrubs, stops at closing, and ends when the button is let go" {
  tab = open_tab("/")
  chart = css("#chart")
  width = tab.bounding_box(chart).width
  tab.point_at(chart, width / 4.0, 99.0)
  expect text(tab, "#clock") == "13:20"
  tab.pointer_down()
  expect text(tab, "#clock") == "10:00"
  tab.point_at(chart, width + 20.0, 99.0)
  tab.pointer_up()
  tab.point_at(chart, width / 2.0, 99.0)
  expect text(tab, "#clock") == "22:00"
}

test "a right click on the chart leaves the clock alone, and a left click there scrubs" {
  tab = open_tab("/")
  chart = css("#chart")
  tab.point_at(chart, tab.bounding_box(chart).width / 4.0, 99.0)
  tab.right_click(chart)
  expect text(tab, "#clock") == "13:20"
  tab.point_at(chart, tab.bounding_box(chart).width / 4.0, 99.0)
  tab.pointer_down()
  tab.pointer_up()
  expect text(tab, "#clock") == "10:00"
}

test "a finger that scrolls the page from the chart leaves the moment alone" {
  tab = open_tab("/")
  tab.finger_down(css("#chart"), 100.0, 250.0)
  tab.finger_move(css("#chart"), 102.0, 20.0)
  tab.finger_up()
  expect text(tab, "#clock") == "13:20"
}

type Gesture = tap | sideways | up_or_down

test "a tap or a sideways swipe goes to where the finger lifts, and a scroll goes nowhere" {
  set_time_limit(120s)
  gesture = each(Gesture.all)
  var rng = random.new(Int(gesture))
  tab = open_tab("/")
  tab.resize(390, 1400)
  chart = css("#chart")
  pixels_a_minute = tab.bounding_box(chart).width / 960.0
  for _ in 0..6 {
    from = rng.between(300, 660)
    far = rng.between(150, 300) * [-1, 1][rng.below(2)]
    slant = rng.between(-20, 20)
    (minutes, pixels_down) = match gesture {
      :tap => (0, 0)
      :sideways => (far, slant)
      :up_or_down => (slant * 3, far / 2)
    }

    scrub_to(tab, at(7, 0))
    tab.finger_down(chart, F64(from) * pixels_a_minute, 150.0)
    if gesture != :tap {
      tab.finger_move(chart, F64(from + minutes) * pixels_a_minute, F64(150 + pixels_down))
    }

    tab.finger_up()
    expected = if gesture == :up_or_down { 60 } else { from + minutes }
    expect tab.value("Time of day") == "{expected}"
  }
}

test "a double click on a dialog's button doesn't scrub the chart behind it" {
  tab = open_tab("/")
  tab.click("Add at 13:30")
  chart = tab.bounding_box(css("#chart"))
  tab.click("Start over")
  expect tab.bounding_box("Cancel").overlaps(chart)
  tab.double_click("Cancel")
  expect text(tab, "#clock") == "13:20"
}

fn cars_at(tab: BrowserTab, selector: Str) -> F64 {
  drawing = tab.bounding_box(css("#chart svg"))
  box = tab.bounding_box(css(selector))
  ((drawing.y + drawing.height - box.y - box.height / 2.0) / drawing.height * 280.0).round()
}

test "the dots, the barrier, the pin and the best bar all stand where their figures say" {
  tab = open_tab("/")
  expect cars_at(tab, ".dot.counted") == 200.0 and cars_at(tab, ".dot:not(.counted)") == 153.0
  expect minutes_spanned(tab, ".dot.counted")[1] == 440
    and minutes_spanned(tab, ".future")[0] == 440
  expect minutes_spanned(tab, ".pin")[1] == 540 and minutes_spanned(tab, ".count-mark")[0] == 540
  expect minutes_spanned(tab, ".gain.best")[1] == 150
  tab.click("Concert Friday")
  [from, _, until] = minutes_spanned(tab, "#chart .raised") else panic("There are always three.")
  expect (from, until) == (620, 655)
}
