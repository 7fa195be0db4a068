import test_tabs { BrowserTab, css, open_tab }
import ../helpers { minutes_spanned, text }

with test_tabs

fn passes_through(tab: BrowserTab, shape: Str, point: Str) -> Bool {
  (tab.attribute(css(shape), "points") else "").contains(" {point} ")
}

test "the lines and the gaps are drawn from the figures that the totals show" {
  tab = open_tab("/")
  for point in ["440,153", "820,208"] { expect passes_through(tab, "polyline.inside", point) }
  for point in ["440,200", "820,186"] { expect passes_through(tab, "polyline.counted", point) }
  expect passes_through(tab, "polygon.high", "440,200")
    and not passes_through(tab, "polygon.low", "440,200")
  expect passes_through(tab, "polygon.low", "820,186")
    and not passes_through(tab, "polygon.high", "820,186")
  expect text(tab, ".fault") == "Exit barrier up 06:45–08:30 | Entry barrier up 17:50–18:20"
}

test "dragging on the chart scrubs, stops at closing, and ends when the button is let go" {
  tab = open_tab("/")
  chart = css("#chart")
  width = tab.bounding_box(chart).width
  tab.point_at(chart, width / 4.0, 99.0)
  expect text(tab, "#clock") == "13:20"
  tab.pointer_down()
  expect text(tab, "#clock") == "10:00"
  tab.point_at(chart, width + 20.0, 99.0)
  tab.pointer_up()
  tab.point_at(chart, width / 2.0, 99.0)
  expect text(tab, "#clock") == "22:00"
}

test "a right click on the chart leaves the clock alone, and a left click there scrubs" {
  tab = open_tab("/")
  chart = css("#chart")
  tab.point_at(chart, tab.bounding_box(chart).width / 4.0, 99.0)
  tab.right_click(chart)
  expect text(tab, "#clock") == "13:20"
  tab.point_at(chart, tab.bounding_box(chart).width / 4.0, 99.0)
  tab.pointer_down()
  tab.pointer_up()
  expect text(tab, "#clock") == "10:00"
}

fn cars_at(tab: BrowserTab, selector: Str) -> F64 {
  drawing = tab.bounding_box(css("#chart svg"))
  box = tab.bounding_box(css(selector))
  ((drawing.y + drawing.height - box.y - box.height / 2.0) / drawing.height * 280.0).round()
}

test "the dots, the barrier, the pin and the best bar all stand where their figures say" {
  tab = open_tab("/")
  expect cars_at(tab, ".dot.counted") == 200.0 and cars_at(tab, ".dot:not(.counted)") == 153.0
  expect minutes_spanned(tab, ".dot.counted")[1] == 440
    and minutes_spanned(tab, ".future")[0] == 440
  expect minutes_spanned(tab, ".pin")[1] == 540 and minutes_spanned(tab, ".count-mark")[0] == 540
  expect minutes_spanned(tab, ".gain.best")[1] == 150
  tab.click("Concert Friday")
  [from, _, until] = minutes_spanned(tab, "#chart .raised") else panic("There are always three.")
  expect (from, until) == (620, 655)
}
