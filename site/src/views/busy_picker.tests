import test_tabs { BrowserTab, css, open_tab, wait }
import ../helpers {
  damage, middle, minutes_spanned, open_sized, point_at_time, press_at, rush_hours, scroll_until,
  scrub_to, start_dragging, store_busy, store_plan, text, your_plan, your_week,
}
import ../rules/clock { at, time_text }
import ../rules/plan { Plan, count_times }

with test_tabs

test "a time is marked by pointer or keyboard, in every tab, and shows on the pins' track" {
  (tab, other) = (open_tab("/"), open_tab("/"))
  expect tab.count(css(".times input")) == 31 and tab.count(css(":checked[type=checkbox]")) == 0
  tab.click("Busy at 09:00")
  expect minutes_spanned(tab, "#pins .busy") == [at(8, 45), at(9, 0), at(9, 15)]
  tab.press("tab")
  tab.press("space")
  expect other.is_checked("Busy at 09:30") and other.count(css("#pins .busy")) == 2
  other.press_in("Busy at 09:00", "space")
  expect tab.name_of(css("#pins .busy")) == "09:30 is busy"
}

test "marking a time keeps those that another tab has marked unnoticed" {
  tab = open_tab("/")
  store_busy(tab, [at(7, 0), at(9, 0)], is_heard: false)
  tab.click("Busy at 09:00")
  expect tab.is_checked("Busy at 07:00") and tab.is_checked("Busy at 09:00")
}

test "a count at a busy time is still made, with a warning until it's moved, removed or freed" {
  tab = open_tab("/")
  replayed = text(tab, ".totals, .comparison")
  tab.click("Busy at 15:00")
  for _ in 0..2 {
    expect text(tab, "#busy-warning")
      == "The attendant is busy at 15:00. That count is still made until you move or remove it."
    expect text(tab, ".totals, .comparison") == replayed and your_week(tab).ends_with(" 750")
    tab.reload()
  }

  match each(0..3) {
    0 => tab.type("Time of hand count 1", "15:30")
    1 => tab.click("Remove the 15:00 count")
    else => tab.click("Busy at 15:00")
  }

  expect text(tab, "#busy-warning") == ""
}

test "near the top of a tall window, a click where 15:30 was still marks 15:30" {
  set_time_limit(120s)
  tab = open_sized(1920, 1080)
  tab.scroll_by(css("html"), 0.0, each(0.0, 100.0, 130.0))
  (three, half_past) = (middle(tab, "Busy at 15:00"), middle(tab, "Busy at 15:30"))
  press_at(tab, three)
  wait(500ms)
  press_at(tab, half_past)
  expect text(tab, ".times label:has(:checked)") == "15:00 | 15:30"
  expect text(tab, "#busy-warning").starts_with("The attendant is busy at 15:00.")
  expect your_week(tab).ends_with(" 750")
  press_at(tab, three)
  expect text(tab, "#busy-warning") == ""
  expect (middle(tab, "Busy at 15:00").1 - three.1).abs() < 1.0
}

// What a press on 15:00 changes elsewhere on the page.
type Effect = warning_comes | warning_goes | no_time_left | notice_goes | rotas_go

fn Effect.prepare(self, tab: BrowserTab) {
  has_counts = self is not :no_time_left | :notice_goes
  store_plan(tab, Plan(200, if has_counts { [at(15, 0), at(8, 0)] } else { [] }))
  match self {
    :warning_comes => store_busy(tab, [])
    :warning_goes => store_busy(tab, [at(15, 0)])
    :no_time_left => store_busy(tab, count_times.filter(time => time != at(15, 0)))
    :notice_goes => damage(tab, "busy")
    :rotas_go => store_busy(tab, count_times[5..].filter(time => time != at(15, 0)))
  }

  tab.reload()
  if self == :rotas_go {
    tab.click("Find the best rotas")
    wait(1s)
  }
}

test "marking and freeing a time move no time, whatever else changes and wherever the page is" {
  set_time_limit(5m)
  effect = each(Effect.all)
  tab = open_tab("/")
  time = "Busy at 15:00"
  for (width, height) in [(390, 800), (768, 1900), (1920, 1080), (1366, 2400)] {
    tab.resize(width, height)

    // At the window's top, or at its foot with only the edge of its box in sight. In a tall window
    // those are the page's ends.
    for level in [20, height + 12] {
      effect.prepare(tab)
      scroll_until(tab, time, F64(level))
      before = tab.bounding_boxes(css(".times input"))
      (x, y) = middle(tab, time)
      for _ in 0..2 {
        was_busy = tab.is_checked(time)
        press_at(tab, (x, min(y, F64(height - 2))))
        wait(500ms)
        expect tab.is_checked(time) != was_busy
        for i, box in tab.bounding_boxes(css(".times input")) {
          expect max((box.x - before[i].x).abs(), (box.y - before[i].y).abs()) <= 1.0
        }
      }
    }
  }
}

test "the warning names each count that's at a busy time, and no other" {
  tab = open_tab("/")
  store_plan(tab, Plan(200, [at(15, 0), at(12, 0), at(8, 0)]))
  store_busy(tab, [at(15, 0), at(8, 0), at(9, 0)])
  expect text(tab, "#busy-warning").starts_with("The attendant is busy at 08:00, 15:00. Those")
}

test "Start over frees every time, and says that it will" {
  tab = open_tab("/")
  store_busy(tab, [at(15, 0)])
  tab.click("Start over")
  expect text(tab, "dialog").contains("all busy times are freed")
  tab.click("Reset all")
  tab.reload()
  expect your_plan(tab) == "FULL at 200, hand count at 15:00" and tab.is_disabled("Start over")
  expect tab.count(css("#pins .busy, #busy-warning, #unreadable")) == 0
}

test "with the rush hours busy, nothing offers them, and the advice chooses among the rest" {
  tab = open_tab("/")
  for time in rush_hours { tab.click("Busy at {time_text(time)}") }
  expect text(tab, "#suggestion p")
    == "A count at 10:00 would help most: 96 fewer drivers misled over the day."
  expect tab.count(css(".gain")) == 20
  for time in count_times {
    expect tab.is_disabled(css(".count option[value='{time}']")) == rush_hours.has(time)
  }

  scrub_to(tab, at(9, 0))
  expect tab.is_visible("Add at 10:00")
  tab.press_in("Time of day", "tab")
  expect text(tab, "#suggestion p")
    == "Move the 15:00 count to 10:00: from 126 drivers misled to 29 over the day."
  for _ in 0..3 { tab.press("right") }
  expect your_plan(tab) == "FULL at 200, hand count at 19:00"
}

test "a count that has left a busy time steps over it, until Start over brings it back" {
  tab = open_tab("/")
  tab.click("Busy at 15:00")
  tab.type("Time of hand count 1", "15:30")
  tab.press_in("Hand count 1", "left")
  expect your_plan(tab) == "FULL at 200, hand count at 14:30"
  tab.click("Start over")
  tab.click("Reset all")
  expect your_plan(tab) == "FULL at 200, hand count at 15:00"
  expect tab.count(css("#pins .busy, #busy-warning")) == 0
}

test "a count whose best time is busy is offered the best free one, with what that costs" {
  tab = open_tab("/")
  store_plan(tab, Plan(200, [at(8, 0)]))
  store_busy(tab, rush_hours)
  tab.focus("Hand count 1")
  expect text(tab, "#suggestion p")
    == "Move the 08:00 count to 10:00: from 20 drivers misled to 29 over the day."
}

test "with no time free, no count can be added or moved, and the advice says so" {
  tab = open_tab("/")
  store_busy(tab, count_times[..30])
  expect text(tab, "#suggestion")
    == "One more count at a free time wouldn’t lower the number of drivers misled."
  tab.click("Busy at 21:30")
  expect tab.count(css(".gain, .counts > button")) == 0
  expect text(tab, "#suggestion") == "No time is free for another count."
  for key in ["left", "right", "enter"] { tab.press_in("Hand count 1", key) }
  expect text(tab, "#suggestion") == "No time is free to move the 15:00 count to."
}

fn drag_to_ten(tab: BrowserTab) {
  start_dragging(tab, at(15, 0), at(10, 0))
  expect your_plan(tab) == "FULL at 200, hand count at 10:00"
}

test "a pin can be dragged off a busy time, and stays at the last free time that it crossed" {
  tab = open_tab("/")
  store_busy(tab, rush_hours + [at(15, 0)])
  drag_to_ten(tab)
  point_at_time(tab, each(at(8, 0), at(15, 0)))
  tab.pointer_up()
  expect your_plan(tab) == "FULL at 200, hand count at 10:00"
}

test "a drag ends if another tab marks the time that the pin is over" {
  tab = open_tab("/")
  drag_to_ten(tab)
  store_busy(tab, [at(10, 0)])
  expect tab.is_visible("Add this count")
  tab.pointer_up()
  expect your_plan(tab) == "FULL at 200, hand count at 15:00"
}
