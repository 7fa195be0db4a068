import test_tabs { BrowserTab, css, open_tab }
import ../helpers { scrub_to, store_plan, text, track_x, track_y, your_plan }
import ../rules/clock { at }
import ../rules/plan { CountTime, Plan }

with test_tabs

test "following the advice spares as many drivers as it promised" {
  tab = open_tab("/")
  scrub_to(tab, at(22, 0))
  errors = "#refused .figure, #stranded .figure"
  expect text(tab, errors) == "96 | 30"
  expect text(tab, "#suggestion p")
    == "A count at 08:30 would help most: 96 fewer drivers misled over the day."
  tab.click("Add this count")
  expect text(tab, errors) == "0 | 30"
  tab.click("Add a count at 19:30: 30 fewer drivers misled")
  expect text(tab, errors) == "0 | 0"
  expect text(tab, "#suggestion") == "One more count wouldn’t lower the number of drivers misled."
}

test "the bars show what each time would spare, and the earliest of the best stands out" {
  tab = open_tab("/")
  expect tab.texts(css(".gain span")).join(" ")
    == "21 52 91 96 96 96 96 91 82 77 77 66 50 35 22 10 19 19 30 10 1"
  expect tab.name_of(css(".gain.best")) == "Add a count at 08:30: 96 fewer drivers misled"
}

test "no count is offered once the attendant has four" {
  tab = open_tab("/")
  for time in ["13:30", "13:00", "14:00"] { tab.click("Add at {time}") }
  expect tab.count(css(".gain")) == 0
  expect text(tab, "#suggestion").starts_with("The attendant has time for 4 counts.")
  tab.point_at("Hand count 1", 13.0, 13.0)
  tab.pointer_down()
  expect tab.count(css(".gain")) == 28
}

test "a count that would make things worse hangs below the line" {
  tab = open_tab("/")
  tab.click("Market Saturday")
  tab.click("Remove the 15:00 count")
  zero = tab.bounding_box(css(".zero")).y
  harmful = tab.bounding_box(css("[aria-label='Add a count at 13:30: 16 more drivers misled'] i"))
  tallest = tab.bounding_box(css(".gain.best i"))
  expect (harmful.y - zero).abs() < 2.0 and (tallest.y + tallest.height - zero).abs() < 2.0
  expect (tallest.height / harmful.height - 99.0 / 16.0).abs() < 0.1
}

fn bar(time: Str) -> Text { css(".gain[aria-label*=' {time}:']") }

test "during a drag the advice is to move that count, and taking it moves the count" {
  tab = open_tab("/")
  tab.finger_down("Hand count 1", 13.0, 13.0)
  expect text(tab, "#suggestion p")
    == "Move the 15:00 count to 08:00: from 126 drivers misled to 20 over the day."
  tab.finger_move(css("#pins"), track_x(tab, at(14, 0)), track_y)
  expect text(tab, "#outcome dd") == "126 | 104"
  expect text(tab, "#suggestion p")
    == "Move the 14:00 count to 08:00: from 104 drivers misled to 20 over the day."
  expect tab.name_of(bar("08:00"))
    == "Move the 14:00 count to 08:00: 137 fewer drivers misled, compared with leaving it out"
  tab.click(if each(true, false) { bar("08:00") } else { css("#suggestion button") })
  tab.finger_up()
  expect your_plan(tab) == "FULL at 200, hand count at 08:00"
}

test "a bar that's pressed during a drag still moves the count if the drag ends first" {
  tab = open_tab("/")
  tab.finger_down("Hand count 1", 13.0, 13.0)
  tab.hover(bar("08:00"))
  tab.pointer_down()
  tab.cancel_touch()
  tab.pointer_up()
  expect your_plan(tab) == "FULL at 200, hand count at 08:00"
}

test "a suggestion adds the count that it showed when pressed, though another tab then changes it" {
  tab = open_tab("/")
  tab.hover("Add this count")
  tab.pointer_down()
  store_plan(tab, Plan(200, [at(9, 0)]))
  expect not text(tab, "#suggestion").contains("08:30")
  tab.pointer_up()
  expect your_plan(tab) == "FULL at 200, hand counts at 08:30, 09:00"
}

fn tab_to_pin(tab: BrowserTab, number: Int) {
  tab.focus("Time of day")
  for _ in 0..number { tab.press("tab") }
  expect tab.is_focused("Hand count {number}")
}

fn advice_shown(tab: BrowserTab) -> Text { text(tab, ".gain, #suggestion p") }

test "a pin that's reached by keyboard has the bars that it has when it's dragged" {
  tab = open_tab("/")
  for_adding = advice_shown(tab)
  tab.point_at("Hand count 1", 13.0, 13.0)
  tab.pointer_down()
  for_moving = advice_shown(tab)
  tab.pointer_up()
  tab_to_pin(tab, 1)
  expect advice_shown(tab) == for_moving
  expect ["08:00", "08:30", "15:00"].flat_map(time => tab.texts(bar(time))) == ["137", "128", "31"]
  tab.press("shift+tab")
  expect advice_shown(tab) == for_adding
}

test "a pin that has the focus from a pointer leaves the bars for adding a count" {
  tab = open_tab("/")
  for_adding = advice_shown(tab)
  match each(0..3) {
    0 => tab.click("Hand count 1")
    1 => tab.right_click("Hand count 1")
    else => tab.tap("Hand count 1")
  }

  expect tab.is_focused("Hand count 1") and advice_shown(tab) == for_adding
  tab.press("enter")
  expect your_plan(tab) == "FULL at 200, hand count at 15:00"
}

test "the advice moves the keyboard's count, whether it's taken by key, mouse or finger" {
  set_time_limit(120s)
  tab = open_tab("/")
  tab_to_pin(tab, 1)
  expect tab.bounding_box(bar("08:00")) == tab.bounding_box(css(".gain.best"))
  match each(0..5) {
    0 => tab.press("enter")
    1 => tab.click("Move it (Enter)")
    2 => tab.tap("Move it (Enter)")
    3 => tab.double_click(bar("08:00"))
    else => tab.tap(bar("08:00"))
  }

  expect your_plan(tab) == "FULL at 200, hand count at 08:00"
  expect text(tab, "#outcome dd") == "126 | 20" and tab.is_focused("Hand count 1")
  expect text(tab, "#suggestion")
    == "This count helps most where it is, at 08:00: 20 drivers misled over the day."
}

test "with four counts the hint mentions the keyboard, and a bar moves just the pin's count" {
  tab = open_tab("/")
  store_plan(tab, Plan(200, [at(15, 0), at(21, 30), at(7, 0), at(12, 0)]))
  expect text(tab, "#suggestion").contains("keyboard")
  tab_to_pin(tab, 3)
  expect tab.count(css(".gain")) == 28
  tab.click(bar("19:30"))
  expect your_plan(tab) == "FULL at 200, hand counts at 12:00, 15:00, 19:30, 21:30"
}

test "Tab goes from the last pin to the suggestion for one more count" {
  tab = open_tab("/")
  expect tab.bounding_box("Add this count").y > tab.bounding_box("Hand count 1").y
  tab_to_pin(tab, 1)
  tab.press("tab")
  expect tab.is_focused("Add this count")
  tab.press("enter")
  expect your_plan(tab) == "FULL at 200, hand counts at 08:30, 15:00"
}

test "Enter leaves a count alone if it can spare no one" {
  tab = open_tab("/")
  store_plan(tab, Plan(200, [at(21, 30), at(8, 30), at(15, 0), at(19, 30)]))
  tab_to_pin(tab, 1)
  tab.press("enter")
  expect text(tab, "#suggestion") == "The 21:30 count spares no drivers, wherever it’s moved."
}

test "a count that does harm says so on its bar, and is offered no move even at a busy time" {
  tab = open_tab("/")
  tab.click("Market Saturday")
  store_plan(tab, Plan(240, [at(10, 30)]))
  expect text(tab, "#outcome dd") == "186 | 183"
  tab_to_pin(tab, 1)
  expect tab.name_of(bar("10:30"))
    == "Keep this count at 10:30: 28 more drivers misled, compared with leaving it out"
  tab.click("Busy at 10:30")
  tab_to_pin(tab, 1)
  expect text(tab, "#suggestion")
    == "The 10:30 count spares no drivers at a free time, wherever it’s moved."
}

test "the keyboard's bars outlast a visit to another window, but not their count" {
  tab = open_tab("/")
  tab_to_pin(tab, 1)
  tab.fire_event("Hand count 1", "blur")
  expect tab.is_visible("Move it (Enter)")
  store_plan(tab, Plan(200, []))
  store_plan(tab, Plan(200, [at(15, 0)]))
  expect tab.is_visible("Add this count")
}

test "no control moves from under a press that takes the focus from a pin" {
  set_time_limit(120s)
  tab = open_tab("/")
  counts: List<CountTime> =
    each([540], [120], [540, 150, 810], [540, 930, 60, 360], [930, 150, 540, 810])
  store_plan(tab, Plan(200, counts))
  for width in [390, 440, 699, 700, 820, 1080, 1200, 1366] {
    tab.resize(width, 3600)
    tab_to_pin(tab, 1)
    before = tab.bounding_boxes(css("#pins, .plan, .details"))
    tab.press("shift+tab")
    expect tab.bounding_boxes(css("#pins, .plan, .details")) == before
  }
}
