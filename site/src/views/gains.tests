import test_tabs { BrowserTab, css, open_tab }
import ../helpers { scrub_to, store_plan, text }
import ../rules/clock { at }

with test_tabs

test "following the advice spares as many drivers as it promised" {
  tab = open_tab("/")
  scrub_to(tab, 22, 0)
  errors = "#refused .figure, #stranded .figure"
  expect text(tab, errors) == "96 | 30"
  expect text(tab, "#suggestion p")
    == "A count at 08:30 would help most: 96 fewer drivers misled over the day."
  tab.click("Add this count")
  expect text(tab, errors) == "0 | 30"
  tab.click("Add a count at 19:30: 30 fewer drivers misled")
  expect text(tab, errors) == "0 | 0"
  expect text(tab, "#suggestion") == "One more count wouldn’t lower the number of drivers misled."
}

test "the bars show what each time would spare, and the earliest of the best stands out" {
  tab = open_tab("/")
  expect tab.texts(css(".gain span")).join(" ")
    == "21 52 91 96 96 96 96 91 82 77 77 66 50 35 22 10 19 19 30 10 1"
  expect tab.name_of(css(".gain.best")) == "Add a count at 08:30: 96 fewer drivers misled"
}

test "no count is offered once the attendant has four" {
  tab = open_tab("/")
  for time in ["13:30", "13:00", "14:00"] { tab.click("Add at {time}") }
  expect tab.count(css(".gain")) == 0
  expect text(tab, "#suggestion").starts_with("The attendant has time for 4 counts.")
  tab.point_at("Hand count 1", 13.0, 13.0)
  tab.pointer_down()
  expect tab.count(css(".gain")) == 28
}

test "a count that would make things worse hangs below the line" {
  tab = open_tab("/")
  tab.click("Market Saturday")
  tab.click("Remove the 15:00 count")
  zero = tab.bounding_box(css(".zero")).y
  harmful = tab.bounding_box(css("[aria-label='Add a count at 13:30: 16 more drivers misled'] i"))
  tallest = tab.bounding_box(css(".gain.best i"))
  expect (harmful.y - zero).abs() < 2.0 and (tallest.y + tallest.height - zero).abs() < 2.0
  expect (tallest.height / harmful.height - 99.0 / 16.0).abs() < 0.1
}

fn bar(time: Str) -> Text { css(".gain[aria-label*=' {time}:']") }

fn your_plan(tab: BrowserTab) -> Text { text(tab, ".plans dd:last-child") }

test "during a drag the advice is to move that count, and taking it moves the count" {
  tab = open_tab("/")
  tab.finger_down("Hand count 1", 13.0, 13.0)
  expect text(tab, "#suggestion p")
    == "Move the 15:00 count to 08:00: 137 fewer drivers misled than without it."
  tab.finger_move(css("#pins"), tab.bounding_box(css("#pins")).width / 2.0, 13.0)
  expect tab.name_of(bar("08:00"))
    == "Move the 14:00 count to 08:00: 137 fewer drivers misled, compared with leaving it out"
  tab.click(if each(true, false) { bar("08:00") } else { css("#suggestion button") })
  tab.finger_up()
  expect your_plan(tab) == "FULL at 200, hand count at 08:00"
}

test "a bar that's pressed during a drag still moves the count if the drag ends first" {
  tab = open_tab("/")
  tab.finger_down("Hand count 1", 13.0, 13.0)
  tab.hover(bar("08:00"))
  tab.pointer_down()
  tab.cancel_touch()
  tab.pointer_up()
  expect your_plan(tab) == "FULL at 200, hand count at 08:00"
}

test "a suggestion adds the count that it showed when pressed, though another tab then changes it" {
  tab = open_tab("/")
  tab.hover("Add this count")
  tab.pointer_down()
  store_plan(tab, [at(9, 0)])
  expect not text(tab, "#suggestion").contains("08:30")
  tab.pointer_up()
  expect your_plan(tab) == "FULL at 200, hand counts at 08:30, 09:00"
}
