import test_tabs { BrowserTab, css, open_tab }
import ../helpers { figures, pause_between_presses, scrub_to, store_plan, text }
import ../rules/clock { at }
import ../rules/plan { Plan }

with test_tabs

test "a moved count corrects the counter from its new time, and leaves the minute before alone" {
  tab = open_tab("/")
  scrub_to(tab, at(9, 59))
  before = text(tab, ".totals")
  tab.type("Time of hand count 1", "10:00")
  expect text(tab, ".totals") == before
  scrub_to(tab, at(10, 0))
  expect figures(tab) == "146 | 146 no drift | 0 | 0"
  expect text(tab, ".count-mark") == "Hand count 10:00"
}

test "the sign closes at the chosen number" {
  tab = open_tab("/")
  scrub_to(tab, at(6, 0))
  tab.type("Sign says FULL at", "180")
  expect text(tab, "#sign") == "128"
  expect tab.is_visible("That holds back 20 of the 200 spaces.")
  expect tab.attribute(css("line.closing"), "y1") == "180"
  tab.type("Sign says FULL at", "215")
  expect text(tab, "#sign") == "163" and tab.is_visible("That’s 15 more than the garage holds.")
}

test "counts are added at the nearest free times, up to four, and can all be removed" {
  tab = open_tab("/")
  for time in ["13:30", "13:00", "14:00"] { tab.click("Add at {time}") }
  expect tab.count(css(".count")) == 4 and tab.count(css(".counts > button")) == 0
  for time in ["13:00", "15:00", "14:00", "13:30"] {
    tab.click("Remove the {time} count")
    pause_between_presses()
  }

  expect tab.count(css(".count")) == 0 and tab.count(css(".counts > button")) == 1
}

test "changing the settings and changing them back gives the same page" {
  tab = open_tab("/")
  before = tab.screen()
  tab.type("Sign says FULL at", "230")
  tab.type("Time of hand count 1", "07:00")
  expect tab.screen() != before
  tab.type("Sign says FULL at", "200")
  tab.type("Time of hand count 1", "15:00")
  expect tab.screen() == before
}

test "the plan and the baseline outlast a reload, until Start over is confirmed" {
  tab = open_tab("/")
  expect tab.is_disabled("Start over")
  tab.click("Add this count")
  tab.click("Make your plan the baseline")
  tab.click("Replace it")
  tab.click("Add this count")
  tab.click("Start over")
  tab.click("Cancel")
  tab.reload()
  expect text(tab, "#outcome dd") == "30 | 0"
  tab.click("Start over")
  tab.click("Reset all")
  tab.reload()
  expect text(tab, "#outcome dd") == "126 | 126"
}

fn listed(tab: BrowserTab) -> Text {
  List
    .filled_by(tab.count(css(".count")), i => {
      tab.name_of(css(".count:nth-child({i + 1}) button")).words().list()[2].utf8_lossy()
    })
    .join(" ")
}

test "the counts are listed by time, and not in the order added" {
  tab = open_tab("/")
  tab.click("Concert Friday")
  scrub_to(tab, at(22, 0))
  for time in ["21:30", "21:00", "20:30"] { tab.click("Add at {time}") }
  expect listed(tab) == "15:00 20:30 21:00 21:30"
}

test "a count keeps the focus as it passes others, in either direction" {
  tab = open_tab("/")
  store_plan(tab, Plan(200, [at(15, 0), at(15, 30), at(16, 30)]))
  field = "Time of hand count 1"
  first_place = tab.bounding_box(field)
  for (key, expected) in [
    ("down", "15:30 16:00 16:30"),
    ("down", "15:30 16:30 17:00"),
    ("up", "15:30 16:00 16:30"),
    ("up", "15:00 15:30 16:30"),
    ("end", "15:30 16:30 21:30"),
    ("home", "06:30 15:30 16:30"),
  ] {
    tab.press_in(field, key)
    expect listed(tab) == expected and tab.is_focused(field)
  }

  expect tab.bounding_box(field) == first_place
}
