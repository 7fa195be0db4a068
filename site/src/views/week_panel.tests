import test_tabs { BrowserTab, css, open_tab, wait }
import ../helpers {
  baseline_week, enter, one_day_each, open_sized, scroll_until, start_dragging, store_plan,
  store_week, text, your_week,
}
import ../rules/clock { at }
import ../rules/plan { Plan }

with test_tabs

test "the week starts as four Tuesdays, a Friday and a Saturday, whichever day is on show" {
  tab = open_tab("/")
  tab.click(each("Ordinary Tuesday", "Market Saturday"))
  expect baseline_week(tab) == "126 | 60 | 186 | 750" and your_week(tab) == "126 | 60 | 186 | 750"
}

test "the week follows a drag, and says which day does worse" {
  tab = open_tab("/")
  start_dragging(tab, at(15, 0), at(8, 0))
  expect your_week(tab) == "20 | 68 worse than the baseline | 114 | 262"
  expect baseline_week(tab) == "126 | 60 | 186 | 750"
  tab.press("escape")
  expect your_week(tab) == "126 | 60 | 186 | 750"
}

test "a day is worse or not by the baseline as it now stands" {
  tab = open_tab("/")
  tab.type("Time of hand count 1", "08:00")
  tab.click("Make your plan the baseline")
  tab.click("Replace it")
  expect baseline_week(tab) == "20 | 68 | 114 | 262" and your_week(tab) == "20 | 68 | 114 | 262"
  tab.type("Time of hand count 1", "15:00")
  expect your_week(tab).replace(" than the baseline", "")
    == "126 worse | 60 | 186 worse | 750 worse"
}

fn day_counts(tab: BrowserTab) -> Text {
  ["Tuesdays", "Fridays", "Saturdays"].map(field => tab.value(field)).join(" ")
}

test "a week of one day each totals 372, and stays when six Tuesdays are refused" {
  tab = open_tab("/")
  enter(tab, "Tuesdays", "1")
  expect baseline_week(tab) == "126 | 60 | 186 | 372"
  enter(tab, "Tuesdays", "6")
  expect text(tab, "#week-refusal")
    == "A week can’t have more than 7 days. Yours stays at 1 Tuesday, 1 Friday and 1 Saturday."
  expect baseline_week(tab) == "126 | 60 | 186 | 372" and day_counts(tab) == "1 1 1"
  tab.reload()
  expect baseline_week(tab) == "126 | 60 | 186 | 372" and day_counts(tab) == "1 1 1"
  enter(tab, "Saturdays", "5")
  expect baseline_week(tab) == "126 | 60 | 186 | 1116"
}

test "a day with no part in the week is still shown, and a week of no days is refused" {
  tab = open_tab("/")
  for field in ["Tuesdays", "Saturdays", "Fridays"] { enter(tab, field, "0") }
  expect text(tab, "#week-refusal").starts_with("A week needs at least one day.")
  expect your_week(tab) == "126 | 60 | 186 | 60" and day_counts(tab) == "0 1 0"
  enter(tab, "Fridays", "2")
  expect text(tab, "#week-refusal") == "" and your_week(tab) == "126 | 60 | 186 | 120"
}

test "an entry that isn't a whole number of days is refused, and moves nothing on a phone" {
  set_time_limit(120s)
  tab = open_tab("/")
  tab.resize(390, 4000)
  before = tab.bounding_box(css("#week-totals"))
  for typed in ["", "-1", "1.5", "12", "99999999999999999999"] {
    enter(tab, "Tuesdays", typed)
    expect text(tab, "#week-refusal").starts_with("Enter a whole number from 0 to 7.")
    expect your_week(tab) == "126 | 60 | 186 | 750" and day_counts(tab) == "4 1 1"
    expect tab.bounding_box(css("#week-totals")) == before
  }
}

test "tabs share the week, and a refusal goes once another tab has changed it" {
  (first, second) = (open_tab("/"), open_tab("/"))
  enter(first, "Fridays", "3")
  expect text(first, "#week-refusal") != ""
  enter(second, "Tuesdays", "2")
  expect day_counts(first) == "2 1 1" and text(first, "#week-refusal") == ""
}

test "an entry is judged by the newest saved week, and changes only its own day" {
  tab = open_tab("/")
  store_week(tab, Week { tuesdays: 1, fridays: 1, saturdays: 2 }, is_heard: false)
  enter(tab, "Fridays", "4")
  expect day_counts(tab) == "1 4 2"
  store_week(tab, Week { tuesdays: 7, fridays: 0, saturdays: 0 }, is_heard: false)
  enter(tab, "Fridays", "1")
  expect day_counts(tab) == "7 0 0"
  expect text(tab, "#week-refusal").ends_with("at 7 Tuesdays, 0 Fridays and 0 Saturdays.")
}

test "Your plan leads to the week's panel, and takes the keyboard there" {
  tab = open_tab("/")
  tab.resize(each(390, 1366), 700)
  tab.click("Plan the rota for your week")
  wait(1s)
  expect -1.0 <= tab.bounding_box(css("#week")).y < 100.0
  tab.press("tab")
  expect tab.is_focused("Tuesdays")
}

test "Start over resets the week, and says that it will" {
  tab = open_tab("/")
  store_week(tab, one_day_each)
  tab.click("Start over")
  expect text(tab, "dialog").contains("Your week goes back to 4 Tuesdays, 1 Friday and 1 Saturday")
  tab.click("Reset all")
  tab.reload()
  expect your_week(tab) == "126 | 60 | 186 | 750"
  expect text(tab, "#unreadable") == "" and tab.is_disabled("Start over")
}

test "the week's panel stays put while she's in it, though another tab makes her plan's taller" {
  tab = open_sized(390, 1300)
  scroll_until(tab, "Tuesdays", 400.0)
  tab.focus("Tuesdays")
  wait(100ms)
  (plan, week) = (tab.bounding_box(css(".plan")), tab.bounding_box(css("#week")))
  store_plan(tab, Plan(200, [at(8, 0), at(11, 30), at(15, 0)]))
  wait(100ms)
  expect tab.bounding_box(css(".plan")).height > plan.height + 20.0
  expect (tab.bounding_box(css("#week")).y - week.y).abs() <= 1.0
}
