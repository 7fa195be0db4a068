import test_tabs { BrowserTab, css, open_tab }
import ../helpers {
  both_plans, comparison_line, pause_between_presses, scrub_to, store_baseline, store_plan,
  stored_baseline, text,
}
import ../rules/clock { at }
import ../rules/plan { Plan }

with test_tabs

test "a plan is compared with the baseline, for the whole day or up to the moment on show" {
  tab = open_tab("/")
  tab.click("Add this count")
  expect both_plans(tab)
    == "FULL at 200, hand count at 15:00 | FULL at 200, hand counts at 08:30, 15:00"
  expect comparison_line(tab, 0) == "Turned away despite free spaces | 96 | 0 | −96"
  expect comparison_line(tab, 1) == "Admitted with nowhere to park | 30 | 30 | same"
  expect comparison_line(tab, 7) == "Hand counts made | 1 | 2 | +1"
  expect text(tab, "#outcome dd") == "126 | 30"
  expect text(tab, ".comparison .success").starts_with("−96 | −96") and text(tab, ".danger") == ""
  tab.click("Up to 13:20")
  expect comparison_line(tab, 2) == "Drivers misled in all | 54 | 0 | −54"
  expect comparison_line(tab, 6) == "Cars let in | 219 | 273 | +54"
}

test "the largest drift is as large as the one that a hand count corrects" {
  tab = open_tab("/")
  tab.type("Time of hand count 1", "16:30")
  scrub_to(tab, at(16, 30))
  expect text(tab, "#latest") == "16:30 Hand count corrected 168 to 119"
  expect comparison_line(tab, 5) == "Largest drift, in cars | 47 | 49 | +2"
}

test "each ribbon is drawn from its own plan" {
  tab = open_tab("/")
  tab.click("Add this count")
  expect tab.count(css("#your-sign .band-wrongly_full")) == 0
  expect tab.count(css("#your-sign .band-wrongly_open")) > 0
  expect tab.count(css("#baseline-sign .band-wrongly_full")) > 0
}

test "a plan that's made the baseline stays as it was when the plan changes again" {
  tab = open_tab("/")
  expect tab.is_disabled("Make your plan the baseline")
  tab.click("Add this count")
  tab.click("Make your plan the baseline")
  tab.click("Replace it")
  tab.click("Remove the 08:30 count")
  expect comparison_line(tab, 2) == "Drivers misled in all | 30 | 126 | +96"
  expect text(tab, ".danger").starts_with("126 | +96 | +96") and text(tab, ".success") == ""
}

test "both plans carry over to another day" {
  tab = open_tab("/")
  tab.click("Add this count")
  tab.click("Market Saturday")
  expect comparison_line(tab, 2) == "Drivers misled in all | 186 | 85 | −101"
}

test "the ribbon's wrong band begins and ends when the sign's does" {
  tab = open_tab("/")
  band = css("#your-sign .band-wrongly_open")
  from = (tab.attribute(band, "x") else "").to_int() else panic("It has no x.")
  width = (tab.attribute(band, "width") else "").to_int() else panic("It has no width.")
  for minute in [from - 1, from, from + width - 1, from + width] {
    scrub_to(tab, minute)
    expect text(tab, "#truth").ends_with("but there are none.") == (from <= minute < from + width)
  }
}

test "a minute in which a driver is wrongly turned away counts, though its count opens the sign" {
  tab = open_tab("/")
  tab.click("Concert Friday")
  store_plan(tab, Plan(210, [at(16, 30), at(19, 30)]))
  expect comparison_line(tab, 3) == "Minutes FULL with spaces free | 124 | 1 | −123"
  expect text(tab, ".comparison > small").contains("Part minutes count too")
  marked = css("#your-sign .band-wrongly_full")
  expect tab.attribute(marked, "x") == "{at(19, 30)}" and tab.attribute(marked, "width") == "1"
  scrub_to(tab, at(19, 29))
  tab.click("Up to 19:29")
  expect comparison_line(tab, 3).contains(" | 0 | −")
  scrub_to(tab, at(19, 30))
  expect comparison_line(tab, 3).contains(" | 1 | −")
  expect text(tab, "#sign") == "36"
  expect text(tab, "#truth") == "The sign offers 36 spaces, and 26 are really free."
}

test "a minute in which a driver is wrongly admitted counts, though it ends with the sign at FULL" {
  tab = open_tab("/")
  tab.click("Market Saturday")
  store_plan(tab, Plan(200, [at(7, 30)]))
  expect comparison_line(tab, 2) == "Drivers misled in all | 186 | 109 | −77"
  expect comparison_line(tab, 3) == "Minutes FULL with spaces free | 44 | 57 | +13"
  expect comparison_line(tab, 4) == "Minutes open with none free | 109 | 57 | −52"
}

test "each day's ribbon names its wrong minutes under current practice" {
  (day, full, open) =
    each(("Ordinary Tuesday", 165, 82), ("Concert Friday", 124, 0), ("Market Saturday", 44, 109))
  tab = open_tab("/")
  tab.click(day)
  expect tab.name_of(css("#your-sign"))
    == "Minutes wrongly FULL: {full}. Minutes wrongly open: {open}."
}

fn ask_with_count_at_eight() -> BrowserTab {
  tab = open_tab("/")
  tab.type("Time of hand count 1", "08:00")
  tab.click("Make your plan the baseline")
  tab
}

fn would_lose(tab: BrowserTab, plan: Str) -> Bool {
  text(tab, "dialog").contains("will be lost: {plan}.")
}

test "replacing the baseline asks first, and names the one that would be lost" {
  tab = ask_with_count_at_eight()
  expect would_lose(tab, "FULL at 200, hand count at 15:00")
  if each(true, false) { tab.click("Cancel") } else { tab.press("escape") }
  expect text(tab, "#outcome dd") == "126 | 20" and stored_baseline(tab) is none
  tab.click("Make your plan the baseline")
  tab.click("Replace it")
  expect text(tab, "#outcome dd") == "20 | 20"
  tab.reload()
  expect text(tab, "#outcome dd") == "20 | 20"
}

test "a baseline that another tab saves during the question isn't lost without being named" {
  tab = ask_with_count_at_eight()
  other = Plan(190, [])
  store_baseline(tab, other, is_heard: each(true, false))
  tab.click("Replace it")
  expect would_lose(tab, "FULL at 190, no hand counts") and stored_baseline(tab) == other
  pause_between_presses()
  tab.click("Replace it")
  expect text(tab, "#outcome dd") == "20 | 20"
}

test "the new baseline is the plan that the question named, though another tab has changed it" {
  tab = ask_with_count_at_eight()
  store_plan(tab, Plan(200, []))
  tab.click("Replace it")
  expect both_plans(tab) == "FULL at 200, hand count at 08:00 | FULL at 200, no hand counts"
}
