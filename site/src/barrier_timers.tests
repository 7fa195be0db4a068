// The switch for barrier timers, and all that it changes on the page.
import test_tabs { BrowserTab, css, open_blank_tab, open_tab, wait }
import ./helpers {
  baseline_week, both_plans, comparison_rows, figures, log_rows, minutes_spanned, scrub_to, text,
  your_week,
}
import ./rules/clock { at }

with test_tabs

const timers = "Barrier timers"

fn open_with_timers(day: Str = "Ordinary Tuesday") -> BrowserTab {
  tab = open_tab("/")
  tab.click(day)
  tab.click(timers)
  tab
}

test "timers change Tuesday at once, and turning them off changes it back" {
  tab = open_tab("/")
  expect not tab.is_checked(timers)
  expect tab.is_visible("A raised barrier comes down after ten minutes.")
  tab.click(timers)
  expect tab.is_checked(timers) and text(tab, "#clock, #sign") == "10 | 13:20"
  expect figures(tab) == "185 | 190 5 too high | 0 | 0"
  expect text(tab, ".fault") == "Exit barrier up 06:45–06:55 | Entry barrier up 17:50–18:00"
  expect text(tab, "#outcome dd") == "126 | 32"
  expect both_plans(tab)
    == "FULL at 200, hand count at 15:00 | FULL at 200, hand count at 15:00, barrier timers"
  tab.press_in(timers, "space")
  expect not tab.is_checked(timers) and text(tab, "#clock, #sign") == "FULL | 13:20"
  expect figures(tab) == "153 | 200 47 too high | 54 | 0"
  expect tab.is_disabled("Start over")
}

test "the day plays on while she switches" {
  tab = open_tab("/")
  tab.click("Play")
  tab.click(timers)
  switched_at = text(tab, "#clock")
  wait(300ms)
  expect tab.is_checked(timers) and tab.is_visible("Pause")
  expect "13:20" <= switched_at < text(tab, "#clock")
}

test "on Saturday, timers turn more away and strand nobody" {
  tab = open_with_timers("Market Saturday")
  expect comparison_rows(tab).map(row => "{row.measure} | {row.baseline} | {row.yours}") == [
    "Turned away despite free spaces | 31 | 50",
    "Admitted with nowhere to park | 155 | 0",
    "Drivers misled in all | 186 | 50",
    "Minutes FULL with spaces free | 44 | 45",
    "Minutes open with none free | 109 | 0",
    "Largest drift, in cars | 47 | 32",
    "Cars let in | 647 | 628",
    "Hand counts made | 1 | 1",
  ]
  expect tab.count(css("#baseline-sign .band-wrongly_open")) > 0
  expect tab.count(css("#your-sign .band-wrongly_open")) == 0
}

// Each line's time, plate and words, with the newest first.
fn logged(tab: BrowserTab) -> List<Text> {
  log_rows(tab).map(row => "{row.time}|{row.plate}|{row.words}")
}

test "on Friday the exit comes down before the cars of 16:30, and stays down" {
  tab = open_with_timers("Concert Friday")
  scrub_to(tab, at(16, 29))
  expect text(tab, ".gates li") == "Entry OK | Exit left up | 0 circling"
  expect logged(tab).has("16:29|GA-5803|Left, uncounted: barrier up")
  scrub_to(tab, at(16, 30))
  expect text(tab, ".gates li") == "Entry OK | Exit OK | 0 circling"
  expect logged(tab).filter(line => line.starts_with("16:30")).reversed()[..2]
    == ["16:30||Exit barrier lowered", "16:30|TX-6305|Left"]
  scrub_to(tab, at(16, 31))
  expect logged(tab).has("16:31|YU-1654|Left, uncounted: tailgating")
  scrub_to(tab, at(22, 0))
  tab.click("Barriers and counts")
  expect logged(tab)[..2] == ["16:30||Exit barrier lowered", "16:20||Exit barrier left up"]
}

test "the week and the advice go by her timers, and taking the advice keeps them" {
  tab = open_with_timers()
  expect baseline_week(tab) == "126 | 60 | 186 | 750" and your_week(tab) == "32 | 23 | 50 | 201"
  expect text(tab, "#suggestion p")
    == "A count at 19:30 would help most: 32 fewer drivers misled over the day."
  tab.click("Add this count")
  expect tab.is_checked(timers) and text(tab, "#outcome dd") == "126 | 0"
}

fn expect_only_baseline_has_timers(tab: BrowserTab) {
  expect not tab.is_checked(timers) and text(tab, "#outcome dd") == "32 | 126"
  expect text(tab, ".fault") == "Exit barrier up 06:45–08:30 | Entry barrier up 17:50–18:20"
  expect baseline_week(tab) == "32 | 23 | 50 | 201"
  expect your_week(tab).replace(" than the baseline", "")
    == "126 worse | 60 worse | 186 worse | 750 worse"
}

test "the baseline keeps its own timers, in every tab, until she starts over" {
  set_time_limit(120s)
  tab = open_with_timers()
  tab.click("Make your plan the baseline")
  expect text(tab, "dialog")
    .contains("The new one will be: FULL at 200, hand count at 15:00, barrier timers.")
  tab.click("Replace it")
  expect tab.is_disabled("Make your plan the baseline")
  tab.click(timers)
  expect_only_baseline_has_timers(tab)
  tab.reload()
  second = open_tab("/")
  for open in [tab, second] { expect_only_baseline_has_timers(open) }

  second.click(timers)
  expect tab.is_checked(timers) and your_week(tab) == "32 | 23 | 50 | 201"
  tab.click("Start over")
  tab.click("Reset all")
  for open in [tab, second] {
    expect not open.is_checked(timers) and not both_plans(open).contains("timers")
    expect baseline_week(open) == "126 | 60 | 186 | 750" and your_week(open) == baseline_week(open)
  }
}

test "a plan and a baseline that were saved before there were timers open without them" {
  tab = open_blank_tab()
  for key in ["plan", "baseline"] {
    tab.store(:local, key, `{"closes_at":190,"counts":[120,540]}`)
  }

  tab.visit("/")
  expect not tab.is_checked(timers) and text(tab, "#unreadable") == ""
  expect your_week(tab) == "47 | 70 | 103 | 361"
  tab.click(timers)
  for _ in 0..2 {
    expect your_week(tab) == "50 worse than the baseline | 33 | 76 | 309"
    expect baseline_week(tab) == "47 | 70 | 103 | 361"
    tab.reload()
  }
}

test "the switch and the shortened spells fit the page, from a phone's width up" {
  set_time_limit(120s)
  tab = open_with_timers("Concert Friday")
  [from, _, until] = minutes_spanned(tab, "#chart .raised") else panic("There are always three.")
  expect (from, until) == (620, 630)

  // Saturday's first label is the nearest to the chart's edge.
  tab.click("Market Saturday")
  for width in [390, 700, 1080] {
    tab.resize(width, 900)
    for box in ["html", ".plan", ".comparison"] { expect not tab.overflows_horizontally(css(box)) }
    label = tab.bounding_boxes(css(".fault"))[0]
    expect label.x > tab.bounding_box(css(".timeline")).x
  }
}
