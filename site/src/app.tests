// The figures in page tests are ones that the plain model in rules/model.tests gives too.
import test_tabs { css, open_tab, wait }
import ./helpers {
  baseline_week, figures, pause_between_presses, point_at_time, rota_rows, scrub_to, start_dragging,
  text, your_plan, your_week,
}
import ./rules/clock { at }

with test_tabs

test "the page opens on the complaint: FULL, with spaces free" {
  tab = open_tab("/")
  expect text(tab, "#clock") == "13:20" and text(tab, "#sign") == "FULL"
  expect text(tab, "#truth") == "The sign says FULL, but 47 spaces are free."
}

test "README.md's example runs as shown" {
  set_time_limit(120s)
  tab = open_tab("/")
  expect text(tab, "#clock, #truth") == "The sign says FULL, but 47 spaces are free. | 13:20"
  expect figures(tab).starts_with("153 | 200 ") and text(tab, "#outcome dd") == "126 | 126"
  expect text(tab, ".fault").starts_with("Exit barrier up 06:45–08:30")

  start_dragging(tab, at(15, 0), at(15, 0))
  expect text(tab, "#suggestion p")
    == "Move the 15:00 count to 08:00: from 126 drivers misled to 20 over the day."
  point_at_time(tab, at(8, 0))
  tab.pointer_up()
  expect text(tab, "#truth") == "The sign offers 4 spaces, and 15 are really free."

  tab.click("Plan the rota for your week")
  expect baseline_week(tab) == "126 | 60 | 186 | 750"
  expect your_week(tab) == "20 | 68 worse than the baseline | 114 | 262"

  pause_between_presses()
  tab.click("Find the best rotas")
  wait(1s)
  expect rota_rows(tab) == [
    "1 count: 08:00 | 20 | 68 worse | 114 | 262",
    "2 counts: 08:30, 18:30 | 11 | 0 | 67 | 111",
    "3 counts: 08:30, 17:00, 19:30 | 0 | 0 | 54 | 54",
    "4 counts: 08:00, 11:30, 17:00, 19:30 | 0 | 0 | 22 | 22",
  ]

  tab.click("Use this rota of 2")
  tab.reload()
  expect your_plan(tab) == "FULL at 200, hand counts at 08:30, 18:30"
  expect your_week(tab).ends_with(" 111")
}

test "the day starts with a true counter, and ends with both kinds of error" {
  tab = open_tab("/")
  scrub_to(tab, at(6, 0))
  expect text(tab, "#sign") == "148"
  expect figures(tab) == "52 | 52 no drift | 0 | 0"
  scrub_to(tab, at(22, 0))
  expect figures(tab) == "38 | 40 2 too high | 96 | 30"
  expect text(tab, "#inside dd:last-child") == "52 at opening + 547 in − 561 out"
  expect text(tab, "#counted dd:last-child") == "Missed 31 in, 33 out since the 15:00 count"
}

test "in the evening the sign offers spaces that aren't there" {
  tab = open_tab("/")
  scrub_to(tab, at(19, 40))
  expect text(tab, "#counted .figure") == "186 22 too low"
  expect text(tab, "#truth") == "The sign offers 14 spaces, but there are none."
}

test "each day opens at a moment when its sign is wrong" {
  tab = open_tab("/")
  tab.click("Concert Friday")
  expect text(tab, "#clock") == "19:45"
    and text(tab, "#truth").starts_with("The sign says FULL, but")
  tab.click("Market Saturday")
  expect text(tab, "#clock") == "11:50" and text(tab, "#truth").ends_with("but there are none.")
}

test "the keys step through the day, but not while a plate is being typed" {
  tab = open_tab("/")
  for key in ["l", "l", "j", ".", ".", ","] { tab.press(key) }
  expect text(tab, "#clock") == "13:36"
  tab.press("r")
  expect tab.is_visible("Pause")
  tab.press("k")
  expect tab.is_visible("Play")
  tab.press("j")
  tab.press_in("Find a plate", "l")
  expect text(tab, "#clock") == "06:00"
}

test "the help opens by its button or its key, and closes again" {
  tab = open_tab("/")
  tab.click("How it works")
  expect text(tab, "dialog b").ends_with("Barrier timers | Your week | Busy times | The best rotas")
  tab.click("Close")
  expect not tab.is_visible("How the count drifts")
  tab.press("?")
  expect tab.is_visible("How the count drifts")
}

test "the page survives being used at random" {
  set_time_limit(120s)
  open_tab("/").run_random_steps(80)
}

test "the page fits a phone, a tablet and a small laptop" {
  tab = open_tab("/")
  for width in [360, 768, 1100] {
    tab.resize(width, 800)
    expect not tab.overflows_horizontally(css("html"))
  }
}
