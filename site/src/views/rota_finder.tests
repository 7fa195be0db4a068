import test_tabs { BrowserTab, css, open_tab, wait }
import ../helpers {
  baseline_week, both_plans, comparison_line, enter, one_day_each, rota_rows, rush_hours, scrub_to,
  store_baseline, store_busy, store_plan, store_week, stored_plan, text, your_plan, your_week,
}
import ../rules/clock { at }
import ../rules/plan { CountTime, Plan, count_times }

with test_tabs

fn search(tab: BrowserTab) {
  tab.click("Find the best rotas")
  wait(1s)
}

fn leave_free(tab: BrowserTab, free: [CountTime]) {
  store_busy(tab, count_times.filter(time => not free.has(time)))
}

// A search is quick with so few free times, and still finds the usual week's best rotas.
fn open_with_few_times() -> BrowserTab {
  tab = open_tab("/")
  leave_free(tab, [at(8, 0), at(8, 30), at(11, 30), at(15, 0), at(17, 0), at(18, 30), at(19, 30)])
  tab
}

const usual_rows: List<Text> = [
  "1 count: 08:00 | 20 | 68 worse | 114 | 262",
  "2 counts: 08:30, 18:30 | 11 | 0 | 67 | 111",
  "3 counts: 08:30, 17:00, 19:30 | 0 | 0 | 54 | 54",
  "4 counts: 08:00, 11:30, 17:00, 19:30 | 0 | 0 | 22 | 22",
]

fn no_better(counts: Int, misled: Int) -> Text {
  "{counts} counts: No rota, as it’s no better than fewer counts ({misled} misled in the week)."
}

fn too_few(counts: Int) -> Text {
  "{counts.with_noun("count", "counts")}: No rota, as there are too few free times."
}

test "a first search gives four rotas, and one with FULL at 210 gives three others" {
  set_time_limit(120s)
  tab = open_tab("/")
  search(tab)
  expect rota_rows(tab) == usual_rows
  tab.type("Sign says FULL at", "210")
  expect rota_rows(tab).is_empty()
  search(tab)
  expect rota_rows(tab) == [
    "1 count: 10:30 | 30 | 62 worse | 104 | 286",
    "2 counts: 10:30, 17:00 | 30 | 0 | 47 | 167",
    "3 counts: 10:30, 17:00, 19:30 | 28 | 0 | 47 | 159",
    no_better(4, 159),
  ]
}

test "the search goes by her week, and marks a worse day that has no part in it" {
  set_time_limit(120s)
  tab = open_tab("/")
  for field in ["Tuesdays", "Saturdays"] { enter(tab, field, "0") }
  search(tab)
  expect rota_rows(tab) == [
    "1 count: 17:00 | 132 worse | 0 | 155 | 0",
    no_better(2, 0),
    no_better(3, 0),
    no_better(4, 0),
  ]
}

test "the search goes by the busy times, and a row without a rota says why" {
  set_time_limit(120s)
  tab = open_tab("/")
  store_busy(tab, rush_hours)
  search(tab)
  expect rota_rows(tab)[3] == "4 counts: 10:00, 15:30, 19:00, 19:30 | 0 | 0 | 54 | 54"
  leave_free(tab, [at(8, 30), at(21, 30)])
  search(tab)
  expect rota_rows(tab)
    == ["1 count: 08:30 | 29 | 70 worse | 120 | 306", no_better(2, 306), too_few(3), too_few(4)]
  tab.click("Busy at 08:30")
  search(tab)
  expect rota_rows(tab) == [
    "1 count: No rota, as it’s no better than no count at all (881 misled in the week).",
    too_few(2),
    too_few(3),
    too_few(4),
  ]
  tab.click("Busy at 21:30")
  search(tab)
  expect rota_rows(tab) == [1, 2, 3, 4].map(too_few)
}

type Term = sign | timers | week | busy

fn Term.change(self, tab: BrowserTab, is_back: Bool = false) {
  match self {
    :sign => tab.type("Sign says FULL at", if is_back { "200" } else { "201" })
    :timers => tab.press_in("Barrier timers", "space")
    :week => enter(tab, "Fridays", if is_back { "1" } else { "2" })
    :busy => tab.press_in("Busy at 15:00", "space")
  }
}

test "a change of terms in any tab ends the search and clears the rows, even if it's undone" {
  set_time_limit(120s)
  tab = open_with_few_times()
  changer = if each(true, false) { tab } else { open_tab("/") }
  term = each(Term.all)
  for has_finished in [false, true] {
    tab.click("Find the best rotas")
    if has_finished { wait(1s) }
    expect (text(tab, "#search-status") == "Searching…") == not has_finished
    term.change(changer)
    expect rota_rows(tab).is_empty() and text(tab, "#search-status").starts_with("Tries every rota")
    term.change(changer, is_back: true)
    wait(1s)
    expect rota_rows(tab).is_empty() and text(tab, "#search-status").starts_with("Tries every rota")
  }
}

test "she can play, scrub and edit during a search, and no other change clears its rows" {
  set_time_limit(120s)
  tab = open_with_few_times()
  tab.click("Find the best rotas")
  tab.click("Market Saturday")
  scrub_to(tab, at(7, 40))
  tab.click("Add at 08:00")
  tab.click("Play")
  expect text(tab, "#search-status") == "Searching…"
  wait(200ms)
  tab.click("Pause")
  enter(tab, "Fridays", "7")
  open_tab("/").click("Remove the 15:00 count")
  expect rota_rows(tab) == usual_rows
  tab.click("Make your plan the baseline")
  tab.click("Replace it")
  expect rota_rows(tab)[0] == "1 count: 08:00 | 20 | 68 | 114 | 262"
}

test "a search uses terms that another tab has changed unnoticed" {
  tab = open_with_few_times()
  store_week(tab, one_day_each, is_heard: false)
  search(tab)
  expect rota_rows(tab)[1] == "2 counts: 11:30, 18:30 | 30 | 0 | 32 | 62"
}

fn in_use(tab: BrowserTab) -> List<Bool> { tab.texts(css(".use")).map(cell => cell == "In use") }

test "using a rota changes her counts, and nothing else" {
  set_time_limit(120s)
  tab = open_tab("/")
  tab.click("Market Saturday")
  scrub_to(tab, at(12, 0))
  search(tab)
  tab.press_in("Use this rota of 2", "enter")
  expect text(tab, "[role=tab][aria-selected=true], #clock") == "Market Saturday | 12:00"
  plans = "FULL at 200, hand count at 15:00 | FULL at 200, hand counts at 08:30, 18:30"
  expect both_plans(tab) == plans
  expect comparison_line(tab, 2).starts_with("Drivers misled in all | 186 | 67 |")
  expect baseline_week(tab).ends_with(" 750") and your_week(tab).ends_with(" 111")
  expect rota_rows(tab) == usual_rows and in_use(tab) == [false, true, false, false]
  expect tab.is_focused(css(".use", text: "In use"))
  tab.reload()
  expect both_plans(tab) == plans
}

test "each rota gives the figures that its row showed" {
  set_time_limit(120s)
  tab = open_with_few_times()
  tab.type("Sign says FULL at", each("170", "200"))
  enter(tab, "Saturdays", "2")
  search(tab)
  expect in_use(tab).size == 4
  for i, row in rota_rows(tab) {
    tab.press_in("Use this rota of {i + 1}", "enter")
    expect row.ends_with(" | " + your_week(tab).replace(" than the baseline", ""))
    expect in_use(tab) == List.filled_by(4, other => other == i)
  }
}

test "rotas that are found with timers say so, keep them on, and give their rows' figures" {
  set_time_limit(120s)
  tab = open_with_few_times()
  store_plan(tab, Plan(200, [at(15, 0)], has_timers: true))
  search(tab)
  expect text(tab, "#search-status")
    == "Drivers misled under the best rotas, with FULL at 200, barrier timers."
  expect rota_rows(tab) == [
    "1 count: 19:30 | 0 | 8 | 80 | 88",
    "2 counts: 15:00, 19:30 | 0 | 0 | 50 | 50",
    "3 counts: 11:30, 15:00, 19:30 | 0 | 0 | 22 | 22",
    no_better(4, 22),
  ]
  for i in 0..3 {
    tab.press_in("Use this rota of {i + 1}", "enter")
    expect rota_rows(tab)[i].ends_with(" | " + your_week(tab)) and in_use(tab)[i]
    expect your_plan(tab).ends_with(", barrier timers")
  }
}

test "a row is in use whenever her counts match it, in any order" {
  tab = open_with_few_times()
  search(tab)
  store_plan(tab, Plan(200, [at(18, 30), at(8, 30)]))
  expect in_use(tab) == [false, true, false, false]
  tab.click("Remove the 18:30 count")
  expect in_use(tab) == [false, false, false, false]
}

test "a rota isn't used if another tab has changed its terms unnoticed" {
  set_time_limit(120s)
  tab = open_with_few_times()
  search(tab)
  match each(0..5) {
    0 => store_plan(tab, Plan(190, [at(7, 0)]), is_heard: false)
    1 => store_plan(tab, Plan(200, [at(15, 0)], has_timers: true), is_heard: false)
    2 => store_week(tab, one_day_each, is_heard: false)
    3 => store_busy(tab, [at(21, 30)], is_heard: false)
    else => store_busy(tab, [], is_heard: false)
  }

  before = stored_plan(tab)
  tab.click("Use this rota of 2")
  wait(1s)
  expect stored_plan(tab) == before and rota_rows(tab).is_empty()
  expect text(tab, "#search-status").starts_with("Your plan was left alone, because another tab")
}

test "a rota replaces counts that another tab has changed unnoticed" {
  tab = open_with_few_times()
  search(tab)
  store_plan(tab, Plan(200, [at(6, 30), at(7, 0), at(7, 30), at(8, 0)]), is_heard: false)
  tab.click("Use this rota of 2")
  expect stored_plan(tab) == Plan(200, [at(8, 30), at(18, 30)])
}

test "a rota can be found and used while storage is too full to save its terms" {
  tab = open_with_few_times()
  tab.set_storage_full(true)
  tab.type("Sign says FULL at", "199")
  enter(tab, "Tuesdays", "1")
  search(tab)
  tab.click("Use this rota of 1")
  expect in_use(tab)[0] and tab.value("Tuesdays") == "1" and tab.value("Sign says FULL at") == "199"
}

test "every figure is in view under its day, from a phone's width up, even if all are worse" {
  set_time_limit(120s)
  tab = open_with_few_times()
  store_baseline(tab, Plan(200, [at(8, 0), at(11, 30), at(17, 0), at(19, 30)]))
  tab.type("Sign says FULL at", "170")
  search(tab)
  for width in [375, 390, 699, 700, 860, 1080, 1366] {
    tab.resize(width, 900)
    for box in ["html", "#week", "#week-totals", "#rotas"] {
      expect not tab.overflows_horizontally(css(box))
    }

    for column in 2..=5 {
      heading = tab.bounding_box(css("#rotas th:nth-child({column})"))
      cells = tab.bounding_boxes(css("#rotas td:nth-child({column})"))
      expect cells.size == 4 and cells.all(cell => (cell.x - heading.x).abs() < 1.0)
    }

    times = tab.bounding_box(css("#rotas tr:last-child td:first-child > span"))
    expect not times.overlaps(tab.bounding_box("Use this rota of 4"))
  }

  tab.resize(390, 900)
  tab.double_click("Use this rota of 4")
  expect in_use(tab) == [false, false, false, true]
}
