// A saved setting that can't be read gives way to a stand-in, and a notice says what's really shown
// until that setting is saved again.
import test_tabs { BrowserTab, css, open_blank_tab, open_tab }
import ./helpers {
  baseline_plan, baseline_week, both_plans, damage, enter, store_baseline, store_busy,
  store_own_plan, store_plan, stored_plan, text, your_plan, your_week,
}
import ./rules/clock { at }
import ./rules/plan { Plan }

with test_tabs

const all_keys: List<Text> = ["plan", "baseline", "week", "busy"]

fn notice(tab: BrowserTab) -> Text { text(tab, "#unreadable") }

fn notice_of(which: Str) -> Text {
  "Your saved {which} couldn’t be read, so current practice is shown instead."
}

// Her plan and the baseline are each saved with a count at 08:00, unless they're damaged.
fn open_with_damaged(keys: [Text]) -> BrowserTab {
  tab = open_blank_tab()
  store_plan(tab, Plan(200, [at(8, 0)]))
  store_baseline(tab, Plan(200, [at(8, 0)]))
  for key in keys { damage(tab, key) }
  tab.visit("/")
  tab
}

test "a first visit has no notice" { expect notice(open_tab("/")) == "" }

test "a damaged plan has a notice of its own, until the plan is saved again" {
  damaged = each(
    "",
    "null",
    `{"closes_at":2`,
    `{"closes_at":200,"counts":[60,60]}`,
    `{"closes_at":200,"counts":[60],"has_timers":"yes"}`,
  )
  tab = open_blank_tab()
  tab.store(:local, "plan", damaged)
  store_baseline(tab, Plan(200, [at(8, 0)]))
  tab.visit("/")
  expect both_plans(tab) == "FULL at 200, hand count at 08:00 | FULL at 200, hand count at 15:00"
  expect notice(tab) == notice_of("plan")
  tab.reload()
  expect notice(tab) == notice_of("plan")
  tab.click("Add at 13:30")
  expect notice(tab) == ""
  tab.reload()
  expect notice(tab) == ""
}

test "a saved plan that breaks the rules gives way to current practice" {
  tab = open_tab("/")
  for counts in ["[60,60]", "[61]", "[9000]", "[30,60,90,120,150]"] {
    tab.store(:local, "plan", `{"closes_at":200,"counts":` + counts + "}")
    tab.reload()
    expect your_plan(tab) == "FULL at 200, hand count at 15:00"
  }

  store_plan(tab, Plan(200, [at(7, 0)]))
  expect your_plan(tab) == "FULL at 200, hand count at 07:00"
}

test "a damaged week has a notice, until the week is saved again" {
  damaged = each(
    "?",
    `{"tuesdays":0,"fridays":0,"saturdays":0}`,
    `{"tuesdays":4,"fridays":4,"saturdays":0}`,
    `{"tuesdays":-1,"fridays":4,"saturdays":0}`,
  )
  tab = open_with_damaged([])
  expect notice(tab) == ""
  tab.store(:local, "week", damaged)
  tab.reload()
  expect notice(tab)
    == "Your saved week couldn’t be read, so 4 Tuesdays, 1 Friday and 1 Saturday are shown instead."
  expect your_week(tab) == "20 | 68 | 114 | 262"
  enter(tab, "Tuesdays", "3")
  expect notice(tab) == ""
}

test "damaged busy times have a notice, until they're saved again" {
  tab = open_tab("/")
  tab.store(:local, "busy", each("", `{}`, `{"times":[61]}`, `{"times":[60,960]}`))
  tab.reload()
  tab.click("Add at 13:30")
  expect notice(tab)
    == "Your saved busy times couldn’t be read, so every time is shown as free instead."
  tab.click("Busy at 09:00")
  expect notice(tab) == "" and tab.count(css("#pins .busy")) == 1
}

test "saving one of two damaged plans leaves the other's notice" {
  tab = open_with_damaged(["plan", "baseline"])
  expect notice(tab) == notice_of("plan and baseline")
  if each(true, false) {
    tab.click("Add at 13:30")
    expect notice(tab) == notice_of("baseline")
  } else {
    tab.click("Make your plan the baseline")
    tab.click("Replace it")
    expect notice(tab) == notice_of("plan")
  }
}

test "the notice stays if storage is too full to save the plan" {
  tab = open_with_damaged(["plan"])
  tab.set_storage_full(true)
  tab.click("Add at 13:30")
  expect notice(tab) == "Your saved plan couldn’t be read, so your unsaved one is shown instead."
  tab.set_storage_full(false)
  tab.click("Add at 13:00")
  expect notice(tab) == ""
}

test "Start over saves current practice in place of whatever was damaged" {
  tab = open_with_damaged(["plan", "baseline"])
  tab.click("Start over")
  tab.click("Reset all")
  expect notice(tab) == ""
  tab.reload()
  expect notice(tab) == "" and tab.is_disabled("Start over")
}

test "Start over saves the usual week or free times, when that's all that is damaged" {
  tab = open_tab("/")
  damage(tab, each("week", "busy"))
  tab.click("Start over")
  tab.click("Reset all")
  tab.reload()
  expect your_plan(tab) == "FULL at 200, hand count at 15:00"
  expect your_week(tab) == "126 | 60 | 186 | 750" and tab.is_disabled("Start over")
  expect tab.count(css("#pins .busy, #busy-warning, #unreadable")) == 0
}

test "the notice says what an open tab kept, when its week and busy times are damaged" {
  tab = open_tab("/")
  enter(tab, "Tuesdays", "2")
  tab.click("Busy at 09:00")
  for key in ["week", "busy"] { damage(tab, key) }
  expect tab.value("Tuesdays") == "2" and tab.is_checked("Busy at 09:00")
  expect notice(tab)
    == "Your saved week couldn’t be read, so 2 Tuesdays, 1 Friday and 1 Saturday are shown instead. "
      + "Your saved busy times couldn’t be read, so the last good ones are shown instead."
}

test "an open tab keeps its plan and baseline when they're damaged, and says so" {
  tab = open_tab("/")
  store_own_plan(tab)
  store_baseline(tab, Plan(180, []))
  for key in ["plan", "baseline"] { damage(tab, key) }
  expect baseline_week(tab).ends_with(" 1279") and your_week(tab).ends_with(" 309")
  expect notice(tab)
    == "Your saved plan and baseline couldn’t be read, so the last good ones are shown instead."

  later = open_tab("/")
  expect baseline_week(later).ends_with(" 750") and your_week(later).ends_with(" 750")
  expect notice(later) == notice_of("plan and baseline")

  tab.click("Barrier timers")
  expect stored_plan(tab) == Plan(190, [at(8, 0), at(15, 0)])
  expect your_week(tab).ends_with(" 361")
  expect notice(tab)
    == "Your saved baseline couldn’t be read, so the last good one is shown instead."
}

test "a page that opens with all four settings damaged names them all, until Start over" {
  tab = open_with_damaged(all_keys)
  plans_and_week =
    "Your saved plan and baseline couldn’t be read, so current practice is shown instead. "
      + "Your saved week couldn’t be read, so 4 Tuesdays, 1 Friday and 1 Saturday are shown instead."
  expect notice(tab)
    == "{plans_and_week} "
      + "Your saved busy times couldn’t be read, so every time is shown as free instead."
  tab.click("Busy at 09:00")
  expect notice(tab) == plans_and_week
  tab.click("Start over")
  tab.click("Reset all")
  tab.reload()
  expect notice(tab) == ""
}

test "an edit that brings back a starting value saves it, and takes away its own sentence" {
  tab = open_tab("/")
  tab.click("Barrier timers")
  enter(tab, "Tuesdays", "3")
  tab.click("Busy at 09:00")
  for key in all_keys { damage(tab, key) }
  expect baseline_week(tab).ends_with(" 624") and your_week(tab).ends_with(" 169")
  plan = "Your saved plan couldn’t be read, so the last good one is shown instead."
  baseline = notice_of("baseline")
  week =
    "Your saved week couldn’t be read, so 3 Tuesdays, 1 Friday and 1 Saturday are shown instead."
  busy = "Your saved busy times couldn’t be read, so the last good ones are shown instead."
  expect notice(tab) == "{plan} {baseline} {week} {busy}"
  tab.click("Barrier timers")
  expect notice(tab) == "{baseline} {week} {busy}"
  tab.click("Busy at 09:00")
  expect notice(tab) == "{baseline} {week}"
  enter(tab, "Tuesdays", "4")
  expect notice(tab) == baseline
  tab.reload()
  expect baseline_week(tab).ends_with(" 750") and your_week(tab).ends_with(" 750")
  expect notice(tab) == baseline
}

test "the last good plan can be made the baseline, which doesn't save it as her plan" {
  tab = open_tab("/")
  store_own_plan(tab)
  damage(tab, "plan")
  tab.click("Make your plan the baseline")
  tab.click("Replace it")
  expect baseline_week(tab).ends_with(" 309") and your_week(tab).ends_with(" 309")
  expect notice(tab) == "Your saved plan couldn’t be read, so the last good one is shown instead."
  tab.reload()
  expect baseline_week(tab).ends_with(" 309")
  expect your_week(tab).ends_with(" 750 worse than the baseline")
  expect notice(tab) == notice_of("plan")
}

test "a click on a pin leaves a damaged plan alone, but entering the week that's shown saves it" {
  tab = open_tab("/")
  for key in ["plan", "week"] { damage(tab, key) }
  tab.click("Hand count 1")
  enter(tab, "Tuesdays", "04")
  tab.reload()
  expect notice(tab) == notice_of("plan")
}

// The tab shows a default, her own saved value, or a change of hers that storage had no room for.
type History = undamaged | damaged_before_opening | default_damaged | own_damaged | change_unsaved

table Part | default_words: Str {
  plan     | "current practice is shown"
  baseline | "current practice is shown"
  busy     | "every time is shown as free"
}

fn Part.store_own(self, tab: BrowserTab) {
  match self {
    :plan => store_plan(tab, Plan(190, [at(15, 0)]))
    :baseline => store_baseline(tab, Plan(180, [at(15, 0)]))
    :busy => store_busy(tab, [at(7, 0)])
  }
}

fn Part.shown(self, tab: BrowserTab) -> Text {
  match self {
    :plan => your_plan(tab)
    :baseline => baseline_plan(tab)
    :busy => text(tab, ".times label:has(:checked)")
  }
}

fn Part.change(self, tab: BrowserTab) {
  match self {
    :plan => tab.click("Barrier timers")
    :baseline => {
      tab.click("Make your plan the baseline")
      tab.click("Replace it")
    }
    :busy => tab.click("Busy at 09:00")
  }
}

fn sentence_about(tab: BrowserTab, part: Part) -> Text {
  notice(tab).split('.').list().first_where(it => it.contains(part.name)) else ""
}

test "each part's notice says what's shown for it, whatever has happened to it and the others" {
  set_time_limit(120s)
  (first, second) = (each(History.all), each(History.all))
  histories = [first, second, History.all[(Int(first) + Int(second)) % History.all.size]]
  tab = open_blank_tab()
  for part in Part.all {
    if histories[Int(part)] == :damaged_before_opening { damage(tab, part.name) }
  }

  tab.visit("/")
  defaults = Part.all.map(part => part.shown(tab))
  for part in Part.all {
    if histories[Int(part)] is :own_damaged | :change_unsaved { part.store_own(tab) }
  }

  last_good = Part.all.map(part => part.shown(tab))
  for part in Part.all {
    if histories[Int(part)] != :undamaged { damage(tab, part.name) }
  }

  tab.set_storage_full(true)
  for part in Part.all {
    if histories[Int(part)] == :change_unsaved { part.change(tab) }
  }

  for i, part in Part.all {
    (shown, said) = (part.shown(tab), sentence_about(tab, part))
    expect (shown == last_good[i]) or histories[i] == :change_unsaved
    if histories[i] == :undamaged {
      expect said == ""
    } else {
      expect said.contains(part.default_words) == (shown == defaults[i])
      expect said.contains("last good") == (shown != defaults[i] and shown == last_good[i])
      expect said.contains("unsaved") == (shown != defaults[i] and shown != last_good[i])
    }
  }
}
