// A notice of something unreadable says what's really shown.
import test_tabs { BrowserTab, open_blank_tab, open_tab }
import ./helpers {
  baseline_plan, baseline_week, damage, enter, store_baseline, store_busy, store_own_plan,
  store_plan, text, your_plan, your_week,
}
import ./rules/clock { at }
import ./rules/plan { Plan }

with test_tabs

// The tab shows a default, her own saved value, or a change of hers that storage had no room for.
type History = undamaged | damaged_before_opening | default_damaged | own_damaged | change_unsaved

table Part | default_words: Str {
  plan     | "current practice is shown"
  baseline | "current practice is shown"
  busy     | "every time is shown as free"
}

fn Part.store_own(self, tab: BrowserTab) {
  match self {
    :plan => store_plan(tab, Plan(190, [at(15, 0)]))
    :baseline => store_baseline(tab, Plan(180, [at(15, 0)]))
    :busy => store_busy(tab, [at(7, 0)])
  }
}

fn Part.shown(self, tab: BrowserTab) -> Text {
  match self {
    :plan => your_plan(tab)
    :baseline => baseline_plan(tab)
    :busy => text(tab, ".times label:has(:checked)")
  }
}

fn Part.change(self, tab: BrowserTab) {
  match self {
    :plan => tab.click("Barrier timers")
    :baseline => {
      tab.click("Make your plan the baseline")
      tab.click("Replace it")
    }
    :busy => tab.click("Busy at 09:00")
  }
}

fn sentence_about(tab: BrowserTab, part: Part) -> Text {
  text(tab, "#unreadable").split('.').list().first_where(it => it.contains(part.name)) else ""
}

test "each part's notice says what's shown for it, whatever has happened to it and the others" {
  set_time_limit(120s)
  (first, second) = (each(History.all), each(History.all))
  histories = [first, second, History.all[(Int(first) + Int(second)) % History.all.size]]
  tab = open_blank_tab()
  for part in Part.all {
    if histories[Int(part)] == :damaged_before_opening { damage(tab, part.name) }
  }

  tab.visit("/")
  defaults = Part.all.map(part => part.shown(tab))
  for part in Part.all {
    if histories[Int(part)] is :own_damaged | :change_unsaved { part.store_own(tab) }
  }

  last_good = Part.all.map(part => part.shown(tab))
  for part in Part.all {
    if histories[Int(part)] != :undamaged { damage(tab, part.name) }
  }

  tab.set_storage_full(true)
  for part in Part.all {
    if histories[Int(part)] == :change_unsaved { part.change(tab) }
  }

  for i, part in Part.all {
    (shown, said) = (part.shown(tab), sentence_about(tab, part))
    expect (shown == last_good[i]) or histories[i] == :change_unsaved
    if histories[i] == :undamaged {
      expect said == ""
    } else {
      expect said.contains(part.default_words) == (shown == defaults[i])
      expect said.contains("last good") == (shown != defaults[i] and shown == last_good[i])
      expect said.contains("unsaved") == (shown != defaults[i] and shown != last_good[i])
    }
  }
}

const all_keys: List<Text> = ["plan", "baseline", "week", "busy"]

fn notice(tab: BrowserTab) -> Text { text(tab, "#unreadable") }

test "a page that opens with all four settings damaged names them all, until Start over" {
  tab = open_blank_tab()
  for key in all_keys { damage(tab, key) }
  tab.visit("/")
  plans_and_week =
    "Your saved plan and baseline couldn’t be read, so current practice is shown instead. "
      + "Your saved week couldn’t be read, so 4 Tuesdays, 1 Friday and 1 Saturday are shown instead."
  expect notice(tab)
    == "{plans_and_week} "
      + "Your saved busy times couldn’t be read, so every time is shown as free instead."
  tab.click("Busy at 09:00")
  expect notice(tab) == plans_and_week
  tab.click("Start over")
  tab.click("Reset all")
  tab.reload()
  expect notice(tab) == ""
}

test "an edit that brings back a starting value saves it, and takes away its own sentence" {
  tab = open_tab("/")
  tab.click("Barrier timers")
  enter(tab, "Tuesdays", "3")
  tab.click("Busy at 09:00")
  for key in all_keys { damage(tab, key) }
  expect baseline_week(tab).ends_with(" 624") and your_week(tab).ends_with(" 169")
  plan = "Your saved plan couldn’t be read, so the last good one is shown instead."
  baseline = "Your saved baseline couldn’t be read, so current practice is shown instead."
  week =
    "Your saved week couldn’t be read, so 3 Tuesdays, 1 Friday and 1 Saturday are shown instead."
  busy = "Your saved busy times couldn’t be read, so the last good ones are shown instead."
  expect notice(tab) == "{plan} {baseline} {week} {busy}"
  tab.click("Barrier timers")
  expect notice(tab) == "{baseline} {week} {busy}"
  tab.click("Busy at 09:00")
  expect notice(tab) == "{baseline} {week}"
  enter(tab, "Tuesdays", "4")
  expect notice(tab) == baseline
  tab.reload()
  expect baseline_week(tab).ends_with(" 750") and your_week(tab).ends_with(" 750")
  expect notice(tab) == baseline
}

test "the last good plan can be made the baseline, which doesn't save it as her plan" {
  tab = open_tab("/")
  store_own_plan(tab)
  damage(tab, "plan")
  tab.click("Make your plan the baseline")
  tab.click("Replace it")
  expect baseline_week(tab).ends_with(" 309") and your_week(tab).ends_with(" 309")
  expect notice(tab) == "Your saved plan couldn’t be read, so the last good one is shown instead."
  tab.reload()
  expect baseline_week(tab).ends_with(" 309")
  expect your_week(tab).ends_with(" 750 worse than the baseline")
  expect notice(tab) == "Your saved plan couldn’t be read, so current practice is shown instead."
}

test "a click on a pin leaves a damaged plan alone, but entering the week that's shown saves it" {
  tab = open_tab("/")
  for key in ["plan", "week"] { damage(tab, key) }
  tab.click("Hand count 1")
  enter(tab, "Tuesdays", "04")
  tab.reload()
  expect notice(tab) == "Your saved plan couldn’t be read, so current practice is shown instead."
}
