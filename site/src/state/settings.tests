// Every control has to make its one change to the newest saved plan, even in a tab that hasn't
// heard of that plan.
import json
import random { Rng }
import test_tabs { BrowserTab, css, open_blank_tab, open_tab }
import ../helpers {
  baseline_week, both_plans, damage, enter, one_day_each, own_plan, store_baseline, store_busy,
  store_own_plan, store_plan, store_week, stored_plan, text, your_plan, your_week,
}
import ../rules/clock { at }
import ../rules/plan { count_times }

with test_tabs

type Control =
  | sign_slider
  | add_button
  | gain_bar
  | suggestion
  | remove
  | menu
  | pin_key
  | pin_drag
  | pin_enter
  | move_bar
  | timer_switch

// Uses a control of a page that shows current practice, and does to `expected` what was meant.
fn Control.use(self, tab: BrowserTab, edit expected: Plan) {
  match self {
    :sign_slider => {
      tab.type("Sign says FULL at", "177")
      expected.close_at(177)
    }
    :add_button => {
      tab.click("Add at 13:30")
      expected.add_count(450, all_free)
    }
    :gain_bar => {
      tab.click("Add a count at 07:00: 21 fewer drivers misled")
      expected.add_count(60, all_free)
    }
    :suggestion => {
      tab.click("Add this count")
      expected.add_count(150, all_free)
    }
    :remove => {
      tab.click("Remove the 15:00 count")
      expected.remove_count(540)
    }
    :menu => {
      tab.type("Time of hand count 1", "10:00")
      expected.move_count(540, 240, all_free)
    }
    :pin_key => {
      tab.press_in("Hand count 1", "right")
      expected.move_count(540, 570, all_free)
    }
    :pin_drag => {
      tab.drag("Hand count 1", css("#pins"))
      expected.move_count(540, 480, all_free)
    }
    :pin_enter => {
      tab.press_in("Hand count 1", "enter")
      expected.move_count(540, 120, all_free)
    }
    :move_bar => {
      tab.focus("Hand count 1")
      tab.click(css("[aria-label^='Move the 15:00 count to 07:00']"))
      expected.move_count(540, 60, all_free)
    }
    :timer_switch => {
      tab.click("Barrier timers")
      expected.set_timers(true)
    }
  }
}

// Most of these still have the 15:00 count.
fn random_plan(edit rng: Rng) -> Plan {
  var counts = List<CountTime>()
  if rng.below(4) > 0 { counts.push(540) }
  for _ in 0..rng.below(4) { counts.push(count_times[rng.below(count_times.size)]) }
  rng.shuffle(edit counts)
  Plan(160 + rng.below(81), counts, has_timers: rng.below(2) == 0)
}

test "each control changes the newest saved plan, and shows the result" {
  set_time_limit(120s)
  control = each(Control.all)
  var rng = random.new(Int(control))
  tab = open_tab("/")
  for _ in 0..6 {
    var expected = random_plan(edit rng)
    store_plan(tab, current_practice)
    store_plan(tab, expected, is_heard: false)
    control.use(tab, edit expected)
    expect stored_plan(tab) == expected
    expect your_plan(tab) == expected.summary()
  }
}

test "no control puts a count at a time that another tab has marked busy unnoticed" {
  set_time_limit(120s)
  control = each(Control.all.filter(it => it is not :sign_slider | :remove | :timer_switch))
  tab = open_tab("/")
  store_busy(tab, count_times, is_heard: false)
  var meant = current_practice
  control.use(tab, edit meant)
  expect meant != current_practice
  expect your_plan(tab) == current_practice.summary()
  expect tab.value("Time of hand count 1") == "540" and tab.count(css("#pins .busy")) == 31
}

test "a busy time that storage is too full to save still holds" {
  tab = open_tab("/")
  tab.set_storage_full(true)
  tab.click("Busy at 13:00")
  for time in ["13:30", "14:00"] { tab.click("Add at {time}") }
  expect tab.is_checked("Busy at 13:00")
}

test "changes add up while storage is full, and are saved once there's room" {
  tab = open_tab("/")
  tab.set_storage_full(true)
  for time in ["13:30", "13:00"] { tab.click("Add at {time}") }
  tab.set_storage_full(false)
  tab.click("Remove the 15:00 count")
  tab.reload()
  expect your_plan(tab) == "FULL at 200, hand counts at 13:00, 13:30"
}

// The other tests write and read settings with the page's own types, so this one holds their text.
test "the four settings open from the text that has been saved so far, and are saved alike" {
  tab = open_blank_tab()
  tab.store(:local, "plan", `{"closes_at":190,"counts":[540,120],"has_timers":true}`)
  tab.store(:local, "baseline", `{"closes_at":180,"counts":[],"has_timers":false}`)
  tab.store(:local, "week", `{"tuesdays":1,"fridays":2,"saturdays":3}`)
  tab.store(:local, "busy", `{"times":[180]}`)
  tab.visit("/")
  expect both_plans(tab) == "FULL at 180, no hand counts | {own_plan}"
  expect your_week(tab) == "50 | 33 | 76 | 344" and tab.is_checked("Busy at 09:00")

  tab.click("Barrier timers")
  enter(tab, "Tuesdays", "2")
  tab.click("Busy at 10:00")
  expect tab.stored(:local, "plan") == `{"closes_at":190,"counts":[540,120],"has_timers":false}`
  expect tab.stored(:local, "week") == `{"tuesdays":2,"fridays":2,"saturdays":3}`
  expect tab.stored(:local, "busy") == `{"times":[180,240]}`
}

const count_at_eight = json.encode(Plan(200, [at(8, 0)]))

fn open_with(plan: Str, baseline: Str) -> BrowserTab {
  tab = open_blank_tab()
  tab.store(:local, "plan", plan)
  tab.store(:local, "baseline", baseline)
  tab.visit("/")
  tab
}

fn notice_of(which: Str) -> Text {
  "Your saved {which} couldn’t be read, so current practice is shown instead."
}

test "a first visit has no notice" { expect text(open_tab("/"), "#unreadable") == "" }

test "a damaged plan has a notice of its own, until the plan is saved again" {
  damaged = each(
    "",
    "null",
    `{"closes_at":2`,
    `{"closes_at":200,"counts":[60,60]}`,
    `{"closes_at":200,"counts":[60],"has_timers":"yes"}`,
  )
  tab = open_with(damaged, count_at_eight)
  expect both_plans(tab) == "FULL at 200, hand count at 08:00 | FULL at 200, hand count at 15:00"
  expect text(tab, "#unreadable") == notice_of("plan")
  tab.reload()
  expect text(tab, "#unreadable") == notice_of("plan")
  tab.click("Add at 13:30")
  expect text(tab, "#unreadable") == ""
  tab.reload()
  expect text(tab, "#unreadable") == ""
}

test "saving one of two damaged plans leaves the other's notice" {
  tab = open_with("?", "?")
  expect text(tab, "#unreadable") == notice_of("plan and baseline")
  if each(true, false) {
    tab.click("Add at 13:30")
    expect text(tab, "#unreadable") == notice_of("baseline")
  } else {
    tab.click("Make your plan the baseline")
    tab.click("Replace it")
    expect text(tab, "#unreadable") == notice_of("plan")
  }
}

test "Start over saves current practice in place of whatever was damaged" {
  tab = open_with("?", "?")
  tab.click("Start over")
  tab.click("Reset all")
  expect text(tab, "#unreadable") == ""
  tab.reload()
  expect text(tab, "#unreadable") == "" and tab.is_disabled("Start over")
}

test "the notice stays if storage is too full to save the plan" {
  tab = open_with("?", count_at_eight)
  tab.set_storage_full(true)
  tab.click("Add at 13:30")
  expect text(tab, "#unreadable")
    == "Your saved plan couldn’t be read, so your unsaved one is shown instead."
  tab.set_storage_full(false)
  tab.click("Add at 13:00")
  expect text(tab, "#unreadable") == ""
}

test "a damaged week has a notice, until the week is saved again" {
  damaged = each(
    "?",
    `{"tuesdays":0,"fridays":0,"saturdays":0}`,
    `{"tuesdays":4,"fridays":4,"saturdays":0}`,
    `{"tuesdays":-1,"fridays":4,"saturdays":0}`,
  )
  tab = open_with(count_at_eight, count_at_eight)
  expect text(tab, "#unreadable") == ""
  tab.store(:local, "week", damaged)
  tab.reload()
  expect text(tab, "#unreadable")
    == "Your saved week couldn’t be read, so 4 Tuesdays, 1 Friday and 1 Saturday are shown instead."
  expect your_week(tab) == "20 | 68 | 114 | 262"
  enter(tab, "Tuesdays", "3")
  expect text(tab, "#unreadable") == ""
}

test "Start over resets a week that's changed or damaged, and says that it will" {
  tab = open_tab("/")
  if each(true, false) { damage(tab, "week") } else { store_week(tab, one_day_each) }
  tab.click("Start over")
  expect text(tab, "dialog").contains("Your week goes back to 4 Tuesdays, 1 Friday and 1 Saturday")
  tab.click("Reset all")
  tab.reload()
  expect your_week(tab) == "126 | 60 | 186 | 750"
  expect text(tab, "#unreadable") == "" and tab.is_disabled("Start over")
}

test "the notice says what an open tab kept, when its week and busy times are damaged" {
  tab = open_tab("/")
  enter(tab, "Tuesdays", "2")
  tab.click("Busy at 09:00")
  for key in ["week", "busy"] { damage(tab, key) }
  expect tab.value("Tuesdays") == "2" and tab.is_checked("Busy at 09:00")
  expect text(tab, "#unreadable")
    == "Your saved week couldn’t be read, so 2 Tuesdays, 1 Friday and 1 Saturday are shown instead. "
      + "Your saved busy times couldn’t be read, so the last good ones are shown instead."
}

test "an open tab keeps its plan and baseline when they're damaged, and says so" {
  tab = open_tab("/")
  store_own_plan(tab)
  store_baseline(tab, Plan(180, []))
  for key in ["plan", "baseline"] { damage(tab, key) }
  expect baseline_week(tab).ends_with(" 1279") and your_week(tab).ends_with(" 309")
  expect text(tab, "#unreadable")
    == "Your saved plan and baseline couldn’t be read, so the last good ones are shown instead."

  later = open_tab("/")
  expect baseline_week(later).ends_with(" 750") and your_week(later).ends_with(" 750")
  expect text(later, "#unreadable") == notice_of("plan and baseline")

  tab.click("Barrier timers")
  expect stored_plan(tab) == Plan(190, [at(8, 0), at(15, 0)])
  expect your_week(tab).ends_with(" 361")
  expect text(tab, "#unreadable")
    == "Your saved baseline couldn’t be read, so the last good one is shown instead."
}
