// The settings are saved, and shared between tabs. Every control has to make its one change to the
// newest saved plan, even in a tab that hasn't heard of that plan, or whose storage is full.
import random { Rng }
import test_tabs { BrowserTab, css, open_blank_tab, open_tab }
import ../helpers {
  both_plans, enter, own_plan, pause_between_presses, store_busy, store_plan, stored_plan,
  your_plan, your_week,
}
import ../rules/clock { at }
import ../rules/plan { count_times }

with test_tabs

type Control =
  | sign_slider
  | add_button
  | gain_bar
  | suggestion
  | remove
  | menu
  | pin_key
  | pin_drag
  | pin_enter
  | move_bar
  | timer_switch

// Uses a control of a page that shows current practice, and does to `expected` what was meant.
fn Control.use(self, tab: BrowserTab, edit expected: Plan) {
  match self {
    :sign_slider => {
      tab.type("Sign says FULL at", "177")
      expected.close_at(177)
    }
    :add_button => {
      tab.click("Add at 13:30")
      expected.add_count(450, all_free)
    }
    :gain_bar => {
      tab.click("Add a count at 07:00: 21 fewer drivers misled")
      expected.add_count(60, all_free)
    }
    :suggestion => {
      tab.click("Add this count")
      expected.add_count(150, all_free)
    }
    :remove => {
      tab.click("Remove the 15:00 count")
      expected.remove_count(540)
    }
    :menu => {
      tab.type("Time of hand count 1", "10:00")
      expected.move_count(540, 240, all_free)
    }
    :pin_key => {
      tab.press_in("Hand count 1", "right")
      expected.move_count(540, 570, all_free)
    }
    :pin_drag => {
      tab.drag("Hand count 1", css("#pins"))
      expected.move_count(540, 480, all_free)
    }
    :pin_enter => {
      tab.press_in("Hand count 1", "enter")
      expected.move_count(540, 120, all_free)
    }
    :move_bar => {
      tab.focus("Hand count 1")
      tab.click(css("[aria-label^='Move the 15:00 count to 07:00']"))
      expected.move_count(540, 60, all_free)
    }
    :timer_switch => {
      tab.click("Barrier timers")
      expected.set_timers(true)
    }
  }
}

// Most of these still have the 15:00 count.
fn random_plan(edit rng: Rng) -> Plan {
  var counts = List<CountTime>()
  if rng.below(4) > 0 { counts.push(540) }
  for _ in 0..rng.below(4) { counts.push(count_times[rng.below(count_times.size)]) }
  rng.shuffle(edit counts)
  Plan(160 + rng.below(81), counts, has_timers: rng.below(2) == 0)
}

test "each control changes the newest saved plan, and shows the result" {
  set_time_limit(120s)
  control = each(Control.all)
  var rng = random.new(Int(control))
  tab = open_tab("/")
  for _ in 0..6 {
    var expected = random_plan(edit rng)
    store_plan(tab, current_practice)
    store_plan(tab, expected, is_heard: false)
    control.use(tab, edit expected)
    expect stored_plan(tab) == expected
    expect your_plan(tab) == expected.summary()
    pause_between_presses()
  }
}

test "two tabs edit one plan, and neither undoes the other's change" {
  (first, second) = (open_tab("/"), open_tab("/"))
  first.click("Add at 13:30")
  second.type("Sign says FULL at", "190")
  first.click("Remove the 15:00 count")
  for tab in [first, second] { expect tab.is_visible("FULL at 190, hand count at 13:30") }
}

test "a tab that slept through another's changes keeps them when it adds a count" {
  tab = open_tab("/")
  store_plan(tab, Plan(190, [at(15, 0), at(7, 0)]), is_heard: false)
  tab.click("Add at 13:30")
  expect your_plan(tab) == "FULL at 190, hand counts at 07:00, 13:30, 15:00"
}

test "no control puts a count at a time that another tab has marked busy unnoticed" {
  set_time_limit(120s)
  control = each(Control.all.filter(it => it is not :sign_slider | :remove | :timer_switch))
  tab = open_tab("/")
  store_busy(tab, count_times, is_heard: false)
  var meant = current_practice
  control.use(tab, edit meant)
  expect meant != current_practice
  expect your_plan(tab) == current_practice.summary()
  expect tab.value("Time of hand count 1") == "540" and tab.count(css("#pins .busy")) == 31
}

test "a busy time that storage is too full to save still holds" {
  tab = open_tab("/")
  tab.set_storage_full(true)
  tab.click("Busy at 13:00")
  for time in ["13:30", "14:00"] { tab.click("Add at {time}") }
  expect tab.is_checked("Busy at 13:00")
}

test "changes add up while storage is full, and are saved once there's room" {
  tab = open_tab("/")
  tab.set_storage_full(true)
  for time in ["13:30", "13:00"] { tab.click("Add at {time}") }
  tab.set_storage_full(false)
  tab.click("Remove the 15:00 count")
  tab.reload()
  expect your_plan(tab) == "FULL at 200, hand counts at 13:00, 13:30"
}

// The other tests write and read settings with the page's own types, so this one holds their text.
test "the four settings open from the text that has been saved so far, and are saved alike" {
  tab = open_blank_tab()
  tab.store(:local, "plan", `{"closes_at":190,"counts":[540,120],"has_timers":true}`)
  tab.store(:local, "baseline", `{"closes_at":180,"counts":[],"has_timers":false}`)
  tab.store(:local, "week", `{"tuesdays":1,"fridays":2,"saturdays":3}`)
  tab.store(:local, "busy", `{"times":[180]}`)
  tab.visit("/")
  expect both_plans(tab) == "FULL at 180, no hand counts | {own_plan}"
  expect your_week(tab) == "50 | 33 | 76 | 344" and tab.is_checked("Busy at 09:00")

  tab.click("Barrier timers")
  enter(tab, "Tuesdays", "2")
  tab.click("Busy at 10:00")
  expect tab.stored(:local, "plan") == `{"closes_at":190,"counts":[540,120],"has_timers":false}`
  expect tab.stored(:local, "week") == `{"tuesdays":2,"fridays":2,"saturdays":3}`
  expect tab.stored(:local, "busy") == `{"times":[180,240]}`
}
