import test_tabs { BrowserTab, css, open_tab }
import ../helpers { minutes_spanned, store_busy, store_plan, text, your_week }
import ../rules/clock { at }

with test_tabs

fn your_plan(tab: BrowserTab) -> Text { text(tab, ".plans dd:last-child") }

test "a time is marked by pointer or keyboard, in every tab, and shows on the pins' track" {
  (tab, other) = (open_tab("/"), open_tab("/"))
  expect tab.count(css(".times input")) == 31 and tab.count(css(":checked[type=checkbox]")) == 0
  tab.click("Busy at 09:00")
  expect minutes_spanned(tab, "#pins .busy") == [at(8, 45), at(9, 0), at(9, 15)]
  tab.press("tab")
  tab.press("space")
  expect other.is_checked("Busy at 09:30") and other.count(css("#pins .busy")) == 2
  other.press_in("Busy at 09:00", "space")
  expect tab.name_of(css("#pins .busy")) == "09:30 is busy"
}

test "marking a time keeps those that another tab has marked unnoticed" {
  tab = open_tab("/")
  store_busy(tab, [at(7, 0), at(9, 0)], is_heard: false)
  tab.click("Busy at 09:00")
  expect tab.is_checked("Busy at 07:00") and tab.is_checked("Busy at 09:00")
}

test "a count at a busy time is still made, with a warning until it's moved, removed or freed" {
  tab = open_tab("/")
  replayed = text(tab, ".totals, .comparison")
  tab.click("Busy at 15:00")
  for _ in 0..2 {
    expect text(tab, "#busy-warning")
      == "The attendant is busy at 15:00. That count is still made until you move or remove it."
    expect text(tab, ".totals, .comparison") == replayed and your_week(tab).ends_with(" 750")
    tab.reload()
  }

  match each(0..3) {
    0 => tab.type("Time of hand count 1", "15:30")
    1 => tab.click("Remove the 15:00 count")
    else => tab.click("Busy at 15:00")
  }

  expect text(tab, "#busy-warning") == ""
}

test "the warning names each count that's at a busy time, and no other" {
  tab = open_tab("/")
  store_plan(tab, [at(15, 0), at(12, 0), at(8, 0)])
  store_busy(tab, [at(15, 0), at(8, 0), at(9, 0)])
  expect text(tab, "#busy-warning").starts_with("The attendant is busy at 08:00, 15:00. Those")
}

test "Start over frees every time, and says that it will" {
  tab = open_tab("/")
  tab.store(:local, "busy", each("?", `{"times":[540]}`))
  tab.click("Start over")
  expect text(tab, "dialog").contains("all busy times are freed")
  tab.click("Reset all")
  tab.reload()
  expect your_plan(tab) == "FULL at 200, hand count at 15:00" and tab.is_disabled("Start over")
  expect tab.count(css("#pins .busy, #busy-warning, #unreadable")) == 0
}

test "damaged busy times have a notice, until they're saved again" {
  tab = open_tab("/")
  tab.store(:local, "busy", each("", `{}`, `{"times":[61]}`, `{"times":[60,960]}`))
  tab.reload()
  tab.click("Add at 13:30")
  expect text(tab, "#unreadable")
    == "Your saved busy times couldn’t be read, so every time is shown as free instead."
  tab.click("Busy at 09:00")
  expect text(tab, "#unreadable") == "" and tab.count(css("#pins .busy")) == 1
}
