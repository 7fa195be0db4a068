import random { Rng }
import test_tabs { BrowserTab, open_tab, wait }
import ../helpers { LogRow, log_rows, scrub_to, text }
import ../rules/clock { at, time_text }
import ../rules/log_lines { Topic }
import ../rules/model
import ../rules/plan { current_practice }
import ../rules/scenarios { Scenario }

with test_tabs

fn newest(tab: BrowserTab) -> LogRow { log_rows(tab)[0] }

fn events(tab: BrowserTab) -> Text { text(tab, ".events [class*=tone-]") }

test "the log has the events up to the moment on show, newest first" {
  tab = open_tab("/")
  tab.click("Barriers and counts")
  scrub_to(tab, at(15, 0))
  expect newest(tab) == LogRow {
    time: "15:00",
    plate: "",
    words: "Hand count corrected 198 to 152",
    counter: "152",
    inside: "152",
  }

  expect text(tab, "#latest") == "15:00 Hand count corrected 198 to 152"
  scrub_to(tab, at(14, 59))
  expect events(tab) == "Exit barrier lowered | Exit barrier left up"
  scrub_to(tab, at(6, 0))
  expect tab.is_visible("No barrier has been left up yet, and no count made.")
}

test "at opening the log is empty, and each topic says so in its own words" {
  tab = open_tab("/")
  scrub_to(tab, at(6, 0))
  expect text(tab, "#latest") == "The garage has just opened."
  for (topic, words) in [
    ("All", "Nothing has happened at the gates yet."),
    ("Missed", "The counter hasn’t missed a car yet."),
    ("Misled", "No driver has been misled yet."),
  ] {
    tab.click(topic)
    expect text(tab, "#log-title small") == "0 events up to 06:00" and tab.is_visible(words)
  }
}

test "the log agrees with the running totals" {
  tab = open_tab("/")
  expect newest(tab).counter == "200" and newest(tab).inside == "153"

  // That's 219 in, 118 out, 54 turned away and two moves of a barrier.
  expect text(tab, "#log-title small") == "393 events up to 13:20"
  tab.click("Missed")
  expect text(tab, "#log-title small") == "51 events up to 13:20"
  tab.click("Misled")
  expect text(tab, "#log-title small") == "54 events up to 13:20"
}

test "an event's time goes to that moment" {
  tab = open_tab("/")
  tab.click("Barriers and counts")
  tab.click("Go to 06:45")
  expect text(tab, "#clock") == "06:45"
}

test "a car that's turned away never leaves, though it comes and goes under a better plan" {
  tab = open_tab("/")
  tab.click("Misled")
  plate = newest(tab).plate
  tab.click("All")
  scrub_to(tab, at(22, 0))
  tab.type("Find a plate", plate)
  wait(1s)
  expect events(tab) == "Turned away with 47 spaces free"
  tab.click("Add this count")
  expect events(tab) == "Left | Entered"
}

test "the log goes back to its newest page when the moment changes" {
  tab = open_tab("/")
  tab.click("Next page")
  expect newest(tab).time != "13:20"
  scrub_to(tab, at(15, 0))
  expect newest(tab).time == "15:00"
}

fn search(tab: BrowserTab, typed: Str) {
  tab.type("Find a plate", typed)
  wait(1s)
}

fn times_and_plates(tab: BrowserTab) -> Text {
  log_rows(tab).map(row => "{row.time} | {row.plate}").join(" | ")
}

test "Find a plate finds plates, and not words or times" {
  tab = open_tab("/")
  scrub_to(tab, at(22, 0))
  search(tab, "er")
  expect text(tab, "#log-title small") == "2 events up to 22:00"
  expect times_and_plates(tab) == "20:06 | ER-4372 | 19:56 | ER-4372"
  for typed in ["hs2962", "HS 2962"] {
    search(tab, typed)
    expect times_and_plates(tab) == "13:20 | HS-2962"
  }

  for typed in ["left", "13:20"] {
    search(tab, typed)
    expect text(tab, "#log-title small") == "0 events up to 22:00" and times_and_plates(tab) == ""
  }

  tab.click("Clear filters")
  expect tab.value("Find a plate") == "" and newest(tab).time == "22:00"
}

test "a search starts at its newest page, and has pages of its own" {
  tab = open_tab("/")
  tab.click("Page 40")
  search(tab, "2")
  expect newest(tab).time == "13:20" and newest(tab).plate == "HS-2962"
  tab.click("Next page")
  expect newest(tab).time < "13:20" and newest(tab).plate.contains("2")
}

// Text that's pasted from a complaint may have a space or a hyphen that doesn't break, or a dash.
const separators: List<Text> = ["", "", "", " ", "-", " - ", "\u{a0}", "\u{2011}", "\u{2013}"]

fn typed_loosely(edit rng: Rng, part: Str) -> Text {
  var typed = separators[rng.below(separators.size)]
  for char in part.chars {
    letter = "{char}"
    typed += if rng.below(2) == 0 { letter.lower_ascii() } else { letter.upper_ascii() }
    typed += separators[rng.below(separators.size)]
  }

  typed
}

// A plate is two letters, a hyphen and four digits.
fn without_hyphen(plate: Str) -> Text {
  if plate == "" { "" } else { plate[..2] + plate[3..] }
}

test "a search leaves just the topic's events so far whose plate has that part, however it's typed" {
  set_time_limit(120s)
  topic = each(Topic.all)
  var rng = random.new(Int(topic))
  day = Scenario.tuesday.day()
  lines = log_lines.lines(day, model.run(day, current_practice).log, topic)
  tab = open_tab("/")
  tab.click(topic.title)
  for _ in 0..25 {
    plate = without_hyphen(lines[rng.below(lines.size)].plate)
    from = rng.between(0, plate.size)
    part = if rng.below(4) == 0 {
      ["UP", "COUNT", "08", ":", "E", "%", "É"][rng.below(7)]
    } else {
      plate[from..min(from + rng.between(1, 6), plate.size)]
    }

    minute = rng.between(300, 960)
    search(tab, typed_loosely(edit rng, part))
    scrub_to(tab, minute)
    found =
      lines.filter(line => line.minute <= minute and without_hyphen(line.plate).contains(part))
    expect text(tab, "#log-title small")
      == "{found.size.with_noun("event", "events")} up to {time_text(minute)}"
    expect times_and_plates(tab)
      == found[..min(10, found.size)].map(line => "{line.time} | {line.plate}").join(" | ")
  }
}
