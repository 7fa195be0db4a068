// The log, put into words.
import fields
import unicode
import ./audit
import ./clock { Minute, time_text }
import ./day { Day }
import ./log { Entry, Event, Miss }

pub data Line {
  number: Int,
  minute: Minute,
  time: Text,
  plate: Text,
  words: Text,
  counter: Int,
  inside: Int,
  tone: Tone,
}

pub Line is fields.Fields

pub type Tone = routine | high | low | barrier | count

pub table Topic | title: Str            | when_empty: Str {
  everything    | "All"                 | "Nothing has happened at the gates yet."
  missed        | "Missed"              | "The counter hasn’t missed a car yet."
  misled        | "Misled"              | "No driver has been misled yet."
  attendant     | "Barriers and counts" | "No barrier has been left up yet, and no count made."
}

fn Topic.covers(self, event: Event) -> Bool {
  match self {
    :everything => true
    :missed => event is :entered(_, some(_), _) | :left(_, some(_), _)
    :misled => event.is_wrong_refusal() or event.is_wrong_admission()
    :attendant => event.car() is none
  }
}

// The whole day's lines on a topic, with the newest first.
pub fn lines(day: Day, entries: [Entry], topic: Topic) -> List<Line> {
  claim every line in result { is_line_of(day, entries, line) }
  claim every number, entry in entries {
    result.any(line => line.number == number) == topic.covers(entry.event)
  }

  claim if topic == :everything { result.size == entries.size }
  claim every later in 0..result.size {
    every earlier in 0..later { result[earlier].number > result[later].number }
  }

  claim if audit.is_in_order(entries) { is_newest_first(result) }

  var found = List<Line>()
  for number, entry in reverse entries {
    if not topic.covers(entry.event) { continue }
    found.push(Line {
      number,
      minute: entry.minute,
      time: time_text(entry.minute),
      plate: if entry.event.car() is some(car) { day.visits[car].plate } else { "" },
      words: describe(entry),
      counter: entry.counter,
      inside: entry.inside,
      tone: tone(entry.event),
    })
  }

  found
}

spec fn is_line_of(day: Day, entries: [Entry], line: Line) -> Bool {
  entries.get(line.number) is some(entry)
    and line.minute == entry.minute
    and line.counter == entry.counter
    and line.inside == entry.inside
    and line.time == time_text(entry.minute)
    and match entry.event {
      :entered(car, _, _) | :left(car, _, _) | :turned_away(car, _) =>
        day.visits.get(car) is some(visit) and line.plate == visit.plate
      :barrier(_, _) | :hand_count(_) => line.plate == ""
    }
}

spec fn is_newest_first(shown: [Line]) -> Bool {
  every later in 0..shown.size {
    every earlier in 0..later { shown[earlier].minute >= shown[later].minute }
  }
}

pub fn up_to(newest_first: [Line], minute: Minute) -> [Line] {
  claim if is_newest_first(newest_first) {
    result == newest_first.filter(line => line.minute <= minute)
  }

  newest_first[newest_first.partition_point(line => line.minute > minute)..]
}

// Case, spaces and hyphens are ignored, so every line matches if nothing else is typed.
pub fn with_plate(shown: [Line], typed: Str) -> List<Line> {
  part = plate_key(typed)
  shown.filter(line => part.is_empty() or plate_key(line.plate).contains(part))
}

fn plate_key(text: Str) -> Text {
  unspaced = unicode.words(text.upper_ascii()).join("")
  unicode.split_where(unspaced, char => unicode.category(char) == :dash_punctuation).join("")
}

pub fn describe(entry: Entry) -> Text {
  match entry.event {
    :entered(_, miss, true) => "Entered{miss_text(miss)}"
    :entered(_, miss, false) => "Entered with nowhere to park{miss_text(miss)}"
    :left(_, miss, false) => "Left{miss_text(miss)}"
    :left(_, miss, true) => "Gave up and left{miss_text(miss)}"
    :turned_away(_, 0) => "Turned away from a full garage"
    :turned_away(_, free) => "Turned away with {free.with_noun("space", "spaces")} free"
    :barrier(gate, true) => "{gate.title} barrier left up"
    :barrier(gate, false) => "{gate.title} barrier lowered"
    :hand_count(before) if before == entry.counter => "Hand count agreed with the counter"
    :hand_count(before) => "Hand count corrected {before} to {entry.counter}"
  }
}

table miss_text(miss: Miss?) -> Str {
  none                   => ""
  some(:tailgated)       => ", uncounted: tailgating"
  some(:barrier_raised)  => ", uncounted: barrier up"
  some(:counter_at_zero) => ", uncounted: counter at zero"
}

pub fn tone(event: Event) -> Tone {
  match event {
    :entered(_, some(_), _) | :entered(_, _, false) => :low
    :left(_, some(_), _) => :high
    :turned_away(_, free) if free > 0 => :high
    :barrier(_, _) => :barrier
    :hand_count(_) => :count
    else => :routine
  }
}
