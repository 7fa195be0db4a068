// The ways in which two replays of the same arrivals are compared.
import ./audit
import ./clock { Minute }
import ./log { Entry }
import ./plan { capacity }
import ./replay { Replay }
import ./sign { Truth }

pub table Measure | title: Str                        | is_harm: Bool {
  refused         | "Turned away despite free spaces" | true
  stranded        | "Admitted with nowhere to park"   | true
  misled          | "Drivers misled in all"           | true
  wrongly_full    | "Minutes FULL with spaces free"   | true
  wrongly_open    | "Minutes open with none free"     | true
  largest_drift   | "Largest drift, in cars"          | true
  entries         | "Cars let in"                     | false
  hand_counts     | "Hand counts made"                | false
}

// Covers the day from opening to the end of this minute.
pub fn Measure.up_to(self, replay: Replay, minute: Minute) -> Int {
  spec total = audit.tally(replay.moments[0].opening, audit.up_to(replay.log, minute))
  claim match self {
    :refused => result == total.wrong_refusals
    :stranded => result == total.wrong_admissions
    :misled => result == total.wrong_refusals + total.wrong_admissions
    :entries => result == total.entries
    :largest_drift => is_largest_drift(result, replay.log, minute)
    :wrongly_full =>
      result == range_list(0, minute + 1).count(past => was_wrongly_full(replay, past))
    :wrongly_open =>
      result == range_list(0, minute + 1).count(past => was_wrongly_open(replay, past))
    :hand_counts => true
  }

  now = replay.at(minute)
  match self {
    :refused => now.wrong_refusals
    :stranded => now.wrong_admissions
    :misled => now.misled()
    :wrongly_full => verdicts(replay)[..minute + 1].count(verdict => verdict.is_wrongly_full())
    :wrongly_open => verdicts(replay)[..minute + 1].count(verdict => verdict.is_wrongly_open())
    :largest_drift => largest_drift(replay.log, minute)
    :entries => now.entries
    :hand_counts => replay.plan.counts.count(time => time <= minute)
  }
}

// The moments won't do for this, since a hand count can erase a peak before its minute ends.
fn largest_drift(entries: [Entry], minute: Minute) -> Int {
  claim is_largest_drift(result, entries, minute)

  so_far = entries.filter(entry => entry.minute <= minute)
  so_far.map(entry => (entry.counter - entry.inside).abs()).max() else 0
}

// No line of the log so far shows a wider gap, and some line shows this one, unless it's zero.
spec fn is_largest_drift(cars: Int, log: [Entry], minute: Minute) -> Bool {
  so_far = audit.up_to(log, minute)
  (every entry in so_far { -cars <= entry.counter - entry.inside <= cars })
    and (cars == 0 or any entry in so_far { (entry.counter - entry.inside).abs() == cars })
}

// How the sign did in one minute. It can mislead a driver, and be right again by the end.
data Verdict { at_end: Truth, has_wrong_refusal: Bool = false, has_wrong_admission: Bool = false }

fn Verdict.is_wrongly_full(self) -> Bool { @at_end == :wrongly_full or @has_wrong_refusal }

fn Verdict.is_wrongly_open(self) -> Bool { @at_end == :wrongly_open or @has_wrong_admission }

// A minute may be wrong both ways, but a ribbon has room for only one.
fn Verdict.truth(self) -> Truth {
  if @is_wrongly_full() { return :wrongly_full }
  if @is_wrongly_open() { :wrongly_open } else { @at_end }
}

fn verdicts(replay: Replay) -> List<Verdict> {
  claim result.size == replay.moments.size
  claim every minute, verdict in result {
    is_drawn_as(replay, minute, verdict.truth())
      and verdict.is_wrongly_full() == was_wrongly_full(replay, minute)
      and verdict.is_wrongly_open() == was_wrongly_open(replay, minute)
  }

  var found = replay.moments.map(end => Verdict { at_end: sign.truth(end, replay.plan.closes_at) })
  for entry in replay.log {
    if entry.event.is_wrong_refusal() { found[entry.minute].has_wrong_refusal = true }
    if entry.event.is_wrong_admission() { found[entry.minute].has_wrong_admission = true }
  }

  found
}

// A part of a ribbon: a run of minutes in which the sign is right or wrong in the same way.
pub data Band { key from: Int, minutes: Int, truth: Truth }

pub fn bands(replay: Replay) -> List<Band> {
  claim every minute: Minute {
    any band in result { band.covers(minute) }
  }

  claim every band in result { band.is_true_of(replay) }

  // The ribbon never shows a misled driver's minute as right.
  claim every band in result {
    every entry in replay.log {
      if band.covers(entry.minute) and band.truth is :rightly_open | :rightly_full {
        not entry.event.is_wrong_refusal() and not entry.event.is_wrong_admission()
      }
    }
  }

  var found = List<Band>()
  for minute, verdict in verdicts(replay) {
    invariant if found.last() is some(last) { last.from + last.minutes == minute }
    invariant every band in found { band.minutes > 0 and band.is_true_of(replay) }

    truth = verdict.truth()
    if found.last()?.truth == truth {
      found[found.size - 1].minutes += 1
    } else {
      found.push(Band { from: minute, minutes: 1, truth })
    }
  }

  found
}

spec fn Band.covers(self, minute: Int) -> Bool { @from <= minute < @from + @minutes }

spec fn Band.is_true_of(self, replay: Replay) -> Bool {
  every minute: Minute {
    if @covers(minute) { is_drawn_as(replay, minute, @truth) }
  }
}

spec fn is_drawn_as(replay: Replay, minute: Minute, truth: Truth) -> Bool {
  if was_wrongly_full(replay, minute) { return truth == :wrongly_full }
  if was_wrongly_open(replay, minute) { return truth == :wrongly_open }
  truth == if replay.moments[minute].inside < capacity { Truth.rightly_open } else { :rightly_full }
}

spec fn was_wrongly_full(replay: Replay, minute: Int) -> Bool {
  end = replay.moments.get(minute) else return false
  (end.counter >= replay.plan.closes_at and end.inside < capacity)
    or any entry in replay.log { entry.minute == minute and entry.event.is_wrong_refusal() }
}

spec fn was_wrongly_open(replay: Replay, minute: Int) -> Bool {
  end = replay.moments.get(minute) else return false
  (end.counter < replay.plan.closes_at and end.inside >= capacity)
    or any entry in replay.log { entry.minute == minute and entry.event.is_wrong_admission() }
}
