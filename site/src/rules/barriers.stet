// The two gates, and the spells for which their barriers are left up.
import ./clock { Minute }

pub table Gate | title: Str {
  entry        | "Entry"
  exit         | "Exit"
}

// One spell. The barrier is up from the start of one minute until the start of another.
pub data RaisedBarrier { gate: Gate, from: Minute, until: Minute } where from < until

// Which barriers are up in one minute.
pub data Raised { entry: Bool, exit: Bool }

pub fn Raised.has(self, gate: Gate) -> Bool {
  match gate {
    :entry => @entry
    :exit => @exit
  }
}

// Spells at one gate may overlap or touch, so the end of one doesn't always lower the barrier.
pub fn raised_at(barriers: [RaisedBarrier], minute: Minute) -> Raised {
  claim result == raised_by(barriers, minute)

  // The search for rotas calls this millions of times, so it reads the spells just once.
  var entry = false, exit = false
  for spell in barriers {
    if not (spell.from <= minute < spell.until) { continue }
    if spell.gate == :entry { entry = true } else { exit = true }
  }

  Raised { entry, exit }
}

// A barrier is up for as long as any of its spells lasts.
pub spec fn is_covered(barriers: [RaisedBarrier], gate: Gate, minute: Int) -> Bool {
  any spell in barriers { spell.gate == gate and spell.from <= minute < spell.until }
}

pub spec fn raised_by(barriers: [RaisedBarrier], minute: Int) -> Raised {
  Raised { entry: is_covered(barriers, :entry, minute), exit: is_covered(barriers, :exit, minute) }
}
