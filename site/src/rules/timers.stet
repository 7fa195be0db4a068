// A timer lowers a barrier that has been left up, and it stays down for the rest of that spell.
import ./clock { last_minute }
import ./day { Gate, RaisedBarrier, is_covered, is_up }

pub const timer_minutes = 10

// The spells as they are with timers, earliest first. Those that overlap or touch are one.
pub fn cut_short(barriers: [RaisedBarrier]) -> List<RaisedBarrier> {
  claim never panics
  claim are_timed(result, barriers)

  var timed = List<RaisedBarrier>()
  for from in 0..last_minute {
    for gate in Gate.all {
      if not is_up(barriers, gate, from) or is_up(barriers, gate, from - 1) { continue }
      var until = from + 1
      while until < from + timer_minutes and is_up(barriers, gate, until) { until += 1 }
      timed.push(RaisedBarrier { gate, from, until })
    }
  }

  timed
}

// A barrier is up just when it would have been without timers, unless its timer has run out.
pub spec fn are_timed(timed: [RaisedBarrier], barriers: [RaisedBarrier]) -> Bool {
  every gate: Gate {
    every minute: Int {
      is_covered(timed, gate, minute)
        == (is_covered(barriers, gate, minute) and not is_overdue(barriers, gate, minute))
    }
  }
}

// These spells have had the barrier up for the last ten minutes, and keep it up in this one too.
pub spec fn is_overdue(barriers: [RaisedBarrier], gate: Gate, minute: Int) -> Bool {
  every past in minute - 10..=minute { is_covered(barriers, gate, past) }
}
