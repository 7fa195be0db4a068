// A timer lowers a barrier that has been left up, and it stays down for the rest of that spell.
import ./barriers { Gate, RaisedBarrier, is_covered }
import ./clock { last_minute }

pub const timer_minutes = 10

// The spells as they are with timers, earliest first. Those that overlap or touch are one.
pub fn cut_short(barriers: [RaisedBarrier]) -> List<RaisedBarrier> {
  claim never panics
  claim are_timed(result, barriers)

  var timed = List<RaisedBarrier>()
  for from in 0..last_minute {
    invariant every gate: Gate { is_timed_to(timed, barriers, gate, from) }

    for done, gate in Gate.all {
      invariant every other: Gate {
        is_timed_to(timed, barriers, other, from + Int(Int(other) < done))
      }

      if not is_up(barriers, gate, from) or is_up(barriers, gate, from - 1) { continue }
      var until = from + 1
      while until < from + timer_minutes and is_up(barriers, gate, until) {
        invariant until <= from + timer_minutes
        invariant every minute in from..until { is_covered(barriers, gate, minute) }

        until += 1
      }

      // Either the spell has ended here, or its timer has run out.
      prove not is_up_with_timer(barriers, gate, until)
      prove every minute in until..last_minute {
        if every past in from..=minute { is_covered(barriers, gate, past) } {
          is_overdue(barriers, gate, minute)
        }
      }

      timed.push(RaisedBarrier { gate, from, until })
    }
  }

  timed
}

// This runs, while `is_covered` says the same for the claims. They're kept apart on purpose.
fn is_up(barriers: [RaisedBarrier], gate: Gate, minute: Int) -> Bool {
  barriers.any(barrier => barrier.gate == gate and barrier.from <= minute < barrier.until)
}

pub spec fn are_timed(timed: [RaisedBarrier], barriers: [RaisedBarrier]) -> Bool {
  every gate: Gate {
    every minute: Int {
      is_covered(timed, gate, minute) == is_up_with_timer(barriers, gate, minute)
    }
  }
}

// A barrier is up just when it would have been without timers, unless its timer has run out.
spec fn is_up_with_timer(barriers: [RaisedBarrier], gate: Gate, minute: Int) -> Bool {
  is_covered(barriers, gate, minute) and not is_overdue(barriers, gate, minute)
}

// These spells have had the barrier up for the last ten minutes, and keep it up in this one too.
pub spec fn is_overdue(barriers: [RaisedBarrier], gate: Gate, minute: Int) -> Bool {
  every past in minute - 10..=minute { is_covered(barriers, gate, past) }
}

// `cut_short` has added this gate's spells that begin before `end`.
spec fn is_timed_to(
  timed: [RaisedBarrier],
  barriers: [RaisedBarrier],
  gate: Gate,
  end: Int,
) -> Bool {
  every minute: Int {
    began_earlier = minute < end
      or every past in end - 1..=minute { is_covered(barriers, gate, past) }
    is_covered(timed, gate, minute) == (began_earlier and is_up_with_timer(barriers, gate, minute))
  }
}
