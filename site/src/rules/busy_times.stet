// The count times at which the attendant has other work. They're the same on every day.
import json { Json }
import ./plan { CountTime }

pub data Busy { times: Set<CountTime> }

pub Busy is Json

pub const all_free = Busy { times: Set() }

pub fn Busy.has(self, time: CountTime) -> Bool { @times.has(time) }

pub fn Busy.mark(edit self, time: CountTime, is_busy: Bool) {
  claim every other: CountTime {
    @has(other) == if other == time { is_busy } else { old @has(other) }
  }

  if is_busy { @times.add(time) } else { @times.swap_remove(time) }
}
