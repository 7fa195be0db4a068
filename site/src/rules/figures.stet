// The numbers that describe the garage at one moment.
import ./clock { Minute }
import ./plan { Threshold, capacity }

pub data Figures {
  opening: Int,
  inside: Int,
  counter: Int,
  // These are the real totals since opening.
  entries: Int = 0,
  exits: Int = 0,
  // Drivers turned away despite free spaces, and drivers admitted with nowhere to park.
  wrong_refusals: Int = 0,
  wrong_admissions: Int = 0,
  // The cars that the counter has missed since the latest hand count, or else since opening.
  missed_entries: Int = 0,
  missed_exits: Int = 0,
  latest_count: Minute? = none,
}

// This is positive when the counter is too high.
pub fn Figures.drift(self) -> Int { @counter - @inside }

pub fn Figures.free_spaces(self) -> Int { max(0, capacity - @inside) }

pub fn Figures.circling(self) -> Int { max(0, @inside - capacity) }

pub fn Figures.misled(self) -> Int { @wrong_refusals + @wrong_admissions }

// The number on the street sign, which says FULL in place of 0.
pub fn Figures.spaces_on_sign(self, closes_at: Threshold) -> Int {
  // It says FULL just when a driver would be turned away.
  claim (result == 0) == (@counter >= closes_at)

  // Otherwise it offers as many spaces as there are cars still to be counted before it closes.
  claim if result != 0 { @counter + result == closes_at }

  max(0, closes_at - @counter)
}
