// Invents the visits of a day. The same seed always gives the same cars.
import random { Rng }
import ./clock { Minute, last_minute }
import ./day { Visit }

// Drivers have to pay to get out, so more of them tailgate at the exit.
const percent_tailgating_in = 4
const percent_tailgating_out = 18
const shortest_stay = 15
const plate_letters = "ABCDEFGHJKLMNPRSTUVWXYZ"

// A number of minutes that's most often near `middle`, and never more than `spread` from it.
pub data About { middle: Int, spread: Size }

pub fn about(middle: Int, spread: Size) -> About { About { middle, spread } }

pub type Stay = until(About) | lasting(About) | past_closing

// Drivers with the same errand. `arrives` is none if they were parked overnight.
pub data Crowd { cars: Size, arrives: About?, stay: Stay }

pub fn invent(seed: Int, crowds: [Crowd]) -> List<Visit> {
  var rng = random.new(seed)
  var visits = List<Visit>()
  for crowd in crowds {
    for _ in 0..crowd.cars { visits.push(invent_visit(edit rng, crowd, visits.size)) }
  }

  visits
}

fn invent_visit(edit rng: Rng, crowd: Crowd, serial: Size) -> Visit {
  var arrives: Minute? = none
  if crowd.arrives is some(time) { arrives = draw(edit rng, time).clamp(1, last_minute) }
  start = arrives else 0
  end = match crowd.stay {
    :until(time) => draw(edit rng, time)
    :lasting(minutes) => start + draw(edit rng, minutes)
    :past_closing => last_minute + 1
  }

  Visit {
    plate: invent_plate(edit rng, serial),
    arrives,
    leaves: Minute.of(max(end, start + shortest_stay)),
    tailgates_in: rng.below(100) < percent_tailgating_in,
    tailgates_out: rng.below(100) < percent_tailgating_out,
  }
}

fn draw(edit rng: Rng, minutes: About) -> Int {
  minutes.middle + rng.between(0, minutes.spread) - rng.between(0, minutes.spread)
}

// 7919 and 9000 have no common factor, so no two of a day's cars get the same digits.
fn invent_plate(edit rng: Rng, serial: Size) -> Text {
  first = Char(plate_letters[rng.below(plate_letters.size)])
  second = Char(plate_letters[rng.below(plate_letters.size)])
  "{first}{second}-{1000 + serial * 7919 % 9000}"
}
