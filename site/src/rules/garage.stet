// The garage as it goes through a day: where each car really is, and what the counter believes.
import ./audit
import ./barriers { Gate, Raised }
import ./clock { Minute }
import ./day { Car, Day, Happening, Visit, is_due }
import ./figures { Figures }
import ./log { Entry, Event, Miss }
import ./plan { Threshold, capacity }

type Place = expected | inside | gone | turned_away

data Lane { is_raised: Bool = false, last_used: Minute? = none }

// Lets a car through, and returns the reason if the lane's sensor misses it.
fn Lane.pass(edit self, minute: Minute, tailgates: Bool) -> Miss? {
  has_car_in_front = @last_used == minute
  @last_used = minute
  if @is_raised { return :barrier_raised }
  if tailgates and has_car_in_front { :tailgated } else { none }
}

pub type Garage {
  pub readonly figures: Figures,
  pub readonly log: List<Entry> = [],
  places: List<Place>,
  // The cars that are inside without a space. The first has been looking the longest.
  circling: List<Car> = [],
  entry: Lane = Lane {},
  exit: Lane = Lane {},
}
  // Cars inside equal the opening number plus real entries minus real exits.
  claim @figures.inside == @figures.opening + @figures.entries - @figures.exits
  claim @figures.inside == @places.count(place => place == :inside)
  // The totals are those of the log.
  claim audit.adds_up(@figures, @log)
  claim audit.is_truthful(@figures.opening, @log)
  // These follow from that, but `run_step` needs them to prove that no total overflows.
  claim @figures.entries + @figures.exits <= @log.size
  claim 0 <= @figures.wrong_refusals <= @log.size and 0 <= @figures.wrong_admissions <= @log.size
  // Missed cars account for all of the drift.
  claim @figures.counter - @figures.inside == @figures.missed_exits - @figures.missed_entries
  claim @figures.counter >= 0 and @figures.inside >= 0
  claim 0 <= @figures.missed_entries <= @figures.entries
  claim 0 <= @figures.missed_exits <= @figures.exits
  // A car that has left or been turned away stays that way.
  claim every entry in @log {
    match entry.event {
      :left(car, _, _) => @places.get(car) == Place.gone
      :turned_away(car, _) => @places.get(car) == Place.turned_away
      else => true
    }
  }
  claim every car, place in @places {
    audit.departures(@log, car) == Int(place is :gone | :turned_away)
  }
  claim audit.has_causes(@log)
  claim if @entry.last_used is some(minute) { audit.has_entry_at(@log, minute) }
  claim if @exit.last_used is some(minute) { audit.has_exit_at(@log, minute) }
  claim every car in @circling { audit.found_no_space(@log, car) }

// The counter starts the day right.
pub fn Garage.new(visits: [Visit]) -> Garage {
  claim result.figures.opening == visits.count(visit => visit.arrives is none)
  claim result.log.is_empty() and result.raised() == Raised { entry: false, exit: false }
  claim every day: Day {
    if day.visits == visits { result.is_replaying(day) and result.is_ready_for(day, 0) }
  }

  places = visits.map(visit => if visit.arrives is none { Place.inside } else { Place.expected })
  opening = places.count(place => place == :inside)
  Garage { figures: Figures { opening, inside: opening, counter: opening }, places }
}

// Moves and logs any barrier that isn't yet as it should be.
pub fn Garage.set_barriers(edit self, minute: Minute, raised: Raised) {
  if raised.entry != @entry.is_raised { @move_barrier(minute, :entry, raised.entry) }
  if raised.exit != @exit.is_raised { @move_barrier(minute, :exit, raised.exit) }
}

// Runs one of this minute's happenings.
pub fn Garage.run_step(edit self, day: Day, minute: Minute, step: Size, closes_at: Threshold) {
  proved require step < day.schedule[minute].size
  proved require @is_replaying(day) and @is_at_step(day, minute, step)
  claim never panics
  claim @is_replaying(day)
  claim @is_at_step(day, minute, step + 1)
  claim audit.continues(@log, old @log, minute)
  claim @raised() == old @raised()
  claim every i in old @log.size..@log.size { audit.fits_barriers(@log[i], @raised(), @raised()) }
  claim @figures.opening == old @figures.opening
  claim @misled() >= old @misled()
  claim if old @obeys_sign(closes_at) { @obeys_sign(closes_at) }
  claim every time: Minute {
    audit.hand_counts_at(@log, time) == audit.hand_counts_at(old @log, time)
  }

  happening = day.schedule[minute][step]
  prove is_due(day.visits, happening, minute)

  // A brief visit's exit comes after its arrival.
  prove if happening is :arrives(car, _) and day.visits[car].leaves == minute {
    day.schedule[minute].has(:leaves(car, day.visits[car].tailgates_out))
      and is_to_come(day, minute, step + 1, :leaves(car, day.visits[car].tailgates_out))
  }

  @apply(minute, happening, closes_at)
}

fn Garage.apply(edit self, minute: Minute, happening: Happening, closes_at: Threshold) {
  match happening {
    :arrives(car, tailgates) => @arrive(minute, car, tailgates, closes_at)
    :loses_patience(car) => if @circling.has(car) { @let_out(minute, car, false) }
    :leaves(car, tailgates) => @let_out(minute, car, tailgates)
  }
}

pub fn Garage.count_by_hand(edit self, minute: Minute) {
  claim @figures.counter == @figures.inside
  claim @places == old @places

  counter_before = @figures.counter
  @figures.counter = @figures.inside
  @figures.missed_entries = 0
  @figures.missed_exits = 0
  @figures.latest_count = minute
  @log.push(logged(minute, :hand_count(counter_before), @figures))
}

fn Garage.move_barrier(edit self, minute: Minute, gate: Gate, is_raised: Bool) {
  match gate {
    :entry => @entry.is_raised = is_raised
    :exit => @exit.is_raised = is_raised
  }

  @log.push(logged(minute, :barrier(gate, is_raised), @figures))
}

// Every driver obeys the sign, and the sign knows only the counter.
fn Garage.arrive(edit self, minute: Minute, car: Car, tailgates: Bool, closes_at: Threshold) {
  spec before = old @figures
  spec says_full = before.counter >= closes_at
  spec is_full = before.inside >= capacity
  claim if old @places[car] == :expected {
    @places[car] == (if says_full { Place.turned_away } else { Place.inside })
      and @figures.wrong_refusals - before.wrong_refusals == Int(says_full and not is_full)
      and @figures.wrong_admissions - before.wrong_admissions == Int(is_full and not says_full)
  }

  if @places[car] != :expected { return }
  if @figures.spaces_on_sign(closes_at) == 0 {
    @turn_away(minute, car)
  } else {
    @let_in(minute, car, tailgates)
  }
}

fn Garage.turn_away(edit self, minute: Minute, car: Car) {
  proved require @places.get(car) == Place.expected

  free_spaces = @figures.free_spaces()
  @places[car] = :turned_away
  if free_spaces > 0 { @figures.wrong_refusals += 1 }
  @log.push(logged(minute, :turned_away(car, free_spaces), @figures))
}

fn Garage.let_in(edit self, minute: Minute, car: Car, tailgates: Bool) {
  proved require @places.get(car) == Place.expected

  has_space = @figures.free_spaces() > 0
  if not has_space {
    @figures.wrong_admissions += 1
    @circling.push(car)
  }

  @places[car] = :inside
  @figures.inside += 1
  @figures.entries += 1
  miss = @entry.pass(minute, tailgates)
  if miss is none { @figures.counter += 1 } else { @figures.missed_entries += 1 }
  @log.push(logged(minute, :entered(car, miss, has_space), @figures))
}

// The schedule has an exit for a car that was turned away too, so this ignores any that isn't
// inside.
fn Garage.let_out(edit self, minute: Minute, car: Car, tailgates: Bool) {
  if @places[car] != :inside { return }

  // Either this driver was circling, or their space goes to whoever has circled the longest.
  turn = @circling.find(car)
  if not @circling.is_empty() { _ = @circling.remove(turn else 0) }

  @places[car] = :gone
  @figures.inside -= 1
  @figures.exits += 1
  var miss = @exit.pass(minute, tailgates)
  if miss is none and @figures.counter == 0 { miss = :counter_at_zero }
  if miss is none { @figures.counter -= 1 } else { @figures.missed_exits += 1 }
  @log.push(logged(minute, :left(car, miss, turn is not none), @figures))
}

fn logged(minute: Minute, event: Event, figures: Figures) -> Entry {
  Entry { minute, event, counter: figures.counter, inside: figures.inside }
}

// The rest is only for proofs.

pub spec fn Garage.misled(self) -> Int { @figures.wrong_refusals + @figures.wrong_admissions }

pub spec fn Garage.obeys_sign(self, closes_at: Threshold) -> Bool {
  audit.obeys_sign(@figures.opening, @log, closes_at)
}

pub spec fn Garage.raised(self) -> Raised {
  Raised { entry: @entry.is_raised, exit: @exit.is_raised }
}

// The log so far is of this day's cars.
pub spec fn Garage.is_replaying(self, day: Day) -> Bool {
  @places.size == day.visits.size
    and (every entry in @log { audit.belongs_to(day, entry) })
    and every car, visit in day.visits {
      audit.arrivals(@log, car) == Int(visit.arrives is not none and @places[car] != :expected)
    }
}

// All that was due before this minute has happened.
pub spec fn Garage.is_ready_for(self, day: Day, minute: Int) -> Bool {
  every car, visit in day.visits {
    match @places.get(car) {
      some(:expected) => visit.arrives is some(time) and time >= minute
      some(:inside) => if visit.leaves is some(time) { time >= minute }
      else => true
    }
  }
}

// Whatever is due by now has happened, or is still to come in this minute.
pub spec fn Garage.is_at_step(self, day: Day, minute: Minute, step: Int) -> Bool {
  every car, visit in day.visits {
    match @places.get(car) {
      some(:expected) => visit.arrives is some(time)
        and (time > minute or is_to_come(day, minute, step, :arrives(car, visit.tailgates_in)))
      some(:inside) => if visit.leaves is some(time) {
        time > minute or is_to_come(day, minute, step, :leaves(car, visit.tailgates_out))
      }
      else => true
    }
  }
}

spec fn is_to_come(day: Day, minute: Minute, step: Int, happening: Happening) -> Bool {
  any later, other in day.schedule[minute] { later >= step and other == happening }
}
