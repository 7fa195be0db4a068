// What the supervisor may change: when the sign closes, when the attendant counts by hand, and
// whether the barriers have timers.
import json { Json }
import ./busy_times { Busy, all_free }
import ./clock { at, last_minute, time_text }

pub const capacity = 200
pub const lowest_threshold = 160
pub const highest_threshold = 240
pub const max_hand_counts = 4
pub const count_step = 30

// The sign says FULL once the counter has reached this many cars.
pub type Threshold = Int where lowest_threshold <= it <= highest_threshold

// A hand count is made on the hour or the half hour, while the garage is open.
pub type CountTime = Int where 0 < it < last_minute and it % count_step == 0

pub const count_times: List<CountTime> =
  List.filled_by(last_minute / count_step - 1, i => (i + 1) * count_step)

pub type Plan {
  pub readonly closes_at: Threshold,
  pub readonly counts: List<CountTime>,
  pub readonly has_timers: Bool = false,
}
  claim @counts.size <= max_hand_counts
  // allow(slow-guard): The claim above leaves at most four counts to compare.
  claim every later in 0..@counts.size {
    every earlier in 0..later { @counts[earlier] != @counts[later] }
  }

pub Plan is Json

// Today the attendant counts once, at the change of shift.
pub const current_practice = Plan { closes_at: capacity, counts: [at(15, 0)], has_timers: false }

pub fn Plan.new(closes_at: Threshold, counts: [CountTime], has_timers: Bool = false) -> Plan {
  claim result.closes_at == closes_at and result.counts.size <= counts.size
  claim result.has_timers == has_timers

  var plan = Plan { closes_at, counts: [], has_timers }
  for time in counts { plan.add_count(time, all_free) }
  plan
}

pub fn Plan.close_at(edit self, cars: Threshold) {
  claim @closes_at == cars and @counts == old @counts and @has_timers == old @has_timers

  @closes_at = cars
}

pub fn Plan.set_timers(edit self, is_on: Bool) {
  claim @has_timers == is_on and @closes_at == old @closes_at and @counts == old @counts

  @has_timers = is_on
}

pub fn Plan.counts_at(self, minute: Int) -> Bool {
  claim result == any time in @counts { time == minute }

  @counts.any(time => time == minute)
}

pub fn Plan.has_room(self) -> Bool { @counts.size < max_hand_counts }

pub fn Plan.is_free_at(self, time: CountTime, busy: Busy) -> Bool {
  not @counts.has(time) and not busy.has(time)
}

// Any count that's at a busy time was there already.
pub spec fn Plan.has_no_new_busy_count(self, before: Plan, busy: Busy) -> Bool {
  every time in @counts { before.counts.has(time) or not busy.times.has(time) }
}

pub fn Plan.add_count(edit self, time: CountTime, busy: Busy) {
  spec is_allowed = old (@has_room() and not @counts.has(time)) and not busy.has(time)
  claim @closes_at == old @closes_at and @has_timers == old @has_timers
  claim @counts == if is_allowed { old @counts + [time] } else { old @counts }
  claim @has_no_new_busy_count(old self, busy)

  if @has_room() and @is_free_at(time, busy) { @counts.push(time) }
}

pub fn Plan.remove_count(edit self, time: CountTime) {
  claim @closes_at == old @closes_at and @has_timers == old @has_timers
  claim every other: CountTime {
    @counts.has(other) == (other != time and old @counts.has(other))
  }

  if @counts.find(time) is some(index) { _ = @counts.remove(index) }
}

// A count keeps its place in the list, so that the control which is moving it keeps the focus.
// It won't move onto another count, or a busy time.
pub fn Plan.move_count(edit self, from: CountTime, to: CountTime, busy: Busy) {
  spec is_allowed = not old @counts.has(to) and not busy.has(to)
  claim @closes_at == old @closes_at and @has_timers == old @has_timers
  claim @counts.size == old @counts.size
  claim every i, time in old @counts {
    @counts[i] == if time == from and is_allowed { to } else { time }
  }

  claim @has_no_new_busy_count(old self, busy)

  if not @is_free_at(to, busy) { return }
  if @counts.find(from) is some(index) { @counts[index] = to }
}

// Replaces all the counts with a rota's, unless that has a busy time, or is for another sign
// setting or the other choice of timers.
pub fn Plan.use_rota(edit self, rota: Plan, busy: Busy) -> Bool {
  spec is_for_this_plan = rota.closes_at == old @closes_at and rota.has_timers == old @has_timers
  claim result == (is_for_this_plan and every time in rota.counts { not busy.has(time) })
  claim @closes_at == old @closes_at and @has_timers == old @has_timers
  claim identical(self, if result { rota } else { old self })
  claim @has_no_new_busy_count(old self, busy)

  if rota.closes_at != @closes_at or rota.has_timers != @has_timers { return false }
  if rota.counts.any(time => busy.has(time)) { return false }
  @counts = rota.counts
  true
}

// Each count's time and its place in the list, earliest first.
pub fn Plan.counts_by_time(self) -> List<(CountTime, Int)> {
  claim result.size == @counts.size
  claim every pair in result { @counts.get(pair.1) == pair.0 }
  claim every i in 1..result.size { result[i - 1].0 < result[i].0 }

  List.filled_by(@counts.size, i => (@counts[i], Int(i))).sorted_by(pair => pair.0)
}

pub fn Plan.free_times(self, busy: Busy) -> List<CountTime> {
  claim every time: CountTime {
    result.has(time) == (not @counts.has(time) and not busy.has(time))
  }

  claim every i in 1..result.size { result[i - 1] < result[i] }

  prove every time: CountTime { count_times[time / count_step - 1] == time }
  count_times.filter(time => @is_free_at(time, busy))
}

pub fn Plan.free_time_near(self, minute: Int, busy: Busy) -> CountTime? {
  @free_times(busy).min_by(time => (time - minute).abs())
}

pub fn Plan.free_time_before(self, minute: Int, busy: Busy) -> CountTime? {
  @free_times(busy).filter(time => time < minute).max()
}

pub fn Plan.free_time_after(self, minute: Int, busy: Busy) -> CountTime? {
  @free_times(busy).filter(time => time > minute).min()
}

// The order of the counts makes no difference to a replay.
pub fn Plan.is_same_as(self, other: Plan) -> Bool {
  @closes_at == other.closes_at
    and @has_timers == other.has_timers
    and @counts.sorted() == other.counts.sorted()
}

pub fn Plan.summary(self) -> Text {
  times = @counts.sorted().map(time => time_text(time)).join(", ")
  counts = match @counts.size {
    0 => "no hand counts"
    1 => "hand count at {times}"
    else => "hand counts at {times}"
  }

  "FULL at {@closes_at}, {counts}{@timers_ending()}"
}

// Any description of a plan ends with this.
pub fn Plan.timers_ending(self) -> Text {
  if @has_timers { ", barrier timers" } else { "" }
}
