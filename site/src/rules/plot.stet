// The chart's shapes, as SVG points. Their units are minutes across and cars up.
import ./clock { last_minute }
import ./figures { Figures }

pub const most_cars = 280

pub fn inside_line(moments: [Figures]) -> Text {
  points(moments, moment => moment.inside).join(" ")
}

pub fn counted_line(moments: [Figures]) -> Text {
  points(moments, moment => moment.counter).join(" ")
}

// The gap between the lines, wherever the counter is too high.
pub fn high_gap(moments: [Figures]) -> Text {
  gap(moments, moment => max(moment.counter, moment.inside))
}

pub fn low_gap(moments: [Figures]) -> Text {
  gap(moments, moment => min(moment.counter, moment.inside))
}

// The outline goes forward along `edge`, and comes back along the cars that are really inside.
fn gap(moments: [Figures], edge: fn(Figures) -> Int) -> Text {
  (points(moments, edge) + points(moments, moment => moment.inside).reversed()).join(" ")
}

fn points(moments: [Figures], cars: fn(Figures) -> Int) -> List<Text> {
  List.filled_by(moments.size, minute => "{minute},{cars(moments[minute])}")
}

pub fn percent_across(minutes: Int) -> F64 { F64(minutes) * 100.0 / F64(last_minute) }

pub fn percent_up(cars: Int) -> F64 { F64(cars) * 100.0 / F64(most_cars) }

// The multiple of `step` minutes that's nearest to a pointer. It may be outside the day.
pub fn minute_under(x: F64, width: F64, step: Int = 1) -> Int {
  steps = x / max(width, 1.0) * F64(last_minute) / F64(step)
  steps.round().to_int_clamped(0, last_minute) * step
}
