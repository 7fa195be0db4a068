import random
import ./busy_times { all_free }
import ./clock { at, time_text }
import ./plan { CountTime, count_times }
import ./replay { Replay }
import ./week { invented_days, usual_week }

fn found(
  closes_at: Threshold = 200,
  has_timers: Bool = false,
  week: Week = usual_week,
  busy: Busy = all_free,
) -> List<Text> {
  search(invented_days(), Terms { closes_at, has_timers, week, busy })
    .map(finding => match finding {
      :best(rota) => {
        ByDay { tuesday, friday, saturday } = rota.misled
        describe(rota.plan.counts, [tuesday, friday, saturday], week.total(rota.misled))
      }
      :too_few_times => "too few"
      :no_better(fewer) => "no better than {week.total(fewer.misled)}"
    })
}

fn describe(times: [CountTime], by_day: [Int], total: Int) -> Text {
  "{times.map(time => time_text(time)).join(" ")} ({by_day.map(n => "{n}").join(", ")}; {total})"
}

fn only_free(times: [CountTime]) -> Busy {
  Busy { times: Set.of(count_times.filter(time => not times.has(time))) }
}

test "each further count helps in the usual week" {
  set_time_limit(120s)
  expect found() == [
    "08:00 (20, 68, 114; 262)",
    "08:30 18:30 (11, 0, 67; 111)",
    "08:30 17:00 19:30 (0, 0, 54; 54)",
    "08:00 11:30 17:00 19:30 (0, 0, 22; 22)",
  ]
}

test "a week of one day each has other rotas" {
  set_time_limit(120s)
  expect found(week: Week { tuesdays: 1, fridays: 1, saturdays: 1 }) == [
    "08:00 (20, 68, 114; 202)",
    "11:30 18:30 (30, 0, 32; 62)",
    "08:00 11:30 18:30 (11, 0, 31; 42)",
    "08:00 11:30 17:00 19:30 (0, 0, 22; 22)",
  ]
}

test "one count is enough for a Friday alone" {
  expect found(week: Week { tuesdays: 0, fridays: 1, saturdays: 0 })
    == ["17:00 (132, 0, 155; 0)", "no better than 0", "no better than 0", "no better than 0"]
}

test "a fourth count is no help with FULL at 210" {
  set_time_limit(120s)
  expect found(closes_at: 210) == [
    "10:30 (30, 62, 104; 286)",
    "10:30 17:00 (30, 0, 47; 167)",
    "10:30 17:00 19:30 (28, 0, 47; 159)",
    "no better than 159",
  ]
}

test "the rotas keep out of busy rush hours" {
  set_time_limit(120s)
  rush_hours =
    count_times.filter(time => at(7, 30) <= time <= at(9, 30) or at(16, 30) <= time <= at(18, 30))
  expect found(busy: Busy { times: Set.of(rush_hours) }) == [
    "10:00 (29, 73, 120; 309)",
    "10:00 19:00 (11, 0, 103; 147)",
    "10:00 16:00 19:30 (0, 34, 54; 88)",
    "10:00 15:30 19:00 19:30 (0, 0, 54; 54)",
  ]
}

test "too few free times is the reason, even where fewer counts do as well" {
  expect found(busy: only_free([at(8, 30), at(21, 30)]))
    == ["08:30 (29, 70, 120; 306)", "no better than 306", "too few", "too few"]
  expect found(busy: only_free([at(21, 30)]))
    == ["no better than 881", "too few", "too few", "too few"]
  expect found(busy: only_free([])) == ["too few", "too few", "too few", "too few"]
}

// Replays every rota whole, and sorts them by drivers misled in the week, and then earliest first.
fn plainly_found(
  closes_at: Threshold,
  has_timers: Bool,
  week: Week,
  free: [CountTime],
) -> List<Text> {
  days = invented_days()
  var rotas: List<List<CountTime>> = [[]]
  for time in free.sorted() {
    rotas += rotas.filter(times => times.size < 4).map(times => times + [time])
  }

  ranked = rotas
    .map(times => {
      by_day = [days.tuesday, days.friday, days.saturday].map(
        day => Replay(day, Plan(closes_at, times, has_timers: has_timers)).at_closing().misled()
      )
      total = by_day[0] * week.tuesdays + by_day[1] * week.fridays + by_day[2] * week.saturdays
      (total, times, by_day)
    })
    .sorted()

  [1, 2, 3, 4].map(size => {
    (total, times, by_day) = ranked.first_where(rota => rota.1.size == size) else return "too few"
    with_fewer = ranked.filter(rota => rota.1.size < size)[0].0
    if with_fewer <= total { "no better than {with_fewer}" } else { describe(times, by_day, total) }
  })
}

test "the search agrees with replaying every rota" (closes_at: Threshold, week: Week, seed: u32) {
  set_time_limit(120s)
  var rng = random.new(seed), times = copy count_times
  rng.shuffle(edit times)
  free = times[..rng.between(3, 6)]
  for has_timers in [false, true] {
    expect found(closes_at: closes_at, has_timers: has_timers, week: week, busy: only_free(free))
      == plainly_found(closes_at, has_timers, week, free)
  }
}
