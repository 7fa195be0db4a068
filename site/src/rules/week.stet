// The supervisor's week is so many of each of the three days.
import json { Json }
import ./day { Day }
import ./plan { Plan }
import ./replay { Replay, can_replay, misled_in_all }
import ./scenarios { Scenario }

pub const most_days = 7

pub data ByDay<T> { tuesday: T, friday: T, saturday: T }

pub fn ByDay.on(self, scenario: Scenario) -> read T {
  match scenario {
    :tuesday => @tuesday
    :friday => @friday
    :saturday => @saturday
  }
}

pub fn invented_days() -> ByDay<Day> {
  ByDay {
    tuesday: Scenario.tuesday.day(),
    friday: Scenario.friday.day(),
    saturday: Scenario.saturday.day(),
  }
}

pub type DayCount = Int where 0 <= it <= most_days

pub data Week { tuesdays: DayCount, fridays: DayCount, saturdays: DayCount }
  where 1 <= tuesdays + fridays + saturdays <= most_days

pub Week is Json

pub const usual_week = Week { tuesdays: 4, fridays: 1, saturdays: 1 }

pub fn Week.days_like(self, scenario: Scenario) -> DayCount {
  match scenario {
    :tuesday => @tuesdays
    :friday => @fridays
    :saturday => @saturdays
  }
}

pub table Refusal | reason: Str {
  not_a_count     | "Enter a whole number from 0 to 7."
  no_days         | "A week needs at least one day."
  too_many_days   | "A week can’t have more than 7 days."
}

pub fn Week.set(edit self, scenario: Scenario, days: Int) {
  spec others = old (@tuesdays + @fridays + @saturdays - @days_like(scenario))
  claim succeeds == (days >= 0 and 1 <= others + days <= 7)
  claim every other: Scenario {
    @days_like(other) == if succeeds and other == scenario { days } else { old @days_like(other) }
  }

  count = DayCount.of(days) else fail Refusal.not_a_count
  in_all = @tuesdays + @fridays + @saturdays - @days_like(scenario) + count
  if in_all == 0 { fail Refusal.no_days }
  if in_all > most_days { fail Refusal.too_many_days }
  self = match scenario {
    :tuesday => Week { ..self, tuesdays: count }
    :friday => Week { ..self, fridays: count }
    :saturday => Week { ..self, saturdays: count }
  }
}

pub fn Week.summary(self) -> Text {
  "{@tuesdays.with_noun("Tuesday", "Tuesdays")}, {@fridays.with_noun("Friday", "Fridays")} and "
    + @saturdays.with_noun("Saturday", "Saturdays")
}

pub fn Week.total(self, figure: ByDay<Int>) -> Int {
  claim result == Scenario.all.sum(scenario => @days_like(scenario) * figure.on(scenario))

  @tuesdays * figure.tuesday + @fridays * figure.friday + @saturdays * figure.saturday
}

pub fn misled_by_day(days: ByDay<Day>, plan: Plan) -> ByDay<Int> {
  claim are_figures_of(result, days, plan) and can_replay_all(days, plan)

  ByDay {
    tuesday: Replay(days.tuesday, plan).at_closing().misled(),
    friday: Replay(days.friday, plan).at_closing().misled(),
    saturday: Replay(days.saturday, plan).at_closing().misled(),
  }
}

pub spec fn are_figures_of(misled: ByDay<Int>, days: ByDay<Day>, plan: Plan) -> Bool {
  misled.tuesday == misled_in_all(days.tuesday, plan)
    and misled.friday == misled_in_all(days.friday, plan)
    and misled.saturday == misled_in_all(days.saturday, plan)
}

pub spec fn can_replay_all(days: ByDay<Day>, plan: Plan) -> Bool {
  can_replay(days.tuesday, plan)
    and can_replay(days.friday, plan)
    and can_replay(days.saturday, plan)
}
