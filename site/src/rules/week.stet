// The supervisor's week is so many of each of the three days.
import ./day { Day }
import ./plan { Plan }
import ./replay { Replay }
import ./scenarios { Scenario }

pub const most_days = 7

pub data ByDay<T> { tuesday: T, friday: T, saturday: T }

pub fn ByDay.on(self, scenario: Scenario) -> read T {
  match scenario {
    :tuesday => @tuesday
    :friday => @friday
    :saturday => @saturday
  }
}

pub fn invented_days() -> ByDay<Day> {
  ByDay {
    tuesday: Scenario.tuesday.day(),
    friday: Scenario.friday.day(),
    saturday: Scenario.saturday.day(),
  }
}

pub type DayCount = Int where 0 <= it <= most_days

pub data Week { tuesdays: DayCount, fridays: DayCount, saturdays: DayCount }
  where 1 <= tuesdays + fridays + saturdays <= most_days

pub const usual_week = Week { tuesdays: 4, fridays: 1, saturdays: 1 }

pub fn Week.total(self, figure: ByDay<Int>) -> Int {
  @tuesdays * figure.tuesday + @fridays * figure.friday + @saturdays * figure.saturday
}

pub fn misled_by_day(days: ByDay<Day>, plan: Plan) -> ByDay<Int> {
  ByDay {
    tuesday: Replay(days.tuesday, plan).at_closing().misled(),
    friday: Replay(days.friday, plan).at_closing().misled(),
    saturday: Replay(days.saturday, plan).at_closing().misled(),
  }
}
