// The garage's day runs from 06:00 to 22:00, and is replayed a minute at a time.

pub const opening_hour = 6
pub const closing_hour = 22
pub const last_minute = (closing_hour - opening_hour) * 60

// A moment of the day, in minutes since the garage opened.
pub type Minute = Int where 0 <= it <= last_minute

// The moment at which the clock on the wall shows this time.
pub fn at(hour: Int, minute: Int) -> Minute { (hour - opening_hour) * 60 + minute }

pub fn time_text(minute: Minute) -> Text {
  "{(opening_hour + minute / 60).zero_pad(2)}:{(minute % 60).zero_pad(2)}"
}

expect [0, at(9, 5), last_minute].map(minute => time_text(minute)) == ["06:00", "09:05", "22:00"]
