// The tests' own clock. It's kept apart from calendar.stet, so that a slip there can't change what
// the tests expect too.

// Twelve working hours from 7am, and then the night.
pub const turns_per_day = 13

pub const sunday_7am = 78
pub const sunday_1pm = 84
pub const sunday_2pm = 85
pub const sunday_6pm = 89
pub const sunday_night = 90
pub const weeks_end = 91

// Monday is day 0.
pub fn day_of(turn: Int) -> Int { turn / turns_per_day }

// 7am is hour 0.
pub fn hour_of(turn: Int) -> Int { turn % turns_per_day }

pub fn is_5pm(turn: Int) -> Bool { hour_of(turn) == 10 }

pub fn is_6pm(turn: Int) -> Bool { hour_of(turn) == 11 }

pub fn is_night(turn: Int) -> Bool { hour_of(turn) == 12 }

// The night that ends that turn's day.
pub fn tonight(turn: Int) -> Int { (day_of(turn) + 1) * turns_per_day - 1 }

pub fn working_hours(from: Int, to: Int) -> Int {
  List.filled_by(to - from, ahead => from + ahead).count(turn => not is_night(turn))
}
