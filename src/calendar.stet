// The week is a row of turns. Each day has a turn for each working hour, and one for the night.

const day_names = ["Monday", "Tuesday", "Wednesday", "Thursday", "Friday", "Saturday", "Sunday"]
const first_hour = 7
const hours_per_day = 12
const turns_per_day = hours_per_day + 1
pub const turns_per_week = 7 * turns_per_day

pub type Turn = Int where 0 <= it < turns_per_week

// The start of a turn, or the end of the week.
pub type Time = Int where 0 <= it <= turns_per_week

// The rules give each day twelve hours and a night.
pub spec fn is_morning(time: Int) -> Bool { time % 13 == 0 }

// The turns that claims name. They're spelled out, so that a slip in a constant can't move them
// too.
pub spec fn sunday_2pm() -> Int { 85 }
pub spec fn sunday_6pm() -> Int { 89 }
pub spec fn sunday_night() -> Int { 90 }

pub fn is_night(time: Time) -> Bool {
  claim result == is_morning(time + 1)

  time % turns_per_day == hours_per_day
}

// True if at least two of the week's working hours begin at or after that time.
pub spec fn leaves_two_working_hours(time: Int) -> Bool {
  any first in time..turns_per_week {
    any second in first + 1..turns_per_week {
      not is_morning(first + 1) and not is_morning(second + 1)
    }
  }
}

pub fn next_morning(turn: Turn) -> Time { (turn / turns_per_day + 1) * turns_per_day }

spec fn working_hours_from(time: Int) -> Int {
  if time >= 91 { return 0 }
  working_hours_from(time + 1) + if is_morning(time + 1) { 0 } else { 1 }
}

pub fn working_hours_left(time: Time) -> Int {
  // Each of the week's remaining turns counts as one, unless it's a night.
  claim result == working_hours_from(time)

  (turns_per_week - time) - (day_names.size - time / turns_per_day)
}

// Counts working hours only.
pub fn hours_between(from: Time, to: Time) -> Int {
  working_hours_left(from) - working_hours_left(to)
}

pub fn day_name(turn: Turn) -> Str { day_names[turn / turns_per_day] }

pub fn hour_name(turn: Turn) -> Text {
  if is_night(turn) { "night" } else { clock_time(turn) }
}

// When a turn begins.
pub fn clock_time(turn: Turn) -> Text {
  hour = first_hour + turn % turns_per_day
  if hour < 12 { "{hour}am" } else if hour == 12 { "noon" } else { "{hour - 12}pm" }
}

expect [0, 5, 11, 12, 13].map(turn => hour_name(turn)) == ["7am", "noon", "6pm", "night", "7am"]
expect day_name(12) == "Monday" and day_name(13) == "Tuesday" and day_name(90) == "Sunday"
expect next_morning(0) == 13 and next_morning(12) == 13 and next_morning(90) == turns_per_week
expect [0, 12, 13, 90, 91].map(time => working_hours_left(time)) == [84, 72, 72, 0, 0]
expect hours_between(0, 4) == 4 and hours_between(11, 13) == 1
