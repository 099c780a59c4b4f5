// Times in a scene, and its clock.
import time
import server/scenarios
import ../../api/times

// A time of day in Bogotá, on the day when a scene runs or a later one. Each begins just after
// 04:00.
pub fn at(time_of_day: Str, days_later: Int = 0) -> Text {
  day = time.Date { year: 2027, month: 3, day: 1 }.plus_days(days_later) else panic("it's a date")
  "{day}T{time_of_day}-05:00"
}

// The time of day in one of the API's timestamps, such as "07:00:35".
pub fn clock_time(timestamp: Str) -> Text { timestamp[11..19] }

// The scene's time, or a later one, as the API writes it.
pub fn from_now(later: Duration = 0s) -> Text { times.in_bogota((Clock.now() + later).seconds()) }

// This aims at the middle of the second, since the clock only moves by whole milliseconds.
pub fn set_clock(time_of_day: Str, days_later: Int = 0) {
  wanted = time.parse(at(time_of_day, days_later)) else panic("it's a time")
  scenarios.move_clock(wanted + 500ms - Clock.now())
}
