// Times as the API reads and writes them.
import error
import time { Timestamp }
import ../junction { Time }

// Bogotá is five hours behind UTC all year.
const bogota_offset_minutes = -300

// Signals run on whole seconds, so a fraction is refused rather than rounded.
pub fn from_field(field: Str, given: Timestamp) -> Time {
  (seconds, nanoseconds) = given.to_parts()
  whole: Time? = if seconds >= 0 and nanoseconds == 0 { seconds } else { none }
  error.check_field(field, whole, "must be a whole second, in 1970 or later")
}

const horizon = 24h * 366

pub fn upcoming(field: Str, given: Timestamp, now: Time) -> Time {
  at = from_field(field, given)
  if at <= now {
    fail error.with_field(error.bad_request("that time has passed", code: "too_late"), field)
  }

  if at > now + horizon.seconds() {
    fail error.with_field(error.bad_request("that's over a year away", code: "too_early"), field)
  }

  at
}

pub fn in_bogota(at: Time) -> Text {
  Timestamp.of(Moment.from_seconds(at)).format_with_offset(bogota_offset_minutes)
}

expect in_bogota(0) == "1969-12-31T19:00:00-05:00"

// The same for an error's message, which can have numbers in it but no text.
pub fn in_message(at: Time) -> error.Sentence {
  local = Moment.from_seconds(at) + 1m * bogota_offset_minutes
  (date, clock) = (time.date(local), time.time_of_day(local))
  day: error.Sentence = "{date.year}-{two_digits(date.month)}-{two_digits(date.day)}"
  "{day}T{two_digits(clock.hour)}:{two_digits(clock.minute)}:{two_digits(clock.second)}-05:00"
}

fn two_digits(number: Int) -> error.Sentence { "{number / 10}{number % 10}" }

test "a message writes a time as a reply does" (at: u32) {
  expect "{in_message(at)}" == in_bogota(at)
}
