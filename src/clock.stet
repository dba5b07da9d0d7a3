// Dates and times, all in Nepal Time. Times are whole seconds, so that they can be printed exactly
// as they were compared.

import time { Date, DayNumber }

pub const minute = 60
pub const hour = 60 * minute
pub const day = 24 * hour

// Seconds since 1970 began in Nepal Time. The range holds any Moment.
pub type Time = Int where -(1 << 40) <= it <= 1 << 40

pub fn midnight(number: DayNumber) -> Time { number * day }

pub fn from_moment(moment: Moment) -> Time { moment.seconds() + 5 * hour + 45 * minute }

expect from_moment(Moment.epoch()) == midnight(0) + 20_700

// The time library only knows UTC, so it's given a Moment whose UTC reading is this local time.
fn as_if_utc(at: Time) -> Moment { Moment.from_seconds(at) }

pub fn date(at: Time) -> Date { time.date(as_if_utc(at)) }

// How finely times of day are printed. Nothing is decided by a rounded time.
pub type Precision = seconds | minutes

// The time that's printed for `at`.
pub fn rounded(at: Time, precision: Precision) -> Time {
  // It's the nearest whole minute, and 30 seconds round up.
  claim if precision == :minutes {
    result % 60 == 0 and -30 < result - at <= 30
  } else {
    result == at
  }

  match precision {
    :seconds => at
    :minutes => (at + 30).floor_div(minute) * minute
  }
}

pub proof fn rounding_keeps_order(earlier: Time, later: Time, precision: Precision) {
  require earlier <= later
  claim rounded(earlier, precision) <= rounded(later, precision)
}

// Such as "06:54:31", or "06:55".
pub fn time_text(at: Time, precision: Precision) -> Text {
  shown = time.time_of_day(as_if_utc(rounded(at, precision)))
  to_the_minute = "{shown.hour.zero_pad(2)}:{shown.minute.zero_pad(2)}"
  match precision {
    :seconds => "{to_the_minute}:{shown.second.zero_pad(2)}"
    :minutes => to_the_minute
  }
}

expect time_text(6 * hour + 42 * minute + 29, :minutes) == "06:42"
expect time_text(6 * hour + 42 * minute + 30, :minutes) == "06:43"

// Such as "01 Jan".
pub fn day_text(at: Time) -> Text {
  shown = date(at)
  "{shown.day.zero_pad(2)} {time.month_names[shown.month - 1][..3]}"
}

pub fn day_and_time_text(at: Time, precision: Precision) -> Text {
  "{day_text(rounded(at, precision))} {time_text(at, precision)}"
}

// To the minute, a time reads just as its rounded second does, date and all, but for the ":00".
pub proof fn minutes_drop_only_zeros(at: Time) {
  // This takes in every covered year. The time library clamps those outside 0 to 9999.
  require at.abs() <= 1000 * 365 * day
  claim if day_and_time_text(at, :minutes) returns short {
    if day_and_time_text(rounded(at, :minutes), :seconds) returns full {
      short.bytes + ":00".bytes == full.bytes
    }
  }

  spec whole = rounded(at, :minutes)
  prove Int(0).zero_pad(2) == "00"
  prove if time_text(at, :minutes) returns short {
    if time_text(whole, :seconds) returns full { short.bytes + ":00".bytes == full.bytes }
  }
}

expect day_and_time_text(-1, :seconds) == "31 Dec 23:59:59"
expect day_and_time_text(3723, :seconds) == "01 Jan 01:02:03"
expect day_and_time_text(-15, :minutes) == "01 Jan 00:00"
expect day_and_time_text(-30, :minutes) == "01 Jan 00:00"
expect day_and_time_text(-31, :minutes) == "31 Dec 23:59"

const weekdays: [Str; 7] = ["Mon", "Tue", "Wed", "Thu", "Fri", "Sat", "Sun"]

pub fn weekday_text(at: Time) -> Str { weekdays[date(at).weekday() - 1] }

expect weekday_text(0) == "Thu"

// Says when something happens in relation to sunrise, as in "3m 05s before".
pub fn offset_text(at: Time, sunrise: Time) -> Text {
  if at == sunrise { return "exactly at" }
  apart = (at - sunrise).abs()
  side = if at < sunrise { "before" } else { "after" }
  "{apart / minute}m {(apart % minute).zero_pad(2)}s {side}"
}

expect offset_text(15, 200) == "3m 05s before" and offset_text(9, 8) == "0m 01s after"
expect offset_text(8, 8) == "exactly at"
