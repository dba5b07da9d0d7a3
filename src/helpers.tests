import time { Date }
import ./clock { Time }

pub fn date(text: Str) -> Date { Date.parse(text) else panic("not a date") }

// Reads a time such as "2024-04-08T18:21:00".
pub fn utc(text: Str) -> Time {
  clock.from_moment(time.parse("{text}Z") else panic("not a time"))
}
