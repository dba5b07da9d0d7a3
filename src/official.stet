// The official Bikram Sambat year, whose first date and months' lengths come from the shop.

import time { Date, DayNumber }
import ./clock { Time }
import ./sankrantis { Month }

// These are the years that lie wholly within 1600 to 2399 AD.
pub type Year = Int where 1657 <= it <= 2455, "must be from 1657 to 2455 BS"

type Length = Int where 29 <= it <= 32

// How many dates each month has, from Baisakh to Chaitra.
pub data Lengths { dates: List<Length> } where dates.size == 12

pub Lengths is Shown {
  fn text(self) -> Text { @dates.map(length => "{length}").join(",") }
}

pub Lengths is FromText {
  misfit = "must be twelve lengths from 29 to 32, with commas between them"

  fn read(text: Str) -> Lengths? {
    var dates = List<Length>()
    for part in text.split(',') { dates.push(try Length.of(try part.parse_digits(10))) }
    if dates.size != 12 { return none }
    Lengths { dates }
  }
}

// Its dates run from `first` to `last`, including both.
pub data OfficialMonth {
  year: Year,
  month: Month,
  first: DayNumber,
  last: DayNumber,
  sankranti: Time,
} where first <= last

// A month would begin too far from its sankranti, so the date or a length must be wrong.
pub data Misplaced { year: Int, month: Month, first: Date, sankranti: Date }

pub Misplaced is Shown {
  fn text(self) -> LogLine {
    name = sankrantis.name(@month)
    "1 {name} {@year} would be {@first}, more than two days from its sankranti on {@sankranti}"
  }
}

fn is_near(first: DayNumber, sankranti: Time) -> Bool {
  (first - sankranti.floor_div(clock.day)).abs() <= 2
}

fn check_start(year: Int, month: Month, first: DayNumber, sankranti: Time) {
  if is_near(first, sankranti) { return }
  fail Misplaced {
    year,
    month,
    first: Date.from_day_number(first),
    sankranti: clock.date(sankranti),
  }
}

// Lists a year's twelve months, given the date of 1 Baisakh.
pub fn months(year: Year, starts: Date, lengths: Lengths) -> List<OfficialMonth> {
  times = sankrantis.from_baisakh(year - 57)
  var listed = List<OfficialMonth>(), first = starts.day_number()
  for i, length in lengths.dates {
    month = i + 1
    check_start(year, month, first, times[i])
    listed.push(OfficialMonth { year, month, first, last: first + length - 1, sankranti: times[i] })
    first += length
  }

  check_start(year + 1, 1, first, times[12])  // Nothing else would notice a wrong Chaitra.
  listed
}
