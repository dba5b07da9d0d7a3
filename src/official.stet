// The official Bikram Sambat year, whose first date and months' lengths come from the shop.

import time { Date, DayNumber }
import ./clock { Time }
import ./sankrantis { Month }

// These are the years that lie wholly within 1600 to 2399 AD.
pub type Year = Int where 1657 <= it <= 2455, "must be from 1657 to 2455 BS"

type Length = Int where 29 <= it <= 32

// How many dates each month has, from Baisakh to Chaitra.
pub data Lengths { dates: List<Length> } where dates.size == 12

pub Lengths is Shown {
  fn text(self) -> Text { @dates.map(length => "{length}").join(",") }
}

pub Lengths is FromText {
  misfit = "must be twelve lengths from 29 to 32, with commas between them"

  fn read(text: Str) -> Lengths? {
    var dates = List<Length>()
    for part in text.split(',') { dates.push(try Length.of(try part.parse_digits(10))) }
    if dates.size != 12 { return none }
    Lengths { dates }
  }
}

// Its dates run from `first` to `last`, including both.
pub data OfficialMonth {
  year: Year,
  month: Month,
  first: DayNumber,
  last: DayNumber,
  sankranti: Time,
} where first <= last

// A month would begin too far from its sankranti, so the date or a length must be wrong.
pub data Misplaced { year: Int, month: Month, first: Date, sankranti: Date }

pub Misplaced is Shown {
  fn text(self) -> LogLine {
    name = sankrantis.name(@month)
    "1 {name} {@year} would be {@first}, more than two days from its sankranti on {@sankranti}"
  }
}

// The lengths add up to a year that can't exist.
pub data WrongTotal { dates: Int }

pub WrongTotal is Shown {
  fn text(self) -> LogLine {
    "the lengths add up to {@dates} dates, but a year has 365 or 366"
  }
}

// Whether a time is on this date, or on one of the two dates either side of it.
spec fn is_within_two_days(number: Int, at: Int) -> Bool {
  (number - 2) * 86_400 <= at < (number + 3) * 86_400
}

fn is_near(first: DayNumber, sankranti: Time) -> Bool {
  claim result == is_within_two_days(first, sankranti)

  (first - sankranti.floor_div(clock.day)).abs() <= 2
}

fn check_start(year: Int, month: Month, first: DayNumber, sankranti: Time) {
  if is_near(first, sankranti) { return }
  fail Misplaced {
    year,
    month,
    first: Date.from_day_number(first),
    sankranti: clock.date(sankranti),
  }
}

// The date that comes after this many of the year's months.
spec fn date_after(count: Int, starts: Date, lengths: Lengths) -> Int {
  starts.day_number() + lengths.dates.first_items(max(0, min(count, 12))).sum()
}

// Lists a year's twelve months, given the date of 1 Baisakh.
pub fn months(year: Year, starts: Date, lengths: Lengths) -> List<OfficialMonth> {
  // The months have their given lengths, and no date is left out or in two of them.
  claim if succeeds {
    result.size == 12 and every i, listed in result {
      listed.year == year
        and listed.month == i + 1
        and listed.first == date_after(i, starts, lengths)
        and listed.last + 1 == date_after(i + 1, starts, lengths)
    }
  }

  claim if succeeds { 365 <= result[11].last - result[0].first + 1 <= 366 }
  claim if succeeds {
    any sankrantis.from_baisakh(ad) returned times {
      ad == year - 57 and every i, listed in result { times.get(i) == listed.sankranti }
    }
  }

  // Once its sankrantis are found, a year is refused just if one of the thirteen dates is
  // misplaced, or else if its total is wrong.
  claim every sankrantis.from_baisakh(_) returned times {
    if not every i, at in times { is_within_two_days(date_after(i, starts, lengths), at) } {
      fails Misplaced { .. }
    } else if not 365 <= lengths.dates.sum() <= 366 {
      fails WrongTotal { dates } and dates == lengths.dates.sum()
    } else {
      succeeds
    }
  }

  times = sankrantis.from_baisakh(year - 57)
  var found = List<OfficialMonth>(), first = starts.day_number()
  for i, length in lengths.dates {
    invariant found.size == i and first == date_after(i, starts, lengths)
    invariant every j in 0..i { is_within_two_days(date_after(j, starts, lengths), times[j]) }

    month = i + 1
    check_start(year, month, first, times[i])
    found.push(OfficialMonth { year, month, first, last: first + length - 1, sankranti: times[i] })
    first += length
  }

  check_start(year + 1, 1, first, times[12])

  // This comes last, since a misplaced month says more about which length is wrong.
  total = lengths.dates.sum()
  if total is not 365 | 366 { fail WrongTotal { dates: total } }
  found
}
