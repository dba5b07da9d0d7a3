// The sun's twelve months, each of which begins at a sankranti.

import time { YearMonth }
import ./clock { Time }
import ./shop { Angle, Shop, degree }
import ./solver { circle }

// Baisakh is 1. The sun's months lend their names to the official months and the lunar ones.
pub type Month = Int where 1 <= it <= 12

pub fn next(month: Month) -> Month { month % 12 + 1 }

const names: [Str; 12] = [
  "Baisakh", "Jestha", "Asar", "Shrawan", "Bhadra", "Asoj",
  "Kartik", "Mangsir", "Poush", "Magh", "Falgun", "Chaitra",
]

pub fn name(month: Month) -> Str { names[month - 1] }

expect name(1) == "Baisakh" and name(next(11)) == "Chaitra" and next(12) == 1

const month_angle = 30 * degree

// A real month lasts from about 29.4 to 31.5 days, so its end is looked for between these.
pub const shortest = 29 * clock.day
pub const longest = 32 * clock.day

// The sun is in a month from the sankranti `begins` up to, but not including, the sankranti `ends`.
pub data SunMonth { month: Month, begins: Time, ends: Time }
  where shortest <= ends - begins <= longest

// The C module's sun didn't reach a sankranti at anything like the real sun's pace.
pub data NoSankranti { after: Time }

const start_of_2000 = 10_957 * clock.day
const julian_year = 365 * clock.day + 6 * clock.hour

// This rounds up. The sun's longitude is whole, so what's left of it then reaches a multiple of 30
// degrees in the same second as it would with no rounding.
fn ayanamsa(at: Time) -> Int {
  23_857_000 + (13_970 * (at - start_of_2000)).ceil_div(julian_year)
}

fn sidereal_sun(at: Time) -> Angle { (Shop.longitudes(at).sun - ayanamsa(at)).floor_mod(circle) }

// Finds the sankranti that begins a month after `from`, and no later than `to`.
fn solve_start(month: Month, from: Time, to: Time) -> Time {
  require from < to

  solver.first_second((month - 1) * month_angle, from, to, at => sidereal_sun(at))
    else fail NoSankranti { after: from }
}

fn month_from(month: Month, begins: Time) -> SunMonth {
  SunMonth { month, begins, ends: solve_start(next(month), begins + shortest, begins + longest) }
}

// Lists the sun's months from the one that it's in at `from` to the one that it's in at `to`.
pub fn months_over(from: Time, to: Time) -> List<SunMonth> {
  first = sidereal_sun(from) / month_angle + 1
  var latest = month_from(first, solve_start(first, from - longest, from))
  var months: List<SunMonth> = [latest]
  while latest.ends <= to {
    latest = month_from(next(latest.month), latest.ends)
    months.push(latest)
  }

  months
}

// Lists the twelve sankrantis from Baisakh's in an AD year, and then the next Baisakh's.
pub fn from_baisakh(year: time.Year) -> List<Time> {
  // Baisakh's drifts from 8 April in 1600 to 20 April in 2399.
  april = clock.midnight(YearMonth { year, month: 4 }.first_day().day_number())
  var found: List<Time> = [solve_start(1, april, april + 30 * clock.day)]
  for month in 1..13 { found.push(month_from(month, found[month - 1]).ends) }
  found
}
