// The sun's twelve months, each of which begins at a sankranti.

import time { YearMonth }
import ./clock { Time }
import ./periods { Period, is_unbroken }
import ./shop { Angle, Shop, degree }
import ./solver { circle }

// Baisakh is 1. The sun's months lend their names to the official months and the lunar ones.
pub type Month = Int where 1 <= it <= 12

pub fn next(month: Month) -> Month { month % 12 + 1 }

const names: [Str; 12] = [
  "Baisakh", "Jestha", "Asar", "Shrawan", "Bhadra", "Asoj",
  "Kartik", "Mangsir", "Poush", "Magh", "Falgun", "Chaitra",
]

pub fn name(month: Month) -> Str { names[month - 1] }

expect name(1) == "Baisakh" and name(next(11)) == "Chaitra" and next(12) == 1

const month_angle = 30 * degree

// A real month lasts from about 29.4 to 31.5 days, so its end is looked for between these.
pub const shortest_sun_month = 29 * clock.day
pub const longest_sun_month = 32 * clock.day

// The sun is in a month from the sankranti `begins` up to, but not including, the sankranti `ends`.
pub data SunMonth { month: Month, begins: Time, ends: Time }
  where shortest_sun_month <= ends - begins <= longest_sun_month

pub SunMonth is Period {
  fn start(self) -> Time { @begins }
  fn end(self) -> Time { @ends }
  spec fn is_numbered_after(self, before: SunMonth) -> Bool { @month == before.month % 12 + 1 }
}

// The C module's sun didn't reach a sankranti at anything like the real sun's pace.
pub data NoSankranti { after: Time }

pub NoSankranti is Shown {
  fn text(self) -> LogLine {
    "the C module's sun reaches no sankranti near {clock.date(@after)}"
  }
}

// Whether an angle has come to this many thirties of degrees, and hasn't yet gone half a circle
// further.
spec fn has_reached(angle: Int, thirties: Int) -> Bool {
  (angle - thirties * 30_000_000).floor_mod(360_000_000) < 180_000_000
}

// Whether the C module has shown that the sun enters this month in this very second.
pub spec fn is_sankranti(second: Int, month: Int) -> Bool {
  (any sidereal_sun(at) returned angle { at == second - 1 and not has_reached(angle, month - 1) })
    and (any sidereal_sun(at) returned angle { at == second and has_reached(angle, month - 1) })
}

pub spec fn is_solved_sun_month(sun: SunMonth) -> Bool {
  is_sankranti(sun.begins, sun.month) and is_sankranti(sun.ends, sun.month % 12 + 1)
}

const start_of_2000 = 10_957 * clock.day
const julian_year = 365 * clock.day + 6 * clock.hour

// This rounds up. The sun's longitude is whole, so what's left of it then reaches a multiple of 30
// degrees in the same second as it would with no rounding.
fn ayanamsa(at: Time) -> Int {
  23_857_000 + (13_970 * (at - start_of_2000)).ceil_div(julian_year)
}

fn sidereal_sun(at: Time) -> Angle {
  // Angles are multiplied by the seconds in 365.25 days, so that the ayanamsa is exact.
  claim any Shop.longitudes(asked) returned sky {
    rest = (sky.sun - 23_857_000) * 31_557_600 - 13_970 * (at - 946_684_800)
    asked == at and result == rest.floor_div(31_557_600).floor_mod(360_000_000)
  }

  (Shop.longitudes(at).sun - ayanamsa(at)).floor_mod(circle)
}

// Finds the sankranti that begins a month after `from`, and no later than `to`.
fn solve_sankranti(month: Month, from: Time, to: Time) -> Time {
  require from < to
  claim if succeeds { from < result <= to and is_sankranti(result, month) }

  solver.first_second((month - 1) * month_angle, from, to, at => sidereal_sun(at))
    else fail NoSankranti { after: from }
}

fn month_from(month: Month, begins: Time) -> SunMonth {
  claim if succeeds {
    result.month == month and result.begins == begins and is_sankranti(result.ends, month % 12 + 1)
  }

  ends = solve_sankranti(next(month), begins + shortest_sun_month, begins + longest_sun_month)
  SunMonth { month, begins, ends }
}

// Lists the sun's months from the one that it's in at `from` to the one that it's in at `to`.
pub fn months_over(from: Time, to: Time) -> List<SunMonth> {
  claim if succeeds {
    result.size > 0 and result[0].begins <= from and to < result[result.size - 1].ends
  }

  claim if succeeds { is_unbroken(result) }
  claim if succeeds {
    every sun in result { is_solved_sun_month(sun) }
  }

  month = sidereal_sun(from) / month_angle + 1
  first = month_from(month, solve_sankranti(month, from - longest_sun_month, from))
  periods.run_to(first, to, sun => month_from(next(sun.month), sun.ends))
}

// Lists the twelve sankrantis from Baisakh's in an AD year, and then the next Baisakh's.
pub fn from_baisakh(year: time.Year) -> List<Time> {
  claim if succeeds {
    result.size == 13 and every i, at in result { is_sankranti(at, i % 12 + 1) }
  }

  // They're the sankrantis of this year, and not of another.
  claim if succeeds {
    0 < result[0] - YearMonth { year, month: 4 }.first_day().day_number() * 86_400 <= 30 * 86_400
      and every i in 1..13 {
        shortest_sun_month <= result[i] - result[i - 1] <= longest_sun_month
      }
  }

  // Baisakh's drifts from 8 April in 1600 to 20 April in 2399.
  april = clock.midnight(YearMonth { year, month: 4 }.first_day().day_number())
  var found: List<Time> = [solve_sankranti(1, april, april + 30 * clock.day)]
  for month in 1..13 { found.push(month_from(month, found[month - 1]).ends) }

  found
}
