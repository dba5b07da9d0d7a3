import time { Date, DayNumber }
import ./clock { Time }
import ./shop { Longitudes, Shop, SunriseTime }
import ./tithi { Tithi }

// 1600 to 2399.
pub type CoveredTime = Int where -135_140 * 86_400 <= it < 157_054 * 86_400
pub type CoveredDay = DayNumber where -135_140 <= it < 157_054

pub fn date(text: Str) -> Date { Date.parse(text) else panic("not a date") }

// Reads a time such as "2024-04-08T18:21:00".
pub fn utc(text: Str) -> Time {
  clock.from_moment(time.parse("{text}Z") else panic("not a time"))
}

// The spec's definition of a tithi, with no boundaries to solve for.
pub fn plain_tithi(at: Time) -> Int {
  sky = Shop.longitudes(at)
  ((sky.moon + 360_000_000 - sky.sun) % 360_000_000) / 12_000_000 + 1
}

// The sun's month, with no sankrantis to solve for. Angles are multiplied by the seconds in 365.25
// days, so that nothing is rounded.
pub fn plain_sun_month(at: Time) -> Int {
  since_2000 = at - utc("1999-12-31T18:15:00")
  rest = (Shop.longitudes(at).sun - 23_857_000) * 31_557_600 - 13_970 * since_2000
  rest.floor_div(30_000_000 * 31_557_600).floor_mod(12) + 1
}

// When the sun rises in the made-up skies.
pub const six_am = 6 * clock.hour

// A sky whose sun rises at six every day, and whose moon gains `pace` on it in each second.
pub data SteadySky { pace: Int, new_moon: Time = 0 }

pub SteadySky is Shop {
  fn longitudes(self, at: Time) -> Longitudes {
    Longitudes { sun: 0, moon: ((at - @new_moon) * @pace).floor_mod(360_000_000) }
  }

  fn sunrise(self, _day: DayNumber) -> SunriseTime { six_am }
  fn old_tithis(self, _first: DayNumber, _count: Size) -> List<Tithi> { panic("not needed") }
}

// A sky with Baisakh's sankranti and a new moon at chosen times. Each of the sun's months lasts
// `month` seconds, and each lunation 29 and a half days.
pub data TurningSky {
  month: Int,
  sankranti: Time,
  new_moon: Time = 0,
  sun_rises: SunriseTime = six_am,
}

pub const lunation = 29 * clock.day + 12 * clock.hour

// A long month can hold a whole lunation, and a lunation can hold a whole short month.
pub const long_month = 31 * clock.day
pub const short_month = 29 * clock.day + 6 * clock.hour

pub TurningSky is Shop {
  fn longitudes(self, at: Time) -> Longitudes {
    ayanamsa = 23_857_000 + (13_970 * (at - 946_684_800)).ceil_div(31_557_600)
    sun = ayanamsa + ((at - @sankranti) * 30_000_000).floor_div(@month)
    moon = sun + ((at - @new_moon) * 360_000_000).floor_div(lunation)
    Longitudes { sun: sun.floor_mod(360_000_000), moon: moon.floor_mod(360_000_000) }
  }

  fn sunrise(self, _day: DayNumber) -> SunriseTime { @sun_rises }
  fn old_tithis(self, _first: DayNumber, _count: Size) -> List<Tithi> { panic("not needed") }
}
