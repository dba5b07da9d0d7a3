// The print shop's older C module, legacy/panchanga.c. shop.c answers this port, in a sandbox.
//
// The C code isn't trusted, so each of its answers has a narrow type, which is tested as it
// arrives.

import time { DayNumber }
import ./clock { Time }
import ./tithi { Tithi }

// Angles are whole millionths of a degree. The moon gains about 140 of them on the sun in a second.
pub const degree = 1_000_000
pub type Angle = Int where 0 <= it < 360 * degree

pub data Longitudes { sun: Angle, moon: Angle }

// Seconds after midnight. In Kathmandu the sun always rises well within 04:00 to 08:00.
pub type SunriseTime = Int where 4 * clock.hour <= it <= 8 * clock.hour

pub port Shop {
  longitudes(at: Time) readonly -> Longitudes
  sunrise(day: DayNumber) readonly -> SunriseTime

  // The old reckoning, which advances in fixed steps: the tithi of each of `count` dates.
  old_tithis(first: DayNumber, count: Size) readonly -> List<Tithi>
    guarded claim result.size == count
}
