// These tests call the real C code, in its sandbox.

import ./helpers { date, utc }

// Meeus's examples 25.a and 47.a are at midnight in uniform time, a minute ahead of UTC in 1992.
test "the sun and the moon are within a hundredth of a degree of the textbook's examples" {
  expect (Shop.longitudes(utc("1992-10-12T23:59:01")).sun - 199_904_190).abs() < degree / 100
  expect (Shop.longitudes(utc("1992-04-11T23:59:01")).moon - 133_162_655).abs() < degree / 100
}

test "the sun rises in Kathmandu within two minutes of its known times" {
  (day, hour, minute) = each(
    ("2024-01-10", 6, 56),
    ("2024-03-20", 6, 7),
    ("2024-06-21", 5, 9),
    ("2024-09-22", 5, 52),
    ("2024-12-21", 6, 50),
  )

  known = hour * clock.hour + minute * clock.minute
  expect (Shop.sunrise(date(day).day_number()) - known).abs() <= 2 * clock.minute
}

test "the old reckoning gives festivals their tithis" {
  (day, expected) = each(
    ("2024-05-23", "Shukla 15 Purnima"),   // Buddha Jayanti
    ("2024-09-02", "Krishna 15 Aunsi"),    // Kushe Aunsi
    ("2024-09-06", "Shukla 3 Tritiya"),    // Teej
    ("2024-10-03", "Shukla 1 Pratipada"),  // Ghatasthapana
  )

  expect Shop.old_tithis(date(day).day_number(), 1).map(tithi.name) == [expected]
}

test "the old reckoning doesn't depend on the date that it starts from" (later: u8) {
  first = date("2028-01-01").day_number()
  count = Int(later) % 40
  expect Shop.old_tithis(first, 40)[count..] == Shop.old_tithis(first + count, 40 - count)[..]
}

// The sun's height over Kathmandu, in degrees. This goes by sidereal time, where the C module goes
// by the equation of time.
fn sun_height(at: Time) -> F64 {
  since_2000 = F64(at - utc("2000-01-01T12:00:00")) / 86_400.0
  longitude = (F64(Shop.longitudes(at).sun) / 1e6).to_radians()
  tilt = (23.4393 - 3.563e-7 * since_2000).to_radians()
  sidereal = (280.46061837 + 360.98564736629 * since_2000 + 85.324).to_radians()
  latitude = F64(27.7172).to_radians()
  toward_meridian = sidereal.cos() * longitude.cos() + sidereal.sin() * tilt.cos() * longitude.sin()

  sine = latitude.sin() * tilt.sin() * longitude.sin() + latitude.cos() * toward_meridian
  sine.asin().to_degrees()
}

test "from 1600 to 2399, the sun crosses the horizon within ten seconds of each sunrise" {
  for day in date("1600-01-01").day_number()..date("2400-01-01").day_number() by 29 {
    sunrise = clock.midnight(day) + Shop.sunrise(day)
    expect sun_height(sunrise - 10) < -0.833 < sun_height(sunrise + 10)
  }
}

test "a sunrise just short of one of the old reckoning's steps isn't rounded up to it" {
  expect Shop.sunrise(date("1761-03-27").day_number()) == 6 * clock.hour - 1
}
