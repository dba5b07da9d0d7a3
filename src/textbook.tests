// Checks the boundaries against astronomy that doesn't come from the C module: known phases of the
// moon, and the longer series in Meeus's Astronomical Algorithms.

import ./boundaries { solve_boundary, spans_over }
import ./clock { Time }
import ./helpers { CoveredTime, utc }

test "boundaries are within three minutes of known phases of the moon" {
  (moment, ending) = each(
    ("1977-02-18T03:36:54", 30),  // Meeus's example 49.a
    ("1999-08-11T11:08:30", 30),  // Eclipses of the sun
    ("2017-08-21T18:30:10", 30),
    ("2024-04-08T18:20:50", 30),
    ("2018-07-27T20:20:20", 15),  // Eclipses of the moon
    ("2019-01-21T05:16:00", 15),
    ("2022-11-08T11:02:10", 15),
  )

  known = utc(moment)
  span = spans_over(known - clock.hour, known - clock.hour)[0]
  expect span.tithi == ending and (span.ends - known).abs() <= 3 * clock.minute
}

// How many seconds clocks lag uniform time. The textbook's series share this with the C module.
fn clock_lag(centuries: F64) -> F64 { -20.0 + 32.0 * (centuries + 1.8) * (centuries + 1.8) }

// The time of a new or full moon by Meeus's chapter 49, which has a series of its own and needs no
// longitudes. `k` counts lunar months from January 2000, and ends in .5 for a full moon.
fn textbook_phase(k: F64) -> Time {
  t = k / 1236.85
  e = 1.0 - 0.002516 * t
  sun = 2.5534 + 29.1053567 * k
  moon = 201.5643 + 385.81693528 * k + 0.0107582 * t * t + 0.00001238 * t * t * t
  node = 160.7108 + 390.67050284 * k - 0.0016118 * t * t
  is_new = k == k.floor()
  terms = [
    (if is_new { -0.40720 } else { -0.40614 }, moon),
    (e * if is_new { 0.17241 } else { 0.17302 }, sun),
    (0.01611, 2.0 * moon),
    (0.01041, 2.0 * node),
    (0.00737 * e, moon - sun),
    (-0.00514 * e, moon + sun),
    (0.00208 * e * e, 2.0 * sun),
    (-0.00111, moon - 2.0 * node),
    (-0.00057, moon + 2.0 * node),
    (0.00056 * e, 2.0 * moon + sun),
    (-0.00042, 3.0 * moon),
    (0.00042 * e, sun + 2.0 * node),
    (0.00038 * e, sun - 2.0 * node),
    (-0.00024 * e, 2.0 * moon - sun),
    (-0.00017, 124.7746 - 1.56375588 * k),
    (0.000325, 299.77 + 0.107408 * k - 0.009173 * t * t),
  ]

  var since_1970 = 10_962.59766 + 29.530588861 * k + 0.00015437 * t * t
  for (size, angle) in terms { since_1970 += size * angle.to_radians().sin() }

  seconds = (since_1970 * 86_400.0 - clock_lag(t)).round().to_int() else panic("not a time")
  clock.from_moment(Moment.from_seconds(seconds))
}

test "every new and full moon from 1600 to 2399 is within five minutes of the textbook's" {
  var worst = 0
  for halves in -9896..9896 {
    expected = textbook_phase(F64(halves) / 2.0)
    target = if halves % 2 == 0 { 1 } else { 16 }
    found = solve_boundary(target, expected - 5 * clock.hour, expected + 5 * clock.hour)
    worst = max(worst, (found - expected).abs())
  }

  expect worst <= 5 * clock.minute
}

// All of Meeus's table 47.A, of which the C module keeps the first 27 terms. Each has its multiples
// of the four angles, and its size in millionths of a degree.
const moon_terms: List<(Int, Int, Int, Int, Int)> = [
  (0, 0, 1, 0, 6288774),
  (2, 0, -1, 0, 1274027),
  (2, 0, 0, 0, 658314),
  (0, 0, 2, 0, 213618),
  (0, 1, 0, 0, -185116),
  (0, 0, 0, 2, -114332),
  (2, 0, -2, 0, 58793),
  (2, -1, -1, 0, 57066),
  (2, 0, 1, 0, 53322),
  (2, -1, 0, 0, 45758),
  (0, 1, -1, 0, -40923),
  (1, 0, 0, 0, -34720),
  (0, 1, 1, 0, -30383),
  (2, 0, 0, -2, 15327),
  (0, 0, 1, 2, -12528),
  (0, 0, 1, -2, 10980),
  (4, 0, -1, 0, 10675),
  (0, 0, 3, 0, 10034),
  (4, 0, -2, 0, 8548),
  (2, 1, -1, 0, -7888),
  (2, 1, 0, 0, -6766),
  (1, 0, -1, 0, -5163),
  (1, 1, 0, 0, 4987),
  (2, -1, 1, 0, 4036),
  (2, 0, 2, 0, 3994),
  (4, 0, 0, 0, 3861),
  (2, 0, -3, 0, 3665),
  (0, 1, -2, 0, -2689),
  (2, 0, -1, 2, -2602),
  (2, -1, -2, 0, 2390),
  (1, 0, 1, 0, -2348),
  (2, -2, 0, 0, 2236),
  (0, 1, 2, 0, -2120),
  (0, 2, 0, 0, -2069),
  (2, -2, -1, 0, 2048),
  (2, 0, 1, -2, -1773),
  (2, 0, 0, 2, -1595),
  (4, -1, -1, 0, 1215),
  (0, 0, 2, 2, -1110),
  (3, 0, -1, 0, -892),
  (2, 1, 1, 0, -810),
  (4, -1, -2, 0, 759),
  (0, 2, -1, 0, -713),
  (2, 2, -1, 0, -700),
  (2, 1, -2, 0, 691),
  (2, -1, 0, -2, 596),
  (4, 0, 1, 0, 549),
  (0, 0, 4, 0, 537),
  (4, -1, 0, 0, 520),
  (1, 0, -2, 0, -487),
  (2, 1, 0, -2, -399),
  (0, 0, 2, -2, -381),
  (1, 1, 1, 0, 351),
  (3, 0, -2, 0, -340),
  (4, 0, -3, 0, 330),
  (2, -1, 2, 0, 327),
  (0, 2, 1, 0, -323),
  (1, 1, -1, 0, 299),
  (2, 0, 3, 0, 294),
]

fn sine(degrees: F64) -> F64 { degrees.to_radians().sin() }

// `t` counts centuries of uniform time from 2000.
fn textbook_moon(t: F64) -> F64 {
  mean = 218.3164477 + t * (481_267.88123421 + t * (-0.0015786 + t / 538_841.0))
  elongation = 297.8501921 + t * (445_267.1114034 + t * (-0.0018819 + t / 545_868.0))
  sun = 357.5291092 + t * (35_999.0502909 - t * 0.0001536)
  moon = 134.9633964 + t * (477_198.8675055 + t * (0.0087414 + t / 69_699.0))
  node = 93.2720950 + t * (483_202.0175233 - t * 0.0036539)
  e = 1.0 - t * (0.002516 + t * 0.0000074)

  var millionths = 3958.0 * sine(119.75 + 131.849 * t)
    + 1962.0 * sine(mean - node)
    + 318.0 * sine(53.09 + 479_264.29 * t)
  for (elongations, suns, moons, nodes, size) in moon_terms {
    angle = F64(elongations) * elongation + F64(suns) * sun + F64(moons) * moon + F64(nodes) * node
    millionths += F64(size) * e.powi(suns.abs()) * sine(angle)
  }

  mean + millionths / 1e6
}

// This adds the largest pulls of Venus, Jupiter and the moon, which the C module leaves out.
fn textbook_sun(t: F64) -> F64 {
  anomaly = 357.52911 + t * (35_999.05029 - t * 0.0001537)
  since_1900 = t + 1.0
  terms = [
    (1.914602 - t * (0.004817 + t * 0.000014), anomaly),
    (0.019993 - t * 0.000101, 2.0 * anomaly),
    (0.000289, 3.0 * anomaly),
    (0.00134, 243.23 + 22_518.7541 * since_1900),
    (0.00154, 306.57 + 45_037.5082 * since_1900),
    (0.00200, 42.69 + 32_964.3577 * since_1900),
    (0.00179, 350.74 + 445_267.1142 * since_1900),
    (0.00178, 231.19 + 20.2 * since_1900),
  ]

  var longitude = 280.46646 + t * (36_000.76983 + t * 0.0003032) - 0.00569
  for (size, angle) in terms { longitude += size * sine(angle) }
  longitude
}

fn textbook_tithi(at: Time) -> Int {
  by_clock = F64(at - utc("2000-01-01T12:00:00")) / 86_400.0 / 36_525.0
  t = by_clock + clock_lag(by_clock) / 86_400.0 / 36_525.0
  twelves =
    ((textbook_moon(t) - textbook_sun(t)) / 12.0).floor().to_int() else panic("not an angle")
  twelves.floor_mod(30) + 1
}

test "the full series gives Meeus's example 47.a to a millionth of a degree" {
  expect (textbook_moon(-0.077221081451) + 103.0 * 360.0 - 133.162655).abs() < 1e-6
}

// New and full moons can't show an error that's largest at the quarters.
test "every tithi begins within three and a half minutes of the full series' time" (
  from: CoveredTime,
) {
  for span in spans_over(from, from + 31 * clock.day) {
    expect textbook_tithi(span.begins + 210) == span.tithi
    expect textbook_tithi(span.begins - 210) % 30 + 1 == span.tithi
  }
}
