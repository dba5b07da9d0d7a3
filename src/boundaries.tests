import ./helpers { SteadySky, date, plain_tithi, utc }

// 1600 to 2399.
type Covered = Int where -135_140 * 86_400 <= it < 157_054 * 86_400

test "each tithi is in effect from its first second to its last" (from: Covered) {
  for span in spans_over(from, from + 31 * clock.day) {
    expect plain_tithi(span.begins) == span.tithi and plain_tithi(span.ends - 1) == span.tithi
    expect plain_tithi(span.begins - 1) != span.tithi and plain_tithi(span.ends) != span.tithi
  }
}

test "a search that starts right on a boundary finds the same times" (near: Covered) {
  span = spans_over(near, near)[0]
  expect spans_over(span.begins, span.ends - 1) == [span]
  expect spans_over(span.ends - 1, span.ends)[0] == span
}

test "boundaries are within three minutes of known phases of the moon" {
  (moment, ending) = each(
    ("1977-02-18T03:36:54", 30),  // Meeus's example 49.a
    ("1999-08-11T11:08:30", 30),  // Eclipses of the sun
    ("2017-08-21T18:30:10", 30),
    ("2024-04-08T18:20:50", 30),
    ("2018-07-27T20:20:20", 15),  // Eclipses of the moon
    ("2019-01-21T05:16:00", 15),
    ("2022-11-08T11:02:10", 15),
  )

  known = utc(moment)
  span = spans_over(known - clock.hour, known - clock.hour)[0]
  expect span.tithi == ending and (span.ends - known).abs() <= 3 * clock.minute
}

test "a boundary takes only a few calls of the C module" {
  from = clock.midnight(date("2028-01-01").day_number())
  spans = spans_over(from, from + 365 * clock.day)
  expect Shop.longitudes.calls.size <= 7 * spans.size
}

test "a tithi begins in the second when the gain is exact" with Shop = SteadySky { pace: 150 } {
  expect spans_over(-1, 0)
    == [Span { tithi: 30, begins: -80_000, ends: 0 }, Span { tithi: 1, begins: 0, ends: 80_000 }]
}

test "a moon that stops, runs backward, crawls or races is refused" {
  with Shop = SteadySky { pace: each(0, -140, 100, 200) } {
    expect spans_over(0, 3 * clock.day) fails NoBoundary { .. }
  }
}

// The time of a new or full moon by Meeus's chapter 49, which has a series of its own and needs no
// longitudes. `k` counts lunar months from January 2000, and ends in .5 for a full moon.
fn textbook_phase(k: F64) -> Time {
  t = k / 1236.85
  e = 1.0 - 0.002516 * t
  sun = 2.5534 + 29.1053567 * k
  moon = 201.5643 + 385.81693528 * k + 0.0107582 * t * t + 0.00001238 * t * t * t
  node = 160.7108 + 390.67050284 * k - 0.0016118 * t * t
  is_new = k == k.floor()
  terms = [
    (if is_new { -0.40720 } else { -0.40614 }, moon),
    (e * if is_new { 0.17241 } else { 0.17302 }, sun),
    (0.01611, 2.0 * moon),
    (0.01041, 2.0 * node),
    (0.00737 * e, moon - sun),
    (-0.00514 * e, moon + sun),
    (0.00208 * e * e, 2.0 * sun),
    (-0.00111, moon - 2.0 * node),
    (-0.00057, moon + 2.0 * node),
    (0.00056 * e, 2.0 * moon + sun),
    (-0.00042, 3.0 * moon),
    (0.00042 * e, sun + 2.0 * node),
    (0.00038 * e, sun - 2.0 * node),
    (-0.00024 * e, 2.0 * moon - sun),
    (-0.00017, 124.7746 - 1.56375588 * k),
    (0.000325, 299.77 + 0.107408 * k - 0.009173 * t * t),
  ]

  var since_1970 = 10_962.59766 + 29.530588861 * k + 0.00015437 * t * t
  for (size, angle) in terms { since_1970 += size * angle.to_radians().sin() }

  // How far clocks lag is the one assumption that this shares with the C module.
  lag = -20.0 + 32.0 * (t + 1.8) * (t + 1.8)
  seconds = (since_1970 * 86_400.0 - lag).round().to_int() else panic("not a time")
  clock.from_moment(Moment.from_seconds(seconds))
}

test "every new and full moon from 1600 to 2399 is within five minutes of the textbook's" {
  var worst = 0
  for halves in -9896..9896 {
    expected = textbook_phase(F64(halves) / 2.0)
    target = if halves % 2 == 0 { 1 } else { 16 }
    found = solve_start(target, expected - 5 * clock.hour, expected + 5 * clock.hour)
    worst = max(worst, (found - expected).abs())
  }

  expect worst <= 5 * clock.minute
}
