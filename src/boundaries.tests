import ./helpers { SteadySky, date, plain_tithi, utc }

// 1600 to 2399.
type Covered = Int where -135_140 * 86_400 <= it < 157_054 * 86_400

test "each tithi is in effect from its first second to its last" (from: Covered) {
  for span in spans_over(from, from + 31 * clock.day) {
    expect plain_tithi(span.begins) == span.tithi and plain_tithi(span.ends - 1) == span.tithi
    expect plain_tithi(span.begins - 1) != span.tithi and plain_tithi(span.ends) != span.tithi
  }
}

test "a search that starts right on a boundary finds the same times" (near: Covered) {
  span = spans_over(near, near)[0]
  expect spans_over(span.begins, span.ends - 1) == [span]
  expect spans_over(span.ends - 1, span.ends)[0] == span
}

test "boundaries are within three minutes of known phases of the moon" {
  (moment, ending) = each(
    ("1977-02-18T03:36:54", 30),  // Meeus's example 49.a
    ("1999-08-11T11:08:30", 30),  // Eclipses of the sun
    ("2017-08-21T18:30:10", 30),
    ("2024-04-08T18:20:50", 30),
    ("2018-07-27T20:20:20", 15),  // Eclipses of the moon
    ("2019-01-21T05:16:00", 15),
    ("2022-11-08T11:02:10", 15),
  )

  known = utc(moment)
  span = spans_over(known - clock.hour, known - clock.hour)[0]
  expect span.tithi == ending and (span.ends - known).abs() <= 3 * clock.minute
}

test "a boundary takes only a few calls of the C module" {
  from = clock.midnight(date("2028-01-01").day_number())
  spans = spans_over(from, from + 365 * clock.day)
  expect Shop.longitudes.calls.size <= 7 * spans.size
}

test "a tithi begins in the second when the gain is exact" with Shop = SteadySky { pace: 150 } {
  expect spans_over(-1, 0)
    == [Span { tithi: 30, begins: -80_000, ends: 0 }, Span { tithi: 1, begins: 0, ends: 80_000 }]
}

test "a moon that stops, runs backward, crawls or races is refused" {
  with Shop = SteadySky { pace: each(0, -140, 100, 200) } {
    expect spans_over(0, 3 * clock.day) fails NoBoundary { .. }
  }
}
