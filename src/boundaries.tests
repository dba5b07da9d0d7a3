import ./helpers { CoveredTime, SteadySky, date, plain_tithi }

test "each tithi is in effect from its first second to its last" (from: CoveredTime) {
  for span in spans_over(from, from + 31 * clock.day) {
    expect plain_tithi(span.begins) == span.tithi and plain_tithi(span.ends - 1) == span.tithi
    expect plain_tithi(span.begins - 1) != span.tithi and plain_tithi(span.ends) != span.tithi
  }
}

test "a search that starts right on a boundary finds the same times" (near: CoveredTime) {
  span = spans_over(near, near)[0]
  expect spans_over(span.begins, span.ends - 1) == [span]
  expect spans_over(span.ends - 1, span.ends)[0] == span
}

test "a boundary takes only a few calls of the C module" {
  from = clock.midnight(date("2028-01-01").day_number())
  spans = spans_over(from, from + 365 * clock.day)
  expect Shop.longitudes.calls.size <= 7 * spans.size
}

test "a tithi begins in the second when the gain is exact" with Shop = SteadySky { pace: 150 } {
  expect spans_over(-1, 0)
    == [Span { tithi: 30, begins: -80_000, ends: 0 }, Span { tithi: 1, begins: 0, ends: 80_000 }]
}

test "a moon that stops, runs backward, crawls or races is refused" {
  with Shop = SteadySky { pace: each(0, -140, 100, 200) } {
    expect spans_over(0, 3 * clock.day) fails NoBoundary { .. }
  }
}
