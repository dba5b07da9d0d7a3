import ./helpers { CoveredTime, SteadySky, plain_sun_month }

test "from 1600 to 2399, each sankranti is the first second of its month" {
  for year in 1600..2399 {
    found = from_baisakh(year)
    expect found.size == 13 and clock.date(found[0]).year == year
    for i, at in found {
      expect plain_sun_month(at) == i % 12 + 1 and plain_sun_month(at - 1) == (i + 11) % 12 + 1
    }
  }
}

test "the sun is in each month from its first second to its last" (from: CoveredTime) {
  to = from + 100 * clock.day
  months = months_over(from, to)
  expect months[0].begins <= from < months[0].ends
  expect months.last() is some(last) and last.begins <= to < last.ends
  for sun in months {
    expect plain_sun_month(sun.begins) == sun.month and plain_sun_month(sun.ends - 1) == sun.month
    expect plain_sun_month(sun.begins - 1) != sun.month and plain_sun_month(sun.ends) != sun.month
  }
}

test "a search that starts right on a sankranti finds the same times" (near: CoveredTime) {
  sun = months_over(near, near)[0]
  expect months_over(sun.begins, sun.ends - 1) == [sun]
  expect months_over(sun.ends - 1, sun.ends).map(each => each.begins) == [sun.begins, sun.ends]
}

test "sankrantis are at the times that the shop expects" {
  (year, month, expected) = each(
    (1963, 8, "16 Nov 16:19:13"),
    (2018, 2, "15 May 05:11:49"),
    (2025, 9, "16 Dec 04:29:11"),
    (2028, 13, "14 Apr 04:01:02"),
    (2398, 3, "20 Jun 20:39:06"),
  )

  expect clock.day_and_time_text(from_baisakh(year)[month - 1], :seconds) == expected
}

test "a sun that stands still is refused" with Shop = SteadySky { pace: 150 } {
  expect from_baisakh(2025) fails NoSankranti { .. }
  expect months_over(0, 0) fails NoSankranti { .. }
}
