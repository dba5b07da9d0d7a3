import ./helpers { CoveredDay, SteadySky, date, plain_tithi, six_am }

test "two months match the tithis that are read straight off the sky" (first: CoveredDay) {
  for i, day in reckon(first, first + 60) {
    [before, here, after] = [first + i - 1, first + i, first + i + 1].map(
      number => plain_tithi(number * 86_400 + Shop.sunrise(number))
    ) else panic("three dates")

    expect day.today.tithi() == here
    expect day.is_second_of_two() == (before == here) and day.is_first_of_two() == (here == after)
    if day.skipped() is some(span) {
      expect plain_tithi(span.begins) == span.tithi and plain_tithi(span.ends - 1) == span.tithi
      expect span.tithi == here % 30 + 1 and after == span.tithi % 30 + 1
    } else {
      expect after == here or after == here % 30 + 1
    }
  }
}

test "a year that's reckoned a date at a time is the same" {
  first = date("2028-01-01").day_number()
  for i, day in reckon(first, first + 365) { expect reckon(first + i, first + i) == [day] }
}

// At a pace of 150, a tithi lasts 80,000 seconds.
test "a tithi that begins exactly at sunrise takes the date" {
  with Shop = SteadySky { pace: 150, new_moon: six_am } {
    day = reckon(0, 0)[0]
    expect day.today.tithi() == 1 and day.skipped() is none
  }
}

test "a tithi that begins a second after sunrise is skipped" {
  with Shop = SteadySky { pace: 150, new_moon: six_am + 1 } {
    day = reckon(0, 0)[0]
    expect day.today.tithi() == 30 and day.tomorrow.tithi() == 2
    expect day.skipped() == Span { tithi: 1, begins: six_am + 1, ends: six_am + 80_001 }
  }
}

test "a tithi that ends exactly at the next sunrise is skipped" {
  with Shop = SteadySky { pace: 150, new_moon: clock.day + six_am } {
    expect reckon(0, 0)[0].skipped()?.tithi == 30
  }
}

// At a pace of 125, a tithi lasts 96,000 seconds.
test "a tithi is doubled only if it outlasts the second sunrise" {
  (ends_after_sunrise, is_doubled) = each((0, false), (1, true))
  with Shop = SteadySky { pace: 125, new_moon: clock.day + six_am + ends_after_sunrise } {
    both = reckon(0, 1)
    expect both[0].is_first_of_two() == is_doubled and both[1].is_second_of_two() == is_doubled
  }
}

test "a boundary is a close call up to fifteen minutes either side of sunrise" {
  (after_sunrise, is_close, rival) =
    each((-901, false, 30), (-900, true, 30), (0, true, 30), (900, true, 1), (901, false, 1))

  with Shop = SteadySky { pace: 150, new_moon: six_am + after_sunrise } {
    morning = reckon(0, 0)[0].today
    boundary = morning.nearest_boundary()
    expect boundary.at == six_am + after_sunrise
    expect morning.is_close_call() == is_close and boundary.rival == rival
  }
}
