import ./helpers { CoveredDay, SteadySky, date, six_am }
import ./clock

expect step(30, 30) == :doubled and step(30, 1) == :ordinary and step(29, 1) == :skipped
expect step(1, 4) == :jumped and step(2, 1) == :jumped

test "the old method differs just where a boundary falls between its last step and sunrise" {
  first = date(each("1600-01-01", "2024-01-01", "2390-01-01")).day_number()
  all_dates = days.reckon(first, first + 3650)
  missed = all_dates.filter(day => {
    day.today.span.begins > day.today.sunrise - day.today.sunrise.floor_mod(600)
  })

  reported = compare_dates(first, first + 3650).differences
    .filter(pair => pair.old_today != pair.day.today.tithi())

  expect missed.size > 0 and reported.map(pair => pair.day) == missed
}

test "the two methods agree except at close calls" (first: CoveredDay) {
  expect compare_dates(first, first + 30).differences.all(pair => not pair.is_unexplained())
}

// Tithi 1 begins a minute before the second date's sunrise, so the new method gives 29, 1, 2, 3.
// It gives 28 to the date before those.
fn against(old_tithis: [Tithi], before: Tithi = 28) -> Comparison {
  with Shop = SteadySky { pace: 150, new_moon: clock.day + six_am - 60 } {
    tally(pair_up(days.reckon(0, 2), [before] + old_tithis))
  }
}

fn verdicts(old_tithis: [Tithi], before: Tithi = 28) -> List<Bool> {
  against(old_tithis, before).differences.map(pair => pair.is_unexplained())
}

test "the same tithis make no difference, and the same counts" {
  counts = Counts { skipped: 1, doubled: 0 }
  expect against([29, 1, 2, 3])
    == Comparison { dates: 3, close_calls: 1, by_old: counts, by_new: counts, differences: [] }
}

test "a close call moves a skip, and both dates are listed" {
  steps = against([29, 30, 2, 3]).differences.map(pair => (pair.old_step(), pair.new_step()))
  expect steps == [(:ordinary, :skipped), (:skipped, :ordinary)]
  expect verdicts([29, 30, 2, 3]) == [false, false]
}

test "a close call doesn't excuse the tithi on its far side" {
  expect verdicts([29, 2, 2, 3]) == [true, true, true]
  expect against([29, 2, 2, 3]).by_old == Counts { skipped: 0, doubled: 1 }
}

test "a difference away from a close call is unexplained, even at either end" {
  expect verdicts([30, 1, 2, 3]) == [true]
  expect verdicts([29, 1, 1, 3]) == [true, true]
  expect verdicts([29, 1, 2, 2]) == [true]
}

test "the date before the first only counts if it decides a doubling" {
  expect verdicts([29, 1, 2, 3], before: 29) == [true]
  expect verdicts([29, 1, 2, 3], before: 27) == []
}
