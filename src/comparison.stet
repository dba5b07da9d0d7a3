// Sets the old reckoning beside the new one, a date at a time.

import time { DayNumber }
import ./days { Day, Morning }
import ./shop { Shop }
import ./tithi { Tithi }

// What happens between one date's sunrise and the next. Only a fault could make a method jump.
pub type Step = ordinary | doubled | skipped | jumped

pub fn step(today: Tithi, tomorrow: Tithi) -> Step {
  match (tomorrow - today).floor_mod(30) {
    0 => :doubled
    1 => :ordinary
    2 => :skipped
    else => :jumped
  }
}

// A date as the new method has it, and the tithis that the old method gives it and the next date.
pub data Pair { day: Day, old_today: Tithi, old_tomorrow: Tithi }

pub fn Pair.old_step(self) -> Step { step(@old_today, @old_tomorrow) }

pub fn Pair.new_step(self) -> Step {
  claim (result is :doubled) == @day.is_first_of_two()
  claim (result is :skipped) == (@day.skipped() is not none)
  claim result is not :jumped

  step(@day.today.tithi(), @day.tomorrow.tithi())
}

// The next date's tithi counts too, since it decides what's skipped or doubled after this one.
pub fn Pair.differs(self) -> Bool {
  claim if @old_today != @day.today.span.tithi or @old_step() != @new_step() { result }
  claim if @old_today == @day.today.span.tithi and @old_tomorrow == @day.tomorrow.span.tithi {
    not result
  }

  @old_today != @day.today.tithi() or @old_tomorrow != @day.tomorrow.tithi()
}

// A close call only excuses the tithi that's just across its boundary, and not any answer at all.
pub fn is_acceptable(old_tithi: Tithi, morning: Morning) -> Bool {
  spec span = morning.span
  claim result
    == (old_tithi == span.tithi
      or (old_tithi % 30 + 1 == span.tithi and morning.sunrise - span.begins <= 900)
      or (span.tithi % 30 + 1 == old_tithi and span.ends - morning.sunrise <= 900))

  old_tithi == morning.tithi() or (morning.is_close_call() and old_tithi == morning.rival())
}

pub fn Pair.is_unexplained(self) -> Bool {
  // A date that the editor isn't told to check never gets away with a different tithi.
  claim if @old_today != @day.today.span.tithi and not @day.today.is_close_call() { result }
  claim if @old_tomorrow != @day.tomorrow.span.tithi and not @day.tomorrow.is_close_call() {
    result
  }

  claim if result { @differs() }

  not (is_acceptable(@old_today, @day.today) and is_acceptable(@old_tomorrow, @day.tomorrow))
}

pub data Counts { skipped: Size, doubled: Size }

pub data Comparison {
  dates: Size,
  close_calls: Size,
  by_old: Counts,
  by_new: Counts,
  differences: List<Pair>,
}

fn count_steps(steps: [Step]) -> Counts {
  Counts {
    skipped: steps.count(each => each is :skipped),
    doubled: steps.count(each => each is :doubled),
  }
}

// `old_tithis` has one for each date, and one more for the date after the last.
fn compare(dates: [Day], old_tithis: [Tithi]) -> Comparison {
  require old_tithis.size == dates.size + 1
  claim every i, day in dates {
    pair = Pair { day, old_today: old_tithis[i], old_tomorrow: old_tithis[i + 1] }
    if pair.differs() { result.differences.has(pair) }
  }

  claim every pair in result.differences { pair.differs() }

  pairs = List.filled_by(dates.size, i => {
    Pair { day: dates[i], old_today: old_tithis[i], old_tomorrow: old_tithis[i + 1] }
  })

  Comparison {
    dates: dates.size,
    close_calls: dates.count(day => day.today.is_close_call()),
    by_old: count_steps(pairs.map(pair => pair.old_step())),
    by_new: count_steps(pairs.map(pair => pair.new_step())),
    differences: pairs.filter(pair => pair.differs()),
  }
}

// Runs both methods on the dates from `first` to `last`, including both.
pub fn compare_dates(first: DayNumber, last: DayNumber) -> Comparison {
  require first <= last

  dates = days.reckon(first, last)
  compare(dates, Shop.old_tithis(first, dates.size + 1))
}
