// Sets the old reckoning beside the new one, a date at a time.

import time { DayNumber }
import ./days { Day, Morning }
import ./shop { Shop }
import ./tithi { Tithi }

// What happens between one date's sunrise and the next. Only a fault could make a method jump.
pub type Step = ordinary | doubled | skipped | jumped

pub fn step(today: Tithi, tomorrow: Tithi) -> Step {
  match (tomorrow - today).floor_mod(30) {
    0 => :doubled
    1 => :ordinary
    2 => :skipped
    else => :jumped
  }
}

// A date as the new method has it, and the tithis that the old method gives it and its neighbors.
pub data Pair { day: Day, old_yesterday: Tithi, old_today: Tithi, old_tomorrow: Tithi }

pub fn Pair.is_old_second_of_two(self) -> Bool { @old_yesterday == @old_today }

// Whether just one of the methods makes this the second date of a doubled tithi.
fn Pair.differs_on_second_of_two(self) -> Bool {
  claim result
    != ((@old_yesterday == @old_today) == (@day.yesterday.span.tithi == @day.today.span.tithi))

  @is_old_second_of_two() != @day.is_second_of_two()
}

pub fn Pair.old_step(self) -> Step {
  claim (result is :doubled) == (@old_tomorrow == @old_today)
  claim (result is :ordinary) == (@old_tomorrow == @old_today % 30 + 1)
  claim (result is :skipped) == (@old_tomorrow == (@old_today + 1) % 30 + 1)

  step(@old_today, @old_tomorrow)
}

pub fn Pair.new_step(self) -> Step {
  claim (result is :doubled) == @day.is_first_of_two()
  claim (result is :skipped) == (@day.skipped() is not none)
  claim result is not :jumped

  step(@day.today.tithi(), @day.tomorrow.tithi())
}

// Whether the old tithis of three dates give the middle one the tithi, the doublings and the skip
// that the new tables show for it.
spec fn reads_the_same(day: Day, before: Int, here: Int, after: Int) -> Bool {
  here == day.today.span.tithi
    and (before == here) == (day.yesterday.span.tithi == here)
    and after == day.tomorrow.span.tithi
}

// The next date's tithi counts too, since it decides what's skipped or doubled after this one. The
// date before only shows in this one's entry if they share a tithi.
pub fn Pair.differs(self) -> Bool {
  claim result != reads_the_same(@day, @old_yesterday, @old_today, @old_tomorrow)

  // This follows from the claim above, but only this one ties the list to the totals, which count
  // steps. A skip or a doubling that's in just one method's total is always listed.
  claim if @old_step() != @new_step() { result }

  @old_today != @day.today.tithi()
    or @old_tomorrow != @day.tomorrow.tithi()
    or @differs_on_second_of_two()
}

// A close call only excuses the tithi that's just across its boundary, and not any answer at all.
spec fn is_within_doubt(old_tithi: Int, morning: Morning) -> Bool {
  span = morning.span
  old_tithi == span.tithi
    or (old_tithi % 30 + 1 == span.tithi and morning.sunrise - span.begins <= 900)
    or (span.tithi % 30 + 1 == old_tithi and span.ends - morning.sunrise <= 900)
}

pub fn is_acceptable(old_tithi: Tithi, morning: Morning) -> Bool {
  claim result == is_within_doubt(old_tithi, morning)

  old_tithi == morning.tithi()
    or (morning.is_close_call() and old_tithi == morning.nearest_boundary().rival)
}

pub fn Pair.is_unexplained(self) -> Bool {
  claim result
    == (not is_within_doubt(@old_today, @day.today)
      or not is_within_doubt(@old_tomorrow, @day.tomorrow)
      or (@differs_on_second_of_two() and not is_within_doubt(@old_yesterday, @day.yesterday)))

  // The verdict only looks at the listed differences, so nothing unexplained may be left off them.
  claim if result { @differs() }

  not is_acceptable(@old_today, @day.today)
    or not is_acceptable(@old_tomorrow, @day.tomorrow)
    or (@differs_on_second_of_two() and not is_acceptable(@old_yesterday, @day.yesterday))
}

pub data Counts { skipped: Size, doubled: Size }

pub data Comparison {
  dates: Size,
  close_calls: Size,
  by_old: Counts,
  by_new: Counts,
  differences: List<Pair>,
}

fn count_steps(steps: [Step]) -> Counts {
  Counts {
    skipped: steps.count(each => each is :skipped),
    doubled: steps.count(each => each is :doubled),
  }
}

// Whether `found` has each difference among `pairs` once and in order, and the right totals.
spec fn accounts_for(found: Comparison, pairs: [Pair]) -> Bool {
  found.differences == pairs.filter(pair => pair.differs())
    and found.dates == pairs.size
    and found.close_calls == pairs.count(pair => pair.day.today.is_close_call())
    and found.by_old.skipped == pairs.count(pair => pair.old_step() is :skipped)
    and found.by_old.doubled == pairs.count(pair => pair.old_step() is :doubled)
    and found.by_new.skipped == pairs.count(pair => pair.new_step() is :skipped)
    and found.by_new.doubled == pairs.count(pair => pair.new_step() is :doubled)
}

fn tally(pairs: [Pair]) -> Comparison {
  claim accounts_for(result, pairs)

  Comparison {
    dates: pairs.size,
    close_calls: pairs.count(pair => pair.day.today.is_close_call()),
    by_old: count_steps(pairs.map(pair => pair.old_step())),
    by_new: count_steps(pairs.map(pair => pair.new_step())),
    differences: pairs.filter(pair => pair.differs()),
  }
}

spec fn side_by_side(dates: [Day], old_tithis: [Tithi]) -> [Pair] {
  if old_tithis.size != dates.size + 2 { return [] }
  range_list(0, dates.size).map(i => Pair {
    day: dates[i],
    old_yesterday: old_tithis[i],
    old_today: old_tithis[i + 1],
    old_tomorrow: old_tithis[i + 2],
  })
}

// `old_tithis` runs from the date before the first to the date after the last.
fn pair_up(dates: [Day], old_tithis: [Tithi]) -> List<Pair> {
  require old_tithis.size == dates.size + 2
  claim result == side_by_side(dates, old_tithis)

  List.filled_by(dates.size, i => Pair {
    day: dates[i],
    old_yesterday: old_tithis[i],
    old_today: old_tithis[i + 1],
    old_tomorrow: old_tithis[i + 2],
  })
}

// Whether `found` sets the two methods' own answers side by side, for just these dates.
pub spec fn is_comparison_of(first: Int, last: Int, found: Comparison) -> Bool {
  any days.reckon(from, to) returned dates {
    from == first
      and to == last
      and any Shop.old_tithis(old_from, _) returned old_tithis {
        old_from == first - 1
          and old_tithis.size == dates.size + 2
          and accounts_for(found, side_by_side(dates, old_tithis))
      }
  }
}

// Whether both methods were run on this date, and gave it the same tithi unless it's a close call.
pub spec fn agree_on(number: Int) -> Bool {
  any days.reckon(from, _) returned dates {
    any Shop.old_tithis(old_from, _) returned old_tithis {
      dates.get(number - from) is some(day)
        and old_tithis.get(number - old_from) is some(old_tithi)
        and (old_tithi == day.today.span.tithi or day.today.is_close_call())
    }
  }
}

pub spec fn is_all_explained(found: Comparison) -> Bool {
  every pair in found.differences { not pair.is_unexplained() }
}

// Whether both methods were run on this date and its neighbors, and it's among the differences
// unless their almanacs would say the same of it.
pub spec fn is_same_or_listed(number: Int, found: Comparison) -> Bool {
  any days.reckon(from, _) returned dates {
    any Shop.old_tithis(old_from, _) returned old_tithis {
      dates.get(number - from) is some(day)
        and old_tithis.get(number - 1 - old_from) is some(before)
        and old_tithis.get(number - old_from) is some(here)
        and old_tithis.get(number + 1 - old_from) is some(after)
        and (reads_the_same(day, before, here, after)
          or any pair in found.differences { pair.day == day })
    }
  }
}

// Runs both methods on the dates from `first` to `last`, including both.
pub fn compare_dates(first: DayNumber, last: DayNumber) -> Comparison {
  require first <= last
  claim if succeeds {
    is_comparison_of(first, last, result) and result.dates == last - first + 1
  }

  claim if succeeds and is_all_explained(result) {
    every number in first..=last { agree_on(number) }
  }

  // The editor hears of every date that the two almanacs would print differently.
  claim if succeeds {
    every number in first..=last { is_same_or_listed(number, result) }
  }

  dates = days.reckon(first, last)
  tally(pair_up(dates, Shop.old_tithis(first - 1, dates.size + 2)))
}
