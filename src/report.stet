// The comparison of the two methods over many years: totals by century, and then every difference.

import time { YearMonth }
import unicode
import ./clock
import ./comparison { Comparison, Pair, Step }
import ./tables
import ./tithi { Tithi }

// The years asked for that lie in one century.
data Period { first: time.Year, last: time.Year, found: Comparison }

pub type Report { periods: List<Period> }

// The day number of 1 January, by the Gregorian rule for leap years.
spec fn new_years_day(year: Int) -> Int {
  365 * year + (year + 3) / 4 - (year + 99) / 100 + (year + 399) / 400 - 719_528
}

spec fn is_in_years(number: Int, first: Int, last: Int) -> Bool {
  new_years_day(first) <= number < new_years_day(last + 1)
}

// Whether both methods were run on all the dates of the period's years, and on no others.
spec fn is_compared(period: Period) -> Bool {
  comparison.is_comparison_of(
    new_years_day(period.first),
    new_years_day(period.last + 1) - 1,
    period.found,
  )
}

pub spec fn agree_in_years(first: Int, last: Int) -> Bool {
  every number in new_years_day(first)..new_years_day(last + 1) { comparison.agree_on(number) }
}

pub fn Report.new(first: time.Year, last: time.Year) -> Report {
  require first <= last
  claim if succeeds {
    every period in result.periods { is_compared(period) }
  }

  // Each date that was asked for is in just one period, and no other date is in any.
  claim if succeeds {
    every number: Int {
      result.periods.count(period => is_in_years(number, period.first, period.last))
        == Int(is_in_years(number, first, last))
    }
  }

  // There's one period for each century, in order.
  claim if succeeds {
    every i, period in result.periods {
      period.first / 100 == first / 100 + i and period.last / 100 == first / 100 + i
    }
  }

  // The shop is never told that the methods agree while some unmarked date has two tithis.
  claim if succeeds and result.methods_agree() { agree_in_years(first, last) }

  var periods = List<Period>()
  for century in first / 100..last / 100 + 1 {
    invariant every period in periods { is_compared(period) }
    invariant periods.size == century - first / 100
    invariant every i, period in periods {
      period.first / 100 == first / 100 + i and period.last / 100 == first / 100 + i
    }

    invariant every number: Int {
      periods.count(period => is_in_years(number, period.first, period.last))
        == Int(is_in_years(number, first, max(first - 1, min(last, century * 100 - 1))))
    }

    invariant if every period in periods { comparison.is_all_explained(period.found) } {
      agree_in_years(first, max(first - 1, min(last, century * 100 - 1)))
    }

    periods.push(compare_years(max(first, century * 100), min(last, century * 100 + 99)))
  }

  Report { periods }
}

fn compare_years(first: time.Year, last: time.Year) -> Period {
  claim if succeeds {
    result.first == first and result.last == last and is_compared(result)
  }

  claim if succeeds and comparison.is_all_explained(result.found) { agree_in_years(first, last) }

  found = comparison.compare_dates(
    YearMonth { year: first, month: 1 }.first_day().day_number(),
    YearMonth { year: last, month: 12 }.last_day().day_number(),
  )

  Period { first, last, found }
}

pub fn Report.methods_agree(self) -> Bool {
  claim result == every period in @periods { comparison.is_all_explained(period.found) }

  @periods.all(period => not period.found.differences.any(pair => pair.is_unexplained()))
}

pub fn Report.text(self) -> Text {
  claim result.bytes == @summary().bytes + @listing().bytes

  @summary() + @listing()
}

fn Report.listing(self) -> Text {
  // Every difference is written out, once and in order.
  claim result.bytes == @periods
    .flat_map(period => period.found.differences)
    .flat_map(pair => "\n{difference(pair)}".bytes)

  pairs = @periods.flat_map(period => period.found.differences)
  var text = ""
  for at, pair in pairs {
    invariant text.bytes == pairs[..at].flat_map(each => "\n{difference(each)}".bytes)

    text.add("\n{difference(pair)}")
  }

  text
}

fn Report.summary(self) -> Text {
  claim result.contains("DRAFT: check against the official calendar")
  claim if @methods_agree() {
    result.contains("The two methods agree except at close calls.")
  } else {
    result.contains("The two methods DISAGREE")
  }

  verdict = if @methods_agree() {
    "The two methods agree except at close calls."
  } else {
    "The two methods DISAGREE where no close call explains it. Look for UNEXPLAINED below."
  }

  """
    The old and new methods compared
    {tables.preamble()}
    {@totals()}
    {verdict}
    A date is listed as a difference if the methods differ on its tithi, a skip or a doubling.
    Each is followed by its entry in the new tables.

    """
}

table Column  | top: Str  | bottom: Str {
  dates       | ""        | "Dates"
  close_calls | "Close"   | "calls"
  old_skipped | "Skipped" | "by old"
  new_skipped | "Skipped" | "by new"
  old_doubled | "Doubled" | "by old"
  new_doubled | "Doubled" | "by new"
  differences | ""        | "Differences"
  unexplained | ""        | "Unexplained"
}

fn figure(column: Column, found: Comparison) -> Int {
  match column {
    :dates => found.dates
    :close_calls => found.close_calls
    :old_skipped => found.by_old.skipped
    :new_skipped => found.by_new.skipped
    :old_doubled => found.by_old.doubled
    :new_doubled => found.by_new.doubled
    :differences => found.differences.size
    :unexplained => found.differences.count(pair => pair.is_unexplained())
  }
}

fn Report.totals(self) -> Text {
  var rows: List<List<Text>> = [
    row("", column => column.top),
    row("Years AD", column => column.bottom),
  ]

  for period in @periods {
    rows.push(row("{period.first}-{period.last}", column => "{figure(column, period.found)}"))
  }

  rows.push(row("Total", column => "{@periods.sum(period => figure(column, period.found))}"))
  unicode.format_table(
    rows,
    [unicode.Align.left] + List.filled(Column.all.size, unicode.Align.right),
  )
}

fn row(label: Str, cell: fn(Column) -> Text) -> List<Text> {
  var cells: List<Text> = [label]
  for column in Column.all { cells.push(cell(column)) }
  cells
}

fn difference(pair: Pair) -> Text {
  // The editor is told which date it is, and is shown the times behind it.
  claim result.starts_with("{clock.date(pair.day.today.sunrise)}: {cause(pair)}\n")
  claim result.contains(tables.entry(pair.day, :seconds))

  day = pair.day
  by_old = reading(pair.is_old_second_of_two(), pair.old_today, pair.old_step(), pair.old_tomorrow)
  by_new = reading(day.is_second_of_two(), day.today.tithi(), pair.new_step(), day.tomorrow.tithi())
  """
    {clock.date(day.today.sunrise)}: {cause(pair)}
      Old: {by_old}
      New: {by_new}
    {tables.entry(day, :seconds)}
    """
}

fn cause(pair: Pair) -> Text {
  claim (result == "UNEXPLAINED") == pair.is_unexplained()

  if pair.is_unexplained() { return "UNEXPLAINED" }
  morning = if pair.old_today != pair.day.today.tithi() {
    pair.day.today
  } else if pair.old_tomorrow != pair.day.tomorrow.tithi() {
    pair.day.tomorrow
  } else {
    pair.day.yesterday
  }

  offset = clock.offset_text(morning.nearest_boundary().at, morning.sunrise)
  "close call, with a boundary {offset} sunrise {clock.day_and_time_text(morning.sunrise, :seconds)}"
}

fn reading(is_second_of_two: Bool, today: Tithi, step: Step, tomorrow: Tithi) -> Text {
  before = if is_second_of_two { ", doubled from the date before" } else { "" }
  after: Text = match step {
    :ordinary => ""
    :doubled => ", doubled on the next date"
    :skipped => ", and then skips {tithi.name(tithi.next(today))}"
    :jumped => ", and then jumps to {tithi.name(tomorrow)}"
  }

  "{tithi.name(today)}{before}{after}"
}
