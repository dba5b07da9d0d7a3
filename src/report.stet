// The comparison of the two methods over many years: totals by century, and then every difference.

import time { YearMonth }
import unicode
import ./clock
import ./comparison { Comparison, Pair, Step }
import ./tables
import ./tithi { Tithi }

// The years asked for that lie in one century.
data Period { first: time.Year, last: time.Year, found: Comparison }

pub type Report { periods: List<Period> }

pub fn Report.new(first: time.Year, last: time.Year) -> Report {
  require first <= last

  var periods = List<Period>()
  for century in first / 100..last / 100 + 1 {
    periods.push(compare_years(max(first, century * 100), min(last, century * 100 + 99)))
  }

  Report { periods }
}

fn compare_years(first: time.Year, last: time.Year) -> Period {
  found = comparison.compare_dates(
    YearMonth { year: first, month: 1 }.first_day().day_number(),
    YearMonth { year: last, month: 12 }.last_day().day_number(),
  )

  Period { first, last, found }
}

pub fn Report.methods_agree(self) -> Bool {
  @periods.all(period => not period.found.differences.any(pair => pair.is_unexplained()))
}

pub fn Report.text(self) -> Text {
  verdict = if @methods_agree() {
    "The two methods agree except at close calls."
  } else {
    "The two methods DISAGREE where no close call explains it. Look for UNEXPLAINED below."
  }

  var text = """
    The old and new methods compared
    {tables.preamble()}
    {@totals()}
    {verdict}
    A date is listed as a difference if the methods give it, or the next date, different tithis.
    Each is followed by its entry in the new tables.

    """

  for period in @periods {
    for pair in period.found.differences { text.add("\n{difference(pair)}") }
  }

  text
}

table Column  | top: Str  | bottom: Str {
  dates       | ""        | "Dates"
  close_calls | "Close"   | "calls"
  old_skipped | "Skipped" | "by old"
  new_skipped | "Skipped" | "by new"
  old_doubled | "Doubled" | "by old"
  new_doubled | "Doubled" | "by new"
  differences | ""        | "Differences"
  unexplained | ""        | "Unexplained"
}

fn figure(column: Column, found: Comparison) -> Int {
  match column {
    :dates => found.dates
    :close_calls => found.close_calls
    :old_skipped => found.by_old.skipped
    :new_skipped => found.by_new.skipped
    :old_doubled => found.by_old.doubled
    :new_doubled => found.by_new.doubled
    :differences => found.differences.size
    :unexplained => found.differences.count(pair => pair.is_unexplained())
  }
}

fn Report.totals(self) -> Text {
  var rows: List<List<Text>> = [
    row("", column => column.top),
    row("Years AD", column => column.bottom),
  ]

  for period in @periods {
    rows.push(row("{period.first}-{period.last}", column => "{figure(column, period.found)}"))
  }

  rows.push(row("Total", column => "{@periods.sum(period => figure(column, period.found))}"))
  unicode.format_table(
    rows,
    [unicode.Align.left] + List.filled(Column.all.size, unicode.Align.right),
  )
}

fn row(label: Str, cell: fn(Column) -> Text) -> List<Text> {
  var cells: List<Text> = [label]
  for column in Column.all { cells.push(cell(column)) }
  cells
}

fn difference(pair: Pair) -> Text {
  day = pair.day
  """
    {clock.date(day.today.sunrise)}: {cause(pair)}
      Old: {reading(pair.old_today, pair.old_step(), pair.old_tomorrow)}
      New: {reading(day.today.tithi(), pair.new_step(), day.tomorrow.tithi())}
    {tables.entry(day)}
    """
}

fn cause(pair: Pair) -> Text {
  if pair.is_unexplained() { return "UNEXPLAINED" }
  morning = if pair.old_today != pair.day.today.tithi() {
    pair.day.today
  } else {
    pair.day.tomorrow
  }

  offset = clock.offset_text(morning.nearest_boundary(), morning.sunrise)
  "close call, with a boundary {offset} sunrise {clock.day_and_time_text(morning.sunrise)}"
}

fn reading(today: Tithi, step: Step, tomorrow: Tithi) -> Text {
  match step {
    :ordinary => tithi.name(today)
    :doubled => "{tithi.name(today)}, doubled on the next date"
    :skipped => "{tithi.name(today)}, and then skips {tithi.name(tithi.next(today))}"
    :jumped => "{tithi.name(today)}, and then jumps to {tithi.name(tomorrow)}"
  }
}
