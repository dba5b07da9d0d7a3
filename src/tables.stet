// Lays out a month's table.

import time { YearMonth }
import ./boundaries { Span }
import ./clock { Precision, day_and_time_text }
import ./days { Day, Morning }
import ./evidence
import ./tithi

// The lines below the title of everything that's printed.
pub fn preamble() -> Text {
  """
    DRAFT: check against the official calendar before printing.
    Sunrise is at Kathmandu, and times are Nepal Time (UTC+5:45).
    CHECK marks a date with a boundary within {days.close_call_margin / clock.minute} minutes of its sunrise.

    """
}

pub fn month_table(month: YearMonth, precision: Precision) -> Text {
  // Below its heading, a table has an entry for each of the month's dates, once and in order.
  claim if succeeds {
    any days.reckon(first, last) returned reckoned {
      first == month.first_day().day_number()
        and last == month.last_day().day_number()
        and result.bytes
          == heading(month).bytes + reckoned.flat_map(day => entry(day, precision).bytes)
    }
  }

  dates = days.reckon(month.first_day().day_number(), month.last_day().day_number())
  var text = heading(month)
  for at, day in dates {
    invariant text.bytes
      == heading(month).bytes + dates[..at].flat_map(each => entry(each, precision).bytes)

    text.add(entry(day, precision))
  }

  text
}

fn heading(month: YearMonth) -> Text {
  claim result.contains("DRAFT: check against the official calendar")

  """
    Lunar days for {time.month_names[month.month - 1]} {month.year} AD
    {preamble()}
    {column_titles().text()}
    """
}

// A line of a table, with its newline. An almanac has its lunar month between the two halves.
pub data Row { date_and_sunrise: Text, tithi_and_times: Text }

pub fn Row.text(self) -> Text { @date_and_sunrise + @tithi_and_times }

pub fn column_titles() -> Row {
  columns("Date", "Sunrise", "Tithi at sunrise", "Begins", "Ends")
}

fn columns(date: Str, sunrise: Str, name: Str, begins: Str, ends: Str, mark: Str = "") -> Row {
  claim result.date_and_sunrise.contains(sunrise)
  claim result.tithi_and_times.contains(name) and result.tithi_and_times.contains(begins)

  Row {
    date_and_sunrise: "{date.pad_end(12)}{sunrise.pad_end(10)}",
    tithi_and_times: "{name.pad_end(24)}{begins.pad_end(17)}{ends}{mark}\n",
  }
}

// A date's row, and the notes below it.
pub fn entry(day: Day, precision: Precision) -> Text {
  claim result.bytes
    == row(day.today, precision).date_and_sunrise.bytes
      + row(day.today, precision).tithi_and_times.bytes
      + close_call_note(day.today).bytes
      + skips_and_doublings(day, precision).bytes

  // A tithi that's passed over or repeated is always pointed out, with the mornings that show it.
  claim if day.skipped() is some(span) {
    result.contains(skipped_note(span, day.today, day.tomorrow, precision))
  }

  claim if day.today.span.tithi == day.tomorrow.span.tithi {
    result.contains(doubled_note("first", day.today, day.tomorrow, precision))
  }

  claim if day.yesterday.span.tithi == day.today.span.tithi {
    result.contains(doubled_note("second", day.yesterday, day.today, precision))
  }

  row(day.today, precision).text()
    + close_call_note(day.today)
    + skips_and_doublings(day, precision)
}

pub fn row(morning: Morning, precision: Precision) -> Row {
  claim result.date_and_sunrise.contains(clock.time_text(morning.sunrise, precision))
  claim result.tithi_and_times.contains(tithi.name(morning.span.tithi))
  claim result.tithi_and_times.contains(day_and_time_text(morning.span.begins, precision))

  // The last time is followed by CHECK just if the date is a close call.
  claim result.tithi_and_times.bytes.ends_with(
    day_and_time_text(morning.span.ends, precision).bytes
      + if morning.is_close_call() { "  CHECK\n".bytes } else { "\n".bytes }
  )

  columns(
    "{clock.weekday_text(morning.sunrise)} {clock.day_text(morning.sunrise)}",
    clock.time_text(morning.sunrise, precision),
    tithi.name(morning.tithi()),
    day_and_time_text(morning.span.begins, precision),
    day_and_time_text(morning.span.ends, precision),
    mark: if morning.is_close_call() { "  CHECK" } else { "" },
  )
}

pub fn close_call_note(morning: Morning) -> Text {
  claim result.is_empty() != morning.is_close_call()

  if not morning.is_close_call() { return "" }
  boundary = morning.nearest_boundary()
  offset = clock.offset_text(boundary.at, morning.sunrise)
  "  Close call: it {boundary.end.name} {offset} sunrise, "
    + "so the tithi may be {tithi.name(boundary.rival)}.\n"
}

pub fn skips_and_doublings(day: Day, precision: Precision) -> Text {
  today = day.today
  var text = ""
  if day.is_second_of_two() {
    text.add(doubled_note("second", day.yesterday, today, precision))
  }

  if day.is_first_of_two() {
    text.add(doubled_note("first", today, day.tomorrow, precision))
  }

  if day.skipped() is some(span) { text.add(skipped_note(span, today, day.tomorrow, precision)) }
  text
}

fn doubled_note(which: Str, first: Morning, second: Morning, precision: Precision) -> Text {
  proved require first.span.begins <= first.sunrise < second.sunrise < first.span.ends
  claim result.starts_with("  Doubled: ") and result.contains(tithi.name(first.span.tithi))
  claim result.ends_with(evidence.of_tithi(first.span, first.sunrise, second.sunrise, precision))

  "  Doubled: the {which} of two dates with {tithi.name(first.tithi())}.{doubt(first, second)}\n"
    + evidence.of_tithi(first.span, first.sunrise, second.sunrise, precision)
}

fn skipped_note(span: Span, before: Morning, after: Morning, precision: Precision) -> Text {
  proved require before.sunrise < span.begins < span.ends <= after.sunrise
  claim result.starts_with("  Skipped: ") and result.contains(tithi.name(span.tithi))
  claim result.ends_with(evidence.of_tithi(span, before.sunrise, after.sunrise, precision))

  "  Skipped: no sunrise falls in {tithi.name(span.tithi)}.{doubt(before, after)}\n"
    + evidence.of_tithi(span, before.sunrise, after.sunrise, precision)
}

// A close call at either sunrise could undo a skip or a doubling.
fn doubt(first: Morning, second: Morning) -> Text {
  close = [first, second].filter(morning => morning.is_close_call())
  if close.is_empty() { return "" }
  " In doubt: see {close.map(morning => clock.day_text(morning.sunrise)).join(" and ")}."
}
