// Lays out a Bikram Sambat month's table.

import time { DayNumber }
import ./clock { Precision, day_and_time_text }
import ./days { Day, Morning }
import ./evidence
import ./lunations { Lunation, NewMoon, are_consecutive }
import ./official { OfficialMonth }
import ./sankrantis { SunMonth }
import ./tables { Row }

// Whether this is the table that was drafted for a month.
spec fn is_table_of(month: OfficialMonth, text: Text, precision: Precision) -> Bool {
  any month_table(asked, used) returned drafted {
    asked == month and used == precision and drafted == text
  }
}

pub fn month_tables(months: [OfficialMonth], precision: Precision) -> List<Text> {
  claim if succeeds {
    result.size == months.size
      and every i, text in result { is_table_of(months[i], text, precision) }
  }

  months.map(month => month_table(month, precision))
}

fn month_table(month: OfficialMonth, precision: Precision) -> Text {
  // The entries are for just the month's dates, and the notes for just the lunations of its
  // sunrises.
  claim if succeeds {
    any days.reckon(first, last) returned dates {
      first == month.first and last == month.last and any lunations.over(from, to) returned nearby {
        (earliest, latest) = (dates[0].today.sunrise, dates[dates.size - 1].today.sunrise)
        from < earliest
          and latest < to
          and result.bytes
            == heading(month, precision).bytes
              + entries(dates, nearby, precision).bytes
              + notes(lunations.narrow(nearby, earliest, latest), precision).bytes
      }
    }
  }

  dates = days.reckon(month.first, month.last)

  // The `noted` lunations hold the table's sunrises. The `nearby` ones may be more, since a close
  // call on the first or last date can name a lunation that holds none of them.
  nearby = lunations.over(dates[0].yesterday.sunrise, dates[dates.size - 1].tomorrow.sunrise)
  noted = lunations.narrow(nearby, dates[0].today.sunrise, dates[dates.size - 1].today.sunrise)
  heading(month, precision) + entries(dates, nearby, precision) + notes(noted, precision)
}

fn heading(month: OfficialMonth, precision: Precision) -> Text {
  claim result.contains("DRAFT: check against the official calendar")
  claim result.contains(day_and_time_text(month.sankranti, precision))

  title = "{sankrantis.name(month.month)} {month.year} BS"
  """
    Lunar days for {title} ({date_text(month.first)} to {date_text(month.last)} AD)
    {tables.preamble()}Sankranti: {day_and_time_text(month.sankranti, precision)}

    {row_text("BS", "Lunar month", tables.column_titles())}
    """
}

// Such as "16 Dec 2025".
fn date_text(number: DayNumber) -> Text {
  at = clock.midnight(number)
  "{clock.day_text(at)} {clock.date(at).year}"
}

// An almanac has two more columns than `table` does.
fn row_text(number: Str, lunar_month: Str, row: Row) -> Text {
  // Nothing that `table` says is lost or changed.
  claim result.bytes
    == "{number.pad_start(2)}  ".bytes
      + row.date_and_sunrise.bytes
      + lunar_month.pad_end(15).bytes
      + row.tithi_and_times.bytes

  "{number.pad_start(2)}  {row.date_and_sunrise}{lunar_month.pad_end(15)}{row.tithi_and_times}"
}

fn entries(dates: [Day], nearby: [Lunation], precision: Precision) -> Text {
  // Each date has its entry, once and in order, and they're numbered from 1.
  claim result.bytes
    == range_list(0, dates.size).flat_map(i => entry(i + 1, dates[i], nearby, precision).bytes)

  var text = ""
  for at, day in dates { text.add(entry(at + 1, day, nearby, precision)) }

  text
}

fn entry(number: Int, day: Day, nearby: [Lunation], precision: Precision) -> Text {
  // It has every part of the date's entry in `table`, and no note but the other month's is added.
  spec name = lunations.name_at(nearby, day.today.sunrise, day.today.span.tithi)
  claim result.bytes
    == row_text("{number}", name, tables.row(day.today, precision)).bytes
      + tables.close_call_note(day.today).bytes
      + other_month_note(day.today, name, nearby).bytes
      + tables.skips_and_doublings(day, precision).bytes

  lunar_month = lunations.name_at(nearby, day.today.sunrise, day.today.tithi())
  row_text("{number}", lunar_month, tables.row(day.today, precision))
    + tables.close_call_note(day.today)
    + other_month_note(day.today, lunar_month, nearby)
    + tables.skips_and_doublings(day, precision)
}

// An editor who corrects a close call's tithi may have to correct its lunar month too.
fn other_month_note(morning: Morning, lunar_month: Str, nearby: [Lunation]) -> Text {
  claim if morning.is_close_call() {
    across = morning.nearest_boundary()
    name = lunations.name_at(nearby, across.rival_time, across.rival)
    if name == lunar_month { result.is_empty() } else { result.ends_with(" be {name}.\n") }
  } else {
    result.is_empty()
  }

  if not morning.is_close_call() { return "" }
  boundary = morning.nearest_boundary()
  other = lunations.name_at(nearby, boundary.rival_time, boundary.rival)
  if other == lunar_month { "" } else { "  The lunar month would then be {other}.\n" }
}

// The notes at the end of a table, on the lunations that hold its sunrises.
fn notes(noted: [Lunation], precision: Precision) -> Text {
  claim result.bytes
    == noted.flat_map(each => month_note(each, precision).bytes)
      + check_note(noted[0].opening, precision).bytes
      + noted.flat_map(each => check_note(each.closing, precision).bytes)

  // A name rests on both of its lunation's new moons, so neither goes unchecked.
  claim if are_consecutive(noted) {
    every lunation in noted {
      result.contains(check_note(lunation.opening, precision))
        and result.contains(check_note(lunation.closing, precision))
    }
  }

  var text = ""
  for at, lunation in noted {
    invariant text.bytes == noted[..at].flat_map(each => month_note(each, precision).bytes)

    text.add(month_note(lunation, precision))
  }

  // Each later lunation opens with the new moon that closed the one before.
  text.add(check_note(noted[0].opening, precision))
  spec before = text.bytes
  for at, lunation in noted {
    invariant text.bytes
      == before + noted[..at].flat_map(each => check_note(each.closing, precision).bytes)
    invariant text.contains(check_note(noted[0].opening, precision))
    invariant every i in 0..at { text.contains(check_note(noted[i].closing, precision)) }

    text.add(check_note(lunation.closing, precision))
  }

  text
}

fn month_note(lunation: Lunation, precision: Precision) -> Text {
  // There's a note just when the months' names don't advance by one.
  claim result.is_empty() == (lunation.closing.sun.month == lunation.opening.sun.month % 12 + 1)
  claim if lunation.is_extra() { result == extra_note(lunation, precision) }
  claim if lunation.lost() is some(lost) { result == lost_note(lost, lunation, precision) }

  if lunation.is_extra() { return extra_note(lunation, precision) }
  if lunation.lost() is some(lost) { lost_note(lost, lunation, precision) } else { "" }
}

fn extra_note(lunation: Lunation, precision: Precision) -> Text {
  proved require lunation.is_extra()
  claim result.starts_with("Extra month: ") and result.contains(lunation.name(1))
  claim result.ends_with(evidence.of_month(lunation.opening.sun, lunation, precision))

  "Extra month: no sankranti falls in {lunation.name(1)}.\n"
    + evidence.of_month(lunation.opening.sun, lunation, precision)
}

fn lost_note(lost: SunMonth, lunation: Lunation, precision: Precision) -> Text {
  proved require lunation.opening.at < lost.begins < lost.ends <= lunation.closing.at
  claim result.starts_with("Lost month: ") and result.contains(sankrantis.name(lost.month))
  claim result.ends_with(evidence.of_month(lost, lunation, precision))

  statement = "Lost month: no new moon falls in the sun's {sankrantis.name(lost.month)}.\n"
  prove statement.contains(sankrantis.name(lost.month))
  statement + evidence.of_month(lost, lunation, precision)
}

fn check_note(moon: NewMoon, precision: Precision) -> Text {
  claim if moon.close_sankranti() is some(near) {
    result.starts_with("CHECK the lunar months: ")
      and result.contains(day_and_time_text(moon.at, precision))
      and result.contains(day_and_time_text(near, precision))
  } else {
    result.is_empty()
  }

  sankranti = moon.close_sankranti() else return ""
  "CHECK the lunar months: new moon {day_and_time_text(moon.at, precision)}, "
    + "sankranti {day_and_time_text(sankranti, precision)}\n"
}
