// Lays out a Bikram Sambat month's table.

import time { DayNumber }
import ./clock { Time, day_and_time_text }
import ./days { Day }
import ./lunations { Lunation, NewMoon }
import ./official { OfficialMonth }
import ./sankrantis { SunMonth }
import ./tables

pub fn month_table(month: OfficialMonth) -> Text {
  dates = days.reckon(month.first, month.last)
  held = lunations.over(dates[0].today.sunrise, dates[dates.size - 1].today.sunrise)
  heading(month) + entries(dates, held) + notes(held)
}

fn heading(month: OfficialMonth) -> Text {
  title = "{sankrantis.name(month.month)} {month.year} BS"
  """
    Lunar days for {title} ({date_text(month.first)} to {date_text(month.last)} AD)
    {tables.preamble()}Sankranti: {day_and_time_text(month.sankranti)}

    {add_columns(tables.column_titles(), "BS", "Lunar month")}

    """
}

// Such as "16 Dec 2025".
fn date_text(number: DayNumber) -> Text {
  at = clock.midnight(number)
  "{clock.day_text(at)} {clock.date(at).year}"
}

// Adds the almanac's two columns to the first line of something that `table` prints.
fn add_columns(text: Str, number: Str, lunar_month: Str) -> Text {
  "{number.pad_start(2)}  {text[..tables.before_tithi]}{lunar_month.pad_end(15)}"
    + text[tables.before_tithi..]
}

fn entries(dates: [Day], held: [Lunation]) -> Text {
  var text = ""
  for at, day in dates { text.add(entry(at + 1, day, held)) }
  text
}

fn entry(number: Int, day: Day, held: [Lunation]) -> Text {
  lunation = held.first_where(each => each.holds(day.today.sunrise))
    else panic("a sunrise is in none of its month's lunations")
  add_columns(tables.entry(day), "{number}", lunation.name(day.today.tithi()))
}

// The notes at the end of a table, on the lunations that hold its sunrises.
fn notes(held: [Lunation]) -> Text {
  var text = ""
  for lunation in held { text.add(month_note(lunation)) }

  // Each later lunation opens with the new moon that closed the one before.
  text.add(check_note(held[0].opening))
  for lunation in held { text.add(check_note(lunation.closing)) }
  text
}

fn month_note(lunation: Lunation) -> Text {
  if lunation.is_extra() { return extra_note(lunation) }
  if lunation.lost() is some(lost) { lost_note(lost, lunation) } else { "" }
}

fn extra_note(lunation: Lunation) -> Text {
  sun = lunation.opening.sun
  "Extra month: no sankranti falls in {lunation.name(1)}.\n" + tables.evidence([
    ("sankranti", sun.begins),
    ("new moon", lunation.opening.at),
    ("new moon", lunation.closing.at),
    ("sankranti", sun.ends),
  ])
}

fn lost_note(lost: SunMonth, lunation: Lunation) -> Text {
  "Lost month: no new moon falls in the sun's {sankrantis.name(lost.month)}.\n" + tables.evidence([
    ("new moon", lunation.opening.at),
    ("sankranti", lost.begins),
    ("sankranti", lost.ends),
    ("new moon", lunation.closing.at),
  ])
}

fn check_note(moon: NewMoon) -> Text {
  sankranti = moon.close_sankranti() else return ""
  "CHECK the lunar months: new moon {day_and_time_text(moon.at)}, "
    + "sankranti {day_and_time_text(sankranti)}\n"
}
