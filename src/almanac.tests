import ./helpers { TurningSky, long_month, short_month, six_am }
import ./shop { Shop }

// Thirty dates from 1 January 1970, which is when a TurningSky has a new moon.
const january = OfficialMonth { year: 2026, month: 9, first: 0, last: 29, sankranti: 0 }

// What follows the last entry.
fn ending(table_text: Str) -> Text {
  lines = table_text.lines()
  from =
    lines.find_where(line => ["Extra", "Lost", "CHECK the"].any(word => line.starts_with(word)))
  lines[(from else lines.size)..].join("\n")
}

test "a table has its heading, and each date its number and lunar month" {
  with Shop = TurningSky { month: long_month, sankranti: 10 * clock.day } {
    text = month_table(january, :seconds)
    expect ending(text) == "" and text.starts_with("""
      Lunar days for Poush 2026 BS (01 Jan 1970 to 30 Jan 1970 AD)
      DRAFT: check against the official calendar before printing.
      Sunrise is at Kathmandu, and times are Nepal Time (UTC+5:45).
      CHECK marks a date with a boundary within 15 minutes of its sunrise.
      Sankranti: 01 Jan 00:00:00

      BS  Date        Sunrise   Lunar month    Tithi at sunrise        Begins           Ends
       1  Thu 01 Jan  06:00:00  Chaitra        Shukla 1 Pratipada      01 Jan 00:00:00  01 Jan 23:36:00

      """)

    expect text.contains("\n16  Fri 16 Jan  06:00:00  Baisakh        Krishna 1 Pratipada ")
  }
}

test "a sankranti that rounds up to midnight takes the next date, and no month's dates move" {
  with Shop = TurningSky { month: long_month, sankranti: 10 * clock.day } {
    text = month_table(OfficialMonth { ..january, sankranti: -15 }, :minutes)
    expect text.starts_with("Lunar days for Poush 2026 BS (01 Jan 1970 to 30 Jan 1970 AD)\n")
    expect text.contains("\nSankranti: 01 Jan 00:00\n")
  }
}

test "an extra month is shown between its two sankrantis, and both its new moons are checked" {
  with Shop = TurningSky { month: long_month, sankranti: -18 * clock.hour } {
    expect ending(month_table(january, :seconds)) == """
      Extra month: no sankranti falls in Adhik Baisakh.
          sankranti 31 Dec 06:00:00, new moon 01 Jan 00:00:00, new moon 30 Jan 12:00:00, sankranti 31 Jan 06:00:00
      CHECK the lunar months: new moon 01 Jan 00:00:00, sankranti 31 Dec 06:00:00
      CHECK the lunar months: new moon 30 Jan 12:00:00, sankranti 31 Jan 06:00:00
      """
  }
}

test "a lost month is shown between its two new moons, and a shared new moon is checked once" {
  with Shop = TurningSky { month: short_month, sankranti: clock.hour } {
    expect ending(month_table(OfficialMonth { ..january, last: 30 }, :seconds)) == """
      Lost month: no new moon falls in the sun's Baisakh.
          new moon 01 Jan 00:00:00, sankranti 01 Jan 01:00:00, sankranti 30 Jan 07:00:00, new moon 30 Jan 12:00:00
      CHECK the lunar months: new moon 01 Jan 00:00:00, sankranti 01 Jan 01:00:00
      CHECK the lunar months: new moon 30 Jan 12:00:00, sankranti 30 Jan 07:00:00
      CHECK the lunar months: new moon 01 Mar 00:00:00, sankranti 28 Feb 13:00:00
      """
  }
}

test "an extra month keeps its seconds only where rounding would put a sankranti in it" {
  with Shop = TurningSky { month: helpers.lunation + 20, sankranti: -10 } {
    expect ending(month_table(january, :minutes)) == """
      Extra month: no sankranti falls in Adhik Baisakh.
          sankranti 01 Jan 00:00, new moon 01 Jan 00:00, new moon 30 Jan 12:00:00, sankranti 30 Jan 12:00:10
      CHECK the lunar months: new moon 01 Jan 00:00, sankranti 01 Jan 00:00
      CHECK the lunar months: new moon 30 Jan 12:00, sankranti 30 Jan 12:00
      """
  }
}

test "a lost month keeps its seconds only where rounding would put a new moon in it" {
  with Shop = TurningSky { month: helpers.lunation - 20, sankranti: 10 } {
    expect ending(month_table(january, :minutes)) == """
      Lost month: no new moon falls in the sun's Baisakh.
          new moon 01 Jan 00:00:00, sankranti 01 Jan 00:00:10, sankranti 30 Jan 12:00, new moon 30 Jan 12:00
      CHECK the lunar months: new moon 01 Jan 00:00, sankranti 01 Jan 00:00
      CHECK the lunar months: new moon 30 Jan 12:00, sankranti 30 Jan 12:00
      """
  }
}

// The extra month is the lunation that ends at the new moon, or else the one that begins there.
test "a lunation is noted only if it holds one of the table's sunrises" {
  (date, after_sunrise, sankranti_offset, is_noted) =
    each((0, 0, 1, false), (0, 1, 1, true), (29, 0, -1, true), (29, 1, -1, false))

  new_moon = date * clock.day + six_am + after_sunrise
  with Shop = TurningSky { month: long_month, sankranti: new_moon + sankranti_offset, new_moon } {
    text = month_table(january, :seconds)
    expect text.contains("Extra month") == is_noted and text.contains("  Adhik") == is_noted
    expect text.contains("would then be Adhik") == not is_noted
  }
}

// January's table under this sky, from one date's row on.
fn lines_from(date: DayNumber, sky: TurningSky) -> List<Text> {
  with Shop = sky {
    lines = month_table(january, :seconds).lines().map(line => "{line}")
    number = "{date + 1}  ".pad_start(4)
    lines[(lines.find_where(line => line.starts_with(number)) else panic("no such row"))..]
  }
}

fn lunar_month_in(row: Str) -> Str { row[26..41].trim() }

test "a close call names the month that the date gets if its sunrise crosses the boundary" {
  // The lunation is ordinary, extra, just after an extra one, loses a month, or is just after that.
  (month, after_new_moon) = each(
    (long_month, 10 * clock.day),
    (long_month, -1),
    (long_month, 1),
    (short_month, 1),
    (short_month, -1),
  )

  date = each(0, 14, 29)
  after_sunrise = each(-901, -900, 0, 1, 900, 901)
  boundary = six_am + after_sunrise
  new_moon = date * clock.day + boundary - each(0..30) * helpers.lunation / 30
  sky = TurningSky { month, sankranti: new_moon + after_new_moon, new_moon }
  crossed = TurningSky { ..sky, sun_rises: boundary + if after_sunrise > 0 { 60 } else { -60 } }

  (lines, crossed_lines) = (lines_from(date, sky), lines_from(date, crossed))
  other = lunar_month_in(crossed_lines[0])
  if after_sunrise.abs() <= 900 and other != lunar_month_in(lines[0]) {
    expect lines[1].starts_with("  Close call: ")
    expect lines.get(2) == "  The lunar month would then be {other}."
  } else {
    expect not lines.first_items(3).any(line => line.contains("would then be"))
  }
}
