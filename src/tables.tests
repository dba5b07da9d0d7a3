import ./helpers { SteadySky, six_am }
import ./shop { Shop }

fn first_entry() -> Text { entry(days.reckon(0, 0)[0], :seconds) }

// At a pace of 150 a tithi lasts 22:13:20, and at 125 it lasts 26:40:00.
test "an ordinary date is one row" with Shop = SteadySky { pace: 150 } {
  expect first_entry()
    == "Thu 01 Jan  06:00:00  Shukla 1 Pratipada      01 Jan 00:00:00  01 Jan 22:13:20\n"
}

test "a skipped tithi is shown between its two sunrises" {
  with Shop = SteadySky { pace: 150, new_moon: six_am + clock.hour } {
    expect first_entry() == """
      Thu 01 Jan  06:00:00  Krishna 15 Aunsi        31 Dec 08:46:40  01 Jan 07:00:00
        Skipped: no sunrise falls in Shukla 1 Pratipada.
          sunrise 01 Jan 06:00:00, begins 01 Jan 07:00:00, ends 02 Jan 05:13:20, sunrise 02 Jan 06:00:00

      """
  }
}

test "a close call is marked, and puts its doubling in doubt" {
  with Shop = SteadySky { pace: 125, new_moon: six_am - 65 } {
    expect first_entry() == """
      Thu 01 Jan  06:00:00  Shukla 1 Pratipada      01 Jan 05:58:55  02 Jan 08:38:55  CHECK
        Close call: it begins 1m 05s before sunrise, so the tithi may be Krishna 15 Aunsi.
        Doubled: the first of two dates with Shukla 1 Pratipada. In doubt: see 01 Jan.
          begins 01 Jan 05:58:55, sunrise 01 Jan 06:00:00, sunrise 02 Jan 06:00:00, ends 02 Jan 08:38:55

      """
  }
}

test "a doubling that began last year shows last year's sunrise" {
  with Shop = SteadySky { pace: 125, new_moon: six_am - clock.day - 600 } {
    expect first_entry() == """
      Thu 01 Jan  06:00:00  Shukla 1 Pratipada      31 Dec 05:50:00  01 Jan 08:30:00
        Doubled: the second of two dates with Shukla 1 Pratipada. In doubt: see 31 Dec.
          begins 31 Dec 05:50:00, sunrise 31 Dec 06:00:00, sunrise 01 Jan 06:00:00, ends 01 Jan 08:30:00

      """
  }
}

test "a skip keeps its seconds only where rounding would put a sunrise in the skipped tithi" {
  (begins, times) = each(
    (29, "sunrise 01 Jan 06:00:00, begins 01 Jan 06:00:29, ends 02 Jan 04:14"),
    (30, "sunrise 01 Jan 06:00, begins 01 Jan 06:01, ends 02 Jan 04:14"),
    (6390, "sunrise 01 Jan 06:00, begins 01 Jan 07:47, ends 02 Jan 06:00"),  // Ends at 05:59:50
  )

  with Shop = SteadySky { pace: 150, new_moon: six_am + begins } {
    text = entry(days.reckon(0, 0)[0], :minutes)
    expect text.starts_with("Thu 01 Jan  06:00     Krishna 15 Aunsi ")
    expect text.ends_with("\n    {times}, sunrise 02 Jan 06:00\n")
  }
}

test "a doubling keeps its seconds only where rounding would end it by its second sunrise" {
  (early, begins, times) = each(
    (9571, "03:20", "sunrise 02 Jan 06:00:00, ends 02 Jan 06:00:29"),
    (9570, "03:21", "sunrise 02 Jan 06:00, ends 02 Jan 06:01"),
    (10, "06:00", "sunrise 02 Jan 06:00, ends 02 Jan 08:40"),
  )

  with Shop = SteadySky { pace: 125, new_moon: six_am - early } {
    text = entry(days.reckon(0, 1)[each(0, 1)], :minutes)
    expect text.ends_with("\n    begins 01 Jan {begins}, sunrise 01 Jan 06:00, {times}\n")
  }
}

test "a month is labeled as a draft, and has a row for each date" {
  (year, month, dates) = each((2028, 2, 29), (2100, 2, 28), (1600, 1, 31), (2399, 12, 31))
  lines = month_table(YearMonth { year, month }, :seconds).lines().map(line => "{line}")
  expect lines[1] == "DRAFT: check against the official calendar before printing."
  expect lines[6..].count(line => not line.starts_with(" ")) == dates
}
