import ./helpers { date }
import ./shop { Shop }

fn first_words(text: Str) -> List<Text> {
  text.lines().filter_map(line => line.words().first()).map(word => "{word}")
}

test "the totals are split at each century" {
  report = Report(1899, 1901)
  expect report.periods.map(period => (period.first, period.last, period.found.dates))
    == [(1899, 1899, 365), (1900, 1901, 730)]

  expect first_words(report.totals()) == ["Close", "Years", "1899-1899", "1900-1901", "Total"]
  expect report.totals().contains("Total       1095")
}

test "a difference shows both methods, and the times behind it" {
  report = Report(1800, 1800)
  expect report.methods_agree() and report.text().contains("agree except at close calls")
  expect report.text().contains("""
    1800-02-17: close call, with a boundary 0m 07s before sunrise 18 Feb 06:39:18
      Old: Krishna 8 Ashtami
      New: Krishna 8 Ashtami, and then skips Krishna 9 Navami
    Mon 17 Feb  06:40:08  Krishna 8 Ashtami       16 Feb 10:34:57  17 Feb 08:35:27
      Skipped: no sunrise falls in Krishna 9 Navami. In doubt: see 18 Feb.
        sunrise 17 Feb 06:40:08, begins 17 Feb 08:35:27, ends 18 Feb 06:39:11, sunrise 18 Feb 06:39:18

    1800-02-18: close call, with a boundary 0m 07s before sunrise 18 Feb 06:39:18
      Old: Krishna 9 Navami, and then skips Krishna 10 Dashami
      New: Krishna 10 Dashami
    """)
}

test "a close call moves a doubling, and each method's is shown" {
  expect Report(2021, 2021).text().contains("""
    2021-10-24: close call, with a boundary 9m 40s before sunrise 25 Oct 06:09:48
      Old: Krishna 4 Chaturthi, doubled on the next date
      New: Krishna 4 Chaturthi
    Sun 24 Oct  06:09:10  Krishna 4 Chaturthi     24 Oct 03:18:14  25 Oct 06:00:08

    2021-10-25: close call, with a boundary 9m 40s before sunrise 25 Oct 06:09:48
      Old: Krishna 4 Chaturthi, doubled from the date before
      New: Krishna 5 Panchami, doubled on the next date
    Mon 25 Oct  06:09:48  Krishna 5 Panchami      25 Oct 06:00:08  26 Oct 08:40:41  CHECK
      Close call: it begins 9m 40s before sunrise, so the tithi may be Krishna 4 Chaturthi.
      Doubled: the first of two dates with Krishna 5 Panchami. In doubt: see 25 Oct.
        begins 25 Oct 06:00:08, sunrise 25 Oct 06:09:48, sunrise 26 Oct 06:10:27, ends 26 Oct 08:40:41

    2021-10-26: close call, with a boundary 9m 40s before sunrise 25 Oct 06:09:48
      Old: Krishna 5 Panchami
      New: Krishna 5 Panchami, doubled from the date before
    Tue 26 Oct  06:10:27  Krishna 5 Panchami      25 Oct 06:00:08  26 Oct 08:40:41

    """)
}

test "a wrong answer from the old method is reported as unexplained" {
  var old_tithis = Shop.old_tithis(date("2027-12-31").day_number(), 368)
  old_tithis[2] = 20
  Shop.old_tithis.answer_next(old_tithis)

  report = Report(2028, 2028)
  expect not report.methods_agree() and report.text().contains("DISAGREE")
  expect figure(:unexplained, report.periods[0].found) == 2
  expect report.text().contains("""
    2028-01-01: UNEXPLAINED
      Old: Shukla 4 Chaturthi, and then jumps to Krishna 5 Panchami
      New: Shukla 4 Chaturthi

    """)
}

test "a wrong tithi where centuries meet or end is listed once for each date that it affects" {
  (wrong_on, listed) = each(
    ("1899-01-01", "1899-01-01"),
    ("1899-12-31", "1899-12-30 1899-12-31"),
    ("1900-01-01", "1899-12-31 1900-01-01"),
    ("1901-01-01", "1900-12-31"),
  )

  first = date("1898-12-31").day_number()
  var old_tithis = Shop.old_tithis(first, 732)
  wrong_at = date(wrong_on).day_number() - first
  old_tithis[wrong_at] = (old_tithis[wrong_at] + 14) % 30 + 1
  Shop.old_tithis.answer_next(old_tithis[..367])
  Shop.old_tithis.answer_next(old_tithis[365..])

  report = Report(1899, 1900)
  text = report.text()
  expect not report.methods_agree() and text.contains("DISAGREE")
  expect not text.contains("agree except at close calls")
  expect text.lines().filter_map(line => line.strip_suffix(": UNEXPLAINED")).join(" ") == listed
}

// The new method gives 31 December and 1 January the same tithi, and the old one doesn't.
test "a doubling that began last year is reported, if only one method has it" {
  year = each(1605, 1876)
  expect Report(year, year).text().contains("\n{year}-01-01: close call")
}
