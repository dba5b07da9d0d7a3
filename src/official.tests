import ./helpers { date }

const usual = "31,31,32,31,31,31,30,29,30,29,30,30"

fn lengths_of(text: Str) -> Lengths { Lengths.read(text) else panic("not lengths") }

test "the months follow one another from 1 Baisakh" {
  listed = months(2082, date("2025-04-14"), lengths_of(usual))
  expect listed.map(each => "{Date.from_day_number(each.first)}").join(" ")
    == "2025-04-14 2025-05-15 2025-06-15 2025-07-17 2025-08-17 2025-09-17 "
      + "2025-10-18 2025-11-17 2025-12-16 2026-01-15 2026-02-13 2026-03-15"
  expect listed.map(each => each.last - each.first + 1) == lengths_of(usual).dates
  expect clock.day_and_time_text(listed[8].sankranti, :seconds) == "16 Dec 04:29:11"
}

test "lengths read back as they're written" (lengths: Lengths) {
  expect Lengths.read("{lengths}") == lengths
}

test "anything but twelve lengths from 29 to 32 is refused" {
  last = each("", ",", ",28", ",33", ",30,30", ",30,", ",,30", ", 30", ",+30", ",30.0", ",thirty")
  expect Lengths.read("31,31,32,31,31,31,30,29,30,29,30{last}") is none
}

test "two days from a sankranti goes by its date, before 1970 too" {
  number = each(-135_000, -1, 0, 20_000)
  sankranti = clock.midnight(number) + each(0, 1, clock.day - 1)
  apart = each(-3..4)
  expect is_near(number + apart, sankranti) == (apart is -2..=2)
}

test "a first date that's far from Baisakh's sankranti is refused" {
  starts = date(each("2025-04-11", "2025-04-17", "2026-04-14", "0000-01-01", "9999-12-31"))
  expect months(2082, starts, lengths_of(usual)) fails Misplaced {
    year: 2082,
    month: 1,
    first: starts,
    sankranti: date("2025-04-14"),
  }
}

test "only the first month that's misplaced is named" {
  expect months(
    2082,
    date("2025-04-14"),
    lengths_of("31,31,32,31,32,32,31,29,30,29,30,30"),
  ) fails Misplaced {
    year: 2082,
    month: 7,
    first: date("2025-10-20"),
    sankranti: date("2025-10-17"),
  }
}

test "next year's 1 Baisakh has to be near its sankranti too" {
  starts = date("2025-04-14")
  day_late = date("2025-04-15")
  expect months(2082, day_late, lengths_of("30,31,32,31,31,31,30,29,30,29,30,32")) succeeds
  expect months(2082, starts, lengths_of("31,31,32,31,31,31,30,29,30,29,31,32")) fails Misplaced {
    year: 2083,
    month: 1,
    first: date("2026-04-17"),
    sankranti: date("2026-04-14"),
  }
}

test "a year whose months are all near their sankrantis still needs 365 or 366 dates" {
  (baisakh, chaitra) = (each(29..33), each(29..33))
  starts = date("2025-04-{45 - baisakh}")  // So Jestha always begins on 15 May.
  lengths = lengths_of("{baisakh},31,32,31,31,31,30,29,30,29,30,{chaitra}")
  total = baisakh + 304 + chaitra
  if total == 365 or total == 366 {
    expect months(2082, starts, lengths) succeeds
  } else {
    expect months(2082, starts, lengths) fails WrongTotal { dates: total }
  }
}
