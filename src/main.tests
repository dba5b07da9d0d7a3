import system { FakeEnv, FakeLog, FakeStdout }
import ./helpers { SteadySky }
import ./shop { Shop }
import ./tithi

with Env = FakeEnv.new(), Log = FakeLog.new(), Stdout, Console = FakeStdout.new()

fn output() -> Text { Stdout.out.utf8_lossy() }

fn titles() -> List<Text> {
  output().lines().filter(line => line.starts_with("Lunar days")).map(line => "{line}")
}

test "a year has twelve tables, each labeled as a draft" {
  Env.arguments = ["table", "2028"]
  expect main() == 0 and output().count("\nDRAFT: ") == 12
  expect titles() == time.month_names.map(month => "Lunar days for {month} 2028 AD")
}

test "one month can be printed alone" {
  Env.arguments = ["table", "2024", "--month", "5"]
  expect main() == 0 and titles() == ["Lunar days for May 2024 AD"]
}

const may_2023: [u8] = embed "golden/may-2023.txt"
const may_2023_minutes: [u8] = embed "golden/may-2023-minutes.txt"  // A time rounds up to midnight
const february_2028_minutes: [u8] = embed "golden/february-2028-minutes.txt"  // A close call

test "a table's times are rounded just if --minutes is given" {
  (line, expected) = each(
    ("table 2023 --month 5", may_2023),
    ("table --minutes 2023 --month 5", may_2023_minutes),
    ("table 2028 --month 2 --minutes", february_2028_minutes),
  )

  Env.arguments = line.words().map(word => "{word}")
  expect main() == 0 and output() == expected.utf8_lossy()
}

const september_2046: [u8] = embed "golden/september-2046.txt"
const february_2025_minutes: [u8] = embed "golden/february-2025-minutes.txt"
const july_2024_minutes: [u8] = embed "golden/july-2024-minutes.txt"
const compare_1899_1900: [u8] = embed "golden/compare-1899-1900.txt"
const compare_1876: [u8] = embed "golden/compare-1876.txt"

test "a command prints just what the shop expects" {
  (line, expected) = each(
    ("table 2046 --month 9", september_2046),
    ("table 2025 --month 2 --minutes", february_2025_minutes),
    ("table 2024 --month 7 --minutes", july_2024_minutes),
    ("compare --from 1899 --to 1900", compare_1899_1900),
    ("compare --from 1876 --to 1876", compare_1876),
  )

  Env.arguments = line.words().map(word => "{word}")
  expect main() == 0 and output() == expected.utf8_lossy()
}

test "a year that isn't covered is refused with the range" {
  Env.arguments = ["table", "2400"]
  expect main() == 2 and output() == "" and has_logged("must be from 1600 to 2399 AD")
}

test "a whole year can be printed to the minute" {
  Env.arguments = ["table", "2028", "--minutes"]
  expect main() == 0 and titles().size == 12
  expect output().contains(february_2028_minutes.utf8_lossy())
}

test "a skip still follows from its times when it begins in the minute of a sunrise" {
  Env.arguments = ["table", "2025", "--month", "2", "--minutes"]
  expect main() == 0 and output().ends_with("""
    Fri 28 Feb  06:29     Krishna 15 Aunsi        27 Feb 09:10     28 Feb 06:29  CHECK
      Close call: it ends 0m 13s after sunrise, so the tithi may be Shukla 1 Pratipada.
      Skipped: no sunrise falls in Shukla 1 Pratipada. In doubt: see 28 Feb.
        sunrise 28 Feb 06:29:14, begins 28 Feb 06:29:27, ends 01 Mar 03:31, sunrise 01 Mar 06:28

    """)
}

test "next year is the default, by the date in Nepal" {
  (now, year) = each(("2027-12-31T18:14:59Z", 2028), ("2027-12-31T18:15:00Z", 2029))
  Clock.now.answer_next(time.parse(now) else panic("not a time"))
  Env.arguments = ["table", "--month", "1"]
  expect main() == 0 and titles() == ["Lunar days for January {year} AD"]
}

test "a clock that's past the covered years is refused" {
  Clock.now.answer_next(time.parse("2399-06-01T00:00:00Z") else panic("not a time"))
  Env.arguments = ["table"]
  expect main() == 2 and output() == ""
}

test "a wrong command line prints no table" {
  line = each("", "table 1599", "table 2400", "table soon", "table --month 0", "table --month 13")
  Env.arguments = line.words().map(word => "{word}")
  expect main() == 2 and output() == ""
}

test "nothing is printed if the C module's moon is impossible" with Shop = SteadySky { pace: 0 } {
  Env.arguments = ["table", "2028"]
  expect main() == 3 and output() == "" and Log.lines.any(line => line.contains("no boundary"))
}

test "a comparison succeeds if every difference is at a close call" {
  Env.arguments = ["compare", "--from", "1800", "--to", "1800"]
  expect main() == 0 and output().contains("\n1800-02-18: close call")
  expect output().contains("\nDRAFT: ")
}

test "a comparison runs from 1800 to 2199 by default" {
  (option, year) = each(("--to", "1800"), ("--from", "2199"))
  Env.arguments = ["compare", option, year]
  expect main() == 0 and output().contains("\n{year}-{year}    365 ")
  expect output().contains("\nTotal        365 ")
}

test "a comparison with an unexplained difference is printed, and exits with 1" {
  Shop.old_tithis.answer_next(List.filled(368, tithi.Tithi(4)))
  Env.arguments = ["compare", "--from", "2028", "--to", "2028"]
  expect main() == 1 and output().contains("\n2028-12-31: UNEXPLAINED")
}

test "years that are backward or aren't covered are refused" {
  years = each("--from 2001 --to 2000", "--from 1599", "--to 2400")
  Env.arguments = "compare {years}".words().map(word => "{word}")
  expect main() == 2 and output() == ""
}

test "a year that's beyond the other's default is refused with that default" {
  (option, year, message) = each(
    ("--from", "2200", "--from is after --to, which is 2199 by default"),
    ("--to", "1700", "--to is before --from, which is 1800 by default"),
  )

  Env.arguments = ["compare", option, year]
  expect main() == 2 and output() == "" and has_logged(message)
}

test "backward years are refused, and a default is named just if it was taken" (a: Year, b: Year) {
  given: (Year?, Year?) = each((a, b), (a, none), (none, b))
  (from, to) = given
  if (from else 1800) <= (to else 2199) { return }

  Env.arguments = ["compare"]
  if from is some(year) { Env.arguments.push("--from={year}") }
  if to is some(year) { Env.arguments.push("--to={year}") }
  expect main() == 2 and output() == ""
  expect has_logged("1800 by default") == (from is none)
  expect has_logged("2199 by default") == (to is none)
  expect has_logged("--from is after --to (see --help)") == (from is not none and to is not none)
}

test "a comparison doesn't take --minutes" {
  Env.arguments = ["compare", "--from", "2028", "--to", "2028", "--minutes"]
  expect main() == 2 and output() == "" and has_logged("unknown option --minutes")
}

fn run_almanac(line: Str) -> u8 {
  Env.arguments = "almanac {line}".words().map(word => "{word}")
  main()
}

fn has_logged(words: Str) -> Bool { Log.lines.any(line => line.contains(words)) }

const starts = "--starts 2025-04-14"
const lengths = "--lengths 31,31,32,31,31,31,30,29,30,29,30,30"

const poush_2082: [u8] = embed "golden/poush-2082.txt"
const jestha_2075: [u8] = embed "golden/jestha-2075.txt"    // An extra month
const chaitra_2085: [u8] = embed "golden/chaitra-2085.txt"  // One that runs into the next year
const mangsir_2020: [u8] = embed "golden/mangsir-2020.txt"  // A lost month
const asar_2455: [u8] = embed "golden/asar-2455.txt"        // Two days after its sankranti

test "an almanac month is laid out as the shop asked" {
  (line, expected) = each(
    (
      "2082 --starts 2025-04-14 --lengths 31,31,32,31,31,31,30,29,30,29,30,30 --month 9",
      poush_2082,
    ),
    (
      "2075 --starts 2018-04-14 --lengths 31,31,32,31,31,31,30,29,30,29,30,30 --month 2",
      jestha_2075,
    ),
    (
      "2085 --starts 2028-04-14 --lengths 30,32,32,31,31,30,30,30,29,30,29,31 --month 12",
      chaitra_2085,
    ),
    (
      "2020 --starts 1963-04-14 --lengths 31,31,32,31,31,31,30,29,29,30,30,30 --month 8",
      mangsir_2020,
    ),
    ("2455 --starts 2398-04-20 --lengths 31,32,31,32,31,30,30,30,29,29,30,31 --month 3", asar_2455),
  )

  expect run_almanac(line) == 0 and output() == expected.utf8_lossy()
}

const jestha_2083_minutes: [u8] = embed "golden/jestha-2083-minutes.txt"  // An extra month
const mangsir_2020_minutes: [u8] = embed "golden/mangsir-2020-minutes.txt"

test "--minutes rounds the times in an almanac's heading, rows and notes" {
  (line, expected) = each(
    ("2083 --starts 2026-04-14 {lengths} --month 2 --minutes", jestha_2083_minutes),
    (
      "2020 --minutes --starts 1963-04-14 --lengths 31,31,32,31,31,31,30,29,29,30,30,30 --month 8",
      mangsir_2020_minutes,
    ),
  )

  expect run_almanac(line) == 0 and output() == expected.utf8_lossy()
}

const bhadra_2085: [u8] = embed "golden/bhadra-2085.txt"  // A full moon before sunrise
const baisakh_2081_minutes: [u8] = embed "golden/baisakh-2081-minutes.txt"  // And one after it
const baisakh_2132: [u8] = embed "golden/baisakh-2132.txt"  // A new moon on the last date
const asar_2026: [u8] = embed "golden/asar-2026.txt"  // And one on the first
const shrawan_2126: [u8] = embed "golden/shrawan-2126.txt"  // A full moon in an extra month

test "a close call names the other lunar month, just if the date would have one" {
  (line, expected) = each(
    (
      "2085 --starts 2028-04-14 --lengths 30,32,32,31,31,30,30,30,29,30,29,31 --month 5",
      bhadra_2085,
    ),
    (
      "2081 --starts 2024-04-13 --lengths 31,32,31,32,31,30,30,30,29,30,29,31 --month 1 --minutes",
      baisakh_2081_minutes,
    ),
    (
      "2132 --starts 2075-04-15 --lengths 31,31,32,31,31,31,30,29,29,30,30,30 --month 1",
      baisakh_2132,
    ),
    ("2026 --starts 1969-04-13 --lengths 31,32,31,32,31,30,30,30,29,29,30,31 --month 3", asar_2026),
    (
      "2126 --starts 2069-04-14 --lengths 31,31,32,32,31,30,30,29,30,29,30,30 --month 4",
      shrawan_2126,
    ),
  )

  expect run_almanac(line) == 0 and output() == expected.utf8_lossy()
}

test "an almanac year is its twelve months, with a blank line between them" {
  year = "2082 {starts} {lengths} {each("", "--minutes")}"
  var tables_alone = List<Text>()
  for month in 1..=12 {
    expect run_almanac("{year} --month {month}") == 0
    tables_alone.push(output())
    Stdout.out.clear()
  }

  expect run_almanac(year) == 0 and output() == tables_alone.join("\n")
}

test "a wrong almanac command line is refused, with what's wrong" {
  (line, reason) = each(
    ("{starts} {lengths}", "YEAR"),
    ("1656 --starts 1599-04-08 {lengths}", "from 1657 to 2455"),
    ("2456 --starts 2399-04-20 {lengths}", "from 1657 to 2455"),
    ("2082 {lengths}", "--starts"),
    ("2082 --starts 2025-04-31 {lengths}", "--starts"),
    ("2082 {starts}", "--lengths"),
    ("2082 {starts} --lengths 31,31,32,31,31,31,30,29,30,29,30", "twelve lengths"),
    ("2082 {starts} {lengths} --month 0", "--month"),
    ("2082 {starts} {lengths} --month 13", "--month"),
  )

  expect run_almanac(line) == 2 and output() == "" and has_logged(reason)
}

test "a misplaced month is named with both dates, even if it wouldn't be printed" {
  // The last two years' totals are wrong too.
  (line, first, sankranti) = each(
    ("2083 {starts} {lengths}", "1 Baisakh 2083 would be 2025-04-14", "2026-04-14"),
    ("2083 {starts} {lengths} --minutes", "1 Baisakh 2083 would be 2025-04-14", "2026-04-14"),
    (
      "2082 {starts} --lengths 31,31,32,31,32,32,31,29,30,29,30,30 --month 1",
      "1 Kartik 2082 would be 2025-10-20",
      "2025-10-17",
    ),
    (
      "2082 {starts} --lengths 31,31,32,31,31,31,30,29,30,29,31,32 --month 1",
      "1 Baisakh 2083 would be 2026-04-17",
      "2026-04-14",
    ),
  )

  expect run_almanac(line) == 2 and output() == ""
  expect has_logged("{first}, more than two days from its sankranti on {sankranti}")
}

test "a year that hasn't 365 or 366 dates is refused with its total, even for one month" {
  (line, total) = each(
    ("2082 {starts} --lengths 29,31,32,31,31,31,30,29,30,29,30,30", 363),
    ("2082 {starts} --lengths 30,31,32,31,31,31,30,29,30,29,30,30", 364),
    ("2081 --starts 2024-04-13 --lengths 31,32,31,32,31,30,30,30,29,30,30,31 --month 1", 367),
  )

  expect run_almanac(line) == 2 and output() == ""
  expect has_logged("the lengths add up to {total} dates, but a year has 365 or 366")
}

test "no almanac is printed if the C module's sun stands still"
    with Shop = SteadySky { pace: 150 } {
  expect run_almanac("2082 {starts} {lengths}") == 3 and output() == ""
  expect has_logged("no sankranti")
}

test "the help points to almanac for Bikram Sambat" {
  words: List<Str> = each(["--help"], ["table", "--help"])
  help = cli.parse<Command>("lunar-days", words) catch e {
    expect e.help.any(line => "{line}".contains("Bikram Sambat, use almanac"))
    return
  }

  panic("not the help: {help}")
}

test "the help for table and almanac tells of --minutes" {
  words: List<Str> = [each("table", "almanac"), "--help"]
  help = cli.parse<Command>("lunar-days", words) catch e {
    expect e.help.any(line => "{line}".contains("--minutes"))
    return
  }

  panic("not the help: {help}")
}

test "the help for compare gives its default years" {
  wanted = each("the first year (1800 by default)", "the last year (2199 by default)")
  help = cli.parse<Command>("lunar-days", ["compare", "--help"]) catch e {
    expect e.help.any(line => "{line}".ends_with(wanted))
    return
  }

  panic("not the help: {help}")
}
