import system { FakeEnv, FakeLog, FakeStdout }
import ./helpers { SteadySky }
import ./shop { Shop }
import ./tithi

with Env = FakeEnv.new(), Log = FakeLog.new(), Stdout, Console = FakeStdout.new()

fn run_line(line: Str) -> u8 {
  Env.arguments = line.words().map(word => "{word}")
  main()
}

fn output() -> Text { Stdout.out.utf8_lossy() }

fn has_logged(words: Str) -> Bool { Log.lines.any(line => line.contains(words)) }

fn titles() -> List<Text> {
  output().lines().filter(line => line.starts_with("Lunar days")).map(line => "{line}")
}

const golden_files = embed "golden/"

fn golden(name: Str) -> Text {
  (_, contents) =
    golden_files.first_where(file => file.0 == "{name}.txt") else panic("no such file")
  contents.utf8_lossy()
}

// These are right for 2082.
const starts = "--starts 2025-04-14"
const lengths = "--lengths 31,31,32,31,31,31,30,29,30,29,30,30"

test "each command prints just what the shop expects" {
  year_2020 = "--starts 1963-04-14 --lengths 31,31,32,31,31,31,30,29,29,30,30,30"
  year_2026 = "--starts 1969-04-13 --lengths 31,32,31,32,31,30,30,30,29,29,30,31"
  year_2081 = "--starts 2024-04-13 --lengths 31,32,31,32,31,30,30,30,29,30,29,31"
  year_2085 = "--starts 2028-04-14 --lengths 30,32,32,31,31,30,30,30,29,30,29,31"
  year_2126 = "--starts 2069-04-14 --lengths 31,31,32,32,31,30,30,29,30,29,30,30"
  year_2132 = "--starts 2075-04-15 --lengths 31,31,32,31,31,31,30,29,29,30,30,30"
  year_2455 = "--starts 2398-04-20 --lengths 31,32,31,32,31,30,30,30,29,29,30,31"

  (line, name) = each(
    ("table 2023 --month 5", "may-2023"),
    ("table 2046 --month 9", "september-2046"),  // A tithi begins in the second of sunrise

    // With --minutes, a time rounds up to midnight, and a close call keeps its gap. Then a skip and
    // a doubling each keep two times' seconds.
    ("table --minutes 2023 --month 5", "may-2023-minutes"),
    ("table 2028 --month 2 --minutes", "february-2028-minutes"),
    ("table 2025 --month 2 --minutes", "february-2025-minutes"),
    ("table 2024 --month 7 --minutes", "july-2024-minutes"),

    ("almanac 2082 {starts} {lengths} --month 9", "poush-2082"),
    ("almanac 2455 {year_2455} --month 3", "asar-2455"),  // Two days after its sankranti

    // Three extra months, of which the last runs into the next year, and a lost one.
    ("almanac 2075 --starts 2018-04-14 {lengths} --month 2", "jestha-2075"),
    ("almanac 2083 --starts 2026-04-14 {lengths} --month 2 --minutes", "jestha-2083-minutes"),
    ("almanac 2085 {year_2085} --month 12", "chaitra-2085"),
    ("almanac 2020 {year_2020} --month 8", "mangsir-2020"),
    ("almanac 2020 --minutes {year_2020} --month 8", "mangsir-2020-minutes"),

    // A close call names the other lunar month at a full moon before or after sunrise, and at a new
    // moon on the last or first date, but not at a full moon in an extra month.
    ("almanac 2085 {year_2085} --month 5", "bhadra-2085"),
    ("almanac 2081 {year_2081} --month 1 --minutes", "baisakh-2081-minutes"),
    ("almanac 2132 {year_2132} --month 1", "baisakh-2132"),
    ("almanac 2026 {year_2026} --month 3", "asar-2026"),
    ("almanac 2126 {year_2126} --month 4", "shrawan-2126"),

    ("compare --from 1899 --to 1900", "compare-1899-1900"),  // Two centuries
    ("compare --from 1876 --to 1876", "compare-1876"),  // A doubling that began the year before
  )

  expect run_line(line) == 0 and output() == golden(name)
}

test "a year has twelve tables, each labeled as a draft" {
  expect run_line("table 2028") == 0 and output().count("\nDRAFT: ") == 12
  expect titles() == time.month_names.map(month => "Lunar days for {month} 2028 AD")
}

test "one month can be printed alone" {
  expect run_line("table 2024 --month 5") == 0 and titles() == ["Lunar days for May 2024 AD"]
}

test "a year that isn't covered is refused with the range" {
  expect run_line("table 2400") == 2
    and output() == ""
    and has_logged("must be from 1600 to 2399 AD")
}

test "a whole year can be printed to the minute" {
  expect run_line("table 2028 --minutes") == 0 and titles().size == 12
  expect output().contains(golden("february-2028-minutes"))
}

test "a skip still follows from its times when it begins in the minute of a sunrise" {
  expect run_line("table 2025 --month 2 --minutes") == 0 and output().ends_with("""
    Fri 28 Feb  06:29     Krishna 15 Aunsi        27 Feb 09:10     28 Feb 06:29  CHECK
      Close call: it ends 0m 13s after sunrise, so the tithi may be Shukla 1 Pratipada.
      Skipped: no sunrise falls in Shukla 1 Pratipada. In doubt: see 28 Feb.
        sunrise 28 Feb 06:29:14, begins 28 Feb 06:29:27, ends 01 Mar 03:31, sunrise 01 Mar 06:28

    """)
}

test "next year is the default, by the date in Nepal" {
  (now, year) = each(("2027-12-31T18:14:59Z", 2028), ("2027-12-31T18:15:00Z", 2029))
  Clock.now.answer_next(time.parse(now) else panic("not a time"))
  expect run_line("table --month 1") == 0 and titles() == ["Lunar days for January {year} AD"]
}

test "a clock that's past the covered years is refused" {
  Clock.now.answer_next(time.parse("2399-06-01T00:00:00Z") else panic("not a time"))
  expect run_line("table") == 2 and output() == ""
}

test "a wrong command line prints no table" {
  line = each("", "table 1599", "table 2400", "table soon", "table --month 0", "table --month 13")
  expect run_line(line) == 2 and output() == ""
}

test "nothing is printed if the C module's moon is impossible" with Shop = SteadySky { pace: 0 } {
  expect run_line("table 2028") == 3 and output() == ""
  expect Log.lines == ["lunar-days: the C module's moon reaches no boundary near 2027-12-30"]
}

test "a comparison succeeds if every difference is at a close call" {
  expect run_line("compare --from 1800 --to 1800") == 0
    and output().contains("\n1800-02-18: close call")
  expect output().contains("\nDRAFT: ")
}

test "a comparison runs from 1800 to 2199 by default" {
  (option, year) = each(("--to", "1800"), ("--from", "2199"))
  expect run_line("compare {option} {year}") == 0 and output().contains("\n{year}-{year}    365 ")
  expect output().contains("\nTotal        365 ")
}

test "a comparison with an unexplained difference is printed, and exits with 1" {
  Shop.old_tithis.answer_next(List.filled(368, tithi.Tithi(4)))
  expect run_line("compare --from 2028 --to 2028") == 1
    and output().contains("\n2028-12-31: UNEXPLAINED")
}

test "years that are backward or aren't covered are refused" {
  years = each("--from 2001 --to 2000", "--from 1599", "--to 2400")
  expect run_line("compare {years}") == 2 and output() == ""
}

test "a year that's beyond the other's default is refused with that default" {
  (option, year, message) = each(
    ("--from", "2200", "--from is after --to, which is 2199 by default"),
    ("--to", "1700", "--to is before --from, which is 1800 by default"),
  )

  expect run_line("compare {option} {year}") == 2 and output() == "" and has_logged(message)
}

test "backward years are refused, and a default is named just if it was taken" (a: Year, b: Year) {
  given: (Year?, Year?) = each((a, b), (a, none), (none, b))
  (from, to) = given
  if (from else 1800) <= (to else 2199) { return }

  var line = "compare"
  if from is some(year) { line.add(" --from={year}") }
  if to is some(year) { line.add(" --to={year}") }
  expect run_line(line) == 2 and output() == ""
  expect has_logged("1800 by default") == (from is none)
  expect has_logged("2199 by default") == (to is none)
  expect has_logged("--from is after --to (see --help)") == (from is not none and to is not none)
}

test "a comparison doesn't take --minutes" {
  expect run_line("compare --from 2028 --to 2028 --minutes") == 2
    and output() == ""
    and has_logged("unknown option --minutes")
}

test "an almanac year is its twelve months, with a blank line between them" {
  year = "2082 {starts} {lengths} {each("", "--minutes")}"
  var tables_alone = List<Text>()
  for month in 1..=12 {
    expect run_line("almanac {year} --month {month}") == 0
    tables_alone.push(output())
    Stdout.out.clear()
  }

  expect run_line("almanac {year}") == 0 and output() == tables_alone.join("\n")
}

test "a wrong almanac command line is refused, with what's wrong" {
  (line, reason) = each(
    ("{starts} {lengths}", "YEAR"),
    ("1656 --starts 1599-04-08 {lengths}", "from 1657 to 2455"),
    ("2456 --starts 2399-04-20 {lengths}", "from 1657 to 2455"),
    ("2082 {lengths}", "--starts"),
    ("2082 --starts 2025-04-31 {lengths}", "--starts"),
    ("2082 {starts}", "--lengths"),
    ("2082 {starts} --lengths 31,31,32,31,31,31,30,29,30,29,30", "twelve lengths"),
    ("2082 {starts} {lengths} --month 0", "--month"),
    ("2082 {starts} {lengths} --month 13", "--month"),
  )

  expect run_line("almanac {line}") == 2 and output() == "" and has_logged(reason)
}

test "a misplaced month is named with both dates, even if it wouldn't be printed" {
  // The last two years' totals are wrong too.
  (line, first, sankranti) = each(
    ("2083 {starts} {lengths}", "1 Baisakh 2083 would be 2025-04-14", "2026-04-14"),
    ("2083 {starts} {lengths} --minutes", "1 Baisakh 2083 would be 2025-04-14", "2026-04-14"),
    (
      "2082 {starts} --lengths 31,31,32,31,32,32,31,29,30,29,30,30 --month 1",
      "1 Kartik 2082 would be 2025-10-20",
      "2025-10-17",
    ),
    (
      "2082 {starts} --lengths 31,31,32,31,31,31,30,29,30,29,31,32 --month 1",
      "1 Baisakh 2083 would be 2026-04-17",
      "2026-04-14",
    ),
  )

  expect run_line("almanac {line}") == 2 and output() == ""
  expect has_logged("{first}, more than two days from its sankranti on {sankranti}")
}

test "a year that hasn't 365 or 366 dates is refused with its total, even for one month" {
  (line, total) = each(
    ("2082 {starts} --lengths 29,31,32,31,31,31,30,29,30,29,30,30", 363),
    ("2082 {starts} --lengths 30,31,32,31,31,31,30,29,30,29,30,30", 364),
    ("2081 --starts 2024-04-13 --lengths 31,32,31,32,31,30,30,30,29,30,30,31 --month 1", 367),
  )

  expect run_line("almanac {line}") == 2 and output() == ""
  expect has_logged("the lengths add up to {total} dates, but a year has 365 or 366")
}

test "no almanac is printed if the C module's sun stands still"
    with Shop = SteadySky { pace: 150 } {
  expect run_line("almanac 2082 {starts} {lengths}") == 3 and output() == ""
  expect Log.lines == ["lunar-days: the C module's sun reaches no sankranti near 2025-04-01"]
}

test "the help tells of Bikram Sambat, --minutes and compare's default years" {
  (line, wanted) = each(
    ("--help", "Bikram Sambat, use almanac"),
    ("table --help", "Bikram Sambat, use almanac"),
    ("table --help", "--minutes"),
    ("almanac --help", "--minutes"),
    ("compare --help", "the first year (1800 by default)\n"),
    ("compare --help", "the last year (2199 by default)\n"),
  )

  // main quits once it has printed the help, which would end the test.
  command = cli.parse<Command>("lunar-days", line.words().list()) catch e {
    expect e.help.any(shown => "{shown}\n".contains(wanted))
    return
  }

  panic("not the help: {command}")
}
