import system { FakeEnv, FakeLog, FakeStdout }
import ./helpers { SteadySky }
import ./shop { Shop }
import ./tithi

with Env = FakeEnv.new(), Log = FakeLog.new(), Stdout, Console = FakeStdout.new()

fn output() -> Text { Stdout.out.utf8_lossy() }

fn titles() -> List<Text> {
  output().lines().filter(line => line.starts_with("Lunar days")).map(line => "{line}")
}

test "a year has twelve tables, each labeled as a draft" {
  Env.arguments = ["table", "2028"]
  expect main() == 0 and output().count("\nDRAFT: ") == 12
  expect titles() == time.month_names.map(month => "Lunar days for {month} 2028 AD")
}

test "one month can be printed alone" {
  Env.arguments = ["table", "2024", "--month", "5"]
  expect main() == 0 and titles() == ["Lunar days for May 2024 AD"]
}

test "next year is the default, by the date in Nepal" {
  (now, year) = each(("2027-12-31T18:14:59Z", 2028), ("2027-12-31T18:15:00Z", 2029))
  Clock.now.answer_next(time.parse(now) else panic("not a time"))
  Env.arguments = ["table", "--month", "1"]
  expect main() == 0 and titles() == ["Lunar days for January {year} AD"]
}

test "a clock that's past the covered years is refused" {
  Clock.now.answer_next(time.parse("2399-06-01T00:00:00Z") else panic("not a time"))
  Env.arguments = ["table"]
  expect main() == 2 and output() == ""
}

test "a wrong command line prints no table" {
  line = each("", "table 1599", "table 2400", "table soon", "table --month 0", "table --month 13")
  Env.arguments = line.words().map(word => "{word}")
  expect main() == 2 and output() == ""
}

test "nothing is printed if the C module's moon is impossible" with Shop = SteadySky { pace: 0 } {
  Env.arguments = ["table", "2028"]
  expect main() == 3 and output() == "" and Log.lines.any(line => line.contains("no boundary"))
}

test "a comparison succeeds if every difference is at a close call" {
  Env.arguments = ["compare", "--from", "1800", "--to", "1800"]
  expect main() == 0 and output().contains("\n1800-02-18: close call")
  expect output().contains("\nDRAFT: ")
}

test "a comparison runs from 1800 to 2199 by default" {
  (option, year) = each(("--to", "1800"), ("--from", "2199"))
  Env.arguments = ["compare", option, year]
  expect main() == 0 and output().contains("\n{year}-{year}    365 ")
  expect output().contains("\nTotal        365 ")
}

test "a comparison with an unexplained difference is printed, and exits with 1" {
  Shop.old_tithis.answer_next(List.filled(368, tithi.Tithi(4)))
  Env.arguments = ["compare", "--from", "2028", "--to", "2028"]
  expect main() == 1 and output().contains("\n2028-12-31: UNEXPLAINED")
}

test "years that are backward or aren't covered are refused" {
  years = each("--from 2001 --to 2000", "--from 1599", "--to 2400")
  Env.arguments = "compare {years}".words().map(word => "{word}")
  expect main() == 2 and output() == ""
}
