import cli
import io
import time { Date, YearMonth }
import ./almanac
import ./boundaries { NoBoundary }
import ./clock { Precision }
import ./official { Misplaced, WrongTotal }
import ./report { Report, agree_in_years }
import ./sankrantis { NoSankranti }
import ./shop { Shop }
import ./tables

// Nothing is printed until the C module has given its last answer, so a fault in it can't leave
// part of a table behind.
claim before Shop.longitudes(_) { io.write_stdout never called }
claim before Shop.sunrise(_) { io.write_stdout never called }
claim before Shop.old_tithis(_, _) { io.write_stdout never called }
claim never uses Stdout except [io.write_stdout, cli.read, cli.report]  // Those two print the help.

// Drafts lunar day (tithi) tables for a Nepali almanac. For table and compare, years and months are
// Gregorian (AD). For Bikram Sambat, use almanac.
type Command =
  // print an AD year's tables, by default next year's (for Bikram Sambat, use almanac)
  | table(year: Year?, TableOptions)
  // print the tables for a Bikram Sambat year from 1657 to 2455, with its lunar months
  | almanac(year: official.Year, AlmanacOptions)
  | compare(CompareOptions)  // compare the old method with the new, and list every difference

data TableOptions {
  month: Month?,  // print only this month
  minutes: Bool,  // print times as HH:MM, except where a note needs the seconds
}

data AlmanacOptions {
  starts: Date,               // the official AD date of 1 Baisakh, such as 2025-04-14
  lengths: official.Lengths,  // the twelve months' official lengths, with commas between them
  month: Month?,              // print only this month, counting from Baisakh
  minutes: Bool,              // print times as HH:MM, except where a note needs the seconds
}

// These are optional so that a refusal can tell a default from a year that was given.
data CompareOptions {
  from: Year?,  // the first year (1800 by default)
  to: Year?,    // the last year (2199 by default)
}

Command is cli.Cli
TableOptions is cli.Cli { month as "--month N" }

AlmanacOptions is cli.Cli {
  starts as "--starts DATE", lengths as "--lengths N,N,...", month as "--month N"
}

CompareOptions is cli.Cli { from as "--from YEAR", to as "--to YEAR" }

// The margin of doubt has only been tested against the C module's errors in these years.
type Year = Int where 1600 <= it <= 2399, "must be from 1600 to 2399 AD"
type Month = Int where 1 <= it <= 12

fn next_year() -> Year {
  year = clock.date(clock.from_moment(Clock.now())).year + 1
  Year.of(year) else fail cli.invalid("lunar-days", "next year, {year}, isn't from 1600 to 2399 AD")
}

// The first and last years that `--from` and `--to` select.
fn CompareOptions.years(self) -> (Year, Year) {
  claim succeeds == ((@from else 1800) <= (@to else 2199))

  (first, last) = (@from else 1800, @to else 2199)
  if first <= last { return (first, last) }
  fail cli.invalid("lunar-days", match (@from, @to) {
    (none, _) => "--to is before --from, which is {first} by default"
    (_, none) => "--from is after --to, which is {last} by default"
    else => "--from is after --to"
  })
}

fn precision_for(minutes: Bool) -> Precision {
  claim (result == :minutes) == minutes

  if minutes { :minutes } else { :seconds }
}

// The first and last months that `--month` selects.
fn selected_months(only: Month?) -> (Month, Month) { (only else 1, only else 12) }

// Whether the text has the whole table for this month.
spec fn has_table(text: [u8], year: Int, month: Int, minutes: Bool) -> Bool {
  any tables.month_table(asked, used) returned drafted {
    asked.year == year
      and asked.month == month
      and (used == :minutes) == minutes
      and text.contains(drafted)
  }
}

fn print_tables(year: Year, options: TableOptions) {
  claim if succeeds {
    io.printed() is some(out) and every month in (options.month else 1)..=(options.month else 12) {
      has_table(out, year, month, options.minutes)
    }
  }

  (first, last) = selected_months(options.month)
  var text = ""
  for month in first..last + 1 {
    invariant every earlier in first..month {
      has_table(text.bytes, year, earlier, options.minutes)
    }

    if month > first { text.add("\n") }
    text.add(tables.month_table(YearMonth { year, month }, precision_for(options.minutes)))
  }

  io.write_stdout(text)
}

fn print_almanac(year: official.Year, options: AlmanacOptions) {
  // It prints the tables of just the months that were asked for, once and in order.
  claim if succeeds {
    any official.months(asked, starts, lengths) returned all_months {
      asked == year
        and starts == options.starts
        and lengths == options.lengths
        and all_months.size == 12
        and any almanac.month_tables(chosen, used) returned drafted {
          chosen == all_months[(options.month else 1) - 1..(options.month else 12)]
            and (used == :minutes) == options.minutes
            and io.printed() == drafted.join("\n").bytes
        }
    }
  }

  // Not even one month is printed of a year that can't exist.
  claim before io.write_stdout(_) { 365 <= options.lengths.dates.sum() <= 366 }

  (first, last) = selected_months(options.month)
  wanted = official.months(year, options.starts, options.lengths)[first - 1..last]
  io.write_stdout(almanac.month_tables(wanted, precision_for(options.minutes)).join("\n"))
}

// Returns the exit code, which is 1 if the methods differ anywhere but at a close call.
fn print_comparison(options: CompareOptions) -> u8 {
  claim if succeeds {
    any Report.new(first, last) returned made {
      first == (options.from else 1800)
        and last == (options.to else 2199)
        and io.printed() == made.text().bytes
        and result == if made.methods_agree() { 0 } else { 1 }
    }
  }

  claim if succeeds and result == 0 { agree_in_years(options.from else 1800, options.to else 2199) }

  (from, to) = options.years()
  report = Report(from, to)
  io.write_stdout(report.text())
  if report.methods_agree() { return 0 }
  io.report(1, "lunar-days: the methods disagree where no close call explains it")
}

fn run() -> u8 {
  match cli.read<Command>("lunar-days") {
    :table(year, options) => {
      print_tables(year else next_year(), options)
      0
    }
    :almanac(year, options) => {
      print_almanac(year, options)
      0
    }
    :compare(options) => print_comparison(options)
  }
}

fn main() -> u8 {
  run() catch e {
    match e {
      cli.Error(usage) => cli.report(usage)
      Misplaced(wrong) => io.report(2, "lunar-days: {wrong}. Check YEAR, --starts and --lengths")
      WrongTotal(wrong) => io.report(2, "lunar-days: {wrong}. Check --lengths")
      NoSankranti(lost) => io.report(3, "lunar-days: {lost}")
      NoBoundary(lost) => io.report(3, "lunar-days: {lost}")
      io.Error { reason: :closed, .. } => 141  // As after `| head`, which needs no message.
      io.Error(reason) => io.report(3, "lunar-days: output was lost: {reason}")
    }
  }
}
