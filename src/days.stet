// Gives each date the tithi that's in effect at its sunrise, and finds what's skipped or doubled.

import time { DayNumber }
import ./boundaries { Span, is_solved_tithi, longest_tithi, shortest_tithi }
import ./clock { Time }
import ./periods { is_unbroken }
import ./shop { Shop }
import ./tithi { Tithi }

// The margin of doubt. It has to cover the errors of the C module's sun, moon and sunrise, and to
// be longer than a step of the old reckoning.
pub const close_call_margin = 15 * clock.minute

// A date's sunrise, and the tithi that it falls in.
pub type Morning { pub readonly sunrise: Time, pub readonly span: Span }
  claim @span.begins <= @sunrise < @span.ends

Morning is Equal

pub fn Morning.tithi(self) -> Tithi { @span.tithi }

// A close call's note prints these names.
pub type End = begins | ends

// One end of a morning's tithi. `rival` is the tithi on its other side, and `rival_time` is that
// tithi's nearest second to sunrise.
pub data Boundary { end: End, at: Time, rival: Tithi, rival_time: Time }

// Whichever end of the tithi is nearer to sunrise.
pub fn Morning.nearest_boundary(self) -> Boundary {
  claim result.at == if result.end == :begins { @span.begins } else { @span.ends }
  claim (result.at - @sunrise).abs() == min(@sunrise - @span.begins, @span.ends - @sunrise)
  claim if @sunrise - @span.begins <= 900 {
    result.rival % 30 + 1 == @span.tithi and result.rival_time == @span.begins - 1
  }

  claim if @span.ends - @sunrise <= 900 {
    result.rival == @span.tithi % 30 + 1 and result.rival_time == @span.ends
  }

  (begins, ends) = (@span.begins, @span.ends)
  if @sunrise - begins <= ends - @sunrise {
    Boundary { end: :begins, at: begins, rival: tithi.previous(@tithi()), rival_time: begins - 1 }
  } else {
    Boundary { end: :ends, at: ends, rival: tithi.next(@tithi()), rival_time: ends }
  }
}

pub fn Morning.is_close_call(self) -> Bool {
  claim result == (@sunrise - @span.begins <= 900 or @span.ends - @sunrise <= 900)

  // An unmarked date keeps its tithi even if the times are wrong by a quarter of an hour.
  claim every error in -900..=900 { result or @span.begins <= @sunrise + error < @span.ends }

  (@nearest_boundary().at - @sunrise).abs() <= close_call_margin
}

// Whether `second` has the same tithi as `first`, or the next, or the next but one.
spec fn is_next_morning(first: Morning, second: Morning) -> Bool {
  gap = second.span.begins - first.span.ends
  second.span == first.span
    or (gap == 0 and second.span.tithi == first.span.tithi % 30 + 1)
    or (shortest_tithi <= gap <= longest_tithi
      and second.span.tithi == (first.span.tithi + 1) % 30 + 1)
}

// A date has its neighbors with it, since it takes two sunrises to show a skipped or doubled tithi.
pub type Day {
  pub readonly yesterday: Morning,
  pub readonly today: Morning,
  pub readonly tomorrow: Morning,
}
  claim @yesterday.sunrise < @today.sunrise < @tomorrow.sunrise
  claim is_next_morning(@yesterday, @today) and is_next_morning(@today, @tomorrow)

// The tithi that begins after this date's sunrise and is over by the next one.
pub fn Day.skipped(self) -> Span? {
  claim if result is some(span) {
    @today.sunrise < span.begins
      and span.ends <= @tomorrow.sunrise
      and span.begins == @today.span.ends
      and span.ends == @tomorrow.span.begins
      and span.tithi == @today.span.tithi % 30 + 1
  }

  // No tithi drops out of the almanac without a word.
  claim (result is none) == ((@tomorrow.span.tithi - @today.span.tithi).floor_mod(30) <= 1)

  if @tomorrow.span.begins <= @today.span.ends { return none }
  Span { tithi: tithi.next(@today.tithi()), begins: @today.span.ends, ends: @tomorrow.span.begins }
}

// Whether this date's tithi is still in effect at the next sunrise.
pub fn Day.is_first_of_two(self) -> Bool {
  claim result == (@today.span.begins <= @tomorrow.sunrise < @today.span.ends)
  claim result == (@tomorrow.span.tithi == @today.span.tithi)

  @today.span.holds(@tomorrow.sunrise)
}

// Whether this date's tithi was already in effect at the last sunrise.
pub fn Day.is_second_of_two(self) -> Bool {
  claim result == (@today.span.begins <= @yesterday.sunrise < @today.span.ends)
  claim result == (@yesterday.span.tithi == @today.span.tithi)

  @today.span.holds(@yesterday.sunrise)
}

// Two tithis take longer than this allows between sunrises, so only one can be skipped at a time.
spec fn are_daily(sunrises: [Time]) -> Bool {
  every i in 1..sunrises.size { 0 < sunrises[i] - sunrises[i - 1] <= 28 * clock.hour }
}

fn match_sunrises(spans: [Span], sunrises: [Time]) -> List<Morning> {
  proved require spans.size > 0 and is_unbroken(spans)
  proved require sunrises.size > 0 and are_daily(sunrises)
  proved require spans[0].begins <= sunrises[0]
  claim result.size == sunrises.size
  claim every i, morning in result { morning.sunrise == sunrises[i] and spans.has(morning.span) }
  claim every i in 1..result.size { is_next_morning(result[i - 1], result[i]) }

  positions = periods.positions(spans, sunrises)
  List.filled_by(sunrises.size, i => Morning { sunrise: sunrises[i], span: spans[positions[i]] })
}

// Whether this is the sunrise that the C module gave for a date.
spec fn is_sunrise_on(number: Int, sunrise: Int) -> Bool {
  any Shop.sunrise(asked) returned seconds {
    asked == number and sunrise == number * 86_400 + seconds
  }
}

fn list_sunrises(first: DayNumber, last: DayNumber) -> List<Time> {
  require first <= last
  claim result.size == last - first + 1 and are_daily(result)
  claim every i, sunrise in result { is_sunrise_on(first + i, sunrise) }

  var sunrises = List<Time>()
  for number in first..last + 1 {
    invariant every i, sunrise in sunrises {
      4 * clock.hour <= sunrise - (first + i) * clock.day <= 8 * clock.hour
    }

    sunrises.push(clock.midnight(number) + Shop.sunrise(number))
  }

  sunrises
}

// Whether this has a date's real sunrise, and a tithi whose boundaries were both solved for.
spec fn is_morning_of(number: Int, morning: Morning) -> Bool {
  is_sunrise_on(number, morning.sunrise) and is_solved_tithi(morning.span)
}

// Lists the dates from `first` to `last`, including both.
pub fn reckon(first: DayNumber, last: DayNumber) -> List<Day> {
  require first <= last
  claim if succeeds { result.size == last - first + 1 }
  claim if succeeds {
    every i, day in result { is_morning_of(first + i, day.today) }
  }

  // This takes in the mornings before `first` and after `last`, which decide what's skipped or
  // doubled at the ends.
  claim if succeeds {
    every i, day in result {
      is_morning_of(first + i - 1, day.yesterday) and is_morning_of(first + i + 1, day.tomorrow)
    }
  }

  // A skipped tithi is in no morning, but its boundaries are just as real.
  claim if succeeds {
    every day in result {
      if day.skipped() is some(span) { is_solved_tithi(span) }
    }
  }

  claim if succeeds {
    every i in 1..result.size {
      result[i].yesterday == result[i - 1].today and result[i].today == result[i - 1].tomorrow
    }
  }

  sunrises = list_sunrises(first - 1, last + 1)
  spans = boundaries.spans_over(sunrises[0], sunrises[sunrises.size - 1])
  mornings = match_sunrises(spans, sunrises)
  prove every i, morning in mornings { is_morning_of(first + i - 1, morning) }
  List.filled_by(last - first + 1, i => {
    Day { yesterday: mornings[i], today: mornings[i + 1], tomorrow: mornings[i + 2] }
  })
}
