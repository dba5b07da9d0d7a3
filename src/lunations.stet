// Names the lunar months after the sun's, and finds those that are extra or lost.

import ./boundaries
import ./clock { Time }
import ./new_moons { are_monthly, longest_lunation, shortest_lunation }
import ./periods { is_unbroken }
import ./sankrantis { SunMonth, is_solved_sun_month, longest_sun_month, shortest_sun_month }
import ./tithi { Tithi }

// The margin of doubt. It's wide because a Surya Siddhanta calendar can put a sankranti many hours
// from ours.
const sankranti_margin = 18 * clock.hour

// A new moon, and the sun's month that it falls in. A sankranti in the same second is before it.
pub type NewMoon { pub readonly at: Time, pub readonly sun: SunMonth }
  claim @sun.begins <= @at < @sun.ends

NewMoon is Equal

// The sankranti, if any, that's so near that another calendar might put it on the other side.
pub fn NewMoon.close_sankranti(self) -> Time? {
  claim every sankranti in [@sun.begins, @sun.ends] {
    (result == sankranti) == ((sankranti - @at).abs() <= 64_800)
  }

  claim result is none or result == @sun.begins or result == @sun.ends

  // An unmarked new moon stays in its month even if the sankrantis are wrong by eighteen hours.
  claim if result is none {
    every error in -64_800..=64_800 { @sun.begins + error <= @at < @sun.ends + error }
  }

  if @at - @sun.begins <= sankranti_margin { return @sun.begins }
  if @sun.ends - @at <= sankranti_margin { return @sun.ends }
  none
}

// Whether `second` comes a lunation after `first`, in the same month of the sun's, or the next, or
// the next but one.
spec fn is_next_new_moon(first: NewMoon, second: NewMoon) -> Bool {
  gap = second.sun.begins - first.sun.ends
  shortest_lunation <= second.at - first.at <= longest_lunation
    and (second.sun == first.sun
      or (gap == 0 and second.sun.month == first.sun.month % 12 + 1)
      or (shortest_sun_month <= gap <= longest_sun_month
        and second.sun.month == (first.sun.month + 1) % 12 + 1))
}

// It runs from one new moon up to, but not including, the next.
pub type Lunation { pub readonly opening: NewMoon, pub readonly closing: NewMoon }
  claim is_next_new_moon(@opening, @closing)

pub fn Lunation.holds(self, at: Time) -> Bool { @opening.at <= at < @closing.at }

// Whether no sankranti falls in it.
pub fn Lunation.is_extra(self) -> Bool {
  claim result == (@opening.sun.begins <= @opening.at < @closing.at < @opening.sun.ends)

  // No name is used for two lunations running without a word.
  claim result == (@closing.sun.month == @opening.sun.month)

  @closing.at < @opening.sun.ends
}

// The sun's month that begins and ends within it, and so has no new moon.
pub fn Lunation.lost(self) -> SunMonth? {
  claim if result is some(sun) {
    @opening.at < sun.begins
      and sun.ends <= @closing.at
      and sun.begins == @opening.sun.ends
      and sun.ends == @closing.sun.begins
      and sun.month == @opening.sun.month % 12 + 1
  }

  // No month drops out of the almanac without a word.
  claim (result is none) == ((@closing.sun.month - @opening.sun.month).floor_mod(12) <= 1)

  if @closing.sun.begins <= @opening.sun.ends { return none }
  SunMonth {
    month: sankrantis.next(@opening.sun.month),
    begins: @opening.sun.ends,
    ends: @closing.sun.begins,
  }
}

// The lunar month of one of its tithis.
pub fn Lunation.name(self, current: Tithi) -> Text {
  claim if @closing.sun.month == @opening.sun.month {
    result == "Adhik {sankrantis.name(@opening.sun.month)}"
  } else if current <= 15 {
    result == sankrantis.name(@opening.sun.month)
  } else {
    result == sankrantis.name(@closing.sun.month)
  }

  moon = if tithi.is_shukla(current) { @opening } else { @closing }
  "{if @is_extra() { "Adhik " } else { "" }}{sankrantis.name(moon.sun.month)}"
}

fn match_new_moons(months: [SunMonth], times: [Time]) -> List<NewMoon> {
  proved require months.size > 0 and is_unbroken(months)
  proved require times.size > 0 and are_monthly(times)
  proved require months[0].begins <= times[0]
  claim result.size == times.size
  claim every i, moon in result { moon.at == times[i] and months.has(moon.sun) }
  claim every i in 1..result.size { is_next_new_moon(result[i - 1], result[i]) }

  positions = periods.positions(months, times)
  List.filled_by(times.size, i => NewMoon { at: times[i], sun: months[positions[i]] })
}

// Whether this new moon, and the sankrantis on either side of it, were all solved for.
spec fn is_solved_new_moon(moon: NewMoon) -> Bool {
  boundaries.is_boundary(moon.at, 0) and is_solved_sun_month(moon.sun)
}

// Whether each lunation opens with the new moon that closed the one before.
pub spec fn are_consecutive(lunations: [Lunation]) -> Bool {
  every i in 1..lunations.size { lunations[i].opening == lunations[i - 1].closing }
}

// Whether these run from the lunation that holds `from` to the one that holds `to`.
spec fn run_over(lunations: [Lunation], from: Int, to: Int) -> Bool {
  lunations.size > 0
    and lunations[0].opening.at <= from < lunations[0].closing.at
    and lunations[lunations.size - 1].opening.at <= to < lunations[lunations.size - 1].closing.at
    and are_consecutive(lunations)
}

// Lists the lunations from the one that holds `from` to the one that holds `to`.
pub fn over(from: Time, to: Time) -> List<Lunation> {
  require from <= to
  claim if succeeds { run_over(result, from, to) }
  claim if succeeds {
    every lunation in result {
      is_solved_new_moon(lunation.opening) and is_solved_new_moon(lunation.closing)
    }
  }

  // A lost month has no new moon, but its sankrantis are just as real.
  claim if succeeds {
    every lunation in result {
      if lunation.lost() is some(sun) { is_solved_sun_month(sun) }
    }
  }

  times = new_moons.over(from, to)
  moons = match_new_moons(sankrantis.months_over(times[0], times[times.size - 1]), times)
  prove every moon in moons { is_solved_new_moon(moon) }
  List.filled_by(moons.size - 1, i => Lunation { opening: moons[i], closing: moons[i + 1] })
}

// Keeps the lunations from the one that holds `from` to the one that holds `to`.
pub fn narrow(lunations: [Lunation], from: Time, to: Time) -> [Lunation] {
  proved require are_consecutive(lunations)
  require from <= to
  claim run_over(result, from, to) and every lunation in result { lunations.has(lunation) }

  lunations[position(lunations, from)..position(lunations, to) + 1]
}

// The lunar month of a tithi that's in effect at this time.
pub fn name_at(lunations: [Lunation], at: Time, current: Tithi) -> Text {
  claim any lunation in lunations {
    lunation.opening.at <= at < lunation.closing.at and result == lunation.name(current)
  }

  lunations[position(lunations, at)].name(current)
}

fn position(lunations: [Lunation], at: Time) -> Size {
  lunations.find_where(each => each.holds(at)) else panic("a time is in none of the lunations")
}
