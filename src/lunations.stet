// Names the lunar months after the sun's, and finds those that are extra or lost.

import ./boundaries
import ./clock { Time }
import ./sankrantis { SunMonth }
import ./tithi { Tithi }

// The margin of doubt. It's wide because a Surya Siddhanta calendar can put a sankranti many hours
// from ours.
const margin = 18 * clock.hour

// A new moon, and the sun's month that it falls in. A sankranti in the same second is before it.
pub type NewMoon { pub readonly at: Time, pub readonly sun: SunMonth }

// The sankranti, if any, that's so near that another calendar might put it on the other side.
pub fn NewMoon.close_sankranti(self) -> Time? {
  if @at - @sun.begins <= margin { return @sun.begins }
  if @sun.ends - @at <= margin { return @sun.ends }
  none
}

// It runs from one new moon up to, but not including, the next.
pub type Lunation { pub readonly opening: NewMoon, pub readonly closing: NewMoon }

pub fn Lunation.holds(self, at: Time) -> Bool { @opening.at <= at < @closing.at }

// Whether no sankranti falls in it.
pub fn Lunation.is_extra(self) -> Bool { @closing.at < @opening.sun.ends }

// The sun's month that begins and ends within it, and so has no new moon.
pub fn Lunation.lost(self) -> SunMonth? {
  if @closing.sun.begins <= @opening.sun.ends { return none }
  SunMonth {
    month: sankrantis.next(@opening.sun.month),
    begins: @opening.sun.ends,
    ends: @closing.sun.begins,
  }
}

// The lunar month of one of its tithis.
pub fn Lunation.name(self, current: Tithi) -> Text {
  moon = if tithi.is_shukla(current) { @opening } else { @closing }
  "{if @is_extra() { "Adhik " } else { "" }}{sankrantis.name(moon.sun.month)}"
}

fn match_new_moons(months: [SunMonth], times: [Time]) -> List<NewMoon> {
  var moons = List<NewMoon>(), index = 0
  for at in times {
    while months[index].ends <= at { index += 1 }
    moons.push(NewMoon { at, sun: months[index] })
  }

  moons
}

// Lists the lunations from the one that holds `from` to the one that holds `to`.
pub fn over(from: Time, to: Time) -> List<Lunation> {
  require from <= to

  times = boundaries.new_moons_over(from, to)
  moons = match_new_moons(sankrantis.months_over(times[0], times[times.size - 1]), times)
  List.filled_by(moons.size - 1, i => Lunation { opening: moons[i], closing: moons[i + 1] })
}
