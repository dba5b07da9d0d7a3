// The new reckoning, which solves for the second at which each tithi begins.

import ./clock { Time }
import ./shop { Angle, Longitudes, Shop, degree }
import ./solver { circle }
import ./tithi { Tithi }

const tithi_angle = 12 * degree

// A real tithi lasts from about 20 to 27 hours, so its end is looked for between these.
pub const shortest_tithi = 18 * clock.hour
pub const longest_tithi = 28 * clock.hour

// A tithi is in effect from the second `begins` up to, but not including, the second `ends`.
pub data Span { tithi: Tithi, begins: Time, ends: Time }
  where shortest_tithi <= ends - begins <= longest_tithi

pub fn Span.holds(self, at: Time) -> Bool { @begins <= at < @ends }

// The C module's moon didn't reach a boundary at anything like a real moon's pace.
pub data NoBoundary { after: Time }

// Whether the moon's lead on the sun has come to this many twelves of degrees, and hasn't yet gone
// half a circle further.
spec fn has_gained(sky: Longitudes, twelves: Int) -> Bool {
  (sky.moon - sky.sun - twelves * 12_000_000).floor_mod(360_000_000) < 180_000_000
}

// Whether the C module has shown that the moon completes that gain in this very second.
pub spec fn is_boundary(second: Int, twelves: Int) -> Bool {
  (any Shop.longitudes(at) returned sky { at == second - 1 and not has_gained(sky, twelves) })
    and (any Shop.longitudes(at) returned sky { at == second and has_gained(sky, twelves) })
}

pub spec fn is_solved_tithi(span: Span) -> Bool {
  is_boundary(span.begins, span.tithi - 1) and is_boundary(span.ends, span.tithi % 30)
}

fn moon_lead(at: Time) -> Angle {
  sky = Shop.longitudes(at)
  (sky.moon - sky.sun).floor_mod(circle)
}

// Finds the first second of a tithi that begins after `from`, and no later than `to`.
fn solve_boundary(target: Tithi, from: Time, to: Time) -> Time {
  require from < to
  claim if succeeds { from < result <= to and is_boundary(result, target - 1) }

  solver.first_second((target - 1) * tithi_angle, from, to, at => moon_lead(at))
    else fail NoBoundary { after: from }
}

fn span_from(current: Tithi, begins: Time) -> Span {
  claim if succeeds {
    result.tithi == current and result.begins == begins and is_boundary(result.ends, current % 30)
  }

  ends = solve_boundary(tithi.next(current), begins + shortest_tithi, begins + longest_tithi)
  Span { tithi: current, begins, ends }
}

// Whether the tithis come in their order, each beginning as the one before it ends.
pub spec fn is_unbroken(spans: [Span]) -> Bool {
  every i in 1..spans.size {
    spans[i].begins == spans[i - 1].ends and spans[i].tithi == spans[i - 1].tithi % 30 + 1
  }
}

// Lists the tithis from one that has begun by `from` to the one that's in effect at `to`.
pub fn spans_over(from: Time, to: Time) -> List<Span> {
  claim if succeeds {
    result.size > 0 and result[0].begins <= from and to < result[result.size - 1].ends
  }

  claim if succeeds { is_unbroken(result) }
  claim if succeeds {
    every span in result { is_solved_tithi(span) }
  }

  first = moon_lead(from) / tithi_angle + 1
  var latest = span_from(first, solve_boundary(first, from - longest_tithi, from))
  var spans: List<Span> = [latest]
  while latest.ends <= to {
    invariant is_unbroken(spans) and spans.last() == latest
    invariant is_solved_tithi(latest) and every span in spans { is_solved_tithi(span) }

    latest = span_from(tithi.next(latest.tithi), latest.ends)
    spans.push(latest)
  }

  spans
}

// A real lunation lasts from about 29.3 to 29.8 days, so its end is looked for between these.
pub const shortest_lunation = 28 * clock.day
pub const longest_lunation = 31 * clock.day

// The moon's mean gain on the sun in a second. Going by that puts a new moon under two days out.
const mean_pace = 141

// Whether each comes a lunation after the one before, which leaves no room for another between
// them.
pub spec fn are_monthly(moons: [Time]) -> Bool {
  every i in 1..moons.size {
    shortest_lunation <= moons[i] - moons[i - 1] <= longest_lunation
  }
}

// Lists the new moons from the last one by `from` to the first one after `to`.
pub fn new_moons_over(from: Time, to: Time) -> List<Time> {
  require from <= to
  claim if succeeds {
    result.size >= 2
      and result[0] <= from < result[1]
      and result[result.size - 2] <= to < result[result.size - 1]
  }

  claim if succeeds {
    are_monthly(result) and every at in result { is_boundary(at, 0) }
  }

  estimate = from - moon_lead(from) / mean_pace
  var latest = solve_boundary(1, estimate - 3 * clock.day, min(estimate + 3 * clock.day, from))
  var moons: List<Time> = [latest]
  while latest <= to {
    invariant are_monthly(moons) and moons.last() == latest
    invariant every at in moons { is_boundary(at, 0) }
    invariant moons[0] <= from
    invariant if moons.size > 1 { from < moons[1] and moons[moons.size - 2] <= to }

    latest = solve_boundary(1, latest + shortest_lunation, latest + longest_lunation)
    if latest <= from { moons.clear() }  // An erratic moon can put the estimate a lunation early.
    moons.push(latest)
  }

  moons
}
