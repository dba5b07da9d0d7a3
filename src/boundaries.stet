// The new reckoning, which solves for the second at which each tithi begins.

import ./clock { Time }
import ./periods { Period, is_unbroken }
import ./shop { Angle, Longitudes, Shop, degree }
import ./solver { circle }
import ./tithi { Tithi }

const tithi_angle = 12 * degree

// A real tithi lasts from about 20 to 27 hours, so its end is looked for between these.
pub const shortest_tithi = 18 * clock.hour
pub const longest_tithi = 28 * clock.hour

// A tithi is in effect from the second `begins` up to, but not including, the second `ends`.
pub data Span { tithi: Tithi, begins: Time, ends: Time }
  where shortest_tithi <= ends - begins <= longest_tithi

pub fn Span.holds(self, at: Time) -> Bool { @begins <= at < @ends }

pub Span is Period {
  fn start(self) -> Time { @begins }
  fn end(self) -> Time { @ends }
  spec fn is_numbered_after(self, before: Span) -> Bool { @tithi == before.tithi % 30 + 1 }
}

// The C module's moon didn't reach a boundary at anything like a real moon's pace.
pub data NoBoundary { after: Time }

pub NoBoundary is Shown {
  fn text(self) -> LogLine {
    "the C module's moon reaches no boundary near {clock.date(@after)}"
  }
}

// Whether the moon's lead on the sun has come to this many twelves of degrees, and hasn't yet gone
// half a circle further.
spec fn has_gained(sky: Longitudes, twelves: Int) -> Bool {
  (sky.moon - sky.sun - twelves * 12_000_000).floor_mod(360_000_000) < 180_000_000
}

// Whether the C module has shown that the moon completes that gain in this very second.
pub spec fn is_boundary(second: Int, twelves: Int) -> Bool {
  (any Shop.longitudes(at) returned sky { at == second - 1 and not has_gained(sky, twelves) })
    and (any Shop.longitudes(at) returned sky { at == second and has_gained(sky, twelves) })
}

pub spec fn is_solved_tithi(span: Span) -> Bool {
  is_boundary(span.begins, span.tithi - 1) and is_boundary(span.ends, span.tithi % 30)
}

pub fn moon_lead(at: Time) -> Angle {
  sky = Shop.longitudes(at)
  (sky.moon - sky.sun).floor_mod(circle)
}

// Finds the first second of a tithi that begins after `from`, and no later than `to`.
pub fn solve_boundary(target: Tithi, from: Time, to: Time) -> Time {
  require from < to
  claim if succeeds { from < result <= to and is_boundary(result, target - 1) }

  solver.first_second((target - 1) * tithi_angle, from, to, at => moon_lead(at))
    else fail NoBoundary { after: from }
}

fn span_from(current: Tithi, begins: Time) -> Span {
  claim if succeeds {
    result.tithi == current and result.begins == begins and is_boundary(result.ends, current % 30)
  }

  ends = solve_boundary(tithi.next(current), begins + shortest_tithi, begins + longest_tithi)
  Span { tithi: current, begins, ends }
}

// Lists the tithis from one that has begun by `from` to the one that's in effect at `to`.
pub fn spans_over(from: Time, to: Time) -> List<Span> {
  claim if succeeds {
    result.size > 0 and result[0].begins <= from and to < result[result.size - 1].ends
  }

  claim if succeeds { is_unbroken(result) }
  claim if succeeds {
    every span in result { is_solved_tithi(span) }
  }

  current = moon_lead(from) / tithi_angle + 1
  first = span_from(current, solve_boundary(current, from - longest_tithi, from))
  periods.run_to(first, to, span => span_from(tithi.next(span.tithi), span.ends))
}
