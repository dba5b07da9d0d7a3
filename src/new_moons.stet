// Finds the new moons, each of which is the boundary at which Shukla 1 begins.

import ./boundaries { is_boundary, moon_lead, solve_boundary }
import ./clock { Time }

// A real lunation lasts from about 29.3 to 29.8 days, so its end is looked for between these.
pub const shortest_lunation = 28 * clock.day
pub const longest_lunation = 31 * clock.day

// The moon's mean gain on the sun in a second. Going by that puts a new moon under two days out.
const mean_pace = 141

// Whether each comes a lunation after the one before, which leaves no room for another between
// them.
pub spec fn are_monthly(moons: [Time]) -> Bool {
  every i in 1..moons.size {
    shortest_lunation <= moons[i] - moons[i - 1] <= longest_lunation
  }
}

// Lists the new moons from the last one by `from` to the first one after `to`.
pub fn over(from: Time, to: Time) -> List<Time> {
  require from <= to
  claim if succeeds {
    result.size >= 2
      and result[0] <= from < result[1]
      and result[result.size - 2] <= to < result[result.size - 1]
  }

  claim if succeeds {
    are_monthly(result) and every at in result { is_boundary(at, 0) }
  }

  estimate = from - moon_lead(from) / mean_pace
  var latest = solve_boundary(1, estimate - 3 * clock.day, min(estimate + 3 * clock.day, from))
  var moons: List<Time> = [latest]
  while latest <= to {
    invariant are_monthly(moons) and moons.last() == latest
    invariant every at in moons { is_boundary(at, 0) }
    invariant moons[0] <= from
    invariant if moons.size > 1 { from < moons[1] and moons[moons.size - 2] <= to }

    latest = solve_boundary(1, latest + shortest_lunation, latest + longest_lunation)
    if latest <= from { moons.clear() }  // An erratic moon can put the estimate a lunation early.
    moons.push(latest)
  }

  moons
}
