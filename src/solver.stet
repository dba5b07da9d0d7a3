// Solves for the second at which a steadily growing angle reaches a target.

import ./clock { Time }
import ./shop { Angle, degree }

pub const circle = 360 * degree

// How far an angle is past its target, the shorter way round. It's negative if the angle is short.
pub fn past(angle: Angle, target: Angle) -> Int {
  ahead = (angle - target).floor_mod(circle)
  if ahead < circle / 2 { ahead } else { ahead - circle }
}

expect past(5, 5) == 0 and past(1, circle - 2) == 3 and past(circle - 2, 1) == -3

// Finds the first second at which the angle has reached `target`, or none unless that's after
// `from` and no later than `to`. It uses false position, which takes only a few tries because the
// pace of the sun and the moon changes so slowly.
pub inline fn first_second(
  target: Angle,
  from: Time,
  to: Time,
  angle_at: fn(Time) -> Angle,
) -> Time? {
  require from < to

  var early = from, short_by = -past(angle_at(from), target)
  var late = to, past_by = past(angle_at(to), target)
  if short_by <= 0 or past_by < 0 { return none }

  while late - early > 1 {
    estimate = early + ((late - early) * short_by).ceil_div(short_by + past_by)
    guess = min(estimate, late - 1)  // A guess at `late` itself would make no progress.
    ahead = past(angle_at(guess), target)
    if ahead < 0 {
      early = guess
      short_by = -ahead
    } else {
      late = guess
      past_by = ahead
    }
  }

  late
}

expect first_second(70, 0, 100, at => 7 * at) == 10 and first_second(71, 0, 100, at => 7 * at) == 11
expect first_second(0, 0, 100, at => 7 * at) is none
expect first_second(701, 0, 100, at => 7 * at) is none
