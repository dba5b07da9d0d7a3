// What tithis and the sun's months have in common. Each is one of a round of numbered periods, and
// begins in the second at which the one before it ends.

import ./clock { Time }

pub trait Period: Plain {
  // It's in effect from the second `start` up to, but not including, the second `end`.
  start(self) -> Time uses nothing
  end(self) -> Time uses nothing

  // Whether this has the number after the other's, in their round.
  spec is_numbered_after(self, before: Self) -> Bool
}

// Whether the periods come in their order, each beginning as the one before it ends.
pub spec fn is_unbroken<P: Period>(run: [P]) -> Bool {
  every i in 1..run.size {
    run[i].start() == run[i - 1].end() and run[i].is_numbered_after(run[i - 1])
  }
}

// Lists the periods from `first` to the one that's in effect at `to`. It's inline so that a caller
// can prove of the whole list what `next` shows of each period.
pub inline fn run_to<P: Period, E>(first: P, to: Time, next: fn(P) -> P fails E) -> List<P> {
  var run: List<P> = [first]
  while run[run.size - 1].end() <= to { run.push(next(run[run.size - 1])) }
  run
}

// Whether the period at this position is in effect at a time, and all those before it have ended.
spec fn is_position_of<P: Period>(at: Int, run: [P], moment: Int) -> Bool {
  0 <= at < run.size
    and run[at].start() <= moment < run[at].end()
    and every earlier in 0..at { run[earlier].end() <= moment }
}

// Finds which of the periods is in effect at each of the times.
pub fn positions<P: Period>(run: [P], times: [Time]) -> List<Size> {
  proved require run.size > 0 and is_unbroken(run)
  proved require times.size > 0 and run[0].start() <= times[0]
  proved require every i in 1..times.size { times[i - 1] <= times[i] }
  claim result.size == times.size and every i, at in result { is_position_of(at, run, times[i]) }

  var found = List<Size>(), at = 0
  for done, moment in times {
    // Each search carries on from the last one's period, since the times are in order.
    invariant found.size == done and every i, each in found { is_position_of(each, run, times[i]) }
    invariant at == if done == 0 { 0 } else { found[done - 1] }

    while run[at].end() <= moment { at += 1 }
    found.push(at)
  }

  found
}
