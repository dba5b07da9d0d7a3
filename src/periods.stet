// What tithis and the sun's months have in common. Each is one of a round of numbered periods, and
// begins in the second at which the one before it ends.

import ./clock { Time }

pub trait Period: Plain {
  // It's in effect from the second `start` up to, but not including, the second `end`.
  start(self) -> Time uses nothing
  end(self) -> Time uses nothing

  // Whether this has the number after the other's, in their round.
  spec is_numbered_after(self, before: Self) -> Bool
}

// Whether the periods come in their order, each beginning as the one before it ends.
pub spec fn is_unbroken<P: Period>(run: [P]) -> Bool {
  every i in 1..run.size {
    run[i].start() == run[i - 1].end() and run[i].is_numbered_after(run[i - 1])
  }
}

// Lists the periods from `first` to the one that's in effect at `to`. It's inline so that a caller
// can prove of the whole list what `next` shows of each period.
pub inline fn run_to<P: Period, E>(first: P, to: Time, next: fn(P) -> P fails E) -> List<P> {
  var run: List<P> = [first]
  while run[run.size - 1].end() <= to { run.push(next(run[run.size - 1])) }
  run
}
