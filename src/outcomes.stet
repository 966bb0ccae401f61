// What a seed's trace comes to, in a few numbers.
import format { Flat }
import json { Json }
import sql { Row }
import ./script { Side }
import ./traces { Trace }

// A stall is a negotiation that timed out. `longest_us` is how long the longest one of any kind
// took.
pub data Tally is Json, Row {
  swaps: Int = 0,
  rejections: Int = 0,
  stalls: Int = 0,
  collisions: Int = 0,
  longest_us: Int = 0,
}

pub fn Tally.plus(self, other: Tally) -> Tally {
  Tally {
    swaps: @swaps + other.swaps,
    rejections: @rejections + other.rejections,
    stalls: @stalls + other.stalls,
    collisions: @collisions + other.collisions,
    longest_us: max(@longest_us, other.longest_us),
  }
}

pub data Outcome is Json, Row { seed: Int, final_host: Side, tally: Flat<Tally> }

pub fn of(trace: Trace) -> Outcome {
  all = trace.negotiations[..]
  Outcome {
    seed: trace.seed,
    final_host: if trace.final_roles.a is :host { :a } else { :b },
    tally: Flat(Tally {
      swaps: all.count(done => done.ending is :swapped),
      rejections: all.count(done => done.ending is :rejected),
      stalls: all.count(done => done.ending is :timed_out),
      collisions: all.sum(done => done.collisions()),
      longest_us: all.map(done => done.duration_us()).max() else 0,
    }),
  }
}
