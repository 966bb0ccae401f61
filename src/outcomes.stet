// What a seed's trace comes to, in a few numbers.
import format { Flat }
import json { Json }
import sql { Row }
import ./negotiation { Negotiation, changes_only_by_swap, ends_as_shown, stays_switched }
import ./protocol { losses_in }
import ./roles { are_opposite }
import ./script { Side }
import ./timeline { Action }
import ./traces { Trace }

// A stall is a negotiation that timed out. `longest_us` is how long the longest one of any kind
// took.
pub data Tally is Json, Row {
  swaps: Int = 0,
  rejections: Int = 0,
  stalls: Int = 0,
  collisions: Int = 0,
  longest_us: Int = 0,
  lost_messages: Int = 0,
  rollbacks: Int? = 0,  // None in a run from before they were counted.
}

pub fn Tally.plus(self, other: Tally) -> Tally {
  Tally {
    swaps: @swaps + other.swaps,
    rejections: @rejections + other.rejections,
    stalls: @stalls + other.stalls,
    collisions: @collisions + other.collisions,
    longest_us: max(@longest_us, other.longest_us),
    lost_messages: @lost_messages + other.lost_messages,
    rollbacks: if @rollbacks is some(mine) and other.rollbacks is some(theirs) {
      mine + theirs
    } else {
      none
    },
  }
}

pub data Outcome is Json, Row { seed: Int, final_host: Side, tally: Flat<Tally> }

spec fn closed_by(all: [Negotiation], action: Action) -> Int {
  all.count(done => done.events.last() is some(last) and last.action.value == action)
}

// It timed out, and one of its events shows a peer in a role that wasn't the agreed one.
spec fn undoes_a_switch(done: Negotiation) -> Bool {
  done.events.last() is some(last)
    and last.action.value is :timed_out
    and any event in done.events { event.roles != done.roles_before }
}

pub fn of(trace: Trace) -> Outcome {
  proved require are_opposite(trace.final_roles)
  proved require every done in trace.negotiations {
    ends_as_shown(done) and changes_only_by_swap(done) and stays_switched(done)
  }

  claim result.seed == trace.seed
  claim (if result.final_host is :a { trace.final_roles.a } else { trace.final_roles.b }) is :host

  // Each negotiation is counted once, by the event that closes it.
  claim result.tally.value.swaps == closed_by(trace.negotiations, :agreed)
  claim result.tally.value.rejections == closed_by(trace.negotiations, :heard_rejection)
  claim result.tally.value.stalls == closed_by(trace.negotiations, :timed_out)

  // The other two counts are of what its events show.
  claim result.tally.value.lost_messages == trace.negotiations.sum(done => losses_in(done.events))
  claim result.tally.value.rollbacks is some(count)
    and count == trace.negotiations.count(undoes_a_switch)

  // A search for long negotiations misses none, and finds only those that are there.
  claim every done in trace.negotiations {
    done.ended_us - done.started_us <= result.tally.value.longest_us
  }

  claim result.tally.value.longest_us == 0 or any done in trace.negotiations {
    done.ended_us - done.started_us == result.tally.value.longest_us
  }

  all = trace.negotiations[..]
  Outcome {
    seed: trace.seed,
    final_host: if trace.final_roles.a is :host { :a } else { :b },
    tally: Flat(Tally {
      swaps: all.count(done => done.ending is :swapped),
      rejections: all.count(done => done.ending is :rejected),
      stalls: all.count(done => done.ending is :timed_out),
      collisions: all.sum(done => done.collisions()),
      longest_us: all.map(done => done.duration_us()).max() else 0,
      lost_messages: all.sum(done => done.lost_messages()),
      rollbacks: all.count(done => done.is_rollback()),
    }),
  }
}
