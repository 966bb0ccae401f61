// A run: one script, played with each of a range of seeds.
import format { Flat }
import json { Json }
import sql { Row }
import server/row_ids { Id }
import ./access { Runs, Scripts }
import ./outcomes { Outcome, Tally }

// Seeds are played in order, and the totals cover the first `seeds_done` of them.
pub data Run is Json, Row {
  id: Id<Runs>,
  script_id: Id<Scripts>,
  created_at: Moment,
  first_seed: Int,
  seed_count: Int,
  seeds_done: Int,
  stalled_seeds: Int,
  totals: Flat<Tally>,
}

pub type Status = running | done

pub fn Run.status(self) -> Status {
  if @seeds_done < @seed_count { :running } else { :done }
}

// A run from before rollbacks were counted never has a number of them, even for its later seeds.
pub fn Run.counts_rollbacks(self) -> Bool { @totals.value.rollbacks is not none }

pub fn Run.as_recorded(self, played: Outcome) -> Outcome {
  if @counts_rollbacks() { return played }
  Outcome { ..played, tally: Flat(Tally { ..played.tally.value, rollbacks: none }) }
}

pub fn Run.add(edit self, outcome: Outcome) {
  @seeds_done += 1
  if outcome.tally.value.stalls > 0 { @stalled_seeds += 1 }
  @totals = Flat(@totals.value.plus(outcome.tally.value))
}
