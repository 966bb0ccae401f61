// Plays runs in the background, a batch of seeds at a time. One transaction saves a batch's
// outcomes, adds them to the run's totals and queues the next batch. So a run has one job at most,
// and a crash can't lose a seed or count it twice. run_rules.stet has the database check each
// batch.
import error
import json { Json }
import tasks
import server/auth { Owner }
import server/db { Tx }
import server/jobs
import server/jobs_sql
import server/row_ids { Id }
import ./access { Locked, Runs }
import ./older_copies
import ./outcomes { Outcome }
import ./run { Run }
import ./script { Script }
import ./scripts
import ./traces { Seed }

pub const batch_size = 500

// Engineers take turns by the batch, so this bounds how long one keeps the others waiting. It's
// some tens of milliseconds of work.
const batch_events = 500_000

pub data NextBatch { run_id: Id<Runs> }
pub NextBatch is Json { is_saved = true }

data Batches {}

Batches is jobs_sql.Queue<Owner> {
  name = older_copies.queue_name
  Value = NextBatch
}

pub fn queue_next(edit tx: Tx, engineer: Locked, run_id: Id<Runs>) {
  Batches {}.add(edit tx, engineer.owner, NextBatch { run_id })
}

// A batch only fails if the server or the database does, or if it breaks a rule, through a bug or
// because this copy is too old for its script. Another try gets past those once they're mended. The
// work is all computing, so more at once would only slow down requests.
const options = jobs.Options { give_up: :not_ever, max_concurrent: 2 }

pub fn work() { work_on(Batches {}) }

pub fn work_on<Jobs: jobs_sql.Queue<Owner> of NextBatch>(queue: Jobs) {
  queue.run(:exact, play, save, options)
}

// Returns the run and its script, or none if they've been deleted.
fn look_up(owner: Owner, run_id: Id<Runs>) -> (Run, Script)? {
  db.snapshot(tx => {
    found = tx.find<Run>(access.runs(owner), run_id) else return none
    (found, scripts.find(edit tx, owner, found.script_id).script.value)
  })
}

data Played { script: Script, outcomes: List<Outcome> }

// The queue gives this and `save` the same type, but no lock is held while a batch is played.
fn play(engineer: Locked, job: jobs.Job<NextBatch>) -> Played? {
  (found, given) = try look_up(engineer.owner, job.value.run_id)
  Played { outcomes: play_next_seeds(found, given), script: given }
}

// How many events there are in the traces of the run's next `count` seeds.
spec fn events_ahead(found: Run, given: Script, count: Int) -> Int {
  if count <= 0 { return 0 }
  seed = Seed.of(found.first_seed + found.seeds_done + count - 1) else return 0
  events_ahead(found, given, count - 1) + traces.play(given, seed).event_count()
}

fn play_next_seeds(found: Run, given: Script) -> List<Outcome> {
  // It's a full batch or all that's left, unless it has used up its events first.
  claim if succeeds and found.seeds_done <= found.seed_count {
    most = min(batch_size, found.seed_count - found.seeds_done)
    result.size == most
      or (result.size < most and events_ahead(found, given, result.size) >= batch_events)
  }

  // Whatever the script, no seed is begun once they're used up.
  claim if succeeds { events_ahead(found, given, result.size - 1) < batch_events }

  // Each outcome is that of its own seed's trace, and they go on from where the run had got to.
  claim if succeeds {
    every i, outcome in result {
      outcome.seed == found.first_seed + found.seeds_done + i
        and Seed.of(outcome.seed) is some(seed)
        and outcome == outcomes.of(traces.play(given, seed))
    }
  }

  var played = List<Outcome>(), events = 0
  for done in found.seeds_done..min(found.seeds_done + batch_size, found.seed_count) {
    invariant events == events_ahead(found, given, played.size)

    if events >= batch_events { break }
    if not tasks.yield_now() { fail error.unavailable("the batch was interrupted") }
    trace = traces.play(given, found.first_seed + done)
    events += trace.event_count()
    played.push(outcomes.of(trace))
  }

  played
}

fn save(engineer: Locked, edit tx: Tx, batch: NextBatch, answer: Played?) {
  played = answer else return
  before = tx.find<Run>(engineer.runs(), batch.run_id) else return
  older_copies.declare_script(edit tx, played.script)
  var after = copy before
  recorded = played.outcomes.map(outcome => before.as_recorded(outcome))
  for outcome in recorded { after.add(outcome) }
  _ = tx.insert_all(engineer.outcomes(batch.run_id), recorded)
  tx.save(engineer.runs(), before, after)
  if after.status() is :running { queue_next(edit tx, engineer, batch.run_id) }
}
