// The routes that start runs and follow them.
import error
import format { Flat }
import json { Json }
import server/auth { Owner }
import server/db { Tx }
import server/http { Accepted, SignedIn }
import server/row
import server/row_ids { Id }
import server/verbs { Verbs }
import ./access { Runs, Scripts }
import ./batches
import ./run { Run, Status }
import ./scripts
import ./traces { Seed }

const max_seeds_per_run = 100_000

pub fn add_routes(edit router: http.Router<Text>) {
  router.change("POST /scripts/:id/runs", start)
  router.query("GET /runs/:id", show)
}

data RunView is Json { run: Flat<Run>, status: Status }

fn view_of(found: Run) -> RunView { RunView { run: Flat(found), status: found.status() } }

// Someone else's run gets 404, as if it didn't exist.
pub fn find(edit tx: Tx, owner: Owner, id: Id<Runs>) -> Run {
  error.found(tx.find<Run>(access.runs(owner), id))
}

type SeedCount = Int where 1 <= it <= max_seeds_per_run

data NewRun is Json { first_seed: Seed = 0, seed_count: SeedCount }

fn start(engineer: SignedIn<Text>, edit tx: Tx, id: Id<Scripts>, new: NewRun) -> Accepted<RunView> {
  last_seed = Seed.of(new.first_seed + new.seed_count - 1)
  _ = error.check_field("seed_count", last_seed, "goes past the largest seed")
  owner = engineer.owner()
  saved = scripts.find(edit tx, owner, id)
  started = row.required(tx.execute_one<Run>("""
    insert into {access.runs(owner)} (script_id, first_seed, seed_count)
    values ({saved.id}, {new.first_seed}, {new.seed_count}) returning *
    """))

  batches.queue_next(edit tx, owner, started.id)
  Accepted(view_of(started))
}

fn show(engineer: SignedIn<Text>, edit tx: Tx, id: Id<Runs>) -> RunView {
  view_of(find(edit tx, engineer.owner(), id))
}
