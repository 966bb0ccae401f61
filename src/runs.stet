// The routes that start runs and follow them.
import error
import format { Flat }
import json { Json }
import sql { Row }
import server/auth { Owner }
import server/db { Page, Tx }
import server/http { Accepted, SignedIn }
import server/owned
import server/row
import server/row_ids { Id }
import server/verbs { Verbs }
import ./access { Locked, Runs, Scripts }
import ./batches
import ./older_copies
import ./parameters { Taken, fields_of }
import ./run { Run, Status }
import ./scripts
import ./traces { Seed }

const max_seeds_per_run = 100_000
const max_runs_per_engineer = 1000
const max_seeds_per_engineer = 2_000_000

const list_route = "GET /runs"

pub const queries: List<Taken> = [
  Taken { route: list_route, names: fields_of<Filter>() + fields_of<Paging>() },
]

pub fn add_routes(edit router: http.Router<Text>) {
  router.change("POST /scripts/:id/runs", start)
  router.read(list_route, list)
  router.query("GET /runs/:id", show)
  router.change("DELETE /runs/:id", delete)
}

data RunView is Json { run: Flat<Run>, status: Status }

fn view_of(found: Run) -> RunView { RunView { run: Flat(found), status: found.status() } }

// Someone else's run gets 404, as if it didn't exist.
pub fn find(edit tx: Tx, owner: Owner, id: Id<Runs>) -> Run {
  error.found(tx.find<Run>(access.runs(owner), id))
}

type SeedCount = Int where 1 <= it <= max_seeds_per_run

data NewRun is Json { first_seed: Seed = 0, seed_count: SeedCount }

fn start(engineer: Locked, edit tx: Tx, id: Id<Scripts>, new: NewRun) -> Accepted<RunView> {
  last_seed = Seed.of(new.first_seed + new.seed_count - 1)
  _ = error.check_field("seed_count", last_seed, "goes past the largest seed")
  saved = scripts.find(edit tx, engineer.owner, id)
  check_quota(edit tx, engineer, new.seed_count)
  older_copies.declare_script(edit tx, saved.script.value)
  started = row.required(tx.execute_one<Run>("""
    insert into {engineer.runs()} (script_id, first_seed, seed_count)
    values ({saved.id}, {new.first_seed}, {new.seed_count}) returning *
    """))

  batches.queue_next(edit tx, engineer, started.id)
  Accepted(view_of(started))
}

data Usage is Row { runs: Int, seeds: Int }

fn check_quota(edit tx: Tx, engineer: Locked, new_seeds: SeedCount) {
  used = row.required(
    tx.one<Usage>(
      "select count(*) as runs, coalesce(sum(seed_count), 0) as seeds from {engineer.runs()}"
    )
  )

  if used.runs >= max_runs_per_engineer or used.seeds > max_seeds_per_engineer - new_seeds {
    fail error.conflict(
      "You can keep {max_runs_per_engineer} runs, of {max_seeds_per_engineer} seeds in all. Delete one first.",
      code: "too_many_runs",
    )
  }
}

pub data Filter { script_id: Int? = none }
pub Filter is http.Query { null_is_none = false }

pub fn matching(owner: Owner, filter: Filter) -> sql.Rows<Runs> {
  var rows = access.runs(owner)
  if filter.script_id is some(id) { rows = rows.where("script_id = {id}") }
  rows
}

type Paging = owned.Wanted<100>

fn list(engineer: SignedIn<Text>, filter: Filter, paging: Paging) -> Page<RunView> {
  page = db.page<Run>(matching(engineer.owner(), filter), "id desc", paging.page())
  Page { items: page.items.map(view_of), next: page.next }
}

fn show(engineer: SignedIn<Text>, edit tx: Tx, id: Id<Runs>) -> RunView {
  view_of(find(edit tx, engineer.owner(), id))
}

// This also stops a run that isn't done, since its job then finds nothing to play.
fn delete(engineer: Locked, edit tx: Tx, id: Id<Runs>) {
  tx.must_change("delete from {engineer.runs()} where id = {id}")
}
