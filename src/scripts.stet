// The routes for an engineer's scripts. A script is never edited, so its runs stay true to it.
import error
import json { Json }
import sql { Row }
import server/auth { Owner }
import server/db { Page, Tx }
import server/http { Created, SignedIn }
import server/owned
import server/row
import server/row_ids { Id }
import server/verbs { Verbs }
import ./access { Locked, Scripts }
import ./negotiation { Negotiation }
import ./outcomes { Outcome }
import ./parameters { Taken, fields_of }
import ./script { Draft, Script }
import ./traces { Seed }

const max_scripts_per_engineer = 1000

const list_route = "GET /scripts"

pub const queries: List<Taken> = [Taken { route: list_route, names: fields_of<Paging>() }]

pub fn add_routes(edit router: http.Router<Text>) {
  router.change("POST /scripts", add)
  router.read(list_route, list)
  router.query("GET /scripts/:id", show)
  router.change("DELETE /scripts/:id", delete)
  router.read("GET /scripts/:id/traces/:seed", show_trace)
}

type Name = Text where 1 <= it.char_count() <= 100
data NewScript is Json { name: Name, script: Draft }

// Reading the body as a Script would refuse the same ones, but couldn't name the peer's field.
fn checked(draft: Draft) -> Script {
  side = draft.peer_at_fault() else return draft
  fail error.with_field(
    error.bad_request("must be less than backoff.first_window_us"),
    "script.{side.name}.min_backoff_us",
  )
}

pub data SavedScript is Json, Row {
  id: Id<Scripts>,
  name: Text,
  created_at: Moment,
  script: json.AsText<Script>,
}

// Someone else's script gets 404, as if it didn't exist.
pub fn find(edit tx: Tx, owner: Owner, id: Id<Scripts>) -> SavedScript {
  error.found(tx.find<SavedScript>(access.scripts(owner), id))
}

fn add(engineer: Locked, edit tx: Tx, new: NewScript) -> Created<SavedScript> {
  given = checked(new.script)
  scripts = engineer.scripts()
  if row.required(tx.one<Int>("select count(*) from {scripts}")) >= max_scripts_per_engineer {
    fail error.conflict(
      "You can keep {max_scripts_per_engineer} scripts. Delete one first.",
      code: "too_many_scripts",
    )
  }

  Created(row.required(tx.execute_one<SavedScript>("""
    insert into {scripts} (name, script) values ({new.name}, {json.AsText(given)})
    returning *
    """)))
}

type Paging = owned.Wanted<100>

data Listed is Json, Row { id: Id<Scripts>, name: Text, created_at: Moment }

fn list(engineer: SignedIn<Text>, paging: Paging) -> Page<Listed> {
  db.page<Listed>(access.scripts(engineer.owner()), "id desc", paging.page())
}

fn show(engineer: SignedIn<Text>, edit tx: Tx, id: Id<Scripts>) -> SavedScript {
  find(edit tx, engineer.owner(), id)
}

fn delete(engineer: Locked, edit tx: Tx, id: Id<Scripts>) {
  tx.must_change("delete from {engineer.scripts()} where id = {id}")
}

data TraceView is Json { script_name: Text, outcome: Outcome, negotiations: List<Negotiation> }

fn show_trace(engineer: SignedIn<Text>, id: Id<Scripts>, seed: Seed) -> TraceView {
  saved = error.found(db.find<SavedScript>(access.scripts(engineer.owner()), id))
  trace = traces.play(saved.script.value, seed)
  TraceView {
    script_name: saved.name,
    outcome: outcomes.of(trace),
    negotiations: trace.negotiations,
  }
}
