// What the server's tests share. Each of them is a scene, which runs the real server beside its own
// database, on a simulated network and clock. A file of scenes also says `with lab` (lab.fakes).
import csv
import error
import json { Json }
import sql
import server/auth { Owner }
import server/db { Schema }
import server/jobs_sql
import server/scenarios { Reply, TestClient, anonymous, as_user, becomes_true }
import server/test_db
import ./database
import ./helpers { clash }
import ./main
import ./outcomes { Outcome, Tally }
import ./script { Backoff, Draft, PeerScript, Script }

pub fn with_server(scene: fn()) { test_db.run(main.main, database.Migrations.steps, scene) }

pub fn expect_refused(reply: Reply, field: Str) {
  expect reply.status() == 400 and reply.text_at("field") == field
}

// ## Accounts

pub fn password_of(name: Str) -> Text { "{name} has a long password" }

// `path` is /join or /login, which take the same body.
pub fn post_login(path: Str, name: Str, password: Str) -> Reply {
  anonymous().post(path, json.object().put("name", name).put("password", password).finish())
}

pub fn join(name: Str) -> TestClient {
  as_user(name).with_login(post_login("/join", name, password_of(name)))
}

pub fn log_in(name: Str) -> TestClient {
  as_user(name).with_login(post_login("/login", name, password_of(name)))
}

pub fn leave(client: TestClient, name: Str) -> Reply {
  client.call("DELETE", "/me", json.object().put("password", password_of(name)).finish())
}

pub const fresh_password = "one that hasn't leaked"

pub fn change_password(client: TestClient, current: Str, wanted: Str = fresh_password) -> Reply {
  body = json.object().put("password", current).put("new_password", wanted).finish()
  client.post("/password", body)
}

// ## Scripts

pub const slow_clash: Script = Draft {
  ..clash,
  a: PeerScript { ..clash.a, min_backoff_us: 12 },
  b: PeerScript { ..clash.b, min_backoff_us: 12 },
}

// Each of the first five counts has a different number, so that none can stand in for another.
pub fn eventful() -> Script {
  var busy = clash
  busy.backoff = Backoff { first_window_us: 1, max_window_us: 1, max_retries: 4 }
  busy.a.asks_at_us = [0, 1000, 1000, 1000, 1000, 1000, 1000, 1000]
  busy.b.answers = [:accept, :reject, :reject, :ignore, :reject, :ignore, :reject]
  busy
}

pub fn post_script(client: TestClient, name: Str = "clash", given: Script = clash) -> Reply {
  client.post("/scripts", json.object().put("name", name).put("script", given).finish())
}

pub fn add_script(client: TestClient, name: Str = "clash", given: Script = clash) -> Int {
  post_script(client, name, given).int_at("id")
}

// ## Runs

pub fn post_run(client: TestClient, script_id: Int, seed_count: Int, first_seed: Int = 0) -> Reply {
  body = json.object().put("first_seed", first_seed).put("seed_count", seed_count).finish()
  client.post("/scripts/{script_id}/runs", body)
}

pub fn when_done(client: TestClient, run_id: Int) -> Reply {
  expect becomes_true(5m, () => client.get("/runs/{run_id}").text_at("status") == "done")
  client.get("/runs/{run_id}")
}

// Starts a run, and returns it once it's done.
pub fn play_run(
  client: TestClient,
  script_id: Int,
  seed_count: Int,
  first_seed: Int = 0,
) -> ignorable Reply {
  when_done(client, post_run(client, script_id, seed_count, first_seed).int_at("id"))
}

// Has the database refuse any batch past a run's first, for as long as `steps` takes.
pub fn with_runs_held(steps: fn()) {
  run_sql(["alter table run add constraint held check (seeds_done <= 500)"])
  steps()
  run_sql(["alter table run drop constraint held"])
}

// What seeds 0 to 4,999 of each script come to.
pub const clash_totals = Tally {
  swaps: 4356,
  stalls: 644,
  collisions: 13_907,
  longest_us: 200,
  rollbacks: 260,
}

pub const slow_clash_totals = Tally {
  swaps: 3870,
  stalls: 1130,
  collisions: 16_132,
  longest_us: 200,
  rollbacks: 464,
}

pub fn expect_totals(run: Reply, wanted: Tally) {
  expect run.int_at("swaps") == wanted.swaps and run.int_at("rejections") == wanted.rejections
  expect run.int_at("stalls") == wanted.stalls and run.int_at("collisions") == wanted.collisions
  expect run.int_at("longest_us") == wanted.longest_us
  expect run.int_at("lost_messages") == wanted.lost_messages
  expect run.json_at("rollbacks") == json.encode(wanted.rollbacks)
}

// Follows `next` to the last page.
pub fn all_outcomes(client: TestClient, run_id: Int, search: Str = "") -> List<Outcome> {
  var all = List<Outcome>(), after = ""
  loop {
    reply = client.get("/runs/{run_id}/outcomes?limit=7&after={after}&{search}")
    all.append(json.decode<List<Outcome>>(reply.json_at("items")))
    after = json.parse(reply.body).at("next").opt_text() else return all
  }
}

pub fn lines_of(reply: Reply) -> List<Text> {
  expect reply.header("content-type") == "text/csv; charset=utf-8"
  csv.rows(reply.body.trim_prefix("\u{feff}"), ',').map(cells => cells.join("|"))
}

// ## The database

// Sends the statements to the scene's database in one transaction, without the server's help.
pub fn run_sql(statements: [Sql]) {
  with db.Pool = db.new_pool(), db.Db = test_db.of_scene() {
    db.transaction(tx => {
      for statement in statements { tx.execute(db.unchecked(statement)) }
    })
  }
}

// Returns the name of the rule that refuses the statements, or none if they're committed.
pub fn broken_rule(statements: [Sql]) -> Text? {
  run_sql(statements) catch error.Error(e) {
    if e.cause is :constraint(name) | :duplicate(name) { return "{name}" }
    reason = "{e.reason}"
    return reason.strip_prefix("it broke the rule ") else fail e
  }

  none
}

// Starts the server on a database that has had only the migrations before `next_step`, so it has to
// run the rest. There, the engineer "old" has `saved` as script 1, and whatever `work` inserts. The
// scene gets that engineer.
pub fn with_older_database(next_step: db.Step, saved: Str, work: [Sql], scene: fn(TestClient)) {
  steps = database.Migrations.steps
  done = steps.find_where(step => step.statement() == next_step.statement())
    else panic("it isn't a migration")
  var inserts: List<Sql> = [
    "insert into st_member (id, name, login_name, stamp) values ('old', 'old', 'old', '')",
    "insert into script (member_id, name, script) values ('old', 'clash', {saved})",
  ]

  inserts.extend(work)
  test_db.run(main.main, steps[..done], inserts: inserts, () => {
    // Only the server can hash a password, so the old account takes one from a new account.
    _ = join("new")
    run_sql(["update st_member set stamp = (select stamp from st_member where name = 'new')"])
    scene(as_user("old").with_login(post_login("/login", "old", password_of("new"))))
  })
}

data OldJob is Json { run_id: Int }
data OldQueue {}

OldQueue is jobs_sql.Queue<Owner> {
  name = "batches"
  Value = OldJob
}

pub fn queue_old_run(run_id: Int) {
  with db.Pool = db.new_pool(), db.Db = test_db.of_scene() {
    db.transaction(tx => OldQueue {}.add(edit tx, test_db.owner("old"), OldJob { run_id }))
  }
}
