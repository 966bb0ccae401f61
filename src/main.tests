import json { Json }
import sql
import tasks
import server/access_test { Customer }
import server/scenarios {
  Reply, TestClient, anonymous, as_user, becomes_true, fill_in_path, kill, served_routes, start,
  wait,
}
import server/test_db
import server/two_worlds
import ./helpers { clash }
import ./lab {
  add_script, all_outcomes, broken_rule, change_password, clash_totals, eventful, expect_totals,
  fresh_password, join, leave, lines_of, log_in, password_of, play_run, post_login, post_run,
  post_script, queue_old_run, run_sql, slow_clash, slow_clash_totals, when_done,
  with_older_database, with_runs_held, with_server,
}
import ./outcomes { Outcome, Tally }
import ./run_rules
import ./script { Backoff, Loss, PeerScript, Script, Side }

with lab

// ## Work that was saved before jitter and loss

const clash_before_losses = """
  \{"first_host": "a",
    "a": \{"answers": ["accept"], "asks_at_us": [0], "timeout_us": 200, "link_delay_us": 10,
      "answer_delay_us": 0},
    "b": \{"answers": ["accept"], "asks_at_us": [0], "timeout_us": 200, "link_delay_us": 20,
      "answer_delay_us": 0},
    "backoff": \{"max_retries": 16, "max_window_us": 256, "first_window_us": 16}}
  """

// Run 1 is done, and run 2 has played one of its 5,000 seeds.
fn with_runs_before_losses(scene: fn(TestClient)) {
  work: List<Sql> = [
    """
      insert into run (member_id, script_id, first_seed, seed_count)
      values ('old', 1, 0, 1), ('old', 1, 0, 5000)
      """,
    """
      with added as (insert into outcome select id, 0, 'b', 1, 0, 0, 3, 133 from run)
      update run set seeds_done = 1, swaps = 1, collisions = 3, longest_us = 133
      """,
  ]

  with_older_database(database.add_outcome_losses, clash_before_losses, work, scene)
}

test "an old run opens, and doesn't claim that it had no rollbacks" {
  with_runs_before_losses(engineer => {
    expect json.decode<Script>(engineer.get("/scripts/1").json_at("script")) == clash
    expect engineer.get("/scripts/1").int_at("script.a.loss_per_million.confirm") == 0
    for (path, at) in [("/runs/1", ""), ("/runs", "items.0."), ("/runs/1/outcomes", "items.0.")] {
      reply = engineer.get(path)
      expect reply.int_at("{at}lost_messages") == 0 and reply.json_at("{at}rollbacks") == "null"
    }

    expect lines_of(engineer.get("/runs/1/outcomes.csv"))[1] == "0|b|1|0|0|3|133|0|"
    expect engineer.get("/runs/1/outcomes.csv").body.ends_with("\r\n0,b,1,0,0,3,133,0,\r\n")
    expect lines_of(engineer.get("/runs.csv"))[1] == "clash|done|1|1|0|1|1|0|1|0|0|3|133|0|"
    for search in ["rolled_back=true", "rolled_back=false", "lost=true&rolled_back=true"] {
      for path in ["/runs/1/outcomes", "/runs/1/outcomes.csv", "/runs/2/outcomes"] {
        refusal = engineer.get("{path}?{search}")
        expect refusal.status() == 409 and refusal.text_at("error") == "rollbacks_not_counted"
      }
    }

    expect join("bo").get("/runs/1/outcomes?rolled_back=true").status() == 404
  })
}

test "an old run finishes without counting rollbacks, and a new run of its script counts them" {
  with_runs_before_losses(engineer => {
    queue_old_run(2)
    expect_totals(when_done(engineer, 2), Tally { ..clash_totals, rollbacks: none })
    lines = lines_of(engineer.get("/runs/2/outcomes.csv?lost=false"))
    expect lines.size == 1 + 5000 and lines[1..].all(line => line.ends_with("|0||lost=false"))

    again = play_run(engineer, 1, 5000)
    expect_totals(again, clash_totals)
    expect all_outcomes(engineer, again.int_at("id"), "stalled=true&rolled_back=false").size == 384
  })
}

test "the database refuses a count of rollbacks for an old run" {
  with_runs_before_losses(_ => {
    count: Sql = "update run set seeds_done = 2, swaps = 2, collisions = 5 where id = 2"
    expect broken_rule(["update run set rollbacks = 0"]) == "run_adds_up"
    expect broken_rule(["insert into outcome values (2, 1, 'b', 1, 0, 0, 2, 90, 0, 0)", count])
      == "run_adds_up"
    expect broken_rule(["insert into outcome values (2, 1, 'b', 1, 0, 0, 2, 90, 0, null)", count])
      is none
  })
}

// ## Work that was saved before shortest back-offs

const clash_before_minimums = """
  \{"first_host": "a",
    "a": \{"answers": ["accept"], "asks_at_us": [0], "timeout_us": 200, "link_delay_us": 10,
      "answer_delay_us": 0, "ask_jitter_us": 0, "link_jitter_us": 0,
      "loss_per_million": \{"request": 0, "accept": 0, "reject": 0, "confirm": 0}},
    "b": \{"answers": ["accept"], "asks_at_us": [0], "timeout_us": 200, "link_delay_us": 20,
      "answer_delay_us": 0, "ask_jitter_us": 0, "link_jitter_us": 0,
      "loss_per_million": \{"request": 0, "accept": 0, "reject": 0, "confirm": 0}},
    "backoff": \{"max_retries": 16, "max_window_us": 256, "first_window_us": 16}}
  """

test "an old script shows shortest back-offs of 0, and has the totals that it had" {
  with_older_database(database.min_backoff, clash_before_minimums, [], engineer => {
    saved = engineer.get("/scripts/1")
    for side in Side.all {
      expect saved.int_at("script.{side.name}.min_backoff_us") == 0
    }

    expect_totals(play_run(engineer, 1, 5000), clash_totals)
  })
}

// ## Copies of different ages on one database
// slow/older_copy.py tries these with a real older build.

// Script 1 is `saved`, and its run 1 has 5,000 seeds to play, and no job yet.
fn with_unplayed_run(saved: Str, scene: fn(TestClient)) {
  run: Sql =
    "insert into run (member_id, script_id, first_seed, seed_count) values ('old', 1, 0, 5000)"
  with_older_database(run_rules.knows_its_script, saved, [run], scene)
}

// What a copy that has never heard of `min_backoff_us` saves for seed 0 of any variant of `clash`.
const older_copys_batch: List<Sql> = [
  "insert into outcome values (1, 0, 'b', 1, 0, 0, 3, 133, 0, 0)",
  "update run set seeds_done = 1, swaps = 1, collisions = 3, longest_us = 133",
]

test "a run with shortest back-offs waits for a copy that knows of them" {
  with_unplayed_run(json.encode(slow_clash), engineer => {
    expect broken_rule(older_copys_batch) == "run_knows_its_script"
    waiting = engineer.get("/runs/1")
    expect waiting.text_at("status") == "running" and waiting.int_at("seeds_done") == 0

    queue_old_run(1)
    expect_totals(when_done(engineer, 1), slow_clash_totals)
  })
}

test "an older copy's batch is saved only if neither peer has a shortest back-off" {
  var given = clash
  given.a.min_backoff_us = each(0, 1, 15)
  given.b.min_backoff_us = each(0, 1, 15)
  with_unplayed_run(json.encode(given), _ => {
    expect (broken_rule(older_copys_batch) is none) == (given == clash)
  })
}

// Here this build is the older one. A later build has saved a field in one of the script's objects.
test "a copy saves no outcome for a script that has any field that it doesn't know" {
  known = json.encode(clash)
  starts = List.filled_by(known.size, i => i).filter(i => known.bytes[i] == '{')
  at = starts[each(0..starts.size)]
  with_unplayed_run(known[..at + 1] + `"newer_us":7,` + known[at + 1..], engineer => {
    queue_old_run(1)
    expect post_run(engineer, 1, 1).status() == 400
    wait(1m)
    expect engineer.get("/runs/1").text_at("status") == "running"
    expect test_db.rows("select 1 from outcome").is_empty()
  })
}

test "an older copy isn't offered the batches of a run that this one has started" {
  with_server(() => {
    ann = join("ann")
    id = post_run(ann, add_script(ann, "slow", slow_clash), 100_000).int_at("id")
    expect test_db.rows("select queue = 'batches' from st_jobs") == [[some("f")]]
    expect ann.delete("/runs/{id}").status() == 204
  })
}

// ## Access

fn set_up_engineer(name: Str) -> Customer {
  (engineer, spare) = (join(name), log_in(name))

  // An outcome has no text, so only its seed can show whose it is.
  first_seed = 123_456_789 * Int(name.bytes[0])
  for _ in 0..2 {
    play_run(engineer, add_script(engineer, name), 3, first_seed)
  }

  for list in ["/scripts", "/runs"] {
    _ = engineer.get("{list}?after={engineer.get("{list}?limit=1").text_at("next")}")
  }

  _ = leave(join("{name}2"), "{name}2")
  _ = change_password(join("{name}3"), password_of("{name}3"))
  Customer { people: [engineer, spare] }
}

// This finds each route by itself, and fails if one engineer can see or change another's data.
test "each route keeps engineers apart" {
  set_time_limit(5m)
  access_test.run(with_server, set_up_engineer, [
    :shared_input("GET /scripts/:id/traces/:seed", "seed"),  // A seed is nobody's.
  ])
}

// Saves a script and plays it. Runs of different sizes also start from different seeds.
fn do_work(engineer: TestClient, name: Str, given: Script, seed_count: Int) -> Reply {
  play_run(engineer, add_script(engineer, name, given), seed_count, first_seed: seed_count)
}

const searches: List<Text> = [
  "/scripts?limit=1", "/runs?limit=1", "/runs?script_id=2",
  "/runs/2/outcomes?stalled=true&order=longest", "/runs/2/outcomes.csv?longer_than_us=100",
  "/runs/2/outcomes?lost=false&rolled_back=true",
]

test "no reply to anyone else depends on what's in an engineer's script or run" {
  set_time_limit(5m)
  two_worlds.run(with_server, worlds => {
    (ann, bo) = (join("ann"), join("bo"))
    _ = do_work(bo, "mine", clash, 2)
    _ = worlds.secretly_either(
      owner: ann,
      outsiders: [bo, anonymous()],
      () => do_work(ann, "mine", clash, 3),
      () => do_work(ann, "secret", eventful(), 5),
    )
    _ = change_password(bo, "a wrong guess")
    worlds.also_get(searches)
  })
}

// Ids are counted across the whole lab, so a new one shows how many have been made (NOTES.md).
test "nobody else can tell that an engineer has a script or a run, but for a gap in new ids" {
  set_time_limit(5m)
  two_worlds.run(
    with_server,
    worlds => {
      (ann, bo) = (join("ann"), join("bo"))
      _ = do_work(bo, "mine", clash, 2)
      _ = worlds.secretly(
        owner: ann,
        outsiders: [bo, anonymous()],
        () => do_work(ann, "secret", eventful(), 5),
      )
      _ = change_password(bo, "a wrong guess")
      worlds.also_get(searches)
    },
    except: ["POST /scripts", "POST /scripts/:id/runs"],
  )
}
