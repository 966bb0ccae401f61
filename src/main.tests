import json { Json }
import sql
import tasks
import server/access_test { Customer }
import server/scenarios {
  Reply, TestClient, anonymous, as_user, becomes_true, fill_in_path, kill, served_routes, start,
  wait,
}
import server/test_db
import server/two_worlds
import ./helpers { clash }
import ./lab {
  add_script, all_outcomes, broken_rule, change_password, clash_totals, eventful, expect_totals,
  fresh_password, join, leave, lines_of, log_in, password_of, play_run, post_login, post_run,
  post_script, queue_old_run, run_sql, slow_clash, slow_clash_totals, when_done,
  with_older_database, with_runs_held, with_server,
}
import ./outcomes { Outcome, Tally }
import ./run_rules
import ./script { Backoff, Loss, PeerScript, Script, Side }

with lab

// ## Outcomes

test "each listed outcome is the one in its seed's trace" {
  with_server(() => {
    ann = join("ann")
    script_id = add_script(ann)
    play_run(ann, script_id, 5)
    run_id = play_run(ann, script_id, 30, first_seed: 3).int_at("id")
    listed = all_outcomes(ann, run_id)
    expect listed.map(outcome => outcome.seed) == List.filled_by(30, i => 3 + i)
    for outcome in listed {
      expect ann.get("/scripts/{script_id}/traces/{outcome.seed}").json_at("outcome")
        == json.encode(outcome)
    }
  })
}

test "a search finds the seeds that stalled or ran long" {
  with_server(() => {
    ann = join("ann")
    id = play_run(ann, add_script(ann), 60).int_at("id")
    all = all_outcomes(ann, id)
    stalled = all.filter(outcome => outcome.tally.value.stalls > 0)
    expect not stalled.is_empty() and all_outcomes(ann, id, "stalled=true") == stalled

    // Seed 7 takes exactly 89 us.
    slow =
      all.filter(outcome => outcome.tally.value.stalls == 0 and outcome.tally.value.longest_us > 89)
    expect not slow.is_empty() and all_outcomes(ann, id, "stalled=false&longer_than_us=89") == slow
    expect all_outcomes(ann, id, "order=longest")
      == all.sorted_by(outcome => (-outcome.tally.value.longest_us, -outcome.seed))
    expect ann.get("/runs/{id}/outcomes?stalled=maybe").status() == 400
    expect join("bo").get("/runs/{id}/outcomes").status() == 404
  })
}

test "a seed has to match every filter, in the list and in its export" {
  with_server(() => {
    var given = clash
    given.a.loss_per_million = Loss { request: 100_000, accept: 300_000, confirm: 300_000 }
    ann = join("ann")
    id = play_run(ann, add_script(ann, "lossy", given), 80).int_at("id")
    all = all_outcomes(ann, id)
    for has_lost in [true, false] {
      of_loss = all.filter(outcome => (outcome.tally.value.lost_messages > 0) == has_lost)
      expect_found(ann, id, "lost={has_lost}", of_loss)
      for has_rolled_back in [true, false] {
        expect_found(
          ann,
          id,
          "stalled=true&lost={has_lost}&rolled_back={has_rolled_back}",
          of_loss.filter(
            outcome => outcome.tally.value.stalls > 0
              and (outcome.tally.value.rollbacks != some(0)) == has_rolled_back
          ),
        )
      }
    }

    expect ann.get("/runs/{id}/outcomes?lost=1.5").status() == 400
    expect ann.get("/runs/{id}/outcomes.csv?rolled_back=maybe").status() == 400
  })
}

fn expect_found(client: TestClient, run_id: Int, search: Str, wanted: [Outcome]) {
  expect not wanted.is_empty() and all_outcomes(client, run_id, search) == wanted
  lines = lines_of(client.get("/runs/{run_id}/outcomes.csv?{search}"))
  expect lines[1..].map(line => line.cut('|').0.to_int())
    == wanted.map(outcome => some(outcome.seed))
}

fn expect_progress(page: Reply, items: Int, status: Str, seeds_done: Int) {
  expect page.int_at("items.size") == items and not page.contains(`"next"`)
  expect page.text_at("status") == status
  expect page.int_at("seeds_done") == seeds_done and page.int_at("seed_count") == 5000
}

test "a page of outcomes says how much of its run has been played" {
  with_server(() => {
    ann = join("ann")
    with_runs_held(() => {
      _ = post_run(ann, add_script(ann), 5000)
      wait(5s)
      expect_progress(ann.get("/runs/1/outcomes?longer_than_us=200"), 0, "running", 500)
      expect_progress(ann.get("/runs/1/outcomes?limit=1000"), 500, "running", 500)
    })

    _ = when_done(ann, 1)
    expect_progress(ann.get("/runs/1/outcomes?longer_than_us=200"), 0, "done", 5000)
  })
}

// ## Exports

test "a run's outcomes are exported once it's done" {
  with_server(() => {
    ann = join("ann")
    id = play_run(ann, add_script(ann, "busy", eventful()), 2, first_seed: 999_999_999_999_998)
      .int_at("id")
    expect lines_of(ann.get("/runs/{id}/outcomes.csv")) == [
      "seed|final_host|swaps|rejections|stalls|collisions|longest_us|lost_messages|rollbacks",
      "999999999999998|b|1|4|3|5|200|0|0",
      "999999999999999|b|1|4|3|5|200|0|0",
    ]

    expect ann.get("/runs/{id}/outcomes.csv").body
      .ends_with("\r\n999999999999999,b,1,4,3,5,200,0,0\r\n")
    expect lines_of(ann.get("/runs/{id}/outcomes.csv?stalled=false")).size == 1
    expect join("bo").get("/runs/{id}/outcomes.csv").status() == 404

    unfinished = post_run(ann, add_script(ann), 100_000).int_at("id")
    expect ann.get("/runs/{unfinished}/outcomes.csv").text_at("error") == "still_running"
    expect ann.delete("/runs/{unfinished}").status() == 204
  })
}

fn file_name_of(reply: Reply) -> Text {
  reply.header("content-disposition").split('"').get(1) else panic("the file has no name")
}

const outcome_headings =
  "seed|final_host|swaps|rejections|stalls|collisions|longest_us|lost_messages|rollbacks"

test "a filtered export says so, in its name and on its rows" {
  written_headings = "\u{feff}" + outcome_headings.replace("|", ",")
  with_server(() => {
    ann = join("ann")
    play_run(ann, add_script(ann), 5000)
    for (query, rows, first) in [
      ("stalled=false", 4356, "0,b,1,0,0,3,133,0,0,stalled=false"),
      ("rolled_back=true&stalled=true", 260, "63,a,0,0,1,4,200,0,1,stalled=true&rolled_back=true"),
    ] {
      reply = ann.get("/runs/1/outcomes.csv?{query}")
      expect file_name_of(reply) == "run-1-outcomes-filtered.csv"
      expect lines_of(reply).size == 1 + rows
      expect reply.body.starts_with("{written_headings},filter\r\n{first}\r\n")
    }

    expect lines_of(ann.get("/runs/1/outcomes.csv?longer_than_us=200"))
      == ["{outcome_headings}|filter"]

    whole = ann.get("/runs/1/outcomes.csv")
    expect file_name_of(whole) == "run-1-outcomes.csv" and lines_of(whole).size == 1 + 5000
    expect whole.body.starts_with("{written_headings}\r\n0,b,1,0,0,3,133,0,0\r\n")
  })
}

// Every set of filters, with each as it's sent and as it's to be shown, in the order for showing.
fn filter_sets() -> List<List<(Text, Text)>> {
  var sets: List<List<(Text, Text)>> = [[]]
  for name in ["longer_than_us", "stalled", "lost", "rolled_back"] {
    values = match name {
      "longer_than_us" => [("-1", "-1"), ("%2B0100", "100")]
      else => [("1", "true"), ("false", "false")]
    }

    for set in copy sets {
      for (sent, shown) in values { sets.push(set + [("{name}={sent}", "{name}={shown}")]) }
    }
  }

  sets
}

test "whatever its filters, each row of an export is the whole run's, followed by just those" {
  with_server(() => {
    var given = clash
    given.a.loss_per_million = Loss { request: 100_000, accept: 300_000, confirm: 300_000 }
    ann = join("ann")
    play_run(ann, add_script(ann, "lossy", given), 80)
    whole = lines_of(ann.get("/runs/1/outcomes.csv"))
    for set in filter_sets()[1..] {
      query = set.reversed().map(((sent, _)) => sent).join("&")
      filter = set.map(((_, shown)) => shown).join("&")
      rows = all_outcomes(ann, 1, query).map(outcome => "{whole[1 + outcome.seed]}|{filter}")
      reply = ann.get("/runs/1/outcomes.csv?{query}")
      expect lines_of(reply) == ["{outcome_headings}|filter"] + rows
      expect file_name_of(reply) == "run-1-outcomes-filtered.csv"
    }
  })
}

test "both exports end with lost messages and then rollbacks" {
  with_server(() => {
    var given = clash
    given.b.asks_at_us = [1000, 2000]
    given.a.loss_per_million.confirm = 1_000_000
    given.b.loss_per_million.request = 1_000_000
    ann = join("ann")
    play_run(ann, add_script(ann, "lossy", given), 2)
    expect lines_of(ann.get("/runs/1/outcomes.csv"))[1] == "0|a|0|0|3|0|200|3|1"
    expect lines_of(ann.get("/runs.csv"))[1] == "lossy|done|1|1|0|2|2|2|0|0|6|0|200|6|2"
  })
}

test "the runs are exported with their totals, and a script's name can't run as a formula" {
  with_server(() => {
    ann = join("ann")
    _ = add_script(ann)
    play_run(ann, add_script(ann, `=SUM(1,"2")`, eventful()), 10, first_seed: 7)
    expect lines_of(ann.get("/runs.csv")) == [
      "script_name|status|script_id|run_id|first_seed|seed_count|seeds_done|stalled_seeds|swaps|rejections|stalls|collisions|longest_us|lost_messages|rollbacks",
      `'=SUM(1,"2")|done|2|1|7|10|10|10|10|40|30|50|200|0|0`,
    ]

    expect lines_of(join("bo").get("/runs.csv")).size == 1
  })
}

test "the runs are exported by script" {
  with_server(() => {
    ann = join("ann")
    (one, other, bos) = (add_script(ann), add_script(ann), add_script(join("bo")))
    _ = post_run(log_in("bo"), bos, 1)
    for script_id in [one, one, other] { play_run(ann, script_id, 1) }

    all = lines_of(ann.get("/runs.csv"))
    expect all.size == 1 + 3
    expect lines_of(ann.get("/runs.csv?script_id={one}")) == all[..3]
    expect lines_of(ann.get("/runs.csv?script_id={other}")) == [all[0], all[3]]
    for script_id in [bos, 99] {
      expect lines_of(ann.get("/runs.csv?script_id={script_id}")) == all[..1]
    }
  })
}

// ## Query parameters

fn expect_refused(reply: Reply, parameter: Str) {
  expect reply.status() == 400 and reply.text_at("field") == parameter
}

test "a mistyped or empty filter is refused by name, in the list of outcomes and in its export" {
  with_server(() => {
    ann = join("ann")
    play_run(ann, add_script(ann), 5000)
    for path in ["/runs/1/outcomes", "/runs/1/outcomes.csv"] {
      for query in ["staled=true", "longer_than=150", "stalled", "longer_than_us="] {
        expect_refused(ann.get("{path}?{query}"), query.cut('=').0)
      }
    }

    for query in ["order=longest", "limit=5", "after="] {
      expect_refused(ann.get("/runs/1/outcomes.csv?{query}"), query.cut('=').0)
      expect ann.get("/runs/1/outcomes?{query}").status() == 200
    }

    expect ann.call("HEAD", "/runs/1/outcomes.csv?stalled=true", "").status() == 200
    stalled = ann.get("/runs/1/outcomes?stalled=true")
    expect stalled.int_at("items.size") == 644 and stalled.int_at("items.0.seed") == 5
  })
}

test "a run isn't started or listed by a parameter that its route doesn't take" {
  with_server(() => {
    ann = join("ann")
    path = "/scripts/{add_script(ann)}/runs?first_seed=100"
    expect_refused(ann.post(path, `{"seed_count":5}`), "first_seed")
    expect ann.get("/runs").int_at("items.size") == 0
    expect_refused(ann.get("/runs?script=1"), "script")
    expect_refused(ann.get("/runs?script_id="), "script_id")
  })
}

const public_paths: List<Text> = ["/join", "/login", "/healthz"]
const filters: List<Text> = ["longer_than_us", "stalled", "lost", "rolled_back", "script_id"]

// No parameter can be "x". So a route has to refuse that whether it takes the parameter or not, and
// any other reply means that it was ignored. The routes are the server's own, so a new one is
// tried.
test "no route that needs a token ignores a query parameter" {
  with_server(() => {
    ann = join("ann")
    play_run(ann, add_script(ann), 1)
    before = (ann.get("/scripts").body, ann.get("/runs").body)
    names = filters + ["order", "limit", "seed", "id", "Stalled", "stalled[]"]
    queries = names.map(name => "{name}=x") + filters.map(name => "{name}=") + filters + ["other"]
    routes = served_routes().filter(((_, pattern)) => not public_paths.has(pattern))
    expect routes.size >= 15
    for (method, pattern) in routes {
      path = fill_in_path(pattern, ["1"])[0]
      for query in queries {
        expect_refused(ann.call(method, "{path}?{query}", ""), query.cut('=').0)
      }

      // The library's own refusal of a cursor names it only in the message.
      cursor = ann.call(method, "{path}?after=x", "")
      expect cursor.status() == 400 and cursor.text_at("message").contains("after")
      expect anonymous().call(method, "{path}?other=x", "").status() == 401
    }

    expect (ann.get("/scripts").body, ann.get("/runs").body) == before
  })
}

// ## Work that was saved before jitter and loss

const clash_before_losses = """
  \{"first_host": "a",
    "a": \{"answers": ["accept"], "asks_at_us": [0], "timeout_us": 200, "link_delay_us": 10,
      "answer_delay_us": 0},
    "b": \{"answers": ["accept"], "asks_at_us": [0], "timeout_us": 200, "link_delay_us": 20,
      "answer_delay_us": 0},
    "backoff": \{"max_retries": 16, "max_window_us": 256, "first_window_us": 16}}
  """

// Run 1 is done, and run 2 has played one of its 5,000 seeds.
fn with_runs_before_losses(scene: fn(TestClient)) {
  work: List<Sql> = [
    """
      insert into run (member_id, script_id, first_seed, seed_count)
      values ('old', 1, 0, 1), ('old', 1, 0, 5000)
      """,
    """
      with added as (insert into outcome select id, 0, 'b', 1, 0, 0, 3, 133 from run)
      update run set seeds_done = 1, swaps = 1, collisions = 3, longest_us = 133
      """,
  ]

  with_older_database(database.add_outcome_losses, clash_before_losses, work, scene)
}

test "an old run opens, and doesn't claim that it had no rollbacks" {
  with_runs_before_losses(engineer => {
    expect json.decode<Script>(engineer.get("/scripts/1").json_at("script")) == clash
    expect engineer.get("/scripts/1").int_at("script.a.loss_per_million.confirm") == 0
    for (path, at) in [("/runs/1", ""), ("/runs", "items.0."), ("/runs/1/outcomes", "items.0.")] {
      reply = engineer.get(path)
      expect reply.int_at("{at}lost_messages") == 0 and reply.json_at("{at}rollbacks") == "null"
    }

    expect lines_of(engineer.get("/runs/1/outcomes.csv"))[1] == "0|b|1|0|0|3|133|0|"
    expect engineer.get("/runs/1/outcomes.csv").body.ends_with("\r\n0,b,1,0,0,3,133,0,\r\n")
    expect lines_of(engineer.get("/runs.csv"))[1] == "clash|done|1|1|0|1|1|0|1|0|0|3|133|0|"
    for search in ["rolled_back=true", "rolled_back=false", "lost=true&rolled_back=true"] {
      for path in ["/runs/1/outcomes", "/runs/1/outcomes.csv", "/runs/2/outcomes"] {
        refusal = engineer.get("{path}?{search}")
        expect refusal.status() == 409 and refusal.text_at("error") == "rollbacks_not_counted"
      }
    }

    expect join("bo").get("/runs/1/outcomes?rolled_back=true").status() == 404
  })
}

test "an old run finishes without counting rollbacks, and a new run of its script counts them" {
  with_runs_before_losses(engineer => {
    queue_old_run(2)
    expect_totals(when_done(engineer, 2), Tally { ..clash_totals, rollbacks: none })
    lines = lines_of(engineer.get("/runs/2/outcomes.csv?lost=false"))
    expect lines.size == 1 + 5000 and lines[1..].all(line => line.ends_with("|0||lost=false"))

    again = play_run(engineer, 1, 5000)
    expect_totals(again, clash_totals)
    expect all_outcomes(engineer, again.int_at("id"), "stalled=true&rolled_back=false").size == 384
  })
}

test "the database refuses a count of rollbacks for an old run" {
  with_runs_before_losses(_ => {
    count: Sql = "update run set seeds_done = 2, swaps = 2, collisions = 5 where id = 2"
    expect broken_rule(["update run set rollbacks = 0"]) == "run_adds_up"
    expect broken_rule(["insert into outcome values (2, 1, 'b', 1, 0, 0, 2, 90, 0, 0)", count])
      == "run_adds_up"
    expect broken_rule(["insert into outcome values (2, 1, 'b', 1, 0, 0, 2, 90, 0, null)", count])
      is none
  })
}

// ## Work that was saved before shortest back-offs

const clash_before_minimums = """
  \{"first_host": "a",
    "a": \{"answers": ["accept"], "asks_at_us": [0], "timeout_us": 200, "link_delay_us": 10,
      "answer_delay_us": 0, "ask_jitter_us": 0, "link_jitter_us": 0,
      "loss_per_million": \{"request": 0, "accept": 0, "reject": 0, "confirm": 0}},
    "b": \{"answers": ["accept"], "asks_at_us": [0], "timeout_us": 200, "link_delay_us": 20,
      "answer_delay_us": 0, "ask_jitter_us": 0, "link_jitter_us": 0,
      "loss_per_million": \{"request": 0, "accept": 0, "reject": 0, "confirm": 0}},
    "backoff": \{"max_retries": 16, "max_window_us": 256, "first_window_us": 16}}
  """

test "an old script shows shortest back-offs of 0, and has the totals that it had" {
  with_older_database(database.min_backoff, clash_before_minimums, [], engineer => {
    saved = engineer.get("/scripts/1")
    for side in Side.all {
      expect saved.int_at("script.{side.name}.min_backoff_us") == 0
    }

    expect_totals(play_run(engineer, 1, 5000), clash_totals)
  })
}

// ## Copies of different ages on one database
// slow/older_copy.py tries these with a real older build.

// Script 1 is `saved`, and its run 1 has 5,000 seeds to play, and no job yet.
fn with_unplayed_run(saved: Str, scene: fn(TestClient)) {
  run: Sql =
    "insert into run (member_id, script_id, first_seed, seed_count) values ('old', 1, 0, 5000)"
  with_older_database(run_rules.knows_its_script, saved, [run], scene)
}

// What a copy that has never heard of `min_backoff_us` saves for seed 0 of any variant of `clash`.
const older_copys_batch: List<Sql> = [
  "insert into outcome values (1, 0, 'b', 1, 0, 0, 3, 133, 0, 0)",
  "update run set seeds_done = 1, swaps = 1, collisions = 3, longest_us = 133",
]

test "a run with shortest back-offs waits for a copy that knows of them" {
  with_unplayed_run(json.encode(slow_clash), engineer => {
    expect broken_rule(older_copys_batch) == "run_knows_its_script"
    waiting = engineer.get("/runs/1")
    expect waiting.text_at("status") == "running" and waiting.int_at("seeds_done") == 0

    queue_old_run(1)
    expect_totals(when_done(engineer, 1), slow_clash_totals)
  })
}

test "an older copy's batch is saved only if neither peer has a shortest back-off" {
  var given = clash
  given.a.min_backoff_us = each(0, 1, 15)
  given.b.min_backoff_us = each(0, 1, 15)
  with_unplayed_run(json.encode(given), _ => {
    expect (broken_rule(older_copys_batch) is none) == (given == clash)
  })
}

// Here this build is the older one. A later build has saved a field in one of the script's objects.
test "a copy saves no outcome for a script that has any field that it doesn't know" {
  known = json.encode(clash)
  starts = List.filled_by(known.size, i => i).filter(i => known.bytes[i] == '{')
  at = starts[each(0..starts.size)]
  with_unplayed_run(known[..at + 1] + `"newer_us":7,` + known[at + 1..], engineer => {
    queue_old_run(1)
    expect post_run(engineer, 1, 1).status() == 400
    wait(1m)
    expect engineer.get("/runs/1").text_at("status") == "running"
    expect test_db.rows("select 1 from outcome").is_empty()
  })
}

test "an older copy isn't offered the batches of a run that this one has started" {
  with_server(() => {
    ann = join("ann")
    id = post_run(ann, add_script(ann, "slow", slow_clash), 100_000).int_at("id")
    expect test_db.rows("select queue = 'batches' from st_jobs") == [[some("f")]]
    expect ann.delete("/runs/{id}").status() == 204
  })
}

// ## Access

fn set_up_engineer(name: Str) -> Customer {
  (engineer, spare) = (join(name), log_in(name))

  // An outcome has no text, so only its seed can show whose it is.
  first_seed = 123_456_789 * Int(name.bytes[0])
  for _ in 0..2 {
    play_run(engineer, add_script(engineer, name), 3, first_seed)
  }

  for list in ["/scripts", "/runs"] {
    _ = engineer.get("{list}?after={engineer.get("{list}?limit=1").text_at("next")}")
  }

  _ = leave(join("{name}2"), "{name}2")
  _ = change_password(join("{name}3"), password_of("{name}3"))
  Customer { people: [engineer, spare] }
}

// This finds each route by itself, and fails if one engineer can see or change another's data.
test "each route keeps engineers apart" {
  set_time_limit(5m)
  access_test.run(with_server, set_up_engineer, [
    :shared_input("GET /scripts/:id/traces/:seed", "seed"),  // A seed is nobody's.
  ])
}

// Saves a script and plays it. Runs of different sizes also start from different seeds.
fn do_work(engineer: TestClient, name: Str, given: Script, seed_count: Int) -> Reply {
  play_run(engineer, add_script(engineer, name, given), seed_count, first_seed: seed_count)
}

const searches: List<Text> = [
  "/scripts?limit=1", "/runs?limit=1", "/runs?script_id=2",
  "/runs/2/outcomes?stalled=true&order=longest", "/runs/2/outcomes.csv?longer_than_us=100",
  "/runs/2/outcomes?lost=false&rolled_back=true",
]

test "no reply to anyone else depends on what's in an engineer's script or run" {
  set_time_limit(5m)
  two_worlds.run(with_server, worlds => {
    (ann, bo) = (join("ann"), join("bo"))
    _ = do_work(bo, "mine", clash, 2)
    _ = worlds.secretly_either(
      owner: ann,
      outsiders: [bo, anonymous()],
      () => do_work(ann, "mine", clash, 3),
      () => do_work(ann, "secret", eventful(), 5),
    )
    _ = change_password(bo, "a wrong guess")
    worlds.also_get(searches)
  })
}

// Ids are counted across the whole lab, so a new one shows how many have been made (NOTES.md).
test "nobody else can tell that an engineer has a script or a run, but for a gap in new ids" {
  set_time_limit(5m)
  two_worlds.run(
    with_server,
    worlds => {
      (ann, bo) = (join("ann"), join("bo"))
      _ = do_work(bo, "mine", clash, 2)
      _ = worlds.secretly(
        owner: ann,
        outsiders: [bo, anonymous()],
        () => do_work(ann, "secret", eventful(), 5),
      )
      _ = change_password(bo, "a wrong guess")
      worlds.also_get(searches)
    },
    except: ["POST /scripts", "POST /scripts/:id/runs"],
  )
}
