// Work that an older build saved still opens, once the server has run the newer migrations.
import json
import sql
import server/scenarios { TestClient }
import ./helpers { clash }
import ./lab {
  all_outcomes, broken_rule, clash_totals, expect_totals, join, lines_of, play_run, queue_old_run,
  when_done, with_older_database,
}
import ./outcomes { Tally }
import ./script { Script, Side }

with lab

// ## Work that was saved before jitter and loss

const clash_before_losses = """
  \{"first_host": "a",
    "a": \{"answers": ["accept"], "asks_at_us": [0], "timeout_us": 200, "link_delay_us": 10,
      "answer_delay_us": 0},
    "b": \{"answers": ["accept"], "asks_at_us": [0], "timeout_us": 200, "link_delay_us": 20,
      "answer_delay_us": 0},
    "backoff": \{"max_retries": 16, "max_window_us": 256, "first_window_us": 16}}
  """

// Run 1 is done, and run 2 has played one of its 5,000 seeds.
fn with_runs_before_losses(scene: fn(TestClient)) {
  work: List<Sql> = [
    """
      insert into run (member_id, script_id, first_seed, seed_count)
      values ('old', 1, 0, 1), ('old', 1, 0, 5000)
      """,
    """
      with added as (insert into outcome select id, 0, 'b', 1, 0, 0, 3, 133 from run)
      update run set seeds_done = 1, swaps = 1, collisions = 3, longest_us = 133
      """,
  ]

  with_older_database(add_outcome_losses, clash_before_losses, work, scene)
}

test "an old run opens, and doesn't claim that it had no rollbacks" {
  with_runs_before_losses(engineer => {
    expect json.decode<Script>(engineer.get("/scripts/1").json_at("script")) == clash
    expect engineer.get("/scripts/1").int_at("script.a.loss_per_million.confirm") == 0
    for (path, at) in [("/runs/1", ""), ("/runs", "items.0."), ("/runs/1/outcomes", "items.0.")] {
      reply = engineer.get(path)
      expect reply.int_at("{at}lost_messages") == 0 and reply.json_at("{at}rollbacks") == "null"
    }

    expect lines_of(engineer.get("/runs/1/outcomes.csv"))[1] == "0|b|1|0|0|3|133|0|"
    expect engineer.get("/runs/1/outcomes.csv").body.ends_with("\r\n0,b,1,0,0,3,133,0,\r\n")
    expect lines_of(engineer.get("/runs.csv"))[1] == "clash|done|1|1|0|1|1|0|1|0|0|3|133|0|"
    for search in ["rolled_back=true", "rolled_back=false", "lost=true&rolled_back=true"] {
      for path in ["/runs/1/outcomes", "/runs/1/outcomes.csv", "/runs/2/outcomes"] {
        refusal = engineer.get("{path}?{search}")
        expect refusal.status() == 409 and refusal.text_at("error") == "rollbacks_not_counted"
      }
    }

    expect join("bo").get("/runs/1/outcomes?rolled_back=true").status() == 404
  })
}

test "an old run finishes without counting rollbacks, and a new run of its script counts them" {
  with_runs_before_losses(engineer => {
    queue_old_run(2)
    expect_totals(when_done(engineer, 2), Tally { ..clash_totals, rollbacks: none })
    lines = lines_of(engineer.get("/runs/2/outcomes.csv?lost=false"))
    expect lines.size == 1 + 5000 and lines[1..].all(line => line.ends_with("|0||lost=false"))

    again = play_run(engineer, 1, 5000)
    expect_totals(again, clash_totals)
    expect all_outcomes(engineer, again.int_at("id"), "stalled=true&rolled_back=false").size == 384
  })
}

test "the database refuses a count of rollbacks for an old run" {
  with_runs_before_losses(_ => {
    count: Sql = "update run set seeds_done = 2, swaps = 2, collisions = 5 where id = 2"
    expect broken_rule(["update run set rollbacks = 0"]) == "run_adds_up"
    expect broken_rule(["insert into outcome values (2, 1, 'b', 1, 0, 0, 2, 90, 0, 0)", count])
      == "run_adds_up"
    expect broken_rule(["insert into outcome values (2, 1, 'b', 1, 0, 0, 2, 90, 0, null)", count])
      is none
  })
}

// ## Work that was saved before shortest back-offs

const clash_before_minimums = """
  \{"first_host": "a",
    "a": \{"answers": ["accept"], "asks_at_us": [0], "timeout_us": 200, "link_delay_us": 10,
      "answer_delay_us": 0, "ask_jitter_us": 0, "link_jitter_us": 0,
      "loss_per_million": \{"request": 0, "accept": 0, "reject": 0, "confirm": 0}},
    "b": \{"answers": ["accept"], "asks_at_us": [0], "timeout_us": 200, "link_delay_us": 20,
      "answer_delay_us": 0, "ask_jitter_us": 0, "link_jitter_us": 0,
      "loss_per_million": \{"request": 0, "accept": 0, "reject": 0, "confirm": 0}},
    "backoff": \{"max_retries": 16, "max_window_us": 256, "first_window_us": 16}}
  """

test "an old script shows shortest back-offs of 0, and has the totals that it had" {
  with_older_database(
    older_copies.start_only_with_minimums,
    clash_before_minimums,
    [],
    engineer => {
      saved = engineer.get("/scripts/1")
      for side in Side.all {
        expect saved.int_at("script.{side.name}.min_backoff_us") == 0
      }

      expect_totals(play_run(engineer, 1, 5000), clash_totals)
    },
  )
}
