import tasks
import server/scenarios { Reply, wait }
import server/test_db
import ./helpers { clash }
import ./lab {
  add_script, expect_totals, join, leave, play_run, post_run, run_sql, slow_clash,
  slow_clash_totals, when_done, with_server,
}
import ./negotiation { Negotiation }

with lab

// Adds up the traces of `clash` without the server's help.
fn expect_totals_of_traces(run: Reply, first_seed: Int, seed_count: Int) {
  var all = List<Negotiation>()
  for seed in first_seed..first_seed + seed_count {
    all.append(traces.play(clash, seed).negotiations)
  }

  stalls = all.count(done => done.ending is :timed_out)
  expect 0 < stalls < seed_count
  expect run.int_at("seeds_done") == seed_count and run.int_at("stalled_seeds") == stalls
  expect run.int_at("stalls") == stalls and run.int_at("swaps") == seed_count - stalls
  expect run.int_at("collisions") == all.sum(done => done.collisions())
  expect run.int_at("longest_us") == 200 and run.int_at("lost_messages") == 0
  expect run.int_at("rollbacks") == all.count(done => done.is_rollback())
}

test "a run plays each of its seeds in the background" {
  seed_count = each(batches.batch_size, 2 * batches.batch_size + 1)
  with_server(() => {
    ann = join("ann")
    started = post_run(ann, add_script(ann), seed_count, first_seed: 40)
    expect started.status() == 202 and started.text_at("status") == "running"
    expect_totals_of_traces(when_done(ann, started.int_at("id")), 40, seed_count)
  })
}

test "a run counts its lost messages and rollbacks" {
  with_server(() => {
    var given = clash
    given.b.asks_at_us = []
    given.a.loss_per_million.confirm = 1_000_000
    ann = join("ann")
    run = play_run(ann, add_script(ann, "lossy", given), 100)
    for count in ["stalls", "lost_messages", "rollbacks"] { expect run.int_at(count) == 100 }
  })
}

test "a run keeps to its script's shortest back-offs" {
  with_server(() => {
    ann = join("ann")
    expect_totals(play_run(ann, add_script(ann, "slow", slow_clash), 5000), slow_clash_totals)
  })
}

test "a run's seeds have to be seeds" {
  with_server(() => {
    ann = join("ann")
    id = add_script(ann)
    expect post_run(ann, id, 0).status() == 400 and post_run(ann, id, 100_001).status() == 400
    expect post_run(ann, id, 1, first_seed: -1).status() == 400
    expect post_run(ann, id, 2, first_seed: 999_999_999_999_999).status() == 400
    expect play_run(ann, id, 1, first_seed: 999_999_999_999_999).int_at("seeds_done") == 1
  })
}

test "whatever fails, a retried request makes one run, which counts each seed once" {
  set_time_limit(5m)
  with_server(() => {
    ann = join("ann")
    (script_id, seed_count) = (add_script(ann), batches.batch_size + 1)
    retrying = ann.with_header("idempotency-key", "k")
    simulate(() => {
      _ = post_run(retrying, script_id, seed_count)
      wait(1s)
    })

    expect_totals_of_traces(play_run(retrying, script_id, seed_count), 0, seed_count)
    expect test_db.rows("select count(*) from outcome") == [[some("{seed_count}")]]
  })
}

test "runs are listed newest first, and by script" {
  with_server(() => {
    ann = join("ann")
    (one, other) = (add_script(ann), add_script(ann))
    for (script_id, seed_count) in [(one, 1), (other, 2), (one, 3)] {
      _ = post_run(ann, script_id, seed_count)
    }

    expect ann.get("/runs").int_at("items.size") == 3
    of_one = ann.get("/runs?script_id={one}")
    expect of_one.int_at("items.size") == 2 and of_one.int_at("items.0.seed_count") == 3
  })
}

test "deleting a run, its script or its account stops the run, and leaves nothing of it" {
  (deleted, delay) = (each("run", "script", "account"), each(0s, 5ms, 2s))
  with_server(() => {
    ann = join("ann")
    script_id = add_script(ann)
    run_id = post_run(ann, script_id, 3 * batches.batch_size).int_at("id")
    wait(delay)
    reply = match deleted {
      "run" => ann.delete("/runs/{run_id}")
      "script" => ann.delete("/scripts/{script_id}")
      else => leave(ann, "ann")
    }

    expect reply.status() == 204
    wait(10s)
    expect test_db.rows(
      "select 1 from run union all select 1 from outcome union all select 1 from st_jobs"
    ).is_empty()
  })
}

test "of two runs that are started at once, only one takes the last of either quota" {
  (copies, seeds_each) = each((998, 1), (1, 1_999_998))
  with_server(() => {
    ann = join("ann")
    id = add_script(ann)
    first = play_run(ann, id, 1).int_at("id")
    run_sql([
      """
        insert into run (member_id, script_id, first_seed, seed_count)
        select member_id, script_id, 0, {seeds_each} from run, generate_series(1, {copies})
        """,
    ])

    expect tasks.map_index(2, _ => post_run(ann, id, 1).status()).sorted() == [202, 409]
    expect ann.delete("/runs/{first}").status() == 204
    expect post_run(ann, id, 1).status() == 202
  })
}

test "runs that are played at the same time each get their own totals" {
  with_server(() => {
    engineers = [join("ann"), join("bo")]
    script_ids = engineers.map(engineer => add_script(engineer))
    run_ids = tasks.map_index(
      4,
      i => post_run(engineers[i % 2], script_ids[i % 2], 600, first_seed: 100 * i).int_at("id"),
    )
    for i, id in run_ids {
      expect_totals_of_traces(when_done(engineers[i % 2], id), 100 * i, 600)
    }
  })
}
