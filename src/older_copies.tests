// slow/older_copy.py tries these with a real older build.
import json
import sql
import server/scenarios { TestClient, wait }
import server/test_db
import ./helpers { clash }
import ./lab {
  add_script, broken_rule, expect_totals, join, post_run, queue_old_run, slow_clash,
  slow_clash_totals, when_done, with_older_database, with_server,
}

with lab

// Script 1 is `saved`, and its run 1 has 5,000 seeds to play, and no job yet.
fn with_unplayed_run(saved: Str, scene: fn(TestClient)) {
  run: Sql =
    "insert into run (member_id, script_id, first_seed, seed_count) values ('old', 1, 0, 5000)"
  with_older_database(knows_its_script, saved, [run], scene)
}

// What a copy that has never heard of `min_backoff_us` saves for seed 0 of any variant of `clash`.
const older_copys_batch: List<Sql> = [
  "insert into outcome values (1, 0, 'b', 1, 0, 0, 3, 133, 0, 0)",
  "update run set seeds_done = 1, swaps = 1, collisions = 3, longest_us = 133",
]

test "a run with shortest back-offs waits for a copy that knows of them" {
  with_unplayed_run(json.encode(slow_clash), engineer => {
    expect broken_rule(older_copys_batch) == "run_knows_its_script"
    waiting = engineer.get("/runs/1")
    expect waiting.text_at("status") == "running" and waiting.int_at("seeds_done") == 0

    queue_old_run(1)
    expect_totals(when_done(engineer, 1), slow_clash_totals)
  })
}

test "an older copy's batch is saved only if neither peer has a shortest back-off" {
  var given = clash
  given.a.min_backoff_us = each(0, 1, 15)
  given.b.min_backoff_us = each(0, 1, 15)
  with_unplayed_run(json.encode(given), _ => {
    expect (broken_rule(older_copys_batch) is none) == (given == clash)
  })
}

// Here this build is the older one. A later build has saved a field in one of the script's objects.
test "a copy saves no outcome for a script that has any field that it doesn't know" {
  known = json.encode(clash)
  starts = List.filled_by(known.size, i => i).filter(i => known.bytes[i] == '{')
  at = starts[each(0..starts.size)]
  with_unplayed_run(known[..at + 1] + `"newer_us":7,` + known[at + 1..], engineer => {
    queue_old_run(1)
    expect post_run(engineer, 1, 1).status() == 400
    wait(1m)
    expect engineer.get("/runs/1").text_at("status") == "running"
    expect test_db.rows("select 1 from outcome").is_empty()
  })
}

test "an older copy isn't offered the batches of a run that this one has started" {
  with_server(() => {
    ann = join("ann")
    id = post_run(ann, add_script(ann, "slow", slow_clash), 100_000).int_at("id")
    expect test_db.rows("select queue = 'batches' from st_jobs") == [[some("f")]]
    expect ann.delete("/runs/{id}").status() == 204
  })
}
