import server/scenarios { Reply, TestClient, wait }
import ./helpers { clash }
import ./lab {
  add_script, all_outcomes, join, lines_of, play_run, post_run, when_done, with_runs_held,
  with_server,
}
import ./script { Loss }

with lab

test "each listed outcome is the one in its seed's trace" {
  with_server(() => {
    ann = join("ann")
    script_id = add_script(ann)
    play_run(ann, script_id, 5)
    run_id = play_run(ann, script_id, 30, first_seed: 3).int_at("id")
    listed = all_outcomes(ann, run_id)
    expect listed.map(outcome => outcome.seed) == List.filled_by(30, i => 3 + i)
    for outcome in listed {
      expect ann.get("/scripts/{script_id}/traces/{outcome.seed}").json_at("outcome")
        == json.encode(outcome)
    }
  })
}

test "a search finds the seeds that stalled or ran long" {
  with_server(() => {
    ann = join("ann")
    id = play_run(ann, add_script(ann), 60).int_at("id")
    all = all_outcomes(ann, id)
    stalled = all.filter(outcome => outcome.tally.value.stalls > 0)
    expect not stalled.is_empty() and all_outcomes(ann, id, "stalled=true") == stalled

    // Seed 7 takes exactly 89 us.
    slow =
      all.filter(outcome => outcome.tally.value.stalls == 0 and outcome.tally.value.longest_us > 89)
    expect not slow.is_empty() and all_outcomes(ann, id, "stalled=false&longer_than_us=89") == slow
    expect all_outcomes(ann, id, "order=longest")
      == all.sorted_by(outcome => (-outcome.tally.value.longest_us, -outcome.seed))
    expect ann.get("/runs/{id}/outcomes?stalled=maybe").status() == 400
    expect join("bo").get("/runs/{id}/outcomes").status() == 404
  })
}

test "a seed has to match every filter, in the list and in its export" {
  with_server(() => {
    var given = clash
    given.a.loss_per_million = Loss { request: 100_000, accept: 300_000, confirm: 300_000 }
    ann = join("ann")
    id = play_run(ann, add_script(ann, "lossy", given), 80).int_at("id")
    all = all_outcomes(ann, id)
    for has_lost in [true, false] {
      of_loss = all.filter(outcome => (outcome.tally.value.lost_messages > 0) == has_lost)
      expect_found(ann, id, "lost={has_lost}", of_loss)
      for has_rolled_back in [true, false] {
        expect_found(
          ann,
          id,
          "stalled=true&lost={has_lost}&rolled_back={has_rolled_back}",
          of_loss.filter(
            outcome => outcome.tally.value.stalls > 0
              and (outcome.tally.value.rollbacks != some(0)) == has_rolled_back
          ),
        )
      }
    }

    expect ann.get("/runs/{id}/outcomes?lost=1.5").status() == 400
    expect ann.get("/runs/{id}/outcomes.csv?rolled_back=maybe").status() == 400
  })
}

fn expect_found(client: TestClient, run_id: Int, search: Str, wanted: [Outcome]) {
  expect not wanted.is_empty() and all_outcomes(client, run_id, search) == wanted
  lines = lines_of(client.get("/runs/{run_id}/outcomes.csv?{search}"))
  expect lines[1..].map(line => line.cut('|').0.to_int())
    == wanted.map(outcome => some(outcome.seed))
}

fn expect_progress(page: Reply, items: Int, status: Str, seeds_done: Int) {
  expect page.int_at("items.size") == items and not page.contains(`"next"`)
  expect page.text_at("status") == status
  expect page.int_at("seeds_done") == seeds_done and page.int_at("seed_count") == 5000
}

test "a page of outcomes says how much of its run has been played" {
  with_server(() => {
    ann = join("ann")
    with_runs_held(() => {
      _ = post_run(ann, add_script(ann), 5000)
      wait(5s)
      expect_progress(ann.get("/runs/1/outcomes?longer_than_us=200"), 0, "running", 500)
      expect_progress(ann.get("/runs/1/outcomes?limit=1000"), 500, "running", 500)
    })

    _ = when_done(ann, 1)
    expect_progress(ann.get("/runs/1/outcomes?longer_than_us=200"), 0, "done", 5000)
  })
}
