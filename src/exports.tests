import server/scenarios { Reply, wait }
import ./helpers { clash }
import ./lab {
  add_script, all_outcomes, eventful, join, lines_of, log_in, play_run, post_run, with_runs_held,
  with_server,
}
import ./script { Loss }

with lab

const outcome_headings =
  "seed|final_host|swaps|rejections|stalls|collisions|longest_us|lost_messages|rollbacks"

const run_headings = "script_name|status|script_id|run_id|first_seed|seed_count|seeds_done|stalled_seeds|swaps|rejections|stalls|collisions|longest_us|lost_messages|rollbacks"

fn file_name_of(reply: Reply) -> Text {
  reply.header("content-disposition").split('"').get(1) else panic("the file has no name")
}

test "a run's outcomes are exported once it's done" {
  with_server(() => {
    ann = join("ann")
    id = play_run(ann, add_script(ann, "busy", eventful()), 2, first_seed: 999_999_999_999_998)
      .int_at("id")
    expect lines_of(ann.get("/runs/{id}/outcomes.csv")) == [
      outcome_headings,
      "999999999999998|b|1|4|3|5|200|0|0",
      "999999999999999|b|1|4|3|5|200|0|0",
    ]

    expect ann.get("/runs/{id}/outcomes.csv").body
      .ends_with("\r\n999999999999999,b,1,4,3,5,200,0,0\r\n")
    expect lines_of(ann.get("/runs/{id}/outcomes.csv?stalled=false")).size == 1
    expect join("bo").get("/runs/{id}/outcomes.csv").status() == 404

    unfinished = post_run(ann, add_script(ann), 100_000).int_at("id")
    expect ann.get("/runs/{unfinished}/outcomes.csv").text_at("error") == "still_running"
    expect ann.delete("/runs/{unfinished}").status() == 204
  })
}

test "a filtered export says so, in its name and on its rows" {
  written_headings = "\u{feff}" + outcome_headings.replace("|", ",")
  with_server(() => {
    ann = join("ann")
    play_run(ann, add_script(ann), 5000)
    for (query, rows, first) in [
      ("stalled=false", 4356, "0,b,1,0,0,3,133,0,0,stalled=false"),
      ("rolled_back=true&stalled=true", 260, "63,a,0,0,1,4,200,0,1,stalled=true&rolled_back=true"),
    ] {
      reply = ann.get("/runs/1/outcomes.csv?{query}")
      expect file_name_of(reply) == "run-1-outcomes-filtered.csv"
      expect lines_of(reply).size == 1 + rows
      expect reply.body.starts_with("{written_headings},filter\r\n{first}\r\n")
    }

    expect lines_of(ann.get("/runs/1/outcomes.csv?longer_than_us=200"))
      == ["{outcome_headings}|filter"]

    whole = ann.get("/runs/1/outcomes.csv")
    expect file_name_of(whole) == "run-1-outcomes.csv" and lines_of(whole).size == 1 + 5000
    expect whole.body.starts_with("{written_headings}\r\n0,b,1,0,0,3,133,0,0\r\n")
  })
}

// Every set of filters, with each as it's sent and as it's to be shown, in the order for showing.
fn filter_sets() -> List<List<(Text, Text)>> {
  var sets: List<List<(Text, Text)>> = [[]]
  for name in ["longer_than_us", "stalled", "lost", "rolled_back"] {
    values = match name {
      "longer_than_us" => [("-1", "-1"), ("%2B0100", "100")]
      else => [("1", "true"), ("false", "false")]
    }

    for set in copy sets {
      for (sent, shown) in values { sets.push(set + [("{name}={sent}", "{name}={shown}")]) }
    }
  }

  sets
}

test "whatever its filters, each row of an export is the whole run's, followed by just those" {
  with_server(() => {
    var given = clash
    given.a.loss_per_million = Loss { request: 100_000, accept: 300_000, confirm: 300_000 }
    ann = join("ann")
    play_run(ann, add_script(ann, "lossy", given), 80)
    whole = lines_of(ann.get("/runs/1/outcomes.csv"))
    for set in filter_sets()[1..] {
      query = set.reversed().map(((sent, _)) => sent).join("&")
      filter = set.map(((_, shown)) => shown).join("&")
      rows = all_outcomes(ann, 1, query).map(outcome => "{whole[1 + outcome.seed]}|{filter}")
      reply = ann.get("/runs/1/outcomes.csv?{query}")
      expect lines_of(reply) == ["{outcome_headings}|filter"] + rows
      expect file_name_of(reply) == "run-1-outcomes-filtered.csv"
    }
  })
}

test "both exports end with lost messages and then rollbacks" {
  with_server(() => {
    var given = clash
    given.b.asks_at_us = [1000, 2000]
    given.a.loss_per_million.confirm = 1_000_000
    given.b.loss_per_million.request = 1_000_000
    ann = join("ann")
    play_run(ann, add_script(ann, "lossy", given), 2)
    expect lines_of(ann.get("/runs/1/outcomes.csv"))[1] == "0|a|0|0|3|0|200|3|1"
    expect lines_of(ann.get("/runs.csv"))[1] == "lossy|done|1|1|0|2|2|2|0|0|6|0|200|6|2"
  })
}

test "the runs are exported with their totals, and a script's name can't run as a formula" {
  with_server(() => {
    ann = join("ann")
    _ = add_script(ann)
    play_run(ann, add_script(ann, `=SUM(1,"2")`, eventful()), 10, first_seed: 7)
    expect lines_of(ann.get("/runs.csv"))
      == [run_headings, `'=SUM(1,"2")|done|2|1|7|10|10|10|10|40|30|50|200|0|0`]

    expect lines_of(join("bo").get("/runs.csv")).size == 1
  })
}

test "the runs' file has a byte-order mark, ends its lines in CR LF and quotes a name" {
  with_server(() => {
    ann = join("ann")
    _ = add_script(ann)
    play_run(ann, add_script(ann, `Both, "at once"`), 5000)
    reply = ann.get("/runs.csv")
    row = `"Both, ""at once""",done,2,1,0,5000,5000,644,4356,0,644,13907,200,0,260`
    expect file_name_of(reply) == "runs.csv"
    expect reply.body == "\u{feff}{run_headings.replace("|", ",")}\r\n{row}\r\n"
  })
}

test "an unfinished run is exported with the totals of its seeds so far" {
  with_server(() => {
    ann = join("ann")
    script_id = add_script(ann)
    play_run(ann, script_id, 500)
    with_runs_held(() => {
      _ = post_run(ann, script_id, 5000)
      wait(5s)
      lines = lines_of(ann.get("/runs.csv"))
      totals = lines[1].strip_prefix("clash|done|1|1|0|500|500|") else panic("run 1 is done")
      expect lines[2] == "clash|running|1|2|0|5000|500|{totals}"
    })
  })
}

test "the runs are exported by script" {
  with_server(() => {
    ann = join("ann")
    (one, other, bos) = (add_script(ann), add_script(ann), add_script(join("bo")))
    _ = post_run(log_in("bo"), bos, 1)
    for script_id in [one, one, other] { play_run(ann, script_id, 1) }

    all = lines_of(ann.get("/runs.csv"))
    expect all.size == 1 + 3
    expect lines_of(ann.get("/runs.csv?script_id={one}")) == all[..3]
    expect lines_of(ann.get("/runs.csv?script_id={other}")) == [all[0], all[3]]
    for script_id in [bos, 99] {
      expect lines_of(ann.get("/runs.csv?script_id={script_id}")) == all[..1]
    }
  })
}
