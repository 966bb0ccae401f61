import tasks
import server/scenarios { Reply, TestClient, anonymous, kill, start }
import ./helpers { clash }
import ./lab { add_script, expect_refused, join, post_script, run_sql, with_server }
import ./script { Backoff, PeerScript, Side }

with lab

// ## Scripts

test "a script is kept until it's deleted, and the newest is listed first" {
  with_server(() => {
    ann = join("ann")
    (id, _) = (add_script(ann, "first"), add_script(ann, "second"))
    expect json.decode<Script>(ann.get("/scripts/{id}").json_at("script")) == clash
    expect ann.get("/scripts").text_at("items.0.name") == "second"
    expect anonymous().get("/scripts").status() == 401

    expect ann.delete("/scripts/{id}").status() == 204
    expect ann.get("/scripts/{id}").status() == 404
    expect ann.get("/scripts").int_at("items.size") == 1
  })
}

test "a mistake in a script is refused, and its field is named" {
  with_server(() => {
    ann = join("ann")
    body = json.object().put("name", "x").put("script", clash).finish()
    zero = ann.post("/scripts", body.replace(`"link_delay_us":20`, `"link_delay_us":0`))
    expect_refused(zero, "script.b.link_delay_us")
    expect ann.post("/scripts", body.replace("asks_at_us", "asks_at_ms")).status() == 400
    expect ann.get("/scripts").int_at("items.size") == 0
  })
}

test "a name has 1 to 100 characters" {
  with_server(() => {
    ann = join("ann")
    expect post_script(ann, "é".repeat(100)).status() == 201
    for name in ["", "é".repeat(101)] { expect_refused(post_script(ann, name), "name") }
  })
}

test "a peer has up to 100 asks and 200 answers" {
  var longest = clash
  longest.a.asks_at_us = List.filled(100, script.Micros(0))
  longest.b.answers = List.filled(200, script.Answer.reject)
  body = json.object().put("name", "x").put("script", longest).finish()
  with_server(() => {
    ann = join("ann")
    expect ann.post("/scripts", body).status() == 201
    expect_refused(ann.post("/scripts", body.replace("[0,", "[0,0,")), "script.a.asks_at_us")
    one_more = body.replace(`["reject",`, `["reject","reject",`)
    expect_refused(ann.post("/scripts", one_more), "script.b.answers")
  })
}

test "a script that's sent twice under one idempotency key is saved once" {
  with_server(() => {
    ann = join("ann")
    retrying = ann.with_header("idempotency-key", "k")
    (first, second) = (post_script(retrying), post_script(retrying))
    expect first.status() == 201 and second.status() == 201 and second.body == first.body
    expect ann.get("/scripts").int_at("items.size") == 1
  })
}

// Saves a script that has only the required fields, with `fields` added to b.
fn post_with_fields(client: TestClient, fields: Str) -> Reply {
  client.post(
    "/scripts",
    `{"name":"x","script":{"a":{"link_delay_us":10,"timeout_us":200},"b":{`
      + fields
      + `,"link_delay_us":20,"timeout_us":200},"backoff":{"first_window_us":16,"max_window_us":256}}}`,
  )
}

test "a saved script shows its jitter and loss, which default to 0" {
  with_server(() => {
    ann = join("ann")
    id = post_with_fields(
      ann,
      `"ask_jitter_us":3600000000,"link_jitter_us":4,"loss_per_million":{"reject":1000000}`,
    ).int_at("id")
    saved = ann.get("/scripts/{id}")
    expect saved.int_at("script.a.ask_jitter_us") == 0
      and saved.int_at("script.a.link_jitter_us") == 0
    expect saved.json_at("script.a.loss_per_million")
      == `{"request":0,"accept":0,"reject":0,"confirm":0}`
    expect saved.int_at("script.b.ask_jitter_us") == 3_600_000_000
    expect saved.int_at("script.b.link_jitter_us") == 4
    expect saved.json_at("script.b.loss_per_million")
      == `{"request":0,"accept":0,"reject":1000000,"confirm":0}`
  })
}

test "a bad jitter or loss is refused, and its field is named" {
  with_server(() => {
    ann = join("ann")
    for (fields, named) in [
      (`"ask_jitter_us":-1`, "ask_jitter_us"),
      (`"ask_jitter_us":3600000001`, "ask_jitter_us"),
      (`"link_jitter_us":-1`, "link_jitter_us"),
      (`"link_jitter_us":3600000001`, "link_jitter_us"),
      (`"loss_per_million":5`, "loss_per_million"),
      (`"loss_per_million":{"request":-1}`, "loss_per_million.request"),
      (`"loss_per_million":{"accept":0.5}`, "loss_per_million.accept"),
      (`"loss_per_million":{"confirm":1000001}`, "loss_per_million.confirm"),
      (`"loss_per_million":{"ack":5}`, "loss_per_million.ack"),
    ] {
      expect_refused(post_with_fields(ann, fields), "script.b.{named}")
    }

    expect ann.get("/scripts").int_at("items.size") == 0
  })
}

// Saves `given` with whatever is written as one peer's minimum.
fn post_with_minimum(client: TestClient, side: Side, written: Str, given: Script = clash) -> Reply {
  var marked = copy given
  edit peer = if side is :a { marked.a } else { marked.b }
  peer.min_backoff_us = 1
  body = json.object().put("name", "x").put("script", marked).finish()
  client.post("/scripts", body.replace(`"min_backoff_us":1`, `"min_backoff_us":` + written))
}

test "a saved script shows its shortest back-offs, which default to 0" {
  with_server(() => {
    ann = join("ann")
    saved = ann.get("/scripts/{post_with_fields(ann, `"min_backoff_us":15`).int_at("id")}")
    expect saved.int_at("script.a.min_backoff_us") == 0
    expect saved.int_at("script.b.min_backoff_us") == 15
    expect saved.text_at("script.first_host") == "a"

    var given = Draft { ..clash, first_host: :b }
    given.a.min_backoff_us = 15
    id = add_script(ann, "slow", given)
    expect json.decode<Script>(ann.get("/scripts/{id}").json_at("script")) == given
  })
}

test "a shortest back-off that's out of range or outlasts the first window is refused by name" {
  with_server(() => {
    ann = join("ann")
    for side in Side.all {
      for written in ["-1", "1.5", "3600000001", "null", "16", "256", "3600000000"] {
        expect_refused(post_with_minimum(ann, side, written), "script.{side.name}.min_backoff_us")
      }
    }

    expect ann.get("/scripts").int_at("items.size") == 0
  })
}

test "if both shortest back-offs outlast the first window, a's is named" {
  body = json.object().put("name", "x").put("script", clash).finish()
  with_server(() => {
    refusal =
      join("ann").post("/scripts", body.replace(`"min_backoff_us":0`, `"min_backoff_us":16`))
    expect_refused(refusal, "script.a.min_backoff_us")
    expect refusal.text_at("message")
      == "script.a.min_backoff_us: must be less than backoff.first_window_us"
  })
}

test "a shortest back-off of up to an hour is taken if the script rules out back-offs" {
  calm = each(
    Draft { ..clash, a: PeerScript { ..clash.a, asks_at_us: [] } },
    Draft { ..clash, b: PeerScript { ..clash.b, asks_at_us: [] } },
    Draft { ..clash, backoff: Backoff { ..clash.backoff, max_retries: 0 } },
  )

  with_server(() => {
    ann = join("ann")
    for side in Side.all {
      expect post_with_minimum(ann, side, "3600000001", calm).status() == 400
      id = post_with_minimum(ann, side, "3600000000", calm).int_at("id")
      expect ann.get("/scripts/{id}/traces/0").json_at("negotiations")
        == json.encode(traces.play(calm, 0).negotiations)
    }
  })
}

test "of two scripts that are sent at once, only one takes the last place in the quota" {
  with_server(() => {
    ann = join("ann")
    _ = add_script(ann)
    run_sql([
      """
        insert into script (member_id, name, script)
        select member_id, name, script from script, generate_series(1, 998)
        """,
    ])

    expect tasks.map_index(2, _ => post_script(ann).status()).sorted() == [201, 409]
    expect post_script(join("bo")).status() == 201
  })
}

// ## Traces

test "a seed gives the same trace after a restart, and for another engineer's copy of the script" {
  with_server(() => {
    (ann, bo) = (join("ann"), join("bo"))
    (anns, bos) = (add_script(ann), add_script(bo))
    first = ann.get("/scripts/{anns}/traces/7")
    expect first.json_at("negotiations") == json.encode(traces.play(clash, 7).negotiations)
    expect first.int_at("outcome.collisions") == 2 and first.text_at("outcome.final_host") == "b"

    kill()
    start([])
    expect ann.get("/scripts/{anns}/traces/7").body == first.body
    expect bo.get("/scripts/{bos}/traces/7").body == first.body
    expect ann.get("/scripts/{anns}/traces/8").json_at("negotiations")
      != first.json_at("negotiations")
  })
}

test "there's no trace for a number that isn't a seed, or for someone else's script" {
  with_server(() => {
    ann = join("ann")
    path = "/scripts/{add_script(ann)}/traces"
    expect ann.get("{path}/999999999999999").status() == 200
    expect ann.get("{path}/1000000000000000").status() == 404
    expect ann.get("{path}/-1").status() == 404
    expect join("bo").get("{path}/0").status() == 404
  })
}
