import ./helpers { quiet, told }
import ./script { Backoff }

fn contest(
  script: Script,
  a_at: Int?,
  b_at: Int?,
  deadline_us: Int = 1000,
) -> (Heard?, List<Text>) {
  var timeline = Timeline(script.backoff)
  a = Entrant { asks_at_us: a_at, rng: random.new(1) }
  b = Entrant { asks_at_us: b_at, rng: random.new(2) }
  heard = contend(
    script,
    Noise { seed: 0, negotiation: 0 },
    a,
    b,
    roles.with_host(:a),
    deadline_us,
    edit timeline,
  )
  (heard, told(timeline.events))
}

test "a request is heard if the other hasn't asked by the time that it arrives" {
  (heard, events) = contest(quiet, 0, each(none, some(10), some(11)))
  expect heard == Heard { by: :b, at_us: 10 }
  expect events == ["0 a asked", "10 b heard_request"]
}

test "requests that cross collide, and both peers back off" {
  (_, events) = contest(quiet, 0, 9)
  expect events == [
    "0 a asked",
    "9 b asked",
    "10 b backed_off 1/16",
    "11 b asked",
    "29 a backed_off 11/16",
    "31 a heard_request",
  ]
}

test "peers whose window leaves no choice collide until they give up" {
  var rigid = quiet
  rigid.backoff = Backoff { first_window_us: 1, max_window_us: 1, max_retries: 1 }
  (heard, events) = contest(rigid, 0, 0)
  expect heard is none
  expect events == [
    "0 a asked",
    "0 b asked",
    "10 b backed_off 0/1",
    "10 b asked",
    "20 a backed_off 0/1",
    "20 a asked",
    "30 a gave_up",
    "30 b gave_up",
  ]
}

test "nothing happens at the deadline" {
  expect contest(quiet, 0, none, deadline_us: 10) == (none, ["0 a asked"])
}
