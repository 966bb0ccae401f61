const smallest = `{"a":{"link_delay_us":5,"timeout_us":90},"b":{"link_delay_us":7,"timeout_us":80},"backoff":{"first_window_us":8,"max_window_us":64}}`

fn with_change(from: Str, to: Str) -> Script { json.decode<Script>(smallest.replace(from, to)) }

fn with_field_in_a(field: Str) -> Script { with_change(`"a":{`, `"a":{` + field + ",") }

test "unless a script says otherwise, a is host, and each peer never asks and always accepts" {
  script = json.decode<Script>(smallest)
  expect script.first_host == :a and script.backoff.max_retries == 16
  expect script.peer(:b) == PeerScript {
    asks_at_us: [],
    ask_jitter_us: 0,
    answers: [:accept],
    answer_delay_us: 0,
    link_delay_us: 7,
    link_jitter_us: 0,
    loss_per_million: Loss { request: 0, accept: 0, reject: 0, confirm: 0 },
    timeout_us: 80,
    min_backoff_us: 0,
  }
}

test "answers are given in turn, and the last one repeats" {
  peer = with_field_in_a(`"answers":["reject","ignore"]`).a
  expect peer.answer_after(0) == :reject
  expect peer.answer_after(each(1, 2, 500)) == :ignore
}

test "a script that can't be simulated is refused" {
  expect with_change(":5,", ":0,") fails json.Error { path: "a.link_delay_us", .. }
  expect with_change(":80", ":3600000001") fails json.Error { path: "b.timeout_us", .. }
  expect with_change(":64", ":7") fails json.Error { path: "backoff", .. }
  expect with_field_in_a(`"answers":[]`) fails json.Error { path: "a.answers", .. }
  expect with_field_in_a(`"asks_at_us":[9,3]`) fails json.Error { path: "a.asks_at_us", .. }
  expect with_field_in_a(`"asks_at_us":[-1]`) fails json.Error { path: "a.asks_at_us[0]", .. }
}

test "a script whose minimum leaves no room in the first window can't be read" {
  both_ask = smallest.replace(`"link_delay_us"`, `"asks_at_us":[0],"link_delay_us"`)
  peer = each(`"a":{`, `"b":{`)
  expect json.try_decode<Script>(both_ask.replace(peer, peer + `"min_backoff_us":7,`)) is not none
  expect json.try_decode<Script>(both_ask.replace(peer, peer + `"min_backoff_us":8,`)) is none
}
