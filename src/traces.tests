import ./helpers { a_is_host, b_is_host, hour_us, quiet, told }
import ./script { Draft }

fn asking(a_at: [Int], b_at: [Int]) -> Script {
  var busy = quiet
  busy.a.asks_at_us = a_at.map(at => script.Micros(at))
  busy.b.asks_at_us = b_at.map(at => script.Micros(at))
  busy
}

test "if nobody asks, the first host stays" {
  expect play(Draft { ..quiet, first_host: :b }, 0)
    == Trace { seed: 0, negotiations: [], final_roles: b_is_host }
}

test "a timeout goes back to the last agreed roles, and not to the first" {
  var fickle = asking([0, 100, 5000], [])
  fickle.b.answers = [:accept, :ignore, :reject]
  done = play(fickle, 0).negotiations
  expect done.map(each => each.ending) == [:swapped, :timed_out, :rejected]
  expect done.map(each => each.roles_after) == [b_is_host, b_is_host, b_is_host]
}

test "an ask that falls due during a negotiation waits for it to end" {
  trace = play(each(asking([0, 0], []), asking([0], [10]), asking([0], [39])), 0)
  expect trace.negotiations.map(done => done.started_us) == [0, 40]
  expect trace.final_roles == a_is_host
}

test "a trace's events are counted across its negotiations" {
  expect play(asking([0], [500]), 0).event_count() == 10
}

test "one swap satisfies both of two asks that collide" {
  trace = play(asking([0], [0]), each(0..50))
  expect trace.negotiations.size == 1 and trace.final_roles == b_is_host
}

// Saved runs depend on this, and on pinned.tests. If it fails, their seeds' traces have changed.
test "a seed gives the trace that it always has" {
  trace = play(asking([0, 2000], [0, 2000]), 7)
  backoffs = trace.negotiations
    .flat_map(done => told(done.events))
    .filter(line => line.contains("backed_off"))
  expect backoffs == [
    "10 b backed_off 11/16",
    "20 a backed_off 11/16",
    "41 a backed_off 8/32",
    "41 b backed_off 18/32",
    "2010 b backed_off 13/16",
    "2020 a backed_off 11/16",
    "2041 b backed_off 19/32",
    "2043 a backed_off 8/32",
    "2061 b backed_off 30/64",
    "2080 a backed_off 22/64",
    "2111 a backed_off 83/128",
    "2112 b backed_off 99/128",
  ]
  expect trace.negotiations.map(done => done.ended_us) == [89, 2234]
}

test "any script plays, and its events are in time order" (given: Script, seed: Seed) {
  events = play(given, seed).negotiations.flat_map(done => done.events)
  expect events.map(event => event.at_us).is_sorted()
}

test "the longest times and the most retries don't overflow" {
  peer = script.PeerScript {
    asks_at_us: List.filled(100, script.Micros(hour_us)),
    answer_delay_us: hour_us,
    link_delay_us: each(1, hour_us),
    timeout_us: hour_us,
  }

  window_us = each(1, hour_us)
  backoff = script.Backoff {
    first_window_us: window_us,
    max_window_us: window_us,
    max_retries: 100,
  }

  trace = play(Draft { a: peer, b: peer, backoff }, 999_999_999_999_999)
  expect trace.negotiations.size >= 100
    and trace.negotiations.all(done => done.ending is :timed_out)
}
