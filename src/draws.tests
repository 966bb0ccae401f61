// What jitter and loss do to a whole trace.
import json
import ./helpers { clash, events_of, tally_of, told }
import ./outcomes { Tally }
import ./script { Backoff, Draft, PeerScript, Script }
import ./traces

fn only_a_asks() -> Script {
  Draft { ..clash, b: PeerScript { ..clash.b, asks_at_us: [] } }
}

// ## Ask jitter

test "a late ask collides just when it's still on the link as the other asks" {
  a = PeerScript { asks_at_us: [0], ask_jitter_us: 199, link_delay_us: 500, timeout_us: 100_000 }
  given = Draft { ..clash, a, b: PeerScript { ..a, asks_at_us: [600], ask_jitter_us: 0 } }
  var collided = 0, seen = Set<Int>()
  for seed in 0..20_000 {
    due_us = events_of(given, seed)[0].due_us else panic("a has jitter")
    expect (tally_of(given, seed).collisions > 0) == (due_us >= 101)
    if due_us >= 101 { collided += 1 }
    seen.add(due_us)
  }

  expect 9500 <= collided <= 10_300
  expect seen.keys().sorted() == List.filled_by(200, i => i)
}

test "an ask falls due at the same time however long it waits, and keeps its place in the list" {
  var prompt = only_a_asks()
  prompt.a.asks_at_us = [0, 0, 10, 20]
  prompt.a.ask_jitter_us = 500
  var slow = copy prompt
  slow.b.answers = [:ignore]

  var out_of_order = 0
  for seed in 0..100 {
    due_us = events_of(prompt, seed).filter_map(event => event.due_us)
    expect due_us == events_of(slow, seed).filter_map(event => event.due_us)
    if not due_us.is_sorted() { out_of_order += 1 }

    var free_us = 0
    for i, done in traces.play(slow, seed).negotiations {
      expect 0 <= due_us[i] - slow.a.asks_at_us[i] <= 500
      expect done.started_us == max(due_us[i], free_us)
      free_us = done.ended_us
    }
  }

  expect out_of_order > 50
}

test "only the first request of a peer that has ask jitter shows when it fell due" {
  var given = clash
  given.a.ask_jitter_us = 1
  given.backoff = Backoff { first_window_us: 1, max_window_us: 1 }  // So that a always retries.
  events = events_of(given, each(0..20))
  expect events.count(event => event.peer is :a and event.action.value is :asked) > 1
  expect events.filter(event => event.due_us is not none)
    == [events.first_where(event => event.peer is :a) else panic("a asks")]
}

// ## Link jitter

test "a swap's three messages each take up to their jitter longer" {
  var given = only_a_asks()
  given.a.link_jitter_us = 5
  given.b.link_jitter_us = 5
  tallies = List.filled_by(10_000, seed => tally_of(given, seed))
  expect tallies.all(tally => tally.swaps == 1)
  expect Set.of(tallies.map(tally => tally.longest_us)).keys().sorted()
    == List.filled_by(16, i => 40 + i)
}

test "a retry that would overtake the request before it arrives just after that" {
  var given = clash
  given.a.link_jitter_us = 100
  given.backoff = Backoff { first_window_us: 1, max_window_us: 1 }
  var held_up = 0
  for seed in 0..200 {
    events = events_of(given, seed)
    arrivals = events.filter_map(event => event.arrives_us)
    expect arrivals.is_sorted()
    if arrivals.size >= 2 and arrivals[0] == arrivals[1] {
      held_up += 1
      by_b = events.filter(event => event.peer is :b and event.at_us == arrivals[0])
      expect told(by_b[..2]) == ["{arrivals[0]} b backed_off 0/1", "{arrivals[0]} b heard_request"]
    }
  }

  expect held_up > 40
}

test "a message that a timeout dropped doesn't hold up the next negotiation" {
  var given = only_a_asks()
  given.a.asks_at_us = [0, 0]
  given.a.link_jitter_us = 100_000
  expect List
    .filled_by(20, seed => events_of(given, seed))
    .any(events => not events.filter_map(event => event.arrives_us).is_sorted())
}

// ## Loss

test "a lost confirm leaves both peers switched until the timeout restores them" {
  var given = only_a_asks()
  given.a.loss_per_million.confirm = million
  expect events_of(given, each(0..20)).map(event => json.encode(event)) == [
    `{"action":"asked","at_us":0,"peer":"a","roles":{"a":"host","b":"device"},"arrives_us":10}`,
    `{"action":"heard_request","at_us":10,"peer":"b","roles":{"a":"host","b":"device"}}`,
    `{"action":"accepted","at_us":10,"peer":"b","roles":{"a":"host","b":"host"}}`,
    `{"action":"confirmed","at_us":30,"peer":"a","roles":{"a":"device","b":"host"},"lost":true}`,
    `{"action":"timed_out","at_us":200,"peer":"a","roles":{"a":"host","b":"device"}}`,
  ]
}

fn a_loses_requests() -> Script {
  var given = clash
  given.a.loss_per_million.request = million
  given
}

test "a lost request stays unanswered, so the other's collides with it" {
  var given = a_loses_requests()
  given.backoff = Backoff { first_window_us: 1, max_window_us: 1 }
  seed = each(0..20)
  expect told(events_of(given, seed)) == [
    "0 a asked, lost",
    "0 b asked",
    "20 a backed_off 0/1",
    "20 a asked, lost",
    "200 a timed_out",
  ]
  expect tally_of(given, seed)
    == Tally { stalls: 1, collisions: 1, longest_us: 200, lost_messages: 2, rollbacks: 0 }
}

test "a lost request is forgotten at the timeout" {
  var given = a_loses_requests()
  given.b.asks_at_us = [300]
  trace = traces.play(given, each(0..20))
  expect trace.negotiations.map(done => told(done.events)) == [
    ["0 a asked, lost", "200 a timed_out"],
    [
      "300 b asked",
      "320 a heard_request",
      "320 a accepted, arrives 330",
      "330 b confirmed",
      "350 a agreed",
    ],
  ]
  expect outcomes.of(trace).final_host == :b
  expect tally_of(given, trace.seed)
    == Tally { swaps: 1, stalls: 1, longest_us: 200, lost_messages: 1, rollbacks: 0 }
}

test "a lost accept is a rollback, as often as the script says" {
  var given = only_a_asks()
  given.b.loss_per_million.accept = 100_000
  tallies = List.filled_by(100_000, seed => tally_of(given, seed))
  stalled = tallies.count(
    tally => tally == Tally { stalls: 1, longest_us: 200, lost_messages: 1, rollbacks: 1 }
  )
  expect 9500 <= stalled <= 10_500
  expect tallies.count(tally => tally == Tally { swaps: 1, longest_us: 40 }) == 100_000 - stalled
}

test "a lost request doesn't start the other's timer" {
  var given = a_loses_requests()
  given.b.timeout_us = 5
  given.b.asks_at_us = []
  expect told(events_of(given, 0)) == ["0 a asked, lost", "200 a timed_out"]

  given.b.asks_at_us = [100]
  expect told(events_of(given, 0)) == ["0 a asked, lost", "100 b asked", "105 b timed_out"]
}

// ## All together

fn noisy_clash() -> Script {
  peer = PeerScript {
    ..clash.a,
    asks_at_us: [0, 1000, 2000],
    ask_jitter_us: 5,
    link_jitter_us: 7,
    loss_per_million: Loss { request: 100_000, accept: 100_000, confirm: 100_000 },
  }

  Draft { ..clash, a: peer, b: peer }
}

// Each delay, by its negotiation, its peer and its collision.
fn backoffs_drawn(given: Script, seed: Int) -> Map<(Int, Side, Int), Int> {
  var drawn = Map<(Int, Side, Int), Int>()
  for nth, done in traces.play(given, seed).negotiations {
    for event in done.events {
      if event.action.value is :backed_off(wait) {
        drawn[(nth, event.peer, wait.collision)] = wait.delay_us
      }
    }
  }

  drawn
}

test "jitter and loss don't change which back-off delays a seed draws" {
  peer = PeerScript { ..clash.a, asks_at_us: [0, 1000, 2000] }
  var compared = 0
  for seed in 0..500 {
    without = backoffs_drawn(Draft { ..clash, a: peer, b: peer }, seed)
    for key, delay_us in backoffs_drawn(noisy_clash(), seed) {
      expect delay_us == (without.get(key) else continue)
      compared += 1
    }
  }

  expect compared > 3000
}

test "no two of a seed's draws come from the same stream" {
  var firsts = Set<u64>(), streams = 0
  for purpose in 0..=first_request_purpose + script.max_retries {
    for nth in 0..=max_negotiations {
      for side in Side.all {
        var rng = stream(7, u8(purpose), nth, side)
        firsts.add(rng.next())
        streams += 1
      }
    }
  }

  expect firsts.size == streams
}
