// What jitter and loss do to a whole trace.
import ./helpers { clash, told }
import ./outcomes { Tally }
import ./script { Backoff, PeerScript, Script }
import ./timeline { Event }
import ./traces

fn events_of(given: Script, seed: Int) -> List<Event> {
  traces.play(given, seed).negotiations.flat_map(done => done.events)
}

fn tally_of(given: Script, seed: Int) -> Tally { outcomes.of(traces.play(given, seed)).tally.value }

fn only_a_asks() -> Script {
  Script { ..clash, b: PeerScript { ..clash.b, asks_at_us: [] } }
}

// ## Ask jitter

test "a late ask collides just when it's still on the link as the other asks" {
  a = PeerScript { asks_at_us: [0], ask_jitter_us: 199, link_delay_us: 500, timeout_us: 100_000 }
  given = Script { ..clash, a, b: PeerScript { ..a, asks_at_us: [600], ask_jitter_us: 0 } }
  var collided = 0, seen = Set<Int>()
  for seed in 0..20_000 {
    due_us = events_of(given, seed)[0].due_us else panic("a has jitter")
    expect (tally_of(given, seed).collisions > 0) == (due_us >= 101)
    if due_us >= 101 { collided += 1 }
    seen.add(due_us)
  }

  expect 9500 <= collided <= 10_300
  expect seen.keys().sorted() == List.filled_by(200, i => i)
}

test "an ask falls due at the same time however long it waits, and keeps its place in the list" {
  var prompt = only_a_asks()
  prompt.a.asks_at_us = [0, 0, 10, 20]
  prompt.a.ask_jitter_us = 500
  var slow = copy prompt
  slow.b.answers = [:ignore]

  var out_of_order = 0
  for seed in 0..100 {
    due_us = events_of(prompt, seed).filter_map(event => event.due_us)
    expect due_us == events_of(slow, seed).filter_map(event => event.due_us)
    if not due_us.is_sorted() { out_of_order += 1 }

    var free_us = 0
    for i, done in traces.play(slow, seed).negotiations {
      expect 0 <= due_us[i] - slow.a.asks_at_us[i] <= 500
      expect done.started_us == max(due_us[i], free_us)
      free_us = done.ended_us
    }
  }

  expect out_of_order > 50
}

test "only the first request of a peer that has ask jitter shows when it fell due" {
  var given = clash
  given.a.ask_jitter_us = 1
  given.backoff = Backoff { first_window_us: 1, max_window_us: 1 }  // So that a always retries.
  events = events_of(given, each(0..20))
  expect events.count(event => event.peer is :a and event.action.value is :asked) > 1
  expect events.filter(event => event.due_us is not none)
    == [events.first_where(event => event.peer is :a) else panic("a asks")]
}

// ## Link jitter

test "a swap's three messages each take up to their jitter longer" {
  var given = only_a_asks()
  given.a.link_jitter_us = 5
  given.b.link_jitter_us = 5
  tallies = List.filled_by(10_000, seed => tally_of(given, seed))
  expect tallies.all(tally => tally.swaps == 1)
  expect Set.of(tallies.map(tally => tally.longest_us)).keys().sorted()
    == List.filled_by(16, i => 40 + i)
}

test "a retry that would overtake the request before it arrives just after that" {
  var given = clash
  given.a.link_jitter_us = 100
  given.backoff = Backoff { first_window_us: 1, max_window_us: 1 }
  var held_up = 0
  for seed in 0..200 {
    events = events_of(given, seed)
    arrivals = events.filter_map(event => event.arrives_us)
    expect arrivals.is_sorted()
    if arrivals.size >= 2 and arrivals[0] == arrivals[1] {
      held_up += 1
      by_b = events.filter(event => event.peer is :b and event.at_us == arrivals[0])
      expect told(by_b[..2]) == ["{arrivals[0]} b backed_off 0/1", "{arrivals[0]} b heard_request"]
    }
  }

  expect held_up > 40
}

test "a message that a timeout dropped doesn't hold up the next negotiation" {
  var given = only_a_asks()
  given.a.asks_at_us = [0, 0]
  given.a.link_jitter_us = 100_000
  expect List
    .filled_by(20, seed => events_of(given, seed))
    .any(events => not events.filter_map(event => event.arrives_us).is_sorted())
}
