// Shared by the simulator's tests.
import ./outcomes { Tally }
import ./roles { Roles }
import ./script { Backoff, Draft, PeerScript, Script }
import ./timeline { Action, Event }
import ./traces

// The longest time in a script. It isn't taken from script.stet, so that tests notice a change.
pub const hour_us = 3_600_000_000

pub const a_is_host = Roles { a: :host, b: :device }
pub const b_is_host = Roles { a: :device, b: :host }

// Nobody asks. A message from a takes 10 us, and one from b takes 20.
pub const quiet: Script = Draft {
  a: PeerScript { link_delay_us: 10, timeout_us: 1000 },
  b: PeerScript { link_delay_us: 20, timeout_us: 1000 },
  backoff: Backoff { first_window_us: 16, max_window_us: 256 },
}

// Both ask at once, and the timeout is tight enough that some seeds stall.
pub const clash: Script = Draft {
  a: PeerScript { asks_at_us: [0], link_delay_us: 10, timeout_us: 200 },
  b: PeerScript { asks_at_us: [0], link_delay_us: 20, timeout_us: 200 },
  backoff: Backoff { first_window_us: 16, max_window_us: 256 },
}

pub fn events_of(given: Script, seed: Int) -> List<Event> {
  traces.play(given, seed).negotiations.flat_map(done => done.events)
}

pub fn tally_of(given: Script, seed: Int) -> Tally {
  outcomes.of(traces.play(given, seed)).tally.value
}

// Writes each event as in "10 b heard_request", "0 a asked, lost" or "0 a asked, arrives 10".
pub fn told(events: [Event]) -> List<Text> {
  events.map(event => {
    action: Action = event.action.value
    what = if action is :backed_off(wait) {
      "backed_off {wait.delay_us}/{wait.window_us}"
    } else {
      "{action}"
    }

    var line = "{event.at_us} {event.peer.name} {what}"
    if event.lost { line.add(", lost") }
    if event.arrives_us is some(at_us) { line.add(", arrives {at_us}") }
    line
  })
}
