// What an engineer submits: how each peer behaves, and how they back off. Times are microseconds.
// Before you add a field, read older_copies.stet.
import json { Json }
import sql

const hour_us = 3_600_000_000

// These bound the size of one trace.
const max_asks = 100
pub const max_retries = 100

pub type Micros = Int where 0 <= it <= hour_us
pub type PositiveMicros = Int where 1 <= it <= hour_us
pub type Retries = Int where 0 <= it <= max_retries

// These follow from the limits above, and show that no time or count in a trace overflows.
pub const max_negotiations = 2 * max_asks
pub const max_negotiation_us = hour_us
pub const latest_due_us = 2 * hour_us
pub const latest_start_us = latest_due_us + max_negotiations * max_negotiation_us
pub const latest_end_us = latest_start_us + max_negotiation_us

pub type Side = a | b
pub Side is Json
pub Side is sql.Row

pub fn Side.other(self) -> Side {
  if self is :a { :b } else { :a }
}

pub type Answer = accept | reject | ignore

pub type AskTimes = List<Micros>
  where it.size <= max_asks and it.is_sorted(), "must have at most 100 times, earliest first"

pub type Answers = List<Answer> where 1 <= it.size <= 2 * max_asks, "must have 1 to 200 answers"

pub const million = 1_000_000
pub type PerMillion = Int where 0 <= it <= million

// The chance that each message of a kind is lost.
pub data Loss {
  request: PerMillion = 0,
  accept: PerMillion = 0,
  reject: PerMillion = 0,
  confirm: PerMillion = 0,
}

pub data PeerScript {
  asks_at_us: AskTimes = [],
  ask_jitter_us: Micros = 0,  // Each ask falls due up to this much later than it's listed.
  answers: Answers = [:accept],
  answer_delay_us: Micros = 0,
  link_delay_us: PositiveMicros,  // How long this peer's messages take to reach the other.
  link_jitter_us: Micros = 0,     // Each takes up to this much longer.
  loss_per_million: Loss = Loss {},
  timeout_us: PositiveMicros,
  min_backoff_us: Micros = 0,  // It waits this long if it draws a shorter back-off.
}

// Whether its messages can do anything but arrive one link delay later.
pub fn PeerScript.has_noisy_link(self) -> Bool {
  @link_jitter_us > 0 or @loss_per_million != Loss {}
}

// Returns the answer to give after `given` others. The last one repeats.
pub fn PeerScript.answer_after(self, given: Size) -> Answer {
  @answers[min(given, @answers.size - 1)]
}

pub data Backoff {
  first_window_us: PositiveMicros,
  max_window_us: PositiveMicros,
  max_retries: Retries = 16,
} where first_window_us <= max_window_us, "max_window_us can't be less than first_window_us"

// Whether each of the peer's back-offs can be as long as its minimum and still within its window.
// The first window is the smallest, and it takes two askers and a retry to have a back-off at all.
fn minimum_fits(peer: PeerScript, other: PeerScript, backoff: Backoff) -> Bool {
  peer.min_backoff_us < backoff.first_window_us
    or peer.asks_at_us.is_empty()
    or other.asks_at_us.is_empty()
    or backoff.max_retries == 0
}

// A script as it's sent. It's a Script if its minimums fit.
pub data Draft is Json { first_host: Side = :a, a: PeerScript, b: PeerScript, backoff: Backoff }

// The first peer whose minimum doesn't fit, or none if both do.
pub fn Draft.peer_at_fault(self) -> Side? {
  if not minimum_fits(@a, @b, @backoff) { return :a }
  if not minimum_fits(@b, @a, @backoff) { return :b }
  none
}

pub type Script = Draft
  where it.peer_at_fault() is none, "min_backoff_us must be less than backoff.first_window_us"

pub Script is Json { is_saved = true }

pub fn Draft.peer(self, side: Side) -> read PeerScript {
  if side is :a { @a } else { @b }
}
