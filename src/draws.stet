// Where a seed's random choices come from. Each purpose has streams of its own, so that changing
// one part of a script doesn't reshuffle what's drawn for the others. Saved runs depend on their
// numbers.
import random { Rng }
import ./script { Loss, Micros, PerMillion, Retries, Script, Side, max_negotiations, million }

// Counts a peer's asks, or a trace's negotiations, from 0.
pub type Ordinal = Int where 0 <= it <= max_negotiations

const streams_per_purpose = 1000
const backoff_purpose = 0
const ask_purpose = 1
const reply_purpose = 2  // A peer sends at most one accept, reject or confirm in a negotiation.
const first_request_purpose = 3  // Each retry has the next.

fn stream(seed: Int, purpose: u8, nth: Ordinal, side: Side) -> Rng {
  random.stream(seed, streams_per_purpose * Int(purpose) + 2 * nth + Int(side))
}

// The source of a peer's back-off delays in one negotiation.
pub fn backoffs(seed: Int, negotiation: Ordinal, side: Side) -> Rng {
  stream(seed, backoff_purpose, negotiation, side)
}

// How long after its listed time an ask falls due. It's the same however long the ask has waited.
pub fn lateness_us(seed: Int, ask: Ordinal, side: Side, jitter_us: Micros) -> Micros {
  claim result <= jitter_us

  if jitter_us == 0 { return 0 }
  var rng = stream(seed, ask_purpose, ask, side)
  rng.below(jitter_us + 1)
}

pub type Message = request(retry: Retries) | accept | reject | confirm

fn chance_of_losing(message: Message, loss: Loss) -> PerMillion {
  match message {
    :request(_) => loss.request
    :accept => loss.accept
    :reject => loss.reject
    :confirm => loss.confirm
  }
}

// Decides what the link does to each message of one negotiation.
pub data Noise { seed: Int, negotiation: Ordinal }

// How long a message takes if no other holds it up, or none if it's lost. Asking again gives the
// same answer.
pub inline fn Noise.transit_us(self, script: Script, from: Side, message: Message) -> Int? {
  sender = script.peer(from)
  if not sender.has_noisy_link() { return sender.link_delay_us }

  purpose = if message is :request(retry) { first_request_purpose + retry } else { reply_purpose }
  var rng = stream(@seed, u8(purpose), @negotiation, from)
  jitter_us = rng.below(sender.link_jitter_us + 1)
  is_lost = rng.below(million) < chance_of_losing(message, sender.loss_per_million)
  if is_lost { none } else { sender.link_delay_us + jitter_us }
}
