// Where a seed's random choices come from. Each purpose has streams of its own, so that changing
// one part of a script doesn't reshuffle what's drawn for the others. Saved runs depend on their
// numbers.
import random { Rng }
import ./script { Micros, Side, max_negotiations }

// Counts a peer's asks, or a trace's negotiations, from 0.
pub type Ordinal = Int where 0 <= it <= max_negotiations

const streams_per_purpose = 1000
const backoff_purpose = 0
const ask_purpose = 1

fn stream(seed: Int, purpose: u8, nth: Ordinal, side: Side) -> Rng {
  random.stream(seed, streams_per_purpose * Int(purpose) + 2 * nth + Int(side))
}

// The source of a peer's back-off delays in one negotiation.
pub fn backoffs(seed: Int, negotiation: Ordinal, side: Side) -> Rng {
  stream(seed, backoff_purpose, negotiation, side)
}

// How long after its listed time an ask falls due. It's the same however long the ask has waited.
pub fn lateness_us(seed: Int, ask: Ordinal, side: Side, jitter_us: Micros) -> Micros {
  claim result <= jitter_us

  if jitter_us == 0 { return 0 }
  var rng = stream(seed, ask_purpose, ask, side)
  rng.below(jitter_us + 1)
}
