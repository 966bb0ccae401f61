// How long a peer waits after a collision.
import json { Json }
import random { Rng }
import ./script { Backoff, Micros }

// One back-off. `collision` counts the peer's collisions in this negotiation, from 1.
pub data Wait is Json { collision: Int, window_us: Int, delay_us: Int }

pub spec fn doubled(start: Int, times: Int) -> Int {
  claim if start >= 0 { result >= start }

  if times <= 0 { start } else { 2 * doubled(start, times - 1) }
}

// The delay is within a window that has doubled for each earlier collision, up to the cap.
pub spec fn is_in_window(wait: Wait, backoff: Backoff) -> Bool {
  wait.window_us == min(doubled(backoff.first_window_us, wait.collision - 1), backoff.max_window_us)
    and 0 <= wait.delay_us < wait.window_us
}

// A draw that's less than `min_backoff_us` is raised to that, and isn't made again.
pub fn draw(backoff: Backoff, min_backoff_us: Micros, collision: Int, edit rng: Rng) -> Wait {
  require collision >= 1
  proved require min_backoff_us < backoff.first_window_us
  claim result.collision == collision and is_in_window(result, backoff)
  claim min_backoff_us <= result.delay_us < backoff.max_window_us

  var window_us: Int = backoff.first_window_us
  for nth in 1..collision {
    invariant window_us == min(doubled(backoff.first_window_us, nth - 1), backoff.max_window_us)

    window_us = min(2 * window_us, backoff.max_window_us)
  }

  Wait { collision, window_us, delay_us: max(rng.below(window_us), min_backoff_us) }
}
