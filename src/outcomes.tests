import ./helpers { clash, quiet }
import ./script { Backoff }

test "an outcome counts each kind of ending" {
  var mixed = quiet
  mixed.a.asks_at_us = [0, 0, 0, 0, 0, 0]
  mixed.b.answers = [:reject, :ignore, :accept, :reject, :ignore, :ignore]
  expect of(traces.play(mixed, 4)) == Outcome {
    seed: 4,
    final_host: :b,
    tally: Flat(Tally { swaps: 1, rejections: 2, stalls: 3, collisions: 0, longest_us: 1000 }),
  }
}

test "a collision counts once, even the last one, and one that only one peer lived to see" {
  var rigid = clash
  rigid.backoff = Backoff { first_window_us: 1, max_window_us: 1, max_retries: 3 }
  expect of(traces.play(rigid, 0)).tally.value.collisions == 4

  rigid.a.timeout_us = 15
  expect of(traces.play(rigid, 0)).tally.value.collisions == 1
}

test "a trace with no negotiations counts nothing" {
  expect of(traces.play(quiet, 0)) == Outcome { seed: 0, final_host: :a, tally: Flat(Tally {}) }
}
