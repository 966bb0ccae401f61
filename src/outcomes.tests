import ./helpers { clash, quiet }
import ./script { Backoff }

test "an outcome counts each kind of ending" {
  var mixed = quiet
  mixed.a.asks_at_us = [0, 0, 0, 0, 0, 0]
  mixed.b.answers = [:reject, :ignore, :accept, :reject, :ignore, :ignore]
  expect of(traces.play(mixed, 4)) == Outcome {
    seed: 4,
    final_host: :b,
    tally: Flat(Tally { swaps: 1, rejections: 2, stalls: 3, collisions: 0, longest_us: 1000 }),
  }
}

test "a collision counts once, even the last one, and one that only one peer lived to see" {
  var rigid = clash
  rigid.backoff = Backoff { first_window_us: 1, max_window_us: 1, max_retries: 3 }
  expect of(traces.play(rigid, 0)).tally.value.collisions == 4

  rigid.a.timeout_us = 15
  expect of(traces.play(rigid, 0)).tally.value.collisions == 1
}

test "a trace with no negotiations counts nothing" {
  expect of(traces.play(quiet, 0)) == Outcome { seed: 0, final_host: :a, tally: Flat(Tally {}) }
}

test "a stall is one rollback if either peer had switched, or both" {
  var tight = quiet
  tight.a.asks_at_us = [0]
  tight.a.timeout_us = each(1..=41)  // b accepts at 10, a confirms at 30, and that arrives at 40.
  tally = of(traces.play(tight, 0)).tally.value
  expect tally.rollbacks == some(if 10 < tight.a.timeout_us <= 40 { 1 } else { 0 })
  expect tally.lost_messages == 0
}

test "a lost rejection is a stall, but not a rollback" {
  var refusing = quiet
  refusing.a.asks_at_us = [0]
  refusing.b.answers = [:reject]
  refusing.b.loss_per_million.reject = 1_000_000
  expect of(traces.play(refusing, 0)).tally.value
    == Tally { stalls: 1, longest_us: 1000, lost_messages: 1, rollbacks: 0 }
}
