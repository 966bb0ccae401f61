// Traces aren't stored, so saved runs depend on all of these. If one fails, a seed's trace or its
// outcome has changed, and old runs would disagree with it. Mend the code, and not the numbers.
import codec
import json
import sha256 { Sha256 }
import ./dice { Dice }
import ./helpers { clash, hour_us, told }
import ./outcomes { Outcome }
import ./script { Answer, Backoff, Draft, Loss, Micros, PeerScript, Script, Side }
import ./traces { Seed }

const largest_seed = 999_999_999_999_999

// Both peers ask at once, and have an hour to settle it.
fn with_windows(first_window_us: Int, max_window_us: Int, asks: Size = 1) -> Script {
  peer = PeerScript { ..clash.a, asks_at_us: List.filled(asks, Micros(0)), timeout_us: hour_us }
  Draft { a: peer, b: peer, backoff: Backoff { first_window_us, max_window_us } }
}

fn last_backoffs(given: Script, seed: Seed) -> List<Text> {
  last = traces.play(given, seed).negotiations.last() else panic("both ask")
  told(last.events).filter(line => line.contains("backed_off"))
}

test "the largest seed, with an odd first window" {
  expect last_backoffs(with_windows(3, 37), largest_seed) == [
    "10 a backed_off 2/3",
    "10 b backed_off 1/3",
    "21 a backed_off 0/6",
    "22 b backed_off 3/6",
    "31 b backed_off 7/12",
    "35 a backed_off 10/12",
    "48 a backed_off 14/24",
    "55 b backed_off 22/24",
  ]
}

test "seeds on both sides of 32 bits, with the largest odd window" {
  (seed, a_delay_us, b_delay_us) = each(
    (0, 2_164_546_797, 1_427_046_826),
    ((1 << 32) - 1, 1_207_833_950, 2_456_357_875),
    (1 << 32, 2_656_766_260, 2_990_095_605),
  )

  expect last_backoffs(with_windows(hour_us - 1, hour_us), seed)
    == ["10 a backed_off {a_delay_us}/3599999999", "10 b backed_off {b_delay_us}/3599999999"]
}

test "the hundredth negotiation" {
  expect last_backoffs(with_windows(1001, 1001, asks: 100), 123_456_789_012_345)
    == ["40811 a backed_off 501/1001", "40811 b backed_off 836/1001"]
}

// ## A digest of many traces

// A script's times are all below one `scale_us`, so that its peers still collide when that's large.
fn some_peer(edit dice: Dice, scale_us: Int) -> PeerScript {
  var asks = List<Micros>(), answers = List<Answer>()
  for _ in 0..dice.below(6) { asks.push(dice.below(scale_us / 16)) }
  for _ in 0..=dice.below(4) { answers.push(Answer.all[dice.below(3)]) }
  PeerScript {
    asks_at_us: asks.sorted(),
    answers,
    answer_delay_us: dice.below(scale_us / 64),
    link_delay_us: 1 + dice.below(scale_us / 32),
    timeout_us: 1 + dice.below(scale_us),
  }
}

fn some_script(edit dice: Dice) -> Script {
  scale_us = hour_us >> dice.below(26)
  first_window_us = 1 + dice.below(scale_us / 64)
  Draft {
    first_host: Side.all[dice.below(2)],
    a: some_peer(edit dice, scale_us),
    b: some_peer(edit dice, scale_us),
    backoff: Backoff {
      first_window_us,
      max_window_us: first_window_us + dice.below(scale_us / 8),
      max_retries: dice.below(12),
    },
  }
}

// The next digest was taken before an outcome ended with `lost_messages` and `rollbacks`, so this
// leaves those off. If a message is lost, nothing is cut, and the digest changes as it should.
fn json_before_losses(outcome: Outcome) -> Text {
  json.encode(outcome).cut_text(`,"lost_messages":0,`).0 + "}"
}

test "5,000 scripts of every scale give the traces and outcomes that they always have" {
  var dice = Dice(0, 0), hash = Sha256(), collisions = 0
  for _ in 0..5000 {
    trace = traces.play(some_script(edit dice), dice.below(largest_seed + 1))
    outcome = outcomes.of(trace)
    hash.add(json.encode(trace.negotiations))
    hash.add(json_before_losses(outcome))
    collisions += outcome.tally.value.collisions
  }

  expect collisions == 22_049
  expect codec.hex(hash.digest())
    == "c31dbf15f07723c4ab9ceee701196805e522dadacf0f07238cbacd0a6676205d"
}

fn add_noise(edit peer: PeerScript, edit dice: Dice) {
  peer.ask_jitter_us = dice.below(2 * peer.link_delay_us)
  peer.link_jitter_us = dice.below(2 * peer.link_delay_us)
  peer.loss_per_million = Loss {
    request: dice.below(100_000),
    accept: dice.below(300_000),
    reject: dice.below(300_000),
    confirm: dice.below(300_000),
  }
}

test "5,000 scripts with jitter and loss give the traces and outcomes that they always have" {
  var dice = Dice(1, 0), hash = Sha256(), lost_messages = 0
  for _ in 0..5000 {
    var given = some_script(edit dice)
    add_noise(edit given.a, edit dice)
    add_noise(edit given.b, edit dice)
    trace = traces.play(given, dice.below(largest_seed + 1))
    outcome = outcomes.of(trace)
    hash.add(json.encode(trace.negotiations))
    hash.add(json.encode(outcome))
    lost_messages += outcome.tally.value.lost_messages
  }

  expect lost_messages == 4731
  expect codec.hex(hash.digest())
    == "ac021d3f0cc38b1e23186d0ccafd70e301e56c543243acbba53fa7506ba55e72"
}

test "5,000 scripts with shortest back-offs give the traces and outcomes that they always have" {
  var dice = Dice(2, 0), hash = Sha256()
  for nth in 0..5000 {
    var given = some_script(edit dice)
    given.a.min_backoff_us = dice.below(given.backoff.first_window_us)
    given.b.min_backoff_us = dice.below(given.backoff.first_window_us)
    if nth % 2 == 0 {
      add_noise(edit given.a, edit dice)
      add_noise(edit given.b, edit dice)
    }

    trace = traces.play(given, dice.below(largest_seed + 1))
    hash.add(json.encode(trace.negotiations))
    hash.add(json.encode(outcomes.of(trace)))
  }

  expect codec.hex(hash.digest())
    == "851ce4c26ee20dac679aeb34353d289e2afb80bc75516588c8edb971aba28550"
}
