import ./helpers { clash, events_of, tally_of, told }
import ./script { Script }

const backoff = Backoff { first_window_us: 3, max_window_us: 20 }

test "the window doubles up to the cap, and stays there" {
  var rng = random.new(0), windows = List<Int>()
  for collision in [1, 2, 3, 4, 5, 100] {
    windows.push(draw(backoff, min_backoff_us: 0, collision, edit rng).window_us)
  }

  expect windows == [3, 6, 12, 20, 20, 20]
}

test "every delay in the window is drawn about as often" {
  var rng = random.new(0), counts = [0; 6]
  for _ in 0..6000 {
    counts[draw(backoff, min_backoff_us: 0, 2, edit rng).delay_us] += 1
  }

  expect counts.all(count => 900 <= count <= 1100)
}

// ## The shortest back-off

test "a draw below the minimum is raised to it, and every other draw stands" {
  min_us = each(0, 1, 2)
  var rng = random.new(0), plain_rng = random.new(0)
  for nth in 0..1000 {
    plain = draw(backoff, 0, 1 + nth % 5, edit plain_rng)
    delay_us = if plain.delay_us < min_us { min_us } else { plain.delay_us }
    expect draw(backoff, min_us, 1 + nth % 5, edit rng) == Wait { ..plain, delay_us }
  }
}

fn with_minimums(a_us: Micros, b_us: Micros) -> Script {
  var given = clash
  given.a.min_backoff_us = a_us
  given.b.min_backoff_us = b_us
  given
}

test "a waits its minimum where it drew 11, and b's shorter draw stands" {
  expect told(events_of(clash, 1)).has("20 a backed_off 11/16")
  expect told(events_of(with_minimums(12, 0), 1)) == [
    "0 a asked",
    "0 b asked",
    "10 b backed_off 4/16",
    "14 b asked",
    "20 a backed_off 12/16",
    "32 a asked",
    "34 a backed_off 16/32",
    "42 b backed_off 26/32",
    "50 a asked",
    "60 b heard_request",
    "60 b accepted",
    "80 a confirmed",
    "90 b agreed",
  ]
}

test "b waits its minimum in a later window too" {
  expect told(events_of(with_minimums(0, 12), 2)) == [
    "0 a asked",
    "0 b asked",
    "10 b backed_off 12/16",
    "20 a backed_off 1/16",
    "21 a asked",
    "22 b asked",
    "31 b backed_off 12/32",
    "42 a backed_off 23/32",
    "43 b asked",
    "63 a heard_request",
    "63 a accepted",
    "73 b confirmed",
    "93 a agreed",
  ]
}

test "what the minimums cost in swaps, stalls, collisions and rollbacks, over 5,000 seeds" {
  (given, totals) = each(
    (with_minimums(12, 12), (3870, 1130, 16_132, 464)),
    (with_minimums(12, 0), (4335, 665, 12_992, 277)),
    (with_minimums(0, 0), (4356, 644, 13_907, 260)),
  )

  tallies = List.filled_by(5000, seed => tally_of(given, seed))
  expect totals
    == (
      tallies.sum(tally => tally.swaps),
      tallies.sum(tally => tally.stalls),
      tallies.sum(tally => tally.collisions),
      tallies.sum(tally => tally.rollbacks else panic("a trace counts them")),
    )
}

test "the largest minimum that fits leaves no choice of delay, on a link that loses requests" {
  var given = with_minimums(7, 0)
  given.a.loss_per_million.request = 1_000_000
  given.backoff = Backoff { first_window_us: 8, max_window_us: 8 }
  expect told(events_of(given, each(0..100))) == [
    "0 a asked, lost",
    "0 b asked",
    "20 a backed_off 7/8",
    "27 a asked, lost",
    "200 a timed_out",
  ]
}
