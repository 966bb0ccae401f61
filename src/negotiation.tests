import random
import ./helpers { a_is_host, b_is_host, quiet, told }

const noise = Noise { seed: 0, negotiation: 0 }

fn intent(asks_at_us: Int?, answer: Answer, seed: Int) -> Intent {
  Intent { entrant: Entrant { asks_at_us, rng: random.new(seed) }, answer }
}

// a asks at 100, and b takes 5 us to answer.
fn when_b_answers(
  answer: Answer,
  a_timeout_us: Int = 1000,
  b_timeout_us: Int = 1000,
) -> Negotiation {
  var timed = quiet
  timed.b.answer_delay_us = 5
  timed.a.timeout_us = a_timeout_us
  timed.b.timeout_us = b_timeout_us
  negotiate(timed, noise, intent(100, :accept, 1), intent(none, answer, 2), a_is_host)
    else panic("a asks")
}

test "an accepted request swaps the roles, one peer at a time" {
  done = when_b_answers(:accept)
  expect told(done.events)
    == ["100 a asked", "110 b heard_request", "115 b accepted", "135 a confirmed", "145 b agreed"]
  expect done.events[2].roles == Roles { a: :host, b: :host }
  expect done.ending == :swapped and done.roles_after == b_is_host and done.duration_us() == 45
}

test "a rejected request leaves the roles alone" {
  done = when_b_answers(:reject)
  expect told(done.events[2..]) == ["115 b rejected", "135 a heard_rejection"]
  expect done.ending == :rejected and done.roles_after == a_is_host and done.ended_us == 135
}

test "an ignored request ends when the first timer runs out" {
  expect told(when_b_answers(:ignore).events[2..]) == ["110 b ignored", "1100 a timed_out"]
  expect told(when_b_answers(:ignore, b_timeout_us: 50).events[3..]) == ["160 b timed_out"]
  expect told(when_b_answers(:ignore, b_timeout_us: 990).events[3..]) == ["1100 a timed_out"]
}

test "a timeout restores the roles, whether neither peer has switched, one has or both have" {
  a_timeout_us = each(1..46)
  done = when_b_answers(:accept, a_timeout_us)
  expect done.ending == :timed_out and done.duration_us() == a_timeout_us
  expect done.roles_after == a_is_host and done.events.last()?.roles == a_is_host
}

test "a confirm that arrives just before the timeout is in time" {
  expect when_b_answers(:accept, a_timeout_us: 46).ending == :swapped
}

test "when both ask at once, the roles are swapped once" {
  done = negotiate(quiet, noise, intent(0, :accept, 1), intent(9, :accept, 2), a_is_host)
    else panic("both ask")
  expect done.collisions() == 1 and done.roles_after == b_is_host
}

test "there's no negotiation if nobody asks" {
  expect negotiate(quiet, noise, intent(none, :accept, 1), intent(none, :accept, 2), a_is_host)
    is none
}
