// Plays a whole script with one seed.
import ./contention { AskTime, Entrant }
import ./draws { Noise }
import ./negotiation {
  Intent, Negotiation, changes_only_by_swap, ends_as_shown, keeps_to_timeouts, starts_as_shown,
  stays_switched, swaps_only_by_consent, times_out_after_loss,
}
import ./protocol {
  keeps_to_handshake, keeps_to_roles, keeps_to_delays, keeps_to_link, meets_each_request,
  keeps_to_minimums, never_retries_too_soon,
}
import ./roles { Roles, are_opposite }
import ./script {
  Script, Side, latest_due_us, latest_start_us, max_negotiation_us, max_negotiations,
}
import ./timeline { has_asked, keeps_to_windows }

// At most 15 digits, which JSON readers and spreadsheets read exactly.
pub type Seed = Int where 0 <= it <= 999_999_999_999_999

pub data Trace { seed: Seed, negotiations: List<Negotiation>, final_roles: Roles }

pub fn Trace.event_count(self) -> Int { @negotiations.sum(done => done.events.size) }

// How far a peer has got through its script.
type Progress { side: Side, asks_made: Size = 0, answers_given: Size = 0 }

// An ask that fell due while the link was busy is made as soon as it's free.
fn Progress.intent(self, script: Script, seed: Seed, earlier: Size, free_us: Int) -> Intent {
  proved require earlier <= max_negotiations and free_us <= latest_start_us

  peer = script.peer(@side)
  due_us = peer.asks_at_us.get(@asks_made)
    .map(listed_us => listed_us + draws.lateness_us(seed, @asks_made, @side, peer.ask_jitter_us))
  entrant = Entrant {
    asks_at_us: due_us.map(at_us => AskTime(max(at_us, free_us))),
    due_us: if peer.ask_jitter_us > 0 { due_us } else { none },
    rng: draws.backoffs(seed, earlier, @side),
  }

  Intent { entrant, answer: peer.answer_after(@answers_given) }
}

fn Progress.move_past(edit self, done: Negotiation) {
  proved require @asks_made <= max_negotiations and @answers_given <= max_negotiations
  claim @answers_given <= old @answers_given + 1
  claim @asks_made == old @asks_made + if has_asked(done.events, @side) { 1 } else { 0 }

  if done.has(@side, :asked) { @asks_made += 1 }
  if done.has(@side, :heard_request) { @answers_given += 1 }
}

spec fn last_agreed(script: Script, earlier: [Negotiation]) -> Roles {
  if earlier.last() is some(done) { return done.roles_after }
  if script.first_host is :a {
    Roles { a: :host, b: :device }
  } else {
    Roles { a: :device, b: :host }
  }
}

// Traces aren't stored, but played again when they're wanted. So a change to what this returns for
// a script that's already valid would make old runs disagree with their traces.
pub fn play(script: Script, seed: Seed) -> Trace uses nothing {
  claim result.seed == seed
  claim every done in result.negotiations { keeps_to_windows(done.events, script.backoff) }

  // A collision leads to a back-off while there are retries left, and the peer waits just that
  // long.
  claim every done in result.negotiations { meets_each_request(done.events, script) }
  claim every done in result.negotiations { keeps_to_delays(done.events) }

  // No back-off is shorter than its peer's minimum, and no retry comes sooner than that.
  claim every done in result.negotiations { keeps_to_minimums(done.events, script) }
  claim every done in result.negotiations { never_retries_too_soon(done.events, script) }

  // Each negotiation starts from the roles that were last agreed, and a timeout restores them.
  claim every i, done in result.negotiations {
    done.roles_before == last_agreed(script, result.negotiations[..i])
      and changes_only_by_swap(done)
  }

  claim result.final_roles == last_agreed(script, result.negotiations)
  claim every done in result.negotiations {
    ends_as_shown(done) and keeps_to_timeouts(done, script)
  }

  // Its events show those roles from the first, and they only change by an accept and a confirm.
  claim every done in result.negotiations {
    starts_as_shown(done) and keeps_to_roles(done.events, done.roles_before)
  }

  claim every done in result.negotiations {
    keeps_to_handshake(done.events, script) and swaps_only_by_consent(done) and stays_switched(done)
  }

  // Messages keep to their delay and jitter, and to their order. Losing one always leads to a
  // timeout.
  claim every done in result.negotiations { keeps_to_link(done.events, script) }
  claim every done in result.negotiations { times_out_after_loss(done) }

  // However a negotiation ends, it leaves one host and one device.
  claim every done in result.negotiations { are_opposite(done.roles_after) }
  claim are_opposite(result.final_roles)

  // It always finishes, nothing overflows, and each ask in the script is made in one negotiation.
  claim terminates
  claim never panics
  claim result.negotiations.count(done => has_asked(done.events, :a)) == script.a.asks_at_us.size
  claim result.negotiations.count(done => has_asked(done.events, :b)) == script.b.asks_at_us.size

  var negotiations = List<Negotiation>(), agreed = roles.with_host(script.first_host), free_us = 0
  var a = Progress { side: :a }, b = Progress { side: :b }
  loop {
    decreases script.a.asks_at_us.size - a.asks_made + script.b.asks_at_us.size - b.asks_made

    // Neither peer gets past the end of its asks.
    invariant a.side == :a and a.asks_made <= script.a.asks_at_us.size
    invariant b.side == :b and b.asks_made <= script.b.asks_at_us.size
    invariant a.asks_made == negotiations.count(done => has_asked(done.events, :a))
    invariant b.asks_made == negotiations.count(done => has_asked(done.events, :b))
    invariant free_us <= latest_due_us + (a.asks_made + b.asks_made) * max_negotiation_us
    invariant negotiations.size <= a.asks_made + b.asks_made

    of_a = a.intent(script, seed, negotiations.size, free_us)
    of_b = b.intent(script, seed, negotiations.size, free_us)
    noise = Noise { seed, negotiation: negotiations.size }
    done = negotiation.negotiate(script, noise, of_a, of_b, agreed) else break
    proof protocol.retries_wait_their_minimums(done.events, script)
    a.move_past(done)
    b.move_past(done)
    agreed = done.roles_after
    free_us = done.ended_us
    negotiations.push(done)
  }

  Trace { seed, negotiations, final_roles: agreed }
}
