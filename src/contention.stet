// The first half of a negotiation: the peers ask, collide and back off until one request is heard.
import random { Rng }
import ./draws { Noise }
import ./protocol {
  all_arrive_by, arrivals_due_us, is_contending, is_quiet, is_unanswered, keeps_to_protocol,
  last_by, losses_in, no_arrival_is_overdue, no_retry_is_overdue, retry_due_us,
}
import ./roles { Roles }
import ./script { PeerScript, Script, Side, latest_end_us, latest_start_us }
import ./timeline { Event, Timeline, has_asked, is_open }

pub type AskTime = Int where 0 <= it <= latest_start_us

// What a peer brings to a negotiation.
pub data Entrant {
  asks_at_us: AskTime?,  // When it first wants to ask.
  due_us: Int? = none,   // When that ask fell due, if it has ask jitter.
  rng: Rng,              // Its source of back-off delays.
}

pub data Heard { by: Side, at_us: Int }

type Request = to_send(at_us: Int) | unanswered | nothing

type Peer {
  side: Side,
  rng: Rng,
  request: Request,

  // When the other's requests will arrive. On a slow link its retry can follow the last one out.
  arrivals: Deque<Int> = Deque(),
}

fn Peer.new(side: Side, entrant: Entrant) -> Peer {
  request: Request = if entrant.asks_at_us is some(at_us) { :to_send(at_us) } else { :nothing }
  Peer { side, rng: entrant.rng, request }
}

type Move = receive | send
data Turn { at_us: Int, move: Move }

// A request that arrives just as the peer was about to ask is heard first.
fn Peer.next_turn(self) -> Turn? {
  arrival = @arrivals.first()
  if @request is :to_send(at_us) and not (arrival is some(first) and first <= at_us) {
    return Turn { at_us, move: :send }
  }

  Turn { at_us: try arrival, move: :receive }
}

// Within one microsecond, both peers receive before either sends, and a goes before b.
fn first_of(a: Turn?, b: Turn?) -> (Side, Turn)? {
  of_a = a else return (:b, try b)
  of_b = b else return (:a, of_a)
  is_b_first = (of_b.at_us, Int(of_b.move)) < (of_a.at_us, Int(of_a.move))
  if is_b_first { (:b, of_b) } else { (:a, of_a) }
}

spec fn asks_as_wanted(events: [Event], side: Side, entrant: Entrant) -> Bool {
  entrant.asks_at_us is not none or not has_asked(events, side)
}

// A peer whose script has no asks never asks. That's what keeps a back-off within its window, since
// such a script may have minimums that are longer than any window (`minimum_fits` in script.stet).
pub spec fn enters_by_script(entrant: Entrant, peer: PeerScript) -> Bool {
  entrant.asks_at_us is none or peer.asks_at_us.size > 0
}

spec fn asks_before(entrant: Entrant, deadline_us: Int) -> Bool {
  entrant.asks_at_us is some(at_us) and at_us < deadline_us
}

spec fn is_first_ask(event: Event, a: Entrant, b: Entrant) -> Bool {
  event.action.value is :asked
    and (a.asks_at_us == some(event.at_us) or b.asks_at_us == some(event.at_us))
    and not asks_before(a, event.at_us)
    and not asks_before(b, event.at_us)
}

// At most how many more turns this peer has, counting the other's turns to receive its requests.
spec fn turns_left(peer: Peer, timeline: Timeline) -> Int {
  retries_left = max(timeline.backoff.max_retries - timeline.backoffs_by(peer.side), 0)
  2 * (retries_left + if peer.request is :to_send(_) { 1 } else { 0 }) + peer.arrivals.size
}

// What the peer is about to do is what the events so far say that it should.
spec fn is_as_shown(peer: Peer, events: [Event], script: Script) -> Bool {
  peer.arrivals.items() == arrivals_due_us(events, peer.side, script)
    and (peer.request is :unanswered) == is_unanswered(events, peer.side)
    and match peer.request {
      :to_send(at_us) =>
        last_by(events, peer.side) is none or retry_due_us(events, peer.side) == some(at_us)
      :unanswered | :nothing => retry_due_us(events, peer.side) is none
    }
}

spec fn unanswered_count(peer: Peer) -> Int {
  if peer.request is :unanswered { 1 } else { 0 }
}

// None of the peer's turns is in the past, and its requests arrive in the order they were sent.
spec fn is_up_to_date(peer: Peer, now_us: Int, sender: PeerScript) -> Bool {
  slowest_us = sender.link_delay_us + sender.link_jitter_us
  arrivals = peer.arrivals.items()
  (if peer.request is :to_send(at_us) { now_us <= at_us })
    and (every at_us in arrivals { now_us <= at_us <= now_us + slowest_us })
    and every i in 0..arrivals.size {
      every j in i..arrivals.size { arrivals[i] <= arrivals[j] }
    }
}

// When the last of the requests that have been sent to this peer arrives, or now if they all have.
spec fn clear_at_us(peer: Peer, now_us: Int) -> Int { peer.arrivals.items().last() else now_us }

// Returns none if no request is heard before the deadline.
pub fn contend(
  script: Script,
  noise: Noise,
  entrant_a: Entrant,
  entrant_b: Entrant,
  roles: Roles,
  deadline_us: Int,
  edit timeline: Timeline,
) -> Heard? {
  proved require deadline_us <= latest_end_us
  proved require timeline.events.is_empty() and timeline.backoff == script.backoff
  proved require enters_by_script(entrant_a, script.a) and enters_by_script(entrant_b, script.b)
  claim timeline.backoff == old timeline.backoff and is_open(timeline.events)
  claim asks_as_wanted(timeline.events, :a, entrant_a)
    and asks_as_wanted(timeline.events, :b, entrant_b)
  claim if asks_before(entrant_a, deadline_us) or asks_before(entrant_b, deadline_us) {
    has_asked(timeline.events, :a) or has_asked(timeline.events, :b)
  }

  claim keeps_to_protocol(timeline.events, script, roles)
  claim if result is not none {
    is_quiet(timeline.events, script)
  } else {
    no_retry_is_overdue(timeline.events, deadline_us)
      and no_arrival_is_overdue(timeline.events, deadline_us, script)
  }

  claim every event in timeline.events { event.roles == roles and event.at_us < deadline_us }
  claim if result is some(heard) {
    losses_in(timeline.events) == 0
      and all_arrive_by(timeline.events, :a, heard.at_us, script)
      and all_arrive_by(timeline.events, :b, heard.at_us, script)
  }

  claim if timeline.events.first() is some(first) { is_first_ask(first, entrant_a, entrant_b) }
  claim if result is some(heard) {
    timeline.events.last() is some(last)
      and last.action.value is :heard_request
      and last.peer == heard.by
      and last.at_us == heard.at_us
  } else {
    is_contending(timeline.events)
  }

  var a = Peer(:a, entrant_a), b = Peer(:b, entrant_b)
  loop {
    decreases turns_left(a, timeline) + turns_left(b, timeline)
    invariant if entrant_a.asks_at_us is none { a.request is :nothing and b.arrivals.size == 0 }
    invariant if entrant_b.asks_at_us is none { b.request is :nothing and a.arrivals.size == 0 }
    invariant has_asked(timeline.events, :a)
      or has_asked(timeline.events, :b)
      or (identical(a, Peer(:a, entrant_a)) and identical(b, Peer(:b, entrant_b)))
    invariant a.side == :a and b.side == :b and timeline.backoff == script.backoff
    invariant is_as_shown(a, timeline.events, script)
    invariant is_as_shown(b, timeline.events, script)
    invariant keeps_to_protocol(timeline.events, script, roles)
    invariant every event in timeline.events { event.roles == roles and event.at_us < deadline_us }
    invariant if timeline.events.last() is some(last) {
      is_up_to_date(a, last.at_us, script.b) and is_up_to_date(b, last.at_us, script.a)
    }

    invariant if timeline.events.last() is some(last) {
      all_arrive_by(timeline.events, :a, clear_at_us(b, last.at_us), script)
        and all_arrive_by(timeline.events, :b, clear_at_us(a, last.at_us), script)
    }

    invariant is_contending(timeline.events)
    invariant if timeline.events.first() is some(first) {
      is_first_ask(first, entrant_a, entrant_b)
    } else {
      identical(a, Peer(:a, entrant_a)) and identical(b, Peer(:b, entrant_b))
    }

    // Each request that's unanswered is matched by one that's on the link or was lost. So when one
    // is heard, it was the only one, none was lost, and its sender isn't backing off.
    invariant a.arrivals.size + b.arrivals.size + losses_in(timeline.events)
      == unanswered_count(a) + unanswered_count(b)

    (side, turn) = try first_of(a.next_turn(), b.next_turn())
    at_us = turn.at_us
    if at_us >= deadline_us { return none }

    edit peer = if side is :a { a } else { b }
    if turn.move is :send {
      peer.request = :unanswered
      retry = timeline.backoffs_by(side)
      entrant = if side is :a { entrant_a } else { entrant_b }
      due_us = if retry == 0 { entrant.due_us } else { none }
      edit receiver = if side is :a { b } else { a }
      behind_us = receiver.arrivals.last() else at_us
      sent = timeline.send(script, noise, at_us, side, :request(retry), roles, behind_us, due_us)
      if sent is some(arrives_us) { receiver.arrivals.push_back(arrives_us) }
    } else if peer.request is :unanswered {
      peer.arrivals.pop_front()
      peer.collide(script, at_us, roles, edit timeline)
    } else {
      timeline.add(at_us, side, :heard_request, roles)
      return Heard { by: side, at_us }
    }
  }
}

fn Peer.collide(edit self, script: Script, at_us: Int, roles: Roles, edit timeline: Timeline) {
  proved require at_us <= latest_end_us and timeline.backoff == script.backoff

  // It takes two askers to collide, so the script's minimums fit if there's a retry.
  proved require script.a.asks_at_us.size > 0 and script.b.asks_at_us.size > 0

  if timeline.backoffs_by(@side) < timeline.backoff.max_retries {
    @request = :to_send(at_us + timeline.back_off(script, at_us, @side, roles, edit @rng))
  } else {
    @request = :nothing
    timeline.add(at_us, @side, :gave_up, roles)
  }
}
