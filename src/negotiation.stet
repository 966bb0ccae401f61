// One negotiation, from its first request until it's agreed, rejected or timed out.
import json { Json }
import ./contention { AskTime, Entrant, Heard, enters_by_script }
import ./draws { Message, Noise }
import ./protocol { all_arrive_by, arrival_us, is_quiet, keeps_to_protocol, losses_in }
import ./roles { Roles, are_opposite }
import ./script { Answer, Script, Side, latest_end_us }
import ./timeline { Action, Event, Timeline, has_asked, is_open, keeps_to_windows }

pub type Ending = swapped | rejected | timed_out

pub data Negotiation is Json {
  ending: Ending,
  started_us: Int,
  ended_us: Int,
  roles_before: Roles,
  roles_after: Roles,
  events: List<Event>,
}

pub fn Negotiation.duration_us(self) -> Int { @ended_us - @started_us }

pub fn Negotiation.has(self, side: Side, action: Action) -> Bool {
  @events.any(event => event.peer == side and event.action.value == action)
}

// Both peers see a collision, unless a request is lost or a timeout comes between them. It counts
// once either way.
pub fn Negotiation.collisions(self) -> Int {
  max(collisions_seen(@events, :a), collisions_seen(@events, :b))
}

fn collisions_seen(events: [Event], side: Side) -> Int {
  events.count(event => event.peer == side and event.action.value is :backed_off(_) | :gave_up)
}

pub fn Negotiation.lost_messages(self) -> Int { @events.count(event => event.lost) }

// It timed out with a swap half done. Only the timeout undoes a switch, so the event before shows
// it.
pub fn Negotiation.is_rollback(self) -> Bool {
  @ending is :timed_out and @events is [.., before, _] and before.roles != @roles_before
}

// The first event is a request, which shows the same time and roles.
pub spec fn starts_as_shown(done: Negotiation) -> Bool {
  first = done.events.first() else return false
  first.action.value is :asked
    and first.at_us == done.started_us
    and first.roles == done.roles_before
}

// The last event, and no other, closes the negotiation. It shows the same ending, time and roles.
pub spec fn ends_as_shown(done: Negotiation) -> Bool {
  last = done.events.last() else return false
  closing: Action = match done.ending {
    :swapped => :agreed
    :rejected => :heard_rejection
    :timed_out => :timed_out
  }

  last.action.value == closing
    and last.at_us == done.ended_us
    and last.roles == done.roles_after
    and is_open(done.events[..done.events.size - 1])
}

// Only a swap changes the agreed roles. So a timeout puts them back.
pub spec fn changes_only_by_swap(done: Negotiation) -> Bool {
  before = done.roles_before
  done.roles_after
    == if done.ending is :swapped { Roles { a: before.b, b: before.a } } else { before }
}

// Neither peer is left with a role that it didn't consent to: one accepted, and then the other
// confirmed.
pub spec fn swaps_only_by_consent(done: Negotiation) -> Bool {
  if done.roles_after == done.roles_before { return true }
  [.., accept, confirm, agreement] = done.events else return false
  accept.action.value is :accepted
    and confirm.action.value is :confirmed
    and agreement.action.value is :agreed
    and accept.peer != confirm.peer
}

// Until the last event, the roles never come back to the old ones once a peer has switched.
pub spec fn stays_switched(done: Negotiation) -> Bool {
  done.events.size >= 2
    and last_shows_any_switch(done.events[..done.events.size - 1], done.roles_before)
}

spec fn last_shows_any_switch(events: [Event], agreed: Roles) -> Bool {
  last = events.last() else return false
  last.roles != agreed or every event in events { event.roles == agreed }
}

// Nobody is left hanging, and nothing times out early.
pub spec fn keeps_to_timeouts(done: Negotiation, script: Script) -> Bool {
  took_us = done.ended_us - done.started_us
  took_us <= max(script.a.timeout_us, script.b.timeout_us)
    and (done.ending is not :timed_out or took_us >= min(script.a.timeout_us, script.b.timeout_us))
}

// A lost message never leaves a swap half done, or a peer waiting for ever.
pub spec fn times_out_after_loss(done: Negotiation) -> Bool {
  if losses_in(done.events) > 0 {
    done.ending is :timed_out and done.roles_after == done.roles_before
  }
}

// What a peer would do in the next negotiation.
pub data Intent { entrant: Entrant, answer: Answer }

// Returns none if neither peer wants to ask.
pub fn negotiate(
  script: Script,
  noise: Noise,
  a: Intent,
  b: Intent,
  agreed: Roles,
) -> Negotiation? {
  proved require are_opposite(agreed)
  proved require enters_by_script(a.entrant, script.a) and enters_by_script(b.entrant, script.b)
  claim if result is some(done) {
    done.roles_before == agreed and changes_only_by_swap(done) and ends_as_shown(done)
  }

  claim if result is some(done) {
    keeps_to_windows(done.events, script.backoff) and keeps_to_timeouts(done, script)
  }

  claim if result is some(done) { keeps_to_protocol(done.events, script, agreed) }
  claim if result is some(done) { starts_as_shown(done) and swaps_only_by_consent(done) }
  claim if result is some(done) { stays_switched(done) and times_out_after_loss(done) }
  claim if result is some(done) {
    a.entrant.asks_at_us == some(done.started_us) or b.entrant.asks_at_us == some(done.started_us)
  }

  claim (result is none) == (a.entrant.asks_at_us is none and b.entrant.asks_at_us is none)
  claim if result is some(done) {
    (has_asked(done.events, :a) or has_asked(done.events, :b))
      and (a.entrant.asks_at_us is not none or not has_asked(done.events, :a))
      and (b.entrant.asks_at_us is not none or not has_asked(done.events, :b))
  }

  started_us = try earliest(a.entrant.asks_at_us, b.entrant.asks_at_us)
  timer = try first_timer(script, noise, a.entrant.asks_at_us, b.entrant.asks_at_us)
  var link = Link {
    roles: agreed,
    deadline_us: timer.ends_us,
    noise,
    timeline: Timeline(script.backoff),
  }

  heard = contention.contend(
    script,
    noise,
    a.entrant,
    b.entrant,
    agreed,
    timer.ends_us,
    edit link.timeline,
  )
  settled = if heard is some(request) {
    link.handshake(script, request, if request.by is :a { a.answer } else { b.answer })
  } else {
    none
  }

  (ending, ended_us) = settled else link.reset(timer.peer, agreed)
  Negotiation {
    ending,
    started_us,
    ended_us,
    roles_before: agreed,
    roles_after: link.roles,
    events: link.timeline.events,
  }
}

// ## Timers

data Timer { peer: Side, ends_us: Int }

fn earliest(x: Int?, y: Int?) -> Int? {
  first = x else return y
  min(first, y else first)
}

// A retry can't start the other's timer, since it takes a request from the other to cause one.
fn first_arrival_us(script: Script, noise: Noise, from: Side, asks_us: AskTime?) -> Int? {
  (try asks_us) + (try noise.transit_us(script, from, :request(0)))
}

// A peer's timer starts when it first asks or a request first reaches it, which may be never. In a
// tie, a's is first.
fn first_timer(script: Script, noise: Noise, a_asks_us: AskTime?, b_asks_us: AskTime?) -> Timer? {
  claim (result is none) == (a_asks_us is none and b_asks_us is none)
  claim if result is some(timer) and earliest(a_asks_us, b_asks_us) is some(started_us) {
    min(script.a.timeout_us, script.b.timeout_us)
      <= timer.ends_us - started_us
      <= max(script.a.timeout_us, script.b.timeout_us)
  }

  a_ends_us = earliest(a_asks_us, first_arrival_us(script, noise, :b, b_asks_us))
    .map(starts_us => starts_us + script.a.timeout_us)
  b_ends_us = earliest(b_asks_us, first_arrival_us(script, noise, :a, a_asks_us))
    .map(starts_us => starts_us + script.b.timeout_us)
  ends_us = try earliest(a_ends_us, b_ends_us)
  Timer { peer: if a_ends_us == some(ends_us) { :a } else { :b }, ends_us }
}

// ## The handshake

type Link { roles: Roles, deadline_us: Int, noise: Noise, timeline: Timeline }

// The events end with a swap or a rejection, at this time and in the roles that go with it.
spec fn is_settled(
  events: [Event],
  ending: Ending,
  ended_us: Int,
  before: Roles,
  after: Roles,
) -> Bool {
  [.., accept, confirm, last] = events else return false
  earlier = events[..events.size - 1]
  last.at_us == ended_us
    and last.roles == after
    and is_open(earlier)
    and last_shows_any_switch(earlier, before)
    and if ending is :swapped {
      after == Roles { a: before.b, b: before.a }
        and accept.action.value is :accepted
        and confirm.action.value is :confirmed
        and last.action.value is :agreed
        and accept.peer != confirm.peer
    } else {
      after == before and last.action.value is :heard_rejection
    }
}

// Nothing follows the last event before the deadline.
spec fn is_stuck(last: Event, deadline_us: Int, script: Script) -> Bool {
  last.at_us < deadline_us and match last.action.value {
    :heard_request => deadline_us <= last.at_us + script.peer(last.peer).answer_delay_us
    :ignored => true
    :accepted | :rejected | :confirmed => last.lost or deadline_us <= arrival_us(last, script)
    else => false
  }
}

// Plays out the answer to a request. Returns none if that isn't settled before the deadline.
fn Link.handshake(edit self, script: Script, heard: Heard, answer: Answer) -> (Ending, Int)? {
  proved require heard.at_us < @deadline_us <= latest_end_us and are_opposite(@roles)
  proved require keeps_to_protocol(@timeline.events, script, @roles)
  proved require is_quiet(@timeline.events, script) and is_open(@timeline.events)
  proved require @timeline.events.last() is some(last)
    and last.action.value is :heard_request
    and last.peer == heard.by
    and last.at_us == heard.at_us
  proved require every event in @timeline.events { event.roles == @roles }
  proved require losses_in(@timeline.events) == 0
    and all_arrive_by(@timeline.events, :a, heard.at_us, script)
    and all_arrive_by(@timeline.events, :b, heard.at_us, script)

  // It keeps each of those rules, so the proof of `negotiate` needn't follow every path through it.
  claim @deadline_us == old @deadline_us and @timeline.backoff == old @timeline.backoff
  claim keeps_to_protocol(@timeline.events, script, old @roles)
  claim is_quiet(@timeline.events, script)
  claim @timeline.events.first() == (old @timeline.events).first()
  claim has_asked(@timeline.events, :a) == has_asked(old @timeline.events, :a)
  claim has_asked(@timeline.events, :b) == has_asked(old @timeline.events, :b)
  claim if result is none {
    @timeline.events.last() is some(last)
      and is_stuck(last, @deadline_us, script)
      and is_open(@timeline.events)
      and last_shows_any_switch(@timeline.events, old @roles)
  }

  claim if result is some((ending, ended_us)) {
    ending is not :timed_out
      and ended_us < @deadline_us
      and losses_in(@timeline.events) == 0
      and is_settled(@timeline.events, ending, ended_us, old @roles, @roles)
  }

  (answerer, asker) = (heard.by, heard.by.other())
  answered_us = heard.at_us + script.peer(answerer).answer_delay_us
  match answer {
    :ignore => {
      @act(heard.at_us, answerer, :ignored)
      none
    }
    :reject => {
      arrives_us = try @send(script, answered_us, answerer, :reject)
      if @act(arrives_us, asker, :heard_rejection) { (:rejected, arrives_us) } else { none }
    }
    :accept => {
      confirmed_us = try @send(script, answered_us, answerer, :accept)
      arrives_us = try @send(script, confirmed_us, asker, :confirm)
      if @act(arrives_us, answerer, :agreed) { (:swapped, arrives_us) } else { none }
    }
  }
}

// Returns when the message will arrive, or none if it's lost or the deadline comes first. Nothing
// else is on the link once a request has been heard, so there's nothing for it to overtake.
fn Link.send(edit self, script: Script, at_us: Int, peer: Side, message: Message) -> Int? {
  proved require @deadline_us <= latest_end_us

  if at_us >= @deadline_us { return none }
  if message is :accept | :confirm { @roles.switch(peer) }
  @timeline.send(script, @noise, at_us, peer, message, @roles, behind_us: at_us)
}

// Returns false, and does nothing, if the deadline comes first.
fn Link.act(edit self, at_us: Int, peer: Side, action: Action) -> ignorable Bool {
  proved require action is not :backed_off(_)

  if at_us >= @deadline_us { return false }
  @timeline.add(at_us, peer, action, @roles)
  true
}

// Either peer, or both, may already have switched.
fn Link.reset(edit self, by: Side, agreed: Roles) -> (Ending, Int) {
  @roles = agreed
  @timeline.add(@deadline_us, by, :timed_out, @roles)
  (:timed_out, @deadline_us)
}
