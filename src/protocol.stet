// What may happen next in a negotiation, judged only by the events that its trace shows. Only
// claims use these, and they share no code with the simulator, so that one slip can't change both.
import ./roles { Role, Roles }
import ./script { Script, Side }
import ./timeline { Event, backoffs_in }

// The rules that a negotiation's events keep at every point, if it began in the `agreed` roles.
// Each part of the simulator has to keep them all, so list a new one here, and claim it of
// `traces.play`. `keeps_to_windows` isn't here because every Timeline keeps that.
pub spec fn keeps_to_protocol(events: [Event], script: Script, agreed: Roles) -> Bool {
  keeps_to_link(events, script)
    and keeps_to_delays(events)
    and keeps_to_minimums(events, script)
    and meets_each_request(events, script)
    and keeps_to_roles(events, agreed)
    and keeps_to_handshake(events, script)
}

// ## The link

pub spec fn is_sending(event: Event) -> Bool {
  event.action.value is :asked | :accepted | :rejected | :confirmed
}

// When the message that this event sends is due, if it isn't lost.
pub spec fn arrival_us(event: Event, script: Script) -> Int {
  delay_us = if event.peer is :a { script.a.link_delay_us } else { script.b.link_delay_us }
  event.arrives_us else (event.at_us + delay_us)
}

// A message is only lost if its kind may be, and always is if its kind must be. Any other takes
// from its link delay to that plus its jitter, and shows when it arrives if the link has jitter or
// loss.
pub spec fn shows_right_fate(event: Event, script: Script) -> Bool {
  opaque
  sender = if event.peer is :a { script.a } else { script.b }
  loss = sender.loss_per_million
  chance = match event.action.value {
    :asked => loss.request
    :accepted => loss.accept
    :rejected => loss.reject
    :confirmed => loss.confirm
    else => return not event.lost and event.arrives_us is none
  }

  if event.lost { return chance > 0 and event.arrives_us is none }
  is_noisy = sender.link_jitter_us + loss.request + loss.accept + loss.reject + loss.confirm > 0
  takes_us = arrival_us(event, script) - event.at_us
  chance < 1_000_000
    and (event.arrives_us is not none) == is_noisy
    and sender.link_delay_us <= takes_us <= sender.link_delay_us + sender.link_jitter_us
}

// Each message that the peer has sent is lost, or is due by this time.
pub spec fn all_arrive_by(events: [Event], from: Side, by_us: Int, script: Script) -> Bool {
  every event in events {
    if event.peer == from and is_sending(event) and not event.lost {
      arrival_us(event, script) <= by_us
    }
  }
}

pub spec fn never_overtakes(earlier: [Event], event: Event, script: Script) -> Bool {
  if is_sending(event) and not event.lost {
    all_arrive_by(earlier, event.peer, arrival_us(event, script), script)
  }
}

pub spec fn keeps_to_link(events: [Event], script: Script) -> Bool {
  last = events.last() else return true
  earlier = events[..events.size - 1]
  keeps_to_link(earlier, script)
    and shows_right_fate(last, script)
    and never_overtakes(earlier, last, script)
}

pub spec fn losses_in(events: [Event]) -> Int { events.count(event => event.lost) }

// ## Back-offs

pub spec fn last_by(events: [Event], side: Side) -> Event? {
  claim if result is some(found) { found.peer == side and events.has(found) }

  last = try events.last()
  if last.peer == side { last } else { last_by(events[..events.size - 1], side) }
}

// When the peer has to ask again, if it's backing off.
pub spec fn retry_due_us(events: [Event], side: Side) -> Int? {
  last = try last_by(events, side)
  if last.action.value is :backed_off(wait) { last.at_us + wait.delay_us } else { none }
}

pub spec fn no_retry_is_overdue(events: [Event], at_us: Int) -> Bool {
  (if retry_due_us(events, :a) is some(due_us) { at_us <= due_us })
    and (if retry_due_us(events, :b) is some(due_us) { at_us <= due_us })
}

// A peer only asks again at the very end of its delay, and nothing later happens until it has.
pub spec fn honors_delays(earlier: [Event], event: Event) -> Bool {
  is_retry = event.action.value is :asked and last_by(earlier, event.peer) is not none
  no_retry_is_overdue(earlier, event.at_us)
    and (not is_retry or retry_due_us(earlier, event.peer) == some(event.at_us))
}

pub spec fn keeps_to_delays(events: [Event]) -> Bool {
  last = events.last() else return true
  earlier = events[..events.size - 1]
  keeps_to_delays(earlier) and honors_delays(earlier, last)
}

pub spec fn minimum_of(side: Side, script: Script) -> Int {
  if side is :a { script.a.min_backoff_us } else { script.b.min_backoff_us }
}

// No back-off is shorter than its own peer's minimum.
pub spec fn keeps_to_minimums(events: [Event], script: Script) -> Bool {
  every event in events {
    if event.action.value is :backed_off(wait) { wait.delay_us >= minimum_of(event.peer, script) }
  }
}

// Whatever delay is shown, a peer never asks again before it has had time to turn around.
pub spec fn never_retries_too_soon(events: [Event], script: Script) -> Bool {
  last = events.last() else return true
  earlier = events[..events.size - 1]
  never_retries_too_soon(earlier, script)
    and if last.action.value is :asked and last_by(earlier, last.peer) is some(before) {
      last.at_us - before.at_us >= minimum_of(last.peer, script)
    }
}

pub proof fn retries_wait_their_minimums(events: [Event], script: Script) {
  require keeps_to_delays(events) and keeps_to_minimums(events, script)
  claim never_retries_too_soon(events, script)

  if events.size > 0 {
    retries_wait_their_minimums(events[..events.size - 1], script)
  }
}

// ## Collisions

pub spec fn is_unanswered(events: [Event], side: Side) -> Bool {
  last_by(events, side) is some(last) and last.action.value is :asked
}

pub spec fn is_arrival(event: Event) -> Bool {
  event.action.value is :backed_off(_) | :gave_up | :heard_request
}

// When the requests that are on their way to a peer will arrive, oldest first.
pub spec fn arrivals_due_us(events: [Event], to: Side, script: Script) -> [Int] {
  last = events.last() else return []
  due = arrivals_due_us(events[..events.size - 1], to, script)
  if last.peer != to and last.action.value is :asked and not last.lost {
    due + [arrival_us(last, script)]
  } else if last.peer == to and is_arrival(last) and due.size > 0 {
    due[1..]
  } else {
    due
  }
}

pub spec fn no_arrival_is_overdue(events: [Event], at_us: Int, script: Script) -> Bool {
  (if arrivals_due_us(events, :a, script).first() is some(due_us) { at_us <= due_us })
    and (if arrivals_due_us(events, :b, script).first() is some(due_us) { at_us <= due_us })
}

// A request that isn't lost arrives when it's due, and in its turn. If the peer's own is
// unanswered, it backs off, or gives up if it has used its retries. Otherwise it hears the request.
pub spec fn honors_requests(earlier: [Event], event: Event, script: Script) -> Bool {
  is_collision = is_unanswered(earlier, event.peer)
  has_retries = backoffs_in(earlier, event.peer) < script.backoff.max_retries
  is_right_response = match event.action.value {
    :backed_off(_) => is_collision and has_retries
    :gave_up => is_collision and not has_retries
    :heard_request => not is_collision
    else => true
  }

  no_arrival_is_overdue(earlier, event.at_us, script)
    and is_right_response
    and (not is_arrival(event)
      or arrivals_due_us(earlier, event.peer, script).first() == some(event.at_us))
}

pub spec fn meets_each_request(events: [Event], script: Script) -> Bool {
  last = events.last() else return true
  earlier = events[..events.size - 1]
  meets_each_request(earlier, script) and honors_requests(earlier, last, script)
}

// No retry and no request is pending.
pub spec fn is_quiet(events: [Event], script: Script) -> Bool {
  retry_due_us(events, :a) is none
    and retry_due_us(events, :b) is none
    and arrivals_due_us(events, :a, script).size == 0
    and arrivals_due_us(events, :b, script).size == 0
}

// ## Roles

spec fn flipped(role: Role) -> Role {
  if role is :host { :device } else { :host }
}

// A peer changes its own role as it accepts or confirms, and a timeout restores both. Every other
// event shows the roles as they were, which at first are the ones that were last agreed.
pub spec fn shows_right_roles(earlier: [Event], event: Event, agreed: Roles) -> Bool {
  held = if earlier.last() is some(last) { last.roles } else { agreed }
  event.roles == match event.action.value {
    :accepted | :confirmed if event.peer is :a => Roles { a: flipped(held.a), b: held.b }
    :accepted | :confirmed => Roles { a: held.a, b: flipped(held.b) }
    :timed_out => agreed
    else => held
  }
}

pub spec fn keeps_to_roles(events: [Event], agreed: Roles) -> Bool {
  last = events.last() else return true
  earlier = events[..events.size - 1]
  keeps_to_roles(earlier, agreed) and shows_right_roles(earlier, last, agreed)
}

// ## The handshake

// Once a request is heard, each step is followed on time by the next, unless a timeout comes first.
// Only a timeout can follow a message that's lost.
pub spec fn follows(last: Event, event: Event, script: Script) -> Bool {
  action = event.action.value
  sender = if last.peer is :a { script.a } else { script.b }
  gap_us = event.at_us - last.at_us
  is_delivered =
    not last.lost and event.peer != last.peer and event.at_us == arrival_us(last, script)
  is_cut_off = action is :timed_out and (last.lost or event.at_us <= arrival_us(last, script))
  match last.action.value {
    :asked | :backed_off(_) | :gave_up => action is :asked | :timed_out or is_arrival(event)
    :heard_request => match action {
      :ignored => event.peer == last.peer and gap_us == 0
      :accepted | :rejected => event.peer == last.peer and gap_us == sender.answer_delay_us
      :timed_out => gap_us <= sender.answer_delay_us
      else => false
    }
    :ignored => action is :timed_out
    :rejected => (action is :heard_rejection and is_delivered) or is_cut_off
    :accepted => (action is :confirmed and is_delivered) or is_cut_off
    :confirmed => (action is :agreed and is_delivered) or is_cut_off
    :heard_rejection | :agreed | :timed_out => false
  }
}

// It begins with a request, and each event may follow the one before, and is no earlier.
pub spec fn keeps_to_handshake(events: [Event], script: Script) -> Bool {
  last = events.last() else return true
  earlier = events[..events.size - 1]
  before = earlier.last() else return last.action.value is :asked
  keeps_to_handshake(earlier, script)
    and before.at_us <= last.at_us
    and follows(before, last, script)
}

pub spec fn is_contending(events: [Event]) -> Bool {
  if events.last() is some(last) { last.action.value is :asked | :backed_off(_) | :gave_up }
}
