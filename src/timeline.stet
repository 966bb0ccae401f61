// The events of one negotiation.
import format { Flat }
import json { Json }
import random { Rng }
import ./draws { Message, Noise }
import ./protocol { arrival_us, shows_right_fate }
import ./roles { Roles }
import ./script { Backoff, Script, Side, latest_end_us }
import ./waits { Wait, is_in_window }

pub type Action =
  | asked
  | backed_off(Wait)  // The other's request arrived while its own was unanswered.
  | gave_up           // The same, but it has no retries left.
  | heard_request
  | ignored
  | rejected
  | heard_rejection
  | accepted
  | confirmed
  | agreed
  | timed_out

pub Action is Json { tag = :member("action") }

pub data Event {
  at_us: Int,
  peer: Side,
  action: Flat<Action>,
  roles: Roles,         // As the action left them.
  due_us: Int? = none,  // Only on the first request of a peer that has ask jitter.

  // A message that's sent on a noisy link has one of these. A timeout may drop it before it
  // arrives.
  arrives_us: Int? = none,
  lost: Bool = false,
}

pub Event is Json { omits_defaults = true }

pub spec fn is_closing(action: Action) -> Bool { action is :agreed | :heard_rejection | :timed_out }

pub spec fn is_open(events: [Event]) -> Bool {
  every event in events { not is_closing(event.action.value) }
}

pub spec fn has_asked(events: [Event], side: Side) -> Bool {
  any event in events { event.peer == side and event.action.value is :asked }
}

pub spec fn backoffs_in(events: [Event], side: Side) -> Int {
  events.count(event => event.peer == side and event.action.value is :backed_off(_))
}

// A peer's n-th back-off is numbered n, and lies within the n-th window.
pub spec fn keeps_to_windows(events: [Event], backoff: Backoff) -> Bool {
  every i in 0..events.size {
    if events[i].action.value is :backed_off(wait) {
      wait.collision == backoffs_in(events[..i], events[i].peer) + 1 and is_in_window(wait, backoff)
    }
  }
}

pub type Timeline {
  pub readonly backoff: Backoff,
  pub readonly events: List<Event> = [],
  backoffs_by_a: Size = 0,
  backoffs_by_b: Size = 0,
}
  claim keeps_to_windows(@events, @backoff)
  claim @backoffs_by_a == backoffs_in(@events, :a) and @backoffs_by_b == backoffs_in(@events, :b)

pub fn Timeline.new(backoff: Backoff) -> Timeline {
  // This is room for a swap after a few collisions. Growing to it took a quarter of the time.
  var events = List<Event>()
  events.reserve(16)
  Timeline { backoff, events }
}

pub fn Timeline.backoffs_by(self, side: Side) -> Size {
  if side is :a { @backoffs_by_a } else { @backoffs_by_b }
}

pub fn Timeline.add(edit self, at_us: Int, peer: Side, action: Action, roles: Roles) {
  proved require action is not :backed_off(_)

  @events.push(Event { at_us, peer, action: Flat(action), roles })
}

table sending(message: Message) -> Action {
  :request(_) => :asked
  :accept     => :accepted
  :reject     => :rejected
  :confirm    => :confirmed
}

// Draws and records what becomes of a message. Returns when it will arrive, or none if it's lost.
// If it would overtake the peer's last one, which arrives at `behind_us`, it arrives then too.
pub fn Timeline.send(
  edit self,
  script: Script,
  noise: Noise,
  at_us: Int,
  peer: Side,
  message: Message,
  roles: Roles,
  behind_us: Int,
  due_us: Int? = none,
) -> Int? {
  proved require at_us <= latest_end_us
  proved require behind_us
    <= at_us + script.peer(peer).link_delay_us + script.peer(peer).link_jitter_us
  claim @backoff == old @backoff
    and @backoffs_by_a == old @backoffs_by_a
    and @backoffs_by_b == old @backoffs_by_b
  claim @events.last() is some(sent)
    and @events == old @events + [sent]
    and sent.at_us == at_us
    and sent.peer == peer
    and sent.roles == roles
    and sent.action.value == sending(message)
    and shows_right_fate(sent, script)
    and sent.lost == (result is none)
    and if result is some(arrives_us) { arrives_us == arrival_us(sent, script) }
  claim if result is some(arrives_us) {
    behind_us <= arrives_us
      and at_us
        < arrives_us
        <= at_us + script.peer(peer).link_delay_us + script.peer(peer).link_jitter_us
  }

  arrives_us =
    noise.transit_us(script, peer, message).map(takes_us => max(at_us + takes_us, behind_us))
  @events.push(Event {
    at_us,
    peer,
    action: Flat(sending(message)),
    roles,
    due_us,
    arrives_us: if script.peer(peer).has_noisy_link() { arrives_us } else { none },
    lost: arrives_us is none,
  })

  arrives_us
}

// Draws and records the peer's next back-off, and returns its delay.
pub fn Timeline.back_off(
  edit self,
  script: Script,
  at_us: Int,
  peer: Side,
  roles: Roles,
  edit rng: Rng,
) -> Int {
  proved require script.peer(peer).min_backoff_us < @backoff.first_window_us

  wait = waits.draw(@backoff, script.peer(peer).min_backoff_us, @backoffs_by(peer) + 1, edit rng)
  @events.push(Event { at_us, peer, action: Flat(:backed_off(wait)), roles })
  if peer is :a { @backoffs_by_a += 1 } else { @backoffs_by_b += 1 }
  wait.delay_us
}
