// A slow model of the protocol, which the simulator has to agree with. It goes one microsecond at a
// time, and puts every message on the wire. Unlike the simulator, it doesn't assume that the wire
// is empty once a request has been heard. It shares only the types, so keep it that way.
import format { Flat }
import random { Rng }
import ./dice { Dice }
import ./helpers { hour_us }
import ./roles { Role, Roles }
import ./script { Answer, Answers, AskTimes, Backoff, Draft, Loss, PeerScript, Script, Side }
import ./timeline { Action, Event }
import ./traces { Seed }
import ./waits { Wait }

type Message = request | accept | reject | confirm
data Sent { to: Int, arrives: Int, message: Message }

type State = idle | asking | retrying_at(Int) | replying_at(Int, Answer) | waiting

data Port {
  script: PeerScript,
  role: Role,
  agreed_role: Role,
  asks_due: List<Int>,
  asks: Int = 0,
  answers: Int = 0,
  state: State = :idle,
  timer_ends: Int? = none,
  collisions: Int = 0,
  dice: Dice,
}

data Model {
  backoff: Backoff,
  seed: Int,
  ports: List<Port>,
  now: Int = 0,
  finished: Int = 0,
  wire: List<Sent> = [],
  events: List<Event> = [],
}

fn Model.note(edit self, p: Int, action: Action) {
  held = Roles { a: @ports[0].role, b: @ports[1].role }
  @events.push(Event { at_us: @now, peer: Side.all[p], action: Flat(action), roles: held })
}

fn Model.send(edit self, p: Int, message: Message, action: Action) {
  if message is :accept | :confirm {
    @ports[p].role = if @ports[p].role is :host { :device } else { :host }
  }

  @ports[p].state = if message is :request { :asking } else { :waiting }
  @note(p, action)

  port = @ports[p]
  purpose = if message is :request { 3 + port.collisions } else { 2 }
  var dice = Dice(@seed, 1000 * purpose + 2 * @finished + p)
  var arrives = @now + port.script.link_delay_us + dice.below(port.script.link_jitter_us + 1)
  loss = port.script.loss_per_million
  chances = [loss.request, loss.accept, loss.reject, loss.confirm]
  if dice.below(1_000_000) < chances[Int(message)] {
    @events[@events.size - 1].lost = true
    return
  }

  while @wire.any(sent => sent.to != p and sent.arrives > arrives) { arrives += 1 }
  @wire.push(Sent { to: 1 - p, arrives, message })
  if port.script.link_jitter_us > 0 or chances.any(chance => chance > 0) {
    @events[@events.size - 1].arrives_us = arrives
  }
}

fn Model.start_timer(edit self, p: Int) {
  if @ports[p].timer_ends is none { @ports[p].timer_ends = @now + @ports[p].script.timeout_us }
}

fn Model.finish(edit self, p: Int, action: Action) {
  @finished += 1
  for i in 0..2 {
    edit port = @ports[i]
    if action is :timed_out { port.role = port.agreed_role } else { port.agreed_role = port.role }
    port.state = :idle
    port.timer_ends = none
    port.collisions = 0
    port.dice = Dice(@seed, 2 * @finished + i)
  }

  if action is :timed_out { @wire.clear() }
  @note(p, action)
}

fn Model.receive_request(edit self, p: Int) {
  @start_timer(p)
  edit port = @ports[p]
  if port.state is :asking {
    port.collisions += 1
    if port.collisions > @backoff.max_retries {
      port.state = :waiting
      return @note(p, :gave_up)
    }

    window_us =
      min(@backoff.first_window_us * Int(2).pow(port.collisions - 1), @backoff.max_window_us)
    var delay_us = port.dice.below(window_us)
    if delay_us < port.script.min_backoff_us { delay_us = port.script.min_backoff_us }
    wait = Wait { collision: port.collisions, window_us, delay_us }
    port.state = :retrying_at(@now + wait.delay_us)
    return @note(p, :backed_off(wait))
  }

  answer =
    port.script.answers.get(port.answers) else port.script.answers[port.script.answers.size - 1]
  port.answers += 1
  port.state = if answer is :ignore {
    :waiting
  } else {
    :replying_at(@now + port.script.answer_delay_us, answer)
  }

  @note(p, :heard_request)
  if answer is :ignore { @note(p, :ignored) }
}

fn Model.act(edit self, p: Int) {
  match copy @ports[p].state {
    :idle => if @ports[p].asks_due.get(@ports[p].asks) is some(due) and due <= @now {
      @ports[p].asks += 1
      @start_timer(p)
      @send(p, :request, :asked)
      if @ports[p].script.ask_jitter_us > 0 { @events[@events.size - 1].due_us = due }
    }
    :retrying_at(due) => if due == @now { @send(p, :request, :asked) }
    :replying_at(due, :accept) => if due == @now { @send(p, :accept, :accepted) }
    :replying_at(due, _) => if due == @now { @send(p, :reject, :rejected) }
    :asking | :waiting => {}
  }
}

fn Model.tick(edit self) {
  for p in 0..2 {
    if @ports[p].timer_ends == @now { @finish(p, :timed_out) }
  }

  for p in 0..2 {
    while @wire.find_where(sent => sent.to == p and sent.arrives == @now) is some(at) {
      match @wire.remove(at).message {
        :request => @receive_request(p)
        :accept => @send(p, :confirm, :confirmed)
        :reject => @finish(p, :heard_rejection)
        :confirm => @finish(p, :agreed)
      }
    }
  }

  for p in 0..2 { @act(p) }
  @now += 1
}

fn modeled(given: Script, seed: Int) -> List<Event> {
  ports = List.filled_by(2, p => {
    role: Role = if Side.all[p] == given.first_host { :host } else { :device }
    peer = if p == 0 { given.a } else { given.b }
    asks_due = List.filled_by(peer.asks_at_us.size, nth => {
      var dice = Dice(seed, 1000 + 2 * nth + p)
      peer.asks_at_us[nth] + dice.below(peer.ask_jitter_us + 1)
    })

    Port { script: peer, role, agreed_role: role, asks_due, dice: Dice(seed, p) }
  })

  var model = Model { backoff: given.backoff, seed, ports }
  while model.ports.any(
    port => port.state is not :idle or port.asks < port.script.asks_at_us.size
  ) {
    model.tick()
  }

  model.events
}

// Times are small, so that ties and collisions are common.
fn some_peer(edit rng: Rng) -> PeerScript {
  var asks = List<script.Micros>(), answers = List<Answer>()
  for _ in 0..rng.below(4) { asks.push(rng.below(3) * 40 + rng.below(6)) }
  for _ in 0..=rng.below(3) { answers.push(Answer.all[rng.below(3)]) }
  PeerScript {
    asks_at_us: asks.sorted(),
    answers,
    answer_delay_us: rng.below(4),
    link_delay_us: rng.between(1, 8),
    timeout_us: rng.between(1, 120),
  }
}

fn some_script(edit rng: Rng) -> Script {
  first_window_us = rng.between(1, 6)
  Draft {
    first_host: Side.all[rng.below(2)],
    a: some_peer(edit rng),
    b: some_peer(edit rng),
    backoff: Backoff {
      first_window_us,
      max_window_us: first_window_us + rng.below(30),
      max_retries: rng.below(7),
    },
  }
}

// Returns a number from 1 to `most`. One of a few bits is as likely as one of many.
fn some_size(edit rng: Rng, most: Int) -> Int {
  max(rng.between(1, most) >> rng.below(u64(most).bit_width()), 1)
}

test "the simulator agrees with the model, on scripts that reach every action" {
  var rng = random.new(0), seen = Set<Text>()
  for seed in 0..5000 {
    given = some_script(edit rng)
    done = traces.play(given, seed).negotiations
    events = done.flat_map(each => each.events)
    expect events == modeled(given, seed)
    expect done.all(each => each.events.first()?.at_us == each.started_us)
    for event in events { seen.add("{event.action.value}".cut('(').0) }
  }

  expect seen.size == 11
}

test "the simulator agrees with the model, for seeds and windows of every size" {
  var rng = random.new(1), widest_delay_us = 0
  for _ in 0..5000 {
    var given = some_script(edit rng)
    given.a.asks_at_us = [0, 0, 150]
    given.b.asks_at_us = [0, 150]
    first_window_us = some_size(edit rng, hour_us)
    max_window_us = min(first_window_us + some_size(edit rng, hour_us) - 1, hour_us)
    given.backoff = Backoff { first_window_us, max_window_us }

    seed: Seed = some_size(edit rng, 999_999_999_999_999)
    events = traces.play(given, seed).negotiations.flat_map(each => each.events)
    expect events == modeled(given, seed)
    for event in events {
      if event.action.value is :backed_off(wait) {
        widest_delay_us = max(widest_delay_us, wait.delay_us)
      }
    }
  }

  expect widest_delay_us > 1 << 31
}

fn some_chance(edit rng: Rng) -> Int {
  match rng.below(12) {
    0 => 1_000_000
    1..=3 => rng.below(1_000_000)
    else => 0
  }
}

// Each kind is often 0, so that every mix of them comes up.
fn add_noise(edit peer: PeerScript, edit rng: Rng) {
  peer.ask_jitter_us = rng.below(2) * rng.below(60)
  peer.link_jitter_us = rng.below(2) * rng.below(25)
  peer.loss_per_million = Loss {
    request: some_chance(edit rng),
    accept: some_chance(edit rng),
    reject: some_chance(edit rng),
    confirm: some_chance(edit rng),
  }
}

test "the simulator agrees with the model, with jitter and loss" {
  var rng = random.new(2), lost = Set<Text>()
  for _ in 0..10_000 {
    var given = some_script(edit rng)
    add_noise(edit given.a, edit rng)
    add_noise(edit given.b, edit rng)
    seed: Seed = some_size(edit rng, 999_999_999_999_999)
    events = traces.play(given, seed).negotiations.flat_map(each => each.events)
    expect events == modeled(given, seed)
    for event in events {
      if event.lost { lost.add("{event.peer.name} {event.action.value}") }
    }
  }

  expect lost.size == 8
}

test "the simulator agrees with the model, with a shortest back-off for each peer" {
  var rng = random.new(3), at_minimum = 0, above_minimum = 0
  for nth in 0..10_000 {
    var given = some_script(edit rng)
    given.a.min_backoff_us = rng.below(given.backoff.first_window_us)
    given.b.min_backoff_us = rng.below(given.backoff.first_window_us)
    if nth % 2 == 0 {
      add_noise(edit given.a, edit rng)
      add_noise(edit given.b, edit rng)
    }

    seed: Seed = some_size(edit rng, 999_999_999_999_999)
    events = traces.play(given, seed).negotiations.flat_map(each => each.events)
    expect events == modeled(given, seed)
    for event in events {
      :backed_off(wait) = event.action.value else continue
      min_us = given.peer(event.peer).min_backoff_us
      if min_us == 0 { continue }
      if wait.delay_us == min_us { at_minimum += 1 } else { above_minimum += 1 }
    }
  }

  expect at_minimum > 1000 and above_minimum > 1000
}
