import ./helpers { quiet }

const backoff = Backoff { first_window_us: 1, max_window_us: 64 }

test "each peer's window grows with its own collisions" {
  var timeline = Timeline(backoff), rng = random.new(0)
  for peer in [Side.a, :a, :b, :a] {
    _ = timeline.back_off(quiet, 0, peer, roles.with_host(:a), edit rng)
  }

  windows = timeline.events.filter_map(event => {
    if event.action.value is :backed_off(wait) { wait.window_us } else { none }
  })

  expect windows == [1, 2, 1, 4]
}

test "an event is one flat JSON object" {
  var timeline = Timeline(backoff), rng = random.new(0)
  timeline.add(3, :b, :asked, roles.with_host(:a))
  _ = timeline.back_off(quiet, 9, :a, roles.with_host(:b), edit rng)
  expect json.encode(timeline.events[0])
    == `{"action":"asked","at_us":3,"peer":"b","roles":{"a":"host","b":"device"}}`
  expect json.encode(timeline.events[1])
    == `{"action":"backed_off","at_us":9,"peer":"a","roles":{"a":"device","b":"host"},"collision":1,"window_us":1,"delay_us":0}`
}
