const backoff = Backoff { first_window_us: 3, max_window_us: 20 }

test "the window doubles up to the cap, and stays there" {
  var rng = random.new(0), windows = List<Int>()
  for collision in [1, 2, 3, 4, 5, 100] {
    windows.push(draw(backoff, collision, edit rng).window_us)
  }

  expect windows == [3, 6, 12, 20, 20, 20]
}

test "every delay in the window is drawn about as often" {
  var rng = random.new(0), counts = [0; 6]
  for _ in 0..6000 { counts[draw(backoff, 2, edit rng).delay_us] += 1 }
  expect counts.all(count => 900 <= count <= 1100)
}
