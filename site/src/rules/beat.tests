// When each of a run of 180 ms notes is struck, if each is held up for this many milliseconds.
fn stroke_times(delays: [Int]) -> List<Int> {
  start = Clock.monotonic()
  var beat = Beat(), now = start, times = List<Int>()
  for delay in delays {
    now += Duration.from_ms(delay)
    times.push((now - start).ms())
    now += beat.wait_after(now, 180ms)
  }

  times
}

test stroke_times {
  [0, 40, 40, 0]     => [0, 220, 400, 540]
  [70, 0, 0]         => [70, 250, 430]
  [0, 150, 0, 0, 0]  => [0, 330, 450, 570, 720]
  [0, 500, 0]        => [0, 680, 800]
  [0, 501, 0]        => [0, 681, 861]
  [0, 3000, 0, 0, 0] => [0, 3180, 3360, 3540, 3720]
}
