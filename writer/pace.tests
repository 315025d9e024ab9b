fn patience_after(delays: [Duration]) -> Duration {
  var pace = Pace.new()
  for delay in delays { pace.learn(delay, Options {}) }
  pace.patience(Options {})
}

fn steady(delay: Duration, writes: Size = 50) -> List<Duration> { List.filled(writes, delay) }

test "a steady disk gets twice its delay, within the limits" {
  expect patience_after([]) == 500ms
  expect patience_after(steady(100us)) == 10ms
  expect patience_after(steady(20ms)) == 40ms
  expect patience_after(steady(2s)) == 500ms
}

test "an uneven disk's slow writes aren't overdue" {
  expect patience_after(List.filled_by(60, i => if i % 3 == 0 { 70ms } else { 10ms })) > 70ms
}

test "one long stall teaches little, and is soon forgotten" {
  expect patience_after(steady(20ms) + [1h]) < 100ms
  expect patience_after(steady(20ms) + [1h] + steady(20ms, 20)) < 45ms
}

test "a disk that slows down for good is learned in five writes" {
  expect patience_after(steady(5ms) + steady(200ms, 5)) > 200ms
}

// RFC 6298: the spread starts at half of the first delay, and counts four times.
expect patience_after([20ms]) == 60ms

type Millis = Int where 1 <= it <= 5000

test "one stall teaches little, whenever it comes" (usual_ms: Millis, stall_ms: Millis) {
  usual = usual_ms * 10us
  for earlier in 0..5 {
    delays = steady(usual, earlier) + [usual + stall_ms * 1ms, usual]
    expect patience_after(delays) <= max(usual * 8, 30ms)
  }
}

test "any steady delay is learned, whatever came before" (earlier: List<Millis>, usual_ms: Millis) {
  var pace = Pace.new()
  for delay in earlier + List.filled(200, usual_ms) { pace.learn(delay * 1ms, Options {}) }
  expect pace.usual is some(usual) and (usual - usual_ms * 1ms).abs() <= 10us
}

test "one quick write doesn't make a disk's usual ones overdue" {
  expect patience_after(steady(20ms, each(2, 50)) + [1ms]) > 30ms
}

test "fifteen probes forget any slow spell" (earlier: List<(Millis, Bool)>, usual_ms: Millis) {
  var pace = Pace.new()
  for (delay, is_probe) in earlier {
    if is_probe {
      pace.learn_from_probe(delay * 1s, Options {})
    } else {
      pace.learn(delay * 1s, Options {})
    }
  }

  for _ in 0..15 { pace.learn_from_probe(usual_ms * 100us, Options {}) }
  expect pace.usual is some(usual) and usual <= usual_ms * 100us
}

test "a few lucky probes don't make a slow disk look quick" {
  var pace = Pace.new()
  for number in 0..40 {
    pace.learn_from_probe(if number % 8 < 5 { 300ms } else { 1ms }, Options {})
  }

  expect pace.usual is some(usual) and usual > 100ms
}
