// Rule 8, whether the caller confirms each write at once or takes them all first.
import ./booth { Booth, captions }

test "README.md's loop returns to a quick disk" {
  var booth = Booth { delays: [170ms, 3s] }, log = booth.open()
  booth.delays[1] = 5ms
  booth.is_one_at_a_time = true
  waits = booth.broadcast(edit log, 3600)
  expect waits[0] == 170ms and waits[150..].all(wait => wait == 5ms)
  expect log.era() == 2 and log.rewritten() == 0
  expect booth.recovered_lines() == captions("Ann", 0, 3600)
}
