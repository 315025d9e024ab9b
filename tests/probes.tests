// Rule 8, whether the caller confirms each write at once or takes them all first.
import random
import ../format/frame
import ./booth { Booth, captions }

test "a caller that waits for each write returns to a quick disk" {
  var booth = Booth { delays: [170ms, 3s] }, log = booth.open()
  booth.delays[1] = 5ms
  booth.is_one_at_a_time = true
  waits = booth.type_lines(edit log, 3600)
  expect waits[0] == 170ms and waits[150..].all(wait => wait == 5ms)
  expect log.era() == 2 and log.rewritten() == 0
  expect booth.recovered_lines() == captions("Ann", 0, 3600)
}

fn probes_on(booth: Booth) -> Size {
  frame.scan(booth.a + booth.b).count(write => write.link.stamp.session == 0)
}

// One disk is steady, and the other ends up clearly quicker, by as little as a microsecond.
test "however a disk was slow, the log is back on it within five minutes" (seed: u64) {
  var rng = random.new(seed)
  is_one_at_a_time = each(false, true)
  types_ahead = each(false, true)

  // The steady disk may be so slow that a caption is always waiting for it. But not if the caller
  // takes every write first, since the log would then reissue them all, and use up its share.
  steady = rng.between(21, if is_one_at_a_time and rng.chance(0.5) { 4000 } else { 400 }) * 1ms

  // Rule 7 goes by the usual delay, and one of over a second is only approached from below.
  margin = if steady > 1s { 50ms } else { 1us }
  quick = [1ms, steady / 2 - margin][rng.below(2)]
  slow = [steady + 1ms, steady + 3s, steady + 20s, 1m][rng.below(4)]
  side = rng.below(2)

  var booth = Booth { delays: [steady; 2], is_one_at_a_time, types_ahead }
  booth.delays[side] = [quick, slow][rng.below(2)]
  var log = booth.open()
  booth.type_lines(edit log, rng.below(31))
  booth.delays[side] = slow
  booth.type_lines(edit log, rng.between(1, 300))
  booth.delays[side] = quick

  // A slow write that's under way takes up to one of the five minutes.
  booth.type_lines(edit log, 150)
  for _ in 0..10 {
    expect log.active_disk() is some(disk) and Int(disk) == side
    wait = booth.type_lines(edit log, 1)[0]

    // A caller that waits for each write also waits for probes.
    expect is_one_at_a_time or wait == quick
  }

  booth.commit(edit log)
  expect booth.recovered_lines() == captions("Ann", 0, log.line_count)
}

// The one write that's under way.
fn under_way(booth: Booth) -> Text {
  [waiting] = booth.pending else panic("{booth.pending.size} writes are under way")
  write = frame.scan(waiting.write.bytes)[0]
  held = if write.link.stamp.session == 0 {
    "a probe"
  } else {
    write.payload.utf8_lossy().first_bytes(4)
  }

  "{held} to {waiting.write.disk.name}"
}

test "a probe goes before a waiting caption if the last was acknowledged without one" {
  var booth = Booth { delays: [20ms, 400ms] }, log = booth.open()
  booth.run_for(edit log, 6s)
  booth.is_one_at_a_time = true
  log.add("One.")
  booth.run_for(edit log, 1ms)
  log.add("Two.")
  for (expected, delay) in [("One. to a", 20ms), ("a probe to b", 400ms), ("Two. to a", 20ms)] {
    expect under_way(booth) == expected
    booth.run_for(edit log, delay)
  }

  expect booth.pending.is_empty() and log.acknowledged() == 2
  expect log.next_write(booth.now + 1h) is none and log.deadline() is none and log.era() == 1
}

test "once typing stops, a log asks for one more probe at most" (count: u8) {
  var booth = Booth { delays: [170ms, 171ms], is_one_at_a_time: each(false, true) }
  var log = booth.open()
  booth.type_lines(edit log, Int(count) % 10)
  log.add("Good night.")
  booth.commit(edit log)
  before = probes_on(booth)
  for _ in 0..10 { booth.run_for(edit log, 1m) }
  expect probes_on(booth) <= before + 1

  // Recovered records are no reason for one.
  after = probes_on(booth)
  log = booth.open()
  for _ in 0..10 { booth.run_for(edit log, 1m) }
  expect probes_on(booth) == after
}
