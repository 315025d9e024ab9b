import ./tests/typist { type_lines }

fn Simulation.active(self) -> DiskId { @log.active_disk() else panic("the log isn't open") }

test "calm disks never cause a switch, and their delay is learned" (seed: u64) {
  profile = DiskProfile { delay: 40ms, jitter: 20ms }
  var studio = Simulation.new(seed, profile, profile)
  type_lines(edit studio, 100, 1s)
  expect studio.log.era() == 1
  expect studio.log.usual_delay(studio.active()) is some(usual) and 40ms <= usual <= 60ms
}

// A write takes at most 6 ms. So it's overdue after 12 ms, and its reissue takes 6 more.
test "a pause of seconds costs a caption milliseconds" (seed: u64) {
  var studio = Simulation.new(seed)
  type_lines(edit studio, 20, 1s)
  for pauses in 1..=4 {
    studio.pause(studio.active(), 8s)
    expect type_lines(edit studio, 20, 1s).all(wait => wait <= 18ms)
    expect studio.log.era() == 1 + pauses
  }

  expect studio.crash().lines().join(",") == List.filled_by(100, n => "line {n}").join(",")
}

test "a log opens promptly while one disk is paused" {
  var studio = Simulation.new()
  studio.pause(each(DiskId.all), 1h)
  expect type_lines(edit studio, 5, 1s).all(wait => wait <= 12ms)
}

test "a disk that was paused as the log opened is left as promptly as any other" {
  var studio = Simulation.new()
  studio.pause(:b, 3s)
  type_lines(edit studio, 10, 1s)
  studio.pause(:a, 1s)
  type_lines(edit studio, 20, 1s)
  studio.pause(:b, 3s)
  expect studio.active() == :b
  expect type_lines(edit studio, 1)[0] <= 18ms
}

test "a disk that always takes two seconds is said to" {
  profile = DiskProfile { delay: 2s, jitter: 0s }
  var studio = Simulation.new(0, profile, profile)
  type_lines(edit studio, 200, 5s)
  usual = studio.log.usual_delay(studio.active()) else panic("it has answered")
  expect 1.9s <= usual <= 2s
}

test "with both disks paused, a caption waits only for the first to wake" {
  var studio = Simulation.new()
  type_lines(edit studio, 20, 1s)
  first = each(DiskId.all)
  studio.pause(first, 2s)
  studio.pause(first.other(), 9s)
  expect 2s <= type_lines(edit studio, 1)[0] <= 2s + 6ms
  expect type_lines(edit studio, 5, 1s).all(wait => wait <= 6ms)
}

test "disks that stall all the time still get only a small share twice" (seed: u64) {
  profile = DiskProfile { stall_chance: 0.5, stall: 800ms }
  var studio = Simulation.new(seed, profile, profile, Options { rewrite_grace: 2 })
  type_lines(edit studio, 200, 1s)
  studio.run_for(1s)  // The last line's second copy may still be stalled.
  copies = DiskId.all.sum(disk => studio.contents(disk).find_all_bytes("line ").size)
  expect copies == 200 + studio.log.rewritten()
  expect 10 <= studio.log.rewritten() <= 20 + 2 + 1
}

test "a show goes on through stalls and crashes, and keeps what was acknowledged" (seed: u64) {
  profile = DiskProfile { stall_chance: 0.2, stall: 300ms }
  var studio = Simulation.new(seed, profile, profile), safe = List<Text>(), typed = List<Text>()
  for session in 0..12 {
    for number in 0..10 {
      typed.push("{session}.{number}")
      studio.log.add("{session}.{number}")
      studio.run_for(3ms)
    }

    if studio.log.acknowledged() > safe.size { safe = typed[..studio.log.acknowledged()] }
    typed = studio.crash().lines().map(line => Text(line))
    expect typed.first_items(safe.size) == safe
  }

  studio.log.add("the end")
  studio.commit()
  studio.run_for(1h)
  expect studio.crash().lines().join(",") == (typed + ["the end"]).join(",")
}

test "a pause in the middle of a flood rewrites one batch, and delays it little" {
  var studio = Simulation.new(options: Options { batch_bytes: 1000 })
  type_lines(edit studio, 20, 1s)
  for number in 0..10_000 { studio.log.add(number.zero_pad(9)) }
  studio.run_for(250ms)
  studio.pause(studio.active(), 10s)

  // That's 100 writes of at most 6 ms, and one wait for an overdue write.
  expect 250ms + studio.commit() <= 612ms
  expect studio.log.rewritten() == 100 and studio.log.era() == 2
  studio.run_for(1m)
  lines = studio.crash().lines().map(line => line.to_int())
  expect lines[20..] == List.filled_by(10_000, number => some(number))
}

test "a stall during a pasted script rewrites little, and the next stall is bypassed too" {
  var studio = Simulation.new()
  type_lines(edit studio, 1)
  studio.pause(studio.active(), 3s)
  for _ in 0..1000 {
    studio.log.add("and the rain should clear by about midnight")
  }

  studio.run_for(5s)
  expect studio.log.rewritten() <= 100

  studio.pause(studio.active(), 20s)
  expect type_lines(edit studio, 1)[0] <= 18ms
}

test "bursts and stalls take a log past its share by at most as much again" (seed: u64) {
  var rng = random.new(seed)
  options = Options { rewrite_grace: Size(rng.below(50)), rewrite_percent: rng.below(30) }
  profile = DiskProfile { stall_chance: [0.02, 0.5][rng.below(2)] }
  var studio = Simulation.new(seed, profile, profile, options)
  for _ in 0..8 {
    for _ in 0..1 << rng.below(11) { studio.log.add("line") }
    studio.run_for([1ms, 20ms, 5s][rng.below(3)])
    share = options.rewrite_grace + studio.log.record_count() * options.rewrite_percent / 100
    expect studio.log.rewritten() <= share + max(share, 32)
  }

  studio.run_for(1h)
  copies = DiskId.all.sum(disk => studio.contents(disk).find_all_bytes("line").size)
  expect copies == studio.log.record_count() + studio.log.rewritten()
}

// Crashes during a write, and tells what became of it from the disk alone.
fn fate_of_a_write(seed: u64) -> Fate {
  profile = DiskProfile { delay: 4ms, jitter: 0s }
  var studio = Simulation.new(seed, profile, profile)
  type_lines(edit studio, 1)
  studio.log.add("interrupted ".repeat(20))
  studio.run_for(1ms)
  write = studio.pending[0].write
  start = studio.contents(write.disk).size

  found = studio.crash()
  left = copy studio.contents(write.disk)[start..]
  expect found.line_count() == 1 + Int(left == write.bytes)

  // A late write lands just when it would have without the crash.
  studio.run_for(3ms - 1us)
  expect studio.contents(write.disk)[start..] == left
  studio.run_for(1us)
  if studio.contents(write.disk)[start..] != left {
    expect left.is_empty() and studio.contents(write.disk)[start..] == write.bytes
    return :still_coming
  }

  if left.is_empty() { return :lost }
  if left == write.bytes { return :landed }
  if write.bytes.starts_with(left) { return :cut_short }
  expect left.size == write.bytes.size
  for at, byte in left { expect byte == write.bytes[at] or byte == 0 }
  :holed
}

test "a crash loses, lands, cuts, holes and delays writes, about as often as each other" {
  fates = List.filled_by(500, seed => fate_of_a_write(u64(seed)))
  for fate in [Fate.lost, :landed, :cut_short, :holed, :still_coming] {
    expect 70 <= fates.count(found => found == fate) <= 130
  }
}

test "a profile's delay, jitter and stalls all show in how long a write takes" {
  profile = DiskProfile { delay: 40ms, jitter: 20ms, stall_chance: 0.25, stall: 2s }
  never_switch = Options { min_patience: 1h, max_patience: 1h, give_up_after: 1h }
  var studio = Simulation.new(0, profile, profile, never_switch)
  type_lines(edit studio, 1)
  waits = type_lines(edit studio, 400, 1s)
  expect waits.all(wait => 40ms <= wait <= 60ms or 2040ms <= wait <= 2060ms)
  expect waits.any(wait => wait < 42ms) and waits.any(wait => 58ms < wait <= 60ms)
  expect 70 <= waits.count(wait => wait > 2s) <= 130
}

test "each disk has its own profile, and a crash keeps the options" {
  slow = DiskProfile { delay: 9ms, jitter: 0s }
  fast = DiskProfile { delay: 1ms, jitter: 0s }
  var studio = Simulation.new(0, slow, fast, Options { min_patience: 70ms })
  _ = studio.crash()
  expect type_lines(edit studio, 1)[0] == 2ms and studio.active() == :b

  // The shorter pause doesn't end the longer one.
  studio.pause(:b, 1h)
  studio.pause(:b, 1ms)
  expect type_lines(edit studio, 1)[0] == 70ms + 9ms
}

expect DiskProfile {} == DiskProfile { delay: 4ms, jitter: 2ms, stall_chance: 0.0, stall: 3s }

test "a pause never hastens a write, or holds up the other disk" {
  profile = DiskProfile { delay: 4ms, jitter: 0s }
  var studio = Simulation.new(0, profile, profile)
  type_lines(edit studio, 1)
  studio.log.add("under way")
  studio.run_for(1ms)
  studio.pause(studio.active(), 1ms)
  studio.pause(studio.active().other(), 1h)
  expect studio.commit() == 3ms
}

test "a run that ends before the deadline doesn't switch disks" {
  var studio = Simulation.new(options: Options { min_patience: 70ms })
  type_lines(edit studio, 1)
  studio.pause(studio.active(), 1h)
  studio.log.add("stalled")
  studio.run_for(70ms - 1us)
  expect studio.log.era() == 1
  studio.run_for(1us)
  expect studio.log.era() == 2
}

test "a crashed log's late write isn't confirmed to the next log" {
  profile = DiskProfile { delay: 4ms, jitter: 0s }
  var studio = Simulation.new(u64(each(0..20)), profile, profile)
  studio.run_for(1ms)
  _ = studio.crash()
  studio.run_for(3ms)
  expect studio.log.active_disk() is none
}

const quick_disk = DiskProfile { delay: 4ms, jitter: 2ms }
const slow_disk = DiskProfile { delay: 150ms, jitter: 40ms }

fn Simulation.recovers_every_line(edit self) -> Bool {
  typed = List.filled_by(@log.line_count, line => "line {line}")
  @crash().lines().join(",") == typed.join(",")
}

test "after one hiccup, the log goes back to the quicker disk" (seed: u64) {
  var studio = Simulation.new(seed, quick_disk, slow_disk)
  before = type_lines(edit studio, 30)
  studio.pause(:a, 50ms)
  waits = before + type_lines(edit studio, 3570)
  expect waits.count(wait => wait > 100ms) <= 3
  expect studio.log.rewritten() == 1 and studio.active() == :a and studio.log.era() == 3
  expect studio.recovers_every_line()
}

test "a quick disk that often stalls costs little time, and at most half the share" (seed: u64) {
  var studio = Simulation.new(seed, DiskProfile { ..quick_disk, stall_chance: 0.2 }, slow_disk)
  expect type_lines(edit studio, 3600).all(wait => wait <= 1s)
  expect studio.log.rewritten() <= 200
  expect studio.recovers_every_line()
}

test "a log stays put between like disks, and falls quiet when typing stops" (seed: u64) {
  profile = DiskProfile { delay: 20ms, jitter: 10ms }
  var studio = Simulation.new(seed, profile, profile)
  type_lines(edit studio, 3600)
  expect studio.log.era() == 1 and studio.pending.is_empty() and studio.log.deadline() is none
  expect studio.log.next_write(studio.now() + 1h) is none
}

test "if both disks are quick, the spare gets nothing after its opening" (seed: u64) {
  var studio = Simulation.new(seed, quick_disk, quick_disk)
  studio.run_for(1s)
  spare = studio.active().other()
  opening = copy studio.contents(spare)
  type_lines(edit studio, 3600)
  expect studio.contents(spare) == opening and not opening.is_empty()
}

test "a disk that was paused as the log opened isn't written off" (seed: u64) {
  var studio = Simulation.new(seed, quick_disk, slow_disk)
  studio.pause(:a, 3s)
  waits = type_lines(edit studio, 3600)
  expect waits[0] > 100ms and waits[150..].all(wait => wait <= 100ms)
  expect studio.log.rewritten() == 0 and studio.recovers_every_line()
}

test "a disk that was slow for ten minutes isn't written off" (seed: u64) {
  var studio = Simulation.new(seed, DiskProfile { delay: 3s, jitter: 0s }, slow_disk)
  expect type_lines(edit studio, 300).all(wait => wait > 100ms)
  studio.drives[0].profile = quick_disk
  expect type_lines(edit studio, 3300)[150..].all(wait => wait <= 100ms)
  expect studio.log.rewritten() == 0 and studio.recovers_every_line()
}

test "moves, probes and crashes lose no caption, and repeat none" (seed: u64) {
  var rng = random.new(seed), studio = Simulation.new(seed), typed = List<Text>(), safe = 0
  for number in 0..400 {
    if rng.chance(0.05) {
      delay = [4ms, 40ms, 170ms][rng.below(3)]
      studio.drives[rng.below(2)].profile = DiskProfile { delay, stall_chance: 0.1 }
    }

    typed.push("line {number}")
    studio.log.add("line {number}")
    studio.run_for([1ms, 30ms, 2s][rng.below(3)])
    safe = max(safe, studio.log.acknowledged())
    if rng.chance(0.03) {
      was_open = studio.log.active_disk() is not none
      found = studio.crash().lines().map(line => Text(line))
      expect found.first_items(safe) == typed[..safe]
      if was_open { expect found == typed.first_items(found.size) }
      typed = found
    }
  }
}

test "a simulation keeps its show's id through a crash" (show: u64) {
  var studio = Simulation.new(show: show)
  expect studio.crash().show == show
  type_lines(edit studio, 2)
  expect captionlog.recover(studio.contents(:a), studio.contents(:b)).show == show
  expect studio.recovers_every_line()
}
