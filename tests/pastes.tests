// Many lines are added at once, on disks where a larger write takes longer.
import captionlog { CaptionLog }
import random
import ./booth { Booth, captions }

// Returns how long the lines took to be acknowledged.
fn paste(edit booth: Booth, edit log: CaptionLog, count: Size) -> Duration {
  for text in captions("Ann", log.line_count, log.line_count + count) { log.add(text) }
  booth.commit(edit log)
}

test "a paste on healthy disks writes nothing twice, and later stalls are still bypassed" {
  var booth = Booth { per_2000_bytes: 1ms }, log = booth.open()
  booth.type_lines(edit log, 3600)
  expect paste(edit booth, edit log, 1000) <= 1s and log.rewritten() == 0

  for _ in 0..36 {
    booth.next_stall = 3s
    expect booth.type_lines(edit log, 100).all(wait => wait <= 100ms)
  }

  expect log.rewritten() == 36 and booth.recovered_lines() == captions("Ann", 0, 8200)
}

test "a stall during a paste is bypassed" {
  var booth = Booth { per_2000_bytes: 1ms }, log = booth.open()
  booth.type_lines(edit log, 3600)
  booth.next_stall = 3s
  expect paste(edit booth, edit log, 1000) <= 1s and log.active_disk() == :b

  booth.run_for(edit log, 5s)
  expect booth.recovered_lines() == captions("Ann", 0, 4600)
}

// Each disk writes at least 1 MB/s, and no write takes it as long as the longest patience.
test "whatever is pasted, only a stall gets a record written twice" (seed: u64) {
  var rng = random.new(seed)
  delays = [rng.between(1, 200) * [10us, 1ms][rng.below(2)], rng.between(1, 200) * 100us]
  per_2000_bytes = [0s, 1ms, 2ms, rng.below(2000) * 1us][rng.below(4)]
  var booth = Booth { delays, per_2000_bytes }, log = booth.open()
  for _ in 0..10 {
    booth.type_lines(edit log, rng.below(60))
    size = rng.below(1 << rng.below(17))
    for _ in 0..=rng.below(min(1500, 300_000 / (size + 1))) { log.add("x".repeat(size)) }
    booth.commit(edit log)
    expect log.rewritten() == 0
  }

  // However large the write, it's overdue within the longest patience.
  booth.run_for(edit log, 1s)
  log.add("x".repeat(rng.below(1 << rng.below(22))))
  _ = log.next_write(booth.now) else panic("no write")
  expect log.deadline() is some(due) and due <= booth.now + 500ms
}

// How long a write of this many bytes may take, on a disk that gives a small one 12 ms.
fn patience_for(bytes: Int) -> Duration {
  var booth = Booth {}, log = booth.open()
  log.add("x".repeat(bytes - 89))
  expect log.next_write(booth.now)?.bytes.size == bytes
  (log.deadline() else panic("no deadline")) - booth.now
}

test patience_for {
  89        => 12ms
  1999      => 12ms
  2000      => 14ms
  3999      => 14ms
  64_000    => 76ms
  487_999   => 498ms
  5_000_000 => 500ms
}
