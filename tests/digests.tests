// Pins every write of three long shows, with its bytes, its disk and its time. An earlier version
// made the digests, so a change that alters one has changed what the log does.
import captionlog { DiskId, Options, Write }
import random

type Pending { write: Write, due: Duration }

// FNV-1a.
fn mixed(digest: u64, bytes: [u8]) -> u64 {
  var next = digest
  for byte in bytes { next = (next ^ u64(byte)) *% 0x100000001b3 }
  next
}

// Hashes each write, with its disk and its time, and each deadline. The disks stall, and change
// their speeds, so the log reissues, probes, moves and runs out of its share.
fn digest_of_show(seed: u64, rewrite_grace: Size) -> u64 {
  var log = captionlog.open([], [], Options { rewrite_grace }, 7).0, rng = random.new(seed)
  var delays = [4ms, 5ms], pending = List<Pending>(), elapsed = 0s, digest: u64 = 0
  start = MonotonicTime.distant_past()
  for step in 0..5000 {
    elapsed += [1ms, 5ms, 40ms, 1s][rng.below(4)]
    if rng.chance(0.01) { delays[rng.below(2)] = [4ms, 40ms, 170ms][rng.below(3)] }
    if rng.chance(0.3) { log.add("line {step}") }
    for waiting in pending {
      if waiting.due <= elapsed { log.confirm(waiting.write, start + waiting.due) }
    }

    pending.retain(waiting => waiting.due > elapsed)
    while log.next_write(start + elapsed) is some(write) {
      digest = mixed(digest, concat(["{elapsed.micros()} {write.disk.name}", write.bytes]))
      stall = if rng.chance(0.1) { [1s, 3s, 40s][rng.below(3)] } else { 0s }
      pending.push(Pending { write, due: elapsed + delays[Int(write.disk)] + stall })
    }

    if log.deadline() is some(due) { digest = mixed(digest, "{(due - start).micros()}") }
  }

  digest
}

test digest_of_show {
  1, 0   => 2857280212443297142
  2, 32  => 5907353959763913705
  3, 500 => 12357685904767731376
}
