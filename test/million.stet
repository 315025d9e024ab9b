// Salvages a million captions with a write each, of which the even-numbered ones are damaged. Then
// it does so again with the last write torn, and with the opening of a log that missed them all.
import captionlog { Gap }

const captions = 1_000_000

fn damaged_disk() -> List<u8> {
  var log = captionlog.open([], [], show: 7).0, disk = List<u8>()
  now = MonotonicTime.distant_past()
  for number in 0..captions {
    log.add("caption {number}")
    while log.next_write(now) is some(write) {
      disk.extend(write.bytes)
      log.confirm(write, now)
    }

    if number % 2 == 0 { disk[disk.size - 2] ^= 1 }
  }

  disk
}

// The writes of two openings that found the other disk blank.
fn mistaken_spare() -> List<u8> {
  var disk = List<u8>()
  for _ in 0..2 {
    var log = captionlog.open([], disk, show: 7).0
    while log.next_write(MonotonicTime.distant_past()) is some(write) {
      if write.disk == :b { disk.extend(write.bytes) }
    }
  }

  disk
}

fn check_split_and_torn(disk: [u8]) {
  start = Clock.monotonic()
  salvage = captionlog.salvage(disk[..disk.size - 1], mistaken_spare())
  took = Clock.monotonic() - start
  Console.print("Split and torn, it took {took}.")

  check(took < 10s, "time")
  check(salvage.is_split and salvage.may_end_early, "warnings")
  check(salvage.line_count() == captions - 2, "end")
}

fn check(is_true: Bool, what: Str) {
  if not is_true { panic("wrong {what}") }
}

fn main() {
  disk = damaged_disk()
  start = Clock.monotonic()
  salvage = captionlog.salvage(disk, [])
  took = Clock.monotonic() - start
  Console.print("The salvage took {took}.")

  check(took < 10s, "time")
  check(salvage.gaps.size == captions / 2 and salvage.line_count() == captions, "counts")
  for index, gap in salvage.gaps {
    even = 2 * index
    check(gap == Gap { first: even, size: 1, captions: 1, corrections: 0 }, "gap")
    check(salvage.line(even) == :lost, "even line")
    check(salvage.line(even + 1) == :sure("caption {even + 1}"), "odd line")
  }

  check(not salvage.is_split and not salvage.may_end_early, "warnings")
  check_split_and_torn(disk)
}
