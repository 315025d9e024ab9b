// Many lines are added at once, on disks where a larger write takes longer.
import captionlog { CaptionLog }
import ./booth { Booth, captions }

// Returns how long the lines took to be acknowledged.
fn paste(edit booth: Booth, edit log: CaptionLog, count: Size) -> Duration {
  for text in captions("Ann", log.line_count, log.line_count + count) { log.add(text) }
  booth.commit(edit log)
}

test "a paste on healthy disks writes nothing twice, and later stalls are still bypassed" {
  var booth = Booth { per_2000_bytes: 1ms }, log = booth.open()
  booth.broadcast(edit log, 3600)
  expect paste(edit booth, edit log, 1000) <= 1s and log.rewritten() == 0

  for _ in 0..36 {
    booth.next_stall = 3s
    expect booth.broadcast(edit log, 100).all(wait => wait <= 100ms)
  }

  expect log.rewritten() == 36 and booth.recovered_lines() == captions("Ann", 0, 8200)
}

test "a stall during a paste is bypassed" {
  var booth = Booth { per_2000_bytes: 1ms }, log = booth.open()
  booth.broadcast(edit log, 3600)
  booth.next_stall = 3s
  expect paste(edit booth, edit log, 1000) <= 1s and log.active_disk() == :b

  booth.run_for(edit log, 5s)
  expect booth.recovered_lines() == captions("Ann", 0, 4600)
}
