// A salvage warns that it may end early if a disk ends in anything but a whole write.
import captionlog
import ./booth { Booth, captions, is_sure_of }

test "a bad last sector brings the warning, and recovery is as it was" {
  var booth = Booth {}, log = booth.open()
  booth.broadcast(edit log, 3600)
  expect not booth.salvage().may_end_early

  booth.a.truncate(booth.a.size - 4096)
  booth.a.grow_by(4096, 0)
  expect booth.recovered_lines() == captions("Ann", 0, 3568)
  expect is_sure_of(booth.salvage(), captions("Ann", 0, 3568)) and booth.salvage().may_end_early
}

test "empty disks bring no warning" { expect not captionlog.salvage([], []).may_end_early }

test "a torn write brings the warning, until a reopening's whole one follows it" {
  var booth = Booth {}, log = booth.open()
  booth.broadcast(edit log, 3)
  log.add("Torn.")
  torn = log.next_write(booth.now) else panic("no write")
  booth.a.extend(torn.bytes[..each(1..torn.bytes.size)])
  expect booth.salvage().may_end_early

  _ = booth.open()
  expect is_sure_of(booth.salvage(), captions("Ann", 0, 3)) and not booth.salvage().may_end_early
}
