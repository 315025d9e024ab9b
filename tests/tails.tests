// A salvage warns that it may end early if a disk ends in anything but a whole write.
import captionlog
import ./booth { Booth, captions, is_sure_of }
import ./forecast

test "a bad last sector brings the warning, and recovery is as it was" {
  var booth = Booth {}, log = booth.open()
  booth.type_lines(edit log, 3600)
  expect not booth.salvage().may_end_early

  booth.a.truncate(booth.a.size - 4096)
  booth.a.grow_by(4096, 0)
  expect booth.recovered_lines() == captions("Ann", 0, 3568)
  expect is_sure_of(booth.salvage(), captions("Ann", 0, 3568)) and booth.salvage().may_end_early
}

test "empty disks bring no warning" { expect not captionlog.salvage([], []).may_end_early }

test "a torn write brings the warning, until a reopening's whole one follows it" {
  var booth = Booth {}, log = booth.open()
  booth.type_lines(edit log, 3)
  log.add("Torn.")
  torn = log.next_write(booth.now) else panic("no write")
  booth.a.extend(torn.bytes[..each(1..torn.bytes.size)])
  expect booth.salvage().may_end_early

  _ = booth.open()
  expect is_sure_of(booth.salvage(), captions("Ann", 0, 3)) and not booth.salvage().may_end_early
}

test "whatever overwrites the end of either disk, the salvage warns" (size: u16, noise: [u8; 3]) {
  whole = if each(false, true) { forecast.written_before() } else { forecast.written_now() }
  (disk, other) = each((whole.a, whole.b), (whole.b, whole.a))
  fill = each([0; 3], [0xff; 3], noise)
  start = disk.size - Int(size) % (disk.size + 1)
  spoiled = List.filled_by(disk.size, at => if at < start { disk[at] } else { fill[at % 3] })
  expect captionlog.salvage(spoiled, other).may_end_early == (spoiled != disk)
  expect captionlog.salvage(other, spoiled).may_end_early == (spoiled != disk)
}
