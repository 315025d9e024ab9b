import ../format/frame { Link, origin }
import ../format/record { Record }

fn stamp(era: Size, end: Size) -> Stamp { Stamp { session: 0, era, end } }

fn written(previous: Stamp, own: Stamp, records: [Record]) -> List<u8> {
  var payload = List<u8>()
  for next in records { record.put(edit payload, next) }
  frame.encode(Link { show: 0, previous, stamp: own }, payload, none)
}

test "empty disks hold an empty transcript" {
  found = recover([], [])
  expect found.tip == origin and found.transcript.line_count() == 0
  expect found.transcript.line(0) is none and found.transcript.record(-1) is none
}

test "a correction on one disk mends a caption on the other, and both are kept" {
  disk_a = written(origin, stamp(1, 2), [:caption("Lettuce pray"), :caption("Amen")])
  disk_b = written(stamp(1, 2), stamp(2, 3), [:correction(0, "Let us pray")])
  found = recover(disk_a, disk_b).transcript
  expect found.lines() == ["Let us pray", "Amen"] and found.line(0) == "Let us pray"
  expect found.record(0) == :caption("Lettuce pray")
  expect found.record(2) == :correction(0, "Let us pray")
  expect recover(disk_b, disk_a).transcript == found
  expect recover([], disk_b) fails :missing_write(2)
}

test "a write that contradicts itself is refused" {
  expect recover(written(origin, stamp(1, 2), [:caption("one")]), []) fails :invalid_write(2)
  expect recover(written(origin, stamp(1, 1), [:correction(0, "")]), []) fails :invalid_write(1)
  unended = frame.encode(Link { show: 0, previous: origin, stamp: stamp(1, 0) }, "no end", none)
  expect recover(unended, []) fails :invalid_write(0)
}

test "a write that leaves no number for the next session or era is refused" {
  last = each(Stamp { ..origin, session: 1 << 56 }, Stamp { ..origin, era: 1 << 56 })
  expect recover(written(origin, last, []), []) fails :invalid_write(0)
}

test "a zero is read whether it's hidden or, as on older disks, plain" {
  link = Link { show: 0, previous: origin, stamp: stamp(1, 1) }
  disk = frame.encode(link, ['a', u8(each(0, 0xfc)), 'b', 0xfe], none)
  expect recover(disk, []).transcript.lines() == ["a\0b"]
}
