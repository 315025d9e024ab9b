// These tests land each write by hand, to set up exact races.
import ./tests/rig { Disks, at }

fn text_on(disks: Disks) -> Text { recover(disks.a, disks.b).lines().join(" ") }

// Where each write on disk a ends, in records.
fn ends_on_a(disks: Disks) -> List<Size> { frame.scan(disks.a).map(found => found.link.stamp.end) }

test "a caption is acknowledged when its write is confirmed, and not before" {
  var disks = Disks {}, log = disks.open()
  receipt = log.add("hello")
  write = disks.stall(edit log)
  disks.land(write)
  expect not log.is_acknowledged(receipt)
  log.confirm(write, at(8ms))
  expect log.is_acknowledged(receipt) and text_on(disks) == "hello"
  expect log.usual_delay(:a) == 1ms and log.usual_delay(:b) == 0s
}

test "a caption that's typed before the log is open stays out of the opening write" {
  var disks = Disks {}, log = open([], []).0
  log.add("eager")
  opening = disks.stall(edit log)
  expect log.usual_delay(:a) is none
  disks.land(opening)
  expect text_on(disks) == ""
  log.confirm(opening, at(0s))
  disks.save(edit log)
  expect text_on(disks) == "eager"
}

test "only a line that exists can be corrected" {
  var disks = Disks {}, log = disks.open()
  log.add("one")
  expect log.correct(each(-1, 1), "no") fails NoSuchLine { .. }
  expect log.correct(0, "won") is Receipt { line: 0, record: 1, .. }
}

test "a stalled correction that lands late doesn't undo a newer one" {
  var disks = Disks {}, log = disks.open()
  log.add("first")
  disks.save(edit log)
  log.correct(0, "second")
  late = disks.stall(edit log)
  log.correct(0, "third")
  disks.now += 10ms
  disks.save(edit log)
  expect log.acknowledged() == 3 and log.era() == 2 and log.active_disk() == :b

  disks.land(late)
  expect text_on(disks) == "third" and recover(disks.a, disks.b).record_count() == 3
}

test "a write that outlives a crash doesn't override or extend the next session" {
  var disks = Disks {}, crashed = disks.open()
  crashed.add("kept")
  disks.save(edit crashed)
  crashed.add("ghost")
  crashed.correct(0, "haunted")
  late = disks.stall(edit crashed)

  var log = disks.open()
  expect log.add("new") is Receipt { line: 1, record: 1, .. } and log.era() == 2
  disks.save(edit log)
  disks.land(late)
  expect text_on(disks) == "kept new"
}

test "the opening of a session that left no trace can land at any time" {
  var disks = Disks {}, first = disks.open()
  first.add("slow")
  slow = disks.stall(edit first)
  var second = open(disks.a, disks.b).0
  openings = [disks.stall(edit second), disks.stall(edit second)]

  is_slow_in_time = each(false, true)
  if is_slow_in_time { disks.land(slow) }
  var third = disks.open()
  third.add("new")
  disks.save(edit third)

  for opening in openings { disks.land(opening) }
  if not is_slow_in_time { disks.land(slow) }
  expect text_on(disks) == if is_slow_in_time { "slow new" } else { "new" }
}

test "a caption that recovery happens to find is acknowledged only once it's there to stay" {
  var disks = Disks {}, first = disks.open()
  receipt = first.add("slow")
  slow = disks.stall(edit first)
  var second = open(disks.a, disks.b).0
  opening_without_it = disks.stall(edit second)
  disks.land(slow)

  var third = open(disks.a, disks.b).0
  expect third.record_count() == 1
  has_written = each(false, true)
  if has_written { disks.save(edit third) }
  disks.land(opening_without_it)
  expect third.is_acknowledged(receipt) == has_written
  expect text_on(disks) == if has_written { "slow" } else { "" }
}

test "a failed write can be appended again" {
  var disks = Disks {}, log = disks.open()
  log.add("once")
  write = disks.stall(edit log)
  disks.a.extend(write.bytes[..each(0..=write.bytes.size)])
  disks.land(write)
  expect text_on(disks) == "once"
}

test "a caption that quotes a write doesn't become one when its own header is erased" {
  var disks = Disks {}, log = disks.open()
  log.add("safe")
  disks.save(edit log)

  // In this session, the checksum happens to be valid UTF-8.
  link = Link {
    show: 0,
    previous: frame.origin,
    stamp: frame.Stamp { session: 15, era: 1, end: 0 },
  }

  log.add(frame.encode(link, [], none)[1..].utf8() else panic("not UTF-8"))
  disks.a.grow_by(frame.header_size(0), 0xff)
  disks.a.extend(disks.stall(edit log).bytes[frame.header_size(0)..])
  expect text_on(disks) == "safe"
}

type AsciiNumber = Int where 0 <= it < 128

test "no text completes a header, whatever a tear leaves before it" (numbers: [AsciiNumber; 6]) {
  link = Link {
    show: each(0, 7),
    previous: frame.Stamp { session: numbers[0], era: numbers[1], end: numbers[2] },
    stamp: frame.Stamp { session: numbers[3], era: numbers[4], end: numbers[5] },
  }

  bytes =
    frame.encode(link, [], each(none, some(Counts { lines: numbers[0], recovered: numbers[1] })))
  for cut in 1..bytes.size {
    text = bytes[cut..].utf8() else continue  // Only some checksums can be typed.
    var disks = Disks {}, log = disks.open()
    log.add(text)
    write = disks.stall(edit log)
    expect frame.scan(bytes[..cut] + write.bytes[frame.header_size(0)..]).is_empty()
    disks.land(write)
    expect text_on(disks) == text
  }
}

test "a burst is split into batches, and a caption may be larger than one" {
  var disks = Disks {}, log = disks.open(Options { batch_bytes: 8 })
  for text in ["one", "two", "a much longer one", "", "é\n"] { log.add(text) }
  disks.save(edit log)
  expect ends_on_a(disks) == [0, 2, 3, 5]
  expect text_on(disks) == "one two a much longer one  é\n"
}

test "a log won't open over a hole" {
  var disks = Disks {}, log = disks.open()
  for text in ["rots", "survives"] {
    log.add(text)
    disks.save(edit log)
  }

  expect open(disks.a.replace("rots", "rats"), disks.b) fails :missing_write(1)
}

test "by default, a write takes no more records once it has 64 KiB" {
  var disks = Disks {}, log = disks.open()
  for _ in 0..1000 { log.add("") }  // By now, the share allows more than 64 records.
  disks.save(edit log)
  for _ in 0..150 { log.add("x".repeat(1023)) }  // With its end byte, each is 1 KiB.
  disks.save(edit log)
  expect ends_on_a(disks).last_items(4) == [1000, 1064, 1128, 1150]
}

test "a write takes no more records than the share, but can always take 32" {
  var disks = Disks {}, log = disks.open()
  for _ in 0..100 { log.add("") }
  disks.save(edit log)
  expect ends_on_a(disks) == [0, 35, 74, 100]

  log = disks.open(Options { rewrite_grace: 0, rewrite_percent: 0 })
  for _ in 0..70 { log.add("") }
  disks.save(edit log)
  expect ends_on_a(disks).last_items(4) == [100, 132, 164, 170]
}

test "by default, the share is 32 records and a tenth, and past it a stall lasts 30 seconds" {
  var disks = Disks {}, log = disks.open(), written_twice = 0
  for added in 1..=200 {
    // Every caption's first write stalls for a second.
    start = added * 1m
    log.add("line")
    disks.now = at(start)
    stalled = disks.stall(edit log)
    disks.now += 1s
    disks.save(edit log)
    if log.acknowledged() == added {
      written_twice += 1
    } else {
      expect log.deadline() == at(start + 30s)
    }

    // The last reissue takes it one past the share.
    expect written_twice == min(added, 32 + added / 10 + 1)
    disks.confirm(edit log, stalled)
  }

  expect (disks.a + disks.b).find_all_bytes("line").size == 200 + 53
}

fn header(magic: Str, checksum: [u8], numbers: [u8]) -> List<u8> {
  concat([
    [0xff],
    magic,
    checksum,
    numbers.flat_map(number => concat([[number, 0, 0, 0, 0, 0, 0, 0]])),
  ])
}

// Disks outlive the code. The checksums are from a separate CRC-32C.
test "a write's bytes, worked by hand" {
  var disks = Disks {}, log = disks.open()
  log.add("Hi")
  log.correct(0, "Ho")
  payload = concat(["Hi", [0xfe, 0xfd], "0 Ho", [0xfe]])
  expect disks.stall(edit log).bytes
    == header("CL3", [0x7d, 0xc6, 0x06, 0x40], [1, 1, 2, 0, 0, 0, 0, 0, 9]) + payload

  older = header("CL1", [0x72, 0xb4, 0x14, 0xd0], [1, 1, 2, 0, 0, 0, 9]) + payload
  expect recover(older, []).lines() == ["Ho"]
}

test "a write's bytes with a show's id, worked by hand" {
  older = header("CL2", [0x85, 0x15, 0x70, 0x3c], [1, 1, 0, 0, 0, 0, 7, 0])
  expect recover(older, []).show == 7

  var disks = Disks {}, log = open([], [], show: 7).0
  expect disks.stall(edit log).bytes
    == header("CL4", [0x16, 0xf2, 0x42, 0x00], [1, 1, 0, 0, 0, 0, 7, 0, 0, 0])

  disks.save(edit log)
  log.add("Hi")
  log.correct(0, "Ho")
  disks.save(edit log)
  log = open(disks.a, disks.b, show: 7).0
  expect disks.stall(edit log).bytes
    == header("CL4", [0x44, 0x7b, 0xd1, 0xdd], [2, 2, 2, 1, 1, 2, 7, 1, 2, 0])
}

test "a write counts the lines before its first record, and the records that its log recovered" {
  var disks = Disks {}, log = disks.open()
  log.add("zero")
  log.correct(0, "nought")
  disks.save(edit log)

  log = disks.open(Options { batch_bytes: 5 })
  for text in ["one", "two", "three"] { log.add(text) }
  stalled = disks.stall(edit log)
  log.correct(1, "won")
  log.add("four")
  disks.now += 10ms
  disks.save(edit log)
  writes = frame.scan(stalled.bytes + disks.b).filter(found => found.link.stamp.session == 2)
  expect writes.map(found => (found.link.stamp.end, found.counts)) == [
    (4, Counts { lines: 1, recovered: 2 }),
    (2, Counts { lines: 1, recovered: 2 }),  // Disk b's copy of the opening.
    (5, Counts { lines: 1, recovered: 2 }),
    (6, Counts { lines: 4, recovered: 2 }),
    (7, Counts { lines: 4, recovered: 2 }),
  ]
}

test "a lost caption is never acknowledged, though another takes its numbers" {
  var disks = Disks {}, crashed = open([], []).0
  if each(false, true) { disks.save(edit crashed) }
  lost = crashed.add("lost")

  var log = disks.open()
  other = log.add("other")
  disks.save(edit log)
  expect (other.line, other.record) == (lost.line, lost.record) and text_on(disks) == "other"
  expect log.is_acknowledged(other) and not log.is_acknowledged(lost)
}

test "a lost caption's receipt names the line that another has taken, and can correct it" {
  var disks = Disks {}, crashed = disks.open(show: 7)
  crashed.add("One.")
  disks.save(edit crashed)
  lost = crashed.add("Wrong.")

  var log = disks.open(show: 7)
  other = log.add("Two.")
  disks.save(edit log)
  expect other.line == 1 and log.is_acknowledged(other)
  expect lost.line == 1 and not log.is_acknowledged(lost)

  log.correct(lost.line, "Right.")
  disks.save(edit log)
  expect recover(disks.a, disks.b).lines() == ["One.", "Right."]
}

// Types two captions, and then the word "same" as a third or as a correction.
fn CaptionLog.type_three(edit self, first: Str, corrects: Int?) -> Receipt {
  for text in [first, "second"] { @add(text) }
  if corrects is some(line) { @correct(line, "same") } else { @add("same") }
}

test "a lost record's receipt is good again only if it and all before it are typed the same" {
  var disks = Disks {}, crashed = disks.open()
  lost = crashed.type_three("first", 0)

  first = each("first", "changed")
  corrects: Int? = each(none, some(0), some(1))
  var log = disks.open()
  _ = log.type_three(first, corrects)
  disks.save(edit log)
  if each(false, true) { log = disks.open() }
  expect log.is_acknowledged(lost) == (first == "first" and corrects == 0)
}

// Receipts can outlive the code too. This is XXH64's published hash of "abc".
test "a receipt's fingerprint doesn't change" {
  var log = open([], []).0
  expect log.add("abc").fingerprint == 0x44bc_2cf5_ad77_0999
}
