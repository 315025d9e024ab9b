// These tests land each write by hand, to set up exact races.

fn at(elapsed: Duration) -> MonotonicTime { MonotonicTime.distant_past() + elapsed }

type Disks { a: List<u8> = [], b: List<u8> = [] }

fn Disks.land(edit self, write: Write) {
  if write.disk == :a { @a.extend(write.bytes) } else { @b.extend(write.bytes) }
}

fn Disks.flush(edit self, edit log: CaptionLog, elapsed: Duration = 0s) {
  while log.next_write(at(elapsed)) is some(write) {
    @land(write)
    log.confirm(write, at(elapsed))
  }
}

fn Disks.reopen(edit self, options: Options = Options {}) -> CaptionLog {
  var log = open(@a, @b, options).0
  @flush(edit log)
  log
}

fn Disks.text(self) -> Text { recover(@a, @b).lines().join(" ") }

// Where each write on disk a ends, in records.
fn Disks.ends(self) -> List<Size> { frame.scan(@a).map(found => found.link.stamp.end) }

fn CaptionLog.stall(edit self) -> Write { @next_write(at(0s)) else panic("no write") }

test "a caption is acknowledged when its write is confirmed, and not before" {
  var disks = Disks {}, log = disks.reopen()
  receipt = log.add("hello")
  write = log.stall()
  disks.land(write)
  expect not log.is_acknowledged(receipt)
  log.confirm(write, at(8ms))
  expect log.is_acknowledged(receipt) and disks.text() == "hello"
  expect log.usual_delay(:a) == 1ms and log.usual_delay(:b) == 0s
}

test "a caption that's typed before the log is open stays out of the opening write" {
  var disks = Disks {}, log = open([], []).0
  log.add("eager")
  opening = log.stall()
  expect log.usual_delay(:a) is none
  disks.land(opening)
  expect disks.text() == ""
  log.confirm(opening, at(0s))
  disks.flush(edit log)
  expect disks.text() == "eager"
}

test "only a line that exists can be corrected" {
  var disks = Disks {}, log = disks.reopen()
  log.add("one")
  expect log.correct(each(-1, 1), "no") fails NoSuchLine { .. }
  expect log.correct(0, "won") is Receipt { line: 0, record: 1, .. }
}

test "a stalled correction that lands late doesn't undo a newer one" {
  var disks = Disks {}, log = disks.reopen()
  log.add("first")
  disks.flush(edit log)
  log.correct(0, "second")
  late = log.stall()
  log.correct(0, "third")
  disks.flush(edit log, 10ms)
  expect log.acknowledged() == 3 and log.era() == 2 and log.active_disk() == :b

  disks.land(late)
  expect disks.text() == "third" and recover(disks.a, disks.b).record_count() == 3
}

test "a write that outlives a crash doesn't override or extend the next session" {
  var disks = Disks {}, crashed = disks.reopen()
  crashed.add("kept")
  disks.flush(edit crashed)
  crashed.add("ghost")
  crashed.correct(0, "haunted")
  late = crashed.stall()

  var log = disks.reopen()
  expect log.add("new") is Receipt { line: 1, record: 1, .. } and log.era() == 2
  disks.flush(edit log)
  disks.land(late)
  expect disks.text() == "kept new"
}

test "the opening of a session that left no trace can land at any time" {
  var disks = Disks {}, first = disks.reopen()
  first.add("slow")
  slow = first.stall()
  var second = open(disks.a, disks.b).0
  openings = [second.stall(), second.stall()]

  is_slow_in_time = each(false, true)
  if is_slow_in_time { disks.land(slow) }
  var third = disks.reopen()
  third.add("new")
  disks.flush(edit third)

  for opening in openings { disks.land(opening) }
  if not is_slow_in_time { disks.land(slow) }
  expect disks.text() == if is_slow_in_time { "slow new" } else { "new" }
}

test "a caption that recovery happens to find is acknowledged only once it's there to stay" {
  var disks = Disks {}, first = disks.reopen()
  receipt = first.add("slow")
  slow = first.stall()
  var second = open(disks.a, disks.b).0
  opening_without_it = second.stall()
  disks.land(slow)

  var third = open(disks.a, disks.b).0
  expect third.record_count() == 1
  has_written = each(false, true)
  if has_written { disks.flush(edit third) }
  disks.land(opening_without_it)
  expect third.is_acknowledged(receipt) == has_written
  expect disks.text() == if has_written { "slow" } else { "" }
}

test "a failed write can be appended again" {
  var disks = Disks {}, log = disks.reopen()
  log.add("once")
  write = log.stall()
  disks.a.extend(write.bytes[..each(0..=write.bytes.size)])
  disks.land(write)
  expect disks.text() == "once"
}

test "a caption that quotes a write doesn't become one when its own header is erased" {
  var disks = Disks {}, log = disks.reopen()
  log.add("safe")
  disks.flush(edit log)

  // In this session, the checksum happens to be valid UTF-8.
  link = Link {
    show: 0,
    previous: frame.origin,
    stamp: frame.Stamp { session: 15, era: 1, end: 0 },
  }

  log.add(frame.encode(link, [], none)[1..].utf8() else panic("not UTF-8"))
  disks.a.grow_by(frame.header_size(0), 0xff)
  disks.a.extend(log.stall().bytes[frame.header_size(0)..])
  expect disks.text() == "safe"
}

type AsciiNumber = Int where 0 <= it < 128

test "no text completes a header, whatever a tear leaves before it" (numbers: [AsciiNumber; 6]) {
  link = Link {
    show: each(0, 7),
    previous: frame.Stamp { session: numbers[0], era: numbers[1], end: numbers[2] },
    stamp: frame.Stamp { session: numbers[3], era: numbers[4], end: numbers[5] },
  }

  bytes =
    frame.encode(link, [], each(none, some(Counts { lines: numbers[0], recovered: numbers[1] })))
  for cut in 1..bytes.size {
    text = bytes[cut..].utf8() else continue  // Only some checksums can be typed.
    var disks = Disks {}, log = disks.reopen()
    log.add(text)
    write = log.stall()
    expect frame.scan(bytes[..cut] + write.bytes[frame.header_size(0)..]).is_empty()
    disks.land(write)
    expect disks.text() == text
  }
}

test "a burst is split into batches, and a caption may be larger than one" {
  var disks = Disks {}, log = disks.reopen(Options { batch_bytes: 8 })
  for text in ["one", "two", "a much longer one", "", "é\n"] { log.add(text) }
  disks.flush(edit log)
  expect disks.ends() == [0, 2, 3, 5]
  expect disks.text() == "one two a much longer one  é\n"
}

test "a log won't open over a hole" {
  var disks = Disks {}, log = disks.reopen()
  for text in ["rots", "survives"] {
    log.add(text)
    disks.flush(edit log)
  }

  expect open(disks.a.replace("rots", "rats"), disks.b) fails :missing_write(1)
}

test "by default, a write takes no more records once it has 64 KiB" {
  var disks = Disks {}, log = disks.reopen()
  for _ in 0..1000 { log.add("") }  // By now, the share allows more than 64 records.
  disks.flush(edit log)
  for _ in 0..150 { log.add("x".repeat(1023)) }  // With its end byte, each is 1 KiB.
  disks.flush(edit log)
  expect disks.ends().last_items(4) == [1000, 1064, 1128, 1150]
}

test "a write takes no more records than the share, but can always take 32" {
  var disks = Disks {}, log = disks.reopen()
  for _ in 0..100 { log.add("") }
  disks.flush(edit log)
  expect disks.ends() == [0, 35, 74, 100]

  log = disks.reopen(Options { rewrite_grace: 0, rewrite_percent: 0 })
  for _ in 0..70 { log.add("") }
  disks.flush(edit log)
  expect disks.ends().last_items(4) == [100, 132, 164, 170]
}

test "by default, the share is 32 records and a tenth, and past it a stall lasts 30 seconds" {
  var disks = Disks {}, log = disks.reopen(), written_twice = 0
  for added in 1..=200 {
    // Every caption's first write stalls for a second.
    start = added * 1m
    log.add("line")
    stalled = log.next_write(at(start)) else panic("no write")
    disks.flush(edit log, start + 1s)
    if log.acknowledged() == added {
      written_twice += 1
    } else {
      expect log.deadline() == at(start + 30s)
    }

    // The last reissue takes it one past the share.
    expect written_twice == min(added, 32 + added / 10 + 1)
    disks.land(stalled)
    log.confirm(stalled, at(start + 1s))
  }

  expect (disks.a + disks.b).find_all_bytes("line").size == 200 + 53
}

fn header(magic: Str, checksum: [u8], numbers: [u8]) -> List<u8> {
  concat([
    [0xff],
    magic,
    checksum,
    numbers.flat_map(number => concat([[number, 0, 0, 0, 0, 0, 0, 0]])),
  ])
}

// Disks outlive the code. The checksums are from a separate CRC-32C.
test "a write's bytes, worked by hand" {
  var disks = Disks {}, log = disks.reopen()
  log.add("Hi")
  log.correct(0, "Ho")
  payload = concat(["Hi", [0xfe, 0xfd], "0 Ho", [0xfe]])
  expect log.stall().bytes
    == header("CL3", [0x7d, 0xc6, 0x06, 0x40], [1, 1, 2, 0, 0, 0, 0, 0, 9]) + payload

  older = header("CL1", [0x72, 0xb4, 0x14, 0xd0], [1, 1, 2, 0, 0, 0, 9]) + payload
  expect recover(older, []).lines() == ["Ho"]
}

test "a write's bytes with a show's id, worked by hand" {
  older = header("CL2", [0x85, 0x15, 0x70, 0x3c], [1, 1, 0, 0, 0, 0, 7, 0])
  expect recover(older, []).show == 7

  var disks = Disks {}, log = open([], [], show: 7).0
  expect log.stall().bytes
    == header("CL4", [0x16, 0xf2, 0x42, 0x00], [1, 1, 0, 0, 0, 0, 7, 0, 0, 0])

  disks.flush(edit log)
  log.add("Hi")
  log.correct(0, "Ho")
  disks.flush(edit log)
  log = open(disks.a, disks.b, show: 7).0
  expect log.stall().bytes
    == header("CL4", [0x44, 0x7b, 0xd1, 0xdd], [2, 2, 2, 1, 1, 2, 7, 1, 2, 0])
}

test "a write counts the lines before its first record, and the records that its log recovered" {
  var disks = Disks {}, log = disks.reopen()
  log.add("zero")
  log.correct(0, "nought")
  disks.flush(edit log)

  log = disks.reopen(Options { batch_bytes: 5 })
  for text in ["one", "two", "three"] { log.add(text) }
  stalled = log.stall()
  log.correct(1, "won")
  log.add("four")
  disks.flush(edit log, 10ms)
  writes = frame.scan(stalled.bytes + disks.b).filter(found => found.link.stamp.session == 2)
  expect writes.map(found => (found.link.stamp.end, found.counts)) == [
    (4, Counts { lines: 1, recovered: 2 }),
    (2, Counts { lines: 1, recovered: 2 }),  // Disk b's copy of the opening.
    (5, Counts { lines: 1, recovered: 2 }),
    (6, Counts { lines: 4, recovered: 2 }),
    (7, Counts { lines: 4, recovered: 2 }),
  ]
}

test "a lost caption is never acknowledged, though another takes its numbers" {
  var disks = Disks {}, crashed = open([], []).0
  if each(false, true) { disks.flush(edit crashed) }
  lost = crashed.add("lost")

  var log = disks.reopen()
  other = log.add("other")
  disks.flush(edit log)
  expect (other.line, other.record) == (lost.line, lost.record) and disks.text() == "other"
  expect log.is_acknowledged(other) and not log.is_acknowledged(lost)
}

// Types two captions, and then the word "same" as a third or as a correction.
fn CaptionLog.type_three(edit self, first: Str, corrects: Int?) -> Receipt {
  for text in [first, "second"] { @add(text) }
  if corrects is some(line) { @correct(line, "same") } else { @add("same") }
}

test "a lost record's receipt is good again only if it and all before it are typed the same" {
  var disks = Disks {}, crashed = disks.reopen()
  lost = crashed.type_three("first", 0)

  first = each("first", "changed")
  corrects: Int? = each(none, some(0), some(1))
  var log = disks.reopen()
  _ = log.type_three(first, corrects)
  disks.flush(edit log)
  if each(false, true) { log = disks.reopen() }
  expect log.is_acknowledged(lost) == (first == "first" and corrects == 0)
}

// Receipts can outlive the code too. This is XXH64's published hash of "abc".
test "a receipt's fingerprint doesn't change" {
  var log = open([], []).0
  expect log.add("abc").fingerprint == 0x44bc_2cf5_ad77_0999
}
