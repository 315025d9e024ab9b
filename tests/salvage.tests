// Salvages of damaged disks, worked by hand. wrecks.tests damages them at random.
import captionlog { Gap, Salvage, Write }
import random
import ../format/frame { Counts, Link, Stamp }
import ./booth { Booth }
import ./forecast { forecast_lines, forecast_records }
import ./rig { Disks, without_counts }

// Changes one byte of the write that holds this text.
fn damaged(disk: [u8], text: Str) -> List<u8> {
  var bytes = copy disk
  bytes[disk.find_bytes(text) else panic("{text} isn't on this disk")] ^= 1
  bytes
}

fn without(disk: [u8], write: Write) -> List<u8> {
  var bytes = copy disk
  bytes[(disk.find_bytes(write.bytes) else panic("the write isn't on this disk")) + 8] ^= 1
  bytes
}

// Each record's text, or "-" if it isn't given.
fn texts(salvage: Salvage) -> Text {
  List
    .filled_by(salvage.record_count(), number => {
      match salvage.record(number) else return "-" {
        :caption(text) | :correction(_, text) => text
      }
    })
    .join(" ")
}

// Each line's text, with "?" after a doubtful one, and "-" for one that's lost.
fn lines(salvage: Salvage) -> Text {
  expect salvage.line(-1) is none and salvage.line(salvage.line_count()) is none
  List
    .filled_by(salvage.line_count(), line => {
      match salvage.line(line) else panic("no line {line}") {
        :sure(text) => "{text}"
        :doubtful(text) => "{text}?"
        :lost => "-"
      }
    })
    .join(" ")
}

fn expect_forecast_records(salvage: Salvage, numbers: [Int]) {
  expect salvage.show == 7
  expect List.filled_by(10, n => n - 1).filter(n => salvage.record(n) is not none) == numbers
  for number in numbers {
    (corrects, text) = forecast_records[number]
    expect salvage.record(number)
      == if corrects is some(line) { :correction(line, text) } else { :caption(text) }
  }
}

fn either_forecast() -> Disks {
  if each(false, true) { forecast.written_before() } else { forecast.written_now() }
}

test "whole disks give everything, in either order, and so does a spare copy of a damaged write" {
  disks = either_forecast()
  salvage = captionlog.salvage(disks.a, disks.b)
  expect_forecast_records(salvage, [0, 1, 2, 3, 4, 5, 6, 7])
  expect salvage.record_count() == 8 and salvage.gaps.is_empty() and not salvage.may_end_early
  expect lines(salvage) == forecast_lines.join(" ")
  expect captionlog.salvage(disks.b, disks.a) == salvage

  spoiled = damaged(disks.b, "Rain by nine.")
  expect captionlog.salvage(disks.a, spoiled) == salvage
  expect captionlog.recover(disks.a, spoiled) fails :missing_write(3)
}

test "without disk b, one gap is left, and an empty disk doesn't bring the warning" {
  disks = forecast.written_now()
  b: List<u8>? = each(none, some([]))
  salvage = captionlog.salvage(disks.a, b)
  expect_forecast_records(salvage, [0, 1, 2, 5, 6, 7])
  expect salvage.gaps == [Gap { first: 3, size: 2, captions: 1, corrections: 1 }]
  expect salvage.record_count() == 8 and salvage.may_end_early == (b is none)
  expect lines(salvage)
    == "Good evening.? Here is the whether.? Rain by nine.? - Sun by noon. Good night."
}

test "without disk a, the salvage ends early" {
  salvage = captionlog.salvage(none, forecast.written_now().b)
  expect_forecast_records(salvage, [2, 3, 4, 5])
  expect salvage.gaps == [Gap { first: 0, size: 2, captions: 2, corrections: 0 }]
  expect salvage.record_count() == 6 and salvage.may_end_early
  expect lines(salvage) == "- Here is the weather. Rain by nine. Winds are light. Son by noon."
}

test "a damaged caption is a gap, and recovery and opening still fail" {
  disks = forecast.written_now()
  b = damaged(disks.b, "Winds are light.")
  salvage = captionlog.salvage(disks.a, b)
  expect_forecast_records(salvage, [0, 1, 2, 3, 5, 6, 7])
  expect salvage.gaps == [Gap { first: 4, size: 1, captions: 1, corrections: 0 }]
  expect not salvage.may_end_early
  expect lines(salvage)
    == "Good evening. Here is the weather. Rain by nine. - Sun by noon. Good night."
  expect captionlog.recover(disks.a, b) fails :missing_write(5)
  expect captionlog.open(disks.a, b, show: 7) fails :missing_write(5)
}

test "a damaged correction is a gap" {
  disks = forecast.written_now()
  salvage = captionlog.salvage(disks.a, damaged(disks.b, "Here is the weather."))
  expect_forecast_records(salvage, [0, 1, 2, 4, 5, 6, 7])
  expect salvage.gaps == [Gap { first: 3, size: 1, captions: 0, corrections: 1 }]
  expect lines(salvage)
    == "Good evening.? Here is the whether.? Rain by nine.? Winds are light. Sun by noon. Good night."
}

test "without disk b, older disks can't tell what the gap held" {
  salvage = captionlog.salvage(forecast.written_before().a, none)
  expect_forecast_records(salvage, [0, 1, 2, 5, 6, 7])
  expect salvage.gaps == [Gap { first: 3, size: 2, captions: none, corrections: none }]
  expect lines(salvage) == "Good evening.? Here is the whether.? Rain by nine.? - Sun by noon. -"
  expect salvage.unplaced == [5, 7]
}

test "older disks tell what a gap held if it was the first record, or a correction settles it" {
  disks = forecast.written_before()
  salvage = captionlog.salvage(damaged(disks.a, "Good evening."), damaged(disks.b, "Winds"))
  expect salvage.gaps == [
    Gap { first: 0, size: 1, captions: 1, corrections: 0 },
    Gap { first: 4, size: 1, captions: 1, corrections: 0 },
  ]

  expect lines(salvage) == "- Here is the weather. Rain by nine. - Sun by noon. Good night."
}

test "a new write tells what a gap in the older ones held, even if it's empty" {
  var disks = forecast.written_before()
  _ = disks.open(show: 7)
  salvage = captionlog.salvage(disks.a, none)
  expect salvage.line(5) == :sure("Good night.") and salvage.unplaced.is_empty()
  expect salvage.gaps == [Gap { first: 3, size: 2, captions: 1, corrections: 1 }]
}

test "the losses on both sides of a reopening are one gap" {
  var disks = forecast.written_now(), log = disks.open(show: 7)
  log.correct(0, "Hello.")
  disks.save(edit log)
  _ = disks.open(show: 7)
  salvage = captionlog.salvage(damaged(damaged(disks.a, "Good night."), "Hello."), disks.b)
  expect salvage.gaps == [Gap { first: 7, size: 2, captions: 1, corrections: 1 }]
  expect salvage.record_count() == 9
}

// "Wrong." stalls on a, and lands after a reopening on b has dropped it. This returns the disks and
// both copies of the reopening's write.
fn reopened() -> (Disks, Write, Write) {
  var disks = Disks {}, log = disks.open(show: 7)
  log.add("One.")
  disks.save(edit log)
  log.add("Wrong.")
  wrong = disks.stall(edit log)

  log = captionlog.open(disks.a, disks.b, show: 7).0
  (on_a, on_b) = (disks.stall(edit log), disks.stall(edit log))
  disks.confirm(edit log, on_b)
  for text in ["Two.", "Three."] {
    log.add(text)
    disks.save(edit log)
  }

  for late in [wrong, on_a] { disks.land(late) }
  (disks, on_a, on_b)
}

test "a record that a reopening dropped doesn't fill a gap" {
  (disks, on_a, on_b) = reopened()
  var a = copy disks.a, b = damaged(disks.b, "Two.")
  if each(false, true) {
    a = without(a, on_a)
    b = without(b, on_b)
  }

  salvage = captionlog.salvage(a, b)
  expect texts(salvage) == "One. - Three." and lines(salvage) == "One. - Three."
  expect texts(captionlog.salvage(without_counts(a), without_counts(b))) == "One. - Three."
}

test "a reopening's empty write can be the end" {
  salvage = captionlog.salvage(reopened().0.a, none)
  expect lines(salvage) == "One." and salvage.gaps.is_empty() and salvage.may_end_early
}

test "only a write's counts show that a session's last record was kept, once the reopening is lost" {
  (disks, on_a, on_b) = reopened()
  a = damaged(without(disks.a, on_a), "Wrong.")
  b = damaged(without(disks.b, on_b), "Two.")
  expect texts(captionlog.salvage(a, b)) == "One. - Three."
  expect texts(captionlog.salvage(without_counts(a), without_counts(b))) == "- - Three."
}

test "an opening that came to nothing doesn't show that a record was kept" {
  var disks = Disks {}, first = disks.open(show: 7)
  first.add("One.")
  disks.save(edit first)
  first.add("Wrong.")
  wrong = disks.stall(edit first)

  // Two logs die while opening, and only the second has found "Wrong.". The first one's write wins.
  var second = captionlog.open(disks.a, disks.b, show: 7).0
  disks.land(wrong)
  var third = captionlog.open(disks.a, disks.b, show: 7).0
  (winner, loser) = (disks.stall(edit second), disks.stall(edit third))
  disks.land(winner)

  var log = disks.open(show: 7)
  for text in ["Two.", "Three."] {
    log.add(text)
    disks.save(edit log)
  }

  disks.land(loser)
  expect texts(captionlog.salvage(damaged(without(disks.a, winner), "Two."), disks.b))
    == "One. - Three."
}

test "a reopening without one disk splits the disks, and neither log's records stand in for the other's" {
  whole = forecast.written_now()
  var disks = Disks {}
  disks.a = whole.a[..whole.a.find_bytes("Rain by nine.") else panic("no such record")]
  var log = disks.open(show: 7)
  for text in ["Two.", "Three."] {
    log.add(text)
    disks.save(edit log)
  }

  salvage = captionlog.salvage(damaged(disks.a, "Two."), whole.b)
  expect salvage.is_split and salvage.record_count() == 6
  expect_forecast_records(salvage, [0, 1, 2, 3, 4, 5])

  // Now the reopened log has got as far.
  for text in ["Four.", "Five."] {
    log.add(text)
    disks.save(edit log)
  }

  later = captionlog.salvage(damaged(disks.a, "Two."), whole.b)
  expect later.is_split
    and texts(later) == "Good evening. Here is the whether. - Three. Four. Five."
}

test "a probe isn't the end" {
  var disks = Disks {}, log = captionlog.open([], [], show: 7).0
  openings = [disks.stall(edit log), disks.stall(edit log)]
  disks.now += 1s
  for opening in openings { disks.confirm(edit log, opening) }
  disks.now += 5s
  log.add("stalls")
  _ = disks.stall(edit log)
  disks.land(disks.stall(edit log))

  b = without(disks.b, openings[1])
  salvage = captionlog.salvage(none, b)
  expect frame.scan(b).size == 1 and salvage.show == 7 and salvage.record_count() == 0
}

test "disks of two shows are refused" {
  var other = Disks {}, log = captionlog.open([], [], show: 8).0
  _ = other.stall(edit log)
  other.confirm(edit log, other.stall(edit log))
  log.add("Fore!")
  other.save(edit log)
  expect captionlog.salvage(either_forecast().a, other.b) fails :mixed_shows(7, 8)
}

test "disks with no writes give nothing" (seed: u64) {
  var rng = random.new(seed)
  size = each(0, 1000)
  (a, b) =
    (List.filled_by(size, _ => u8(rng.below(256))), List.filled_by(size, _ => u8(rng.below(256))))
  for salvage in [captionlog.salvage(a, b), captionlog.salvage(none, none)] {
    expect salvage.record_count() == 0 and salvage.gaps.is_empty() and salvage.show == 0
  }

  expect captionlog.salvage(a, b).may_end_early == (size > 0)
  expect captionlog.salvage(none, none).may_end_early
}

test "a write that contradicts itself is lost, even if it's the newest" {
  disks = either_forecast()
  previous = Stamp { session: 1, era: 3, end: 8 }
  (stamp, payload) = each(
    (Stamp { ..previous, end: 10 }, concat(["too few", [0xfe]])),
    (Stamp { ..previous, end: 9 }, concat(["no end"])),
    (Stamp { ..previous, end: 9 }, concat([[0xfd], "6 no such line", [0xfe]])),
    (Stamp { ..previous, session: 2, end: 7 }, concat([""])),
    (Stamp { ..previous, session: 1 << 56 }, concat([""])),
  )

  invalid = frame.encode(Link { show: 7, previous, stamp }, payload, none)
  expect captionlog.salvage(disks.a + invalid, disks.b) == captionlog.salvage(disks.a, disks.b)
}

test "a write whose count of lines is impossible is lost" {
  disks = forecast.written_now()
  link = Link {
    show: 7,
    previous: Stamp { session: 1, era: 3, end: 10 },
    stamp: Stamp { session: 1, era: 3, end: 11 },
  }

  count = each(5..=9)
  last = frame.encode(link, concat(["last", [0xfe]]), Counts { lines: count, recovered: 0 })
  salvage = captionlog.salvage(disks.a + last, disks.b)
  expect salvage.record_count() == if 6 <= count <= 8 { 11 } else { 8 }
}

test "another copy stands in for a write that corrects a line that isn't there" {
  disks = either_forecast()
  reissue = frame.scan(disks.b)[1]
  invalid = frame.encode(reissue.link, concat([[0xfd], "2 too soon", [0xfe]]), reissue.counts)
  expect captionlog.recover(disks.a, disks.b + invalid) fails :invalid_write(3)
  expect captionlog.salvage(disks.a, damaged(disks.b, "Rain") + invalid)
    == captionlog.salvage(disks.a, disks.b)
}

test "an empty line isn't lost, and a correction after the gap makes a line sure again" {
  var disks = Disks {}, log = disks.open(show: 7)
  for text in ["", "one", "two"] { log.add(text) }
  for text in ["first", "second", "third"] {
    disks.save(edit log)
    log.correct(1, text)
  }

  disks.save(edit log)
  salvage = captionlog.salvage(damaged(disks.a, "second"), disks.b)
  expect salvage.line(0) == :doubtful("") and lines(salvage) == "? third two?"
}

test "one write from far into a show takes no room for all that's lost before it" {
  far = 1 << 55
  link = Link {
    show: 7,
    previous: Stamp { session: far - 1, era: 1, end: far },
    stamp: Stamp { session: far - 1, era: 1, end: far + 1 },
  }

  disk = frame.encode(link, concat(["far", [0xfe]]), Counts { lines: far - 3, recovered: 9 })
  salvage = captionlog.salvage(disk, [])
  expect salvage.gaps == [Gap { first: 0, size: far, captions: far - 3, corrections: 3 }]
  expect salvage.line(far - 4) == :lost and salvage.line(far - 3) == :sure("far")
}

test "an older write whose version is damaged is lost, and isn't taken for show 0's" {
  var disks = Disks {}, log = captionlog.open([], [], show: 12).0
  for text in ["One", "Two"] {
    log.add(text)
    disks.save(edit log)
  }

  var older = without_counts(disks.a)
  older[older.find_all_bytes("CL2")[1] + 2] = '1'
  expect captionlog.recover(older, []) fails :mixed_shows(0, 12)
  salvage = captionlog.salvage(older, [])
  expect lines(salvage) == "- Two" and not salvage.may_end_early

  // As the last write, it brings the warning.
  older = without_counts(disks.a)
  older[older.find_all_bytes("CL2")[2] + 2] = '1'
  shorter = captionlog.salvage(older, [])
  expect lines(shorter) == "One" and shorter.may_end_early
}

test "a disk that was read while the log ran looks damaged" {
  var booth = Booth {}, log = booth.open()
  booth.say(edit log, "One.")
  early = copy booth.a
  booth.say(edit log, "Two.")
  booth.next_stall = 1m
  booth.say(edit log, "Three.")
  expect booth.a.contains("Two.") and booth.b.contains("Three.")

  expect captionlog.recover(early, booth.b) fails :missing_write(2)
  salvage = captionlog.salvage(early, booth.b)
  expect lines(salvage) == "One. - Three." and not salvage.may_end_early and not salvage.is_split
  expect salvage.gaps == [Gap { first: 1, size: 1, captions: 1, corrections: 0 }]
  expect booth.recovered_lines() == ["One.", "Two.", "Three."]
}

test "a show carries on from its salvage under a new id, and refuses the old disks" {
  var worn_out = Booth {}, log = worn_out.open()
  for text in ["One.", "Two.", "Three."] { worn_out.say(edit log, text) }
  old_a = damaged(worn_out.a, "Two.")
  expect lines(captionlog.salvage(old_a, none)) == "One. - Three."

  var fresh = Booth {}
  log = fresh.open(show: 8)
  for text in ["One.", "[lost]", "Three."] { fresh.say(edit log, text) }
  log.correct(1, "Two.")
  fresh.commit(edit log)
  transcript = fresh.recover()
  expect transcript.show == 8 and transcript.record_count() == 4
  expect transcript.lines() == ["One.", "Two.", "Three."]
  expect captionlog.recover(fresh.a, old_a) fails :mixed_shows(8, 7)
}
