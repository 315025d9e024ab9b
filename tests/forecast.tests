// A short forecast of show 7, in which each disk stalls once. Each record has a write of its own.
import captionlog
import ./rig { Disks, from_base64, without_counts }

pub const forecast_lines: List<Text> = [
  "Good evening.",
  "Here is the weather.",
  "Rain by nine.",
  "Winds are light.",
  "Sun by noon.",
  "Good night.",
]

pub const forecast_records: List<(Size?, Text)> = [
  (none, "Good evening."),
  (none, "Here is the whether."),
  (none, "Rain by nine."),
  (1, "Here is the weather."),
  (none, "Winds are light."),
  (none, "Son by noon."),
  (4, "Sun by noon."),
  (none, "Good night."),
]

// Disk a gets records 0 to 2 and 5 to 7, and disk b gets 2 to 5.
pub fn written_now() -> Disks {
  var disks = Disks {}, log = disks.open(show: 7)
  for number, (corrects, text) in forecast_records {
    if corrects is some(line) { log.correct(line, text) } else { log.add(text) }
    if number is 2 | 5 { disks.save_after_stall(edit log) } else { disks.save(edit log) }
  }

  disks
}

// The same forecast, as the code from before there was a salvage wrote it. Never change these
// bytes.
pub fn written_before() -> Disks { Disks { a: from_base64(saved_a), b: from_base64(saved_b) } }

const saved_a = [
  "/0NMMoUVcDwBAAAAAAAAAAEAAAAAAAAAAAAAAAAAAAAAAAAAAAAAAAAAAAAAAAAAAAAAAAAAAAAHAAAAAAAAAAAAAAAA",
  "AAAA/0NMMgvbqnUBAAAAAAAAAAEAAAAAAAAAAQAAAAAAAAAAAAAAAAAAAAAAAAAAAAAAAAAAAAAAAAAHAAAAAAAAAA4A",
  "AAAAAAAAR29vZCBldmVuaW5nLv7/Q0wyKbEI7QEAAAAAAAAAAQAAAAAAAAACAAAAAAAAAAEAAAAAAAAAAQAAAAAAAAAB",
  "AAAAAAAAAAcAAAAAAAAAFQAAAAAAAABIZXJlIGlzIHRoZSB3aGV0aGVyLv7/Q0wyiIfLdAEAAAAAAAAAAQAAAAAAAAAD",
  "AAAAAAAAAAEAAAAAAAAAAQAAAAAAAAACAAAAAAAAAAcAAAAAAAAADgAAAAAAAABSYWluIGJ5IG5pbmUu/v9DTDKu23lR",
  "AQAAAAAAAAADAAAAAAAAAAYAAAAAAAAAAQAAAAAAAAACAAAAAAAAAAUAAAAAAAAABwAAAAAAAAANAAAAAAAAAFNvbiBi",
  "eSBub29uLv7/Q0wytvcXRQEAAAAAAAAAAwAAAAAAAAAHAAAAAAAAAAEAAAAAAAAAAwAAAAAAAAAGAAAAAAAAAAcAAAAA",
  "AAAAEAAAAAAAAAD9NCBTdW4gYnkgbm9vbi7+/0NMMuX1hVsBAAAAAAAAAAMAAAAAAAAACAAAAAAAAAABAAAAAAAAAAMA",
  "AAAAAAAABwAAAAAAAAAHAAAAAAAAAAwAAAAAAAAAR29vZCBuaWdodC7+",
]

const saved_b = [
  "/0NMMoUVcDwBAAAAAAAAAAEAAAAAAAAAAAAAAAAAAAAAAAAAAAAAAAAAAAAAAAAAAAAAAAAAAAAHAAAAAAAAAAAAAAAA",
  "AAAA/0NMMgYDZWcBAAAAAAAAAAIAAAAAAAAAAwAAAAAAAAABAAAAAAAAAAEAAAAAAAAAAgAAAAAAAAAHAAAAAAAAAA4A",
  "AAAAAAAAUmFpbiBieSBuaW5lLv7/Q0wyrMeKGQEAAAAAAAAAAgAAAAAAAAAEAAAAAAAAAAEAAAAAAAAAAgAAAAAAAAAD",
  "AAAAAAAAAAcAAAAAAAAAGAAAAAAAAAD9MSBIZXJlIGlzIHRoZSB3ZWF0aGVyLv7/Q0wyj/9hEQEAAAAAAAAAAgAAAAAA",
  "AAAFAAAAAAAAAAEAAAAAAAAAAgAAAAAAAAAEAAAAAAAAAAcAAAAAAAAAEQAAAAAAAABXaW5kcyBhcmUgbGlnaHQu/v9D",
  "TDIAIA/4AQAAAAAAAAACAAAAAAAAAAYAAAAAAAAAAQAAAAAAAAACAAAAAAAAAAUAAAAAAAAABwAAAAAAAAANAAAAAAAA",
  "AFNvbiBieSBub29uLv4=",
]

test "the forecast recovers and opens, whichever code wrote it" {
  var disks = if each(false, true) { written_before() } else { written_now() }
  transcript = captionlog.recover(disks.a, disks.b)
  expect transcript.show == 7 and transcript.record_count() == 8
  expect transcript.lines().join("|") == forecast_lines.join("|")

  var log = disks.open(show: 7)
  log.add("Stay tuned.")
  disks.save(edit log)
  lines = captionlog.recover(disks.a, disks.b).lines().join("|")
  expect lines == forecast_lines.join("|") + "|Stay tuned."
}

test "the forecast has the writes that it always did, and each has grown by 16 bytes" {
  (now, before) = (written_now(), written_before())
  expect without_counts(now.a) == before.a and without_counts(now.b) == before.b
  expect now.a.size == before.a.size + 7 * 16 and now.b.size == before.b.size + 5 * 16
}
