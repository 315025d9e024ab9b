// Disks and receipts outlive the code. These were saved from an earlier version of it, so if a test
// here fails, mend the code, and never the numbers.
import captionlog { Receipt }
import ./rig { from_base64 }

// Two captions and a correction, which stalled on disk a and was reissued on disk b.
const saved_a = from_base64([
  "/0NMMWIKJJcBAAAAAAAAAAEAAAAAAAAAAAAAAAAAAAAAAAAAAAAAAAAAAAAAAAAAAAAAAAAAAAAAAAAAAAAAAP9DTDGpu3W8",
  "AQAAAAAAAAABAAAAAAAAAAEAAAAAAAAAAAAAAAAAAAAAAAAAAAAAAAAAAAAAAAAAFQAAAAAAAABIZXJlIGlzIHRoZSB3aGV0",
  "aGVyLv7/Q0wxbnnpQwEAAAAAAAAAAQAAAAAAAAACAAAAAAAAAAEAAAAAAAAAAQAAAAAAAAABAAAAAAAAABgAAAAAAAAA/TAg",
  "SGVyZSBpcyB0aGUgd2VhdGhlci7+",
])

const saved_b = from_base64([
  "/0NMMWIKJJcBAAAAAAAAAAEAAAAAAAAAAAAAAAAAAAAAAAAAAAAAAAAAAAAAAAAAAAAAAAAAAAAAAAAAAAAAAP9DTDFnkByu",
  "AQAAAAAAAAACAAAAAAAAAAMAAAAAAAAAAQAAAAAAAAABAAAAAAAAAAEAAAAAAAAAHgAAAAAAAAD9MCBIZXJlIGlzIHRoZSB3",
  "ZWF0aGVyLv5SYWluLv4=",
])

const saved_receipts = [
  Receipt { line: 0, record: 0, fingerprint: 13739010959596612720 },
  Receipt { line: 0, record: 1, fingerprint: 12649653703021506606 },
  Receipt { line: 1, record: 2, fingerprint: 17386233474595358558 },
]

test "a caption and its correction get the receipts that they always did" {
  var log = captionlog.open([], [], show: each(0, 7)).0
  expect log.add("Here is the whether.") == saved_receipts[0]
  expect log.correct(0, "Here is the weather.") == saved_receipts[1]
}

test "saved disks open, and their saved receipts are acknowledged" {
  (opened, transcript) = captionlog.open(saved_a, saved_b)
  expect transcript.lines() == ["Here is the weather.", "Rain."] and transcript.show == 0

  var log = opened
  now = MonotonicTime.distant_past()
  while log.next_write(now) is some(write) { log.confirm(write, now) }
  expect saved_receipts.all(receipt => log.is_acknowledged(receipt))
}

test "saved disks are show 0's" {
  transcript = captionlog.recover(saved_a, saved_b)
  expect transcript.lines() == ["Here is the weather.", "Rain."] and transcript.show == 0
  expect captionlog.open(saved_a, saved_b, show: 7) fails :wrong_show(0, 7)
}

// Each fingerprint goes into the next, so the last one stands for them all.
test "odd texts and corrections of far lines get the receipts that they always did" {
  var log = captionlog.open([], []).0
  texts = ["", "a\0b", "é\n", "and the rain should clear by about midnight"]
  for number in 0..70_000 { log.add(texts[number % 4]) }
  for line in [0, 1, 2, 255, 256, 65_536] { log.correct(line, texts[line % 4]) }
  expect log.add("the end").fingerprint == 13542016046252553697
}
