// A log is opened by mistake: while another is running, or without one of the disks.
import captionlog { Damaged, Gap }
import ../format/frame { Link }
import ./booth { Booth, captions, is_sure_of }
import ./rig { Disks, without_counts }

fn expect_split(booth: Booth, lines: [Text]) {
  expect booth.recover() fails :split
  expect captionlog.open(booth.a, booth.b, show: 7) fails :split
  expect booth.salvage().is_split and is_sure_of(booth.salvage(), lines)
}

// A second log opens the disks after ten captions, and then each log adds some of its own.
fn opened_twice(by_first: Size, by_second: Size) -> Booth {
  var booth = Booth {}, first = booth.open()
  booth.type_lines(edit first, 10)
  var second = booth.open()
  booth.type_lines(edit first, by_first)
  booth.type_lines(edit second, by_second, "Bob")
  booth
}

test "a second log's opening doesn't hide what the first goes on to save" {
  expect_split(opened_twice(3590, 0), captions("Ann", 0, 3600))
}

test "opening once with a blank disk doesn't hide what's on the real one" {
  var booth = Booth {}, log = booth.open()
  booth.type_lines(edit log, 3600)
  real = replace(edit booth.a, [])
  expect booth.open().line_count == 0

  booth.a = real
  expect_split(booth, captions("Ann", 0, 3600))
}

test "the wrong show, or two shows, is reported before a split" {
  var booth = Booth {}, log = booth.open()
  for text in ["One.", "Two."] { booth.say(edit log, text) }
  real = replace(edit booth.a, [])
  _ = booth.open()
  booth.a = real
  expect captionlog.open(booth.a, booth.b, show: 7) fails :split
  expect captionlog.open(booth.a, booth.b, show: 8) fails :wrong_show(7, 8)

  var golf = Disks {}, other = golf.open(show: 8)
  other.add("Fore!")
  booth.b.extend(golf.stall(edit other).bytes)
  expect booth.recover() fails :mixed_shows(7, 8)
  expect booth.salvage() fails :mixed_shows(7, 8)
}

test "one more caption shows no split, and two do" {
  booth = opened_twice(1, 0)
  expect booth.recovered_lines() == captions("Ann", 0, 10)
  expect not booth.salvage().is_split and is_sure_of(booth.salvage(), captions("Ann", 0, 10))

  expect_split(opened_twice(2, 0), captions("Ann", 0, 12))
}

test "a salvage of split disks follows the log that got furthest, and the newer on a tie" {
  expect_split(opened_twice(2, 1), captions("Ann", 0, 12))
  for count in [2, 100] {
    expect_split(opened_twice(2, count), captions("Ann", 0, 10) + captions("Bob", 10, 10 + count))
  }
}

expect "{Damaged.split}".starts_with("the disks are split")

fn only(disk: [u8], is_left: fn(Link) -> Bool) -> List<u8> {
  frame.scan(disk)
    .filter(write => is_left(write.link))
    .flat_map(write => frame.encode(write.link, write.payload, write.counts))
}

// Ann's log reaches 60 captions. Bob's recovered 10 and reaches 110, but has lost all before 50.
test "a gap in one log's captions isn't filled with the other's" {
  booth = opened_twice(50, 100)
  var left = only(booth.a, link => link.stamp.session == 1 or link.previous.end >= 50)
  is_older = each(false, true)
  if is_older { left = without_counts(left) }
  expect captionlog.recover(left, []) fails :split

  salvage = captionlog.salvage(left, [])
  expect salvage.is_split and salvage.record_count() == 110
  expect salvage.gaps is [Gap { first, size, .. }] and first + size == 50
  expect salvage.gaps[0].first == if is_older { 0 } else { 10 }
}

test "nor is it if only the opening of a log that died shows the split" {
  var booth = Booth {}, ann = booth.open()
  booth.type_lines(edit ann, 2)
  var bob = booth.open(), dead = captionlog.open(booth.a, booth.b, show: 7).0
  booth.type_lines(edit bob, 2, "Bob")
  bob = booth.open()
  booth.type_lines(edit bob, 3, "Bob")
  booth.type_lines(edit ann, 3)
  booth.run_for(edit dead, 1s)

  salvage = captionlog.salvage(only(booth.a, link => link.stamp.session != 2), [])
  expect salvage.is_split and salvage.record_count() == 7
  expect salvage.gaps is [Gap { first: 0, size: 4, .. }]
}

// Both logs open before either's opening lands, so nothing but Bob's switch makes his the newer.
test "two logs with one session number are split if the newest write has too few records" {
  var disks = Disks {}, bob = captionlog.open([], [], show: 7).0, ann = disks.open(show: 7)
  for text in ["One.", "Two.", "Three."] {
    ann.add(text)
    disks.save(edit ann)
  }

  disks.save(edit bob)
  bob.add("Other.")
  disks.save_after_stall(edit bob)
  expect captionlog.recover(disks.a, disks.b) fails :split
  salvage = captionlog.salvage(disks.a, disks.b)
  expect salvage.is_split and salvage.line(2) == :sure("Three.")
}
