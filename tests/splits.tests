// A log is opened by mistake: while another is running, or without one of the disks.
import captionlog
import ./booth { Booth, captions, is_sure_of }

fn expect_split(booth: Booth, lines: [Text]) {
  expect booth.recover() fails _
  expect captionlog.open(booth.a, booth.b, show: 7) fails _
  expect is_sure_of(booth.salvage(), lines)
}

// A second log opens the disks after ten captions, and then each log adds some of its own.
fn opened_twice(by_first: Size, by_second: Size) -> Booth {
  var booth = Booth {}, first = booth.open()
  booth.broadcast(edit first, 10)
  var second = booth.open()
  booth.broadcast(edit first, by_first)
  booth.broadcast(edit second, by_second, "Bob")
  booth
}

test "a second log's opening doesn't hide what the first goes on to save" {
  expect_split(opened_twice(3590, 0), captions("Ann", 0, 3600))
}

test "opening once with a blank disk doesn't hide what's on the real one" {
  var booth = Booth {}, log = booth.open()
  booth.broadcast(edit log, 3600)
  real = replace(edit booth.a, [])
  expect booth.open().line_count == 0

  booth.a = real
  expect_split(booth, captions("Ann", 0, 3600))
}

test "one more caption shows no split, and two do" {
  booth = opened_twice(1, 0)
  expect booth.recovered_lines() == captions("Ann", 0, 10)
  expect is_sure_of(booth.salvage(), captions("Ann", 0, 10))

  expect_split(opened_twice(2, 0), captions("Ann", 0, 12))
}

test "a salvage of split disks follows the log that got furthest, and the newer on a tie" {
  expect_split(opened_twice(2, 1), captions("Ann", 0, 12))
  for count in [2, 100] {
    expect_split(opened_twice(2, count), captions("Ann", 0, 10) + captions("Bob", 10, 10 + count))
  }
}
