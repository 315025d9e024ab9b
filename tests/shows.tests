// Several shows run at once, and their disks and writes get mixed up.
import captionlog { CaptionLog, Write }

fn at(elapsed: Duration) -> MonotonicTime { MonotonicTime.distant_past() + elapsed }

type Disks { a: List<u8> = [], b: List<u8> = [] }

fn Disks.land(edit self, write: Write) {
  if write.disk == :a { @a.extend(write.bytes) } else { @b.extend(write.bytes) }
}

fn writes_of(edit log: CaptionLog, elapsed: Duration = 0s) -> List<Write> {
  var writes = List<Write>()
  while log.next_write(at(elapsed)) is some(write) { writes.push(write) }
  writes
}

fn Disks.save(edit self, edit log: CaptionLog, elapsed: Duration = 0s) {
  for write in writes_of(edit log, elapsed) {
    @land(write)
    log.confirm(write, at(elapsed))
  }
}

fn Disks.open(edit self, show: u64) -> CaptionLog {
  var log = captionlog.open(@a, @b, show: show).0
  @save(edit log)
  log
}

// Logs eight lines, and switches from disk a to b at the third.
fn eight_lines(show: u64, title: Str) -> Disks {
  var disks = Disks {}, log = disks.open(show)
  for line in 0..8 {
    log.add("{title} {line}")
    if line == 2 { _ = writes_of(edit log, 2s) }
    disks.save(edit log, line * 1s + 500ms)
  }

  expect log.acknowledged() == 8 and log.era() == 2
  disks
}

test "one disk from each of two shows is refused" {
  news = eight_lines(7, "news")
  golf = eight_lines(8, "golf")
  expect captionlog.recover(news.a, golf.b) fails _
}

test "a show's disks don't open as another's" {
  news = eight_lines(7, "news")
  expect captionlog.open(news.a, news.b, show: 8) fails _
}

test "another show's write acknowledges nothing" {
  var english_disks = Disks {}, english = english_disks.open(7)
  var spanish_disks = Disks {}, spanish = spanish_disks.open(8)
  english.add("Good evening.")
  receipt = spanish.add("Buenas noches.")
  foreign = writes_of(edit english)[0]
  own = writes_of(edit spanish)[0]

  spanish.confirm(foreign, at(1ms))
  expect spanish.acknowledged() == 0 and spanish.deadline() == at(10ms)
  spanish.confirm(own, at(2ms))
  expect spanish.is_acknowledged(receipt)
}
