// Two disks on which a test lands each write by hand, and other helpers that several tests share.
// A write takes no time here, unless the test moves the clock. booth.tests has disks that do.
import captionlog { CaptionLog, Options, Write }
import codec
import ../format/frame

pub fn at(elapsed: Duration) -> MonotonicTime { MonotonicTime.distant_past() + elapsed }

pub data Disks { a: List<u8> = [], b: List<u8> = [], now: MonotonicTime = at(0s) }

// Opens a log, and has both disks confirm its opening.
pub fn Disks.open(edit self, options: Options = Options {}, show: u64 = 0) -> CaptionLog {
  var log = captionlog.open(@a, @b, options, show).0
  @save_one_round(edit log)
  log
}

// Takes the log's next write, and doesn't land it.
pub fn Disks.stall(self, edit log: CaptionLog) -> Write {
  log.next_write(@now) else panic("no write")
}

// Takes every write that the log wants now, and lands none of them.
pub fn Disks.stall_all(self, edit log: CaptionLog) -> List<Write> {
  var writes = List<Write>()
  while log.next_write(@now) is some(write) { writes.push(write) }
  writes
}

pub fn Disks.land(edit self, write: Write) {
  if write.disk == :a { @a.extend(write.bytes) } else { @b.extend(write.bytes) }
}

pub fn Disks.confirm(edit self, edit log: CaptionLog, write: Write) {
  @land(write)
  log.confirm(write, @now)
}

// Confirms each write before it asks for the next, until the log wants no more.
pub fn Disks.save(edit self, edit log: CaptionLog) {
  while log.next_write(@now) is some(write) { @confirm(edit log, write) }
}

// Confirms the writes that the log wants now, and doesn't ask for those that follow from that.
pub fn Disks.save_one_round(edit self, edit log: CaptionLog) {
  for write in @stall_all(edit log) { @confirm(edit log, write) }
}

// The next write stalls, and lands after its reissue is confirmed.
pub fn Disks.save_after_stall(edit self, edit log: CaptionLog) {
  stalled = @stall(edit log)
  @now += 10ms
  @save(edit log)
  @confirm(edit log, stalled)
}

pub fn from_base64(lines: [Str]) -> List<u8> {
  codec.from_base64(lines.join("")) else panic("not base64")
}

// A disk as the code from before there was a salvage would have written it.
pub fn without_counts(disk: [u8]) -> List<u8> {
  frame.scan(disk).flat_map(found => frame.encode(found.link, found.payload, none))
}
