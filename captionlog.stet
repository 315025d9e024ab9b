// A log for live captions that switches between two disks when one hesitates.
//
// A CaptionLog does no input or output, and never waits. Its caller passes in the time, makes the
// writes that it asks for, and confirms each one when it's durable.
//
// A disk only has to append. A write may take any time, be torn by a crash, or land after the log
// has been opened again. But it must land in one run of bytes, and never over what's already there.

pub module

must only panic explicitly

import ./format/frame { Counts, Link }
import ./format/record
import ./format/zeros
import ./recovery/recovery
import ./recovery/transcript
import ./salvage/salvage as salvaging
import ./writer/backlog { Backlog }
import ./writer/dispatcher { Dispatcher, Order }
import ./writer/fingerprint
import ./writer/lane { Flight }
import ./writer/options as tuning
import ./writer/prober { is_probe }

pub type Damaged = recovery.Damaged
pub type DiskId = dispatcher.DiskId
pub type Gap = salvaging.Gap
pub type Line = salvaging.Line
pub type Options = tuning.Options
pub type Record = record.Record
pub type Salvage = salvaging.Salvage
pub type Transcript = transcript.Transcript

// It's unique because a copy would give the same numbers to different records.
pub unique type CaptionLog {
  internal readonly dispatcher: Dispatcher,
  backlog: Backlog,
  batch_bytes: Size,
  fingerprints: List<u64>,
  pub readonly line_count: Size,
}
  // The backlog and the dispatcher agree, and each write that's under way ends where a batch does.
  claim @backlog.records.size == @dispatcher.record_count
  claim @backlog.sent == @dispatcher.newest.end and @backlog.released() == @dispatcher.durable.end
  claim @backlog.widest <= @dispatcher.batch_records()
  claim every disk: DiskId {
    if @dispatcher.link_on(disk) is some(link) and link.stamp.end > @dispatcher.durable.end {
      @backlog.is_boundary(link.stamp.end)
    }
  }

  claim @line_count == transcript.lines_after(@backlog.records).size
  claim fingerprint.are_for(@fingerprints, @backlog.records)

// The line that a caption or a correction is for, and its number among the records. Both are
// counted from 0. It's safe from a crash once `is_acknowledged` says so.
//
// A lost record's numbers are used again. The fingerprint, a hash of this record and all those
// before it, lets a reopened log tell the two apart.
pub data Receipt { line: Size, record: Size, fingerprint: u64 }

// Bytes to append to a disk.
pub type Write {
  pub readonly disk: DiskId,
  pub readonly bytes: List<u8>,
  internal readonly link: Link,
  internal readonly counts: Counts,
}
  claim @bytes.size >= frame.header_size(@link.show)
    and frame.spells(@bytes, @link, @counts, @bytes[frame.header_size(@link.show)..])
  claim not @bytes[frame.header_size(@link.show)..].has(0)

// Merges the contents of both disks into one transcript. It refuses disks of two shows, and split
// ones, on which a log was opened without records that another had acknowledged.
pub fn recover(disk_a: [u8], disk_b: [u8]) -> Transcript fails Damaged {
  recovery.recover(disk_a, disk_b).transcript
}

// Gives all that can be trusted on damaged disks, and says what's missing. Pass none for a disk
// that can't be read. It fails only on disks of two shows.
pub fn salvage(disk_a: [u8]?, disk_b: [u8]?) -> Salvage fails Damaged {
  salvaging.of(disk_a, disk_b)
}

// Recovers the transcript, and returns a log that goes on from it. For a new log, both disks are
// empty. Pass all that's durable on each and nothing that isn't, and stop using any earlier log.
//
// Give each show its own id. Disks that belong to another are refused.
pub fn open(
  disk_a: [u8],
  disk_b: [u8],
  options: Options = Options {},
  show: u64 = 0,
) -> (CaptionLog, Transcript) fails Damaged {
  claim succeeds == (recovery.recover(disk_a, disk_b, show) succeeds)
  claim if succeeds {
    found = recovery.recover(disk_a, disk_b, show)
    result.1 == found.transcript
      and result.0.records() == found.transcript.records()
      and result.0.dispatcher == Dispatcher.new(show, found.tip, options)
  }

  found = recovery.recover(disk_a, disk_b, show)
  log = CaptionLog {
    dispatcher: Dispatcher.new(show, found.tip, options),
    backlog: Backlog.new(found.tip.end, proof_only(found.transcript.records())),
    batch_bytes: options.batch_bytes,
    fingerprints: fingerprint.all_in(found.transcript),
    line_count: found.transcript.line_count(),
  }

  (log, found.transcript)
}

// Adds a line to the transcript.
pub fn CaptionLog.add(edit self, text: Str) -> ignorable Receipt {
  claim not @is_acknowledged(result) and result.line == old @line_count
  claim @records() == (old self).records() + [:caption(text)]
  claim result.record == (old self).records().size and result.is_for(@records())

  @push(@line_count, :caption(text))
}

pub data NoSuchLine { line: Int }

pub NoSuchLine is Shown {
  fn text(self) -> Text { "there is no line {@line} to correct" }
}

// Gives a line new text. The line needn't be acknowledged yet.
pub fn CaptionLog.correct(edit self, line: Int, text: Str) -> ignorable Receipt fails NoSuchLine {
  claim fails == not (0 <= line < old @line_count)
  claim if fails { identical(self, old self) } else { not @is_acknowledged(result) }
  claim if succeeds {
    result.line == line
      and result.record == (old self).records().size
      and result.is_for(@records())
      and @records() == (old self).records() + [:correction(result.line, text)]
  }

  if line < 0 or line >= @line_count { fail NoSuchLine { line } }
  @push(line, :correction(line, text))
}

// Keeps new records off a disk, except while the other is stalled. It copies none that are there
// already. One disk at most is marked, so this clears the other's mark. The mark isn't saved.
pub fn CaptionLog.mark_worn(edit self, disk: DiskId) {
  claim @worn_disk() == disk and @records() == (old self).records()
  claim @acknowledged() == (old self).acknowledged() and @era() == (old self).era()
  claim @dispatcher.ordered == old @dispatcher.ordered

  @dispatcher.set_worn(disk)
}

// Lets the log choose either disk again, by what it has learned of them.
pub fn CaptionLog.clear_worn(edit self) {
  claim @worn_disk() is none and @records() == (old self).records()
  claim @acknowledged() == (old self).acknowledged() and @era() == (old self).era()
  claim @dispatcher.ordered == old @dispatcher.ordered

  @dispatcher.set_worn(none)
}

// Returns a write to start now. Call it until it returns none: after `open`, `add`, `correct`,
// `confirm`, `mark_worn` and `clear_worn`, and when the deadline comes. Not every write holds
// records: the first two are the opening, one for each disk, and a later one may be a probe of the
// spare.
pub fn CaptionLog.next_write(edit self, now: MonotonicTime) -> Write? {
  claim @acknowledged() == (old self).acknowledged()
  claim if result is some(write) { write.link.show == @dispatcher.show }

  // It returns none only if nothing is held up. Each write is one of those that rule 5 counts.
  claim if result is some(write) {
    @dispatcher.ordered == old @dispatcher.ordered + [write.link]
      and (old @dispatcher).link_on(write.disk) is none
      and @dispatcher.flight_on(write.disk)
        == Flight { link: write.link, started: now, extra: 2ms * (write.bytes.size / 2000) }
      and @dispatcher.flight_on(write.disk.other())
        == (old @dispatcher).flight_on(write.disk.other())
  } else {
    @dispatcher.is_prompt_at(now) and @dispatcher.is_as_before(old @dispatcher)
  }

  // Rule 14: the first two writes are the opening, one for each disk, and no later one is.
  claim if old @dispatcher.next_to_ask is some(disk) {
    result is some(write)
      and write.disk == disk
      and dispatcher.is_opening(write.link)
      and write.link.stamp == @dispatcher.opening
  } else {
    result?.link.stamp != @dispatcher.opening
  }

  // After those, a log whose records are all acknowledged asks for one probe at most.
  claim if not (old @dispatcher).is_asking_for_opening() and @acknowledged() == @record_count() {
    @dispatcher.has_considered_probe()
      and if result is some(write) {
        is_probe(write.link) and not (old @dispatcher).has_considered_probe()
      }
  }

  // Rule 12. A worn disk gets the empty opening, and after that only what a stall would hold up.
  claim if result is some(write) and write.disk == @worn_disk() {
    if (old @dispatcher).is_asking_for_opening() {
      dispatcher.is_opening(write.link)
    } else {
      (old @dispatcher).is_stalled_at(write.disk.other(), now)
        and write.link.previous.end < write.link.stamp.end
    }
  }

  // The log leaves it as soon as it can, whatever the share, and that writes nothing twice.
  claim if (old @dispatcher).can_leave_worn() {
    result is some(write)
      and write.disk != @worn_disk()
      and write.link.previous.end < write.link.stamp.end
      and @era() == (old self).era() + 1
      and @rewritten() == (old self).rewritten()
  }

  // A write is one frame, whose payload is exactly the records that its link names.
  claim @records() == (old self).records()
  claim if result is some(write) {
    named = @records()[write.link.previous.end..write.link.stamp.end]
    zeros.restored(write.bytes[frame.header_size(write.link.show)..]) == record.payload_of(named)
  }

  // Its counts are true. A probe stands before the first record of all.
  claim if result is some(write) {
    write.counts.lines == record.captions_in(@records()[..write.link.previous.end])
      and write.counts.recovered == if is_probe(write.link) { 0 } else { @dispatcher.opening.end }
  }

  order = try @dispatcher.next_order(now, @backlog.reach())
  if is_probe(order.link) {
    return write_for(order, Counts { lines: 0, recovered: 0 }, [])
  }

  @backlog.note_sent(order.link.stamp.end)
  proof record.payload_has_no_reserved_bytes(@backlog.records[@backlog.released()..@backlog.sent])
  lines = @backlog.lines_released() else @line_count
  counts = Counts { lines, recovered: @dispatcher.recovered }
  write_for(order, counts, zeros.hide(@backlog.outstanding()))
}

fn write_for(order: Order, counts: Counts, payload: [u8]) -> Write {
  proved require not payload.has(0) and not payload.has(0xff)

  Write {
    disk: order.disk,
    bytes: frame.encode(order.link, payload, counts),
    link: order.link,
    counts,
  }
}

// Reports that a write is durable, however late. Reporting it again does no harm. If a write fails,
// don't confirm it, but append all its bytes again until that works. The log sees only a stall.
// A write of another show is ignored.
pub fn CaptionLog.confirm(edit self, write: Write, now: MonotonicTime) {
  // It acknowledges nothing past this write, and the write leaves no gap before it.
  claim if @dispatcher.durable != old @dispatcher.durable {
    @acknowledged() == write.link.stamp.end
      and write.link.previous.end <= old @dispatcher.durable.end
  }

  // A write that was under way frees its disk, and has its records acknowledged at once. Any other
  // is ignored.
  claim if (old @dispatcher).link_on(write.disk) == write.link {
    @acknowledged() == max(old @dispatcher.durable.end, write.link.stamp.end)
      and @dispatcher.flight_on(write.disk) is none
      and @dispatcher.flight_on(write.disk.other())
        == (old @dispatcher).flight_on(write.disk.other())
  } else {
    identical(@dispatcher, old @dispatcher)
  }

  claim @records() == (old self).records() and @dispatcher.ordered == old @dispatcher.ordered

  // Another show's write changes nothing.
  claim if write.link.show != @dispatcher.show { identical(@dispatcher, old @dispatcher) }

  @dispatcher.finish(Order { disk: write.disk, link: write.link }, now)
  @backlog.release(@dispatcher.durable.end)
}

// When `next_write` will stop waiting for a stalled disk, unless a write is confirmed first.
pub fn CaptionLog.deadline(self) -> MonotonicTime? { @dispatcher.deadline() }

// How many records are acknowledged. They're always the first ones.
//
// It's 0 until the log's first write is confirmed. Recovery can find records that were never
// acknowledged, and until then a late write and another crash could still drop those.
pub fn CaptionLog.acknowledged(self) -> Size {
  if @dispatcher.active is none { 0 } else { @dispatcher.durable.end }
}

// The receipt may be from before the log was reopened.
pub fn CaptionLog.is_acknowledged(self, receipt: Receipt) -> Bool {
  claim result == receipt.is_for(@records()[..@acknowledged()])

  receipt.record < @acknowledged() and receipt.fingerprint == @fingerprints[receipt.record]
}

// How many captions and corrections there are, with those that were recovered.
pub fn CaptionLog.record_count(self) -> Size { @dispatcher.record_count }

// How many records have been sent to both disks since the log was opened.
pub fn CaptionLog.rewritten(self) -> Size { @dispatcher.rewritten }

// A new log is in era 1, and each switch starts the next. A reopened log starts the one after the
// last that reached a disk, so a crash can set this back.
pub fn CaptionLog.era(self) -> Size { @dispatcher.newest.era }

// The disk that gets the writes, until the next switch. It's none until one has answered.
pub fn CaptionLog.active_disk(self) -> DiskId? { @dispatcher.active }

// The disk that's marked as worn, if either is.
pub fn CaptionLog.worn_disk(self) -> DiskId? { @dispatcher.worn }

// What the log has learned of a disk. It's none until that disk has answered.
pub fn CaptionLog.usual_delay(self, disk: DiskId) -> Duration? { @dispatcher.usual_delay(disk) }

// The records that were recovered, and then those that were added, in order.
pub spec fn CaptionLog.records(self) -> List<Record> { @backlog.records }

// True if these records begin with the ones that a log had when it gave this receipt, as far as a
// hash can tell.
pub spec fn Receipt.is_for(self, records: [Record]) -> Bool {
  @record < records.size and @fingerprint == fingerprint.of(records[..@record + 1])
}

fn CaptionLog.push(edit self, line: Size, next: Record) -> Receipt {
  claim @records() == (old self).records() + [next]
  claim @dispatcher.ordered == old @dispatcher.ordered
  claim every disk: DiskId {
    @dispatcher.flight_on(disk) == (old @dispatcher).flight_on(disk)
  }

  claim @acknowledged() == (old self).acknowledged()
  claim result.record == (old self).record_count() and @record_count() == result.record + 1
  claim result.line == line and result.is_for(@records())

  number = @record_count()
  @dispatcher.add_record()
  @backlog.push(
    next,
    @dispatcher.record_count,
    @line_count,
    @batch_bytes,
    @dispatcher.batch_records(),
  )
  fingerprint.push(edit @fingerprints, next)
  if next is :caption(_) { @line_count += 1 }
  Receipt { line, record: number, fingerprint: @fingerprints[number] }
}
