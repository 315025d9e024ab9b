// Reads both disks back into one transcript.

must only panic explicitly

import ../format/frame { Frame, Stamp }
import ../format/record { Record }
import ./merge
import ./transcript { Transcript }

// Damage that no stall or crash can cause. The numbers count records from the start of the log.
pub type Damaged = missing_write(Size) | invalid_write(Size)

pub Damaged is Shown {
  fn text(self) -> Text {
    match self {
      :missing_write(end) => "the write that ends after {end} records is on neither disk"
      :invalid_write(end) => "the write that ends after {end} records wasn't made by this log"
    }
  }
}

// `tip` is the stamp of the history's last write.
pub data Recovered { transcript: Transcript, tip: Stamp }

pub fn recover(disk_a: [u8], disk_b: [u8]) -> Recovered fails Damaged {
  claim if succeeds { result.transcript.record_count() == result.tip.end }

  history = merge.stitch(frame.scan(disk_a) + frame.scan(disk_b)) catch missing {
    fail Damaged.missing_write(missing.stamp.end)
  }

  Recovered { transcript: transcribe(history), tip: merge.tip(history) }
}

// True if a write's payload is exactly those of the records that its link names.
pub spec fn carries(write: Frame, records: [Record]) -> Bool {
  start = write.link.previous.end
  end = write.link.stamp.end
  start <= end <= records.size and write.payload == record.payload_of(records[start..end])
}

// True if a history carries all of these records, from the first to the last.
spec fn tells(history: [Frame], records: [Record]) -> Bool {
  merge.is_unbroken(history)
    and merge.tip(history).end == records.size
    and transcript.is_coherent(records)
    and every write in history { write.link.stamp.is_plausible() and carries(write, records) }
}

fn transcribe(history: [Frame]) -> Transcript fails Damaged {
  claim if succeeds { result.record_count() == merge.tip(history).end }
  claim every records: List<Record> {
    if tells(history, records) { succeeds and result.holds(records) }
  }

  var found = transcript.empty()
  for done, write in history {
    invariant found.record_count() == merge.tip(history[..done]).end
    invariant every records: List<Record> {
      if tells(history, records) { found.holds(records[..merge.tip(history[..done]).end]) }
    }

    stamp = write.link.stamp
    if not stamp.is_plausible() or not replay(edit found, write) {
      fail Damaged.invalid_write(stamp.end)
    }
  }

  found
}

// Returns false unless the write holds exactly the records that its stamp promises.
fn replay(edit found: Transcript, write: Frame) -> Bool {
  spec start = write.link.previous.end
  spec end = write.link.stamp.end
  claim every records: List<Record> {
    if goes_on_from(old found, write, records) { result and found.holds(records[..end]) }
  }

  var rest = write.payload
  spec var number: Int = start
  while record.split_first(rest) is some((next, after)) {
    invariant every records: List<Record> {
      if goes_on_from(old found, write, records) {
        start <= number <= end
          and found.holds(records[..number])
          and rest == record.payload_of(records[number..end])
      }
    }

    decreases rest.size

    prove every records: List<Record> {
      if goes_on_from(old found, write, records) {
        number < end
          and next == records[number]
          and after == record.payload_of(records[number + 1..end])
          and records[..number + 1] == records[..number] + [next]
      }
    } by {
      prove number < end
      record.payload_splits(records, number, number + 1, end)
    }

    if not transcript.apply(edit found, next) { return false }
    rest = after
    spec number += 1
  }

  prove every records: List<Record> {
    if goes_on_from(old found, write, records) { number == end }
  } by {
    if number < end {
      record.payload_splits(records, number, number + 1, end)
      prove rest.starts_with(record.bytes_of(records[number]))
    }
  }

  rest.is_empty() and found.record_count() == write.link.stamp.end
}

spec fn goes_on_from(found: Transcript, write: Frame, records: [Record]) -> Bool {
  transcript.is_coherent(records)
    and carries(write, records)
    and found.holds(records[..write.link.previous.end])
}
