// Reads both disks back into one transcript.

must only panic explicitly

import ../format/frame { Frame, Stamp }
import ../format/record
import ./merge
import ./transcript { Transcript }

// Damage that no stall or crash can cause. The numbers count records from the start of the log.
pub type Damaged = missing_write(Size) | invalid_write(Size)

pub Damaged is Shown {
  fn text(self) -> Text {
    match self {
      :missing_write(end) => "the write that ends after {end} records is on neither disk"
      :invalid_write(end) => "the write that ends after {end} records wasn't made by this log"
    }
  }
}

// `tip` is the stamp of the history's last write.
pub data Recovered { transcript: Transcript, tip: Stamp }

pub fn recover(disk_a: [u8], disk_b: [u8]) -> Recovered fails Damaged {
  history = merge.stitch(frame.scan(disk_a) + frame.scan(disk_b)) catch missing {
    fail Damaged.missing_write(missing.stamp.end)
  }

  var found = transcript.empty()
  for write in history {
    stamp = write.link.stamp
    if not stamp.is_plausible() or not replay(edit found, write) {
      fail Damaged.invalid_write(stamp.end)
    }
  }

  Recovered { transcript: found, tip: merge.tip(history) }
}

// Returns false unless the write holds exactly the records that its stamp promises.
fn replay(edit found: Transcript, write: Frame) -> Bool {
  var rest = write.payload
  while record.split_first(rest) is some((next, after)) {
    decreases rest.size

    if not transcript.apply(edit found, next) { return false }
    rest = after
  }

  rest.is_empty() and found.record_count() == write.link.stamp.end
}
