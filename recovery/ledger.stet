// For proofs only: a list of every write that any session has made, and what it stands for. The
// writer is proved to keep such a list sound (proved.stet), and recovery to follow it.

import ../format/frame { Frame, Link, Stamp, origin }
import ../format/record { Record }
import ../format/zeros
import ./merge
import ./transcript

// `records` is all that the write's log had, from the very first record to the write's last. The
// log recovered the first `recovered` of them when it was opened.
pub spec data Issued { link: Link, records: List<Record>, recovered: Size }

pub spec data Ledger { writes: List<Issued> }

// `every records: List<Record>` would only cover the lists that fit in memory.
pub spec data Script { records: List<Record> }

// A stamp names one list of records, and a write only adds to those of the one that it follows.
pub spec fn Ledger.is_sound(self) -> Bool {
  every write in @writes {
    write.link.previous < write.link.stamp
      and write.link.previous.end <= write.link.stamp.end
      and write.link.stamp.end == write.records.size
      and transcript.is_coherent(write.records)
      and every other in @writes {
        (other.link.stamp != write.link.stamp or other.records == write.records)
          and (other.link.stamp != write.link.previous or other.records.is_prefix_of(write.records))
      }
  }
}

pub spec fn Ledger.has(self, stamp: Stamp) -> Bool {
  any write in @writes { write.link.stamp == stamp }
}

pub spec fn Ledger.with_write(self, write: Issued) -> Ledger {
  Ledger { writes: @writes + [write] }
}

// The records up to the end of the write that has this stamp.
pub spec fn Ledger.records_at(self, stamp: Stamp) -> List<Record> {
  @writes.first_where(write => write.link.stamp == stamp)?.records else []
}

// True if each of these frames is one of the ledger's writes, and the ledger is sound.
pub spec fn Ledger.explains(self, frames: [Frame]) -> Bool {
  opaque

  @is_sound() and every found in frames { found.link.stamp.is_plausible() and @lists(found) }
}

pub spec fn Ledger.lists(self, found: Frame) -> Bool {
  any write in @writes { write.link == found.link and carries(found, write.records) }
}

// True if a write's payload is exactly those of the records that its link names.
pub spec fn carries(write: Frame, records: [Record]) -> Bool {
  start = write.link.previous.end
  end = write.link.stamp.end
  start <= end <= records.size
    and zeros.restored(write.payload) == record.payload_of(records[start..end])
}

// True if a history carries all of these records, from the first to the last.
pub spec fn tells(history: [Frame], records: [Record]) -> Bool {
  opaque

  merge.is_unbroken(history)
    and merge.tip(history).end == records.size
    and transcript.is_coherent(records)
    and every write in history { write.link.stamp.is_plausible() and carries(write, records) }
}

// The path to a write holds the records that its log had, whichever sessions wrote them.
pub proof fn path_tells_its_tip(ledger: Ledger, history: [Frame]) {
  require ledger.explains(history), merge.is_unbroken(history)

  claim tells(history, ledger.records_at(merge.tip(history)))

  records = ledger.records_at(merge.tip(history))
  prove every at in 0..history.size { carries(history[at], records) } by {
    path_only_adds(ledger, history, at)
  }
}

pub proof fn path_only_adds(ledger: Ledger, history: [Frame], at: Int) {
  require ledger.explains(history), merge.is_unbroken(history), 0 <= at < history.size
  decreases history.size - at

  claim ledger.records_at(history[at].link.stamp)
    .is_prefix_of(ledger.records_at(merge.tip(history)))

  if at + 1 < history.size { path_only_adds(ledger, history, at + 1) }
}
