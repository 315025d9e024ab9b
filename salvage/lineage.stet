// For proofs only: what a write tells of other sessions' records. The writer is proved to keep
// this true of its ledger (proved.stet), and a salvage relies on it.

import ../format/frame { Frame }
import ../format/record { Record }
import ../recovery/ledger { Issued, Ledger }
import ../recovery/splits

// True if two lists have the same records among their first `count`, as far as both go.
pub spec fn agree(one: [Record], other: [Record], count: Int) -> Bool {
  every number in 0..min(count, min(one.size, other.size)) { one[number] == other[number] }
}

// What a write shows to have been acknowledged. An opening shows nothing.
pub spec fn acknowledged_by(write: Issued) -> Int {
  if write.link.previous.end < write.link.stamp.end { write.link.previous.end } else { 0 }
}

// The writes of one session agree, what a session recovered is from the one before it, every later
// session recovered what was acknowledged, and every later write has it.
pub spec fn holds(issued: Ledger) -> Bool {
  every write in issued.writes {
    session = write.link.stamp.session
    write.recovered <= write.link.previous.end
      and (write.link.previous.session + 1 != session or write.recovered == write.link.previous.end)
      and every other in issued.writes {
        (other.link.stamp.session != session
            or agree(write.records, other.records, write.records.size))
          and (other.link.stamp.session + 1 != session
            or agree(write.records, other.records, write.recovered))
          and (other.link.stamp.session <= session or acknowledged_by(write) <= other.recovered)
          and (other.link.stamp < write.link.stamp
            or acknowledged_by(write) <= other.records.size
              and agree(write.records, other.records, acknowledged_by(write)))
      }
  }
}

// True if a frame is this write, as either today's code or older code makes it.
pub spec fn is_copy_of(found: Frame, write: Issued) -> Bool {
  write.link == found.link
    and ledger.carries(found, write.records)
    and if found.counts is some(counts) {
      counts.recovered == write.recovered
        and counts.lines == record.captions_in(write.records[..write.link.previous.end])
    }
}

// True if these frames are some of a ledger's writes. Any of the others may be lost.
pub spec fn vouches_for(issued: Ledger, frames: [Frame]) -> Bool {
  issued.is_sound() and holds(issued) and every found in frames {
    found.link.stamp.is_plausible() and any write in issued.writes { is_copy_of(found, write) }
  }
}

pub proof fn never_split(issued: Ledger, frames: [Frame]) {
  require vouches_for(issued, frames)

  claim not splits.has_split(frames)
}
