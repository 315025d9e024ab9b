// Tells which of the writes on damaged disks have survived, and whose they are.

must only panic explicitly

import ../format/frame { Frame }
import ../recovery/ledger { Ledger }
import ../recovery/recovery { Damaged }
import ../recovery/shows
import ./lineage { vouches_for }
import ./typed

// On older disks the checksum leaves out a write's version, so one bad byte can make any show's
// write pass for show 0's. On another show's disks, a write that looks like that is damaged.
fn is_whole(write: Frame, show: u64) -> Bool { show == 0 or not write.may_have_lost_its_id() }

// Returns the writes' show. If there seem to be two, it first drops the writes that aren't whole.
pub fn identify_show(edit writes: List<Frame>) -> u64 fails Damaged {
  shows.identify(writes, none) catch :mixed_shows(one, other) {
    writes.retain(write => is_whole(write, one) and is_whole(write, other))
    shows.identify(writes, none)
  }
}

// Leaves out each write that contradicts itself.
pub fn valid_among(take writes: List<Frame>) -> List<Frame> {
  claim every write in result {
    write.link.previous.end <= write.link.stamp.end and (old writes).has(write)
  }

  claim every issued: Ledger {
    if vouches_for(issued, old writes) { result == old writes }
  }

  writes.retain(write => typed.all_in(write) is not none)
  writes
}

pub fn may_lack_its_end(disk: [u8]?, show: u64) -> Bool {
  claim result == not ends_well(disk, show)

  bytes = disk else return true
  not (bytes.is_empty() or frame.ends_in(bytes, last => is_whole(last, show)))
}

// True if a disk can be read, and is empty or ends in a whole write.
pub spec fn ends_well(disk: [u8]?, show: u64) -> Bool {
  disk is some(bytes)
    and (bytes.is_empty() or any start in 0..bytes.size { ends_from(bytes, start, show) })
}

spec fn ends_from(disk: [u8], start: Int, show: u64) -> Bool {
  any last: Frame {
    frame.lies_last(disk, start, last) and (show == 0 or not last.may_have_lost_its_id())
  }
}
