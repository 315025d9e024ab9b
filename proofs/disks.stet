// The bytes of two disks that only append, and what a scan of them finds.

import ../captionlog { DiskId, Write }
import ../format/frame { Frame, Stamp, origin }
import ../recovery/ledger { Ledger }
import ../recovery/merge

pub data Disks { a: List<u8>, b: List<u8> }

pub fn Disks.append(edit self, disk: DiskId, bytes: [u8]) {
  claim every stamp: Stamp {
    if (old self).hold(stamp) { @hold(stamp) }
  }

  claim every show: u64 {
    if (old self).name(show) { @name(show) }
  }

  claim every write: Write {
    if write.disk == disk and write.bytes == bytes { @have_whole(write) }
  }

  edit contents = if disk == :a { @a } else { @b }
  contents.extend(bytes)
  prove appears_at(contents, bytes, contents.size - bytes.size)
}

// True if all of a write's bytes are on its disk, in one run.
pub spec fn Disks.have_whole(self, write: Write) -> Bool {
  disk = if write.disk == :a { @a } else { @b }
  any start in 0..disk.size { appears_at(disk, write.bytes, start) }
}

// True if whatever passes for a frame is one of these writes, and no two overlap. That fails if
// torn bytes pass a checksum by chance, or a log has had 2^55 eras.
pub spec fn Disks.have_only(self, writes: [Write]) -> Bool {
  has_only(@a, writes) and has_only(@b, writes)
}

spec fn has_only(disk: [u8], writes: [Write]) -> Bool {
  every start in 0..disk.size {
    every found: Frame {
      if frame.lies_at(disk, start, found) {
        found.link.stamp.is_plausible()
          and not frame.is_inside_a_frame(disk, start)
          and any write in writes { frame_of(write) == found }
      }
    }
  }
}

// A disk with a write on it can meet that condition, so a proof that assumes it isn't empty.
pub proof fn a_lone_write_qualifies(disks: Disks, write: Write) {
  require disks.a == write.bytes, disks.b.is_empty()
  require write.link.stamp.is_plausible(), not write.bytes[1..].has(0xff)

  claim disks.have_only([write])
}

// However a write is torn, what was typed in it can neither begin a header nor end one.
pub proof fn text_makes_no_header(write: Write, disks: Disks, start: Int, found: Frame) {
  require frame.lies_at(disks.a, start, found)

  claim not frame_of(write).payload.has(disks.a[start])
  claim not frame_of(write).payload.has(disks.a[start + found.header_size() - 1])
}

// The frame that a write's bytes spell.
pub spec fn frame_of(write: Write) -> Frame {
  claim frame.spells(write.bytes, result.link, result.counts, result.payload)

  Frame {
    link: write.link,
    counts: write.counts,
    payload: write.bytes[frame.header_size(write.link.show)..],
  }
}

// True if the write with this stamp is whole on either disk. The origin needs no write.
pub spec fn Disks.hold(self, stamp: Stamp) -> Bool {
  opaque

  stamp == origin or holds(@a, stamp) or holds(@b, stamp)
}

spec fn holds(disk: [u8], stamp: Stamp) -> Bool {
  any start in 0..disk.size {
    any found: Frame {
      frame.lies_at(disk, start, found) and found.link.stamp == stamp
    }
  }
}

// True if a write of this show is whole on either disk.
pub spec fn Disks.name(self, show: u64) -> Bool {
  opaque

  names(@a, show) or names(@b, show)
}

spec fn names(disk: [u8], show: u64) -> Bool {
  any start in 0..disk.size {
    any found: Frame {
      frame.lies_at(disk, start, found) and found.link.show == show
    }
  }
}

pub proof fn whole_write_is_held(disks: Disks, write: Write) {
  require disks.have_whole(write)

  claim disks.hold(write.link.stamp), disks.name(write.link.show)
}

// The writes that a log makes meet the merge's condition, whichever of them have landed.
pub proof fn scan_is_intact(disks: Disks, writes: [Write], issued: Ledger) {
  require disks.have_only(writes), issued.is_sound()
  require every write in writes { issued.lists(frame_of(write)) }
  require every write in issued.writes { disks.hold(write.link.previous) }

  spec frames = frame.scan(disks.a) + frame.scan(disks.b)
  claim every stamp: Stamp {
    if disks.hold(stamp) {
      stamp == origin or any found in frames { found.link.stamp == stamp }
    }
  }

  claim every show: u64 {
    if disks.name(show) {
      any found in frames { found.link.show == show }
    }
  }

  claim issued.explains(frames), merge.is_intact(frames)
}
