// What can still be trusted on damaged disks, and what can't.

must only panic explicitly

import ../format/frame
import ../format/record { Record }
import ../recovery/recovery { Damaged }
import ../recovery/shows
import ./pieces { Piece }
import ./typed { Typed }

// A run of `size` records that can't be given.
pub data Gap { first: Size, size: Size }

// Only what survives takes memory, however much was lost.
pub type Salvage {
  pub readonly show: u64,
  // This warns that a disk was unreadable, so later captions and corrections may be missing.
  pub readonly may_end_early: Bool,
  // How many records there were at the end of the newest surviving write, given or not.
  pub readonly record_count: Size = 0,
  pub readonly gaps: List<Gap> = [],
  given: Map<Size, Typed> = Map(),
}

pub fn of(disk_a: [u8]?, disk_b: [u8]?) -> Salvage fails Damaged {
  var writes = frame.scan(disk_a else []) + frame.scan(disk_b else [])
  show = shows.identify(writes, none)
  writes.retain(write => typed.all_in(write) is not none)
  writes.sort_with((a, b) => a.link.stamp < b.link.stamp)

  var salvage = Salvage { show, may_end_early: disk_a is none or disk_b is none }
  chosen = pieces.choose(writes)
  for index, piece in chosen {
    // Gaps never touch, so only the end can come between two.
    if piece.records.is_empty() and index + 1 < chosen.size { continue }
    salvage.add(piece)
  }

  salvage
}

fn Salvage.add(edit self, piece: Piece) {
  if piece.start() > @record_count {
    @gaps.push(Gap { first: @record_count, size: piece.start() - @record_count })
  }

  for offset, next in piece.records { @given[piece.start() + offset] = next }
  @record_count = piece.stop()
}

// A caption or a correction as it was typed. It's none if it's in a gap, or past the end.
pub fn Salvage.record(self, number: Int) -> Record? {
  (try @given.get(try Size.of(number))).record()
}
