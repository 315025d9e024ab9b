// What can still be trusted on damaged disks, and what can't.

must only panic explicitly

import ../format/frame { Frame }
import ../format/record { Record }
import ../recovery/recovery { Damaged }
import ../recovery/shows
import ./numbering { Bounds }
import ./pieces { Piece }
import ./typed { Typed }

// A run of `size` records that can't be given, and how many of each kind it lost. Those are both
// none if older disks can't tell.
pub data Gap { first: Size, size: Size, captions: Size?, corrections: Size? }

// Only what survives takes memory, however much was lost.
pub type Salvage {
  pub readonly show: u64,
  // This warns that a disk was unreadable, so later captions and corrections may be missing.
  pub readonly may_end_early: Bool,
  // How many records there were at the end of the newest surviving write, given or not.
  pub readonly record_count: Size = 0,
  pub readonly gaps: List<Gap> = [],
  given: Map<Size, Typed> = Map(),
  lines: Bounds = Bounds { low: 0, high: 0 },
}

pub fn of(disk_a: [u8]?, disk_b: [u8]?) -> Salvage fails Damaged {
  var writes = frame.scan(disk_a else []) + frame.scan(disk_b else [])
  show = shows.identify(writes, none)
  writes.retain(write => typed.all_in(write) is not none)
  writes.sort_with((a, b) => a.link.stamp < b.link.stamp)

  (chosen, lines_before) = numbered_pieces(writes)
  var salvage = Salvage { show, may_end_early: disk_a is none or disk_b is none }
  for index, piece in chosen {
    // Gaps never touch, so only the end can come between two.
    if piece.records.is_empty() and index + 1 < chosen.size { continue }
    salvage.add(piece, lines_before[index])
  }

  salvage
}

// A write whose lines contradict those before it is invalid too, so this starts again without it.
// No log makes such a write.
fn numbered_pieces(take writes: List<Frame>) -> (List<Piece>, List<Bounds>) {
  loop {
    chosen = pieces.choose(writes)
    lines_before = numbering.lines_before(chosen)
    var invalid = Set<Frame>()
    for index, bounds in lines_before {
      if bounds.low > bounds.high { invalid.add(chosen[index].write) }
    }

    if invalid.is_empty() { return (chosen, lines_before) }
    writes.retain(write => not invalid.has(write))
  }
}

fn Salvage.add(edit self, piece: Piece, lines_before: Bounds) {
  if piece.start() > @record_count {
    @gaps.push(gap_between(@record_count, @lines, piece.start(), lines_before))
  }

  for offset, next in piece.records { @given[piece.start() + offset] = next }
  @record_count = piece.stop()
  @lines = lines_before.after(piece.captions(), piece.captions())
}

fn gap_between(first: Size, lines_before: Bounds, stop: Size, lines_after: Bounds) -> Gap {
  size = stop - first
  if lines_before.exact() is some(before) and lines_after.exact() is some(after) {
    return Gap { first, size, captions: after - before, corrections: size - (after - before) }
  }

  Gap { first, size, captions: none, corrections: none }
}

// A caption or a correction as it was typed. It's none if it's in a gap, or past the end.
pub fn Salvage.record(self, number: Int) -> Record? {
  (try @given.get(try Size.of(number))).record()
}
