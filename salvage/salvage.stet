// What can still be trusted on damaged disks, and what can't.

must only panic explicitly

import ../format/frame { Frame }
import ../format/record { Record }
import ../recovery/recovery { Damaged }
import ../recovery/shows
import ./numbering { Bounds }
import ./pieces { Piece }
import ./typed { Typed }

// A run of `size` records that can't be given, and how many of each kind it lost. Those are both
// none if older disks can't tell.
pub data Gap { first: Size, size: Size, captions: Size?, corrections: Size? }

// A lost line has to be retyped, and a doubtful one checked, since a correction of it may be lost.
pub type Line = sure(Str) | doubtful(Str) | lost

// Only what survives takes memory, however much was lost.
pub type Salvage {
  pub readonly show: u64,
  // This warns that a disk was unreadable, so later captions and corrections may be missing.
  pub readonly may_end_early: Bool,
  pub readonly gaps: List<Gap> = [],
  // The records that are captions whose line older disks can't tell.
  pub readonly unplaced: List<Size> = [],
  end: Size = 0,
  given: Map<Size, Typed> = Map(),
  // The number of each line's last given record, and where the last gap that lost a correction
  // starts.
  latest: Map<Size, Size> = Map(),
  doubtful_before: Size = 0,
  lines: Bounds = numbering.no_lines,
}

pub fn of(disk_a: [u8]?, disk_b: [u8]?) -> Salvage fails Damaged {
  var writes = frame.scan(disk_a else []) + frame.scan(disk_b else [])
  show = shows.identify(writes, none) catch _ {
    // A damaged write mustn't pass for a second show's.
    writes.retain(write => not write.may_have_lost_its_id())
    shows.identify(writes, none)
  }

  writes.retain(write => typed.all_in(write) is not none)
  writes.sort_with((a, b) => a.link.stamp < b.link.stamp)

  (chosen, lines_before) = numbered_pieces(writes)
  var salvage = Salvage { show, may_end_early: disk_a is none or disk_b is none }
  for index, piece in chosen {
    // Gaps never touch, so only the end can come between two.
    if piece.records.is_empty() and index + 1 < chosen.size { continue }
    salvage.add(piece, lines_before[index])
  }

  salvage
}

// A write whose lines contradict those before it is invalid too, so this starts again without it.
// No log makes such a write.
fn numbered_pieces(take writes: List<Frame>) -> (List<Piece>, List<Bounds>) {
  claim pieces.are_in_order(result.0) and result.1.size == result.0.size

  loop {
    chosen = pieces.choose(writes)
    lines_before = numbering.lines_before(chosen) catch contradictions {
      invalid = Set.of(contradictions.positions.map(index => chosen[index].write))
      writes.retain(write => not invalid.has(write))
      continue
    }

    return (chosen, lines_before)
  }
}

fn Salvage.add(edit self, piece: Piece, lines_before: Bounds) {
  if piece.start() > @end {
    gap = gap_between(@end, @lines, piece.start(), lines_before)
    if gap.corrections != 0 { @doubtful_before = gap.first }
    @gaps.push(gap)
  }

  @end = piece.start()
  @lines = lines_before
  for index, next in piece.records {
    invariant @end == piece.start() + index

    @give(next)
  }
}

fn Salvage.give(edit self, next: Typed) {
  proved require @end < 1 << 56

  number = @end
  @given[number] = next
  @end += 1
  if (next.corrects else @lines.exact()) is some(line) {
    @latest[line] = number
  } else {
    @unplaced.push(number)
  }

  if next.corrects is none { @lines = @lines.after(1, 1) }
}

fn gap_between(first: Size, lines_before: Bounds, stop: Size, lines_after: Bounds) -> Gap {
  proved require first < stop

  size = stop - first
  if lines_before.exact() is some(before) and lines_after.exact() is some(after) {
    captions = after - before
    if not (0 <= captions <= size) { panic("the numbering fits each gap") }
    return Gap { first, size, captions, corrections: size - captions }
  }

  Gap { first, size, captions: none, corrections: none }
}

// How many records there were at the end of the newest surviving write, given or not.
pub fn Salvage.record_count(self) -> Size { @end }

// A caption or a correction as it was typed. It's none if it's in a gap, or past the end.
pub fn Salvage.record(self, number: Int) -> Record? {
  (try @given.get(try Size.of(number))).record()
}

// If older disks can't tell how many lines there were, this is the fewest that there can have been.
pub fn Salvage.line_count(self) -> Size { @lines.low }

// Lines have the numbers that they had on air, counted from 0.
pub fn Salvage.line(self, line: Int) -> Line? {
  if not (0 <= line < @line_count()) { return none }
  number = @latest.get(line) else return :lost
  last = @given.get(number) else panic("a line's last record was given")
  if number < @doubtful_before { :doubtful(last.text) } else { :sure(last.text) }
}
