// What can still be trusted on damaged disks, and what can't.

must only panic explicitly

import ../format/frame { Frame, Stamp }
import ../format/record { Record, captions_in }
import ../recovery/ledger { Ledger, Script }
import ../recovery/merge
import ../recovery/recovery { Damaged }
import ../recovery/shows
import ../recovery/splits
import ../recovery/transcript { is_coherent, lines_after }
import ./lineage { vouches_for }
import ./numbering { Bounds }
import ./pieces { Piece }
import ./survivors { ends_well }
import ./typed { Typed }

// A run of `size` records that can't be given, and how many of each kind it lost. Those are both
// none if older disks can't tell.
pub data Gap { first: Size, size: Size, captions: Size?, corrections: Size? }

pub spec fn Gap.has(self, number: Int) -> Bool { @first <= number < @first + @size }

// True if its counts are unknown, or are those of its part of these records.
pub spec fn Gap.is_true_to(self, records: [Record]) -> Bool {
  @first + @size <= records.size
    and if @captions is some(captions) {
      captions == captions_in(records[@first..@first + @size]) and @corrections == @size - captions
    } else {
      @corrections is none
    }
}

// A lost line has to be retyped, and a doubtful one checked, since a correction of it may be lost.
pub type Line = sure(Str) | doubtful(Str) | lost

// Only what survives takes memory, however much was lost.
pub type Salvage {
  pub readonly show: u64,
  // This warns that a disk was unreadable, or ends in bytes that aren't a whole write. Later
  // captions and corrections may then be missing.
  pub readonly may_end_early: Bool,
  // This tells that a log was opened without records that another had acknowledged. The salvage
  // then ends at the write that reaches the most records, and overlooks newer ones.
  pub readonly is_split: Bool,
  pub readonly gaps: List<Gap> = [],
  // The records that are captions whose line older disks can't tell.
  pub readonly unplaced: List<Size> = [],
  end: Size = 0,
  given: Map<Size, Typed> = Map(),
  // The number of each line's last given record, and where the last gap that lost a correction
  // starts.
  latest: Map<Size, Size> = Map(),
  doubtful_before: Size = 0,
  lines: Bounds = numbering.no_lines,
}
  // Each record up to the end is either given or in a gap. Gaps are in order, and never touch.
  claim every number: Size {
    @given.has(number) == (number < @end and not any gap in @gaps { gap.has(number) })
  }
  claim every gap in @gaps { gap.size > 0 and gap.first + gap.size <= @end }
  claim every i in 0..@gaps.size {
    every j in 0..i { @gaps[j].first + @gaps[j].size < @gaps[i].first }
  }

  claim every _, number in @latest { @given.has(number) }

// True if all that it says is true of these records, as far as it has got.
pub spec fn Salvage.is_true_to(self, records: [Record]) -> Bool {
  is_coherent(records)
    and @lines.hold_at(records, @end)
    and (every number, next in @given { number < @end and next.record() == records[number] })
    and (every gap in @gaps { gap.is_true_to(records) })
    and every line, number in @latest {
      number < @end
        and line_of(records, number) == line
        and (number < @doubtful_before
          or lines_after(records[..@end]).get(line) == record.text_of(records[number]))
    }
}

// The line that a record is for.
pub spec fn line_of(records: [Record], number: Size) -> Int {
  if records.get(number) is some(:correction(line, _)) {
    line
  } else {
    captions_in(records[..min(number, records.size)])
  }
}

pub fn of(disk_a: [u8]?, disk_b: [u8]?) -> Salvage fails Damaged {
  spec frames = frame.scan(disk_a else []) + frame.scan(disk_b else [])
  claim if shows.admit(frames, none) { succeeds and shows.belong_to(frames, result.show) }
  claim if succeeds {
    result.may_end_early == not (ends_well(disk_a, result.show) and ends_well(disk_b, result.show))
  }

  claim if succeeds and result.is_split { splits.has_split(frames) }

  // If the frames are any of a log's writes, it tells the truth about the newest one's records.
  claim every issued: Ledger {
    every newest: Stamp {
      if vouches_for(issued, frames)
          and shows.admit(frames, none)
          and merge.is_newest(newest, frames) {
        records = issued.records_at(newest)
        succeeds and result.record_count() == records.size and result.is_true_to(records)
      }
    }
  }

  var writes = frame.scan(disk_a else []) + frame.scan(disk_b else [])
  show = survivors.identify_show(edit writes)
  (chosen, lines_before, is_split) =
    numbered_pieces(merge.oldest_first(survivors.valid_among(writes)))
  may_end_early =
    survivors.may_lack_its_end(disk_a, show) or survivors.may_lack_its_end(disk_b, show)
  assemble(show, may_end_early, is_split, chosen, lines_before)
}

fn assemble(
  show: u64,
  may_end_early: Bool,
  is_split: Bool,
  chosen: [Piece],
  lines_before: [Bounds],
) -> Salvage {
  proved require pieces.are_in_order(chosen) and lines_before.size == chosen.size

  claim result.show == show
    and result.may_end_early == may_end_early
    and result.is_split == is_split
  claim result.end == (chosen.last()?.stop() else 0)
  claim every script: Script {
    if pieces.are_from(chosen, script.records)
        and numbering.all_hold(lines_before, chosen, script.records) {
      result.is_true_to(script.records)
    }
  }

  var salvage = Salvage { show, may_end_early, is_split }
  for index, piece in chosen {
    invariant if index < chosen.size {
      not salvage.ends_in_a_gap()
    } else {
      salvage.end == (chosen.last()?.stop() else 0)
    }

    // Gaps never touch, so only the end can come between two.
    if piece.records.is_empty() and index + 1 < chosen.size { continue }
    salvage.add(piece, lines_before[index])
  }

  salvage
}

// Returns the pieces, the lines before each, and whether the writes are split.
//
// A write whose lines contradict those before it is invalid too, so this starts again without it.
// No log makes such a write.
fn numbered_pieces(take writes: List<Frame>) -> (List<Piece>, List<Bounds>, Bool) {
  proved require merge.is_oldest_first(writes)
  proved require every write in writes { write.link.previous.end <= write.link.stamp.end }

  claim pieces.are_in_order(result.0) and result.1.size == result.0.size
  claim if result.2 { splits.has_split(old writes) }
  claim every issued: Ledger {
    every newest: Stamp {
      if vouches_for(issued, old writes) and merge.is_newest(newest, old writes) {
        pieces.are_from(result.0, issued.records_at(newest))
          and numbering.all_hold(result.1, result.0, issued.records_at(newest))
      }
    }
  }

  loop {
    invariant merge.is_oldest_first(writes)
    invariant every write in writes {
      write.link.previous.end <= write.link.stamp.end and (old writes).has(write)
    }

    invariant every issued: Ledger {
      if vouches_for(issued, old writes) { writes == old writes }
    }

    is_split = splits.are_split(writes)
    prove every issued: Ledger {
      if vouches_for(issued, old writes) { not is_split }
    } by {
      lineage.never_split(issued, writes)
    }

    chosen = pieces.choose(if is_split { up_to_furthest(writes) } else { writes })
    lines_before = numbering.lines_before(chosen) catch contradictions {
      invalid = Set.of(contradictions.positions.map(index => chosen[index].write))
      writes.retain(write => not invalid.has(write))
      continue
    }

    return (chosen, lines_before, is_split)
  }
}

// Leaves out the writes that are newer than the last one to reach the most records.
fn up_to_furthest(sorted: [Frame]) -> [Frame] {
  furthest = sorted.find_max_by(write => (write.link.stamp.end, write.link.stamp))
    else panic("split disks have writes")
  sorted[..furthest + 1]
}

spec fn Salvage.ends_in_a_gap(self) -> Bool {
  any gap in @gaps { gap.first + gap.size == @end }
}

fn Salvage.add(edit self, piece: Piece, lines_before: Bounds) {
  proved require @end <= piece.start() and not @ends_in_a_gap()

  claim @end == piece.stop() and (piece.records.is_empty() or not @ends_in_a_gap())
  claim every script: Script {
    if (old self).is_true_to(script.records)
        and numbering.fits(piece, lines_before, script.records) {
      @is_true_to(script.records)
    }
  }

  if piece.start() > @end { @skip_to(piece.start(), lines_before) } else { @lines = lines_before }
  for index, next in piece.records {
    invariant @end == piece.start() + index and (index == 0 or not @ends_in_a_gap())

    @give(next)
  }
}

fn Salvage.skip_to(edit self, number: Size, lines_before: Bounds) {
  proved require @end < number and not @ends_in_a_gap()

  claim @end == number
  claim every script: Script {
    if (old self).is_true_to(script.records) and lines_before.hold_at(script.records, number) {
      @is_true_to(script.records)
    }
  }

  gap = gap_between(@end, @lines, number, lines_before)
  prove every script: Script {
    if @is_true_to(script.records) and lines_before.hold_at(script.records, number) {
      gap.is_true_to(script.records)
        and (gap.corrections != 0
          or lines_after(script.records[..@end])
            .is_prefix_of(lines_after(script.records[..number])))
    }
  } by {
    captions_change_no_line(script.records, @end, number)
  }

  if gap.corrections != 0 { @doubtful_before = gap.first }
  @gaps.push(gap)
  @end = number
  @lines = lines_before
}

fn Salvage.give(edit self, next: Typed) {
  proved require @end < 1 << 56

  claim @end == old @end + 1 and not @ends_in_a_gap()
  claim every script: Script {
    if (old self).is_true_to(script.records) and script.records.get(old @end) == next.record() {
      @is_true_to(script.records)
    }
  }

  number = @end
  @given[number] = next
  @end += 1
  if (next.corrects else @lines.exact()) is some(line) {
    @latest[line] = number
  } else {
    @unplaced.push(number)
  }

  if next.corrects is none { @lines = @lines.after(1, 1) }
}

proof fn captions_change_no_line(records: [Record], start: Size, end: Size) {
  require start <= end <= records.size

  claim if captions_in(records[start..end]) == end - start {
    lines_after(records[..start]).is_prefix_of(lines_after(records[..end]))
  }

  if start < end { captions_change_no_line(records, start, end - 1) }
}

fn gap_between(first: Size, lines_before: Bounds, stop: Size, lines_past: Bounds) -> Gap {
  proved require first < stop

  size = stop - first
  if lines_before.exact() is some(before) and lines_past.exact() is some(after) {
    captions = after - before
    if not (0 <= captions <= size) { panic("the numbering fits each gap") }
    return Gap { first, size, captions, corrections: size - captions }
  }

  Gap { first, size, captions: none, corrections: none }
}

// How many records there were at the end of the newest surviving write, given or not.
pub fn Salvage.record_count(self) -> Size { @end }

// A caption or a correction as it was typed. It's none if it's in a gap, or past the end.
pub fn Salvage.record(self, number: Int) -> Record? {
  (try @given.get(try Size.of(number))).record()
}

// If older disks can't tell how many lines there were, this is the fewest that there can have been.
pub fn Salvage.line_count(self) -> Size { @lines.low }

// Lines have the numbers that they had on air, counted from 0.
pub fn Salvage.line(self, line: Int) -> Line? {
  claim (result is not none) == (0 <= line < @line_count())
  claim every script: Script {
    if @is_true_to(script.records) and result is some(found) {
      @reads_truly(line, found, script.records)
    }
  }

  if not (0 <= line < @line_count()) { return none }
  number = @latest.get(line) else return :lost
  last = @given.get(number) else panic("a line's last record was given")
  if number < @doubtful_before { :doubtful(last.text) } else { :sure(last.text) }
}

// A sure line reads as it did at the end, and a doubtful one as one of its own records left it.
pub spec fn Salvage.reads_truly(self, line: Int, found: Line, records: [Record]) -> Bool {
  end = min(@end, records.size)
  match found {
    :sure(text) => lines_after(records[..end]).get(line) == text
    :doubtful(text) => any number in 0..end {
      line_of(records, number) == line and record.text_of(records[number]) == text
    }
    :lost => line < lines_after(records[..end]).size
  }
}
