// What can still be trusted on damaged disks, and what can't. This file has the result, and
// assembly.stet builds it.

part assembly

must only panic explicitly

import ../format/frame { Frame, Stamp }
import ../format/record { Record, captions_in }
import ../recovery/ledger { Ledger, Script }
import ../recovery/merge
import ../recovery/recovery { Damaged }
import ../recovery/shows
import ../recovery/splits
import ../recovery/transcript { is_coherent, lines_after }
import ./lineage { vouches_for }
import ./numbering { Bounds }
import ./pieces { Piece }
import ./selection { Selection }
import ./survivors { ends_well }
import ./typed { Typed }

// A run of `size` records that can't be given, and how many of each kind it lost. Those are both
// none if older disks can't tell.
pub data Gap { first: Size, size: Size, captions: Size?, corrections: Size? }

pub spec fn Gap.has(self, number: Int) -> Bool { @first <= number < @first + @size }

// True if its counts are unknown, or are those of its part of these records.
pub spec fn Gap.is_true_to(self, records: [Record]) -> Bool {
  @first + @size <= records.size
    and if @captions is some(captions) {
      captions == captions_in(records[@first..@first + @size]) and @corrections == @size - captions
    } else {
      @corrections is none
    }
}

// A lost line has to be retyped, and a doubtful one checked, since a correction of it may be lost.
pub type Line = sure(Str) | doubtful(Str) | lost

// Only what survives takes memory, however much was lost.
pub type Salvage {
  pub readonly show: u64,
  // This warns that a disk was unreadable, or ends in bytes that aren't a whole write. Later
  // captions and corrections may then be missing.
  pub readonly may_end_early: Bool,
  // This tells that a log was opened without records that another had acknowledged. The salvage
  // then ends at the write that reaches the most records, and overlooks newer ones.
  pub readonly is_split: Bool,
  pub readonly gaps: List<Gap> = [],
  // The records that are captions whose line older disks can't tell.
  pub readonly unplaced: List<Size> = [],
  end: Size = 0,
  given: Map<Size, Typed> = Map(),
  // The number of each line's last given record, and where the last gap that lost a correction
  // starts.
  latest: Map<Size, Size> = Map(),
  doubtful_before: Size = 0,
  lines: Bounds = numbering.no_lines,
}
  // Each record up to the end is either given or in a gap. Gaps are in order, and never touch.
  claim every number: Size {
    @given.has(number) == (number < @end and not any gap in @gaps { gap.has(number) })
  }
  claim every gap in @gaps { gap.size > 0 and gap.first + gap.size <= @end }
  claim every i in 0..@gaps.size {
    every j in 0..i { @gaps[j].first + @gaps[j].size < @gaps[i].first }
  }

  claim every _, number in @latest { @given.has(number) }

// True if all that it says is true of these records, as far as it has got.
pub spec fn Salvage.is_true_to(self, records: [Record]) -> Bool {
  is_coherent(records)
    and @lines.hold_at(records, @end)
    and (every number, next in @given { number < @end and next.record() == records[number] })
    and (every gap in @gaps { gap.is_true_to(records) })
    and every line, number in @latest {
      number < @end
        and line_of(records, number) == line
        and (number < @doubtful_before
          or lines_after(records[..@end]).get(line) == record.text_of(records[number]))
    }
}

// The line that a record is for.
pub spec fn line_of(records: [Record], number: Size) -> Int {
  if records.get(number) is some(:correction(line, _)) {
    line
  } else {
    captions_in(records[..min(number, records.size)])
  }
}

// How many records there were at the salvage's end, given or not. That's the end of the newest
// surviving write or, on split disks, of the one that reaches the most records.
pub fn Salvage.record_count(self) -> Size { @end }

// A caption or a correction as it was typed. It's none if it's in a gap, or past the end.
pub fn Salvage.record(self, number: Int) -> Record? {
  (try @given.get(try Size.of(number))).record()
}

// If older disks can't tell how many lines there were, this is the fewest that there can have been.
pub fn Salvage.line_count(self) -> Size { @lines.low }

// Lines have the numbers that they had on air, counted from 0.
pub fn Salvage.line(self, line: Int) -> Line? {
  claim (result is not none) == (0 <= line < @line_count())
  claim every script: Script {
    if @is_true_to(script.records) and result is some(found) {
      @reads_truly(line, found, script.records)
    }
  }

  if not (0 <= line < @line_count()) { return none }
  number = @latest.get(line) else return :lost
  last = @given.get(number) else panic("a line's last record was given")
  if number < @doubtful_before { :doubtful(last.text) } else { :sure(last.text) }
}

// A sure line reads as it did at the end, and a doubtful one as one of its own records left it.
pub spec fn Salvage.reads_truly(self, line: Int, found: Line, records: [Record]) -> Bool {
  end = min(@end, records.size)
  match found {
    :sure(text) => lines_after(records[..end]).get(line) == text
    :doubtful(text) => any number in 0..end {
      line_of(records, number) == line and record.text_of(records[number]) == text
    }
    :lost => line < lines_after(records[..end]).size
  }
}
