// Works out how many lines came before each piece.
//
// A write's counts say so outright. Older writes have none, and then there are only bounds: a gap
// holds at most one caption for each of its records, the first record of all is a caption, and a
// correction comes after its line. Those often meet.

must only panic explicitly

import ../format/record { Record, captions_in }
import ../recovery/ledger { Script }
import ../recovery/transcript { is_coherent }
import ./pieces { Piece }

// The fewest and the most lines that there can have been.
pub data Bounds { low: Size, high: Size } where low <= high

pub const no_lines = Bounds { low: 0, high: 0 }

pub fn Bounds.exact(self) -> Size? {
  if @low == @high { @low } else { none }
}

// True if the lines that the first `count` of these records make are within bounds.
pub spec fn Bounds.hold_at(self, records: [Record], count: Size) -> Bool {
  count <= records.size and @low <= captions_in(records[..count]) <= @high
}

pub spec fn all_hold(all: [Bounds], chosen: [Piece], records: [Record]) -> Bool {
  all.size <= chosen.size
    and every index, bounds in all { bounds.hold_at(records, chosen[index].start()) }
}

// Moves past some records, of which at least `fewest` and at most `most` are captions.
pub fn Bounds.after(self, fewest: Size, most: Size) -> Bounds {
  proved require fewest <= most

  high = Size.of(@high + most) else panic("there are no more lines than records")
  Bounds { low: @low + fewest, high }
}

fn Bounds.within(self, fewest: Int, most: Int) -> Bounds? {
  (low, high) = (max(@low, fewest), min(@high, most))
  if low <= high { Bounds { low, high } } else { none }
}

// The positions of the pieces that no number of lines would fit, given the pieces before them.
pub data Contradictions { positions: List<Size> }

// Returns the bounds at each piece's start.
pub fn lines_before(chosen: [Piece]) -> List<Bounds> fails Contradictions {
  proved require pieces.are_in_order(chosen)

  claim if succeeds { result.size == chosen.size }
  claim every script: Script {
    if pieces.are_from(chosen, script.records) {
      succeeds and all_hold(result, chosen, script.records)
    }
  }

  claim if fails Contradictions(found) {
    every index in found.positions { index < chosen.size }
  }

  var all = from_earlier(chosen)
  for index in reverse 1..chosen.size {
    prove every script: Script {
      if pieces.are_from(chosen, script.records) {
        earlier = chosen[index - 1]
        gained = captions_in(script.records[..chosen[index].start()])
          - captions_in(script.records[..earlier.start()])
        0 <= gained - earlier.captions() <= chosen[index].start() - earlier.stop()
      }
    } by {
      captions_of(chosen[index - 1], script.records)
      record.captions_between(script.records, chosen[index - 1].stop(), chosen[index].start())
    }

    captions = chosen[index - 1].captions()
    lost = chosen[index].start() - chosen[index - 1].stop()
    all[index - 1] = all[index - 1].within(
      all[index].low - captions - lost,
      all[index].high - captions,
    ) else panic("the later bounds came from these")
  }

  all
}

fn from_earlier(chosen: [Piece]) -> List<Bounds> fails Contradictions {
  proved require pieces.are_in_order(chosen)

  claim if succeeds { result.size == chosen.size }
  claim every script: Script {
    if pieces.are_from(chosen, script.records) {
      succeeds and all_hold(result, chosen, script.records)
    }
  }

  claim if fails Contradictions(found) {
    every index in found.positions { index < chosen.size }
  }

  var all = List<Bounds>(), positions = List<Size>(), lines = no_lines, number: Size = 0
  for index, piece in chosen {
    invariant all.size + positions.size == index
    invariant every script: Script {
      if pieces.are_from(chosen, script.records) {
        positions.is_empty()
          and lines.hold_at(script.records, number)
          and all_hold(all, chosen, script.records)
      }
    }

    lost = piece.start() - number
    after_gap = lines.after(Int(number == 0 and lost > 0), lost)
    prove every script: Script {
      if pieces.are_from(chosen, script.records) {
        after_gap.hold_at(script.records, piece.start())
          and captions_in(script.records[..piece.stop()])
            == captions_in(script.records[..piece.start()]) + piece.captions()
      }
    } by {
      record.captions_between(script.records, number, piece.start())
      captions_of(piece, script.records)
    }

    before = fitted_to(piece, after_gap) else {
      positions.push(index)
      continue
    }

    all.push(before)
    lines = before.after(piece.captions(), piece.captions())
    number = piece.stop()
  }

  if not positions.is_empty() { fail Contradictions { positions } }
  all
}

// Narrows the bounds at a piece's start by what the piece itself tells.
fn fitted_to(piece: Piece, lines: Bounds) -> Bounds? {
  claim every script: Script {
    if fits(piece, lines, script.records) {
      result is some(bounds) and bounds.hold_at(script.records, piece.start())
    }
  }

  var before = lines

  // Recovery goes by the records alone, so this does too while they can tell.
  if lines.exact() is none and piece.write.counts is some(counts) {
    before = try before.within(counts.lines, counts.lines)
  }

  var captions = 0
  for index, next in piece.records {
    invariant every script: Script {
      if fits(piece, lines, script.records) {
        before.hold_at(script.records, piece.start())
          and captions_in(script.records[..piece.start() + index])
            == captions_in(script.records[..piece.start()]) + captions
      }
    }

    if next.corrects is some(line) {
      before = try before.within(line + 1 - captions, before.high)
    } else {
      captions += 1
    }
  }

  before
}

pub spec fn fits(piece: Piece, lines: Bounds, records: [Record]) -> Bool {
  is_coherent(records) and piece.is_part_of(records) and lines.hold_at(records, piece.start())
}

proof fn captions_of(piece: Piece, records: [Record]) {
  require piece.is_part_of(records)

  claim captions_in(records[..piece.stop()])
    == captions_in(records[..piece.start()]) + piece.captions()

  captions_of_first(piece, records, piece.records.size)
}

proof fn captions_of_first(piece: Piece, records: [Record], count: Size) {
  require piece.is_part_of(records), count <= piece.records.size

  claim captions_in(records[..piece.start() + count])
    == captions_in(records[..piece.start()])
      + piece.records[..count].count(next => next.corrects is none)

  if count > 0 { captions_of_first(piece, records, count - 1) }
}
