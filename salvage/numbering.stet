// Works out how many lines came before each piece.
//
// A write's counts say so outright. Older writes have none, and then there are only bounds: a gap
// holds at most one caption for each of its records, the first record of all is a caption, and a
// correction comes after its line. Those often meet.

must only panic explicitly

import ./pieces { Piece }

// The fewest and the most lines that there can have been.
pub data Bounds { low: Size, high: Size } where low <= high

pub const no_lines = Bounds { low: 0, high: 0 }

pub fn Bounds.exact(self) -> Size? {
  if @low == @high { @low } else { none }
}

// Moves past some records, of which at least `fewest` and at most `most` are captions.
pub fn Bounds.after(self, fewest: Size, most: Size) -> Bounds {
  proved require fewest <= most

  high = Size.of(@high + most) else panic("there are no more lines than records")
  Bounds { low: @low + fewest, high }
}

fn Bounds.within(self, fewest: Int, most: Int) -> Bounds? {
  (low, high) = (max(@low, fewest), min(@high, most))
  if low <= high { Bounds { low, high } } else { none }
}

// The positions of the pieces that no number of lines would fit, given the pieces before them.
pub data Contradictions { positions: List<Size> }

// Returns the bounds at each piece's start.
pub fn lines_before(chosen: [Piece]) -> List<Bounds> fails Contradictions {
  proved require pieces.are_in_order(chosen)

  claim if succeeds { result.size == chosen.size }
  claim if fails Contradictions(found) {
    every index in found.positions { index < chosen.size }
  }

  var all = from_earlier(chosen)
  for index in reverse 1..chosen.size {
    captions = chosen[index - 1].captions()
    lost = chosen[index].start() - chosen[index - 1].stop()
    all[index - 1] = all[index - 1].within(
      all[index].low - captions - lost,
      all[index].high - captions,
    ) else panic("the later bounds came from these")
  }

  all
}

fn from_earlier(chosen: [Piece]) -> List<Bounds> fails Contradictions {
  proved require pieces.are_in_order(chosen)

  claim if succeeds { result.size == chosen.size }
  claim if fails Contradictions(found) {
    every index in found.positions { index < chosen.size }
  }

  var all = List<Bounds>(), positions = List<Size>(), lines = no_lines, number: Size = 0
  for index, piece in chosen {
    invariant all.size + positions.size == index
    invariant every later in index..chosen.size { number <= chosen[later].start() }

    lost = piece.start() - number
    before = fitted_to(piece, lines.after(Int(number == 0 and lost > 0), lost)) else {
      positions.push(index)
      continue
    }

    all.push(before)
    lines = before.after(piece.captions(), piece.captions())
    number = piece.stop()
  }

  if not positions.is_empty() { fail Contradictions { positions } }
  all
}

// Narrows the bounds at a piece's start by what the piece itself tells.
fn fitted_to(piece: Piece, lines: Bounds) -> Bounds? {
  var before = lines

  // Recovery goes by the records alone, so this does too while they can tell.
  if lines.exact() is none and piece.write.counts is some(counts) {
    before = try before.within(counts.lines, counts.lines)
  }

  var captions = 0
  for next in piece.records {
    if next.corrects is some(line) {
      before = try before.within(line + 1 - captions, before.high)
    } else {
      captions += 1
    }
  }

  before
}
