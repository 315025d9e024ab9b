// Works out how many lines came before each piece.
//
// A write's counts say so outright. Older writes have none, and then there are only bounds: a gap
// holds at most one caption for each of its records, the first record of all is a caption, and a
// correction comes after its line. Those often meet.

must only panic explicitly

import ./pieces { Piece }

// The fewest and the most lines that there can have been.
pub data Bounds { low: Int, high: Int }

pub fn Bounds.exact(self) -> Int? {
  if @low == @high { @low } else { none }
}

// Moves past some records, of which at least `fewest` and at most `most` are captions.
pub fn Bounds.after(self, fewest: Int, most: Int) -> Bounds {
  Bounds { low: @low + fewest, high: @high + most }
}

fn Bounds.within(self, other: Bounds) -> Bounds {
  Bounds { low: max(@low, other.low), high: min(@high, other.high) }
}

// Returns the bounds at each piece's start. Where those cross, the piece contradicts the ones
// before it, and the others' bounds can't be relied on.
pub fn lines_before(pieces: [Piece]) -> List<Bounds> {
  var all = from_earlier(pieces)
  if all.any(bounds => bounds.low > bounds.high) { return all }

  for index in reverse 1..pieces.size {
    captions = pieces[index - 1].captions()
    lost = pieces[index].start() - pieces[index - 1].stop()
    all[index - 1] = all[index - 1].within(all[index].after(-captions - lost, -captions))
  }

  all
}

fn from_earlier(pieces: [Piece]) -> List<Bounds> {
  var all = List<Bounds>(), lines = Bounds { low: 0, high: 0 }, number = 0
  for piece in pieces {
    var before = lines.after(Int(number == 0 and piece.start() > 0), piece.start() - number)

    // Recovery goes by the records alone, so this does too while they can tell.
    if before.exact() is none and piece.write.counts is some(counts) {
      before = before.within(Bounds { low: counts.lines, high: counts.lines })
    }

    before.low = max(before.low, lines_needed(piece))
    all.push(before)
    if before.low > before.high { continue }
    lines = before.after(piece.captions(), piece.captions())
    number = piece.stop()
  }

  all
}

// The fewest lines before a piece that give each of its corrections a line to correct.
fn lines_needed(piece: Piece) -> Int {
  var needed = 0, captions = 0
  for next in piece.records {
    if next.corrects is some(line) {
      needed = max(needed, line + 1 - captions)
    } else {
      captions += 1
    }
  }

  needed
}
