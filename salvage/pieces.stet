// Picks the records that can be trusted out of the writes that survive.
//
// The writes of one session agree on every record, so any copy will do. But a reopening drops the
// records that it didn't find, and their numbers are used again. So this goes back a session at a
// time, and works out how many of each one's records are sure to have been kept:
//
// - those that the next session recovered, as far as that session's were kept in turn
// - those before the start of one of its own writes of records, since they were acknowledged

must only panic explicitly

import ../format/frame { Frame }
import ../recovery/merge
import ./typed { Typed }

// A write, and as many of its first records as are to be given. There may be none.
pub data Piece { write: Frame, records: List<Typed> }
  where write.link.previous.end + records.size <= write.link.stamp.end

pub fn Piece.start(self) -> Size { @write.link.previous.end }

pub fn Piece.stop(self) -> Size { @start() + @records.size }

pub fn Piece.captions(self) -> Size { @records.count(next => next.corrects is none) }

pub spec fn are_in_order(pieces: [Piece]) -> Bool {
  every i in 0..pieces.size {
    every j in 0..i { pieces[j].stop() <= pieces[i].start() }
  }
}

// Takes valid writes, oldest first. The last piece is all of the newest write.
pub fn choose(sorted: [Frame]) -> List<Piece> {
  claim are_in_order(result)

  // A history that has no hole is read just as recovery reads it.
  history = merge.stitch(sorted) catch _ { return around_holes(sorted) }
  history.map(write => piece_of(write, write.link.stamp.end))
}

fn around_holes(sorted: [Frame]) -> List<Piece> {
  claim are_in_order(result)

  newest = merge.tip(sorted)
  var pieces = List<Piece>(), session = newest.session

  // This session's first `kept` records are the newest write's too, and it recovered at least
  // `recovered`. No record from `limit` on is still wanted.
  var kept = newest.end, recovered: Size? = none, limit = newest.end
  for write in reverse sorted {
    invariant every piece in pieces { limit <= piece.start() }
    invariant every i in 0..pieces.size {
      every j in 0..i { pieces[i].stop() <= pieces[j].start() }
    }

    (start, stamp) = (write.link.previous.end, write.link.stamp)
    if stamp.session != session {
      kept = if stamp.session == session - 1 { min(kept, recovered else 0) } else { 0 }
      limit = min(limit, recovered else limit)
      session = stamp.session
      recovered = none
    }

    // A log that died while opening shares its number with the next, and may have recovered less.
    if start < (recovered else 0) { continue }
    recovered = recovered_by(write)
    if start < stamp.end { kept = max(kept, start) }

    stop = min(stamp.end, min(kept, limit))
    if start <= stop {
      pieces.push(piece_of(write, stop))
      limit = start
    }
  }

  pieces.reverse()
  pieces
}

// Without counts, only a write that follows one of the session before can tell.
fn recovered_by(write: Frame) -> Size? {
  if write.counts is some(counts) { return counts.recovered }
  previous = write.link.previous
  if previous.session + 1 == write.link.stamp.session { previous.end } else { none }
}

fn piece_of(write: Frame, stop: Size) -> Piece {
  claim result.write == write and result.stop() == min(stop, write.link.stamp.end)

  var records = typed.all_in(write) else panic("only valid writes are chosen from")
  records.truncate(Size.of(stop - write.link.previous.end) else panic("it stops after it starts"))
  Piece { write, records }
}
