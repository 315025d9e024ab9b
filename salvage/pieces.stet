// Picks the records that can be trusted out of the writes that survive.
//
// The writes of one session agree on every record, so any copy will do. But a reopening drops the
// records that it didn't find, and their numbers are used again. So this goes back a session at a
// time, and works out how many of each one's records are sure to have been kept:
//
// - those that the next session recovered, as far as that session's were kept in turn
// - those before the start of one of its own writes of records, since they were acknowledged
//
// If the writes are split, a reopening has dropped acknowledged records too, so only the first kind
// counts.

must only panic explicitly

import ../format/frame { Frame }
import ../format/record { Record }
import ../recovery/ledger { Ledger, Script }
import ../recovery/merge
import ../recovery/splits
import ../recovery/transcript
import ./lineage { agree, is_copy_of, vouches_for }
import ./typed { Typed }

// A write, and as many of its first records as are to be given. There may be none.
pub data Piece { write: Frame, records: List<Typed> }
  where write.link.previous.end + records.size <= write.link.stamp.end

pub fn Piece.start(self) -> Size { @write.link.previous.end }

pub fn Piece.stop(self) -> Size { @start() + @records.size }

pub fn Piece.captions(self) -> Size { @records.count(next => next.corrects is none) }

pub spec fn Piece.is_part_of(self, records: [Record]) -> Bool {
  typed.are_at(@records, records, @start())
    and if @write.counts is some(counts) { counts.lines == record.captions_in(records[..@start()]) }
}

// True if each piece is part of these records, and the last ends where they do.
pub spec fn are_from(pieces: [Piece], records: [Record]) -> Bool {
  (pieces.last()?.stop() else 0) == records.size
    and transcript.is_coherent(records)
    and every piece in pieces { piece.is_part_of(records) }
}

pub spec fn are_in_order(pieces: [Piece]) -> Bool {
  every i in 0..pieces.size {
    every j in 0..i { pieces[j].stop() <= pieces[i].start() }
  }
}

// Takes valid writes, oldest first. The last piece is all of the newest write.
pub fn choose(sorted: [Frame]) -> List<Piece> {
  proved require merge.is_oldest_first(sorted)
  proved require every write in sorted { write.link.previous.end <= write.link.stamp.end }

  claim are_in_order(result)
  claim every issued: Ledger {
    if vouches_for(issued, sorted) { are_from(result, issued.records_at(merge.tip(sorted))) }
  }

  // A history that has no hole is read just as recovery reads it.
  history = merge.path_to_last(sorted) catch _ { return around_holes(sorted) }
  prove every issued: Ledger {
    if vouches_for(issued, sorted) {
      merge.tip(history) == merge.tip(sorted) and issued.explains(history)
    }
  }

  var pieces = List<Piece>()
  for at, write in history {
    invariant pieces.size == at and are_in_order(pieces)
    invariant every piece in pieces { piece.stop() <= merge.tip(history[..at]).end }
    invariant (pieces.last()?.stop() else 0) == merge.tip(history[..at]).end
    invariant every issued: Ledger {
      if vouches_for(issued, sorted) {
        every piece in pieces { piece.is_part_of(issued.records_at(merge.tip(sorted))) }
      }
    }

    prove every issued: Ledger {
      if vouches_for(issued, sorted) {
        is_true_to(issued, write, issued.records_at(merge.tip(sorted)), write.link.stamp.end)
      }
    } by {
      ledger.path_only_adds(issued, history, at)
    }

    pieces.push(piece_of(write, write.link.stamp.end))
  }

  pieces
}

fn around_holes(sorted: [Frame]) -> List<Piece> {
  proved require merge.is_oldest_first(sorted)
  proved require every write in sorted { write.link.previous.end <= write.link.stamp.end }

  claim are_in_order(result)
  claim every issued: Ledger {
    if vouches_for(issued, sorted) { are_from(result, issued.records_at(merge.tip(sorted))) }
  }

  newest = merge.tip(sorted)

  // This isn't the salvage's `is_split`, since these writes stop at its end. If only a newer write
  // shows the split, these still count as keeping what was acknowledged, and more can be given.
  are_acknowledged_kept = not splits.are_split(sorted)
  var pieces = List<Piece>(), session = newest.session

  // This session's first `kept` records are the newest write's too, and it recovered at least
  // `recovered`. No record from `limit` on is still wanted.
  var kept = newest.end, recovered: Size? = none, limit = newest.end
  for at, write in reverse sorted {
    invariant every piece in pieces { limit <= piece.start() }
    invariant every i in 0..pieces.size {
      every j in 0..i { pieces[i].stop() <= pieces[j].start() }
    }

    invariant limit <= newest.end
    invariant if at < sorted.size {
      pieces.first()?.stop() == newest.end
    } else {
      pieces.is_empty()
        and kept == newest.end
        and limit == newest.end
        and recovered is none
        and session == newest.session
    }

    invariant every issued: Ledger {
      if vouches_for(issued, sorted) {
        truth = issued.records_at(newest)
        (every piece in pieces { piece.is_part_of(truth) })
          and is_kept(issued, session, kept, truth)
          and (recovered is none or any other in issued.writes {
            other.link.stamp.session == session and recovered == other.recovered
          })
      }
    }

    (start, stamp) = (write.link.previous.end, write.link.stamp)
    if stamp.session != session {
      kept = if stamp.session == session - 1 { min(kept, recovered else 0) } else { 0 }
      limit = min(limit, recovered else limit)
      session = stamp.session
      recovered = none
    }

    prove every issued: Ledger {
      if vouches_for(issued, sorted) { is_kept(issued, session, kept, issued.records_at(newest)) }
    }

    // A log that died while opening shares its number with the next, and may have recovered less.
    if start < (recovered else 0) { continue }
    recovered = recovered_by(write)
    if start < stamp.end and are_acknowledged_kept { kept = max(kept, start) }

    prove every issued: Ledger {
      if vouches_for(issued, sorted) { is_kept(issued, session, kept, issued.records_at(newest)) }
    }

    stop = min(stamp.end, min(kept, limit))
    if start <= stop {
      prove every issued: Ledger {
        if vouches_for(issued, sorted) {
          is_true_to(issued, write, issued.records_at(newest), stop)
        }
      }

      pieces.push(piece_of(write, stop))
      limit = start
    }
  }

  pieces.reverse()
  pieces
}

// True if a session's first `count` records are these too.
spec fn is_kept(issued: Ledger, session: Size, count: Size, records: [Record]) -> Bool {
  every write in issued.writes {
    if write.link.stamp.session == session { agree(write.records, records, count) }
  }
}

// True if a frame is a write of the ledger's whose first `count` records are these too.
spec fn is_true_to(issued: Ledger, found: Frame, records: [Record], count: Size) -> Bool {
  count <= records.size
    and found.link.stamp.is_plausible()
    and found.link.previous < found.link.stamp
    and any write in issued.writes {
      is_copy_of(found, write) and agree(write.records, records, count)
    }
}

// Without counts, only a write that follows one of the session before can tell.
fn recovered_by(write: Frame) -> Size? {
  if write.counts is some(counts) { return counts.recovered }
  previous = write.link.previous
  if previous.session + 1 == write.link.stamp.session { previous.end } else { none }
}

fn piece_of(write: Frame, stop: Size) -> Piece {
  claim result.write == write and result.stop() == min(stop, write.link.stamp.end)
  claim every issued: Ledger {
    every script: Script {
      if is_true_to(issued, write, script.records, stop) { result.is_part_of(script.records) }
    }
  }

  var records = typed.all_in(write) else panic("only valid writes are chosen from")
  records.truncate(Size.of(stop - write.link.previous.end) else panic("it stops after it starts"))
  Piece { write, records }
}
