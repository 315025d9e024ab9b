// Tells whether a log was opened without records that another had acknowledged. That happens if
// it's opened beside a running log, or with a disk missing. Its writes are then the newest, and
// would hide those records.

must only panic explicitly

import ../format/frame { Frame }
import ./merge

// How many records a write shows to have been acknowledged. An empty one shows nothing.
spec fn shown_by(write: Frame) -> Size {
  if write.link.previous.end < write.link.stamp.end { write.link.previous.end } else { 0 }
}

// True if a later write's log lacked records that this write shows were acknowledged. An older
// write only tells that its log recovered none of its own records.
//
// Within a session, only the later write's end counts, since a log that died while opening shares
// its number with the next, and may have recovered less.
spec fn is_dropped_by(write: Frame, later: Frame) -> Bool {
  (earlier, stamp) = (write.link.stamp, later.link.stamp)
  recovered = if later.counts is some(counts) { counts.recovered } else { later.link.previous.end }
  earlier < stamp
    and (stamp.end < shown_by(write)
      or earlier.session < stamp.session and recovered < shown_by(write))
}

pub spec fn has_split(frames: [Frame]) -> Bool {
  any write in frames {
    any later in frames { is_dropped_by(write, later) }
  }
}

pub fn are_split(sorted: [Frame]) -> Bool {
  proved require merge.is_oldest_first(sorted)

  claim result == has_split(sorted)

  // The most records that were acknowledged by any write so far, and by any before this session.
  var shown: Size = 0, shown_earlier: Size = 0, session: Size = 0
  for at, write in sorted {
    invariant session == merge.tip(sorted[..at]).session
    invariant every i in 0..at {
      shown_by(sorted[i])
        <= if sorted[i].link.stamp.session < session { shown_earlier } else { shown }
    }

    invariant shown_earlier <= shown

    // Some write really showed each of the two, so a split that's found is real.
    invariant shown == 0 or any i in 0..at { shown_by(sorted[i]) == shown }

    // For this one, that write was in an earlier session.
    invariant shown_earlier == 0 or any i in 0..at {
      shown_by(sorted[i]) == shown_earlier and sorted[i].link.stamp.session < session
    }

    (start, stamp) = (write.link.previous.end, write.link.stamp)
    if stamp.session != session {
      session = stamp.session
      shown_earlier = shown
    }

    if stamp.end < shown or (write.counts?.recovered else start) < shown_earlier { return true }
    if start < stamp.end { shown = max(shown, start) }
  }

  false
}
