// Picks one history out of the frames on both disks.
//
// Each frame names the durable one that it follows, so together they form a tree. The history is
// the path from the root to the newest frame. A stalled write that a later era replaced is on a
// side branch, whenever it landed and whatever it holds.

must only panic explicitly

import ../format/frame { Frame, Stamp, origin }

// A write that was once durable, since a later one follows it, is on neither disk.
pub data Missing { stamp: Stamp }

// Puts frames in the order of their stamps. Those that share one keep their order.
pub fn oldest_first(take frames: List<Frame>) -> List<Frame> {
  claim is_oldest_first(result) and is_permutation(result, old frames)

  frames.sort_with((a, b) => a.link.stamp < b.link.stamp)
  frames
}

// Returns the history's frames, oldest first.
pub fn path_to_last(sorted: [Frame]) -> List<Frame> fails Missing {
  proved require is_oldest_first(sorted)

  claim if is_intact(sorted) { succeeds }
  claim if succeeds { is_unbroken(result) and tip(result) == tip(sorted) }
  claim if succeeds {
    every kept in result { sorted.has(kept) }
  }

  var wanted = tip(sorted), path = List<Frame>()
  for at, found in reverse sorted {
    invariant wanted == if path.last() is some(oldest) { oldest.link.previous } else { tip(sorted) }
    invariant path.size == 0 or path[0].link.stamp == tip(sorted)

    // The path is unbroken, newest first, and the frame that it wants next is still to come.
    invariant every i in 1..path.size { path[i - 1].link.previous == path[i].link.stamp }
    invariant if is_intact(sorted) {
      wanted == origin or any i in 0..at { sorted[i].link.stamp == wanted }
    }

    if found.link.stamp == wanted {
      path.push(found)
      wanted = found.link.previous
    }
  }

  if wanted != origin { fail Missing { stamp: wanted } }
  path.reverse()
  path
}

// The stamp that a history's next write has to follow.
pub fn tip(history: [Frame]) -> Stamp {
  claim result == if history.size == 0 { origin } else { history[history.size - 1].link.stamp }

  if history.last() is some(newest) { newest.link.stamp } else { origin }
}

pub spec fn is_oldest_first(writes: [Frame]) -> Bool {
  every i in 0..writes.size {
    every j in 0..i { writes[j].link.stamp <= writes[i].link.stamp }
  }
}

pub spec fn is_newest(stamp: Stamp, frames: [Frame]) -> Bool {
  (stamp == origin or any found in frames { found.link.stamp == stamp })
    and every found in frames { found.link.stamp <= stamp }
}

// Each frame starts where the one before it ends, so no record is skipped or repeated.
pub spec fn is_unbroken(history: [Frame]) -> Bool {
  (history.size == 0 or history[0].link.previous == origin)
    and every i in 1..history.size { history[i].link.previous == history[i - 1].link.stamp }
}

// No frame has lost the older one that it follows. Stalls and crashes can't make this false.
pub spec fn is_intact(frames: [Frame]) -> Bool {
  every child in frames {
    child.link.previous < child.link.stamp
      and (child.link.previous == origin
        or any parent in frames { parent.link.stamp == child.link.previous })
  }
}
