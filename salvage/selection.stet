// Settles where a salvage ends, which pieces it gives, and how many lines come before each.

must only panic explicitly

import ../format/frame { Frame, Stamp }
import ../format/record { Record }
import ../recovery/ledger { Ledger }
import ../recovery/merge
import ../recovery/splits
import ./lineage { vouches_for }
import ./numbering { Bounds }
import ./pieces { Piece }

// `is_split` is about all the writes, including those past the salvage's end.
pub data Selection { pieces: List<Piece>, lines_before: List<Bounds>, is_split: Bool }

pub spec fn Selection.is_well_formed(self) -> Bool {
  pieces.are_in_order(@pieces) and @lines_before.size == @pieces.size
}

pub spec fn Selection.is_from(self, records: [Record]) -> Bool {
  pieces.are_from(@pieces, records) and numbering.all_hold(@lines_before, @pieces, records)
}

// Takes valid writes, oldest first.
//
// A write whose lines contradict those before it is invalid too, so this starts again without it.
// No log makes such a write.
pub fn of(take writes: List<Frame>) -> Selection {
  proved require merge.is_oldest_first(writes)
  proved require every write in writes { write.link.previous.end <= write.link.stamp.end }

  claim result.is_well_formed()
  claim if result.is_split { splits.has_split(old writes) }
  claim every issued: Ledger {
    every newest: Stamp {
      if vouches_for(issued, old writes) and merge.is_newest(newest, old writes) {
        result.is_from(issued.records_at(newest))
      }
    }
  }

  loop {
    invariant every write in writes {
      write.link.previous.end <= write.link.stamp.end and (old writes).has(write)
    }

    invariant every issued: Ledger {
      if vouches_for(issued, old writes) { writes == old writes }
    }

    is_split = splits.are_split(writes)

    // One log's writes are never split, so none of them is overlooked.
    prove every issued: Ledger {
      if vouches_for(issued, old writes) { not is_split }
    } by {
      lineage.never_split(issued, writes)
    }

    chosen = pieces.choose(if is_split { up_to_furthest(writes) } else { writes })
    lines_before = numbering.lines_before(chosen) catch contradictions {
      invalid = Set.of(contradictions.positions.map(index => chosen[index].write))
      writes.retain(write => not invalid.has(write))
      continue
    }

    return Selection { pieces: chosen, lines_before, is_split }
  }
}

// Leaves out the writes that are newer than the last one to reach the most records.
fn up_to_furthest(sorted: [Frame]) -> [Frame] {
  furthest = sorted.find_max_by(write => (write.link.stamp.end, write.link.stamp))
    else panic("split disks have writes")
  sorted[..furthest + 1]
}
