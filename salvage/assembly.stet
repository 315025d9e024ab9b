// Builds a Salvage from two disks. It finds the writes that survive, selects pieces of them, and
// then adds those in order, with a gap wherever one doesn't start at the end of the last.

part of salvage

pub fn of(disk_a: [u8]?, disk_b: [u8]?) -> Salvage fails Damaged {
  spec frames = frame.scan(disk_a else []) + frame.scan(disk_b else [])
  claim if shows.admit(frames, none) { succeeds and shows.belong_to(frames, result.show) }
  claim if succeeds {
    result.may_end_early == not (ends_well(disk_a, result.show) and ends_well(disk_b, result.show))
  }

  claim if succeeds and result.is_split { splits.has_split(frames) }

  // If the frames are any of a log's writes, it tells the truth about the newest one's records.
  claim every issued: Ledger {
    every newest: Stamp {
      if vouches_for(issued, frames)
          and shows.admit(frames, none)
          and merge.is_newest(newest, frames) {
        records = issued.records_at(newest)
        succeeds and result.record_count() == records.size and result.is_true_to(records)
      }
    }
  }

  var writes = frame.scan(disk_a else []) + frame.scan(disk_b else [])
  show = survivors.identify_show(edit writes)
  selected = selection.of(merge.oldest_first(survivors.valid_among(writes)))
  may_end_early =
    survivors.may_lack_its_end(disk_a, show) or survivors.may_lack_its_end(disk_b, show)
  assemble(show, selected, may_end_early)
}

fn assemble(show: u64, selected: Selection, may_end_early: Bool) -> Salvage {
  proved require selected.is_well_formed()

  claim result.show == show
    and result.may_end_early == may_end_early
    and result.is_split == selected.is_split
  claim result.end == (selected.pieces.last()?.stop() else 0)
  claim every script: Script {
    if selected.is_from(script.records) { result.is_true_to(script.records) }
  }

  chosen = selected.pieces
  var salvage = Salvage { show, may_end_early, is_split: selected.is_split }
  for index, piece in chosen {
    invariant if index < chosen.size {
      not salvage.ends_in_a_gap()
    } else {
      salvage.end == (chosen.last()?.stop() else 0)
    }

    // Gaps never touch, so only the end can come between two.
    if piece.records.is_empty() and index + 1 < chosen.size { continue }
    salvage.add(piece, selected.lines_before[index])
  }

  salvage
}

spec fn Salvage.ends_in_a_gap(self) -> Bool {
  any gap in @gaps { gap.first + gap.size == @end }
}

fn Salvage.add(edit self, piece: Piece, lines_before: Bounds) {
  proved require @end <= piece.start() and not @ends_in_a_gap()

  claim @end == piece.stop() and (piece.records.is_empty() or not @ends_in_a_gap())
  claim every script: Script {
    if (old self).is_true_to(script.records)
        and numbering.fits(piece, lines_before, script.records) {
      @is_true_to(script.records)
    }
  }

  if piece.start() > @end { @skip_to(piece.start(), lines_before) } else { @lines = lines_before }
  for index, next in piece.records {
    invariant @end == piece.start() + index and (index == 0 or not @ends_in_a_gap())

    @give(next)
  }
}

fn Salvage.skip_to(edit self, number: Size, lines_before: Bounds) {
  proved require @end < number and not @ends_in_a_gap()

  claim @end == number
  claim every script: Script {
    if (old self).is_true_to(script.records) and lines_before.hold_at(script.records, number) {
      @is_true_to(script.records)
    }
  }

  gap = gap_between(@end, @lines, number, lines_before)
  prove every script: Script {
    if @is_true_to(script.records) and lines_before.hold_at(script.records, number) {
      gap.is_true_to(script.records)
        and (gap.corrections != 0
          or lines_after(script.records[..@end])
            .is_prefix_of(lines_after(script.records[..number])))
    }
  } by {
    captions_change_no_line(script.records, @end, number)
  }

  if gap.corrections != 0 { @doubtful_before = gap.first }
  @gaps.push(gap)
  @end = number
  @lines = lines_before
}

fn Salvage.give(edit self, next: Typed) {
  proved require @end < 1 << 56

  claim @end == old @end + 1 and not @ends_in_a_gap()
  claim every script: Script {
    if (old self).is_true_to(script.records) and script.records.get(old @end) == next.record() {
      @is_true_to(script.records)
    }
  }

  number = @end
  @given[number] = next
  @end += 1
  if (next.corrects else @lines.exact()) is some(line) {
    @latest[line] = number
  } else {
    @unplaced.push(number)
  }

  if next.corrects is none { @lines = @lines.after(1, 1) }
}

proof fn captions_change_no_line(records: [Record], start: Size, end: Size) {
  require start <= end <= records.size

  claim if captions_in(records[start..end]) == end - start {
    lines_after(records[..start]).is_prefix_of(lines_after(records[..end]))
  }

  if start < end { captions_change_no_line(records, start, end - 1) }
}

fn gap_between(first: Size, lines_before: Bounds, stop: Size, lines_past: Bounds) -> Gap {
  proved require first < stop

  size = stop - first
  if lines_before.exact() is some(before) and lines_past.exact() is some(after) {
    captions = after - before
    if not (0 <= captions <= size) { panic("the numbering fits each gap") }
    return Gap { first, size, captions, corrections: size - captions }
  }

  Gap { first, size, captions: none, corrections: none }
}
