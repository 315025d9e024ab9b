// Reads both disks back into one transcript.

must only panic explicitly

import ../format/frame { Frame, Stamp }
import ../format/record { Record }
import ../format/zeros
import ./ledger { Ledger, Script, carries, tells }
import ./merge
import ./shows
import ./splits
import ./transcript { Transcript }

// Why some disks can't be used. A write is named by how many records the log had at its end.
// `wrong_show` has the id that's on the disks, and then the one that was given.
pub type Damaged =
  | missing_write(Size)
  | invalid_write(Size)
  | mixed_shows(u64, u64)
  | wrong_show(u64, u64)
  | split

pub Damaged is Shown {
  fn text(self) -> Text {
    match self {
      :missing_write(end) => "the write that ends after {end} records is on neither disk"
      :invalid_write(end) => "the write that ends after {end} records wasn't made by this log"
      :mixed_shows(one, other) => "the disks hold writes of both show {one} and show {other}"
      :wrong_show(found, given) => "the disks belong to show {found}, and not to show {given}"
      :split => "the disks are split: a log was opened without records that were acknowledged"
    }
  }
}

// `tip` is the stamp of the history's last write.
pub data Recovered { transcript: Transcript, tip: Stamp }

// If a show is given, the disks have to be empty, or be that show's.
pub fn recover(disk_a: [u8], disk_b: [u8], given: u64? = none) -> Recovered fails Damaged {
  spec frames = frame.scan(disk_a) + frame.scan(disk_b)
  claim if succeeds { result.transcript.record_count() == result.tip.end }
  claim if succeeds { merge.is_newest(result.tip, frames) }

  claim if succeeds { shows.belong_to(frames, result.transcript.show) }
  claim if succeeds and given is some(show) { result.transcript.show == show }

  // Rule 13: on any disks, it has all that was acknowledged before each write of records began.
  claim if succeeds {
    every found in frames {
      found.link.previous.end >= found.link.stamp.end
        or found.link.previous.end <= result.transcript.record_count()
    }
  }

  claim (fails Damaged(:split)) == (shows.admit(frames, given) and splits.has_split(frames))

  // Rule 9: no other show has a record on these disks.
  claim if succeeds {
    every found in frames {
      found.link.show == result.transcript.show or found.link.stamp.end == 0
    }
  }

  // If the frames are a log's writes, it gets just the records that the newest one's log had.
  claim every issued: Ledger {
    if issued.explains(frames)
        and merge.is_intact(frames)
        and shows.admit(frames, given)
        and not splits.has_split(frames) {
      succeeds and result.transcript.records() == issued.records_at(result.tip)
    }
  }

  scanned = frame.scan(disk_a) + frame.scan(disk_b)
  show = shows.identify(scanned, given)
  history = history_in(scanned)

  prove every issued: Ledger {
    if issued.explains(frames) { tells(history, issued.records_at(merge.tip(history))) }
  } by {
    ledger.path_tells_its_tip(issued, history)
  }

  Recovered { transcript: transcribe(show, history), tip: merge.tip(history) }
}

fn history_in(take frames: List<Frame>) -> List<Frame> fails Damaged {
  claim (fails Damaged(:split)) == splits.has_split(old frames)
  claim if merge.is_intact(old frames) and not splits.has_split(old frames) { succeeds }
  claim if succeeds {
    merge.is_unbroken(result)
      and (every kept in result { (old frames).has(kept) })
      and every found in old frames { found.link.stamp <= merge.tip(result) }
  }

  sorted = merge.oldest_first(frames)
  if splits.are_split(sorted) { fail Damaged.split }
  merge.path_to_last(sorted) catch missing { fail Damaged.missing_write(missing.stamp.end) }
}

fn transcribe(show: u64, history: [Frame]) -> Transcript fails Damaged {
  claim never (fails Damaged(:split))
  claim if succeeds {
    result.show == show and result.record_count() == merge.tip(history).end
  }

  claim every script: Script {
    if tells(history, script.records) { succeeds and result.records() == script.records }
  }

  var found = transcript.empty(show)
  for done, write in history {
    invariant every script: Script {
      if tells(history, script.records) {
        found.records() == script.records[..merge.tip(history[..done]).end]
      }
    }

    stamp = write.link.stamp
    if not stamp.is_plausible() or not replay(edit found, write) {
      fail Damaged.invalid_write(stamp.end)
    }
  }

  found
}

// Returns false unless the write holds exactly the records that its stamp promises.
fn replay(edit found: Transcript, write: Frame) -> Bool {
  spec start = write.link.previous.end
  spec end = write.link.stamp.end
  claim every script: Script {
    if goes_on_from(old found, write, script.records) {
      result and found.records() == script.records[..end]
    }
  }

  payload = zeros.restore(write.payload)
  var rest = payload[..]
  spec var number: Int = start
  while record.split_first(rest) is some((next, after)) {
    invariant every script: Script {
      if goes_on_from(old found, write, script.records) {
        start <= number <= end
          and found.records() == script.records[..number]
          and rest == record.payload_of(script.records[number..end])
      }
    }

    decreases rest.size

    prove every script: Script {
      if goes_on_from(old found, write, script.records) {
        number < end
          and next == script.records[number]
          and after == record.payload_of(script.records[number + 1..end])
          and script.records[..number + 1] == script.records[..number] + [next]
      }
    } by {
      record.payload_splits(script.records, number, number + 1, end)
    }

    if not transcript.apply(edit found, next) { return false }
    rest = after
    spec number += 1
  }

  prove every script: Script {
    if goes_on_from(old found, write, script.records) { number == end }
  } by {
    if number < end {
      record.payload_splits(script.records, number, number + 1, end)
    }
  }

  rest.is_empty() and found.record_count() == write.link.stamp.end
}

spec fn goes_on_from(found: Transcript, write: Frame, records: [Record]) -> Bool {
  transcript.is_coherent(records)
    and carries(write, records)
    and found.records() == records[..write.link.previous.end]
}
