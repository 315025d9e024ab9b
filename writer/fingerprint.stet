// A fingerprint is a hash of a record and all those before it. It tells a record that was lost in a
// crash from the one that took its number. A session's number couldn't, since a log that dies
// before its first write lands shares that with the next.
//
// Callers may save fingerprints, so the hash mustn't change.

must only panic explicitly

import xxh
import ../format/record { Record }
import ../recovery/transcript { Transcript }

// The fingerprint of the last of these records.
pub spec fn of(records: [Record]) -> u64 {
  opaque

  last = records.last() else return 0
  after(of(records[..records.size - 1]), last)
}

pub spec fn are_for(fingerprints: [u64], records: [Record]) -> Bool {
  fingerprints.size == records.size
    and every number, found in fingerprints { found == of(records[..number + 1]) }
}

// Adds the next record's fingerprint to those of the earlier ones.
pub fn push(edit fingerprints: List<u64>, next: Record) {
  fingerprints.push(after(fingerprints.last() else 0, next))
}

pub fn all_in(recovered: Transcript) -> List<u64> {
  claim are_for(result, recovered.records())

  var fingerprints = List<u64>()
  for number in 0..recovered.record_count() {
    invariant are_for(fingerprints, recovered.records()[..number])

    push(edit fingerprints, recovered.record(number) else panic("it's below the record count"))
  }

  fingerprints
}

fn after(previous: u64, next: Record) -> u64 {
  match next {
    :caption(text) => xxh.xxh64(text, previous)
    :correction(line, text) => xxh.xxh64(text, previous ^ u64(line + 1))
  }
}
