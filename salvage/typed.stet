// Reads one write's records, without those that came before it.

must only panic explicitly

import ../format/frame { Frame }
import ../format/record { Record }
import ../format/zeros
import ../recovery/ledger { Script, carries }

// A record that owns its text. A caption corrects no line.
pub data Typed { corrects: Size?, text: Text }

pub fn Typed.record(self) -> Record {
  if @corrects is some(line) { :correction(line, @text) } else { :caption(@text) }
}

// True if these are the records from `start` on, as far as they go.
pub spec fn are_at(all: [Typed], records: [Record], start: Size) -> Bool {
  start + all.size <= records.size
    and every index, next in all { next.record() == records[start + index] }
}

// Returns none if the write contradicts itself.
pub fn all_in(write: Frame) -> List<Typed>? {
  claim if result is some(all) { write.link.previous.end + all.size == write.link.stamp.end }
  spec start = write.link.previous.end
  spec end = write.link.stamp.end
  claim every script: Script {
    if carries(write, script.records)
        and write.link.stamp.is_plausible()
        and write.link.previous < write.link.stamp {
      result is some(all) and are_at(all, script.records, start)
    }
  }

  link = write.link
  if not link.stamp.is_plausible() or link.stamp < link.previous { return none }

  payload = zeros.restore(write.payload)
  var records = List<Typed>(), rest = payload[..]
  while not rest.is_empty() {
    invariant every script: Script {
      if carries(write, script.records) {
        start + records.size <= end
          and are_at(records, script.records, start)
          and rest == record.payload_of(script.records[start + records.size..end])
      }
    }

    decreases rest.size

    spec number = start + records.size
    prove every script: Script {
      if carries(write, script.records) {
        number < end
          and rest
            == record.bytes_of(script.records[number])
              + record.payload_of(script.records[number + 1..end])
      }
    }

    (next, after) = try record.split_first(rest)
    records.push(match next {
      :caption(text) => Typed { corrects: none, text }
      :correction(line, text) => Typed { corrects: line, text }
    })

    rest = after
  }

  if link.previous.end + records.size != link.stamp.end { return none }
  records
}
