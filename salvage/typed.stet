// Reads one write's records, without those that came before it.

must only panic explicitly

import ../format/frame { Frame }
import ../format/record { Record }
import ../format/zeros

// A record that owns its text. A caption corrects no line.
pub data Typed { corrects: Size?, text: Text }

pub fn Typed.record(self) -> Record {
  if @corrects is some(line) { :correction(line, @text) } else { :caption(@text) }
}

// Returns none if the write contradicts itself.
pub fn all_in(write: Frame) -> List<Typed>? {
  claim if result is some(all) { write.link.previous.end + all.size == write.link.stamp.end }

  link = write.link
  if not link.stamp.is_plausible() or link.stamp < link.previous { return none }

  payload = zeros.restore(write.payload)
  var records = List<Typed>(), rest = payload[..]
  while not rest.is_empty() {
    decreases rest.size

    (next, after) = try record.split_first(rest)
    records.push(match next {
      :caption(text) => Typed { corrects: none, text }
      :correction(line, text) => Typed { corrects: line, text }
    })

    rest = after
  }

  if link.previous.end + records.size != link.stamp.end { return none }
  records
}
